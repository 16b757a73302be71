// Sets complaints aside, and has them wait again.
part of state

fn State.put_aside(edit self, id: Int, waiting: Waiting, reason: Str) {
  @waiting.remove(id)
  @set_aside.insert(id, SetAside {
    source: waiting.source,
    charge: waiting.charge,
    reason,
    shelvings: waiting.shelvings,
  })
}

fn State.wait_again(edit self, id: Int, row: SetAside, now: Moment) {
  @set_aside.remove(id)
  @waiting.insert(id, Waiting {
    source: row.source,
    since: now,
    charge: row.charge,
    shelvings: row.shelvings,
    is_brought_back: row.is_shelved,
  })
}

// Has a complaint that was set aside wait again, as if it had just arrived, unless it's shelved.
pub fn State.retry(edit self, id: Int, now: Moment) {
  claim if (old @set_aside).row(id) is none or (old self).is_shelved(id) {
    identical(self, old self)
  } else {
    @waiting.row(id) is some(again) and again.failures == 0 and again.since == now
  }

  claim @moves_only(old self, id) and @keeps_sources_of(old self)

  row = @set_aside.get(id) else return
  if row.is_shelved { return }
  @wait_again(id, row, now)
}

pub fn State.retry_each(edit self, ids: [Int], now: Moment) {
  claim @keeps_sources_of(old self)

  for id in ids {
    invariant if (old self).accounts_for_all() { @accounts_for_all() and @keeps_shelf_of(old self) }
    invariant @keeps_sources_of(old self)
    invariant every other: Int {
      @set_aside.row(other) is none or @is_unmoved(old self, other)
    }

    @retry(id, now)
  }
}
