// Shelves complaints, and brings them back.
part of state

// Shelves a complaint, unless it's parsed or already shelved.
pub fn State.shelve(edit self, id: Int) {
  claim if (old @waiting).row(id) is not none {
    @is_shelved(id) and @set_aside.row(id)?.reason == "shelved by the operator"
  } else if (old @set_aside).row(id) is some(was) and not was.is_shelved {
    @is_shelved(id) and @set_aside.row(id)?.reason == was.reason
  } else {
    identical(self, old self)
  }

  claim @moves_only(old self, id) and @keeps_sources_of(old self)
  claim @keeps_blame_of(old self)

  if @waiting.get(id) is some(waiting) { @put_aside(id, waiting, "shelved by the operator") }
  row = @set_aside.get(id) else return
  if row.is_shelved { return }
  @add_charge(row.source, -row.charge)
  @set_aside.put(id, SetAside { ..row, is_shelved: true, shelvings: row.shelvings + 1 })
}

pub fn State.shelve_each(edit self, ids: [Int]) {
  claim @keeps_sources_of(old self)

  for id in ids {
    invariant if (old self).accounts_for_all() { @accounts_for_all() and @keeps_shelf_of(old self) }
    invariant @keeps_sources_of(old self)
    invariant every other: Int { @is_shelved(other) or @is_unmoved(old self, other) }

    @shelve(id)
  }
}

// Has a shelved complaint wait again. Returns false if there's no such complaint, or if it would
// take its source past half of `quota`.
pub fn State.unshelve(edit self, id: Int, quota: Int, now: Moment) -> Bool {
  claim result
    == ((old @set_aside).row(id) is some(was)
      and was.is_shelved
      and 2 * ((old self).quota_used(was.source) + was.charge) <= quota)

  claim if result {
    @waiting.row(id) is some(again)
      and again.is_brought_back
      and again.failures == 0
      and again.since == now
  } else {
    identical(self, old self)
  }

  // Old mail never locks out new: half of the quota is still free.
  claim if result {
    @waiting.row(id) is some(again) and 2 * (quota - @quota_used(again.source)) >= quota
  }

  claim @moves_only(old self, id) and @keeps_sources_of(old self)
  claim @keeps_blame_of(old self)

  row = @set_aside.get(id) else return false
  if not row.is_shelved or not @source(row.source).can_take_back(row.charge, quota) { return false }

  @add_charge(row.source, row.charge)
  @wait_again(id, row, now)
  true
}

// Stops at the first complaint that isn't brought back, and returns how many were.
pub fn State.unshelve_each(edit self, ids: [Int], quota: Int, now: Moment) -> Int {
  claim @keeps_sources_of(old self)

  for count, id in ids {
    invariant if (old self).accounts_for_all() { @accounts_for_all() and @keeps_shelf_of(old self) }
    invariant @keeps_sources_of(old self)
    invariant every other: Int { not @is_shelved(other) or @is_unmoved(old self, other) }

    if not @unshelve(id, quota, now) { return count }
  }

  ids.size
}

pub fn State.count_shelved(self, name: Str, range: Range) -> Int {
  @set_aside.all_with_key(it => it.kind, (name, true)).from(range.from).through(range.to).count()
}
