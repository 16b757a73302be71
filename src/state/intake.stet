// Takes in complaints, and gives each new source its workers.
part of state

pub const max_sources = 5000

// Returns the pool that the sources' sets come from, which is `wanted` only at the first start.
pub fn State.settle_pool(edit self, wanted: Pool) -> Pool {
  claim @keeps_sources_of(old self)

  pool = @pool else wanted
  @pool = pool
  pool
}

// Takes in a complaint, and assigns its source some workers if it's new. `quota` limits each
// source's unparsed mail, so that one flood can't fill the disk for everyone.
pub fn State.accept(edit self, name: SourceName, mail: [u8], quota: Int, now: Moment) -> Id {
  require mail.size <= complaints.max_mail_bytes

  // A complaint is refused only for one of these two reasons, and a refusal changes nothing.
  claim if not (old self).has_room_for_source(name) {
    fails :too_many_sources
  } else if (old self).quota_used(name) + charge_for(mail) > quota {
    fails :over_quota
  } else {
    succeeds
  }

  claim if fails { identical(self, old self) }

  // It waits under the next id, and is charged to its source.
  claim if succeeds {
    result == old @accepted + 1
      and result == @accepted
      and @waiting.row(result) is some(row)
      and row.source == name
      and row.charge == charge_for(mail)
      and row.failures == 0
      and row.since == now
  }

  claim @keeps_sources_of(old self)
  claim if succeeds and (old self).has_no_stray_mail() { @holds_mail(result, mail) }

  claim if succeeds and (old @sources).row(name) is none {
    @sources.row(name) is some(added)
      and (old self).is_fair_to_give(added.workers)
      and (old self).overlaps_least(added.workers)
  }

  // `State.rules` asks this of every change, but its proof is only quick here.
  claim if (old self).is_valid() { @is_valid() }

  var source = @sources.get(name) else @new_source()
  charge = new_charge(mail.size)
  if not source.can_take(charge, quota) { fail Refusal.over_quota }

  id = @accepted + 1
  source.quota_used += charge
  @accepted = id
  @sources.put(name, source)
  for number in 0..mail.size.ceil_div(piece_bytes) {
    invariant if (old self).has_no_stray_mail() { @holds_pieces(id, mail, number) }

    at = number * piece_bytes
    @mail.put((id, at), mail[at..].first_items(piece_bytes))
  }

  @waiting.insert(id, Waiting { source: name, since: now, charge })
  id
}

fn State.new_source(self) -> Source {
  claim if succeeds {
    result.isolation is none
      and @is_fair_to_give(result.workers)
      and @overlaps_least(result.workers)
  }

  if @sources.size() >= max_sources { fail Refusal.too_many_sources }
  pool = @pool else panic("the pool is settled before any complaint is accepted")
  taken = @sources.all().values().map(source => source.workers)
  prove every set: WorkerSet { taken.has(set) == @has_given_out(set) }
  Source { workers: pool.choose(taken) }
}
