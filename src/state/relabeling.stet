// Gives a complaint to another source.
part of state

// Makes a waiting or set-aside complaint another source's, and returns the source that it had.
pub fn State.relabel(edit self, id: Int, name: SourceName, quota: Int, now: Moment) -> Text {
  // It's refused for the first of these reasons and for no other, and a refusal changes nothing.
  spec had = (old self).source_of(id) else ""
  claim if (old self).is_valid() {
    if (old self).source_of(id) is none {
      fails :unknown_complaint
    } else if (old @sources).row(name) is none {
      fails :unknown_source
    } else if (old @parsed).row(id) is not none {
      fails :already_parsed
    } else if had != name and not (old self).has_room_for(id, name, quota) {
      fails :over_quota
    } else if had != name and (old self).needs_as_evidence(had, id) {
      fails :needed_evidence
    } else {
      succeeds and result == had
    }
  }

  claim if fails or had == name { identical(self, old self) }

  // Only its source changes, and no other complaint does.
  claim if succeeds {
    @source_of(id) == name and @is_same_but_for_source(old self, id)
  }

  claim @moves_only(old self, id)

  // It never pushes a source past its quota, and neither isolates nor releases one.
  claim if (old self).is_valid() { @quota_used(name) <= max((old self).quota_used(name), quota) }
  claim every other: Text { @is_isolated(other) == (old self).is_isolated(other) }

  // The old source is no longer blamed for it, and nobody else's record changes.
  claim if succeeds and had != name and (old self).is_valid() { @has_disowned(old self, had, id) }

  // `State.rules` asks this of every change, but its proof is only quick here.
  claim if (old self).is_valid() { @is_valid() }

  if not (1 <= id <= @accepted) { fail Refusal.unknown_complaint }
  source = @sources.get(name) else fail Refusal.unknown_source
  complaint = @find_unparsed(id) else fail Refusal.already_parsed
  former = complaint.source
  if former == name { return former }
  if not complaint.is_shelved and not source.can_take(complaint.charge, quota) {
    fail Refusal.over_quota
  }

  @disown(former, id)
  if not complaint.is_shelved {
    @add_charge(former, -complaint.charge)
    @add_charge(name, complaint.charge)
  }

  if @waiting.get(id) is some(row) {
    @waiting.put(id, Waiting { ..row, source: name, relabeled_at: now })
  } else if @set_aside.get(id) is some(row) {
    @set_aside.put(id, SetAside { ..row, source: name })
  }

  former
}

// Takes a complaint off the record and the report of a source that's losing it. Only the operator
// releases a source, so this is refused if one would stay isolated without enough failures of its
// own.
fn State.disown(edit self, name: Str, id: Int) {
  claim if fails { fails :needed_evidence and identical(self, old self) }
  claim if (old self).blames_fairly() {
    fails == (old self).needs_as_evidence(name, id)
      and if succeeds { @has_disowned(old self, name, id) and @blames_fairly() }
  }

  claim identical(self, State {
    ..old self,
    sources: @sources,
    histories: @histories,
    caused_waits: @caused_waits,
  })

  var source = @source(name)
  if edit source.isolation is some(isolation) {
    isolation.evidence = blame.without(isolation.evidence, id)
    if blame.suspicious_failures(isolation.evidence) is none { fail Refusal.needed_evidence }
  }

  source.losses += 1
  @sources.put(name, source)
  if @histories.get(name) is some(history) { @histories.put(name, blame.without(history, id)) }
  if @caused_waits.get(name) is some(kept) {
    @caused_waits.put(name, kept.filter(caused => caused.id != id))
  }
}

// What a waiting and a set-aside complaint have in common.
data Unparsed { source: Text, charge: Int, is_shelved: Bool }

fn State.find_unparsed(self, id: Int) -> Unparsed? {
  if @waiting.get(id) is some(row) {
    return Unparsed { source: row.source, charge: row.charge, is_shelved: false }
  }

  row = try @set_aside.get(id)
  Unparsed { source: row.source, charge: row.charge, is_shelved: row.is_shelved }
}
