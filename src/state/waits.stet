// Keeps the waits that each source's failures have caused, and adds them up into who it slowed.
// wait_timer.stet says what a wait is, and measures it.
//
// A failure's waits are saved twice: with the try, so that a kill doesn't lose them, and again once
// its parser has been replaced. In between they're *open*.
part of state

// The longest that each of some sources had to wait.
pub type Waits = Map<Text, Duration>

// The waits behind one failure of complaint `id`, during the try or the parser's restart.
// `follows` is the order of the last attempt before it, of any source. Older builds didn't save
// that.
pub data CausedWaits { id: Int, waits: Waits, follows: Int? = none }

// Data folders have this field under its older name.
pub CausedWaits is store.Row { waits as "delays" }

// A source keeps the waits of this many failures: two tries at each complaint in its history.
const failures_kept = 40

pub fn State.record_waits(edit self, name: Str, caused: CausedWaits) {
  // The report covers a source's last 40.
  spec all = ((old @caused_waits).row(name) else []) + [caused]
  claim @caused_waits.row(name) is some(kept) and identical(kept, all[max(all.size - 40, 0)..])
  claim @caused_waits.differs_only_at(old @caused_waits, name) and @keeps_sources_of(old self)

  earlier = @caused_waits.get(name) else []
  @caused_waits.put(name, earlier.last_items(failures_kept - 1) + [caused])
}

// What was known of a failure as it was saved, before its parser's restart. If nobody had waited by
// then, `caused` has no waits, and wasn't recorded. `releases` is the source's at that time.
pub data OpenWaits { source: Text, releases: Int, caused: CausedWaits }

// Saves the waits that a try has caused so far. Call this before `record`, which may count the try
// as an attempt. The last attempt would then be the try itself, and not the one that it follows.
pub fn State.open_waits(edit self, name: Str, id: Int, waits: Waits) -> OpenWaits {
  caused = CausedWaits { id, waits, follows: @attempts }
  if not waits.is_empty() { @record_waits(name, caused) }
  OpenWaits { source: name, releases: @source(name).releases, caused }
}

// Gives a failure all the waits that it had caused by the end of its parser's restart.
pub fn State.close_waits(edit self, open: OpenWaits, waits: Waits) {
  // A release has cleared the earlier failures, and a relabel its complaint's. Otherwise this one
  // is added, or else is updated where it stands, and the others are kept.
  spec was = (old @caused_waits).row(open.source) else []
  spec all = was + [CausedWaits { ..open.caused, waits }]
  claim if (old @sources).row(open.source)?.releases != open.releases
      or (old self).source_of(open.caused.id) != open.source {
    identical(self, old self)
  } else if open.caused.waits.is_empty() {
    @caused_waits.row(open.source) is some(kept) and identical(kept, all[max(all.size - 40, 0)..])
  } else {
    kept = @caused_waits.row(open.source) else []
    kept.size == was.size and every at in 0..was.size {
      kept[at] == was[at] or (was[at] == open.caused and kept[at] == all[was.size])
    }
  }

  claim @caused_waits.differs_only_at(old @caused_waits, open.source)
  claim identical(self, State { ..old self, caused_waits: @caused_waits })
    and @keeps_sources_of(old self)

  if @source(open.source).releases != open.releases { return }
  if @find_source(open.caused.id) != open.source { return }
  closed = CausedWaits { ..open.caused, waits }
  if open.caused.waits.is_empty() { return @record_waits(open.source, closed) }

  var latest = @caused_waits.get(open.source) else []
  at = latest.find(open.caused) else return  // Later ones have pushed it out.
  latest[at] = closed
  @caused_waits.put(open.source, latest)
}

// `times` is how many failures a source waited behind, and `longest` the most that one cost it.
pub data WaitSummary { times: Int = 0, longest: Duration = 0s }

// Returns the sources that an isolated one slowed, by the failures that its report covers.
pub fn State.slowed_by(self, name: Str) -> Map<Text, WaitSummary> {
  var slowed = Map<Text, WaitSummary>()
  isolation = @source(name).isolation else return slowed
  for caused in @caused_waits.get(name) else [] {
    if not is_covered(caused, isolation) { continue }
    for victim, wait in caused.waits {
      edit summary = slowed.get_or_insert(victim, WaitSummary {})
      summary.times += 1
      summary.longest = max(summary.longest, wait)
    }
  }

  slowed
}

// A report covers the failures of the complaints that it lists, and any that came after the first
// one that it lists. Waits that an older build saved can only be placed by their complaint's
// number.
fn is_covered(caused: CausedWaits, isolation: Isolation) -> Bool {
  isolation.evidence.any(listed => match caused.follows {
    some(order) => caused.id == listed.id or order >= listed.order
    none => caused.id >= listed.id
  })
}
