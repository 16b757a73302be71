// Keeps the waits that each source's failures have caused, for its report.
part of state

// The longest that each of some sources had to wait.
pub type Delays = Map<Text, Duration>

// A failure that held up other sources on a pooled worker, during the try or the parser's restart.
// `follows` is the order of the last attempt before it, of any source. Older builds didn't save
// that.
pub data Stall { id: Int, delays: Delays, follows: Int? = none }

// This many of each source's latest stalls are kept: two tries at each complaint in its history.
const stalls_kept = 40

pub fn State.record_stall(edit self, name: Str, stall: Stall) {
  // The report covers a source's last 40.
  spec all = ((old @stalls).row(name) else []) + [stall]
  claim @stalls.row(name) is some(kept) and identical(kept, all[max(all.size - 40, 0)..])
  claim @stalls.differs_only_at(old @stalls, name) and @keeps_sources_of(old self)

  earlier = @stalls.get(name) else []
  @stalls.put(name, earlier.last_items(stalls_kept - 1) + [stall])
}

// What was known of a failure as it was saved, before its parser's restart. If nobody had waited by
// then, `stall` has no delays, and wasn't recorded. `releases` is the source's at that time.
pub data OpenStall { source: Text, releases: Int, stall: Stall }

// Gives a failure all the delays that it had caused by the end of its parser's restart.
pub fn State.close_stall(edit self, open: OpenStall, delays: Delays) {
  // A release has cleared the earlier failures, and a relabel its complaint's. Otherwise this one
  // is added, or else is updated where it stands, and the others are kept.
  spec was = (old @stalls).row(open.source) else []
  spec all = was + [Stall { ..open.stall, delays }]
  claim if (old @sources).row(open.source)?.releases != open.releases
      or (old self).source_of(open.stall.id) != open.source {
    identical(self, old self)
  } else if open.stall.delays.is_empty() {
    @stalls.row(open.source) is some(kept) and identical(kept, all[max(all.size - 40, 0)..])
  } else {
    kept = @stalls.row(open.source) else []
    kept.size == was.size and every at in 0..was.size {
      kept[at] == was[at] or (was[at] == open.stall and kept[at] == all[was.size])
    }
  }

  claim @stalls.differs_only_at(old @stalls, open.source)
  claim identical(self, State { ..old self, stalls: @stalls }) and @keeps_sources_of(old self)

  if @source(open.source).releases != open.releases { return }
  if @find_source(open.stall.id) != open.source { return }
  closed = Stall { ..open.stall, delays }
  if open.stall.delays.is_empty() { return @record_stall(open.source, closed) }

  var stalls = @stalls.get(open.source) else []
  at = stalls.find(open.stall) else return  // Later ones have pushed it out.
  stalls[at] = closed
  @stalls.put(open.source, stalls)
}
