// What the tests that work on a State directly begin with.
import ./complaints { SourceName }
import ./shards { Pool }
import ./state { State }

pub const no_quota = 1 << 40
pub const start = Moment.epoch()

// Returns a state with a complaint waiting from each of these sources, in order.
pub fn state_with(sources: [SourceName], pool: Pool = Pool { workers: 1, per_source: 1 }) -> State {
  var saved = State.new()
  _ = saved.settle_pool(pool)
  for source in sources { _ = saved.accept(source, [], no_quota, start) }
  saved
}
