import ./complaints { SourceName }
import ./shards { Pool }

// Returns a state with a waiting complaint from each of these sources, in order.
fn with_complaints(pool: Pool, sources: [SourceName]) -> State {
  var saved = State.new()
  _ = saved.settle_pool(pool)
  for source in sources { _ = saved.accept(source, [], 1 << 30, Moment.epoch()) }
  saved
}

test "a worker's sources take turns, each with its oldest complaint" {
  var saved = with_complaints(Pool { workers: 1, per_source: 1 }, ["b", "b", "b", "a", "c", "a"])
  var schedule = Schedule.new(), order = List<Int>()
  while schedule.start_next(saved, :pooled(0)) is some(job) {
    order.push(job.id)
    _ = saved.record(job.id, :pooled(0), :answered(:parsed("1")), Moment.epoch())
    schedule.finish(:pooled(0))
  }

  expect order == [4, 1, 5, 6, 2, 3]
}

test "a complaint runs on one worker at a time, and only on its source's" {
  saved = with_complaints(Pool { workers: 3, per_source: 2 }, ["a"])
  var schedule = Schedule.new()
  expect schedule.start_next(saved, each(:pooled(2), :separate)) is none
  expect schedule.start_next(saved, :pooled(1))?.id == 1
    and schedule.start_next(saved, :pooled(0)) is none
  schedule.finish(:pooled(1))
  expect schedule.start_next(saved, :pooled(0))?.id == 1
}
