import ./shards { Pool }

const start = Moment.epoch()

fn with_waiting(count: Int) -> State {
  var saved = State.new()
  _ = saved.settle_pool(Pool { workers: 1, per_source: 1 })
  for _ in 0..count { _ = saved.accept("a", [], 1 << 30, start) }
  saved
}

fn reject(edit saved: State, id: Int, reason: Str) {
  _ = saved.record(id, :separate, :answered(:rejected(reason)), start)
}

test "a shelve misses nothing that's retried or set aside between its batches" {
  var saved = with_waiting(1600)
  step = each(2, 3, 700)
  for id in 1..=1600 {
    if id % step == 0 { reject(edit saved, id, "junk") }
  }

  var batch = Batch { count: 0, next: 1 }, count = 0
  while batch.next is some(from) {
    batch = shelve(edit saved, "a", Range { from, to: 1600 }, :all)
    count += batch.count
    for id in 1..=1600 {
      if saved.waiting.has(id) { reject(edit saved, id, "junk") } else { saved.retry(id, start) }
    }
  }

  expect count == 1600 and saved.source("a").unparsed_bytes == 0
}

test "complaints with long reasons are shelved a few at a time" {
  var saved = with_waiting(4)
  for id in 1..=3 { reject(edit saved, id, "x".repeat(200_000)) }
  expect shelve(edit saved, "a", Range { from: 1, to: 4 }, :all) == Batch { count: 2, next: 3 }
}

test "an unshelve stops at the first complaint that's too large, though the next would fit" {
  var saved = with_waiting(1)
  for size in [5000, 0] { _ = saved.accept("a", "x".repeat(size), 1 << 30, start) }
  all = Range { from: 1, to: 3 }
  _ = shelve(edit saved, "a", all, :all)

  (quota, count, used) = each((8191, 0, 0), (8192, 1, 4096), (18_191, 1, 4096), (18_192, 2, 9096))
  expect unshelve(edit saved, "a", all, quota, start) == Batch { count, next: none }
  expect saved.source("a").unparsed_bytes == used and saved.count_shelved("a", all) == 3 - count
}
