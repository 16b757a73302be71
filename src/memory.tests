import ./complaints { SourceName }
import ./shards { Pool }

test "a backlog's size goes by each waiting complaint, and the length of its source's name" {
  var saved = State.new()
  _ = saved.settle_pool(Pool { workers: 1, per_source: 1 })
  expect backlog_bytes(saved) == 0

  names: List<SourceName> = ["ab", "abcd", "ab", "shelved"]
  for name in names { _ = saved.accept(name, [], 1 << 30, Moment.epoch()) }
  saved.shelve(4)
  expect backlog_bytes(saved) == 2 * 51 + 54
}
