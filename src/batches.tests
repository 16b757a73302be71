import ./complaints { SourceName }
import ./fixtures { no_quota, start, state_with }

fn reject(edit saved: State, id: Int, reason: Str) {
  _ = saved.record(id, :separate, :answered(:rejected(reason)), start)
}

test "a shelve misses nothing that's retried or set aside between its batches" {
  var saved = state_with(List.filled(1600, "a"))
  step = each(2, 3, 700)
  for id in 1..=1600 {
    if id % step == 0 { reject(edit saved, id, "junk") }
  }

  var batch = Batch { count: 0, next: 1 }, count = 0
  while batch.next is some(from) {
    batch = shelve(edit saved, "a", Range { from, to: 1600 }, :all, 500)
    count += batch.count
    for id in 1..=1600 {
      if saved.waiting.has(id) { reject(edit saved, id, "junk") } else { saved.retry(id, start) }
    }
  }

  expect count == 1600 and saved.source("a").quota_used == 0
}

test "complaints with long reasons are shelved a few at a time" {
  var saved = state_with(List.filled(4, "a"))
  for id in 1..=3 { reject(edit saved, id, "x".repeat(200_000)) }
  expect shelve(edit saved, "a", Range { from: 1, to: 4 }, :all, 500) == Batch { count: 2, next: 3 }
}

test "an unshelve stops at the first complaint that's too large, though the next would fit" {
  var saved = state_with(["a"])
  for size in [5000, 0] { _ = saved.accept("a", "x".repeat(size), no_quota, start) }
  all = Range { from: 1, to: 3 }
  _ = shelve(edit saved, "a", all, :all, 500)

  (quota, count, used) = each((8191, 0, 0), (8192, 1, 4096), (18_191, 1, 4096), (18_192, 2, 9096))
  expect unshelve(edit saved, "a", all, quota, start, 500) == Batch { count, next: none }
  expect saved.source("a").quota_used == used and saved.count_shelved("a", all) == 3 - count
}

type Place = waiting | parsed | set_aside | shelved | brought_back
type BatchSize = Int where 1 <= it <= 4
type End = Int where -1 <= it <= 12

test "a shelve and an unshelve move just their source's complaints in their ranges" (
  complaints: List<(Bool, Place)>,
  scope: Scope,
  ends: [End; 4],
  size: BatchSize,
) {
  var saved = state_with([]), shelved = List<Int>(), count = 0
  for (is_own, place) in complaints {
    name: SourceName = if is_own { "a" } else { "ab" }
    id = saved.accept(name, [], no_quota, start)
    match place {
      :waiting => {}
      :parsed => _ = saved.record(id, :separate, :answered(:parsed("1")), start)
      :set_aside => reject(edit saved, id, "junk")
      :shelved | :brought_back => saved.shelve(id)
    }

    if place is :brought_back { expect saved.unshelve(id, no_quota, start) }
    applies = place is :set_aside or (scope is :all and place is :waiting | :brought_back)
    moves = is_own and ends[0] <= id <= ends[1] and applies
    if moves { count += 1 }
    if moves or place is :shelved { shelved.push(id) }
  }

  expect finish(ends[0], from => shelve(edit saved, "a", Range { from, to: ends[1] }, scope, size))
    == count
  expect shelved_ids(saved) == shelved

  left = shelved.filter(id => not (complaints[id - 1].0 and ends[2] <= id <= ends[3]))
  back = finish(
    ends[2],
    from => unshelve(edit saved, "a", Range { from, to: ends[3] }, no_quota, start, size),
  )
  expect back == shelved.size - left.size and shelved_ids(saved) == left
}

fn finish(from: Int, run_batch: fn(Int) -> Batch) -> Int {
  batch = run_batch(from)
  batch.count + if batch.next is some(next) { finish(next, run_batch) } else { 0 }
}

fn shelved_ids(saved: State) -> List<Int> {
  saved.set_aside.all().to_list().filter_map(((id, row)) => if row.is_shelved { id } else { none })
}

type Command = retry | shelve | shelve_aside | unshelve
type ReasonSize = Int where 0 <= it <= 1 << 20

test "whatever the reasons, a batch holds little more than one, and the batches miss nothing" (
  sizes: [ReasonSize; 6],
) {
  command = each(Command.all)
  var saved = state_with(List.filled(sizes.size, "a"))
  for at, size in sizes {
    reject(edit saved, at + 1, "x".repeat(size))
    if command is :unshelve { saved.shelve(at + 1) }
  }

  moved = finish(1, from => {
    range = Range { from, to: sizes.size }
    batch = match command {
      :retry => retry(edit saved, "a", from, start, 500)
      :shelve => shelve(edit saved, "a", range, :all, 500)
      :shelve_aside => shelve(edit saved, "a", range, :aside, 500)
      :unshelve => unshelve(edit saved, "a", range, no_quota, start, 500)
    }

    expect sizes[from - 1..][..batch.count].sum(size => Int(size)) <= 1_400_000
    batch
  })

  expect moved == sizes.size
}
