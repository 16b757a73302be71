import ./complaints { SourceName }
import ./fixtures { no_quota, start, state_with }
import ./shards { Pool }

fn at(time: Duration) -> Moment { start + time }

test "a worker's sources take turns, each with its oldest complaint" {
  var saved = state_with(["b", "b", "b", "a", "c", "a"])
  var schedule = Schedule.new(), order = List<Int>()
  while schedule.start_next(saved, :pooled(0), at(0s)) is some(job) {
    order.push(job.id)
    _ = saved.record(job.id, :pooled(0), :answered(:parsed("1")), at(0s))
    schedule.finish(:pooled(0), at(0s))
  }

  expect order == [4, 1, 5, 6, 2, 3]
}

test "a complaint runs on one worker at a time, and only on its source's" {
  saved = state_with(["a"], Pool { workers: 3, per_source: 2 })
  var schedule = Schedule.new()
  expect schedule.start_next(saved, each(:pooled(2), :separate), at(0s)) is none
  expect schedule.start_next(saved, :pooled(1), at(0s))?.id == 1
    and schedule.start_next(saved, :pooled(0), at(0s)) is none
  schedule.finish(:pooled(1), at(0s))
  expect schedule.start_next(saved, :pooled(0), at(0s))?.id == 1
}

test "a source waits only while none of its workers is free" {
  // The flood has workers 0 and 1, "far" has 2 and 3, and "near" has 0 and 2.
  var saved = state_with(["flood", "flood", "far"], Pool { workers: 4, per_source: 2 })
  var schedule = Schedule.new()
  _ = schedule.start_next(saved, :pooled(0), at(0s))
  _ = schedule.start_next(saved, :pooled(3), at(0s))
  schedule.finish(:pooled(2), at(1s))

  first = saved.accept("near", [], no_quota, at(2s))
  expect schedule.start_next(saved, :pooled(2), at(2.1s))?.id == first
  expect schedule.update_waits(saved, :pooled(0), at(3s)).is_empty()

  second = saved.accept("near", [], no_quota, at(3s))
  expect schedule.update_waits(saved, :pooled(0), at(4s)) == Map.of_pairs([("near", 1s)])

  _ = saved.record(first, :pooled(2), :answered(:parsed("1")), at(5s))
  schedule.finish(:pooled(2), at(5s))
  expect schedule.start_next(saved, :pooled(2), at(5s))?.id == second
  expect schedule.update_waits(saved, :pooled(0), at(9s)) == Map.of_pairs([("near", 2s)])
  expect schedule.update_waits(saved, :pooled(3), at(9s)).is_empty()
}

test "each source's longest wait counts, but only from the start of the run" {
  var saved = state_with(["a", "ab"], Pool { workers: 2, per_source: 2 })
  var schedule = Schedule.new()
  expect schedule.start_next(saved, :pooled(0), at(10s))?.source == "a"
  for name in ["b", "b.example"] { _ = saved.accept(name, [], no_quota, at(11s)) }
  expect schedule.update_waits(saved, :pooled(0), at(11s)) == Map.of_pairs([("ab", 1s)])
  expect schedule.update_waits(saved, :pooled(0), at(13s))
    == Map.of_pairs([("ab", 3s), ("b", 2s), ("b.example", 2s)])

  // The other worker takes the complaint from "ab", whose next one waits for less time.
  schedule.finish(:pooled(1), at(14s))
  expect schedule.start_next(saved, :pooled(1), at(14s))?.source == "ab"
  _ = saved.accept("ab", [], no_quota, at(14s))
  expect schedule.update_waits(saved, :pooled(0), at(15s))["ab"] == 4s
}

fn bring_back(edit saved: State, id: Int, time: Duration) {
  saved.shelve(id)
  expect saved.unshelve(id, no_quota, at(time))
}

test "a complaint that's brought back goes last, even after a failure, until it's set aside" {
  var saved = state_with(["a", "a"])
  bring_back(edit saved, 1, 0s)
  failures = each(0, 1, 2)
  for _ in 0..failures {
    _ = saved.record(1, :pooled(0), :failed(:garbled, is_own: true), at(0s))
  }

  saved.retry(1, at(0s))

  var schedule = Schedule.new()
  expect schedule.start_next(saved, :pooled(0), at(0s))?.id == if failures < 2 { 2 } else { 1 }
}

test "a source with only old mail has its turn, and a free worker doesn't wait for a busy one" {
  var saved = state_with(["b", "b", "a"], Pool { workers: 3, per_source: 3 })
  for id in [1, 3] { bring_back(edit saved, id, 0s) }
  var schedule = Schedule.new()
  for number in 0..3 {
    expect schedule.start_next(saved, :pooled(number), at(0s))?.id == 3 - number
  }
}

test "the wait of a complaint that was brought back counts, though newer mail is ahead of it" {
  var saved = state_with(["a", "b"])
  var schedule = Schedule.new()
  _ = schedule.start_next(saved, :pooled(0), at(0s))
  bring_back(edit saved, 2, 1s)
  _ = saved.accept("b", [], no_quota, at(4s))
  expect schedule.update_waits(saved, :pooled(0), at(5s)) == Map.of_pairs([("b", 4s)])
}

test "a wait for a try that's thrown away isn't a neighbor's fault, if a worker was free" {
  var saved = state_with(["flood", "victim"], Pool { workers: 3, per_source: 3 })
  var schedule = Schedule.new()
  for number in 0..3 {
    schedule.finish(:pooled(number), at(0s))
    _ = schedule.start_next(saved, :pooled(number), at(0s))
  }

  bring_back(edit saved, 2, 1s)
  expect schedule.start_next(saved, :pooled(2), at(1s)) is none
  schedule.finish(:pooled(1), at(3s))
  expect schedule.start_next(saved, :pooled(1), at(3s))?.id == 2
  expect schedule.update_waits(saved, :pooled(0), at(5s)).is_empty()
}

test "a source has waited for a relabeled complaint only since then, and as long as ever for its own" {
  var saved = state_with(["a", "a", "a", "b"])
  _ = saved.record(4, :pooled(0), :answered(:parsed("1")), at(0s))
  var schedule = Schedule.new()
  _ = schedule.start_next(saved, :pooled(0), at(0s))
  has_own = each(true, false)
  if has_own { _ = saved.accept("b", [], no_quota, at(1s)) }
  _ = saved.relabel(3, "b", no_quota, at(3s))
  _ = saved.relabel(2, "b", no_quota, at(4s))
  expect schedule.update_waits(saved, :pooled(0), at(5s))
    == Map.of_pairs([("b", if has_own { 4s } else { 2s })])
}

test "a relabeled complaint that a free worker takes at once wasn't held up" {
  var saved = state_with(["a", "a", "b"], Pool { workers: 2, per_source: 2 })
  var schedule = Schedule.new()
  _ = schedule.start_next(saved, :pooled(0), at(0s))
  _ = saved.record(3, :pooled(1), :answered(:parsed("1")), at(2s))
  schedule.finish(:pooled(1), at(3s))
  _ = saved.relabel(2, "b", no_quota, at(3s))
  expect schedule.start_next(saved, :pooled(1), at(3s))?.source == "b"
  expect schedule.update_waits(saved, :pooled(0), at(5s)).is_empty()
}

test "a complaint isn't waiting while one of its workers is free, and has yet to be woken" {
  var saved = state_with(["a"], Pool { workers: 2, per_source: 2 })
  var schedule = Schedule.new()
  for number in 0..2 {
    schedule.finish(:pooled(number), at(0s))
    _ = schedule.start_next(saved, :pooled(number), at(0s))
  }

  _ = saved.accept("b", [], no_quota, at(1s))
  expect schedule.update_waits(saved, :pooled(0), at(5s)).is_empty()
}

test "complaints that are passed over come back together, 5 s after the last" {
  var saved = state_with(["a", "a", "a"])
  var schedule = Schedule.new()
  for id in 1..=2 {
    expect schedule.start_next(saved, :pooled(0), at(1s * id))?.id == id
    expect (schedule.pass_over(:pooled(0), at(1s * id)) is none) == (id > 1)
    schedule.finish(:pooled(0), at(1s * id))
  }

  (time, next) = each((6.9s, 3), (7s, 1), (-1h, 1))

  // If an idle worker could bring them back, this one might never get past them.
  expect not schedule.end_passing_over(:separate, at(time))
  expect schedule.end_passing_over(:pooled(0), at(time)) == (next == 1)
  expect schedule.start_next(saved, :pooled(0), at(time))?.id == next
}

// ## Waits, against a model that looks at every complaint once a second

const names: List<SourceName> = ["a", "b", "c", "isolated"]
const workers: List<Worker> = [:pooled(0), :pooled(1), :pooled(2), :separate]

type Pick = Int where 0 <= it < 4
type SomeId = Int where 1 <= it <= 12

type Step =
  | send(source: Pick)
  | answer(worker: Pick)
  | reject(worker: Pick)
  | crash(worker: Pick)
  | finish(worker: Pick)  // Its restart ends, or its try is cut off.
  | pass_over(worker: Pick)
  | shelve(SomeId)
  | unshelve(SomeId)
  | retry(SomeId)
  | relabel(SomeId, source: Pick)
  | release(source: Pick)

// A wait is of one complaint, under one source, behind one worker's run.
data Wait { behind: Worker, id: Int, source: Text }

type Model {
  saved: State,
  schedule: Schedule = Schedule.new(),
  now: Moment = at(0s),
  jobs: Map<Worker, Job> = Map(),
  busy_with: Map<Worker, Text> = Map(),  // the source of its try, or of its parser's restart
  passed_over: Set<Int> = Set(),
  waits: Map<Wait, Duration> = Map(),
  longest: Map<(Worker, Text), Duration> = Map(),
  has_lost_wait: Bool = false,  // whether one has ended without a worker of the pool taking it
}

fn Model.new() -> Model {
  var saved = state_with(["isolated", "isolated", "isolated"], Pool { workers: 3, per_source: 2 })
  for id in 1..=3 {
    _ = saved.record(id, :pooled(0), :failed(:garbled, is_own: true), at(0s))
  }

  for name in names { _ = saved.accept(name, [], no_quota, at(0s)) }
  var model = Model { saved }
  for worker in workers { model.finish(worker) }
  model
}

fn Model.finish(edit self, worker: Worker) {
  @schedule.finish(worker, @now)
  @jobs.swap_remove(worker)
  @busy_with.swap_remove(worker)
  @waits.retain((wait, _) => wait.behind != worker)
  @longest.retain((key, _) => key.0 != worker)
}

fn Model.end_try(edit self, worker: Worker, outcome: state.Outcome) {
  job = @jobs.swap_remove(worker) else return
  if job.is_current(@saved) { _ = @saved.record(job.id, worker, outcome, @now) }
  if outcome is :failed(..) { @schedule.give_back(worker, @now) } else { @finish(worker) }
}

fn Model.apply(edit self, step: Step) {
  match step {
    :send(source) => _ = @saved.accept(names[source], [], no_quota, @now)
    :answer(worker) => @end_try(workers[worker], :answered(:parsed("1")))
    :reject(worker) => @end_try(workers[worker], :answered(:rejected("junk")))
    :crash(worker) => @end_try(workers[worker], :failed(:garbled, is_own: true))
    :finish(worker) => if @busy_with.has(workers[worker]) { @finish(workers[worker]) }
    :pass_over(worker) => if @jobs.get(workers[worker]) is some(job) {
      @passed_over.add(job.id)
      _ = @schedule.pass_over(workers[worker], @now)
      @finish(workers[worker])
    }
    :shelve(id) => @saved.shelve(id)
    :unshelve(id) => _ = @saved.unshelve(id, no_quota, @now)
    :retry(id) => @saved.retry(id, @now)
    :relabel(id, source) => _ = @saved.relabel(id, names[source], no_quota, @now) catch _ { "" }
    :release(source) => @saved.release(names[source], @now) catch _ {}
  }
}

// Free workers take what they can, so whatever is left has none of its workers free.
fn Model.pass_second(edit self) {
  for worker in workers {
    if @schedule.end_passing_over(worker, @now) { @passed_over.clear() }
  }

  for worker in workers {
    if @busy_with.has(worker) { continue }
    job = @schedule.start_next(@saved, worker, @now) else continue
    if worker is :pooled(_) {
      @waits.retain((wait, _) => wait.id != job.id or wait.source != job.source)
    }

    @busy_with[worker] = job.source
    @jobs[worker] = job
  }

  @now += 1s
  earlier = replace(edit @waits, Map())
  for (id, row) in @saved.waiting.all().to_list() {
    if @passed_over.has(id) or @jobs.any((_, job) => job.id == id) { continue }
    for behind, culprit in @busy_with {
      if culprit == row.source or not @saved.source(row.source).uses(behind) { continue }
      wait = Wait { behind, id, source: row.source }
      @waits[wait] = (earlier.get(wait) else 0s) + 1s
      edit longest = @longest.get_or_insert((behind, row.source), 0s)
      longest = max(longest, @waits[wait])
    }
  }

  if earlier.any((wait, _) => not @waits.has(wait)) { @has_lost_wait = true }
}

test "whatever happens to a complaint, a wait is never longer than it really was" (
  steps: [Step; 30],
) {
  var model = Model.new()
  for step in steps {
    model.apply(step)
    model.pass_second()
    for worker, _ in model.busy_with {
      if worker is :separate { continue }
      var schedule = copy model.schedule
      waits = schedule.update_waits(model.saved, worker, model.now)
      for name in names {
        (noticed, real) = (waits.get(name) else 0s, model.longest.get((worker, name)) else 0s)
        expect noticed <= real

        // Nor is it shorter, unless its complaint has left the pool's line.
        expect noticed == real or model.has_lost_wait
      }
    }
  }
}
