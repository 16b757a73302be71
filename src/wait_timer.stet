// Measures how long other sources wait behind each worker. schedule.stet tells it what happens, and
// state/waits.stet saves the waits behind those tries that fail.
//
// A *wait* is time that a complaint spends in line while none of its source's workers is free. A
// *run* is the time that a worker spends on a complaint and, if that fails, on replacing its
// parser. A wait counts against the run on each of those workers, for as long as the two overlap.
import ./schedule { Job }
import ./shards { Worker }
import ./state { Source, State, Waits }

// `waits` has those that have been noticed so far.
data Run { source: Text, started: Moment, waits: Waits = Map() }

pub type WaitTimer {
  runs: Map<Worker, Run> = Map(),
  last_finished: Map<Worker, Moment> = Map(),
  idle: Set<Worker> = Set(),  // those that have asked for a job, and are still without one
  back_in_line: Map<Int, Moment> = Map(),  // when each was last let go of, while it's waiting
}

pub fn WaitTimer.new() -> WaitTimer { WaitTimer {} }

// A worker has asked for a job.
pub fn WaitTimer.note_idle(edit self, worker: Worker) { @idle.add(worker) }

pub fn WaitTimer.forget_all_but_waiting(edit self, saved: State) {
  @back_in_line.retain((id, _) => saved.waiting.has(id))
}

// A worker has taken a job, which ends that complaint's wait.
pub fn WaitTimer.note_taken(edit self, saved: State, worker: Worker, job: Job, now: Moment) {
  // Until one of its source's workers was free, the job was waiting for any of the others too.
  source = saved.source(job.source)
  if @first_free_at(source) is some(free_at) {
    since = @in_line_since(job.id, job.joined_at)
    for other, edit run in @runs {
      if source.uses(other) {
        run.note_wait(job.source, max(since, run.start_for(source)), free_at)
      }
    }
  }

  @idle.swap_remove(worker)
  @begin_run(worker, job.source, now)
}

// A worker has let go of a complaint, or it's no longer passed over.
pub fn WaitTimer.note_back_in_line(edit self, id: Int, now: Moment) { @back_in_line[id] = now }

pub fn WaitTimer.begin_run(edit self, worker: Worker, source: Str, now: Moment) {
  @runs[worker] = Run { source, started: now }
}

pub fn WaitTimer.end_run(edit self, worker: Worker, now: Moment) {
  @runs.swap_remove(worker)
  @last_finished[worker] = now
}

// Returns the waits behind a worker's run, including those that are still going on.
pub fn WaitTimer.waits_so_far(
  self,
  saved: State,
  worker: Worker,
  now: Moment,
  is_out_of_line: fn(Int) -> Bool,
) -> Waits {
  var run = @runs.get(worker) else panic("the worker's run hasn't finished")
  var name = ""
  while saved.next_waiting_source(name) is some(next) {
    name = next
    source = saved.source(name)
    if not source.uses(worker) { continue }
    (start, until) = (run.start_for(source), @first_free_at(source) else now)

    // The first in line needn't have waited longest, so look on until one has waited throughout.
    for is_brought_back in [false, true] {
      for row in saved.waiting.all_with_key(it => it.kind, (name, is_brought_back)) {
        if is_out_of_line(row.key()) { continue }
        since = @in_line_since(row.key(), row.value().joined_at())
        run.note_wait(name, max(since, start), until)
        if since <= start { break }
      }
    }
  }

  run.waits
}

// Has these waits stay with a worker's run, even if their complaints are then shelved or relabeled.
pub fn WaitTimer.keep_waits(edit self, worker: Worker, waits: Waits) { @runs[worker].waits = waits }

// The time that a complaint has spent on a worker or passed over is no wait, so a new one begins
// after that.
fn WaitTimer.in_line_since(self, id: Int, joined_at: Moment) -> Moment {
  max(joined_at, @back_in_line.get(id) else joined_at)
}

fn WaitTimer.first_free_at(self, source: Source) -> Moment? {
  @idle
    .filter_map(worker => if source.uses(worker) { copy @last_finished.get(worker) } else { none })
    .min()
}

// Only the part of a wait that fell within this run counts against it, and none of it from while
// the waiter was isolated.
fn Run.start_for(self, waiter: Source) -> Moment { max(@started, waiter.released_at else @started) }

fn Run.note_wait(edit self, waiter: Str, since: Moment, until: Moment) {
  wait = until - since
  if waiter != @source and wait > (@waits.get(waiter) else 0s) { @waits[waiter] = wait }
}
