// Decides which complaint each worker takes next, and notices who has to wait for it. None of this
// is saved: a complaint stays waiting in the saved state until it has an outcome, so a restart just
// runs it again.
import ./shards { Worker }
import ./state { Waits, Source, State }

// Complaints that are passed over come back together, once the worker that added the last has had
// this long for others. So however many there are, the rest get their turn between the rounds.
pub const pass_over_time = 5s

// `since` is when the complaint began to wait for this source's workers.
pub data Job { id: Int, source: Text, since: Moment, failures: Size, shelvings: Int }

// Returns false if the complaint is now another source's, or once it has been shelved, even if it
// has since been brought back. Whatever comes of the job is then thrown away.
pub fn Job.is_current(self, saved: State) -> Bool {
  claim result
    == (saved.waiting.row(@id) is some(row)
      and row.source == @source
      and row.shelvings == @shelvings)

  waiting = saved.waiting.get(@id) else return false
  waiting.source == @source and waiting.shelvings == @shelvings
}

// The time that a worker spends on a source's complaint and, if that fails, on replacing its
// parser. `waits` has the waits that have been noticed so far.
data Run { source: Text, started: Moment, waits: Waits = Map() }

pub type Schedule {
  running: Map<Worker, Job> = Map(),
  runs: Map<Worker, Run> = Map(),
  last_served: Map<Worker, Text> = Map(),
  last_finished: Map<Worker, Moment> = Map(),
  idle: Set<Worker> = Set(),  // those that have asked for a job, and are still without one
  back_in_line: Map<Int, Moment> = Map(),  // when each was last let go of, while it's waiting
  passed_over: Set<Int> = Set(),  // those that no worker takes for now, for lack of memory
  last_pass: (Worker, Moment)? = none,  // who added the last of those, and when
}

pub fn Schedule.new() -> Schedule { Schedule {} }

// A worker's sources take turns, in the order of their names, so a long backlog doesn't put one
// ahead of the rest. Each source's lowest number goes first, but those that were brought back go
// after all of its others.
pub fn Schedule.start_next(edit self, saved: State, worker: Worker, now: Moment) -> Job? {
  // A worker only gets mail from a source that's in its care, and the first that no worker has.
  claim if result is some(job) {
    is_in_care(saved, job.source, worker) and (old self).is_first_in_line(saved, job)
  }

  // It's never left idle while it could take a complaint.
  claim if result is none { not (old self).has_work_between(saved, worker, "", none) }

  // No source is passed over.
  claim if result is some(job) {
    (old self).is_turn_of(saved, worker, job.source) and @last_served.get(worker) == job.source
  }

  // The job is now this worker's, and the others keep theirs.
  claim if result is some(job) { @running.get(worker) == job }
  claim @keeps_other_jobs(old self, worker) and identical(@passed_over, old @passed_over)

  last = @last_served.get(worker) else ""
  @idle.add(worker)
  @back_in_line.retain((id, _) => saved.waiting.has(id))
  job = try (@first_job_after(saved, worker, last) else @first_job_after(saved, worker, ""))

  // Until one of its source's workers was free, the job was waiting for any of the others too.
  source = saved.source(job.source)
  if @first_free_at(source) is some(free_at) {
    since = @in_line_since(job.id, job.since)
    for other, edit run in @runs {
      if source.uses(other) {
        run.note_wait(job.source, max(since, run.start_for(source)), free_at)
      }
    }
  }

  @idle.swap_remove(worker)
  @last_served[worker] = job.source
  @running[worker] = job
  @begin_run(worker, now)
  job
}

// The time that a complaint has spent on a worker or passed over is no wait, so a new one begins
// after that.
fn Schedule.in_line_since(self, id: Int, joined_at: Moment) -> Moment {
  max(joined_at, @back_in_line.get(id) else joined_at)
}

fn Schedule.first_free_at(self, source: Source) -> Moment? {
  @idle
    .filter_map(worker => if source.uses(worker) { copy @last_finished.get(worker) } else { none })
    .min()
}

// Has only the waits from now on count against the job that a worker has.
pub fn Schedule.begin_run(edit self, worker: Worker, now: Moment) {
  claim identical(@running, old @running) and identical(@last_served, old @last_served)
  claim identical(@passed_over, old @passed_over)

  job = @running.get(worker) else panic("the worker has a job")
  @runs[worker] = Run { source: job.source, started: now }
}

// Lets others take a worker's job, though its run goes on.
pub fn Schedule.give_back(edit self, worker: Worker, now: Moment) {
  claim not @running.has(worker) and @keeps_other_jobs(old self, worker)
  claim identical(@passed_over, old @passed_over)

  if @running.swap_remove(worker) is some(job) { @back_in_line[job.id] = now }
}

// A worker is free from now on.
pub fn Schedule.finish(edit self, worker: Worker, now: Moment) {
  claim not @running.has(worker) and @keeps_other_jobs(old self, worker)
  claim identical(@passed_over, old @passed_over)

  @give_back(worker, now)
  @runs.swap_remove(worker)
  @last_finished[worker] = now
}

// Keeps the job that a worker has, if any, from all workers for a while. Returns the job if it's
// the only one that's passed over.
pub fn Schedule.pass_over(edit self, worker: Worker, now: Moment) -> Job? {
  claim every id: Int {
    @passed_over.has(id) == ((old @passed_over).has(id) or (old @running).get(worker)?.id == id)
  }

  claim if (old @running).has(worker) { @last_pass == (worker, now) }
  claim identical(@running, old @running)

  job = try copy @running.get(worker)
  @passed_over.add(job.id)
  @last_pass = (worker, now)
  if @passed_over.size == 1 { job } else { none }
}

// Puts the complaints that were passed over back in line, if it's time. Returns whether it did.
pub fn Schedule.end_passing_over(edit self, worker: Worker, now: Moment) -> Bool {
  claim if old @last_pass is some((by, at)) and by == worker and now - at >= 5s {
    @passed_over.is_empty()
  }

  claim identical(@running, old @running)

  // A clock that's set back mustn't keep them out.
  (passer, passed_at) = @last_pass else return false
  if passer != worker or 0s <= now - passed_at < pass_over_time { return false }
  @last_pass = none
  for id in @passed_over { @back_in_line[id] = now }
  @passed_over.clear()
  true
}

// Returns the other sources that have had to wait during a worker's run.
pub fn Schedule.update_waits(edit self, saved: State, worker: Worker, now: Moment) -> Waits {
  var run = @runs.get(worker) else panic("the worker's run hasn't finished")
  var name = ""
  while @first_job_after(saved, worker, name) is some(job) {
    source = saved.source(job.source)
    (start, until) = (run.start_for(source), @first_free_at(source) else now)

    // The first in line needn't have waited longest, so look on until one has waited throughout.
    for is_brought_back in [false, true] {
      for row in saved.waiting.all_with_key(it => it.kind, (job.source, is_brought_back)) {
        if @withholds(row.key()) { continue }
        since = @in_line_since(row.key(), row.value().joined_at())
        run.note_wait(job.source, max(since, start), until)
        if since <= start { break }
      }
    }

    name = job.source
  }

  @runs[worker] = run
  run.waits
}

// Only the part of a wait that fell within this run counts against it, and none of it from while
// the waiter was isolated.
fn Run.start_for(self, waiter: Source) -> Moment { max(@started, waiter.released_at else @started) }

fn Run.note_wait(edit self, waiter: Str, since: Moment, until: Moment) {
  wait = until - since
  if waiter != @source and wait > (@waits.get(waiter) else 0s) { @waits[waiter] = wait }
}

fn Schedule.withholds(self, id: Int) -> Bool {
  @passed_over.has(id) or @running.any((_, job) => job.id == id)
}

fn Schedule.first_job_after(self, saved: State, worker: Worker, start: Str) -> Job? {
  claim not @has_work_between(saved, worker, start, result?.source)
  claim if result is some(job) {
    job.source > start and is_in_care(saved, job.source, worker) and @is_first_in_line(saved, job)
  }

  var name = copy start
  loop {
    invariant name >= start
    invariant every id: Int {
      if saved.waiting.row(id) is some(waiting) and start < waiting.source <= name {
        @is_withheld(id) or not is_in_care(saved, waiting.source, worker)
      }
    }

    name = try saved.next_waiting_source(name)
    if saved.source(name).uses(worker) and @first_job_of(saved, name) is some(job) { return job }
  }
}

fn Schedule.first_job_of(self, saved: State, name: Str) -> Job? {
  claim if result is some(job) {
    job.source == name and @is_first_in_line(saved, job)
  } else {
    every id: Int { saved.waiting.row(id)?.source != name or @is_withheld(id) }
  }

  @first_of_kind(saved, name, is_brought_back: false)
    else @first_of_kind(saved, name, is_brought_back: true)
}

fn Schedule.first_of_kind(self, saved: State, name: Str, is_brought_back: Bool) -> Job? {
  claim if result is some(job) {
    @can_start(saved, job) and is_of_kind(saved, job.id, name, is_brought_back)
  }

  claim every id: Int {
    if is_of_kind(saved, id, name, is_brought_back) and not @is_withheld(id) {
      result is some(job) and job.id <= id
    }
  }

  for row in saved.waiting.all_with_key(it => it.kind, (name, is_brought_back)) {
    invariant every id: Int {
      not is_of_kind(saved, id, name, is_brought_back)
        or _rest.rows_left().has(id)
        or @is_withheld(id)
    }

    id = row.key()
    if not @withholds(id) {
      waiting = row.value()
      return Job {
        id,
        source: name,
        since: waiting.joined_at(),
        failures: waiting.failures,
        shelvings: waiting.shelvings,
      }
    }
  }

  none
}

// ## The terms that the claims use

// Whether a complaint is passed over, or a worker has it.
spec fn Schedule.is_withheld(self, id: Int) -> Bool {
  @passed_over.has(id) or any _, job in @running { job.id == id }
}

spec fn is_in_care(saved: State, name: Str, worker: Worker) -> Bool {
  saved.sources.row(name) is some(source)
    and if source.isolation is none {
      worker is :pooled(number) and source.workers.has(number)
    } else {
      worker is :separate
    }
}

// Whether the worker could take a complaint from a source whose name is between these two. With
// no `high`, there's no upper end.
spec fn Schedule.has_work_between(
  self,
  saved: State,
  worker: Worker,
  low: Str,
  high: Text?,
) -> Bool {
  any id: Int {
    saved.waiting.row(id) is some(waiting)
      and low < waiting.source
      and (if high is some(end) { waiting.source < end })
      and is_in_care(saved, waiting.source, worker)
      and not @is_withheld(id)
  }
}

// Whether the worker has nothing to take from the sources that come before `name`, going round
// from the one that it served last.
spec fn Schedule.is_turn_of(self, saved: State, worker: Worker, name: Text) -> Bool {
  last = @last_served.get(worker) else ""
  if last < name {
    not @has_work_between(saved, worker, last, name)
  } else {
    not @has_work_between(saved, worker, last, none)
      and not @has_work_between(saved, worker, "", name)
  }
}

spec fn Schedule.keeps_other_jobs(self, before: Schedule, worker: Worker) -> Bool {
  every other: Worker {
    other == worker or @running.get(other) == before.running.get(other)
  }
}

spec fn is_of_kind(saved: State, id: Int, name: Str, is_brought_back: Bool) -> Bool {
  saved.waiting.row(id) is some(row)
    and row.source == name
    and row.is_brought_back == is_brought_back
}

// Whether a job is a waiting complaint that no worker has.
spec fn Schedule.can_start(self, saved: State, job: Job) -> Bool {
  saved.waiting.row(job.id) is some(waiting)
    and waiting.source == job.source
    and (waiting.relabeled_at else waiting.since) == job.since
    and waiting.failures == job.failures
    and waiting.shelvings == job.shelvings
    and not @is_withheld(job.id)
}

// Whether it's also the first of its source's: by number, but with those brought back last.
spec fn Schedule.is_first_in_line(self, saved: State, job: Job) -> Bool {
  @can_start(saved, job) and saved.waiting.row(job.id) is some(first) and every id: Int {
    if saved.waiting.row(id) is some(other)
        and other.source == job.source
        and not @is_withheld(id) {
      if other.is_brought_back == first.is_brought_back {
        job.id <= id
      } else {
        other.is_brought_back
      }
    }
  }
}
