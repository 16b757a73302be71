// Decides which complaint each worker takes next. None of this is saved: a complaint stays waiting
// in the saved state until it has an outcome, so a restart just runs it again.
import ./shards { Worker }
import ./state { State, Waits }
import ./wait_timer { WaitTimer }

// Complaints that are passed over come back together, once the worker that added the last has had
// this long for others. So however many there are, the rest get their turn between the rounds.
pub const pass_over_time = 5s

// A waiting complaint, as it was when a worker took it. `joined_at` is its `Waiting.joined_at`.
pub data Job { id: Int, source: Text, joined_at: Moment, failures: Size, shelvings: Int }

// Returns false if the complaint is now another source's, or once it has been shelved, even if it
// has since been brought back. Whatever comes of the job is then thrown away.
pub fn Job.is_current(self, saved: State) -> Bool {
  claim result
    == (saved.waiting.row(@id) is some(row)
      and row.source == @source
      and row.shelvings == @shelvings)

  waiting = saved.waiting.get(@id) else return false
  waiting.source == @source and waiting.shelvings == @shelvings
}

pub type Schedule {
  running: Map<Worker, Job> = Map(),
  last_served: Map<Worker, Text> = Map(),
  passed_over: Set<Int> = Set(),        // those that no worker takes for now, for lack of memory
  last_pass: (Worker, Moment)? = none,  // who added the last of those, and when
  timer: WaitTimer = WaitTimer.new(),   // It's told what happens, but has no say in it.
}

pub fn Schedule.new() -> Schedule { Schedule {} }

// A worker's sources take turns, in the order of their names, so a long backlog doesn't put one
// ahead of the rest. Each source's lowest number goes first, but those that were brought back go
// after all of its others. A waiting complaint is *in line* unless it's passed over, or a worker
// has it.
pub fn Schedule.start_next(edit self, saved: State, worker: Worker, now: Moment) -> Job? {
  // A worker only gets mail from a source that's in its care, and the first of it that's in line.
  claim if result is some(job) {
    is_in_care(saved, job.source, worker) and (old self).is_first_in_line(saved, job)
  }

  // It's never left idle while it could take a complaint.
  claim if result is none { not (old self).has_work_between(saved, worker, "", none) }

  // No source misses its turn, if it has a complaint in line.
  claim if result is some(job) {
    (old self).is_turn_of(saved, worker, job.source) and @last_served.get(worker) == job.source
  }

  // The job is now this worker's, and the others keep theirs.
  claim if result is some(job) { @running.get(worker) == job }
  claim @keeps_other_jobs(old self, worker) and identical(@passed_over, old @passed_over)

  @timer.note_idle(worker)
  @timer.forget_all_but_waiting(saved)
  job = try @next_in_turn(saved, worker)
  @timer.note_taken(saved, worker, job, now)
  @last_served[worker] = job.source
  @running[worker] = job
  job
}

// Has only the waits from now on count against the job that a worker has.
pub fn Schedule.begin_run(edit self, worker: Worker, now: Moment) {
  claim identical(@running, old @running) and identical(@last_served, old @last_served)
  claim identical(@passed_over, old @passed_over)

  job = @running.get(worker) else panic("the worker has a job")
  @timer.begin_run(worker, job.source, now)
}

// Lets others take a worker's job, though its run goes on.
pub fn Schedule.give_back(edit self, worker: Worker, now: Moment) {
  claim not @running.has(worker) and @keeps_other_jobs(old self, worker)
  claim identical(@passed_over, old @passed_over)

  if @running.swap_remove(worker) is some(job) { @timer.note_back_in_line(job.id, now) }
}

// A worker is free from now on.
pub fn Schedule.finish(edit self, worker: Worker, now: Moment) {
  claim not @running.has(worker) and @keeps_other_jobs(old self, worker)
  claim identical(@passed_over, old @passed_over)

  @give_back(worker, now)
  @timer.end_run(worker, now)
}

// Keeps the job that a worker has, if any, from all workers for a while. Returns the job if it's
// the only one that's passed over.
pub fn Schedule.pass_over(edit self, worker: Worker, now: Moment) -> Job? {
  claim every id: Int {
    @passed_over.has(id) == ((old @passed_over).has(id) or (old @running).get(worker)?.id == id)
  }

  claim if (old @running).has(worker) { @last_pass == (worker, now) }
  claim identical(@running, old @running)

  job = try copy @running.get(worker)
  @passed_over.add(job.id)
  @last_pass = (worker, now)
  if @passed_over.size == 1 { job } else { none }
}

// Puts the complaints that were passed over back in line, if it's time. Returns whether it did.
pub fn Schedule.end_passing_over(edit self, worker: Worker, now: Moment) -> Bool {
  claim if old @last_pass is some((by, at)) and by == worker and now - at >= 5s {
    @passed_over.is_empty()
  }

  claim identical(@running, old @running)

  // A clock that's set back mustn't keep them out.
  (passer, passed_at) = @last_pass else return false
  if passer != worker or 0s <= now - passed_at < pass_over_time { return false }
  @last_pass = none
  for id in @passed_over { @timer.note_back_in_line(id, now) }
  @passed_over.clear()
  true
}

// Brings the waits behind a worker's run up to date, and returns them.
pub fn Schedule.update_waits(edit self, saved: State, worker: Worker, now: Moment) -> Waits {
  waits = @timer.waits_so_far(saved, worker, now, id => @withholds(id))
  @timer.keep_waits(worker, waits)
  waits
}

fn Schedule.withholds(self, id: Int) -> Bool {
  @passed_over.has(id) or @running.any((_, job) => job.id == id)
}

fn Schedule.next_in_turn(self, saved: State, worker: Worker) -> Job? {
  last = @last_served.get(worker) else ""
  @first_job_after(saved, worker, last) else @first_job_after(saved, worker, "")
}

fn Schedule.first_job_after(self, saved: State, worker: Worker, start: Str) -> Job? {
  claim not @has_work_between(saved, worker, start, result?.source)
  claim if result is some(job) {
    job.source > start and is_in_care(saved, job.source, worker) and @is_first_in_line(saved, job)
  }

  var name = copy start
  loop {
    invariant name >= start
    invariant every id: Int {
      if saved.waiting.row(id) is some(waiting) and start < waiting.source <= name {
        @is_withheld(id) or not is_in_care(saved, waiting.source, worker)
      }
    }

    name = try saved.next_waiting_source(name)
    if saved.source(name).uses(worker) and @first_job_of(saved, name) is some(job) { return job }
  }
}

fn Schedule.first_job_of(self, saved: State, name: Str) -> Job? {
  claim if result is some(job) {
    job.source == name and @is_first_in_line(saved, job)
  } else {
    every id: Int { saved.waiting.row(id)?.source != name or @is_withheld(id) }
  }

  @first_of_kind(saved, name, is_brought_back: false)
    else @first_of_kind(saved, name, is_brought_back: true)
}

fn Schedule.first_of_kind(self, saved: State, name: Str, is_brought_back: Bool) -> Job? {
  claim if result is some(job) {
    @can_start(saved, job) and is_of_kind(saved, job.id, name, is_brought_back)
  }

  claim every id: Int {
    if is_of_kind(saved, id, name, is_brought_back) and not @is_withheld(id) {
      result is some(job) and job.id <= id
    }
  }

  for row in saved.waiting.all_with_key(it => it.kind, (name, is_brought_back)) {
    invariant every id: Int {
      not is_of_kind(saved, id, name, is_brought_back)
        or _rest.rows_left().has(id)
        or @is_withheld(id)
    }

    id = row.key()
    if not @withholds(id) {
      waiting = row.value()
      return Job {
        id,
        source: name,
        joined_at: waiting.joined_at(),
        failures: waiting.failures,
        shelvings: waiting.shelvings,
      }
    }
  }

  none
}

// ## The terms that the claims use

// Whether a complaint is passed over, or a worker has it.
spec fn Schedule.is_withheld(self, id: Int) -> Bool {
  @passed_over.has(id) or any _, job in @running { job.id == id }
}

spec fn is_in_care(saved: State, name: Str, worker: Worker) -> Bool {
  saved.sources.row(name) is some(source)
    and if source.isolation is none {
      worker is :pooled(number) and source.workers.has(number)
    } else {
      worker is :separate
    }
}

// Whether the worker could take a complaint from a source whose name is between these two. With
// no `high`, there's no upper end.
spec fn Schedule.has_work_between(
  self,
  saved: State,
  worker: Worker,
  low: Str,
  high: Text?,
) -> Bool {
  any id: Int {
    saved.waiting.row(id) is some(waiting)
      and low < waiting.source
      and (if high is some(end) { waiting.source < end })
      and is_in_care(saved, waiting.source, worker)
      and not @is_withheld(id)
  }
}

// Whether the worker has nothing to take from the sources that come before `name`, going round
// from the one that it served last.
spec fn Schedule.is_turn_of(self, saved: State, worker: Worker, name: Text) -> Bool {
  last = @last_served.get(worker) else ""
  if last < name {
    not @has_work_between(saved, worker, last, name)
  } else {
    not @has_work_between(saved, worker, last, none)
      and not @has_work_between(saved, worker, "", name)
  }
}

spec fn Schedule.keeps_other_jobs(self, before: Schedule, worker: Worker) -> Bool {
  every other: Worker {
    other == worker or @running.get(other) == before.running.get(other)
  }
}

spec fn is_of_kind(saved: State, id: Int, name: Str, is_brought_back: Bool) -> Bool {
  saved.waiting.row(id) is some(row)
    and row.source == name
    and row.is_brought_back == is_brought_back
}

// Whether a job's complaint is in line: it's waiting, isn't passed over, and no worker has it.
spec fn Schedule.can_start(self, saved: State, job: Job) -> Bool {
  saved.waiting.row(job.id) is some(waiting)
    and waiting.source == job.source
    and (waiting.relabeled_at else waiting.since) == job.joined_at
    and waiting.failures == job.failures
    and waiting.shelvings == job.shelvings
    and not @is_withheld(job.id)
}

// Whether it's also the first of its source's: by number, but with those brought back last.
spec fn Schedule.is_first_in_line(self, saved: State, job: Job) -> Bool {
  @can_start(saved, job) and saved.waiting.row(job.id) is some(first) and every id: Int {
    if saved.waiting.row(id) is some(other)
        and other.source == job.source
        and not @is_withheld(id) {
      if other.is_brought_back == first.is_brought_back {
        job.id <= id
      } else {
        other.is_brought_back
      }
    }
  }
}
