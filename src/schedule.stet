// Decides which complaint each worker takes next, and notices who has to wait for it. None of this
// is saved: a complaint stays waiting in the saved state until it has an outcome, so a restart just
// runs it again.
import ./shards { Worker }
import ./state { Delays, State }

pub data Job { id: Int, source: Text, since: Moment, failures: Size }

// `delays` has the sources whose complaints waited during this run, and have since gone elsewhere.
data Run { job: Job, started: Moment, delays: Delays = Map() }

pub type Schedule {
  running: Map<Worker, Run> = Map(),
  last_served: Map<Worker, Text> = Map(),
  last_finished: Map<Worker, Moment> = Map(),
}

pub fn Schedule.new() -> Schedule { Schedule {} }

// A worker's sources take turns, in the order of their names, so a long backlog doesn't put one
// ahead of the rest. Each source's oldest complaint goes first.
pub fn Schedule.start_next(edit self, saved: State, worker: Worker, now: Moment) -> Job? {
  // A worker only gets waiting mail, from a source that's in its care.
  claim if result is some(job) {
    saved.waiting.row(job.id) is some(waiting)
      and waiting.source == job.source
      and saved.sources.row(job.source) is some(source)
      and if source.isolation is none {
        worker is :pooled(number) and source.workers.has(number)
      } else {
        worker is :separate
      }
  }

  last = @last_served.get(worker) else ""
  job = try (@first_job_after(saved, worker, last) else @first_job_after(saved, worker, ""))

  // Until this worker was free, the job was waiting for any of its source's others too.
  if @last_finished.get(worker) is some(free_at) {
    source = saved.source(job.source)
    for other, edit run in @running {
      if source.uses(other) { run.note_wait(job, free_at) }
    }
  }

  @last_served[worker] = job.source
  @running[worker] = Run { job, started: now }
  job
}

pub fn Schedule.finish(edit self, worker: Worker, now: Moment) {
  @running.swap_remove(worker)
  @last_finished[worker] = now
}

// Returns the other sources that have had to wait for what a worker is running.
pub fn Schedule.delays(self, saved: State, worker: Worker, now: Moment) -> Delays {
  var run = @running.get(worker) else panic("the worker is running a job")
  var name = ""
  while @first_job_after(saved, worker, name) is some(job) {
    run.note_wait(job, now)
    name = job.source
  }

  run.delays
}

// Only the part of a wait that fell within this run counts against it.
fn Run.note_wait(edit self, waiter: Job, until: Moment) {
  wait = until - max(waiter.since, @started)
  if waiter.source != @job.source and wait > (@delays.get(waiter.source) else 0s) {
    @delays[waiter.source] = wait
  }
}

fn Schedule.first_job_after(self, saved: State, worker: Worker, start: Str) -> Job? {
  var name = copy start
  loop {
    name = try saved.next_waiting_source(name)
    if saved.source(name).uses(worker) and @oldest_job(saved, name) is some(job) { return job }
  }
}

fn Schedule.oldest_job(self, saved: State, name: Str) -> Job? {
  for row in saved.waiting.all_with_key(it => it.source, name) {
    id = row.key()
    if not @running.any((_, run) => run.job.id == id) {
      waiting = row.value()
      return Job { id, source: name, since: waiting.since, failures: waiting.failures }
    }
  }

  none
}
