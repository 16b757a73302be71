// Decides which complaint each worker takes next. None of this is saved: a complaint stays waiting
// in the saved state until it has an outcome, so a restart just runs it again.
import ./shards { Worker }
import ./state { State }

pub data Job { id: Int, source: Text, failures: Size }

pub type Schedule { running: Map<Worker, Job> = Map(), last_served: Map<Worker, Text> = Map() }

pub fn Schedule.new() -> Schedule { Schedule {} }

// A worker's sources take turns, in the order of their names, so a long backlog doesn't put one
// ahead of the rest. Each source's oldest complaint goes first.
pub fn Schedule.start_next(edit self, saved: State, worker: Worker) -> Job? {
  last = @last_served.get(worker) else ""
  job = try (@first_job_after(saved, worker, last) else @first_job_after(saved, worker, ""))
  @last_served[worker] = job.source
  @running[worker] = job
  job
}

pub fn Schedule.finish(edit self, worker: Worker) { @running.swap_remove(worker) }

fn Schedule.first_job_after(self, saved: State, worker: Worker, start: Str) -> Job? {
  var name = copy start
  loop {
    name = try saved.next_waiting_source(name)
    if saved.source(name).uses(worker) and @oldest_job(saved, name) is some(job) { return job }
  }
}

fn Schedule.oldest_job(self, saved: State, name: Str) -> Job? {
  for row in saved.waiting.all_with_key(it => it.source, name) {
    id = row.key()
    if not @running.any((_, job) => job.id == id) {
      return Job { id, source: name, failures: row.value().failures }
    }
  }

  none
}
