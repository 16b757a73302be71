// The workers. Each is a task that keeps one parser process, and feeds it one complaint at a time.
import backoff
import system
import tasks
import server/listener
import server/rules
import server/store
import ./memory
import ./parser { Parser }
import ./schedule { Job, Schedule }
import ./shards { Pool, Worker }
import ./state { OpenWaits, Outcome, Refusal, State, WaitSummary, Waits, database }

shared port Jobs = Schedule {
  start_next,
  begin_run,
  give_back,
  finish,
  pass_over,
  end_passing_over,
  update_waits,
}

const work_added = tasks.Notify.new()

// Nothing wakes a worker for complaints that were passed over, and a change whose outcome was
// unknown may be saved after its wake. So idle workers also look this often.
const idle_check = schedule.pass_over_time

// Call this after any change that may have given an idle worker something to do.
pub fn wake() { work_added.wake_all() }

// Runs all the workers until the task is canceled.
pub fn run(pool: Pool, settings: parser.Settings) {
  var all: List<Worker> = [:separate]
  for number in 0..pool.workers { all.push(:pooled(number)) }
  with Jobs = Schedule.new() {
    tasks.each_index(all.size, at => supervise(all[at], settings))
  }
}

// A task is stopped if it needs more memory than is left, which mustn't end the other workers. The
// worker keeps its job during the pause, and `begin_work` then passes it over.
fn supervise(worker: Worker, settings: parser.Settings) {
  while not is_stopping() {
    tasks.isolated(() => keep_working(worker, settings)) catch stop {
      if is_stopping() { return }
      Log.line("{worker} is paused: {stop}")
      _ = tasks.sleep(memory.worker_pause)
    }
  }
}

// After any other trouble, the worker lets go of its job, and pauses for longer each time.
fn keep_working(worker: Worker, settings: parser.Settings) {
  var retries = backoff.Backoff.new(max_attempts: Int.max_value(), first_delay: 1s, max_delay: 30s)
  while not is_stopping() {
    work(worker, settings, edit retries) catch e {
      if is_stopping() { return }
      if memory.is_cause_of(e) { fail e }
      end_turn(worker)
      Log.line("{worker} is paused: {e}")
      if not retries.wait() { return }
    }
  }
}

// A service manager signals the parsers along with the daemon, so one that dies now isn't a
// failure.
fn is_stopping() -> Bool { tasks.is_canceled() or listener.is_stopping() }

// Starts a parser, and works until the daemon stops. Fails only for trouble that's no complaint's
// fault.
fn work(worker: Worker, settings: parser.Settings, edit retries: backoff.Backoff) {
  // Its parser only gets the job that the scheduler has just given this worker. A second try is the
  // first that its process sees.
  claim before try_job(asked, tried, _) {
    (last next_job(taker) returned some(given) and taker == worker and given == tried)
      and (tried.failures == 0 or asked.parser.sources_seen.is_empty())
  }

  // It only gets that job's mail, and only if that was read whole.
  claim before try_job(_, tried, sent) {
    last mail_of(id) returned :intact(saved) and id == tried.id and saved == sent
  }

  // The complaint was still that source's when the worker last looked.
  claim before try_job(_, tried, _) {
    last current_source(id) returned some(name) and id == tried.id and name == tried.source
  }

  // A job is set aside as damaged only if that's what reading its mail has just found.
  claim before save_damage(damaged) { last mail_of(id) returned :damaged and id == damaged.id }

  // What's saved is what came of that try.
  claim before save(saved_job, saved_worker, saved_outcome) {
    saved_worker == worker
      and last try_job(_, tried) returned came
      and tried == saved_job
      and came == saved_outcome
  }

  claim never uses Parser.ask except [try_job]

  var process = begin_work(worker, settings)
  while next_job(worker) is some(job) {
    // This comes first, so that nobody waits for a new process that gets nothing to parse.
    mail = mail_to_try(worker, job) else continue
    process.prepare_for(job, worker, settings)

    // The complaint may have been relabeled while its mail was read, or the process started.
    if current_source(job.id) != job.source { continue }

    outcome = try_job(edit process, job, mail)
    if outcome is :failed(..) and is_stopping() { return }
    recorded = save(job, worker, outcome)
    retries.reset()
    if outcome is :failed(..) { process = restart(process, worker, settings, recorded) }
  }
}

// A worker that's back from a pause for lack of memory still has the job that it ran out on, and
// would probably do so again. At any other start it has no job to pass over.
fn begin_work(worker: Worker, settings: parser.Settings) -> Process {
  process = Process.start(settings)
  pass_over(worker)
  process
}

// ## Getting a job and its mail

fn pass_over(worker: Worker) {
  job = Jobs.pass_over(worker, Clock.now()) else return
  Log.line(
    "complaint {job.id} from {job.source} is passed over for lack of memory, as others may be"
  )
}

// Others may now take the worker's complaint, if it's still waiting.
fn end_turn(worker: Worker) {
  Jobs.finish(worker, Clock.now())
  wake()
}

// Ends the worker's last turn, and waits for a job.
fn next_job(worker: Worker) -> Job? {
  claim if result is some(job) {
    last Jobs.start_next(_, taker, _) returned some(given) and taker == worker and given == job
  }

  end_turn(worker)
  while not is_stopping() {
    if Jobs.end_passing_over(worker, Clock.now()) { wake() }
    if Jobs.start_next(database.state(), worker, Clock.now()) is some(job) { return job }
    _ = work_added.wait(idle_check)
  }

  none
}

// Returns a job's mail. If there's no memory for it, or it's damaged, this deals with the job
// instead, and returns none.
fn mail_to_try(worker: Worker, job: Job) -> List<u8>? {
  if not memory.has_room_for_mail(database.state().waiting.get(job.id)?.charge else 0) {
    pass_over(worker)
    _ = tasks.yield_now()  // There may be thousands like it.
    return none
  }

  :intact(mail) = mail_of(job.id) else {
    save_damage(job)
    return none
  }

  mail
}

type SavedMail = intact(List<u8>) | damaged

fn mail_of(id: Int) -> SavedMail {
  claim if succeeds {
    (result is :damaged) == (state.load_mail(id) failed Refusal.damaged_mail)
  }

  mail = state.load_mail(id) catch Refusal(refusal) {
    if refusal is not :damaged_mail { panic("mail is never removed") }
    return :damaged
  }

  :intact(mail)
}

fn current_source(id: Int) -> Text? {
  store.read_state(database.state(), saved => saved.find_source(id))
}

// ## The parser process

// `first_losses` is how many complaints the parser's first source had lost, by `relabel`, before
// the parser got any of its mail.
type Process { parser: Parser, first_losses: Int = 0 }

fn Process.start(settings: parser.Settings) -> Process {
  Process { parser: Parser.start(settings) }
}

// Replaces the parser if it can't be given this job.
fn Process.prepare_for(edit self, job: Job, worker: Worker, settings: parser.Settings) {
  // A second try gets a new process, so that nothing but this complaint can make it fail.
  if job.failures > 0 and @parser.sources_seen.size > 0 {
    self = Process.start(settings)
  } else if not @parser.is_ready() {
    self = Process.start(settings)
    Jobs.begin_run(worker, Clock.now())  // That start was nobody's fault.
  }

  if @parser.sources_seen.is_empty() { @first_losses = losses_of(job.source) }
}

fn try_job(edit process: Process, job: Job, take mail: List<u8>) -> Outcome {
  claim before Parser.ask(_, source, sent) { source == job.source and sent == mail }

  // A failure is the source's own just when the process had seen nobody else's mail. If the
  // source has lost a complaint meanwhile, that's only certain of a process that had seen none.
  claim if succeeds and result is :failed(_, is_own) {
    Parser.ask failed _
      and is_own
        == ((old process).parser.sources_seen.is_empty()
          or ((every name in (old process).parser.sources_seen { name == job.source })
            and last losses_of(of) returned count
            and of == job.source
            and count == (old process).first_losses))
  }

  claim if succeeds and result is :answered(answer) {
    last Parser.ask returned given and given == answer
  }

  is_new = process.parser.sources_seen.is_empty()
  (:answered(process.parser.ask(job.source, mail))) catch failure {
    has_one_source =
      process.parser.sources_seen.size == 1 and losses_of(job.source) == process.first_losses
    :failed(failure, is_own: is_new or has_one_source)
  }
}

fn losses_of(source: Str) -> Int { database.state().source(source).losses }

// Starts a parser in place of one that failed. Whoever waits for that is held up by the failure,
// unless that was thrown away.
fn restart(
  take failed: Process,
  worker: Worker,
  settings: parser.Settings,
  recorded: Recorded?,
) -> Process {
  drop(failed)

  // Another worker needn't wait to give the complaint its second try.
  Jobs.give_back(worker, Clock.now())
  wake()

  process = Process.start(settings) catch e {
    as_cleanup(() => save_restart(worker, recorded))  // A stop ends up here too.
    fail e
  }

  save_restart(worker, recorded)
  process
}

// ## Saving what came of a job

fn save_damage(job: Job) {
  claim before State.put_aside_damaged(saved, id) { id == job.id and waits_as_taken(saved, job) }

  is_set_aside = database.change(rules.no_caller(), (saved, tx) => {
    if not job.is_current(saved) { return false }
    tx.allow_when_full()
    saved.put_aside_damaged(job.id)
    true
  })

  if not is_set_aside { return }
  reason = system.unquoted_line(Refusal.damaged_mail.message)
  Log.line("complaint {job.id} from {job.source} is set aside: {reason}")
}

// What's needed after a try to finish its report, if a restart follows.
data Recorded { open: OpenWaits, has_isolated: Bool }

// Saves what came of a try, and logs a failure. Returns none if the try is thrown away.
fn save(job: Job, worker: Worker, outcome: Outcome) -> Recorded? {
  claim before State.record(_, id, on, came, _) {
    id == job.id and on == worker and came == outcome
  }

  // A try leaves no trace if its complaint was shelved or relabeled meanwhile, and otherwise it's
  // recorded.
  claim before State.record(saved, _, _, _, _) { waits_as_taken(saved, job) }
  claim before State.record_waits(saved, _, _) { waits_as_taken(saved, job) }
  claim if succeeds and result is none { Job.is_current returned false }
  claim if succeeds and result is not none { State.record called }

  if outcome is :failed(failure, _) {
    Log.line("complaint {job.id} from {job.source}: {worker}'s parser {failure.describe()}")
  }

  waits: Waits = if outcome is :failed(..) { measure_waits(worker) } else { Map() }
  recorded: Recorded? = database.change(rules.no_caller(), (saved, tx) => {
    if not job.is_current(saved) { return none }
    tx.allow_when_full()  // Finishing complaints is what frees the memory that waiting ones take.

    // This comes first, since it notes which attempt was the last before this try.
    open = saved.open_waits(job.source, job.id, waits)
    Recorded { open, has_isolated: saved.record(job.id, worker, outcome, tx.now) }
  })

  if recorded?.has_isolated == true { Log.line("source {job.source} is isolated") }
  recorded
}

// Whether a job's complaint is waiting under the same source, and hasn't been shelved since the job
// was given out.
spec fn waits_as_taken(saved: State, job: Job) -> Bool {
  saved.waiting.row(job.id) is some(row)
    and row.source == job.source
    and row.shelvings == job.shelvings
}

// Adds the waits during a restart to its failure's, and logs who an isolated source has slowed.
fn save_restart(worker: Worker, recorded: Recorded?) {
  claim if recorded is none { State.close_waits never called }

  some(Recorded { open, has_isolated }) = recorded else return
  waits = measure_waits(worker)
  if waits != open.caused.waits {
    database.change(rules.no_caller(), (saved, tx) => {
      tx.allow_when_full()
      saved.close_waits(open, waits)
    })
  }

  // A failure that ends after the isolation adds to what the log has said.
  name = open.source
  if database.state().source(name).isolation is none { return }
  for victim, summary in slowed_by(name) {
    if has_isolated or waits.has(victim) {
      Log.line("source {name} slowed {victim} by up to {summary.longest}")
    }
  }
}

// Waits for the separate worker aren't reported.
fn measure_waits(worker: Worker) -> Waits {
  if worker is :pooled(_) {
    Jobs.update_waits(database.state(), worker, Clock.now())
  } else {
    Map()
  }
}

fn slowed_by(name: Str) -> Map<Text, WaitSummary> {
  store.read_state(database.state(), saved => saved.slowed_by(name))
}
