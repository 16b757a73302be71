// Answers the requests that arrive on one connection to the daemon's socket.
import error
import net
import tasks
import server/listener
import server/rate
import server/rules
import server/store
import ./batches { Batch }
import ./complaints { MailSize, Range, Scope, SourceName }
import ./memory { Policy }
import ./protocol { Reply, Request }
import ./reports
import ./state { Refusal, State, database }
import ./workers

pub const options: listener.Options = listener.Options {
  files_per_connection: 0,
  shutdown_timeout: 4s,
}

// A source's mail is taken in no faster than this. Otherwise a flood of large messages outruns the
// store, which then holds back everyone's writes for seconds.
const intake = rate.Rate {
  name: "bytes from a source",
  n: 16 << 20,
  per: 1s,
  burst: 2 * complaints.max_mail_bytes,
}

pub fn handle_connection(edit connection: listener.Connection, quota: Int) {
  loop {
    connection.mark_idle()
    line = connection.read_line(protocol.max_line_bytes)

    // What follows a bad line may be mail, which mustn't be read as requests.
    request = Request.parse(line) else return connection.send(Reply.error("bad request").bytes())
    mail = if request is :submit(source, size) {
      receive_mail(edit connection, source, size)
    } else {
      List<u8>()
    }

    reply: Reply = (:ok(answer(request, mail, quota))) catch e {
      match e {
        Refusal(refusal) => :error(refusal.message)
        error.Error(trouble) => :error(describe(trouble))
      }
    }

    connection.send(reply.bytes())
  }
}

fn receive_mail(edit connection: listener.Connection, source: Str, size: MailSize) -> List<u8> {
  connection.flush()
  while not rate.spend(intake, source, size) {
    if tasks.sleep(100ms) is not :woke { fail listener.EndReason.draining }
  }

  connection.read_exact(size)
}

// A request that changes the state mustn't hold an earlier one, whose rows would stay in memory.
fn answer(request: Request, mail: [u8], quota: Int) -> List<u8> {
  text = match request {
    :submit(source, _) => submit(source, mail, quota)
    :status => store.read_state(database.state(), saved => reports.status(saved, quota))
    :report => store.read_state(database.state(), saved => reports.isolations(saved))
    :show(id) => store.read_state(database.state(), saved => reports.complaint(saved, id))
    :mail(id) => return state.load_mail(id)
    :results(after) => store.read_state(database.state(), saved => reports.results(saved, after))
    :waiting(source, after) =>
      store.read_state(database.state(), saved => reports.waiting(saved, source, after))
    :aside(source, after) =>
      store.read_state(database.state(), saved => reports.set_aside(saved, source, after))
    :retry(source) => retry(source)
    :shelve(source, range, scope) => shelve(source, range, scope)
    :unshelve(source, range) => unshelve(source, range, quota)
    :relabel(id, source) => relabel(id, source, quota)
    :release(source) => release(source)
  }

  text.into_bytes()
}

fn submit(source: SourceName, mail: [u8], quota: Int) -> Text {
  id = memory.policy_to_submit(mail.size).run(() => {
    database.change(rules.no_caller(), (saved, tx) => saved.accept(source, mail, quota, tx.now))
  })

  workers.wake()
  "accepted {id}\n"
}

fn retry(source: Str) -> Text {
  check_source(source)
  count = in_batches(1, from => {
    Policy.retry.run_batch(size => {
      database.change(
        rules.no_caller(),
        (saved, tx) => batches.retry(edit saved, source, from, tx.now, size),
      )
    })
  })

  "{count} waiting again\n"
}

fn shelve(source: Str, range: Range, scope: Scope) -> Text {
  check_source(source)
  check_range(range)
  to = min(range.to, database.state().accepted)  // So it ends even during a flood.
  later = memory.policy_to_keep_shelving(database.state(), source, scope)
  count = in_batches(range.from, from => {
    policy = if from == range.from { Policy.shelve } else { later }
    policy.run_batch(size => {
      database.change(rules.no_caller(), (saved, _) => {
        batches.shelve(edit saved, source, Range { from, to }, scope, size)
      })
    })
  })

  Log.line("source {source} has {count} shelved")
  "{count} shelved\n"
}

fn unshelve(source: Str, range: Range, quota: Int) -> Text {
  check_source(source)
  check_range(range)
  var left = 0
  count = in_batches(range.from, from => {
    (batch, shelved) = Policy.unshelve.run_batch(size => {
      database.change(rules.no_caller(), (saved, tx) => {
        moved = batches.unshelve(edit saved, source, Range { ..range, from }, quota, tx.now, size)
        (moved, saved.count_shelved(source, range))
      })
    })

    left = shelved
    batch
  })

  Log.line("source {source} has {count} unshelved, {left} still shelved")
  "{count} waiting again, {left} still shelved\n"
}

fn check_source(source: Str) {
  if not database.state().sources.has(source) { fail Refusal.unknown_source }
}

fn check_range(range: Range) {
  if range.from > range.to { fail Refusal.backward_range }
}

// Saves one batch after another, and returns how many complaints they moved.
fn in_batches(first_id: Int, save_from: fn(Int) -> Batch fails error.Error) -> Int {
  var count = 0, from = first_id
  loop {
    batch = save_from(from) catch trouble {
      fail if count > 0 { trouble.as_partly_done() } else { trouble }
    }

    workers.wake()
    count += batch.count
    from = batch.next else return count
  }
}

fn relabel(id: Int, source: SourceName, quota: Int) -> Text {
  former = database.change(rules.no_caller(), (saved, tx) => {
    tx.allow_when_full()  // The complaint may be behind a flood that has filled memory.
    saved.relabel(id, source, quota, tx.now)
  })

  Log.line("complaint {id} is relabeled from {former} to {source}")
  workers.wake()
  "relabeled\n"
}

fn release(source: Str) -> Text {
  database.change(rules.no_caller(), (saved, tx) => saved.release(source, tx.now))
  Log.line("source {source} is released")
  workers.wake()
  "released\n"
}

fn describe(trouble: error.Error) -> Text {
  if trouble.had_no_effect() {
    "nothing was done, so try again later: {trouble}"
  } else {
    "some or all of it may have been saved"
  }
}

pub fn send_goodbye(socket: net.Conn, reason: listener.EndReason) {
  message = match reason {
    :full => "the daemon is busy"
    :draining => "the daemon is stopping"
    :too_long => "bad request"
    :idle | :stopped(_) | :closed | :aborted => return
  }

  _ = Net.write(socket, Reply.error(message).bytes())
}
