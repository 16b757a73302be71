// Answers the requests that arrive on one connection to the daemon's socket.
import error
import net
import server/listener
import server/rules
import server/store
import ./complaints { SourceName }
import ./protocol { Reply, Request }
import ./reports
import ./state { Refusal, State, database }
import ./workers

pub const options: listener.Options = listener.Options {
  files_per_connection: 0,
  shutdown_timeout: 4s,
}

pub fn handle_connection(edit connection: listener.Connection, quota: Int) {
  loop {
    connection.mark_idle()
    line = connection.read_line(protocol.max_line_bytes)

    // What follows a bad line may be mail, which mustn't be read as requests.
    request = Request.parse(line) else return connection.send(Reply.error("bad request").bytes())
    mail = if request is :submit(_, size) { connection.read_exact(size) } else { List<u8>() }
    reply: Reply = (:ok(answer(request, mail, quota))) catch e {
      match e {
        Refusal(refusal) => :error(refusal.message)
        error.Error(trouble) => :error(describe(trouble))
      }
    }

    connection.send(reply.bytes())
  }
}

fn answer(request: Request, mail: [u8], quota: Int) -> List<u8> {
  match request {
    :submit(source, _) => submit(source, mail, quota).into_bytes()
    :status => store.read_state(database.state(), saved => reports.status(saved)).into_bytes()
  }
}

fn submit(source: SourceName, mail: [u8], quota: Int) -> Text {
  id = database.change(rules.no_caller(), (saved, tx) => saved.accept(source, mail, quota, tx.now))
  workers.wake()
  "accepted {id}\n"
}

fn describe(trouble: error.Error) -> Text {
  if trouble.had_no_effect() {
    "nothing was done, so try again later: {trouble}"
  } else {
    "it may or may not have been saved: {trouble}"
  }
}

pub fn send_goodbye(socket: net.Conn, reason: listener.EndReason) {
  message = match reason {
    :full => "the daemon is busy"
    :draining => "the daemon is stopping"
    :too_long => "bad request"
    :idle | :stopped(_) | :closed | :aborted => return
  }

  _ = Net.write(socket, Reply.error(message).bytes())
}
