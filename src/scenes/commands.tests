// How the scenes call the daemon, and read what it prints.
import json
import net
import tasks
import server/scenarios { main_host, run_command, set_disk_fault, wait }
import ../client
import ../complaints { MailSize, SourceName }
import ../protocol { Request }

// Returns what a command prints, which has to succeed.
pub fn output_of(command: Str, input: Str = "") -> Text {
  result = run_command(command, input: input)
  expect result.stderr == "" and result.exit_code == 0
  result.stdout
}

// Returns the message of a command that has to fail.
pub fn refusal_of(command: Str, input: Str = "") -> Text {
  result = run_command(command, input: input)
  expect result.stdout == "" and result.exit_code == 1
  result.stderr
}

// Returns the message of a command whose disk fills as its first batch is synced.
pub fn refusal_as_disk_fills(command: Str) -> Text {
  set_disk_fault(:slow(1s))
  (refusal, _) = tasks.all(
    () => refusal_of(command),
    () => {
      wait(500ms)
      set_disk_fault(:full)
    },
  )

  set_disk_fault(:ok)
  refusal
}

pub fn send(source: Str, mail: Str) { _ = output_of("submit {source}", mail) }

pub fn relabel(id: Int, source: Str) { expect output_of("relabel {id} {source}") == "relabeled\n" }

// ## The socket

// Returns the reply, or none if the request fails. This calls the socket itself, because a
// simulation may cut the power after a command, and then leaves the daemon stopped.
pub fn try_request(request: Request, mail: Str = "") -> Text? {
  main_host().run_function(() => {
    reply = client.call("contain.sock", request, mail) catch _ { return none }
    reply.utf8_lossy()
  })
}

// Returns whether the complaint was accepted.
pub fn try_to_send(source: SourceName, mail: Str) -> Bool {
  size = MailSize.of(mail.size) else panic("the test's mail is small")
  try_request(:submit(source, size), mail) is not none
}

// Sends these bytes on one connection, and returns all that comes back within a second.
pub fn replies_to(requests: Str) -> Text {
  main_host().run_function(() => listen_to(connect_and_send(requests)).text)
}

// This and `listen_to` are for use inside `main_host().run_function`.
pub fn connect_and_send(requests: Str) -> net.Conn {
  connection = net.connect_at("contain.sock") catch _ { panic("the daemon is listening") }
  connection.add(requests) catch _ { panic("the daemon is reading") }
  connection
}

pub data Heard { text: Text, is_closed: Bool }

// Reads until the daemon closes the connection, or says nothing for a second.
pub fn listen_to(connection: net.Conn) -> Heard {
  var replies = List<u8>()
  loop {
    result = tasks.limit_waits(1s, () => Net.read(connection, edit replies, 4096))
    if result is not :ok(_) {
      return Heard { text: replies.utf8_lossy(), is_closed: result is :closed }
    }
  }
}

// ## What `status` says

// Returns one column of `status`, by source.
pub fn column(title: Str) -> Map<Text, Text> {
  status = output_of("status")
  rows = status.lines().map(line => line.words().list())
  at = rows[0].find(title) else panic("status has no such column")
  Map.of(rows[1..], row => (copy row[0], copy row[at]))
}

// Returns how many of a source's complaints are waiting, parsed and set aside.
pub fn counts(source: Str) -> Text {
  ["WAITING", "PARSED", "ASIDE"].map(title => copy column(title)[source]).join(" ")
}

// Returns a source's `counts`, how many are shelved, and how much of its quota is used.
pub fn totals(source: Str) -> Text {
  "{counts(source)} {column("SHELVED")[source]} {column("QUOTA")[source]}"
}

pub fn isolated_sources() -> List<Text> {
  column("ISOLATED").filter_map((name, answer) => if answer == "yes" { copy name } else { none })
}

// ## What the lists and the report say

// Returns the ids in the list that a command prints.
pub fn ids_in(command: Str) -> List<Int> {
  output_of(command).lines().map(line => {
    json.parse(line).at("id").int() catch _ { panic("each line has an id") }
  })
}

pub fn is_shelved_as(id: Int, reason: Str) -> Bool {
  output_of("show {id}").ends_with("\"set_aside\",\"reason\":\"{reason}\",\"shelved\":true}\n")
}

// Returns the complaints that the report gives as failed.
pub fn evidence_ids() -> List<Int> {
  output_of("report").lines().filter_map(line => line.words().first()?.to_int())
}
