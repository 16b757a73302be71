// These run the real daemon and its commands on a simulated machine.
import tasks
import server/scenarios { CommandResult, kill, power_loss, run_command, set_disk_fault, start }
import ./arf
import ./parser_protocol

fn with_daemon(options: Str, scene: fn()) {
  scenarios.run(main, autostart: false, () => {
    start("serve {options}".words().map(word => copy word))
    scene()
  })
}

// Returns what a command prints, which has to succeed.
fn output_of(command: Str, input: Str = "") -> Text {
  result = run_command(command, input: input)
  expect result.stderr == "" and result.exit_code == 0
  result.stdout
}

// Returns the message of a command that has to fail.
fn refusal_of(command: Str, input: Str = "") -> Text {
  result = run_command(command, input: input)
  expect result.stdout == "" and result.exit_code == 1
  result.stderr
}

fn send(source: Str, mail: Str) { _ = output_of("submit {source}", mail) }

// Returns one column of `status`, by source.
fn column(title: Str) -> Map<Text, Text> {
  status = output_of("status")
  rows = status.lines().map(line => line.words().list())
  at = rows[0].find(title) else panic("status has no such column")
  Map.of(rows[1..], row => (copy row[0], copy row[at]))
}

test "each source gets its own workers, and keeps them through a kill and a power cut"
    with scenarios {
  with_daemon("--workers 4 --per-source 2", () => {
    expect output_of("submit b.example", "mail") == "accepted 1\n"
    expect output_of("submit a.example", "mail") == "accepted 2\n"
    kill()
    start([])
    expect output_of("submit B.Example", "mail") == "accepted 3\n"
    expect output_of("submit c.example", "mail") == "accepted 4\n"
    power_loss()
    start([])
    expect column("WORKERS").entry_list().map(row => "{row.key} {row.value}")
      == ["a.example 2,3", "b.example 0,1", "c.example 0,2"]
  })
}

test "sources that arrive together get different sets" with scenarios {
  with_daemon("--workers 3 --per-source 2", () => {
    simulate(only: [], () => tasks.each_index(3, i => send("source-{i}", "mail")))
    expect column("WORKERS").values().sorted() == ["0,1", "0,2", "1,2"]
  })
}

test "a data folder keeps its pool" with scenarios {
  with_daemon("--workers 4 --per-source 2", () => {
    kill()
    result = run_command("serve --workers 5 --per-source 2")
    expect result.exit_code == 2 and result.stderr.contains("needs --workers 4 --per-source 2")
  })
}

test "a source over its quota is refused, and others aren't" with scenarios {
  with_daemon("--workers 2 --per-source 1 --quota 8K", () => {
    for _ in 0..2 { send("flood", "junk") }
    expect refusal_of("submit flood", "junk").contains("too much unparsed mail")
    expect output_of("submit calm", "junk") == "accepted 3\n"
  })
}

test "a complaint that can't be saved isn't accepted" with scenarios {
  with_daemon("--workers 2 --per-source 1", () => {
    set_disk_fault(:full)
    expect refusal_of("submit a", "mail").contains("nothing was done")
    set_disk_fault(:ok)
    expect column("WORKERS").is_empty()
  })
}

const sample_report = `{"feedback_type":"abuse","user_agent":"contain/1","source_ip":"192.0.2.1",`
  + `"reported_domains":[],"reported_uris":[]}`

test "the built-in parser answers each question in turn" with scenarios {
  scenarios.run(main, autostart: false, () => {
    questions = parser_protocol.question(1, "To: x\n\n") + parser_protocol.question(2, arf.sample)
    expect output_of("parse", questions.utf8_lossy())
      == "1 rejected the mail has no feedback report\n2 parsed {sample_report}\n"
    expect refusal_of("parse", "1 5\njunk").contains("cut short")
  })
}
