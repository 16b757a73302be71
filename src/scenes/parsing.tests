// Trying complaints, with parsers that fail or say too much.
import error
import exec
import io
import server/scenarios { checkpoint, remove_file, start, wait, write_file }
import ../arf
import ../main
import ../parser_protocol
import ./commands { counts, isolated_sources, output_of, replies_to, send }
import ./fake_parser { crash, echo, hang, sample_report }
import ./machine { one_worker, serve, times_logged, two_shared, with_daemon }

with scenarios

const example: Str = embed "../../examples/report.eml"

type StrayLine = report_for_next | rejection_of_next | other(Text)

// This parser logs each question's ID, and answers with the size of the mail. After "forge GUESS",
// it waits for the next question, and prints a line that makes no use of it.
fn forging_parser() {
  var input = io.stdin()
  while input.read_line() is some(line) {
    (id, size) = parser_protocol.parse_question(line) else panic("the daemon sends questions")
    Log.line("asked {id}")
    _ = input.fill(size)
    mail = input.buffered()[..size].utf8_lossy()
    input.skip(size)
    if mail == crash { fail error.other("crashed") }
    io.write_stdout("{id} parsed {size}\n")

    guess = mail.strip_prefix("forge ") else continue
    _ = input.fill(1)
    io.write_stdout("{guess.to_int() else id + 1} parsed \{\"forged\":true}\n")
  }
}

fn with_forging_parser(scene: fn()) {
  scenarios.run(
    main.main,
    autostart: false,
    other_programs: _ => {
      forging_parser() catch _ { return 3 }
      0
    },
    () => {
      serve(one_worker)
      scene()
    },
  )
}

// Has a new data folder parse 100 complaints and fail on one, and returns their questions' IDs.
fn ids_asked_in(folder: Str) -> List<Int> {
  serve("--data {folder} {one_worker}")
  since = checkpoint()
  _ = replies_to("submit a 4\nmail".repeat(100))
  send("a", crash)
  wait(10s)

  results = output_of("results")
  expect results.lines().size == 100 and output_of("show 101").contains("set_aside")
  for at, line in results.lines() { expect line.starts_with("\{\"id\":{at + 1},") }
  expect since.was_logged("complaint 101 from a")
  since.log_lines().filter_map(line => line.strip_prefix("asked ")?.to_int()).filter(id => id != 0)
}

// ## The built-in parser

test "only the first report and the first of a field count, and the type's case doesn't" {
  second_report = """
    Content-Type: message/feedback-report

    Feedback-Type: abuse
    Source-IP: 192.0.2.2
    Reported-Domain: second.example

    --part
    """
  (found, replacement) = each(
    ("Source-IP: 192.0.2.1", "Source-IP: 192.0.2.1\nSource-IP: 192.0.2.2"),
    ("Content-Type: message/rfc822", "{second_report}\nContent-Type: message/rfc822"),
    ("Feedback-Type: abuse", "Feedback-Type: ABUSE"),
  )

  report = `{"feedback_type":"abuse","user_agent":"ExampleFBL/1.0","source_ip":"192.0.2.1",`
    + `"arrival_date":"Thu, 7 Jan 2027 09:00:00 +0000",`
    + `"reported_domains":["example.org"],"reported_uris":[]}`
  expect example.count(found) == 1
  with_daemon("", () => {
    send("a.example", example)
    send("a.example", example.replace(found, replacement))
    wait(1s)
    for id in [1, 2] {
      expect output_of("show {id}").ends_with("\"report\":{report}}\n")
    }
  })
}

// ## Tries

test "a complaint is parsed, or else set aside after a rejection or two failures" {
  with_daemon(two_shared, () => {
    since = checkpoint()
    for mail in [arf.sample, "junk"] { send("a", mail) }
    send("b", crash)
    send("c", hang)
    wait(15s)
    expect counts("a") == "0 1 1" and counts("b") == "0 0 1" and counts("c") == "1 0 0"
    wait(10s)
    expect counts("c") == "0 0 1"
    expect times_logged(since, "parser exited with code 3") == 2
    expect times_logged(since, "parser timed out") == 2
  })
}

test "a complaint that's cut off by a stop is run again, and hasn't failed" {
  with_daemon(one_worker, () => {
    send("a", hang)
    for _ in 0..3 {
      wait(5s)
      start([])
    }

    expect counts("a") == "1 0 0"
  })
}

test "while the parser is broken, complaints wait and nobody is blamed" {
  with_daemon(two_shared, () => {
    Exec.register("/opt/parser", exec.Script { code: 1 })
    serve("{two_shared} --parser /opt/parser")
    for _ in 0..4 { send("a", arf.sample) }
    wait(1m)
    expect counts("a") == "4 0 0" and isolated_sources().is_empty()
  })
}

test "however long the parser was broken, workers are back within 30 s" {
  with_daemon(one_worker, () => {
    write_file("broken", "")
    start([])
    send("a", arf.sample)
    wait(9m)
    expect counts("a") == "1 0 0"
    remove_file("broken")
    wait(31s)
    expect counts("a") == "0 1 0"

    // Once it has worked, a new fault begins with short pauses again.
    write_file("broken", "")
    send("a", crash)
    wait(500ms)
    remove_file("broken")
    wait(2s)
    expect counts("a") == "0 1 1"
  })
}

test "an idle worker starts at once on a second try, a retry or a released source" {
  with_daemon(two_shared, () => {
    // The worker that has the first try can't start another parser.
    wait(1s)
    write_file("broken", "")
    send("a", crash)
    wait(1s)
    expect counts("a") == "0 0 1"
    remove_file("broken")

    send("b", "junk")
    wait(5s)
    since = checkpoint()
    _ = output_of("retry a")
    wait(500ms)
    expect counts("a") == "0 0 1" and since.was_logged("complaint 1 from a")

    for _ in 0..3 { send("b", crash) }
    wait(1s)
    for mail in [hang, arf.sample] { send("b", mail) }
    wait(500ms)
    expect counts("b") == "2 0 4"
    _ = output_of("release b")
    wait(500ms)
    expect counts("b") == "1 1 4"
  })
}

// ## Forged answers

test "a line that follows an answer isn't taken for the next complaint's" {
  with_daemon(one_worker, () => {
    send("sly", "{echo}1\n2 parsed \"forged\"")
    send("victim", arf.sample)
    wait(1s)
    expect output_of("show 2").ends_with("\"report\":{sample_report}}\n")
  })
}

test "whatever a parser adds to an answer, the next complaint is parsed at its first try" (
  strays: List<StrayLine>,
) {
  lines = strays.map(stray => match stray {
    :report_for_next => "\n2 parsed 0"
    :rejection_of_next => "\n2 rejected forged"
    :other(text) => "\n{text}"
  })

  with_daemon(one_worker, () => {
    since = checkpoint()
    send("sly", "{echo}1{lines.join("")}")
    send("victim", arf.sample)
    wait(1s)
    expect output_of("show 2").ends_with("\"report\":{sample_report}}\n")
    expect not since.was_logged("from victim")
  })
}

test "a line that's printed once the next question has come isn't taken for its answer" {
  with_forging_parser(() => {
    since = checkpoint()
    forge = each("forge next", "forge 2")
    send("bad.example", forge)
    send("good.example", "mail")
    wait(1s)
    expect output_of("show 1").ends_with("\"report\":{forge.size}}\n")
    expect output_of("show 2").ends_with("\"report\":4}\n")
    expect times_logged(since, "gave an invalid answer") == 1
    expect since.was_logged("complaint 2 from good.example") and isolated_sources().is_empty()
  })
}

test "each question has a new ID, which follows from no other" {
  with_forging_parser(() => {
    ids = ids_asked_in("first") + ids_asked_in("second")
    expect ids.size == 2 * 102 and Set.of(ids).size == ids.size
    expect ids.all(id => 1 <= id < 1 << 53)

    // Neither a counter nor a clock would pass these.
    steps = List.filled_by(ids.size - 1, at => ids[at + 1] - ids[at])
    expect Set.of(steps).size == steps.size
    for bit in 0..53 { expect 50 < ids.count(id => ((id >> bit) & 1) == 1) < 154 }
  })
}
