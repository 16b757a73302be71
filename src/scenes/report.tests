// Who `report` and the log say was slowed, and for how long.
import json
import time
import server/scenarios { checkpoint, kill, remove_file, send_sigterm, start, wait, write_file }
import ../arf
import ./commands { counts, evidence_ids, isolated_sources, output_of, relabel, replies_to, send }
import ./fake_parser { after, crash, echo, hang, slow, slow_time, tell_time }
import ./machine {
  one_worker, restart_with_working_parser, three_pairs, three_shared, times_logged, two_apart,
  two_shared, with_broken_parser, with_daemon, with_sluggish_parser,
}

with scenarios

// Returns the first word of each line that follows a report's "It slowed:" and its titles.
fn slowed_in(report: Str) -> List<Text> {
  (_, some(rows)) = report.cut_text("It slowed:\n") else return []
  rows.lines()[1..].map(row => copy row.words().list()[0])
}

fn expect_nobody_slowed() {
  expect output_of("report").ends_with("Nobody else was slowed.\n")
}

// Checks what the report says of calm.example, which has to be the only source that was slowed.
fn expect_slowed(times: Int, longest: Duration) {
  expect slowed_in(output_of("report")) == ["calm.example"]
  expect_row("calm.example", times, longest)
}

fn expect_row(source: Str, times: Int, longest: Duration) {
  report = output_of("report")
  row = (report.lines().last_where(line => line.starts_with("  {source} ")) else "").words().list()
  reported = time.parse_duration(row[3]) else panic("that column is a time")
  expect row[2] == "{times}" and longest - 100ms < reported < longest + 100ms
}

// Sends a complaint from calm.example, lets all work finish, and returns how long it was until a
// parser got that one.
fn wait_of_calm() -> Duration {
  id = output_of("submit calm.example", tell_time).trim().trim_prefix("accepted ")
  sent = checkpoint().at
  wait(20s)
  got = json.parse(output_of("show {id}")).at("report").int() catch _ { panic("it's parsed") }
  Duration.from_ms(got - sent)
}

// Has bad.example's third complaint hang, and calm.example send 1 s into that try. Returns 1 s
// after it has timed out, which is halfway through the restart.
fn reach_last_restart() {
  for _ in 0..2 { send("bad.example", crash) }
  wait(10s)
  send("bad.example", hang)
  wait(1s)
  send("calm.example", arf.sample)
  wait(5s)
}

// ## What counts as a wait

test "the report names who waited behind the flood, and not who had a free worker" {
  with_daemon(three_pairs, () => {
    // There are only three sets, so "twin" gets the same one as the flood.
    for source in ["flood", "near", "idle", "twin"] { send(source, arf.sample) }
    expect output_of("report") == "No source is isolated.\n"

    since = checkpoint()
    for _ in 0..6 { send("flood", hang) }
    wait(4s)
    for source in ["near", "twin"] { send(source, arf.sample) }
    wait(1s)
    expect counts("near") == "0 2 0" and counts("twin") == "1 1 0"

    wait(1m)
    start([])
    report = output_of("report")
    expect report.starts_with("flood was isolated at 2027-") and report.contains("timed out")
    expect slowed_in(report) == ["twin"] and report.contains("twin    0,1")
    expect since.was_logged("flood slowed twin by up to ")
  })
}

test "the report gives the workers that a slowed source shares with the flood" {
  with_daemon(three_pairs, () => {
    // The flood has workers 0 and 1, and "near" has 0 and 2, which "other" then keeps busy.
    for source in ["flood", "near", "other"] { send(source, arf.sample) }
    for _ in 0..6 { send("flood", hang) }
    send("other", hang)
    send("near", arf.sample)
    wait(1m)
    report = output_of("report")
    expect isolated_sources() == ["flood"]
    expect report.lines().any(line => line.words().list() is ["near", "0", ..])
  })
}

test "a wait behind a complaint that doesn't fail isn't reported" {
  with_daemon(one_worker, () => {
    send("flood", crash)
    wait(1s)
    for (source, mail) in [("flood", slow), ("patient", arf.sample)] { send(source, mail) }
    wait(1s)
    expect counts("patient") == "1 0 0"
    for _ in 0..2 { send("flood", crash) }
    wait(10s)
    expect_nobody_slowed()
  })
}

test "isolated sources take turns, and their waits there aren't reported" {
  with_daemon(two_apart, () => {
    for source in ["a", "a", "a", "b", "b", "b"] { send(source, crash) }
    wait(1s)
    report = output_of("report")
    expect report.count("Nobody else was slowed.") == 2

    for _ in 0..3 { send("a", hang) }
    send("b", arf.sample)
    wait(5s)
    expect counts("b") == "1 0 3"
    wait(10s)
    expect counts("b") == "0 1 3" and counts("a") == "3 0 3"
    expect output_of("report") == report
  })
}

test "a worker that's paused or starting isn't free" {
  with_sluggish_parser(three_shared, () => {
    // Two workers fail to restart, and are back while the third is still on the mail that hangs.
    write_file("broken", "")
    send("other.example", crash)
    wait(2.1s)
    remove_file("broken")
    send("bad.example", hang)
    waited = wait_of_calm()
    for _ in 0..2 { send("bad.example", crash) }
    wait(20s)
    expect 1s < waited < 4s
    expect_slowed(1, waited)
  })
}

test "a complaint's own first try isn't a wait" {
  with_daemon("{two_shared} --timeout 4s", () => {
    send("bad", crash)
    wait(600ms)
    send("bad", hang)
    wait(100ms)
    send("calm.example", after(3s, crash))
    wait(9s)
    for _ in 0..2 { send("third", arf.sample) }
    send("bad", crash)
    wait(1s)
    expect isolated_sources() == ["bad"]

    // All that it waited for was its parser's restart.
    if slowed_in(output_of("report")) != [] { expect_slowed(1, 0s) }
  })
}

test "a wait between a complaint's tries counts, from the end of the first" {
  with_daemon("{two_shared} --timeout 2s", () => {
    for _ in 0..2 { send("a.example", crash) }
    wait(1s)
    for _ in 0..10 { send("c.example", arf.sample) }
    wait(1s)
    start([])
    wait(1s)

    send("b.example", hang)
    wait(800ms)
    send("a.example", hang)
    wait(200ms)
    send("c.example", after(1.5s, arf.sample))
    wait(10s)
    expect isolated_sources() == ["a.example"]
    expect_row("b.example", 1, 800ms)
  })
}

test "a source's time in isolation isn't a wait for the pool" {
  with_daemon("{two_shared} --timeout 6s", () => {
    for source in ["was", "was", "was", "bad", "bad"] {
      send(source, crash)
      wait(1s)
    }

    for mail in [after(5.8s, arf.sample), arf.sample] { send("was", mail) }
    send("bad", hang)
    wait(4s)
    send("calm.example", arf.sample)
    wait(500ms)
    _ = output_of("release was")
    wait(10s)
    expect isolated_sources() == ["bad"]
    expect_nobody_slowed()
  })
}

// ## The restart after a failure

test "a wait for a new parser belongs to the failure that ended the old one" {
  with_sluggish_parser(one_worker, () => {
    since = checkpoint()
    (mail, gap, longest) = each((crash, 300ms, 1.7s), (hang, 1s, 6s))
    for _ in 0..3 {
      send("bad.example", mail)
      wait(gap)
      send("calm.example", arf.sample)
      wait(20s)
    }

    expect isolated_sources() == ["bad.example"] and counts("bad.example") == "0 0 3"
    expect_slowed(3, longest)
    expect times_logged(since, "slowed calm.example by up to ") == 1

    report = output_of("report")
    start([])
    expect output_of("report") == report
  })
}

test "a source that only sends while the parser is ready isn't slowed" {
  with_sluggish_parser(one_worker, () => {
    for _ in 0..3 {
      send("bad.example", crash)
      wait(10s)
      send("calm.example", arf.sample)
      wait(1s)
    }

    expect_nobody_slowed()
  })
}

type BadMail = crashing | hanging | garbling
type HalfSeconds = Int where 0 <= it < 16

test "however a parser fails and whenever a neighbor sends, the report has the waits that it had" (
  rounds: [(BadMail, HalfSeconds); 3],
  has_two_workers: Bool,
) {
  workers = if has_two_workers { 2 } else { 1 }
  with_sluggish_parser("--workers {workers} --per-source {workers}", () => {
    var waits = List<Duration>()
    for (bad, gap) in rounds {
      send("bad.example", match bad {
        :crashing => crash
        :hanging => hang
        :garbling => "{echo}not JSON"
      })

      wait(250ms + 500ms * gap)
      waits.push(wait_of_calm())
    }

    // It only waits while each of its workers is held up by a failure.
    waits.retain(waited => waited > 100ms)
    if waits.max() is some(longest) {
      expect_slowed(waits.size * workers, longest)
    } else {
      expect_nobody_slowed()
    }
  })
}

test "a start that follows no failure is nobody's fault" {
  with_sluggish_parser(one_worker, () => {
    // The start is the daemon's own, or replaces a parser that has said too much.
    if each(true, false) { start([]) } else { send("wordy.example", "{echo}1\nand more") }
    send("bad.example", crash)
    wait(500ms)
    expect wait_of_calm() > 3s
    for _ in 0..2 { send("bad.example", crash) }
    wait(20s)
    expect_slowed(1, 2s)
  })
}

test "a restart ends when the new parser first fails the sample" {
  with_sluggish_parser(one_worker, () => {
    write_file("broken", "")
    send("bad.example", crash)
    wait(500ms)
    send("calm.example", arf.sample)
    wait(10s)
    remove_file("broken")
    wait(40s)
    for _ in 0..2 { send("bad.example", crash) }
    wait(20s)
    expect_slowed(1, 1.5s)
  })
}

test "an isolation and the try's waits are saved before the restart, and a stop adds the rest" {
  with_sluggish_parser(one_worker, () => {
    reach_last_restart()
    expect isolated_sources() == ["bad.example"]
    expect_slowed(1, 4s)

    is_killed = each(true, false)
    if is_killed { kill() } else { send_sigterm() }
    start([])
    expect_slowed(1, if is_killed { 4s } else { 5s })
  })
}

test "a restart holds up neither a second try nor a source with a free worker" {
  with_sluggish_parser(three_shared, () => {
    for round in 0..3 {
      send("bad.example", crash)
      wait(300ms)
      if round == 0 { expect counts("bad.example") == "0 0 1" }
      send("calm.example", arf.sample)
      wait(10s)
    }

    expect_nobody_slowed()
  })
}

// ## Which failures are covered

test "a report leaves out stalls from long before" {
  with_daemon(one_worker, () => {
    for (source, mail) in [("flood", hang), ("early", arf.sample)] { send(source, mail) }
    wait(30s)
    for _ in 0..20 { send("flood", arf.sample) }
    for _ in 0..3 { send("flood", crash) }
    wait(1s)
    expect_nobody_slowed()
  })
}

test "a report covers a try that was still running when its source was isolated" {
  with_daemon("{two_shared} --timeout 5s", () => {
    since = checkpoint()
    for mail in [hang, crash, crash, crash] {
      send("bad", mail)
      wait(200ms)
    }

    wait(300ms)
    for mail in [after(4.5s, arf.sample), arf.sample] { send("calm.example", mail) }
    wait(20s)
    expect times_logged(since, "bad slowed calm.example by up to 3.") == 1
    for _ in 0..2 {
      expect Set.of(evidence_ids()) == Set.of([2, 3, 4])
      expect_slowed(1, 3.9s)
      start([])
    }
  })
}

test "a report leaves out an earlier failure, though its complaint has a higher number" {
  with_broken_parser("{one_worker} --timeout 1s", () => {
    for _ in 0..3 { send("a.example", crash) }
    _ = output_of("shelve a.example")
    restart_with_working_parser()
    send("a.example", hang)
    wait(500ms)
    send("b.example", arf.sample)
    wait(3s)
    for _ in 0..30 { send("a.example", arf.sample) }
    wait(1s)

    since = checkpoint()
    _ = output_of("unshelve a.example")
    wait(1s)
    expect Set.of(evidence_ids()) == Set.of([1, 2, 3])
    expect_nobody_slowed()
    expect not since.was_logged("a.example slowed")
  })
}

type OneOfFive = Int where 1 <= it <= 5

// One of a source's complaints is brought back and fails, or 20 good ones clear its record.
type Spell = failing(OneOfFive) | healthy

test "in whatever order complaints fail, the report and the log cover the same, right failures" (
  spells: [Spell; 5],
  last: OneOfFive,
) {
  with_broken_parser(one_worker, () => {
    for _ in 0..5 { send("bad", after(1s, crash)) }
    _ = output_of("shelve bad")
    restart_with_working_parser()
    since = checkpoint()

    // Each failing complaint holds up a source of its own. Three in a row isolate the culprit.
    var failures = List<(Int, Text)>(), listed = Set<Int>(), first_listed = 0
    ending: List<Spell> = [:failing(last), :failing(1), :failing(2), :failing(3)]
    for at, spell in spells + ending {
      if listed.size == 3 { break }
      if spell is :failing(id) {
        _ = output_of("unshelve bad --from {id} --to {id}")
        wait(500ms)
        send("calm-{at}", arf.sample)
        failures.push((id, "calm-{at}"))
        listed.add(id)
      } else {
        _ = replies_to("submit bad 0\n".repeat(20))
        listed = Set()
        first_listed = failures.size
      }

      wait(3s)
      _ = output_of("shelve bad")
    }

    earlier = failures[..first_listed].filter(((id, _)) => listed.has(id))
    slowed = (earlier + failures[first_listed..]).map(((_, victim)) => copy victim)
    expect Set.of(evidence_ids()) == listed and slowed_in(output_of("report")) == slowed
    expect times_logged(since, "bad slowed ") == slowed.size
    expect slowed.all(victim => since.was_logged("bad slowed {victim} "))
  })
}

// ## After a release, a shelve or a relabel

test "a release during a restart clears that failure's waits too" {
  with_sluggish_parser(one_worker, () => {
    if each(true, false) {
      reach_last_restart()
    } else {
      for _ in 0..3 { send("bad.example", crash) }
      wait(9s)
      send("calm.example", arf.sample)
    }

    expect counts("calm.example") == "1 0 0" and output_of("release bad.example") == "released\n"
    wait(20s)
    _ = output_of("retry bad.example")
    wait(1m)
    expect_nobody_slowed()
  })
}

test "a parser that fails on a shelved complaint is replaced, and nobody's wait is reported" {
  with_sluggish_parser(one_worker, () => {
    since = checkpoint()
    send("bad.example", hang)
    wait(1s)
    _ = output_of("shelve bad.example")
    if each(true, false) { _ = output_of("unshelve bad.example") }
    expect wait_of_calm() > 5s and not since.was_logged("from calm.example")

    // The report has to list that complaint, or it would leave out the wait anyway.
    _ = output_of("unshelve bad.example")
    for _ in 0..2 { send("bad.example", crash) }
    wait(1m)
    expect_nobody_slowed()
  })
}

test "shelving leaves a failure that's on record, and the waits for its restart" {
  with_sluggish_parser(one_worker, () => {
    reach_last_restart()
    expect output_of("shelve bad.example") == "3 shelved\n"
    wait(10s)
    expect_slowed(1, 6s)
  })
}

test "the waits behind a relabeled complaint leave the report, even during its restart" {
  with_sluggish_parser(one_worker, () => {
    // The report has to begin before complaint 5 fails, or it would leave out the waits anyway.
    send("bad.example", crash)
    wait(5s)
    send("other.example", slow_time)
    for _ in 0..2 { send("bad.example", crash) }
    _ = output_of("shelve bad.example")
    wait(3s)
    send("bad.example", hang)
    wait(1s)

    // Complaint 5's first try ends 4 s into this wait, and its restart takes 2 s more.
    (sent_after, relabeled_after) = each((0s, 5s), (4.5s, 500ms), (0s, 20s))
    wait(sent_after)
    send("calm.example", arf.sample)
    wait(relabeled_after)
    expect counts("calm.example") == if relabeled_after < 20s { "1 0 0" } else { "0 1 0" }
    relabel(5, "other.example")
    wait(20s)

    _ = output_of("unshelve bad.example")
    wait(1m)
    expect isolated_sources() == ["bad.example"]
    expect_nobody_slowed()
  })
}
