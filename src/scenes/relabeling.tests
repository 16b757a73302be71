// `relabel`. What it does to a report's waits is in report.tests.
import json
import tasks
import server/scenarios { checkpoint, kill, start, wait }
import ../arf
import ./commands {
  column, counts, evidence_ids, ids_in, is_shelved_as, isolated_sources, output_of, refusal_of,
  relabel, send, totals, try_request, try_to_send,
}
import ./fake_parser { crash, echo, hang, poison, slow, slow_time }
import ./machine {
  check_exits, one_worker, restart_with_working_parser, times_logged, two_apart, two_shared,
  with_broken_parser, with_daemon, with_sluggish_parser,
}

with scenarios

// Returns each result's id and source, in order.
fn parsed_labels() -> List<Text> {
  output_of("results").lines().map(line => {
    result = json.parse(line)
    "{result.at("id").int()} {result.at("source").text()}" catch _ { panic("a result has both") }
  })
}

// Gives "a" worker 0 and "b" worker 1, with complaints 1 and 2, which are parsed.
fn add_two_sources() {
  for source in ["a", "b"] { send(source, arf.sample) }
  wait(1s)
}

// ## What is moved, and what is refused

test "a relabeled complaint waits among its new source's, with its mail and its charge" {
  with_broken_parser("{one_worker} --quota 40K", () => {
    for source in ["a.example", "a.example", "a.example", "b.example"] {
      send(source, arf.sample)
      wait(1s)
    }

    expect column("QUOTA").values() == ["30%", "10%"]
    listed = output_of("waiting a.example").lines()[1].replace("a.example", "b.example")
    since = checkpoint()
    relabel(2, "B.Example")
    expect since.was_logged("complaint 2 is relabeled from a.example to b.example")
    for _ in 0..2 {
      expect ids_in("waiting a.example") == [1, 3] and ids_in("waiting b.example") == [2, 4]
      expect output_of("waiting b.example").starts_with(listed)
      expect output_of("show 2") == `{"id":2,"source":"b.example","state":"waiting"}` + "\n"
      expect column("QUOTA").values() == ["20%", "20%"] and output_of("mail 2") == arf.sample
      kill()
      start([])
    }

    restart_with_working_parser()
    expect parsed_labels() == ["1 a.example", "2 b.example", "3 a.example", "4 b.example"]
  })
}

test "a set-aside complaint is relabeled with its reason, and a parsed one is refused" {
  with_daemon("{one_worker} --quota 40K", () => {
    send("a.example", "plain text")
    send("b.example", arf.sample)
    wait(1s)
    listed = output_of("aside a.example").replace("a.example", "b.example")
    relabel(1, "b.example")
    expect output_of("aside a.example") == "" and output_of("aside b.example") == listed
    expect ids_in("aside b.example") == [1] and column("QUOTA").values() == ["0%", "10%"]
    expect output_of("retry a.example") == "0 waiting again\n"
    expect output_of("retry b.example") == "1 waiting again\n"

    results = output_of("results")
    for source in ["a.example", "b.example"] {
      expect refusal_of("relabel 2 {source}").contains("that complaint is already parsed")
    }

    expect refusal_of("relabel 2 nobody.example").contains("there's no such source")
    expect output_of("results") == results
  })
}

test "a full quota refuses a relabel, unless the complaint is shelved or is already that source's" {
  with_broken_parser("{one_worker} --quota 8K", () => {
    for source in ["a.example", "b.example", "b.example"] { send(source, "mail") }
    status = output_of("status")
    expect refusal_of("relabel 1 b.example").contains("this source has too much unparsed mail")
    expect output_of("status") == status
    relabel(2, "b.example")
    expect output_of("status") == status

    _ = output_of("shelve a.example")
    relabel(1, "b.example")
    expect totals("b.example") == "2 0 1 1 100%" and totals("a.example") == "0 0 0 0 0%"
    expect output_of("show 1").contains("b.example") and is_shelved_as(1, "shelved by the operator")
  })
}

test "a relabel needs a known number, and then a known source" {
  with_broken_parser(one_worker, () => {
    send("a.example", "mail")
    for operands in ["2 a.example", "0 a.example", "-1 a.example", "2 nobody.example"] {
      expect refusal_of("relabel {operands}").contains("there's no such complaint")
    }

    expect refusal_of("relabel 1 nobody.example").contains("there's no such source")
    expect column("WORKERS").keys() == ["a.example"]
  })
}

test "a complaint that was brought back still goes last once it's relabeled" {
  with_broken_parser(one_worker, () => {
    for source in ["a.example", "b.example"] { send(source, arf.sample) }
    for command in ["shelve", "unshelve"] { _ = output_of("{command} a.example") }
    relabel(1, "b.example")
    restart_with_working_parser()
    expect parsed_labels() == ["2 b.example", "1 b.example"]
  })
}

test "the new source's idle worker starts on a relabeled complaint at once" {
  with_daemon(two_apart, () => {
    for mail in [slow, arf.sample] { send("busy.example", mail) }
    send("calm.example", arf.sample)
    wait(1s)
    relabel(2, "calm.example")
    wait(500ms)
    expect parsed_labels() == ["3 calm.example", "2 calm.example"]
  })
}

// ## Tries that are under way

test "a try is thrown away if its complaint has another source when it ends" {
  with_daemon(two_apart, () => {
    add_two_sources()
    send("a", slow_time)
    sent = Clock.now()
    wait(500ms)
    (labels, tried_after) = each(("b", 2s), ("a", 0s), ("b a", 0s))
    for label in labels.words() { relabel(3, label) }
    wait(5s)
    expect parsed_labels()[2..] == ["3 {labels.last_bytes(1)}"]
    got = json.parse(output_of("show 3")).at("report").int() catch _ { panic("it's parsed") }
    expect (got - (sent + tried_after).ms()).abs() < 100
  })
}

test "a failure on the old source's worker doesn't count against the new source" {
  with_daemon("{two_apart} --timeout 2s", () => {
    for _ in 0..2 { send("b", crash) }
    send("a", hang)
    wait(1s)
    relabel(3, "b")
    wait(2s)
    expect isolated_sources().is_empty()

    // It has now failed on b's own worker.
    wait(2s)
    expect isolated_sources() == ["b"] and output_of("report").count("timed out") == 1
  })
}

test "mail that's relabeled while a process starts doesn't reach the old source's worker" {
  with_sluggish_parser(two_apart, () => {
    add_two_sources()
    send("a", "{echo}1\nand more")  // Its parser is then replaced before the next complaint.
    since = checkpoint()
    send("a", crash)
    wait(1s)
    if each(true, false) { _ = output_of("shelve a") }
    relabel(4, "b")
    _ = output_of("unshelve b")
    wait(20s)
    expect not since.was_logged("worker 0's parser") and since.was_logged("worker 1's parser")
    expect counts("b") == "0 1 1"
  })
}

// ## Isolation

test "a relabeled complaint's failures count against neither source" {
  with_daemon(two_apart, () => {
    for source in ["a", "a", "b", "b"] { send(source, crash) }
    wait(1s)
    relabel(1, "b")
    send("a", crash)
    wait(1s)
    expect isolated_sources().is_empty()

    send("a", crash)
    wait(1s)
    expect isolated_sources() == ["a"] and evidence_ids() == [2, 2, 5, 5, 6]
  })
}

test "a source has to be released before it loses a complaint that it's isolated for" {
  with_daemon(two_apart, () => {
    for source in ["a", "a", "a", "a", "b"] { send(source, crash) }
    wait(1s)
    before = output_of("status") + output_of("report")
    expect refusal_of("relabel 2 b").contains("isolated for it, so release the source first")
    relabel(2, "a")
    expect output_of("status") + output_of("report") == before

    relabel(4, "b")
    expect isolated_sources() == ["a"] and evidence_ids() == [1, 1, 2, 2, 3]
    _ = output_of("release a")
    relabel(2, "b")
    expect isolated_sources().is_empty() and counts("b") == "0 0 3"
  })
}

test "mail that's relabeled to or from an isolated source goes to its new source's workers" {
  with_daemon(one_worker, () => {
    for _ in 0..3 { send("bad", crash) }
    wait(1s)
    (from, to, worker) = each(("bad", "calm", "worker 0"), ("calm", "bad", "the separate worker"))
    send("calm", arf.sample)
    for mail in [slow, crash] { send(from, mail) }
    since = checkpoint()
    relabel(6, to)
    wait(1s)
    expect times_logged(since, "6 from {to}: {worker}'s parser") == 2
  })
}

test "a crash that relabeled mail may have set up doesn't count, though a second try does" {
  with_daemon(two_apart, () => {
    send("b", arf.sample)
    for _ in 0..2 { send("a", crash) }
    send("a", poison)
    wait(1s)
    relabel(4, "b")
    since = checkpoint()
    send("a", arf.sample)
    wait(1s)
    expect since.was_logged("complaint 5 from a") and counts("a") == "0 1 2"
    expect isolated_sources().is_empty()

    // The new process has seen this too. Unless it's relabeled, the next first try counts.
    send("a", "junk")
    wait(1s)
    (label, pooled_tries) = each(("a", 1), ("b", 2))
    relabel(6, label)
    send("a", crash)
    wait(1s)
    expect evidence_ids() == [2, 2, 3, 3, 7]
    expect times_logged(since, "7 from a: worker") == pooled_tries
  })
}

// ## Faults and races

test "whatever fails, a relabel that was printed is on disk, and the quotas are right" {
  with_daemon("{one_worker} --quota 400K", () => {
    for source in ["a", "a", "a", "b"] { send(source, "junk") }
    wait(1s)
    _ = output_of("shelve a --from 2 --to 2")
    send("a", slow)
    since = checkpoint()
    ids = [1, 2, 5]
    printed = simulate(() => tasks.map(ids, id => try_request(:relabel(id, "b")) is not none))
    check_exits(since)
    wait(1m)

    moved = ids.map(id => output_of("show {id}").contains(`"source":"b"`))
    for at, is_moved in moved { expect is_moved or not printed[at] }
    (aside, shelved, parsed) = (Int(moved[0]), Int(moved[1]), Int(moved[2]))
    expect totals("a") == "0 {1 - parsed} {3 - aside - shelved} {1 - shelved} {2 - aside}%"
    expect totals("b") == "0 {parsed} {1 + aside + shelved} {shelved} {1 + aside}%"
  })
}

test "of two relabels and a submit at the same time, only one gets the last of a quota" {
  with_daemon("{two_shared} --quota 8K", () => {
    for (source, mail) in [("a", hang), ("a", "junk"), ("b", "junk")] { send(source, mail) }
    fitted = simulate(only: [], () => {
      tasks.map_index(3, at => if at == 0 {
        try_to_send("b", "junk")
      } else {
        try_request(:relabel(at, "b")) is not none
      })
    })

    wait(1m)
    expect fitted.count(has_fitted => has_fitted) == 1 and totals("b") == "0 0 2 0 100%"
    expect totals("a") == if fitted[0] { "0 0 2 0 100%" } else { "0 0 1 0 50%" }
  })
}

test "a relabel that races a try is either refused, or has the result under the new source" {
  with_daemon(two_apart, () => {
    add_two_sources()
    is_moved = simulate(
      only: [],
      () => try_to_send("a", arf.sample) and try_request(:relabel(3, "b")) is not none,
    )

    wait(1m)
    expect parsed_labels()[2..] == [if is_moved { "3 b" } else { "3 a" }]
  })
}
