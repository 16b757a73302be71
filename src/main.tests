// These run the real daemon and its commands on a simulated machine.
import runtime
import sim
import tasks
import time
import server/scenarios {
  checkpoint, kill, power_loss, run_command, send_sigterm, set_disk_fault, start, wait, write_file,
}
import ./arf
import ./parser_protocol
import ./scenes/commands {
  column, counts, ids_in, isolated_sources, output_of, refusal_as_disk_fills, refusal_of,
  replies_to, send, try_to_send,
}
import ./scenes/fake_parser { crash, echo, hang, sample_report, slow }
import ./scenes/machine {
  check_exits, one_worker, serve, three_pairs, two_apart, two_shared, with_daemon, with_machine,
}

test "each source gets its own workers, and keeps them through a kill and a power cut"
    with scenarios {
  with_daemon("--workers 4 --per-source 2", () => {
    expect output_of("submit b.example", "mail") == "accepted 1\n"
    expect output_of("submit a.example", "mail") == "accepted 2\n"
    kill()
    start([])
    expect output_of("submit B.Example", "mail") == "accepted 3\n"
    expect output_of("submit c.example", "mail") == "accepted 4\n"
    power_loss()
    start([])
    expect column("WORKERS").entry_list().map(row => "{row.key} {row.value}")
      == ["a.example 2,3", "b.example 0,1", "c.example 0,2"]
  })
}

test "sources that arrive together get different sets" with scenarios {
  with_daemon(three_pairs, () => {
    simulate(only: [], () => tasks.each_index(3, i => send("source-{i}", "mail")))
    expect column("WORKERS").values().sorted() == ["0,1", "0,2", "1,2"]
  })
}

test "a data folder keeps its pool" with scenarios {
  with_daemon("--workers 4 --per-source 2", () => {
    kill()
    pool = each("--workers 5 --per-source 2", "--workers 4 --per-source 3")
    result = run_command("serve {pool}")
    expect result.exit_code == 2 and result.stderr.contains("needs --workers 4 --per-source 2")
  })
}

test "by default, a source gets 3 of 20 workers" with scenarios {
  with_daemon("", () => {
    kill()
    expect run_command("serve --workers 4").stderr.contains("needs --workers 20 --per-source 3")
  })
}

test "a source over its quota is refused, and others aren't" with scenarios {
  with_daemon("{two_apart} --quota 8K", () => {
    for _ in 0..2 { send("flood", "junk") }
    expect refusal_of("submit flood", "junk").contains("too much unparsed mail")
    expect output_of("submit calm", "junk") == "accepted 3\n"
  })
}

test "a complaint that can't be saved isn't accepted" with scenarios {
  with_daemon(two_apart, () => {
    set_disk_fault(:full)
    expect refusal_of("submit a", "mail").contains("nothing was done")
    set_disk_fault(:ok)
    expect column("WORKERS").is_empty()
  })
}

test "the built-in parser answers each question in turn" with scenarios {
  scenarios.run(main, autostart: false, () => {
    questions =
      parser_protocol.question(1, "To: x\n\n").0 + parser_protocol.question(2, arf.sample).0
    expect output_of("parse", questions.utf8_lossy())
      == "1 rejected the mail has no feedback report\n2 parsed {sample_report}\n"
    expect refusal_of("parse", "1 5\njunk").contains("cut short")
  })
}

test "parsed mail doesn't count toward the quota" with scenarios {
  with_daemon("{one_worker} --quota 4K", () => {
    for _ in 0..3 {
      send("a", arf.sample)
      wait(1s)
    }
  })
}

test "whatever fails, each accepted complaint is parsed" with scenarios {
  with_daemon(two_shared, () => {
    send("a", arf.sample)
    wait(1s)
    since = checkpoint()
    results = simulate(() => {
      sent = tasks.map_index(2, _ => try_to_send("a", arf.sample))
      wait(1s)
      sent
    })

    check_exits(since)

    // A complaint may have been saved though its sender wasn't told.
    accepted = 1 + results.count(was_accepted => was_accepted)
    wait(1m)
    expect any parsed in accepted..=3 { counts("a") == "0 {parsed} 0" }
  })
}

test "whatever fails, a source that was told of its complaint keeps a set of its own"
    with scenarios {
  with_daemon(three_pairs, () => {
    send("old", "junk")
    names: List<SourceName> = ["a", "b"]
    accepted = simulate(() => tasks.map_index(2, i => try_to_send(names[i], "junk")))
    sets = column("WORKERS")
    expect sets["old"] == "0,1" and Set.of(sets.values()).size == sets.size
    for i, name in names { expect sets.has(name) or not accepted[i] }

    // In the other order, they'd get each other's sets if those had been forgotten.
    for name in names.reversed() { send(name, "junk") }
    power_loss()
    start([])
    later = column("WORKERS")
    expect later.values().sorted() == ["0,1", "0,2", "1,2"]
    expect sets.all((name, set) => later[name] == set)
  })
}

test "a submit, a retry and a release at the same time lose and repeat nothing" with scenarios {
  with_daemon(two_shared, () => {
    for _ in 0..3 { send("flood", crash) }
    send("calm", "junk")
    wait(1s)
    expect isolated_sources() == ["flood"]

    mail = "{arf.sample.size}\n{arf.sample}"
    requests: List<Text> = [
      "retry calm\n",
      "release flood\n",
      "submit flood {mail}",
      "submit calm {mail}",
    ]

    // All of it then fits in the second that `replies_to` waits, unless a worker misses its wake.
    sim.set_max_delay(10ms)
    replies = simulate(only: [], () => tasks.map(requests, request => replies_to(request)))
    expect replies[..2] == ["ok 16\n1 waiting again\n", "ok 9\nreleased\n"]
    expect replies[2..].sorted() == ["ok 11\naccepted 5\n", "ok 11\naccepted 6\n"]

    expect counts("flood") == "0 1 3" and counts("calm") == "0 1 1"
    expect isolated_sources().is_empty() and output_of("results").lines().size == 2
  })
}

test "each complaint can be looked up, and results are listed from a position" with scenarios {
  with_daemon("--workers 3 --per-source 1", () => {
    for (source, mail) in [("a", hang), ("a", arf.sample), ("b", arf.sample), ("c", crash)] {
      send(source, mail)
    }

    wait(1s)
    first = `{"id":3,"source":"b","state":"parsed","position":1,"report":` + "{sample_report}}\n"
    expect output_of("show 2") == `{"id":2,"source":"a","state":"waiting"}` + "\n"
    expect output_of("show 3") == first
    expect output_of("mail 4") == crash
    expect output_of("aside c")
      == `{"id":4,"source":"c","state":"set_aside","reason":"the parser exited with code 3"}` + "\n"
    expect output_of("show 4") == output_of("aside c")

    wait(30s)
    second = `{"id":2,"source":"a","state":"parsed","position":2,"report":` + "{sample_report}}\n"
    expect output_of("results") == first + second and output_of("results --after 1") == second
    for command in ["show 5", "mail 0", "mail 5", "waiting d", "aside d", "retry d"] {
      expect refusal_of(command).contains("no such")
    }
  })
}

test "results are listed to the end, whatever JSON a report holds" with scenarios {
  with_daemon(one_worker, () => {
    report = each(`{"to":"a","to":"b"}`, `{"position":9}`, "[".repeat(200) + "]".repeat(200))
    for _ in 0..2 { send("a", "{echo}{report}") }
    wait(1s)
    expect output_of("results") == output_of("show 1") + output_of("show 2")
    expect output_of("show 2").ends_with("\"report\":{report}}\n")
  })
}

test "what was set aside can be tried again" with scenarios {
  with_daemon(two_apart, () => {
    for source in ["a", "b"] { send(source, hang) }
    wait(30s)
    expect output_of("retry a") == "1 waiting again\n"
    wait(15s)
    expect counts("a") == "1 0 0" and counts("b") == "0 0 1"
    wait(10s)
    expect counts("a") == "0 0 1"
  })
}

test "mail reaches a parser and the operator whole, on either side of a piece's end"
    with scenarios {
  with_daemon(one_worker, () => {
    size = each(65_535, 65_536, 65_537, 131_072, 140_000)
    report = "1234567".repeat(20_000)[..size - echo.size]
    send("a", "{echo}{report}")
    wait(1s)
    expect output_of("mail 1") == "{echo}{report}" and output_of("show 1").ends_with(":{report}}\n")
  })
}

test "empty mail is kept too" with scenarios {
  with_daemon(one_worker, () => {
    send("a", "")
    wait(1s)
    expect counts("a") == "0 0 1" and output_of("mail 1") == ""
  })
}

test "the daemon restarts on a full disk, and still reports" with scenarios {
  with_daemon(one_worker, () => {
    send("a", arf.sample)
    wait(1s)
    set_disk_fault(:full)
    _ = refusal_of("submit a", arf.sample)
    match each(0..3) {
      0 => kill()
      1 => power_loss()
      else => send_sigterm()
    }

    start([])
    expect counts("a") == "0 1 0"
    set_disk_fault(:ok)
  })
}

test "mail is never read as requests, even after a bad line" with scenarios {
  with_daemon(one_worker, () => {
    expect replies_to("submit a 7\nstatus\nmail 1\n") == "ok 11\naccepted 1\nok 7\nstatus\n"
    bad_line = each("submit a/b 11", "submit {"a".repeat(2000)} 11")
    expect replies_to("{bad_line}\nsubmit b 0\n") == "error bad request\n"
    expect column("WORKERS").keys() == ["a"]
  })
}

test "a source that has sent too fast has to wait, and others don't" with scenarios {
  with_daemon(one_worker, () => {
    source: SourceName = each("flood", "calm")
    (_, took) = tasks.all(
      // A source is charged as soon as it gives the size, and these use up all that it may send.
      () => tasks.each_index(2, _ => { _ = replies_to("submit flood 16777216\n") }),
      () => {
        wait(10ms)
        began = checkpoint().at
        expect try_to_send(source, "x".repeat(4 << 20))
        Duration.from_ms(checkpoint().at - began)
      },
    )

    expect if source == "flood" { 200ms <= took <= 400ms } else { took < 100ms }
  })
}

test "a sender isn't told that nothing was done if it may have been saved" with scenarios {
  with_daemon(one_worker, () => {
    set_disk_fault(:error)
    expect refusal_of("submit a", "mail").contains("may have been saved")
    set_disk_fault(:ok)
  })
}

test "a source's list and its retry cover all that it has set aside, and nobody else's"
    with scenarios {
  with_daemon(two_apart, () => {
    send("b", "junk")
    _ = replies_to("submit a 0\n".repeat(501))
    wait(10s)
    expect counts("a") == "0 0 501" and output_of("aside b") == output_of("show 1")

    // These are set aside again while the next batch is retried, and mustn't be counted twice.
    expect output_of("retry a") == "501 waiting again\n"
  })
}

test "a data folder and a socket can be named, and each file is a complaint" with scenarios {
  with_machine(() => {
    for name in ["one", "two"] { write_file(name, "mail {name}") }
    serve("--socket other.sock --data first --workers 3")
    expect output_of("submit --socket other.sock a one two") == "accepted 1\naccepted 2\n"
    expect output_of("mail --socket other.sock 2") == "mail two"
    _ = refusal_of("status")

    serve("--data second --workers 3")
    expect column("WORKERS").is_empty()
  })
}

test "a complaint whose outcome can't be saved waits, and is parsed once it can be" with scenarios {
  with_daemon(one_worker, () => {
    send("a", slow)
    set_disk_fault(:full)
    wait(1m)
    expect counts("a") == "1 0 0"
    set_disk_fault(:ok)
    wait(40s)
    expect counts("a") == "0 1 0"
  })
}

test "a retry that fails after its first batch doesn't say that nothing was done" with scenarios {
  with_daemon(one_worker, () => {
    _ = replies_to("submit a 0\n".repeat(501))
    wait(10s)

    // With no parser, what's retried stays waiting.
    write_file("broken", "")
    start([])
    expect refusal_as_disk_fills("retry a").contains("may have been saved")
      and counts("a") == "500 0 1"
  })
}

test "a source's waiting complaints are listed, each with the time that it began to wait"
    with scenarios {
  with_daemon(one_worker, () => {
    send("a", "junk")
    wait(1s)
    began = Clock.now()
    send("a", hang)
    first = output_of("waiting a")
    since =
      first.trim_prefix(`{"id":2,"source":"a","state":"waiting","since":"`).trim_suffix("\"}\n")
    expect time.parse(since) is some(moment) and began <= moment <= Clock.now()

    // Its first try fails meanwhile, which doesn't change that time.
    for source in ["b", "a"] { send(source, hang) }
    wait(12s)
    expect output_of("waiting a").starts_with(first)
    expect ids_in("waiting a") == [2, 4] and ids_in("waiting b") == [3]
  })
}

test "while memory is full, no more complaints begin to wait, and those that do are parsed"
    with scenarios {
  with_daemon(one_worker, () => {
    for mail in ["junk", slow, arf.sample] { send("a", mail) }
    runtime.simulate_memory_shortage(true)
    for command in ["submit a", "unshelve a", "retry a"] {
      expect refusal_of(command).contains("nothing was done, so try again later: memory is full")
    }

    wait(10s)
    expect counts("a") == "0 2 1"
    runtime.simulate_memory_shortage(false)
    expect output_of("retry a") == "1 waiting again\n"
  })
}
