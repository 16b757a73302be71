// Taking in complaints: the quota, the mail and the socket.
import tasks
import server/scenarios { checkpoint, main_host, send_sigterm, wait }
import ../arf
import ../complaints { SourceName }
import ./commands {
  Heard, column, connect_and_send, counts, listen_to, output_of, refusal_of, replies_to, send,
  totals, try_to_send,
}
import ./fake_parser { echo }
import ./machine { one_worker, serve, two_apart, with_daemon }

with scenarios

test "a source over its quota is refused, and others aren't" {
  with_daemon("{two_apart} --quota 8K", () => {
    for _ in 0..2 { send("flood", "junk") }
    expect refusal_of("submit flood", "junk").contains("too much unparsed mail")
    expect output_of("submit calm", "junk") == "accepted 3\n"
  })
}

test "parsed mail doesn't count toward the quota" {
  with_daemon("{one_worker} --quota 4K", () => {
    for _ in 0..3 {
      send("a", arf.sample)
      wait(1s)
    }
  })
}

test "a restart can lower or raise the quota of mail that's already there" {
  over_quota = "error: this source has too much unparsed mail\n"
  with_daemon("--quota 8K", () => {
    for _ in 0..2 { send("a.example", "junk") }
    wait(1s)
    expect counts("a.example") == "0 0 2" and refusal_of("submit a.example", "junk") == over_quota

    serve("--quota 4K")
    expect totals("a.example") == "0 0 2 0 200%"
    expect refusal_of("submit a.example", "junk") == over_quota

    serve("--quota 12K")
    expect column("QUOTA")["a.example"] == "66%"
    expect output_of("submit a.example", "junk") == "accepted 3\n"
    expect column("QUOTA")["a.example"] == "100%"
  })
}

test "mail reaches a parser and the operator whole, on either side of a piece's end" {
  with_daemon(one_worker, () => {
    size = each(65_535, 65_536, 65_537, 131_072, 140_000)
    report = "1234567".repeat(20_000)[..size - echo.size]
    send("a", "{echo}{report}")
    wait(1s)
    expect output_of("mail 1") == "{echo}{report}" and output_of("show 1").ends_with(":{report}}\n")
  })
}

test "empty mail is kept too" {
  with_daemon(one_worker, () => {
    send("a", "")
    wait(1s)
    expect counts("a") == "0 0 1" and output_of("mail 1") == ""
  })
}

test "mail is never read as requests, even after a bad line" {
  with_daemon(one_worker, () => {
    expect replies_to("submit a 7\nstatus\nmail 1\n") == "ok 11\naccepted 1\nok 7\nstatus\n"
    bad_line = each("submit a/b 11", "submit {"a".repeat(2000)} 11")
    expect replies_to("{bad_line}\nsubmit b 0\n") == "error bad request\n"
    expect column("WORKERS").keys() == ["a"]
  })
}

test "mail that's cut short gets no reply, and leaves no trace" {
  with_daemon("", () => {
    heard = main_host().run_function(() => {
      connection = connect_and_send("submit a.example 10\nmail")
      Net.shutdown(connection)
      listen_to(connection)
    })

    expect heard == Heard { text: "", is_closed: true } and column("WORKERS").is_empty()
    expect output_of("submit b.example", "mail") == "accepted 1\n"
  })
}

test "an idle connection is told that the daemon is stopping" {
  with_daemon("", () => {
    (status, since) = (output_of("status"), checkpoint())
    (heard, _) = tasks.all(
      () => main_host().run_function(() => listen_to(connect_and_send("status\n"))),
      () => {
        wait(500ms)
        send_sigterm()
      },
    )

    expect heard.text == "ok {status.size}\n{status}error the daemon is stopping\n"
    expect heard.is_closed and since.exit_codes() == [0]
  })
}

test "a source that has sent too fast has to wait, and others don't" {
  with_daemon(one_worker, () => {
    source: SourceName = each("flood", "calm")
    (_, took) = tasks.all(
      // A source is charged as soon as it gives the size, and these use up all that it may send.
      () => tasks.each_index(2, _ => { _ = replies_to("submit flood 16777216\n") }),
      () => {
        wait(10ms)
        began = checkpoint().at
        expect try_to_send(source, "x".repeat(4 << 20))
        Duration.from_ms(checkpoint().at - began)
      },
    )

    expect if source == "flood" { 200ms <= took <= 400ms } else { took < 100ms }
  })
}
