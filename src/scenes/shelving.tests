// `shelve` and `unshelve`. What they do to a report is in report.tests.
import json
import tasks
import server/scenarios { checkpoint, kill, set_disk_fault, start, wait }
import ../arf
import ../complaints { Range }
import ../protocol { Request }
import ./commands {
  counts, evidence_ids, ids_in, is_shelved_as, isolated_sources, output_of, refusal_as_disk_fills,
  refusal_of, replies_to, send, totals, try_request,
}
import ./fake_parser { crash, hang, slow, slow_time }
import ./machine {
  check_exits, one_worker, restart_with_working_parser, times_logged, two_shared,
  with_broken_parser, with_daemon, with_sluggish_parser,
}

with scenarios

const every_id = Range { from: 1, to: Int.max_value() }

// Returns the number that a request's reply begins with, or none if it fails.
fn count_from(request: Request) -> Int? { (try try_request(request)).cut(' ').0.to_int() }

// ## What is moved

test "once a flood is shelved, its source's next complaint is parsed" {
  with_daemon("{one_worker} --timeout 1s", () => {
    _ = replies_to("submit noisy.example {hang.size}\n{hang}".repeat(500))
    send("noisy.example", arf.sample)
    wait(6s)
    expect isolated_sources() == ["noisy.example"]

    since = checkpoint()
    expect output_of("shelve noisy.example --to 500") == "500 shelved\n"
    expect since.was_logged("source noisy.example has 500 shelved")
    wait(3s)
    for _ in 0..2 {
      expect isolated_sources() == ["noisy.example"] and totals("noisy.example") == "0 1 500 500 0%"
      expect is_shelved_as(1, "the parser timed out")
        and is_shelved_as(500, "shelved by the operator")
      expect output_of("aside noisy.example").count(`"shelved":true`) == 500
      expect output_of("retry noisy.example") == "0 waiting again\n"
        and output_of("mail 500") == hang
      kill()
      start([])
    }
  })
}

test "a shelve or an unshelve skips the numbers that don't apply" {
  with_broken_parser(one_worker, () => {
    for source in ["a.example", "b.example", "a.example"] { send(source, "mail") }
    for options in ["--from 2 --to 2", "--aside", "--to 0", "--from 4"] {
      expect output_of("shelve a.example {options}") == "0 shelved\n"
    }

    expect refusal_of("shelve a.example --from 3 --to 1").contains("--from is above --to")
    expect output_of("shelve A.Example --to 99") == "2 shelved\n"
    expect output_of("shelve A.Example --to 99") == "0 shelved\n"
    send("a.example", "mail")
    expect ids_in("waiting b.example") == [2] and ids_in("waiting a.example") == [4]
    for command in ["shelve", "unshelve"] {
      expect refusal_of("{command} nobody.example").contains("there's no such source")
    }

    expect refusal_of("unshelve a.example --from 3 --to 1").contains("--from is above --to")
    expect totals("a.example") == "1 0 2 2 0%"
    expect output_of("unshelve a.example --from 2") == "1 waiting again, 0 still shelved\n"
    expect output_of("unshelve b.example") == "0 waiting again, 0 still shelved\n"
    expect ids_in("aside a.example") == [1]
  })
}

test "a shelve leaves what arrives while it runs" {
  with_broken_parser(one_worker, () => {
    _ = replies_to("submit a 0\n".repeat(1001))
    set_disk_fault(:slow(100ms))
    (printed, _) = tasks.all(
      () => output_of("shelve a"),
      () => {
        wait(50ms)
        send("a", "mail")
      },
    )

    set_disk_fault(:ok)
    expect printed == "1001 shelved\n" and ids_in("waiting a") == [1002]
  })
}

test "shelving frees a quota, and bringing mail back leaves half of it for new mail" {
  with_daemon("{one_worker} --quota 1M", () => {
    _ = replies_to("submit plain.example 4\njunk".repeat(256))
    wait(10s)
    expect totals("plain.example") == "0 0 256 0 100%"
    expect refusal_of("submit plain.example", arf.sample).contains("too much unparsed mail")

    expect output_of("shelve plain.example --aside") == "256 shelved\n"
    expect output_of("submit plain.example", arf.sample) == "accepted 257\n"
    wait(1s)
    expect totals("plain.example") == "0 1 256 256 0%"

    since = checkpoint()
    expect output_of("unshelve plain.example") == "128 waiting again, 128 still shelved\n"
    expect since.was_logged("source plain.example has 128 unshelved")
    wait(3s)
    expect totals("plain.example") == "0 1 256 128 50%"
    for at, line in output_of("aside plain.example").lines() {
      expect line.contains("shelved") == (at >= 128)
    }

    expect output_of("unshelve plain.example") == "0 waiting again, 128 still shelved\n"
  })
}

test "what's brought back is parsed after the source's other mail, even after a restart" {
  with_broken_parser(one_worker, () => {
    for _ in 0..5 { send("a.example", arf.sample) }
    expect output_of("shelve a.example --from 2 --to 4") == "3 shelved\n"
    expect ids_in("waiting a.example") == [1, 5]
    expect output_of("unshelve a.example") == "3 waiting again, 0 still shelved\n"
    send("a.example", arf.sample)
    expect ids_in("waiting a.example") == [1, 2, 3, 4, 5, 6] and counts("a.example") == "6 0 0"

    restart_with_working_parser()
    expect ids_in("results") == [1, 5, 6, 2, 3, 4]
  })
}

// ## Tries that are under way

test "a shelve doesn't wait for a try, whose answer is then thrown away" {
  with_daemon(one_worker, () => {
    send("a.example", slow)
    wait(500ms)
    began = Clock.now()
    expect output_of("shelve a.example") == "1 shelved\n" and Clock.now() - began < 100ms
    wait(6s)
    expect is_shelved_as(1, "shelved by the operator") and output_of("results") == ""
  })
}

test "a try is thrown away even if its complaint is back by the time that it ends" {
  workers = each(1, 2)
  with_daemon("--workers {workers} --per-source {workers}", () => {
    send("a.example", slow_time)
    sent = Clock.now()

    // In the second round, the try that's thrown away is itself one that was brought back.
    rounds = each(1, 2)
    for _ in 0..rounds {
      wait(500ms)
      expect output_of("shelve a.example") == "1 shelved\n"
      expect output_of("unshelve a.example") == "1 waiting again, 0 still shelved\n"
      wait(2s)
      expect counts("a.example") == "1 0 0"
    }

    wait(2s)
    got = json.parse(output_of("results")).at("report").int() catch _ {
      panic("there's one result")
    }

    expect (got - (sent + 2s * rounds).ms()).abs() < 100
  })
}

test "a try that's thrown away isolates nobody, but one after an unshelve does" {
  with_daemon("{one_worker} --timeout 2s", () => {
    for _ in 0..2 { send("bad.example", crash) }
    wait(1s)
    send("bad.example", hang)
    wait(500ms)
    expect output_of("shelve bad.example --from 3") == "1 shelved\n"
    wait(3s)
    expect isolated_sources().is_empty() and is_shelved_as(3, "shelved by the operator")

    _ = output_of("unshelve bad.example")
    wait(3s)
    expect isolated_sources() == ["bad.example"]
    expect evidence_ids() == [1, 1, 2, 2, 3]
  })
}

test "a second try is thrown away while its process starts, and two fresh ones follow" {
  with_sluggish_parser(two_shared, () => {
    for _ in 0..2 { send("a", slow_time) }  // Both processes have now had mail.
    wait(3s)
    since = checkpoint()
    send("a", crash)
    wait(1s)
    expect output_of("shelve a") == "1 shelved\n" and is_shelved_as(3, "shelved by the operator")
    _ = output_of("unshelve a")
    wait(20s)
    expect times_logged(since, "complaint 3 from a") == 4
    expect totals("a") == "0 2 1 0 0%"
  })
}

// ## Faults and races

test "a shelve or an unshelve that fails after its first batch says so, and can be finished" {
  with_broken_parser(one_worker, () => {
    _ = replies_to("submit a 0\n".repeat(501))
    for (command, partly, rest) in [
      ("shelve a", "1 0 500 500 0%", "1 shelved\n"),
      ("unshelve a", "500 0 1 1 0%", "1 waiting again, 0 still shelved\n"),
    ] {
      expect refusal_as_disk_fills(command).contains("may have been saved")
        and totals("a") == partly
      wait(10s)
      expect output_of(command) == rest
    }
  })
}

test "whatever fails, what a shelve or an unshelve printed is on disk, and the quota is right" {
  with_daemon("{one_worker} --quota 400K", () => {
    for _ in 0..4 { send("a", "junk") }
    _ = output_of("shelve a --to 1")
    wait(1s)
    requests: List<Request> = [
      :shelve("a", Range { from: 2, to: 4 }, :all),
      :unshelve("a", Range { from: 1, to: 1 }),
    ]

    since = checkpoint()
    printed = simulate(() => tasks.map(requests, request => count_from(request)))
    check_exits(since)
    wait(1m)
    shelved = output_of("aside a").lines().map(line => line.contains(`"shelved":true`))
    expect shelved.size == 4 and shelved[1] == shelved[2] and shelved[2] == shelved[3]
    expect printed[0] is none or (printed[0] == 3 and shelved[1])
    expect printed[1] is none or (printed[1] == 1 and not shelved[0])

    count = shelved.count(is_shelved => is_shelved)
    expect totals("a") == "0 0 4 {count} {4 - count}%"
  })
}

test "shelves, an unshelve, a retry and workers at the same time move each complaint once" {
  with_daemon("{two_shared} --quota 400K", () => {
    for mail in ["junk", "junk", hang, "junk"] { send("a", mail) }
    requests: List<Request> = [
      :shelve("a", every_id, :all),
      :shelve("a", every_id, :aside),
      :unshelve("a", every_id),
      :retry("a"),
    ]

    printed = simulate(only: [], () => tasks.map(requests, request => count_from(request)))
    [some(all), some(aside), some(back), some(_)] = printed else panic("nothing fails")
    wait(1m)
    shelved = all + aside - back
    expect all + aside >= 4 and totals("a") == "0 0 4 {shelved} {4 - shelved}%"
  })
}
