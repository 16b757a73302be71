// A full or failing disk, full memory, crashes and callers that act at the same time.
import runtime
import sim
import tasks
import server/scenarios { checkpoint, kill, power_loss, send_sigterm, set_disk_fault, start, wait }
import ../arf
import ./commands {
  column, counts, isolated_sources, output_of, refusal_of, replies_to, send, try_to_send,
}
import ./fake_parser { crash, slow }
import ./machine { check_exits, one_worker, two_apart, two_shared, with_daemon }

with scenarios

test "a complaint that can't be saved isn't accepted" {
  with_daemon(two_apart, () => {
    set_disk_fault(:full)
    expect refusal_of("submit a", "mail").contains("nothing was done")
    set_disk_fault(:ok)
    expect column("WORKERS").is_empty()
  })
}

test "a sender isn't told that nothing was done if it may have been saved" {
  with_daemon(one_worker, () => {
    set_disk_fault(:error)
    expect refusal_of("submit a", "mail").contains("may have been saved")
    set_disk_fault(:ok)
  })
}

test "a complaint whose outcome can't be saved waits, and is parsed once it can be" {
  with_daemon(one_worker, () => {
    send("a", slow)
    set_disk_fault(:full)
    wait(1m)
    expect counts("a") == "1 0 0"
    set_disk_fault(:ok)
    wait(40s)
    expect counts("a") == "0 1 0"
  })
}

test "the daemon restarts on a full disk, and still reports" {
  with_daemon(one_worker, () => {
    send("a", arf.sample)
    wait(1s)
    set_disk_fault(:full)
    _ = refusal_of("submit a", arf.sample)
    match each(0..3) {
      0 => kill()
      1 => power_loss()
      else => send_sigterm()
    }

    start([])
    expect counts("a") == "0 1 0"
    set_disk_fault(:ok)
  })
}

test "while memory is full, no more complaints begin to wait, and those that do are parsed" {
  with_daemon(one_worker, () => {
    for mail in ["junk", slow, arf.sample] { send("a", mail) }
    runtime.simulate_memory_shortage(true)
    for command in ["submit a", "unshelve a", "retry a"] {
      expect refusal_of(command).contains("nothing was done, so try again later: memory is full")
    }

    wait(10s)
    expect counts("a") == "0 2 1"
    runtime.simulate_memory_shortage(false)
    expect output_of("retry a") == "1 waiting again\n"
  })
}

test "whatever fails, each accepted complaint is parsed" {
  with_daemon(two_shared, () => {
    send("a", arf.sample)
    wait(1s)
    since = checkpoint()
    results = simulate(() => {
      sent = tasks.map_index(2, _ => try_to_send("a", arf.sample))
      wait(1s)
      sent
    })

    check_exits(since)

    // A complaint may have been saved though its sender wasn't told.
    accepted = 1 + results.count(was_accepted => was_accepted)
    wait(1m)
    expect any parsed in accepted..=3 { counts("a") == "0 {parsed} 0" }
  })
}

test "a submit, a retry and a release at the same time lose and repeat nothing" {
  with_daemon(two_shared, () => {
    for _ in 0..3 { send("flood", crash) }
    send("calm", "junk")
    wait(1s)
    expect isolated_sources() == ["flood"]

    mail = "{arf.sample.size}\n{arf.sample}"
    requests: List<Text> = [
      "retry calm\n",
      "release flood\n",
      "submit flood {mail}",
      "submit calm {mail}",
    ]

    // All of it then fits in the second that `replies_to` waits, unless a worker misses its wake.
    sim.set_max_delay(10ms)
    replies = simulate(only: [], () => tasks.map(requests, request => replies_to(request)))
    expect replies[..2] == ["ok 16\n1 waiting again\n", "ok 9\nreleased\n"]
    expect replies[2..].sorted() == ["ok 11\naccepted 5\n", "ok 11\naccepted 6\n"]

    expect counts("flood") == "0 1 3" and counts("calm") == "0 1 1"
    expect isolated_sources().is_empty() and output_of("results").lines().size == 2
  })
}
