// Who is isolated, and who isn't.
import server/scenarios { checkpoint, power_loss, start, wait }
import ../arf
import ./commands { counts, isolated_sources, output_of, refusal_of, send }
import ./fake_parser { crash, hang, poison, slow }
import ./machine { one_worker, times_logged, two_shared, with_daemon }

with scenarios

test "a flood is isolated, and stays so through a restart, until it's released" {
  with_daemon(two_shared, () => {
    for _ in 0..10 { send("flood", hang) }
    send("calm", arf.sample)
    expect counts("calm") == "1 0 0"
    wait(45s)
    expect isolated_sources() == ["flood"] and counts("calm") == "0 1 0"

    power_loss()
    start([])
    since = checkpoint()
    send("calm", arf.sample)
    wait(1s)
    expect counts("calm") == "0 2 0"

    send("flood", arf.sample)
    wait(4m)
    expect counts("flood") == "0 1 10"
    expect since.was_logged("the separate worker's parser") and not since.was_logged(": worker")

    expect output_of("release flood") == "released\n" and isolated_sources().is_empty()
    expect refusal_of("release flood").contains("isn't isolated")
    send("flood", crash)
    wait(1s)
    expect since.was_logged(": worker") and isolated_sources().is_empty()
  })
}

test "a source whose mail always hangs is isolated, though it comes between a neighbor's" {
  with_daemon(two_shared, () => {
    for _ in 0..6 {
      send("calm", arf.sample)
      wait(1s)
      send("bad", hang)
      wait(25s)
    }

    expect isolated_sources() == ["bad"]
  })
}

test "three complaints that always fail isolate their source, whatever good mail is around them" {
  (workers, per_source) = each((1, 1), (2, 2), (3, 2), (3, 3))
  (good, good_count) = each((arf.sample, 0), (arf.sample, 1), (arf.sample, 3), (slow, 1))
  (bad, gap) = each((crash, 1s), (hang, 1s), (hang, 25s))
  with_daemon("--workers {workers} --per-source {per_source}", () => {
    for _ in 0..3 {
      for _ in 0..good_count { send("calm", good) }
      wait(1s)
      send("bad", bad)
      wait(gap)
    }

    wait(1m)
    expect isolated_sources() == ["bad"]
  })
}

test "a source isn't isolated for crashes that another's mail set up" {
  with_daemon(one_worker, () => {
    since = checkpoint()
    for _ in 0..5 {
      send("sly", poison)
      wait(1s)
      send("victim", arf.sample)
      wait(1s)
    }

    expect times_logged(since, "from victim") == 5
    expect isolated_sources().is_empty() and counts("victim") == "0 5 0"
  })
}

test "nobody is isolated while everybody fails, but bad sources can't cover for each other" {
  with_daemon(one_worker, () => {
    for source in ["a", "b", "a", "b", "a", "b", "a", "b"] { send(source, hang) }
    wait(3m)
    expect isolated_sources().is_empty()

    for (source, mail) in [("calm", arf.sample), ("a", crash), ("b", crash)] { send(source, mail) }
    wait(1s)
    expect isolated_sources() == ["a", "b"]
  })
}

test "only a known source that's isolated can be released" {
  with_daemon("", () => {
    send("a.example", arf.sample)
    expect refusal_of("release nobody.example") == "error: there's no such source\n"
    expect refusal_of("release A.Example") == "error: that source isn't isolated\n"
  })
}
