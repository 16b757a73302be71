// Looking up complaints, listing them and retrying them.
import time
import server/scenarios { start, wait, write_file }
import ../arf
import ./commands { counts, ids_in, output_of, refusal_as_disk_fills, refusal_of, replies_to, send }
import ./fake_parser { crash, echo, hang, sample_report }
import ./machine { one_worker, two_apart, with_daemon }

with scenarios

test "each complaint can be looked up, and results are listed from a position" {
  with_daemon("--workers 3 --per-source 1", () => {
    for (source, mail) in [("a", hang), ("a", arf.sample), ("b", arf.sample), ("c", crash)] {
      send(source, mail)
    }

    wait(1s)
    first = `{"id":3,"source":"b","state":"parsed","position":1,"report":` + "{sample_report}}\n"
    expect output_of("show 2") == `{"id":2,"source":"a","state":"waiting"}` + "\n"
    expect output_of("show 3") == first
    expect output_of("mail 4") == crash
    expect output_of("aside c")
      == `{"id":4,"source":"c","state":"set_aside","reason":"the parser exited with code 3"}` + "\n"
    expect output_of("show 4") == output_of("aside c")

    wait(30s)
    second = `{"id":2,"source":"a","state":"parsed","position":2,"report":` + "{sample_report}}\n"
    expect output_of("results") == first + second and output_of("results --after 1") == second
    for command in ["show 5", "mail 0", "mail 5", "waiting d", "aside d", "retry d"] {
      expect refusal_of(command).contains("no such")
    }
  })
}

test "results are listed to the end, whatever JSON a report holds" {
  with_daemon(one_worker, () => {
    report = each(`{"to":"a","to":"b"}`, `{"position":9}`, "[".repeat(200) + "]".repeat(200))
    for _ in 0..2 { send("a", "{echo}{report}") }
    wait(1s)
    expect output_of("results") == output_of("show 1") + output_of("show 2")
    expect output_of("show 2").ends_with("\"report\":{report}}\n")
  })
}

test "a source's waiting complaints are listed, each with the time that it began to wait" {
  with_daemon(one_worker, () => {
    send("a", "junk")
    wait(1s)
    began = Clock.now()
    send("a", hang)
    first = output_of("waiting a")
    since =
      first.trim_prefix(`{"id":2,"source":"a","state":"waiting","since":"`).trim_suffix("\"}\n")
    expect time.parse(since) is some(moment) and began <= moment <= Clock.now()

    // Its first try fails meanwhile, which doesn't change that time.
    for source in ["b", "a"] { send(source, hang) }
    wait(12s)
    expect output_of("waiting a").starts_with(first)
    expect ids_in("waiting a") == [2, 4] and ids_in("waiting b") == [3]
  })
}

test "what was set aside can be tried again" {
  with_daemon(two_apart, () => {
    for source in ["a", "b"] { send(source, hang) }
    wait(30s)
    expect output_of("retry a") == "1 waiting again\n"
    wait(15s)
    expect counts("a") == "1 0 0" and counts("b") == "0 0 1"
    wait(10s)
    expect counts("a") == "0 0 1"
  })
}

test "a source's list and its retry cover all that it has set aside, and nobody else's" {
  with_daemon(two_apart, () => {
    send("b", "junk")
    _ = replies_to("submit a 0\n".repeat(501))
    wait(10s)
    expect counts("a") == "0 0 501" and output_of("aside b") == output_of("show 1")

    // These are set aside again while the next batch is retried, and mustn't be counted twice.
    expect output_of("retry a") == "501 waiting again\n"
  })
}

test "a retry that fails after its first batch doesn't say that nothing was done" {
  with_daemon(one_worker, () => {
    _ = replies_to("submit a 0\n".repeat(501))
    wait(10s)

    // With no parser, what's retried stays waiting.
    write_file("broken", "")
    start([])
    expect refusal_as_disk_fills("retry a").contains("may have been saved")
      and counts("a") == "500 0 1"
  })
}
