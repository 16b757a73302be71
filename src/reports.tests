import ./fixtures { no_quota, start, state_with }
import ./state { CausedWaits, OpenWaits, WaitSummary }

// Has three new complaints of the flood's fail, and returns the first one's id.
fn isolate_flood(edit saved: State) -> Int {
  first = saved.accepted + 1
  for _ in 0..3 {
    id = saved.accept("flood", [], no_quota, start)
    _ = saved.record(id, :pooled(0), :failed(:timed_out, is_own: true), start)
  }

  first
}

fn hold_up(edit saved: State, id: Int, victim: Text, wait: Duration) {
  waits = Map.of_pairs([(victim, wait)])
  saved.record_waits("flood", CausedWaits { id, waits, follows: saved.attempts })
}

test "a report covers the culprit's last 40 failures that caused waits" {
  var saved = state_with(["early", "late"])
  id = isolate_flood(edit saved)
  hold_up(edit saved, id, "early", 1s)
  for n in 0..39 {
    hold_up(edit saved, id, "late", if n == 20 { 7s } else { 2s })
  }

  expect saved.slowed_by("flood") == Map.of_pairs([
    ("early", WaitSummary { times: 1, longest: 1s }),
    ("late", WaitSummary { times: 39, longest: 7s }),
  ])

  hold_up(edit saved, id, "late", 2s)
  expect saved.slowed_by("flood")
    == Map.of_pairs([("late", WaitSummary { times: 40, longest: 7s })])
}

test "the waits that an older build saved are covered from the lowest complaint that's listed" {
  var saved = state_with(["early", "late", "flood"])
  id = isolate_flood(edit saved)
  saved.record_waits("flood", CausedWaits { id: id - 1, waits: Map.of_pairs([("early", 1s)]) })
  saved.record_waits("flood", CausedWaits { id, waits: Map.of_pairs([("late", 2s)]) })
  expect isolations(saved) == """
    flood was isolated at 1970-01-01T00:00:00.000Z, from workers 0.
      COMPLAINT  WORKER  THE PARSER
      4          0       timed out
      5          0       timed out
      6          0       timed out
    It slowed:
      SOURCE  SHARED WORKERS  TIMES  LONGEST WAIT
      late    0               1      2s

    """
}

test "a source that's isolated again has a new report" {
  var saved = state_with(["early"])
  id = isolate_flood(edit saved)
  hold_up(edit saved, id, "early", 1s)
  saved.release("flood", start)
  expect isolations(saved) == "No source is isolated.\n"

  // The same three complaints fail again, and it takes all three.
  for at in 0..3 {
    expect saved.record(id + at, :pooled(0), :failed(:garbled, is_own: true), start) == (at == 2)
  }

  report = isolations(saved)
  expect report.count("gave an invalid answer") == 3 and not report.contains("timed out")
  expect report.ends_with("Nobody else was slowed.\n")
}

test "a long list comes in pages, which leave nothing out" {
  var saved = state_with(["a", "a", "a", "a", "a", "a"])
  long = "1".repeat(200_000)
  for id in 1..=3 {
    _ = saved.record(id, :separate, :answered(:parsed(long)), start)
    _ = saved.record(id + 3, :separate, :answered(:rejected(long)), start)
  }

  expect results(saved, 0) == complaint(saved, 1) + complaint(saved, 2)
  expect results(saved, 2) == complaint(saved, 3) and results(saved, 3) == ""
  expect set_aside(saved, "a", 0) == complaint(saved, 4) + complaint(saved, 5)
  expect set_aside(saved, "a", 5) == complaint(saved, 6) and set_aside(saved, "a", 6) == ""
}

test "a restart's waits go to its own failure, and not to the complaint's other try" {
  var saved = state_with(["a", "b"])
  id = isolate_flood(edit saved)
  first = CausedWaits { id, waits: Map.of_pairs([("a", 1s)]) }
  saved.record_waits("flood", first)
  hold_up(edit saved, id, "b", 2s)

  open = OpenWaits { source: "flood", releases: 0, caused: first }
  saved.close_waits(open, Map.of_pairs([("a", 3s)]))
  expect saved.slowed_by("flood") == Map.of_pairs([
    ("a", WaitSummary { times: 1, longest: 3s }),
    ("b", WaitSummary { times: 1, longest: 2s }),
  ])
}

test "a long list of waiting complaints comes in pages too" {
  var saved = state_with([])
  for _ in 0..4000 { _ = saved.accept("a", [], no_quota, start) }
  first = waiting(saved, "a", 0).lines().size
  rest = waiting(saved, "a", first)
  expect rest.starts_with("\{\"id\":{first + 1},") and rest.lines().size == 4000 - first
  expect waiting(saved, "a", 4000) == ""
}

test "a source's use of its quota is rounded down, even if the quota has been lowered" {
  (quota, share) = each((4096, 100), (4097, 99), (11_000, 37), (1 << 30, 0), (2048, 200), (0, 100))
  expect status(state_with(["a"]), quota).ends_with(" {share}%\n")
}

expect percent_used(0, 0) == 0

expect waiting(state_with(["a"]), "a", Int.max_value()) == ""

test "a report begins at the first failure that it lists, even for a restart that ends later" {
  var saved = state_with(["early", "late", "flood"])
  before = OpenWaits {
    source: "flood",
    releases: 0,
    caused: CausedWaits { id: 3, waits: Map(), follows: 0 },
  }

  _ = isolate_flood(edit saved)
  saved.close_waits(before, Map.of_pairs([("early", 1s)]))
  saved.record_waits("flood", CausedWaits {
    id: 3,
    waits: Map.of_pairs([("late", 2s)]),
    follows: 1,
  })

  expect saved.slowed_by("flood").keys() == ["late"]
}
