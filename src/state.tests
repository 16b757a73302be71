import ./fixtures { no_quota, start, state_with }

fn mail_of_size(size: MailSize) -> List<u8> { List.filled_by(size, at => u8(at % 251)) }

fn State.answer(edit self, id: Int, answer: Answer) {
  _ = @record(id, :pooled(0), :answered(answer), start)
}

test "a complaint uses its source's quota until it's parsed, even if it's set aside and retried" {
  var saved = state_with([])
  id = saved.accept("a", mail_of_size(5000), 9096, start)
  saved.answer(id, :rejected("junk"))
  expect saved.accept("a", mail_of_size(4097), 9096, start) fails :over_quota
  saved.retry(id, start)
  expect saved.accept("a", mail_of_size(4097), 9096, start) fails :over_quota
  expect saved.accept("a", [], 9096, start) == 2
  saved.answer(id, :parsed("1"))
  expect saved.accept("a", mail_of_size(5001), 9096, start) fails :over_quota
  expect saved.accept("a", mail_of_size(5000), 9096, start) == 3
}

test "there may be 5,000 sources, and those can still send" {
  var saved = state_with([])
  for n in 1..5000 {
    saved.sources.put("source-{n}", Source { workers: WorkerSet { bits: 1 } })
  }

  expect saved.accept("last", [], no_quota, start) == 1
  expect saved.accept("one-more", [], no_quota, start) fails :too_many_sources
  expect saved.accept("last", [], no_quota, start) == 2
}

test "mail is read back as it was sent, on either side of a piece's end" {
  var saved = state_with([])
  sizes: List<MailSize> = [0, 1, 65_535, 65_536, 65_537, 131_072, 140_000]
  for size in sizes { _ = saved.accept("a", mail_of_size(size), no_quota, start) }
  for at, size in sizes {
    pieces = List.filled_by(4, number => saved.piece_of(at + 1, number * 65_536))
    expect pieces.flat_map(piece => copy piece) == mail_of_size(size)
  }
}

test "a complaint whose mail is damaged still uses its source's quota" {
  var saved = state_with([])
  id = saved.accept("a", [], 4096, start)
  for _ in 0..2 { saved.put_aside_damaged(id) }
  expect saved.set_aside.has(id) and saved.accept("a", [], 4096, start) fails :over_quota
}

test "a relabel may fill a quota exactly, and a shelved complaint fits one that's overfull" {
  var saved = state_with([])
  id = saved.accept("a", mail_of_size(5000), no_quota, start)
  for name in ["b", "c"] { _ = saved.accept(name, [], no_quota, start) }
  expect saved.relabel(id, "b", 9095, start) fails :over_quota
  expect saved.relabel(id, "b", 9096, start) == "a"
  saved.shelve(id)
  expect saved.relabel(id, "c", 0, start) == "b"
  expect ["a", "b", "c"].map(name => saved.source(name).quota_used) == [0, 4096, 4096]
}

fn State.time_out(edit self, name: SourceName) -> Bool {
  @record(@accept(name, [], no_quota, start), :pooled(0), :failed(:timed_out, is_own: true), start)
}

test "an isolated source can lose a failed complaint for as long as three of its own remain" {
  // While its neighbor fails too, it takes a fourth complaint to isolate it.
  var saved = state_with([])
  for name in ["a", "b", "a", "a"] { expect not saved.time_out(name) }
  for _ in 0..2 {
    saved.answer(saved.accept("b", [], no_quota, start), :parsed("1"))
  }

  expect saved.time_out("a")

  _ = saved.relabel(3, "b", no_quota, start)
  isolation = saved.source("a").isolation else panic("a relabel releases nobody")
  expect isolation.evidence.map(attempt => attempt.id) == [1, 4, 7]
  expect saved.relabel(each(1, 4, 7), "b", no_quota, start) fails :needed_evidence
  expect saved.relabel(1, "b", 0, start) fails :over_quota
}
