fn failed(order: Int, id: Int, worker: WorkerNumber) -> Attempt {
  Attempt { order, id, worker, failure: :timed_out }
}

fn answered(order: Int, id: Int, worker: WorkerNumber) -> Attempt {
  Attempt { order, id, worker, failure: none }
}

fn three_failures() -> List<Attempt> { [failed(10, 1, 0), failed(12, 2, 1), failed(14, 3, 0)] }

test "three complaints that fail across a source's workers are suspicious" {
  history = extended(three_failures(), answered(15, 4, 0))
  expect suspicious_failures(history) == three_failures()
}

test "two complaints aren't, however often they fail" {
  history = [failed(1, 1, 0), failed(2, 1, 1), failed(3, 2, 0), failed(4, 2, 1)]
  expect suspicious_failures(history) is none
}

test "three that fail on the same worker are" {
  history = [failed(1, 1, 0), failed(2, 2, 0), failed(3, 3, 0), answered(4, 3, 1)]
  expect suspicious_failures(history) == history[..3]
}

test "one failure in nine adds up, and one in ten never does" {
  gap = each(9, 10)
  var history = List<Attempt>(), was_suspected = false
  for id in 0..200 {
    worker = id / gap % 2
    attempt = if id % gap == 0 { failed(id, id, worker) } else { answered(id, id, worker) }
    history = extended(history, attempt)
    if suspicious_failures(history) is not none { was_suspected = true }
  }

  expect was_suspected == (gap == 9)
}

test "failures are widespread only if every neighbor has them too" {
  failing: List<Attempt> = [failed(11, 7, 1), answered(13, 8, 1)]
  healthy: List<Attempt> = [answered(16, 9, 0)]
  expect is_widespread(three_failures(), [failing])
  expect not is_widespread(three_failures(), [failing, failing, healthy])
  expect not is_widespread(three_failures(), [])
}

test "what happened earlier, or on other workers, isn't compared" {
  failing: List<Attempt> = [failed(11, 7, 1)]
  expect is_widespread(three_failures(), [failing, [answered(9, 8, 0), answered(15, 9, 2)]])
  expect not is_widespread(three_failures(), [[failed(9, 8, 0), failed(15, 9, 2)]])
}
