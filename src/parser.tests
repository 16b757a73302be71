import exec { FakeExec, FakeStreams, Script, ScriptStep, Scripts }

with Exec, Scripts = FakeExec.new(), Net = FakeStreams.new()

const settings = Settings { program: none, timeout: 5s, memory: 1 << 30 }

const answer_sample: List<ScriptStep> = [:read_until("--part--\n"), :stdout("0 parsed 1\n")]

// Starts a parser that answers the samples, and then takes these steps.
fn parser_that(steps: [ScriptStep], code: Int = 0) -> Parser {
  Exec.register("/proc/self/exe", Script { steps: answer_sample + answer_sample + steps, code })
  Parser.start(settings)
}

test "a parser's answer is returned" {
  var parser =
    parser_that([:read_until("mail"), :sleep(4s), :stdout("7 parsed [1]\n"), :read_to_end])
  expect parser.is_ready() and parser.exchange(7, "mail") == :parsed("[1]")
}

test "a parser that's too slow times out" {
  var parser = parser_that([:read_until("mail"), :sleep(6s), :stdout("7 parsed [1]\n")])
  expect parser.exchange(7, "mail") fails :timed_out
}

test "a parser that exits has crashed, even halfway through its answer" {
  var parser = parser_that([:read_until("mail"), :stdout(each("", "7 parsed [1"))], code: 3)
  expect parser.exchange(7, "mail") fails :exited(3)
}

test "an answer to another question, or an endless one, is invalid" {
  answer = each("6 parsed 1\n", "x".repeat(2 << 20))
  var parser = parser_that([:read_until("mail"), :stdout(answer), :read_to_end])
  expect parser.exchange(7, "mail") fails :garbled
}

test "an answer may be 1 MiB with its line ending, and no more" {
  reason = "x".repeat((1 << 20) - "7 rejected \n".size)
  var parser = parser_that([
    :read_until("mail"),
    :stdout("7 rejected {reason}\n"),
    :read_until("mail"),
    :stdout("8 rejected {reason}x\n"),
    :read_to_end,
  ])
  expect parser.exchange(7, "mail") == :rejected(reason)
  expect parser.exchange(8, "mail") fails :garbled
}

test "a parser that exits while it's being sent the mail has crashed" {
  var parser = parser_that([:read_until("7 ")], code: 3)
  expect parser.exchange(7, "x".repeat(4 << 20)) fails :exited(3)
}

test "a parser that dies while it's idle isn't ready" {
  parser = parser_that([:sleep(1s)])
  _ = tasks.sleep(2s)
  expect not parser.is_ready()
}

test "a parser is ready just if it has said no more than its answer, however that's written" (
  extra: Text,
  first_write: u8,
) {
  said = concat(["7 parsed 1\n", extra])
  cut = min(Int(first_write), said.size)
  var parser = parser_that([
    :read_until("mail"),
    :stdout(said[..cut].utf8_lossy()),
    :sleep(1ms),
    :stdout(said[cut..].utf8_lossy()),
    :read_to_end,
  ])
  expect parser.exchange(7, "mail") == :parsed("1")
  _ = tasks.sleep(1s)
  expect parser.is_ready() == extra.is_empty()
}

test "a parser that adds to its answer to a sample doesn't start" {
  wordy: List<ScriptStep> = [:read_until("--part--\n"), :stdout("0 parsed 1\n0 parsed 1\n")]
  steps = each(wordy + answer_sample, answer_sample + wordy) + [:read_to_end]
  Exec.register("/proc/self/exe", Script { steps })
  expect Parser.start(settings) fails e and "{e}".contains("invalid answer on a sample")
}

test "a parser that fails the sample doesn't start" {
  Exec.register("/proc/self/exe", Script { steps: [:sleep(1h)] })
  expect Parser.start(settings) fails e and "{e}" == "the parser timed out on a sample report"
}

test "a parser that only ever answers once doesn't start" {
  Exec.register("/proc/self/exe", Script { steps: answer_sample })
  expect Parser.start(settings) fails e and "{e}".contains("exited with code 0 on a sample")
}
