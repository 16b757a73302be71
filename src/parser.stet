// One running parser process.
import cli
import clock
import error
import exec
import net
import streams
import tasks
import ./arf
import ./parser_protocol { Answer }

pub data Settings {
  program: cli.Setting?,  // none for the built-in parser
  timeout: Duration,      // for each complaint
  memory: Int,            // in bytes
}

pub type Failure = timed_out | exited(Int) | killed(Int) | garbled

pub fn Failure.describe(self) -> LogLine {
  match self {
    :timed_out => "timed out"
    :exited(code) => "exited with code {code}"
    :killed(signal) => "was killed by signal {signal}"
    :garbled => "gave an invalid answer"
  }
}

// Dropping one kills the process and everything that it started.
pub type Parser {
  child: exec.Child,
  input: net.Conn,
  output: net.Conn,
  timeout: Duration,
  has_said_too_much: Bool = false,  // whether more was read along with an answer
  pub readonly sources_seen: Set<Text> = Set(),
}

// Starts a process, and tries it on a sample. So a parser that's broken for everyone is never given
// a complaint, and no source is blamed for it.
pub fn Parser.start(settings: Settings) -> Parser fails error.Error {
  claim if succeeds { result.sources_seen.is_empty() }

  child = match exec.start(settings.command(), settings.start_options()) {
    :started(started) => started
    :not_runnable => fail error.other("the parser isn't a program")
    :failed(cause) => fail error.other("the parser didn't start: {cause}")
  }

  input = (Exec.stream(child, :input) else panic("the input is a pipe")).into_owner()
  output = (Exec.stream(child, :output) else panic("the output is a pipe")).into_owner()
  var parser = Parser { child, input, output, timeout: settings.timeout }

  // The second try catches a parser that exits after each answer.
  for _ in 0..2 {
    parser.try_sample() catch failure {
      fail error.other("the parser {failure.describe()} on a sample report")
    }
  }

  parser
}

fn Parser.try_sample(edit self) fails Failure {
  _ = @exchange(0, arf.sample)
  if @has_said_too_much { fail Failure.garbled }
}

fn Settings.command(self) -> Command {
  if @program is some(program) { "{program.setting()}" } else { "/proc/self/exe parse" }
}

fn Settings.start_options(self) -> exec.Start {
  exec.Start {
    input: :pipe,
    output: :pipe,
    error: :inherit,
    input_permit: exec.any_input(),
    // If the parser is a script, what hangs is usually a process below it.
    group: :tree(0s),
    inherits: false,
    limits: [
      exec.ResourceLimit { resource: :heap, soft: @memory, hard: @memory },
      // A flood of crashes would fill the disk with core files.
      exec.ResourceLimit { resource: :core, soft: 0, hard: 0 },
    ],
  }
}

// Returns false if the process has died or spoken since its last answer. Neither can be the fault
// of a complaint that it hasn't seen yet.
pub fn Parser.is_ready(self) -> Bool { not @has_said_too_much and net.read_would_block(@output) }

// After a failure the process is of no more use. A cancel looks like a timeout.
pub fn Parser.ask(edit self, source: Str, mail: [u8]) -> Answer fails Failure {
  claim every name: Text {
    @sources_seen.has(name) == (name == source or (old @sources_seen).has(name))
  }

  // The answer has to repeat a number that was drawn for this question alone, so only a process
  // that has read the question can give it.
  claim before Parser.exchange(_, asked, _) {
    last clock.random_id(limit) returned drawn and limit == (1 << 53) - 1 and asked == drawn + 1
  }

  claim if succeeds { last Parser.exchange returned given and given == result }

  @sources_seen.add(source)
  @exchange(1 + clock.random_id(parser_protocol.max_id), mail)
}

fn Parser.exchange(edit self, id: Int, mail: [u8]) -> Answer fails Failure {
  claim before parser_protocol.question(asked, sent) { asked == id and sent == mail }
  claim if succeeds {
    last Answer.parse(_, id) returned some(given) and given == result
  }

  tasks.limit_waits(@timeout, () => {
    (start, rest) = parser_protocol.question(id, mail)
    @input.add(start) catch _ { fail @how_it_ended() }
    if not rest.is_empty() {
      @input.add(rest) catch _ { fail @how_it_ended() }
    }

    // Each answer gets a new reader, so what was read with one can't be taken for the next.
    var lines = streams.LineReader.new_fail_fast(parser_protocol.max_answer_bytes)
    has_line = @output.next_line(edit lines) catch e {
      fail if e.cause is :long_line(..) { Failure.garbled } else { @how_it_ended() }
    }

    if not has_line { fail @how_it_ended() }
    answer = Answer.parse(lines.line(), id) else fail Failure.garbled
    @has_said_too_much = lines.next(() => none) catch streams.LineTooLong(_) { true }
    answer
  })
}

fn Parser.how_it_ended(self) -> Failure {
  match exec.wait_for_end(@child) {
    :exited(code) => :exited(code)
    :killed(signal) => :killed(signal)
    :timed_out => :timed_out
    :gone => panic("a parser isn't asked again after it has failed")
  }
}
