// The process that a worker runs, unless the operator has a parser of their own.
import error
import io
import json
import ./arf
import ./parser_protocol { Answer }

// Answers the daemon's questions on standard input, until it ends.
pub fn run() { answer_each(answer) }

pub fn answer_each<E>(answer_for: fn([u8]) -> Answer fails E) {
  var input = io.stdin()
  while input.read_line() is some(line) {
    (id, size) = parser_protocol.parse_question(line) else fail error.other("expected ID SIZE")
    if input.fill(size) < size { fail error.other("the mail is cut short") }
    io.write_stdout(answer_for(input.buffered()[..size]).line(id))
    input.skip(size)
  }
}

pub fn answer(mail: [u8]) -> Answer {
  report = json.encode(arf.parse(mail)) catch arf.NotAReport(e) { return :rejected(e.reason) }

  // This leaves room for the start of the line.
  if report.size > parser_protocol.max_answer_bytes - 64 {
    return :rejected("the report is too long")
  }

  :parsed(report)
}
