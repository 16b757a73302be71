// What the daemon and a parser process say to each other. The daemon writes `ID SIZE` on a line,
// and then the mail. The parser answers on one line, with `ID parsed JSON` or `ID rejected REASON`.
import json
import ./complaints { MailSize }

pub const max_answer_bytes = 1 << 20

// A question's ID is from 1 to this, which a parser can hold even in a float. A sample's is 0.
pub const max_id = (1 << 53) - 1

pub type Answer = parsed(report: Text) | rejected(reason: Text)

// Returns a question in two parts, so that a small mail takes one write and a large one isn't
// copied.
pub fn question(id: Int, mail: [u8]) -> (List<u8>, [u8]) {
  start = mail.first_items(64 << 10)
  (concat(["{id} {mail.size}\n", start]), mail[start.size..])
}

// Reads the first line of a question.
pub fn parse_question(line: [u8]) -> (Int, MailSize)? {
  (id, size) = line.cut(' ')
  (try id.to_int(), try MailSize.of(try (try size).to_int()))
}

pub fn Answer.line(self, id: Int) -> Text {
  match self {
    :parsed(report) => "{id} parsed {report}\n"
    :rejected(reason) => "{id} rejected {reason}\n"
  }
}

// Returns none unless the line is an answer, and has this id.
pub fn Answer.parse(line: [u8], id: Int) -> Answer? {
  claim if result is not none { line.starts_with("{id} ") }

  match (try (try line.utf8()).strip_prefix("{id} ")).cut(' ') {
    ("parsed", some(report)) => :parsed((try json.RawJson.read_json(report)).text())
    ("rejected", some(reason)) => :rejected(reason)
    else => none
  }
}
