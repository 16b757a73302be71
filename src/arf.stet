// The built-in parser, which reads the Abuse Reporting Format of RFC 5965.
import json { Json }
import extra/mime

pub data Report is Json {
  feedback_type: Text,
  user_agent: Text?,
  source_ip: Text?,
  arrival_date: Text?,
  original_mail_from: Text?,
  reported_domains: List<Text>,
  reported_uris: List<Text>,
}

pub data NotAReport { reason: Text }

pub fn parse(mail: [u8]) -> Report {
  // The report is a top-level part. Reading below those would let the spam that it quotes choose
  // how long this takes.
  (message, problems) = mime.parse(mail, mime.Limits { max_depth: 1 })
  part = message.parts.first_where(part => part.headers.content_type() == "message/feedback-report")
    else fail NotAReport { reason: why_missing(problems) }

  // Problems elsewhere don't matter, since the spam that a report quotes is often malformed or cut
  // short. But if the mail ends in the report itself, a value may be only half there.
  if part.end == mail.size {
    fail NotAReport { reason: "the feedback report is cut short" }
  }

  body = part.decoded_body_strict() catch e {
    fail NotAReport { reason: "the feedback report can't be decoded: {e}" }
  }

  // What follows the fields may be more of them, or the quoted spam's own header. So it can't be
  // left out, and it can't be believed.
  fields = mime.Headers.parse(body)
  if has_stray_line(fields) or not body[fields.raw.size..].trim().is_empty() {
    fail NotAReport { reason: "the feedback report has a blank or stray line among its fields" }
  }

  feedback_type = values(fields, "feedback-type").first()
    else fail NotAReport { reason: "the feedback report has no Feedback-Type" }

  Report {
    feedback_type: feedback_type.lower_ascii(),
    user_agent: values(fields, "user-agent").first(),
    source_ip: values(fields, "source-ip").first(),
    // Drafts of the format called it Received-Date, which some senders still use.
    arrival_date: (values(fields, "arrival-date") + values(fields, "received-date")).first(),
    original_mail_from: values(fields, "original-mail-from").first(),
    reported_domains: values(fields, "reported-domain"),
    reported_uris: values(fields, "reported-uri"),
  }
}

// The library may join a stray line to the field before it. It skips a byte-order mark.
fn has_stray_line(fields: mime.Headers) -> Bool {
  text = fields.raw.strip_prefix("\u{feff}") else fields.raw
  text.split('\n').any(line => line is not [] | ['\r'] | [' ' | '\t', ..] and not is_field(line))
}

const name_bytes = ascii_set_where(c => c is '!'..='~' and c != ':')
const blanks = ascii_set(" \t")

fn is_field(line: [u8]) -> Bool {
  name_end = line.skip(0, name_bytes)
  name_end > 0 and line.get(line.skip(name_end, blanks)) == ':'
}

fn why_missing(problems: [mime.RecoverableError]) -> Text {
  problem = problems.first_where(problem => problem is not :too_deep)
    else return "the mail has no feedback report"
  "the mail is malformed: {problem}"
}

fn values(fields: mime.Headers, name: Str) -> List<Text> {
  fields.get_all(name).map(value => value.trim().utf8_lossy()).filter(value => value != "")
}

// A small, valid report.
pub const sample = """
  Content-Type: multipart/report; report-type=feedback-report; boundary=part

  --part
  Content-Type: text/plain

  This is a sample abuse report.
  --part
  Content-Type: message/feedback-report

  Feedback-Type: abuse
  User-Agent: contain/1
  Version: 1
  Source-IP: 192.0.2.1

  --part
  Content-Type: message/rfc822

  Subject: Earn money

  Spam
  --part--

  """
