fn with_fields(fields: Str) -> Text { sample.replace("Source-IP: 192.0.2.1", fields) }

expect parse(sample).source_ip == "192.0.2.1"
expect parse(sample.replace("\n", "\r\n")) == parse(sample)

expect parse("Subject: hello\n\nStop it!") fails NotAReport {
  reason: "the mail has no feedback report",
}

expect parse(sample.replace("Feedback-Type: abuse", "Feedback-Type:")) fails NotAReport { .. }
expect parse(sample.replace("boundary=part", "boundary=other")) fails NotAReport { .. }
expect parse(with_fields("Received-Date: today")).arrival_date == "today"

test "every field is read, in any case, folded or repeated" {
  fields = """
    source-ip: 2001:db8::1
    Arrival-Date: Thu, 8 Mar 2005
     14:00:00 EDT
    Original-Mail-From: <spammer@example.net>
    Reported-Domain: example.net
    Reported-Domain: example.org
    Reported-URI: http://example.net/earn_money.html
    """
  expect parse(with_fields(fields)) == Report {
    feedback_type: "abuse",
    user_agent: "contain/1",
    source_ip: "2001:db8::1",
    arrival_date: "Thu, 8 Mar 2005 14:00:00 EDT",
    original_mail_from: "<spammer@example.net>",
    reported_domains: ["example.net", "example.org"],
    reported_uris: ["http://example.net/earn_money.html"],
  }
}

test "mail that's cut short gives the whole report or none" {
  report = parse(sample[..each(0..sample.size)]) catch NotAReport(_) { return }
  expect report == parse(sample)
}

test "damaged mail never crashes the parser" (at: u16, damage: [u8]) {
  cut = Int(at) % sample.size
  _ = parse(concat([sample[..cut], damage, sample[cut..]])) catch NotAReport(_) {}
}

test "a report whose fields are broken up is rejected" {
  fields = each("", "Arrival-Date: Thu, 8 Mar\n2005 14:00:00 EDT") + "\nSource-IP: 192.0.2.1"
  expect parse(with_fields(fields)) fails NotAReport {
    reason: "the feedback report has a blank or stray line among its fields",
  }
}

test "whatever comes between a report's fields, it's rejected or none of them is lost" (
  between: List<Text>,
) {
  // A boundary would end the report, and the last field wouldn't be part of it.
  lines = between.filter(line => not line.contains("--part"))
  fields = ["Reported-Domain: first.example"] + lines + ["Reported-URI: last:field"]
  report = parse(with_fields(fields.join("\n"))) catch NotAReport(_) { return }
  expect report.reported_domains[0].starts_with("first.example")
  expect report.reported_uris.has("last:field")
}

expect parse(with_fields("Source-IP: 192.0.2.1\n\n \r\n")) == parse(sample)

test "a report may follow a part that has parts of its own" {
  text = "Content-Type: multipart/alternative; boundary=in\n\n--in\n\nOne\n--in\n\nTwo\n--in--"
  expect parse(sample.replace("Content-Type: text/plain", text)) == parse(sample)
}

test "a report that's only quoted isn't the mail's own" {
  start = "Content-Type: multipart/mixed; boundary=out\n\n--out\nContent-Type: message/rfc822\n\n"
  expect parse("{start}{sample}--out--\n") fails NotAReport {
    reason: "the mail has no feedback report",
  }
}

// Returns the sample with `line` after its Source-IP, one more field and then some blank lines.
fn with_line(line: Str, blank_lines: Size, ending: Str) -> Text {
  fields = "Source-IP: 192.0.2.1\n{line}Reported-Domain: example.org"
  with_fields(fields + "\n".repeat(blank_lines)).replace("\n", ending)
}

test "a stray line is never part of a value, however many blank lines follow the fields" {
  (blank_lines, ending) = (each(0..3), each("\n", "\r\n"))
  expect parse(with_line("", blank_lines, ending)).source_ip == "192.0.2.1"
  expect parse(with_line(" stray words\n", blank_lines, ending)).source_ip
    == "192.0.2.1 stray words"
  expect parse(with_line("stray words\n", blank_lines, ending)) fails NotAReport {
    reason: "the feedback report has a blank or stray line among its fields",
  }
}

table Line       | text: Str {
  field          | "Reported-URI: uri"
  spaced_field   | "Version : 1"
  content_field  | "Content-Language: en"
  open_field     | "Authentication-Results: example.net;"
  folded         | " more"
  folded_by_tab  | "\tmore"
  blank          | ""
  words          | "stray words"
  parameter      | "spf=fail"
  nameless       | ": value"
  name_with_gap  | "two words: value"
  non_ascii_name | "é: value"
  envelope       | "From someone"
}

fn Line.is_folded(self) -> Bool { self is :folded | :folded_by_tab }

test "a report is parsed just if each line is a field, is folded or is blank after the last" (
  lines: List<Line>,
  has_crlf: Bool,
) {
  text = lines.map(line => "\n{line.text}").join("") + "\n".repeat(each(0..3))
  ending = if has_crlf { "\r\n" } else { "\n" }
  mail = with_fields("Source-IP: 192.0.2.1{text}").replace("\n", ending)

  fields = lines[..(lines.find_last_where(line => line is not :blank) else -1) + 1]
  if fields.all(
    line => line is :field | :spaced_field | :content_field | :open_field or line.is_folded()
  ) {
    folds = fields.find_where(line => not line.is_folded()) else fields.size
    expect parse(mail).source_ip == "192.0.2.1" + fields[..folds].map(line => line.text).join("")
  } else {
    expect parse(mail) fails NotAReport {
      reason: "the feedback report has a blank or stray line among its fields",
    }
  }
}

test "whatever byte begins a line or is in its name, the line is never part of the field before it" {
  (start, end) = each(("", ""), ("", "a"), ("a", ""), ("a", "a"))
  line = concat([start, [u8(each(0..256))], end, ": value\n"])
  if line[0] is ' ' | '\t' { return }
  (before, after) = with_line("LINE", 1, "\n").cut_text("LINE")
  report = parse(concat([before, line, after else ""])) catch NotAReport(_) { return }
  expect report.source_ip == "192.0.2.1"
}

expect parse(sample.replace("Feedback-Type", "\u{feff}Feedback-Type")) == parse(sample)
expect parse(sample.replace("Feedback-Type", "From someone\nFeedback-Type")) fails NotAReport { .. }
