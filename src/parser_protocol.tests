expect question(7, "mail").0 == "7 4\nmail"
expect parse_question("7 4") == (7, 4)
expect parse_question(each("", "7", "7 -1", "x 4")) is none

expect Answer.parse(`7 parsed {"a": 1}`, 7) == :parsed(`{"a": 1}`)
expect Answer.parse("7 rejected not a report", 7) == :rejected("not a report")

expect Answer.parse(each("", "7 parsed", "7 parsed \{", "77 parsed 1", "8 parsed 1", "7 ok"), 7)
  is none

test "a question's two parts are its line and all of its mail" {
  mail = List.filled_by(each(0, 1, 65_536, 65_537, 140_000), at => u8(at % 251))
  (start, rest) = question(7, mail)
  expect concat([start, rest]) == concat(["7 {mail.size}\n", mail])
}
