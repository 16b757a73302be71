expect Request.parse("submit Abuse@Example.NET 12") == :submit("abuse@example.net", 12)
expect Request.parse("submit a 16777216") == :submit("a", 16 << 20)

expect Request.parse(each("", "submit a", "submit a -1", "submit a 16777217", "submit a/b 1"))
  is none

test "a request reads back, with its source in lower case" (request: Request) {
  line = request.line().trim_suffix("\n")
  expect Request.parse(line)?.line() == "{line.lower_ascii()}\n"
}
