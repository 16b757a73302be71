expect Request.parse("submit Abuse@Example.NET 12") == :submit("abuse@example.net", 12)
expect Request.parse("submit a 16777216") == :submit("a", 16 << 20)

expect Request.parse(each("", "submit a", "submit a -1", "submit a 16777217", "submit a/b 1"))
  is none

test "a request reads back, with its source in lower case" (request: Request) {
  line = request.line().trim_suffix("\n")
  expect Request.parse(line)?.line() == "{line.lower_ascii()}\n"
}

expect Request.parse("shelve A 2 4 all") == :shelve("a", Range { from: 2, to: 4 }, :all)
expect Request.parse("shelve a 0 9 aside") == :shelve("a", Range { from: 0, to: 9 }, :aside)
expect Request.parse(each("shelve a 1 2", "shelve a 1 2 waiting", "shelve a 1 x all")) is none
expect Request.parse("unshelve a 2 4") == :unshelve("a", Range { from: 2, to: 4 })

expect Request.parse("relabel 2 B.Example") == :relabel(2, "b.example")
expect Request.parse(each("relabel 2", "relabel b.example 2", "relabel 2 a/b")) is none
