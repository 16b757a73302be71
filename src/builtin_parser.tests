fn with_user_agent(size: Size) -> Text { arf.sample.replace("contain/1", "x".repeat(size)) }

// An answer that's too long would count as a failure, and so toward isolating its source.
test "a report that wouldn't fit in an answer is rejected" {
  empty_line = answer(with_user_agent(1)).line(Int.max_value()).size - 1
  expect answer(with_user_agent((1 << 20) - empty_line + 1)) == :rejected("the report is too long")
  expect answer(with_user_agent((1 << 20) - empty_line - 64)) is :parsed(_)
}
