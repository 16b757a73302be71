import ./fixtures { state_with }

test "a backlog's size goes by each waiting complaint, and the length of its source's name" {
  expect backlog_bytes(state_with([])) == 0

  var saved = state_with(["ab", "abcd", "ab", "shelved"])
  saved.shelve(4)
  expect backlog_bytes(saved) == 2 * 51 + 54
}
