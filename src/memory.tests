import ./fixtures { no_quota, start, state_with }

test "a backlog's size goes by each waiting complaint, and the length of its source's name" {
  expect backlog_bytes(state_with([])) == 0

  var saved = state_with(["ab", "abcd", "ab", "shelved"])
  saved.shelve(4)
  expect backlog_bytes(saved) == 2 * 51 + 54
}

test "a shelve only waits for memory if it puts away nearly all of the waiting complaints" {
  expect policy_to_keep_shelving(state_with([]), "a", :all).when_tight == :refuse
  var saved = state_with(List.filled(18, "a"))
  _ = saved.accept("ab", [], no_quota, start)
  expect policy_to_keep_shelving(saved, "a", :all).when_tight == :wait and patience == 5s
  expect policy_to_keep_shelving(saved, "a", :aside).when_tight == :refuse
  expect policy_to_keep_shelving(saved, "ab", :all).when_tight == :refuse

  _ = saved.accept("ab", [], no_quota, start)
  expect policy_to_keep_shelving(saved, "a", :all).when_tight == :refuse
}
