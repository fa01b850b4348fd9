import ./readings { letters, per_controller }

// Each word is a round, and names the witnesses that had no report in it.
fn locked_out_in(limit: Rounds, rounds: Str) -> Int? {
  var count = QuietCount()
  for at, word in rounds.words().list() {
    count = count.after(at + 1, per_controller(id => word.contains(letters[id])), limit)
  }

  count.locked_out_in
}

test "a source is locked out in the round that completes the count, and stays out" {
  expect locked_out_in(1, "- ACD") == 2
  expect locked_out_in(3, "ACD ACD") is none
  expect locked_out_in(3, "ACD ACD ACD") == 3
  expect locked_out_in(3, "ACD ACD ACD ACD - ACD ACD ACD") == 3
  expect locked_out_in(Int.max_value(), "ACD ACD ACD") is none
}

test "a round is quiet if any two witnesses had no report" {
  expect locked_out_in(3, "ACD AC ACD") == 3
  expect locked_out_in(3, "AC CD AD AC CD AD") == 3
  expect locked_out_in(2, "A AC AC") == 3
}

test "any other round starts the count again" {
  other = each("-", "A", "C", "D")
  expect locked_out_in(3, "ACD ACD {other} ACD ACD") is none
  expect locked_out_in(3, "ACD ACD {other} ACD ACD ACD") == 6
}

test "reports that are lost to one witness at a time lock nobody out" {
  limit: Rounds = each(1, 2)
  expect locked_out_in(limit, "A A A A A") is none
  expect locked_out_in(limit, "A A - - D D") is none
}
