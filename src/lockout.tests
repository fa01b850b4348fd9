import ./readings { letters }

// Each word is a round, and names the witnesses that had no report in it.
fn locked_out_in(limit: Rounds, rounds: Str) -> Int? {
  var silence = Silence()
  for at, word in rounds.words().list() {
    silence = silence.after(at + 1, per_controller(id => word.contains(letters[id])), limit)
  }

  silence.locked_out_in
}

test "a source is locked out in the round that completes the count, and stays out" {
  expect locked_out_in(1, "- ACD") == 2
  expect locked_out_in(3, "ACD ACD") is none
  expect locked_out_in(3, "ACD ACD ACD") == 3
  expect locked_out_in(3, "ACD ACD ACD ACD - ACD ACD ACD") == 3
  expect locked_out_in(Int.max_value(), "ACD ACD ACD") is none
}

test "a report starts its receiver's count again, and no other" {
  expect locked_out_in(3, "ACD ACD - ACD ACD") is none
  expect locked_out_in(3, "ACD ACD - ACD ACD ACD") == 6
  expect locked_out_in(3, "ACD AC ACD") == 3

  // Two witnesses miss every report, but none of them misses three in a row.
  expect locked_out_in(3, "AC CD AD AC CD AD") is none
}

test "one witness's count locks nobody out, until a second is complete" {
  expect locked_out_in(2, "A A A A A") is none
  expect locked_out_in(2, "A AC AC") == 3
  expect locked_out_in(2, "A A - - D D") == 6
}
