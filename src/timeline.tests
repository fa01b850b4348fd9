type Near = Int where 1 <= it <= 20

test "each round has the value of the last range that covered it" (ranges: List<(Near, Near)>) {
  var timeline = Timeline<Int>.new(), model: [Int?; 22] = [none; 22]
  for value, (a, b) in ranges {
    timeline.set(min(a, b), max(a, b), value)
    for round in min(a, b)..=max(a, b) { model[round] = value }
    for round, expected in model { expect timeline.at(round) == expected }
  }
}

test "a range can reach the last round that there is" {
  var timeline = Timeline<Int>.new()
  end = Int.max_value()
  timeline.set(2, end, 7)
  timeline.set(end - 1, end - 1, 8)
  expect [1, 2, end - 2, end - 1, end].map(round => timeline.at(round)) == [none, 7, 7, 8, 7]
}
