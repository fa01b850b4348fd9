const sent: [Int?; 4] = [10, 11, 12, 13]

fn interference() -> Interference<Int> {
  Interference {
    outgoing: [:delivered, :lost, :replaced(99), :lost],
    is_incoming_lost: [true, false, true, false],
  }
}

test "the faulty controller's message may differ for each peer" {
  expect deliver(sent, 0, 3, interference()) == [none, 11, 12, 13]
  expect deliver(sent, 1, 3, interference()) == [10, none, 12, none]
  expect deliver(sent, 2, 3, interference()) == [10, 11, none, 99]
}

test "messages to the faulty controller may be lost" {
  expect deliver(sent, 3, 3, interference()) == [none, 11, none, none]
}

test "with no faulty controller, everything arrives" {
  expect deliver(sent, 1, none, interference()) == [10, none, 12, 13]
}

test "where nothing is sent, only a replacement arrives" {
  unsent: [Int?; 4] = [10, 11, 12, none]
  expect deliver(unsent, 0, 3, interference()) == [none, 11, 12, none]
  expect deliver(unsent, 2, 3, interference()) == [10, 11, none, 99]
}
