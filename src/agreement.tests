import ./readings { no_readings }

const truth: Readings = [116.0, 116.1, 116.2, 116.3]

// Controller 0's entry for controller 3, given what 3 told each of the other three.
fn entry_for_liar(told: [Temperature?; 3]) -> Temperature? {
  heard_by = per_controller(id => {
    var heard = truth
    heard[3] = if id < 3 { told[id] } else { 999.0 }
    heard
  })

  common_list(0, heard_by[0], heard_by)[3]
}

test "with no lies, the list is the readings" {
  expect common_list(each(0..4), truth, [truth; 4]) == truth
}

test "a false or missing relay is outvoted" {
  var relays = [truth; 4]
  relays[3] = each(no_readings, [20.0, 20.0, 20.0, 20.0])
  expect common_list(each(0..3), truth, relays) == truth
}

test "a liar's entry is what it told two peers, or else empty" {
  expect entry_for_liar([20.0, 130.0, 130.0]) == 130.0
  expect entry_for_liar([20.0, 130.0, 20.0]) == 20.0
  expect entry_for_liar([none, 130.0, 130.0]) == 130.0
  expect entry_for_liar([130.0, none, none]) is none
  expect entry_for_liar([20.0, 130.0, 999.0]) is none
}
