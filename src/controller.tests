import ./samples { tuna }

const truth: Readings = [116.0, 116.1, 116.2, 116.3]

fn report_in(round: Int, reading: Temperature) -> Report? { Report { round, reading } }
fn relay_in(round: Int) -> Relay? { Relay { round, heard: truth } }

test "a controller reports, relays and decides" {
  var controller = Controller(0, tuna)
  expect controller.report(116.0) == Report { round: 1, reading: 116.0 }
  reports = [none, report_in(1, 116.1), report_in(1, 116.2), report_in(1, 116.3)]
  expect controller.relay(reports) == Relay { round: 1, heard: truth }
  expect controller.decide([none, relay_in(1), relay_in(1), relay_in(1)]) == :steam
  expect controller.list == truth and controller.cook.stage == :holding
}

test "a report from another round is ignored, and so is one in the controller's own place" {
  var controller = Controller(0, tuna)
  _ = controller.report(116.0)
  reports = [report_in(1, 20.0), report_in(0, 116.1), report_in(2, 116.2), report_in(1, 116.3)]
  expect controller.relay(reports).heard == [116.0, none, none, 116.3]
}

test "nothing that was heard carries over to the next round" {
  var controller = Controller(0, tuna)
  _ = controller.report(116.0)
  _ = controller.relay([report_in(1, 116.1); 4])
  _ = controller.decide([relay_in(1); 4])
  _ = controller.report(117.0)
  expect controller.relay([none; 4]).heard == [117.0, none, none, none]
}

test "a controller with no current relays flags the batch and shuts the valves" {
  var controller = Controller(0, tuna)
  _ = controller.report(116.0)
  _ = controller.relay([none, report_in(1, 116.1), report_in(1, 116.2), report_in(1, 116.3)])
  expect controller.decide([each(none, relay_in(0), relay_in(2)); 4]) == :shut
  expect controller.list == [116.0, none, none, none]
  expect controller.cook.verdict == :flagged(:too_few_readings)
}
