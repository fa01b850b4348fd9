import ./samples { replaced_relay, replaced_report, tuna }

const sensed: Readings = [115.9, 116.0, 116.1, 116.2]

fn honest(cluster: Cluster) -> List<Controller> {
  cluster.controllers.filter(controller => cluster.faulty != controller.id)
}

test "with no fault, all four lists are the readings" {
  var cluster = Cluster(tuna, none)
  expect cluster.run_round(sensed, Attack {}) == :steam
  expect cluster.controllers.all(controller => controller.list == [115.9, 116.0, 116.1, 116.2])
}

test "every way of telling each peer hot, cold or nothing leaves the lists identical" {
  faulty: Id = each(0..4)
  lies: [Temperature?; 3] = [20.0, 130.0, none]
  for choice in 0..3.pow(8) {
    told = per_controller(peer => lies[choice / 3.pow(peer) % 3])
    relayed = per_controller(peer => lies[choice / 3.pow(4 + peer) % 3])
    attack = Attack {
      reports: Interference { outgoing: per_controller(peer => replaced_report(1, told[peer])) },
      relays: Interference {
        outgoing: per_controller(peer => replaced_relay(1, [relayed[peer]; 4])),
      },
    }

    var cluster = Cluster(tuna, faulty)
    _ = cluster.run_round(sensed, attack)
    for controller in honest(cluster) {
      expect controller.list == cluster.spokesman().list
      expect controller.list[controller.id] == sensed[controller.id]
    }
  }
}

test "the faulty controller's entry needs two honest controllers to have heard the same" {
  cases: [([Temperature?; 3], Temperature?); 6] = [
    ([130.0, 130.0, 130.0], 130.0),
    ([20.0, 130.0, 130.0], 130.0),
    ([130.0, none, 130.0], 130.0),
    ([130.0, none, none], none),
    ([130.0, 20.0, none], none),
    ([130.0, 20.0, 999.0], none),
  ]
  for (told, entry) in cases {
    // It also vouches for itself in its relays, which mustn't count.
    attack = Attack {
      reports: Interference {
        outgoing: per_controller(peer => replaced_report(1, told[peer % 3])),
      },
      relays: Interference { outgoing: [replaced_relay(1, [130.0; 4]); 4] },
    }

    var cluster = Cluster(tuna, 3)
    _ = cluster.run_round(sensed, attack)
    expect honest(cluster).all(controller => controller.list[3] == entry)
  }
}

test "a controller with no reading sends no report, and still relays" {
  gap: Readings = [115.9, none, 116.1, 116.2]
  var cluster = Cluster(tuna, 1)
  _ = cluster.run_round(sensed, Attack {})
  expect cluster.run_round(gap, Attack {}) == :steam
  for controller in honest(cluster) {
    expect controller.heard == gap and controller.relays[1] == gap and controller.list == gap
  }
}

test "a liar and one warm sensor earn no hold time" {
  var cluster = Cluster(tuna, 3)
  _ = cluster.run_round([116.0; 4], Attack {})
  _ = cluster.run_round([115.9, 115.9, 130.0, 999.0], Attack {})
  expect cluster.spokesman().cook.stage == :holding and cluster.spokesman().cook.held == 0
  _ = cluster.run_round([115.9, 116.0, 116.0, 999.0], Attack {})
  expect cluster.spokesman().cook.held == 1
}

test "the faulty controller's vote can't work the valves" {
  attack = Attack { vote: each(:lost, :replaced(:water), :replaced(:steam), :replaced(:shut)) }
  var cluster = Cluster(tuna, each(0..4))
  expect cluster.run_round([20.0; 4], attack) == :steam
  expect cluster.run_round([125.0; 4], attack) == :shut
}

test "the honest controllers all end the log's last round with a flag and the valves shut" {
  var cluster = Cluster(tuna, each(0..4))
  expect cluster.run_round([20.0; 4], Attack { vote: :replaced(:steam) }, is_last: true) == :shut
  expect honest(cluster).all(controller => controller.cook.verdict == :flagged(:log_ended))
}

test "a valve opens on three votes, and not on two" {
  open: Valves = each(:steam, :water)
  other: Valves? = each(none, :shut, if open == :steam { :water } else { :steam })
  expect tally([open, open, open, open]) == open
  expect tally([open, other, open, open]) == open
  expect tally([open, other, none, open]) == :shut
  expect tally([open, other, other, open]) == :shut
}

test "the honest controllers stay in step under any attack" (
  recipe: Recipe,
  faulty: Id?,
  rounds: List<([Temperature; 4], Bool, Attack)>,
) {
  var cluster = Cluster(recipe, faulty, each(none, 1, 2))
  for (degrees, has_gap, attack) in rounds {
    readings = per_controller(id => if has_gap and faulty == id { none } else { some(degrees[id]) })
    _ = cluster.run_round(readings, attack)
    for controller in honest(cluster) {
      expect controller.list == cluster.spokesman().list
        and controller.cook == cluster.spokesman().cook
    }
  }
}

test "every way of going quiet for three rounds has the same lockout in every honest controller" {
  liar: Id = each(0..4)
  limit: Rounds = each(1..=3)
  peers = [0, 1, 2, 3].filter(id => id != liar)
  for choice in 0..2.pow(9) {
    var cluster = Cluster(tuna, liar, limit), history = "", expected: Int? = none
    for round in 1..=4 {
      var attack = Attack {}
      for at, peer in peers {
        if choice / 2.pow(3 * (round - 1) + at) % 2 == 1 { attack.reports.outgoing[peer] = :lost }
      }

      _ = cluster.run_round(sensed, attack)
      is_quiet = attack.reports.outgoing.count(fate => fate == :lost) >= 2
      history.add(if is_quiet { "-" } else { "+" })
      var list = sensed
      if expected is not none or is_quiet { list[liar] = none }
      if expected is none and history.ends_with("-".repeat(limit)) { expected = round }
      expect cluster.locked_out_in() == expected
      expect honest(cluster).all(controller => controller.list == list)
    }
  }
}

test "a liar can't get anyone locked out by relaying that it heard nothing" {
  relay: Fate<Relay> = each(:lost, replaced_relay(1, no_readings))
  attack = Attack { relays: Interference { outgoing: [relay; 4] } }
  var cluster = Cluster(tuna, each(0..4), 1)
  for _ in 0..3 {
    _ = cluster.run_round(sensed, attack)
    expect honest(cluster).all(controller => controller.list == sensed)
  }
}

test "a locked-out controller's reports and relays still arrive" {
  var cluster = Cluster(tuna, 3, 1)
  _ = cluster.run_round([115.9, 116.0, 116.1, none], Attack {})
  expect cluster.run_round(sensed, Attack {}) == :steam and cluster.locked_out_in() == 1
  for controller in honest(cluster) {
    expect controller.heard == sensed and controller.relays[3] == sensed
    expect controller.list == [115.9, 116.0, 116.1, none]
  }
}
