import ./cluster { Cluster }
import ./samples { replaced_relay, replaced_report, tuna }

const sensed: Readings = [100.0, 100.1, 100.2, 100.3]

// Every entry that the honest controllers agree on for controller 3, over many rounds.
fn agreed_entries(fault: Fault) -> Set<Temperature?> {
  var rng = random.new(1), cluster = Cluster(tuna, 3), entries = Set<Temperature?>()
  for round in 1..=200 {
    now = Situation { round, sensed, sensed_before: if round > 1 { sensed } else { none } }
    _ = cluster.run_round(sensed, fault.attack(3, now, edit rng))
    expect cluster.spokesman().list[..3] == [100.0, 100.1, 100.2]
    entries.add(cluster.spokesman().list[3])
  }

  entries
}

fn set(entries: [Temperature?]) -> Set<Temperature?> { Set.of(entries) }

test "a silent, late or babbling controller gets an empty entry" {
  expect agreed_entries(each(:silent, :late, :babbling)) == set([none])
}

test "a lossy controller's entry is true or empty" {
  expect agreed_entries(:lossy) == set([100.3, none])
}

test "a lie that's told to everyone gets into the list" {
  expect agreed_entries(:hot) == set([130.3])
  expect agreed_entries(:cold) == set([70.3])
}

test "a two-faced controller sometimes wins a majority, and sometimes splits its peers" {
  expect agreed_entries(:two_faced) == set([70.3, 100.3, 130.3, none])
}

test "a late controller's report is that of the round before" {
  var rng = random.new(1)
  now = Situation { round: 8, sensed, sensed_before: [90.0; 4] }
  expect Fault.late.attack(3, now, edit rng).reports.outgoing[0] == replaced_report(7, 90.0)
}

const round_8 = Situation { round: 8, sensed, sensed_before: [90.0, 90.1, 90.2, 90.3] }

// Many attacks by controller 3 in the same situation.
fn attacks(fault: Fault) -> List<Attack> {
  var rng = random.new(1)
  List.filled_by(900, _ => fault.attack(3, round_8, edit rng))
}

// The attack that tells every peer the same, and loses nothing on the way in.
fn telling_all(report: Fate<Report>, relay: Fate<Relay>, vote: Fate<Valves>) -> Attack {
  Attack {
    reports: Interference { outgoing: [report; 4] },
    relays: Interference { outgoing: [relay; 4] },
    vote,
  }
}

// A third of 900 is 300, with a standard deviation of 14. A quarter or a half would be far outside.
fn is_about_a_third(happened: [Bool]) -> Bool { 255 <= happened.count(did => did) <= 345 }

test "a silent, late, hot or cold controller always does just the same" {
  for (fault, expected) in [
    (Fault.silent, telling_all(:lost, :lost, :lost)),
    (
      Fault.late,
      telling_all(replaced_report(7, 90.3), replaced_relay(7, [90.0, 90.1, 90.2, 90.3]), :lost),
    ),
    (
      Fault.hot,
      telling_all(
        replaced_report(8, 130.3),
        replaced_relay(8, [130.0, 130.1, 130.2, 130.3]),
        :replaced(:water),
      ),
    ),
    (
      Fault.cold,
      telling_all(
        replaced_report(8, 70.3),
        replaced_relay(8, [70.0, 70.1, 70.2, 70.3]),
        :replaced(:steam),
      ),
    ),
  ] {
    expect attacks(fault).all(attack => attack == expected)
  }
}

test "a late controller has nothing to send in the first round" {
  var rng = random.new(1)
  expect Fault.late.attack(3, Situation { round: 1, sensed, sensed_before: none }, edit rng)
    == telling_all(:lost, :lost, :lost)
}

test "a lossy controller loses a third of its messages on each link, in both directions" {
  drawn = attacks(:lossy)
  for peer in 0..3 {
    expect is_about_a_third(drawn.map(attack => attack.reports.outgoing[peer] == :lost))
    expect is_about_a_third(drawn.map(attack => attack.relays.outgoing[peer] == :lost))
    expect is_about_a_third(drawn.map(attack => attack.reports.is_incoming_lost[peer]))
    expect is_about_a_third(drawn.map(attack => attack.relays.is_incoming_lost[peer]))
  }

  expect is_about_a_third(drawn.map(attack => attack.vote == :lost))
}

test "a lossy controller never lies" {
  for attack in attacks(:lossy) {
    expect attack.reports.outgoing.all(fate => fate is :delivered | :lost)
    expect attack.relays.outgoing.all(fate => fate is :delivered | :lost)
    expect attack.vote is :delivered | :lost
  }
}

test "a two-faced controller tells each peer a hot, cold or true story" {
  stories = [
    (replaced_report(8, 130.3), replaced_relay(8, [130.0, 130.1, 130.2, 130.3])),
    (replaced_report(8, 70.3), replaced_relay(8, [70.0, 70.1, 70.2, 70.3])),
    (replaced_report(8, 100.3), replaced_relay(8, [100.0, 100.1, 100.2, 100.3])),
  ]
  var choices = Set<List<Int?>>()
  for attack in attacks(:two_faced) {
    told = [0, 1, 2].map(peer => (attack.reports.outgoing[peer], attack.relays.outgoing[peer]))
    choices.add(told.map(story => stories.find(story)))
  }

  expect choices.size == 3 * 3 * 3 and choices.all(choice => not choice.has(none))
}

test "a babbling controller sends random numbers in the right round, and loses some" {
  drawn = attacks(:babbling)
  peer = each(0..3)
  expect is_about_a_third(drawn.map(attack => attack.reports.outgoing[peer] == :lost))
  expect is_about_a_third(drawn.map(attack => attack.relays.outgoing[peer] == :lost))

  var reported = Set<Temperature>(), relayed = Set<Temperature?>()
  for attack in drawn {
    if attack.reports.outgoing[peer] is :replaced(Report { round: 8, reading }) {
      reported.add(reading)
    }

    if attack.relays.outgoing[peer] is :replaced(Relay { round: 8, heard }) {
      relayed.extend(heard)
    }
  }

  expect reported.size > 500 and relayed.size > 1500
}

test "a two-faced or babbling controller votes at random, and hears everything" {
  drawn = attacks(each(:two_faced, :babbling))
  for valves in Valves.all {
    expect is_about_a_third(drawn.map(attack => attack.vote == :replaced(valves)))
  }

  expect drawn.all(attack => not attack.reports.is_incoming_lost.has(true))
  expect drawn.all(attack => not attack.relays.is_incoming_lost.has(true))
}

const gap: Readings = [100.0, 100.1, 100.2, none]

test "with no reading, no fault sends a report" (fault: Fault, seed: Int) {
  var rng = random.new(seed)
  attack = fault.attack(3, Situation { ..round_8, sensed: gap }, edit rng)
  expect attack.reports.outgoing == [:lost; 4]
}

test "with no reading, a liar still relays" {
  var rng = random.new(1)
  expect Fault.hot.attack(3, Situation { ..round_8, sensed: gap }, edit rng)
    == telling_all(:lost, replaced_relay(8, [130.0, 130.1, 130.2, none]), :replaced(:water))
}

test "a late controller has no report to deliver in the round after an empty reading" {
  var rng = random.new(1)
  expect Fault.late.attack(3, Situation { ..round_8, sensed_before: gap }, edit rng)
    == telling_all(:lost, replaced_relay(7, gap), :lost)
}
