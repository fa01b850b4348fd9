import ./cluster { Cluster }
import ./samples { tuna }

const sensed: [Temperature; 4] = [100.0, 100.1, 100.2, 100.3]

// Every entry that the honest controllers agree on for controller 3, over many rounds.
fn agreed_entries(fault: Fault) -> Set<Temperature?> {
  var rng = random.new(1), cluster = Cluster(tuna, 3), entries = Set<Temperature?>()
  for round in 1..=200 {
    now = Situation { round, sensed, sensed_before: if round > 1 { sensed } else { none } }
    _ = cluster.run_round(sensed, fault.attack(3, now, edit rng))
    expect cluster.witness().list[..3] == [100.0, 100.1, 100.2]
    entries.add(cluster.witness().list[3])
  }

  entries
}

fn set(entries: [Temperature?]) -> Set<Temperature?> { Set.of(entries) }

test "a silent, late or babbling controller gets an empty entry" {
  expect agreed_entries(each(:silent, :late, :babbling)) == set([none])
}

test "a lossy controller's entry is true or empty" {
  expect agreed_entries(:lossy) == set([100.3, none])
}

test "a lie that's told to everyone gets into the list" {
  expect agreed_entries(:hot) == set([130.3])
  expect agreed_entries(:cold) == set([70.3])
}

test "a two-faced controller sometimes wins a majority, and sometimes splits its peers" {
  expect agreed_entries(:two_faced) == set([70.3, 100.3, 130.3, none])
}

test "a late controller's report is that of the round before" {
  var rng = random.new(1)
  now = Situation { round: 8, sensed, sensed_before: [90.0; 4] }
  expect Fault.late.attack(3, now, edit rng).reports.outgoing[0]
    == :replaced(Report { round: 7, reading: 90.0 })
}
