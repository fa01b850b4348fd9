import ./logbook
import ./readings { per_controller }
import ./samples { tuna }

const healthy = Setup { recipe: tuna, culprit: none, source: :cooker(Conditions { noise: 0.0 }) }

fn toy(noise: Noise, outages: List<Outage> = []) -> Source {
  :cooker(Conditions { noise, outages })
}

fn ending(setup: Setup, seed: Int = 1) -> (Verdict, Int, Int) {
  var rng = random.new(seed)
  outcome = run_unwatched(setup, edit rng)
  (outcome.verdict, outcome.round, outcome.held)
}

fn actual(round: Round) -> Temperature {
  round.actual else panic("the toy cooker has a temperature")
}

// From 20 degrees, 135 - 115 * 0.9^n first reaches 116 at n = 18, which round 19 reads. The hold
// takes rounds 20 to 74, and 15 + 103 * 0.93^n first falls to 40 at n = 20.
test "a healthy cycle passes" { expect ending(healthy) == (:passed, 94, 55) }

test "with exact sensors, no fault changes a cycle at all" {
  culprit = Culprit { id: each(0..4), conduct: :broken(each(Fault.all)) }
  expect ending(Setup { ..healthy, culprit }) == ending(healthy)
}

test "with ordinary noise, no fault spoils a good batch" (culprit: Culprit, seed: Int) {
  expect ending(Setup { ..healthy, culprit, source: toy(0.5) }, seed).0 == :passed
}

test "a short outage delays the batch" {
  (verdict, round, held) =
    ending(Setup { ..healthy, source: toy(0.0, [Outage { first: 30, last: 37 }]) })
  expect verdict == :passed and round > 94 and held == 55
}

test "no fault hides a long outage" (culprit: Culprit?, seed: Int) {
  setup = Setup { ..healthy, culprit, source: toy(0.5, [Outage { first: 30, last: 50 }]) }
  expect ending(setup, seed).0 == :flagged(:held_too_little)
}

test "a recipe that's beyond the cooker is flagged at its limit" {
  expect ending(Setup { ..healthy, recipe: Recipe { ..tuna, heat_to: 140.0 } })
    == (:flagged(:heated_too_slowly), 30, 0)
  expect ending(Setup { ..healthy, recipe: Recipe { ..tuna, cool_to: 10.0 } })
    == (:flagged(:cooled_too_slowly), 104, 55)
}

test "noisy sensors can pass a recipe that's just beyond the cooker" {
  recipe = Recipe {
    heat_to: 135.2,
    heat_limit: 300,
    hold_for: 2,
    hold_limit: 300,
    cool_to: 14.8,
    cool_limit: 300,
  }

  expect ending(Setup { ..healthy, recipe, source: toy(0.5) }).0 == :passed
  expect ending(Setup { ..healthy, recipe, source: toy(0.1) }).0 == :flagged(:heated_too_slowly)
}

test "an outage includes its first and last rounds" {
  outages = [Outage { first: 6, last: 6 }, Outage { first: 2, last: 3 }]
  expect [1, 2, 3, 4, 5, 6, 7].filter(round => is_boiler_up(outages, round)) == [1, 4, 5, 7]
}

test "hold time is earned only while the cooker is really hot, to within the noise" (
  culprit: Culprit?,
  noise: Noise,
  seed: Int,
) {
  setup = Setup { ..healthy, culprit, source: toy(noise, [Outage { first: 30, last: 37 }]) }
  var rng = random.new(seed), held = 0
  _ = run(setup, edit rng, round => {
    if round.cluster.witness().cook.held > held { expect actual(round) + noise >= 116.0 }
    held = round.cluster.witness().cook.held
  })
}

fn watched(setup: Setup, seed: Int) -> List<Round> {
  var rng = random.new(seed), rounds = List<Round>()
  _ = run(setup, edit rng, round => rounds.push(round))
  rounds
}

fn sensor_errors(round: Round) -> List<Temperature> {
  round.sensed.map(reading => (reading else panic("a sensor always reads")) - actual(round))
}

test "each round's sensor errors are the same for every fault" (culprit: Culprit, seed: Int) {
  plain = watched(Setup { ..healthy, source: toy(0.5) }, seed)
  faulty = watched(Setup { ..healthy, culprit, source: toy(0.5) }, seed)

  // A fault may move the median, and so the cooker and the last round, but no cycle is this short.
  for at in 0..80 { expect sensor_errors(faulty[at]) == sensor_errors(plain[at]) }
}

test "each round is shown once and in order, and the last has the verdict" (
  culprit: Culprit?,
  noise: Noise,
  seed: Int,
) {
  setup = Setup { ..healthy, culprit, source: toy(noise) }
  rounds = watched(setup, seed)
  (verdict, last_round, _) = ending(setup, seed)
  expect rounds.size == last_round
  for at, round in rounds {
    expect round.number == at + 1
    expect round.cluster.witness().cook.verdict == if at + 1 == last_round { verdict } else { none }
  }

  expect rounds.last()?.valves == :shut
}

test "the faulty controller exaggerates its own sensor's reading" {
  id: Id = each(0..4)
  for round in watched(
    Setup { ..healthy, culprit: Culprit { id, conduct: :broken(:hot) }, source: toy(0.5) },
    1,
  ) {
    expect round.cluster.witness().list[id] == actual(round) + sensor_errors(round)[id] + 30.0
  }
}

test "a seed changes the fault's choices, and not just the noise" {
  setup = Setup { ..healthy, culprit: Culprit { id: 3, conduct: :broken(:two_faced) } }
  expect watched(setup, 1).map(round => round.cluster.witness().list)
    != watched(setup, 2).map(round => round.cluster.witness().list)
}

// Its peers ignore these messages, so nothing that's printed would show a mistake in them.
test "a late controller is given the readings of the round before" {
  var rng = random.new(1), cycle = Cycle(Setup { ..healthy, source: toy(0.5) }, edit rng)
  expect cycle.sensed_before is none
  for _ in 0..3 {
    round = cycle.run_round()
    expect cycle.sensed_before == round.sensed
  }
}

const short = Recipe { ..tuna, heat_limit: 3, hold_for: 2, hold_limit: 4, cool_limit: 3 }

fn replay(rounds: [Readings], culprit: Culprit?) -> Setup {
  var text = "round,A,B,C,D"
  for at, sensed in rounds {
    cells = sensed.map(entry => if entry is some(degrees) { "{degrees}" } else { "" })
    text.add("\n{at + 1},{cells.join(",")}")
  }

  Setup { recipe: short, culprit, source: :log(Frozen.of(logbook.parse(text, culprit?.id))) }
}

test "a replay stops at its verdict, or else at the end of its log" {
  rounds: [Readings; 5] = [[116.0; 4], [116.0; 4], [116.0; 4], [40.0; 4], [116.0; 4]]
  expect ending(replay(rounds[..1], none)) == (:flagged(:log_ended), 1, 0)
  expect ending(replay(rounds[..2], none)) == (:flagged(:log_ended), 2, 1)
  expect ending(replay(rounds[..3], none)) == (:flagged(:log_ended), 3, 2)
  expect ending(replay(rounds[..4], none)) == (:passed, 4, 2)
  expect ending(replay(rounds, none)) == (:passed, 4, 2)
}

// A reading on one side or the other of the recipe's two temperatures.
table Borderline | degrees: Temperature {
  cool           | 40.0
  warm           | 40.1
  almost_hot     | 115.9
  hot            | 116.0
  very_hot       | 116.1
}

test "a replay's lists have each round's honest readings, whatever the fault" (
  culprit: Culprit,
  first: [Borderline; 4],
  rest: List<([Borderline; 4], Bool)>,
  seed: Int,
) {
  logged = ([(first, false)] + rest).map(((row, has_gap)) => {
    per_controller(id => if has_gap and id == culprit.id { none } else { some(row[id].degrees) })
  })

  rounds = watched(replay(logged, culprit), seed)
  expect rounds.size <= logged.size and rounds.last()?.valves == :shut
  for at, round in rounds {
    list = round.cluster.witness().list
    expect round.actual is none
    for id in 0..4 {
      is_true = id != culprit.id or culprit.conduct is :as_logged or logged[at][id] is none
      if is_true { expect list[id] == logged[at][id] }
    }
  }
}
