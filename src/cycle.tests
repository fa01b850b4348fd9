import ./cooker { Noise }
import ./logbook
import ./outage { Outage }
import ./readings { letters, per_controller }
import ./rounds { Rounds }
import ./samples { Tenths, quick, steam_out, tuna }
import ./setup { Conditions, Conduct }

const healthy = Setup { recipe: tuna, culprit: none, source: toy(0.0) }

fn toy(noise: Noise, outages: List<Outage> = []) -> Source {
  :cooker(Conditions { noise, outages })
}

type Early = Int where 1 <= it <= 8
type DrawnLie = says(Tenths) | adds(Tenths) | lost

// A line that's valid for any liar. A source that's the liar means its report, and a peer that's
// the liar means all.
data DrawnLine { first: Early, last: Int, source: Id, peer: Id, lie: DrawnLie } where first <= last

// A Culprit can't be generated, since only the parser makes a Script.
type DrawnConduct = as_logged | broken(Fault) | scripted(List<DrawnLine>)
data Drawn { id: Id, conduct: DrawnConduct }

fn DrawnLine.text(self, liar: Id) -> Text {
  topic = if @source == liar { "report" } else { "relay {letters[@source]}" }
  peer = if @peer == liar { "all" } else { letters[@peer] }
  lie = match @lie {
    :says(tenths) => "says {Temperature.units(tenths)}"
    :adds(tenths) => "adds {Temperature.units(tenths)}"
    :lost => "lost"
  }

  "{@first}-{@last} {topic} to {peer} {lie}"
}

fn Drawn.culprit(self) -> Culprit {
  conduct: Conduct = match @conduct {
    :as_logged => :as_logged
    :broken(fault) => :broken(fault)
    :scripted(lines) => {
      :scripted(Frozen.of(script.parse(lines.map(line => line.text(@id)).join("\n"), @id)))
    }
  }

  Culprit { id: @id, conduct }
}

fn ending(setup: Setup, seed: Int = 1) -> (Verdict, Int, Int) {
  var rng = random.new(seed)
  outcome = run_unwatched(setup, edit rng)
  (outcome.verdict, outcome.round, outcome.held)
}

fn actual(round: Round) -> Temperature {
  round.cooker?.actual else panic("the toy cooker has a temperature")
}

// From 20 degrees, 135 - 115 * 0.9^n first reaches 116 at n = 18, which round 19 reads. The hold
// takes rounds 20 to 74, and 15 + 103 * 0.93^n first falls to 40 at n = 20.
test "a healthy cycle passes" { expect ending(healthy) == (:passed, 94, 55) }

test "with exact sensors, no fault changes a cycle at all" {
  culprit = Culprit { id: each(0..4), conduct: :broken(each(Fault.all)) }
  expect ending(Setup { ..healthy, culprit }) == ending(healthy)
}

test "with ordinary noise, no fault spoils a good batch" (drawn: Drawn, seed: Int) {
  culprit = drawn.culprit()
  expect ending(Setup { ..healthy, culprit, source: toy(0.5) }, seed).0 == :passed
}

test "a short outage delays the batch" {
  (verdict, round, held) = ending(Setup { ..healthy, source: toy(0.0, [steam_out(30, 37)]) })
  expect verdict == :passed and round > 94 and held == 55
}

test "no fault hides a long outage" (drawn: Drawn?, seed: Int) {
  culprit = drawn.map(liar => liar.culprit())
  setup = Setup { ..healthy, culprit, source: toy(0.5, [steam_out(30, 50)]) }
  expect ending(setup, seed).0 == :flagged(:held_too_little)
}

test "a recipe that's beyond the cooker is flagged at its limit" {
  expect ending(Setup { ..healthy, recipe: Recipe { ..tuna, heat_to: 140.0 } })
    == (:flagged(:heated_too_slowly), 30, 0)
  expect ending(Setup { ..healthy, recipe: Recipe { ..tuna, cool_to: 10.0 } })
    == (:flagged(:cooled_too_slowly), 104, 55)
}

test "noisy sensors can pass a recipe that's just beyond the cooker" {
  recipe = Recipe {
    heat_to: 135.2,
    heat_limit: 300,
    hold_for: 2,
    hold_limit: 300,
    cool_to: 14.8,
    cool_limit: 300,
  }

  expect ending(Setup { ..healthy, recipe, source: toy(0.5) }).0 == :passed
  expect ending(Setup { ..healthy, recipe, source: toy(0.1) }).0 == :flagged(:heated_too_slowly)
}

test "hold time is earned only while the cooker is really hot, to within the noise" (
  drawn: Drawn?,
  noise: Noise,
  seed: Int,
) {
  culprit = drawn.map(liar => liar.culprit())
  setup = Setup { ..healthy, culprit, source: toy(noise, [steam_out(30, 37)]) }
  var rng = random.new(seed), held = 0
  _ = run(setup, edit rng, round => {
    if round.cluster.spokesman().cook.held > held { expect actual(round) + noise >= 116.0 }
    held = round.cluster.spokesman().cook.held
  })
}

fn watched(setup: Setup, seed: Int) -> List<Round> {
  var rng = random.new(seed), rounds = List<Round>()
  _ = run(setup, edit rng, round => rounds.push(round))
  rounds
}

fn sensor_errors(round: Round) -> List<Temperature> {
  round.sensed.map(reading => (reading else panic("a sensor always reads")) - actual(round))
}

test "each round's sensor errors are the same for every fault" (drawn: Drawn, seed: Int) {
  culprit = drawn.culprit()
  plain = watched(Setup { ..healthy, source: toy(0.5) }, seed)
  faulty = watched(Setup { ..healthy, culprit, source: toy(0.5) }, seed)

  // A fault may move the median, and so the cooker and the last round, but no cycle is this short.
  for at in 0..80 { expect sensor_errors(faulty[at]) == sensor_errors(plain[at]) }
}

test "each round is shown once and in order, and the last has the verdict" (
  drawn: Drawn?,
  noise: Noise,
  seed: Int,
) {
  culprit = drawn.map(liar => liar.culprit())
  setup = Setup { ..healthy, culprit, source: toy(noise) }
  rounds = watched(setup, seed)
  (verdict, last_round, _) = ending(setup, seed)
  expect rounds.size == last_round
  for at, round in rounds {
    expect round.number == at + 1
    expect round.cluster.spokesman().cook.verdict
      == if at + 1 == last_round { verdict } else { none }
  }

  expect rounds.last()?.valves == :shut
}

test "the faulty controller exaggerates its own sensor's reading" {
  id: Id = each(0..4)
  for round in watched(
    Setup { ..healthy, culprit: Culprit { id, conduct: :broken(:hot) }, source: toy(0.5) },
    1,
  ) {
    expect round.cluster.spokesman().list[id] == actual(round) + sensor_errors(round)[id] + 30.0
  }
}

test "a seed changes the fault's choices, and not just the noise" {
  setup = Setup { ..healthy, culprit: Culprit { id: 3, conduct: :broken(:two_faced) } }
  expect watched(setup, 1).map(round => round.cluster.spokesman().list)
    != watched(setup, 2).map(round => round.cluster.spokesman().list)
}

// Its peers ignore these messages, so nothing that's printed would show a mistake in them.
test "a late controller is given the readings of the round before" {
  var rng = random.new(1), cycle = Cycle(Setup { ..healthy, source: toy(0.5) }, edit rng)
  expect cycle.sensed_before is none
  for _ in 0..3 {
    round = cycle.run_round()
    expect cycle.sensed_before == round.sensed
  }
}

fn replay(rounds: [Readings], culprit: Culprit?) -> Setup {
  var text = "round,A,B,C,D"
  for at, sensed in rounds {
    cells = sensed.map(entry => if entry is some(degrees) { "{degrees}" } else { "" })
    text.add("\n{at + 1},{cells.join(",")}")
  }

  Setup { recipe: quick, culprit, source: :log(Frozen.of(logbook.parse(text, culprit?.id))) }
}

test "a replay stops at its verdict, or else at the end of its log" {
  rounds: [Readings; 5] = [[116.0; 4], [116.0; 4], [116.0; 4], [40.0; 4], [116.0; 4]]
  expect ending(replay(rounds[..1], none)) == (:flagged(:log_ended), 1, 0)
  expect ending(replay(rounds[..2], none)) == (:flagged(:log_ended), 2, 1)
  expect ending(replay(rounds[..3], none)) == (:flagged(:log_ended), 3, 2)
  expect ending(replay(rounds[..4], none)) == (:passed, 4, 2)
  expect ending(replay(rounds, none)) == (:passed, 4, 2)
}

test "a dip of any depth only pauses the hold" {
  rounds: [Readings; 5] = [[116.0; 4], [116.0; 4], [-999.9; 4], [116.0; 4], [40.0; 4]]
  expect ending(replay(rounds, none)) == (:passed, 5, 2)
}

// A reading on one side or the other of the recipe's two temperatures.
table Borderline | degrees: Temperature {
  cool           | 40.0
  warm           | 40.1
  almost_hot     | 115.9
  hot            | 116.0
  very_hot       | 116.1
}

test "a replay's lists have each round's honest readings, whatever the fault" (
  drawn: Drawn,
  first: [Borderline; 4],
  rest: List<([Borderline; 4], Bool)>,
  seed: Int,
) {
  culprit = drawn.culprit()
  logged = ([(first, false)] + rest).map(((row, has_gap)) => {
    per_controller(id => if has_gap and id == culprit.id { none } else { some(row[id].degrees) })
  })

  rounds = watched(replay(logged, culprit), seed)
  expect rounds.size <= logged.size and rounds.last()?.valves == :shut
  for at, round in rounds {
    list = round.cluster.spokesman().list
    expect round.cooker is none
    for id in 0..4 {
      is_true = id != culprit.id or match culprit.conduct {
        :as_logged => true
        :broken(_) => logged[at][id] is none
        :scripted(_) => false
      }

      if is_true { expect list[id] == logged[at][id] }
    }
  }
}

// What the liar tells each peer of each controller's reading. Each line overwrites the earlier
// ones.
fn modeled_stories(lines: [DrawnLine], liar: Id, round: Int, truth: Readings) -> [Readings; 4] {
  var told = [truth; 4]
  for line in lines.filter(each_line => each_line.first <= round <= each_line.last) {
    for peer in 0..4 {
      if line.peer != liar and line.peer != peer { continue }
      told[peer][line.source] = match line.lie {
        :says(tenths) => Temperature.units(tenths)
        :adds(tenths) => truth[line.source].map(reading => reading + Temperature.units(tenths))
        :lost => none
      }
    }
  }

  told
}

test "the honest controllers hear what the script says from the liar, and the truth from each other" (
  liar: Id,
  lines: List<DrawnLine>,
  gaps: [Bool; 8],
) {
  culprit = Drawn { id: liar, conduct: :scripted(lines) }.culprit()
  logged = List.filled_by(8, at => per_controller(id => {
    if gaps[at] and id == liar { none } else { some(Temperature.units(200 + 10 * at + id)) }
  }))

  source = each(replay(logged, culprit).source, toy(0.5))
  rounds = watched(Setup { recipe: tuna, culprit, source }, 1)
  expect rounds.size >= 8
  for round in rounds {
    told = modeled_stories(lines, liar, round.number, round.sensed)
    honest = round.cluster.controllers.filter(controller => controller.id != liar)
    for receiver in honest {
      expect receiver.heard[liar] == told[receiver.id][liar]
      for sender in honest {
        expect receiver.relays[liar][sender.id] == told[receiver.id][sender.id]
        expect receiver.heard[sender.id] == round.sensed[sender.id]
        if sender.id != receiver.id { expect receiver.relays[sender.id] == sender.heard }
      }
    }
  }
}

// The rule for lockouts word for word. `told` has what the liar reports to A, B and C in each
// round, and the result has the entry that their lists should have for it.
fn modeled_entries(told: [[Temperature?; 3]], limit: Rounds) -> List<Temperature?> {
  var history = "", entries = List<Temperature?>()
  for reports in told {
    shared = reports.first_where(one => reports.count(other => other == one) >= 2) else none
    entries.push(if history.contains("-".repeat(limit)) { none } else { shared })
    history.add(if reports.count(report => report is none) >= 2 { "-" } else { "+" })
  }

  entries
}

table Telling | reading: Temperature? {
  nothing     | none
  cold        | 20.0
  hot         | 130.0
}

test "whatever each peer is told, every list drops the liar just after enough quiet rounds in a row" (
  tellings: [[Telling; 3]; 8],
) {
  limit: Rounds = each(1..=3)
  told = tellings.map(round => [round[0].reading, round[1].reading, round[2].reading])
  var lines = ""
  for at, reports in told {
    for peer, report in reports {
      lie = if report is some(degrees) { "says {degrees}" } else { "lost" }
      lines.add("{at + 1} report to {letters[peer]} {lie}\n")
    }
  }

  culprit = Culprit { id: 3, conduct: :scripted(Frozen.of(script.parse(lines, 3))) }
  rounds = watched(Setup { ..healthy, culprit, lockout: limit }, 1)
  for at, modeled in modeled_entries(told, limit) {
    entries = rounds[at].cluster.controllers[..3].map(controller => controller.list[3])
    expect entries == [modeled; 3]
  }
}

test "whatever the fault, a lockout follows quiet rounds and keeps its controller out" (
  drawn: Drawn,
  limit: Early,
  seed: Int,
) {
  culprit = drawn.culprit()
  var rng = random.new(seed), rounds = List<Round>()
  setup = Setup { ..healthy, culprit, source: toy(0.5), lockout: limit }
  outcome = run(setup, edit rng, round => rounds.push(round))
  expect outcome.verdict == :passed

  var history = "", expected: Int? = none
  for round in rounds {
    peers = round.cluster.controllers.filter(other => other.id != culprit.id)
    if expected is not none { expect peers.all(peer => peer.list[culprit.id] is none) }
    history.add(if peers.count(peer => peer.heard[culprit.id] is none) >= 2 { "-" } else { "+" })
    if expected is none and history.ends_with("-".repeat(limit)) { expected = round.number }
  }

  expect outcome.locked_out_in == expected
}
