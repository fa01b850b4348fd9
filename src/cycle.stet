// One cooking cycle: the sensors feed the controllers, whose votes work the cooker's valves.
import random { Rng }
import ./cluster { Attack, Cluster }
import ./cook { Valves, Verdict }
import ./cooker { Cooker, Noise }
import ./fault { Fault, Situation }
import ./readings { Id, Temperature }
import ./recipe { Recipe, Rounds }

// The faulty controller, and what's wrong with it.
pub data Culprit { id: Id, fault: Fault }

// The rounds in which the boiler gives no steam.
pub data Outage { first: Rounds, last: Rounds } where first <= last

pub Outage is Shown {
  fn text(self) -> Text { "{@first}-{@last}" }
}

pub Outage is FromText {
  misfit = "must be a first and a last round, such as 30-37"

  fn read(text: Str) -> Outage? {
    (from, some(to)) = text.cut('-') else return none
    first = try Rounds.of(try from.to_int())
    last = try Rounds.of(try to.to_int())
    if first <= last { Outage { first, last } } else { none }
  }
}

pub data Setup { recipe: Recipe, culprit: Culprit?, noise: Noise, outages: List<Outage> = [] }

pub data Outcome { verdict: Verdict, round: Int, held: Int }

// A round that has just ended. `actual` is the cooker's temperature when its sensors were read.
pub data Round {
  number: Int,
  actual: Temperature,
  cluster: Cluster,
  valves: Valves,
  has_steam: Bool,
}

pub type Cycle {
  pub readonly setup: Setup,
  pub readonly cluster: Cluster,
  cooker: Cooker,
  sensed_before: [Temperature; 4]? = none,

  // The fault has its own generator, so that choosing another fault doesn't change the noise.
  noise_rng: Rng,
  fault_rng: Rng,
}
  claim @cluster.faulty == @setup.culprit?.id
  claim @cluster.witness().cook.recipe == @setup.recipe

pub fn Cycle.new(setup: Setup, edit rng: Rng) -> Cycle {
  claim result.setup == setup and result.rounds() == 0

  Cycle {
    setup,
    cluster: Cluster(setup.recipe, setup.culprit?.id),
    cooker: Cooker(),
    noise_rng: random.new(rng.next()),
    fault_rng: random.new(rng.next()),
  }
}

pub fn Cycle.rounds(self) -> Int { @cluster.witness().cook.rounds }

// Returns none until the honest controllers have reached their verdict.
pub fn Cycle.outcome(self) -> Outcome? {
  // The outcome is that of every honest controller, reached in the same round.
  claim every id in 0..4 {
    if @setup.culprit?.id != id {
      cook = @cluster.controllers[id].cook
      cook.verdict == result?.verdict
        and if result is some(end) { cook.rounds == end.round and cook.held == end.held }
    }
  }

  spec steps = @setup.recipe
  claim if result is some(end) and end.verdict == :passed { end.held == steps.hold_for }

  // Every cycle ends within its recipe's limits.
  claim if @rounds() >= steps.heat_limit + steps.hold_limit + steps.cool_limit {
    result is not none
  }

  cook = @cluster.witness().cook
  Outcome { verdict: try cook.verdict, round: cook.rounds, held: cook.held }
}

pub fn Cycle.run_round(edit self) -> Round {
  require @outcome() is none
  claim terminates
  claim @setup == old @setup and @rounds() == (old self).rounds() + 1

  number = @rounds() + 1
  actual = @cooker.temperature()
  sensed = @cooker.sense(@setup.noise, edit @noise_rng)
  now = Situation { round: number, sensed, sensed_before: @sensed_before }
  attack = if @setup.culprit is some(culprit) {
    culprit.fault.attack(culprit.id, now, edit @fault_rng)
  } else {
    Attack {}
  }

  valves = @cluster.run_round(sensed, attack)
  has_steam = is_boiler_up(@setup.outages, number)
  @cooker.advance(valves, has_steam)
  @sensed_before = sensed
  Round { number, actual, cluster: @cluster, valves, has_steam }
}

fn is_boiler_up(outages: [Outage], round: Int) -> Bool {
  not outages.any(outage => outage.first <= round <= outage.last)
}

// Runs rounds until there's a verdict, and shows each one to `watch`.
pub fn run(setup: Setup, edit rng: Rng, watch: fn(Round)) -> Outcome {
  claim if result.verdict == :passed { result.held == setup.recipe.hold_for }

  var cycle = Cycle(setup, edit rng)
  loop {
    if cycle.outcome() is some(outcome) { return outcome }
    watch(cycle.run_round())
  }
}
