// One cooking cycle: the sensors feed the controllers, whose votes work the cooker's valves.
import random { Rng }
import ./cluster { Attack, Cluster }
import ./cook { Verdict }
import ./cooker { Cooker, Noise }
import ./fault { Fault, Situation }
import ./readings { Id, Temperature }
import ./recipe { Recipe, Rounds }

// The faulty controller, and what's wrong with it.
pub data Culprit { id: Id, fault: Fault }

// The rounds in which the boiler gives no steam.
pub data Outage { first: Rounds, last: Rounds } where first <= last

pub Outage is Shown {
  fn text(self) -> Text { "{@first}-{@last}" }
}

pub Outage is FromText {
  misfit = "must be a first and a last round, such as 30-37"

  fn read(text: Str) -> Outage? {
    (from, some(to)) = text.cut('-') else return none
    first = try Rounds.of(try from.to_int())
    last = try Rounds.of(try to.to_int())
    if first <= last { Outage { first, last } } else { none }
  }
}

pub data Setup { recipe: Recipe, culprit: Culprit?, noise: Noise, outages: List<Outage> = [] }

pub data Outcome { verdict: Verdict, round: Int, held: Int, cluster: Cluster }

// Runs rounds until the honest controllers reach their verdict.
pub fn run(setup: Setup, edit rng: Rng) -> Outcome {
  claim terminates
  claim result.cluster.faulty == setup.culprit?.id

  // The outcome is that of every honest controller, reached in the same round.
  claim every id in 0..4 {
    if setup.culprit?.id != id {
      cook = result.cluster.controllers[id].cook
      cook.verdict == result.verdict and cook.rounds == result.round and cook.held == result.held
    }
  }

  claim if result.verdict == :passed { result.held == setup.recipe.hold_for }
  claim result.round <= longest_cycle(setup.recipe)

  // The fault has its own generator, so that choosing another fault doesn't change the noise.
  var fault_rng = random.new(rng.next())
  var cluster = Cluster(setup.recipe, setup.culprit?.id), cooker = Cooker()
  var sensed_before: [Temperature; 4]? = none
  loop {
    invariant cluster.faulty == setup.culprit?.id and cluster.witness().cook.recipe == setup.recipe
    decreases longest_cycle(setup.recipe) - cluster.witness().cook.rounds

    cook = cluster.witness().cook
    if cook.verdict is some(verdict) {
      return Outcome { verdict, round: cook.rounds, held: cook.held, cluster }
    }

    round = cook.rounds + 1
    sensed = cooker.sense(setup.noise, edit rng)
    attack = if setup.culprit is some(culprit) {
      culprit.fault.attack(culprit.id, Situation { round, sensed, sensed_before }, edit fault_rng)
    } else {
      Attack {}
    }

    valves = cluster.run_round(sensed, attack)
    cooker.advance(valves, has_steam(setup.outages, round))
    sensed_before = sensed
  }
}

spec fn longest_cycle(recipe: Recipe) -> Int {
  recipe.heat_limit + recipe.hold_limit + recipe.cool_limit
}

fn has_steam(outages: [Outage], round: Int) -> Bool {
  not outages.any(outage => outage.first <= round <= outage.last)
}
