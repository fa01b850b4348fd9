// One cooking cycle: in each round the feed gives the controllers their readings, the fault attacks
// their messages, and their votes set the valves.
part cycle_specs

import random { Rng }
import ./cluster { Attack, Cluster, is_heard_truly, lists_honest_readings }
import ./cook { Cook, Valves, Verdict }
import ./cooker { Cooker }
import ./fault { Fault, Situation }
import ./feed { CookerState, Feed }
import ./readings {
  Id, Readings, Temperature, at_least, at_most, close_to, has_three_close, honest_only, median,
}
import ./recipe { Recipe }
import ./rounds { Rounds }
import ./script { Script, follows, last_lie }
import ./setup { Culprit, Setup, Source }

pub data Outcome {
  verdict: Verdict,
  round: Int,
  held: Int,
  locked_out_in: Int?,  // the round in which the faulty controller was locked out
  disagreed_in: Int?,   // the last round of a replay in which the honest readings disagreed
}

// A round that has just ended.
pub data Round {
  number: Int,
  sensed: Readings,
  cluster: Cluster,
  valves: Valves,
  cooker: CookerState?,  // none in a replay
}

pub type Cycle {
  // The code works from the feed, the cluster and the culprit, which the claims below tie to this.
  setup: ProofOnly<Setup>,

  feed: Feed,
  cluster: Cluster,
  culprit: Culprit?,
  sensed_before: Readings? = none,

  // The fault has its own generator, so that choosing another fault doesn't change the noise.
  fault_rng: Rng,
}
  claim identical(@feed.source(), @setup.source)
  claim identical(@culprit, @setup.culprit)
  claim @cluster.faulty == @setup.culprit?.id
  claim @cluster.spokesman().cook.recipe == @setup.recipe
  claim @cluster.spokesman().lockout == @setup.lockout
  claim @cluster.spokesman().round == @cluster.spokesman().cook.rounds

  // A replay has its verdict by the end of its log.
  claim if @setup.source is :log(log) and @cluster.spokesman().cook.verdict is none {
    @cluster.spokesman().cook.rounds < log.rounds.size
  }

pub fn Cycle.new(setup: Setup, edit rng: Rng) -> Cycle {
  claim result.setup == setup and result.rounds() == 0
  claim result.cluster.locked_out_in() is none and result.cluster.quiet_rounds() == 0

  // A replay has no noise, but it draws this too. Otherwise a seed would give it other faults.
  noise_rng = random.new(rng.next())
  Cycle {
    setup: proof_only(setup),
    feed: Feed.new(setup.source, noise_rng),
    cluster: Cluster(setup.recipe, setup.culprit?.id, setup.lockout),
    culprit: setup.culprit,
    fault_rng: random.new(rng.next()),
  }
}

pub fn Cycle.rounds(self) -> Int { @cluster.spokesman().cook.rounds }

// Returns none until the honest controllers have reached their verdict.
pub fn Cycle.outcome(self) -> Outcome? {
  // The outcome is that of every honest controller, reached in the same round.
  claim every id in 0..4 {
    if @setup.culprit?.id != id {
      cook = @cluster.controllers[id].cook
      cook.verdict == result?.verdict
        and if result is some(end) { cook.rounds == end.round and cook.held == end.held }
    }
  }

  claim if result is some(end) { end.locked_out_in == @cluster.locked_out_in() }

  spec steps = @setup.recipe
  claim if result is some(end) and end.verdict == :passed { end.held == steps.hold_for }

  // Every cycle ends within its recipe's limits.
  claim if @rounds() >= steps.heat_limit + steps.hold_limit + steps.cool_limit {
    result is not none
  }

  cook = @cluster.spokesman().cook
  Outcome {
    verdict: try cook.verdict,
    round: cook.rounds,
    held: cook.held,
    locked_out_in: @cluster.locked_out_in(),
    disagreed_in: @feed.disagreed_in(),
  }
}

pub fn Cycle.run_round(edit self) -> Round {
  proved require @outcome() is none
  claim terminates
  claim @setup == old @setup and @rounds() == (old self).rounds() + 1
  claim result.number == @rounds() and result.cluster == @cluster

  // The sensors are read once, as the round starts, with the chosen noise.
  claim if (old self).feed is :cooker(earlier_toy) {
    Cooker.sense.calls.size == 1
      and Cooker.sense returned result.sensed
      and result.cooker?.actual == earlier_toy.cooker.temperature()
  }

  claim before Cooker.sense(_, noise) {
    (old self).setup.source is :cooker(conditions) and noise == conditions.noise
  }

  // A replay has the log's readings for this very round, and no cooker.
  claim if @setup.source is :log(log) {
    1 <= result.number <= log.rounds.size
      and result.sensed == log.rounds[result.number - 1]
      and result.cooker is none
  }

  // Only a log's readings are said to disagree.
  claim @feed.disagreed_in()
    == if @setup.source is :log(log)
        and not has_three_close(honest_only(result.sensed, log.faulty)) {
          some(result.number)
        } else {
          (old self).feed.disagreed_in()
        }

  // The controllers face the attack that the chosen fault makes in this round.
  claim Cluster.run_round.calls.size == 1
  claim before Cluster.run_round(_, readings, faced) {
    if (old self).setup.culprit is some(culprit) and culprit.conduct is :broken(fault) {
      last Fault.attack(kind, liar, seen) returned made
        and made == faced
        and kind == fault
        and liar == culprit.id
        and seen.round == (old self).rounds() + 1
        and seen.sensed == readings
    }
  }

  // A controller that's as logged makes no attack.
  claim before Cluster.run_round(_, _, faced) {
    if (old self).setup.culprit?.conduct is some(:as_logged) { faced == Attack {} }
  }

  // From a scripted controller, each honest one hears exactly what the script says.
  claim if @setup.culprit is some(liar) and liar.conduct is :scripted(script) {
    every id in 0..4 {
      if id != liar.id { result.is_told_by_script(script, liar.id, id) }
    }
  }

  // No fault or script touches a message between two honest controllers.
  spec faulty = (old self).setup.culprit?.id
  claim is_heard_truly(@cluster.controllers, faulty, result.sensed)

  // Every honest controller's list has what each honest sensor gave in this round.
  claim lists_honest_readings(@cluster.controllers, faulty, result.sensed)

  // Enough quiet rounds in a row bring a lockout. After it, the list has those readings alone.
  claim @cluster.counts_toward_lockout((old self).cluster)
  claim @cluster.upholds_lockout((old self).cluster, result.sensed)

  // Its median lies among those readings, and so is within the noise of the real temperature.
  claim result.agreed() is some(degrees)
    and at_least(honest_only(result.sensed, faulty), degrees) >= 2
    and at_most(honest_only(result.sensed, faulty), degrees) >= 1

  claim if @setup.source is :cooker(conditions) {
    result.agreed() is some(degrees)
      and result.cooker is some(state)
      and state.actual - conditions.noise <= degrees <= state.actual + conditions.noise
  }

  // That median alone moves the recipe on, earns hold time and sets the valves.
  spec earlier = (old self).cluster.spokesman().cook
  spec is_end_of_log =
    (old self).setup.source is :log(log) and earlier.rounds + 1 == log.rounds.size
  claim result.cook() == earlier.after(result.agreed()).ended_if(is_end_of_log)
  claim result.cook().held
    == earlier.held + Int(earlier.stage == :holding and result.is_hot(@setup.recipe))
  claim result.valves == result.cook().valves(result.agreed())
  claim if result.cook().verdict is not none { result.valves == :shut }

  // The cooker gets those valves, and has steam unless an outage covers this round.
  claim if (old self).feed is :cooker(earlier_toy) {
    result.cooker is some(state)
      and @feed is :cooker(toy)
      and Cooker.advance.calls.size == 1
      and Cooker.advance(_, result.valves, state.has_steam) called
      and identical(toy.cooker, advanced(earlier_toy.cooker, result.valves, state.has_steam))
      and state.has_steam == every outage in earlier_toy.conditions.outages {
        result.number < outage.rounds.first or result.number > outage.rounds.last
      }
  }

  number = @rounds() + 1
  start = @feed.start_round(number)
  prove start.is_last == is_end_of_log
  prove if @setup.source is :log(log) { @feed is :log(replay) and replay.log.faulty == log.faulty }
  now = Situation { round: number, sensed: start.sensed, sensed_before: @sensed_before }
  attack = if @culprit is some(culprit) { culprit.attack(now, edit @fault_rng) } else { Attack {} }

  valves = @cluster.run_round(start.sensed, attack, start.is_last)
  prove if @setup.culprit is some(liar) and liar.conduct is :scripted(script) {
    attack == script.attack(liar.id, now)
  }

  @feed.end_round(start, valves)
  @sensed_before = start.sensed
  Round { number, sensed: start.sensed, cluster: @cluster, valves, cooker: start.cooker }
}

// Runs rounds until there's a verdict, and shows each one to `watch`.
pub fn run(setup: Setup, edit rng: Rng, watch: fn(Round)) -> Outcome {
  // It never runs more rounds than the sum of the recipe's limits, and reports how many it ran.
  claim Cycle.run_round.calls.size <= longest_cycle(setup.recipe)
  claim result.round == Cycle.run_round.calls.size

  // Every round has the setup that was asked for.
  claim before Cycle.run_round(now) { now.setup == setup }

  // No honest controller has a verdict before the last round.
  claim before Cycle.run_round(now) {
    every id in 0..4 {
      if setup.culprit?.id != id { now.cluster.controllers[id].cook.verdict is none }
    }
  }

  // They all have this one after it, and the valves are shut.
  claim last Cycle.run_round returned final and every id in 0..4 {
    if setup.culprit?.id != id {
      cook = final.cluster.controllers[id].cook
      cook.verdict == result.verdict and cook.rounds == result.round and cook.held == result.held
    }
  }

  claim last Cycle.run_round returned final and final.valves == :shut

  // A pass has all of its hold time, and each round of that had a hot enough median.
  claim if result.verdict == :passed { result.held == setup.recipe.hold_for }
  claim result.held <= rounds_agreed_hot(setup.recipe)

  // No undercooked batch passes, whatever the controllers believe.
  claim if result.verdict == :passed { rounds_really_hot(setup) >= setup.recipe.hold_for }

  // No verdict comes in a round that the log doesn't have.
  claim if setup.source is :log(log) { 1 <= result.round <= log.rounds.size }

  // A replay names the last cooked round whose readings disagreed. The toy cooker names none.
  claim is_last_disagreement(result.disagreed_in, setup.source, result.round)

  // Unless a replay says that its readings disagreed, three honest ones backed each of its medians.
  claim if setup.source is :log(_) and result.disagreed_in is none { is_every_median_backed(setup) }

  // Once a controller is locked out, every later median is that of the honest readings alone.
  claim last Cycle.run_round returned final
    and result.locked_out_in == final.cluster.locked_out_in()
  claim stays_out(result.locked_out_in, setup, result.round)

  // Nobody is locked out unless that was asked for, and it had just been quiet for that many rounds
  // in a row. So one whose reports all arrive in time never is.
  claim is_lockout_earned(result.locked_out_in, setup.lockout)

  // No controller is quiet for that long without being locked out, in that round or before it.
  claim is_no_lockout_overdue(result.locked_out_in, setup.lockout, result.round)

  var cycle = Cycle(setup, edit rng)
  loop {
    // Every round has the same setup, and is counted once.
    invariant cycle.setup == setup and cycle.rounds() == Cycle.run_round.calls.size

    // The verdict is that of the latest round, which shut the valves.
    invariant if cycle.outcome() is not none {
      last Cycle.run_round returned final
        and final.valves == :shut
        and final.cluster == cycle.cluster
    }

    // Each round of hold time had a hot median, and was really hot.
    invariant cycle.cluster.spokesman().cook.held <= rounds_agreed_hot(setup.recipe)
    invariant cycle.cluster.spokesman().cook.held <= rounds_really_hot(setup)

    // A replay's verdict comes in a round that its log has.
    invariant if setup.source is :log(log) { cycle.rounds() <= log.rounds.size }
    invariant if cycle.outcome() is not none { cycle.rounds() >= 1 }

    // A replay names its last disagreement so far. Until it has one, every median is backed.
    invariant is_last_disagreement(cycle.feed.disagreed_in(), setup.source, cycle.rounds())
    invariant if setup.source is :log(_) and cycle.feed.disagreed_in() is none {
      is_every_median_backed(setup)
    }

    // A locked-out controller stays out. That's true as its lockout comes, since no round that has
    // been run is later than that one.
    invariant stays_out(cycle.cluster.locked_out_in(), setup, cycle.rounds())
    invariant every call in Cycle.run_round.calls {
      if call.result is some(round) { round.number <= cycle.rounds() }
    }

    // A lockout comes after enough quiet rounds in a row, and never otherwise. Until then, the
    // count is the length of the latest run of quiet rounds.
    invariant is_lockout_earned(cycle.cluster.locked_out_in(), setup.lockout)
    invariant is_no_lockout_overdue(cycle.cluster.locked_out_in(), setup.lockout, cycle.rounds())
    invariant if setup.lockout is some(limit) and cycle.cluster.locked_out_in() is none {
      count = cycle.cluster.quiet_rounds()
      0 <= count < limit
        and ends_quiet_run(cycle.rounds(), count)
        and not was_quiet(cycle.rounds() - count)
    }

    // Every cycle ends within its recipe's limits.
    decreases longest_cycle(setup.recipe) - cycle.rounds()

    if cycle.outcome() is some(outcome) { return outcome }
    watch(cycle.run_round())
  }
}

// `run` can't claim to terminate, since main's `watch` prints, and a print waits for as long as
// nobody reads it. This shows that nothing else can keep it from ending.
pub fn run_unwatched(setup: Setup, edit rng: Rng) -> Outcome {
  claim terminates

  run(setup, edit rng, _ => {})
}
