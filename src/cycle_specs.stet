// The terms that the claims about a cycle go by. None of this is built. Rounds count from 1.
part of cycle

// The honest controllers' median, and their progress at the end of the round.
spec fn Round.agreed(self) -> Temperature? { median(@cluster.spokesman().list) }
spec fn Round.cook(self) -> Cook { @cluster.spokesman().cook }

// Whether the round's agreed median met the recipe's temperature.
spec fn Round.is_hot(self, recipe: Recipe) -> Bool {
  @agreed() is some(degrees) and degrees >= recipe.heat_to
}

// Whether this peer has the liar's report, and each entry of its relay, as the script says.
spec fn Round.is_told_by_script(self, script: Script, liar: Id, peer: Id) -> Bool {
  receiver = @cluster.controllers[peer]
  follows(receiver.heard[liar], last_lie(script.cues, :report, peer, @number), @sensed[liar])
    and every source in 0..4 {
      lie = last_lie(script.cues, :relay(source), peer, @number)
      follows(receiver.relays[liar][source], lie, @sensed[source])
    }
}

// The cooker after one round, if nothing else touches it.
spec fn advanced(cooker: Cooker, valves: Valves, has_steam: Bool) -> Cooker {
  var next = cooker
  next.advance(valves, has_steam)
  next
}

spec fn longest_cycle(recipe: Recipe) -> Int {
  recipe.heat_limit + recipe.hold_limit + recipe.cool_limit
}

// Whether `named` is the last of a log's cooked rounds to have no three honest readings that are
// close, or is none if there's no such round.
spec fn is_last_disagreement(named: Int?, source: Source, cooked: Int) -> Bool {
  :log(log) = source else return named is none
  cooked <= log.rounds.size
    and (if named is some(number) {
      1 <= number <= cooked and not has_three_close(honest_only(log.rounds[number - 1], log.faulty))
    })
    and every at in (named else 0)..cooked {
      has_three_close(honest_only(log.rounds[at], log.faulty))
    }
}

// Whether each round run so far had a median within 10.0 degrees of three honest readings.
spec fn is_every_median_backed(setup: Setup) -> Bool {
  every call in Cycle.run_round.calls {
    if call.result is some(round) {
      round.agreed() is some(degrees)
        and close_to(honest_only(round.sensed, setup.culprit?.id), degrees) >= 3
    }
  }
}

// Whether any lockout came in one of the cooked rounds, and each round after it took its median
// from the honest readings alone.
spec fn stays_out(locked_out_in: Int?, setup: Setup, cooked: Int) -> Bool {
  if locked_out_in is some(number) {
    1 <= number <= cooked and every call in Cycle.run_round.calls {
      if call.result is some(round) and round.number > number {
        round.agreed() == median(honest_only(round.sensed, setup.culprit?.id))
      }
    }
  }
}

// Whether any lockout was asked for, and came in a round that ended that many quiet ones in a row.
spec fn is_lockout_earned(locked_out_in: Int?, lockout: Rounds?) -> Bool {
  if locked_out_in is some(number) { lockout is some(limit) and ends_quiet_run(number, limit) }
}

// Whether there was a lockout by the end of each long enough run of quiet rounds.
spec fn is_no_lockout_overdue(locked_out_in: Int?, lockout: Rounds?, cooked: Int) -> Bool {
  if lockout is some(limit) {
    every number in 1..=cooked {
      if ends_quiet_run(number, limit) { locked_out_in is some(out) and out <= number }
    }
  }
}

// Whether the faulty controller was quiet in each of the `length` rounds that end with this one.
spec fn ends_quiet_run(number: Int, length: Int) -> Bool {
  every earlier in number - length + 1..=number { was_quiet(earlier) }
}

// Whether this round has been run, and was quiet.
spec fn was_quiet(number: Int) -> Bool {
  1 <= number <= Cycle.run_round.calls.size
    and Cycle.run_round.calls[number - 1].result is some(round)
    and round.cluster.is_quiet()
}

// The rounds run so far whose median met the recipe's temperature.
spec fn rounds_agreed_hot(recipe: Recipe) -> Int {
  Cycle.run_round.calls.count(call => call.result is some(round) and round.is_hot(recipe))
}

// The rounds run so far in which the cooker itself met that temperature, to within the noise. In a
// replay, they're those in which the log has two honest readings that met it.
spec fn rounds_really_hot(setup: Setup) -> Int {
  Cycle.run_round.calls.count(call => call.result is some(round) and round.is_really_hot(setup))
}

spec fn Round.is_really_hot(self, setup: Setup) -> Bool {
  match setup.source {
    :cooker(conditions) =>
      @cooker is some(state) and state.actual + conditions.noise >= setup.recipe.heat_to
    :log(log) => log.rounds.get(@number - 1) is some(logged)
      and at_least(honest_only(logged, setup.culprit?.id), setup.recipe.heat_to) >= 2
  }
}
