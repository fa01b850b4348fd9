// What gives a cycle its readings: the toy cooker's sensors, or a log. The valves work the cooker,
// and change nothing in a log.
import random { Rng }
import ./cook { Valves }
import ./cooker { Cooker }
import ./logbook { Logbook }
import ./outage { is_boiler_up }
import ./readings { Readings, Temperature, disagree }
import ./setup { Conditions, Source }

pub type Feed = cooker(Simulation) | log(Replay)

pub data Simulation { conditions: Conditions, cooker: Cooker, noise_rng: Rng }

pub data Replay {
  log: Frozen<Logbook>,
  disagreed_in: Int? = none,  // the last round so far in which the honest readings disagreed
}

// The toy cooker in one round. `actual` is its temperature when its sensors were read.
pub data CookerState { actual: Temperature, has_steam: Bool }

// What a round starts with. Only a log has a last round, and only a simulation has a cooker.
pub data RoundStart { sensed: Readings, is_last: Bool = false, cooker: CookerState? = none }

pub fn Feed.new(source: Source, noise_rng: Rng) -> Feed {
  match source {
    :cooker(conditions) => :cooker(Simulation { conditions, cooker: Cooker(), noise_rng })
    :log(log) => :log(Replay { log })
  }
}

pub spec fn Feed.source(self) -> Source {
  match self {
    :cooker(simulation) => :cooker(simulation.conditions)
    :log(replay) => :log(replay.log)
  }
}

pub fn Feed.start_round(edit self, number: Int) -> RoundStart {
  claim identical(@source(), (old self).source())
  claim result.is_last == (@source() is :log(log) and number == log.rounds.size)

  match edit self {
    :cooker(simulation) => simulation.start_round(number)
    :log(replay) => replay.start_round(number)
  }
}

pub fn Feed.end_round(edit self, start: RoundStart, valves: Valves) {
  claim identical(@source(), (old self).source()) and @disagreed_in() == (old self).disagreed_in()

  if edit self is :cooker(simulation) and start.cooker is some(state) {
    simulation.cooker.advance(valves, state.has_steam)
  }
}

// The toy cooker's readings are never said to disagree, however noisy they are.
pub fn Feed.disagreed_in(self) -> Int? {
  if self is :log(replay) { replay.disagreed_in } else { none }
}

fn Simulation.start_round(edit self, number: Int) -> RoundStart {
  has_steam = is_boiler_up(@conditions.outages, number)
  RoundStart {
    sensed: @cooker.sense(@conditions.noise, edit @noise_rng),
    cooker: CookerState { actual: @cooker.temperature(), has_steam },
  }
}

fn Replay.start_round(edit self, number: Int) -> RoundStart {
  sensed = @log.rounds[number - 1]
  if disagree(sensed, @log.faulty) { @disagreed_in = number }
  RoundStart { sensed, is_last: number == @log.rounds.size }
}
