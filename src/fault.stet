// The ways that the faulty controller can misbehave. A fault only proposes an Attack, and the
// network decides which links that can touch.
import random { Rng }
import ./cluster { Attack }
import ./controller { Relay, Report }
import ./cook { Valves }
import ./network { Fate, Interference }
import ./readings { Id, Readings, Temperature, per_controller }

// How far a lie is from the truth.
const exaggeration: Temperature = 30.0

pub table Fault | description: Str {
  silent        | "silent"
  lossy         | "losing messages"
  late          | "a round late"
  hot           | "lying hot"
  cold          | "lying cold"
  two_faced     | "two-faced"
  babbling      | "babbling"
}

// The faulty controller is allowed to know every sensor's reading.
pub data Situation { round: Int, sensed: Readings, sensed_before: Readings? }

// What the faulty controller tells one peer in one round.
data Story { report: Fate<Report>, relay: Fate<Relay> }

pub fn Fault.attack(self, liar: Id, now: Situation, edit rng: Rng) -> Attack {
  // No fault makes up a report for a round in which there's no reading.
  claim if now.sensed[liar] is none {
    every peer in 0..4 { result.reports.outgoing[peer] == :lost }
  }

  stories = per_controller(_ => @story(liar, now, edit rng))
  has_reading = now.sensed[liar] is not none
  Attack {
    reports: Interference {
      outgoing: per_controller(peer => if has_reading { stories[peer].report } else { :lost }),
      is_incoming_lost: @incoming_losses(edit rng),
    },
    relays: Interference {
      outgoing: per_controller(peer => stories[peer].relay),
      is_incoming_lost: @incoming_losses(edit rng),
    },
    vote: @vote(edit rng),
  }
}

fn Fault.story(self, liar: Id, now: Situation, edit rng: Rng) -> Story {
  match self {
    :silent => nothing_sent
    :lossy => Story {
      report: maybe_lost(:delivered, edit rng),
      relay: maybe_lost(:delivered, edit rng),
    }
    :late => shifted(liar, now.round - 1, now.sensed_before else return nothing_sent, 0.0)
    :hot => shifted(liar, now.round, now.sensed, exaggeration)
    :cold => shifted(liar, now.round, now.sensed, -exaggeration)
    :two_faced => shifted(liar, now.round, now.sensed, exaggeration * rng.between(-1, 1))
    :babbling => {
      report = Report { round: now.round, reading: any_temperature(edit rng) }
      heard: Readings = per_controller(_ => any_temperature(edit rng))
      Story {
        report: maybe_lost(:replaced(report), edit rng),
        relay: maybe_lost(:replaced(Relay { round: now.round, heard }), edit rng),
      }
    }
  }
}

const nothing_sent = Story { report: :lost, relay: :lost }

// A story that hangs together: the liar's report, and all that it relays, are off by the same.
fn shifted(liar: Id, round: Int, sensed: Readings, shift: Temperature) -> Story {
  heard: Readings = per_controller(id => sensed[id].map(reading => reading + shift))
  Story {
    report: if heard[liar] is some(reading) { :replaced(Report { round, reading }) } else { :lost },
    relay: :replaced(Relay { round, heard }),
  }
}

fn Fault.incoming_losses(self, edit rng: Rng) -> [Bool; 4] {
  per_controller(_ => self == :lossy and is_lost(edit rng))
}

fn Fault.vote(self, edit rng: Rng) -> Fate<Valves> {
  match self {
    :silent | :late => :lost
    :lossy => maybe_lost(:delivered, edit rng)
    :hot => :replaced(:water)
    :cold => :replaced(:steam)
    :two_faced | :babbling => :replaced(Valves.all[rng.below(Valves.all.size)])
  }
}

fn is_lost(edit rng: Rng) -> Bool { rng.below(3) == 0 }

fn maybe_lost<T>(take fate: Fate<T>, edit rng: Rng) -> Fate<T> {
  if is_lost(edit rng) { :lost } else { fate }
}

fn any_temperature(edit rng: Rng) -> Temperature { Temperature.units(rng.between(-999, 9999)) }
