// All that's chosen before a cycle starts.
import random { Rng }
import ./cluster { Attack }
import ./cooker { Noise }
import ./fault { Fault, Situation }
import ./logbook { Logbook }
import ./outage { Outage }
import ./readings { Id }
import ./recipe { Recipe }
import ./rounds { Rounds }
import ./script { Script }

// With `as_logged`, it follows the rules, and only its readings may be wrong or empty.
pub type Conduct = as_logged | broken(Fault) | scripted(Frozen<Script>)

// The faulty controller, and what's wrong with it.
pub data Culprit { id: Id, conduct: Conduct }

pub fn Culprit.attack(self, now: Situation, edit rng: Rng) -> Attack {
  match @conduct {
    :as_logged => Attack {}
    :broken(fault) => fault.attack(@id, now, edit rng)
    :scripted(script) => script.attack(@id, now)
  }
}

pub data Conditions { noise: Noise, outages: List<Outage> = [] }

// Where the readings come from. Every cycle shares one copy of a log.
pub type Source = cooker(Conditions) | log(Frozen<Logbook>)

pub data Setup { recipe: Recipe, culprit: Culprit?, source: Source, lockout: Rounds? = none }
  where if source is :log(log) { log.faulty == culprit?.id } else { true }
