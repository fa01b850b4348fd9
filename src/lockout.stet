// How a controller decides that a peer has gone quiet, and stays out for the rest of the cycle.
//
// It can't go by its own count alone, since a peer may go quiet to just one controller, whose list
// would then differ. Nor can it go by one other's, since that may be the liar's. But the relays say
// who had no report, so it keeps the counts of all three witnesses, and waits for two.
import ./readings { how_many, per_controller }
import ./recipe { Rounds }

// What one controller knows of one source's silences.
pub type Silence {
  // The rounds in a row in which each witness had no report. A count that reaches the limit stays.
  pub readonly missed: [Int; 4] = [0; 4],

  // The round that completed a second witness's count.
  pub readonly locked_out_in: Int? = none,
}

pub fn Silence.new() -> Silence { Silence {} }

// Returns the state after one more round. `is_missing` says which witnesses had no report in it.
pub fn Silence.after(self, round: Int, is_missing: [Bool; 4], limit: Rounds) -> Silence {
  claim never panics

  // A lockout is final.
  claim if @locked_out_in is not none { result == self }

  // Until then, a report starts its receiver's count again, unless that count is complete.
  claim if @locked_out_in is none {
    every id in 0..4 {
      result.missed[id]
        == if @missed[id] >= limit { limit } else if is_missing[id] { @missed[id] + 1 } else { 0 }
    }
  }

  claim if @locked_out_in is none {
    result.locked_out_in
      == if how_many(id => result.missed[id] == limit) >= 2 { some(round) } else { none }
  }

  if @locked_out_in is not none { return self }
  missed = per_controller(witness => next_count(@missed[witness], is_missing[witness], limit))
  is_out = missed.count(rounds => rounds == limit) >= 2
  Silence { missed, locked_out_in: if is_out { round } else { none } }
}

fn next_count(rounds: Int, is_missing: Bool, limit: Rounds) -> Int {
  if rounds >= limit { limit } else if is_missing { rounds + 1 } else { 0 }
}
