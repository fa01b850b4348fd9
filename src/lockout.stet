// How a controller decides that a peer has gone quiet, and stays out for the rest of the cycle.
//
// It can't go by its own inbox alone, since a peer may go quiet to just one controller, whose list
// would then differ. Nor can it go by one other's, since that may be the liar's. But the relays say
// who had no report, so a round is quiet if two of the three witnesses had none.
import ./readings { how_many }
import ./rounds { Rounds }

// What one controller knows of one source's silences.
pub type Silence {
  // The quiet rounds in a row so far.
  pub readonly quiet_rounds: Int = 0,

  // The round in which they reached the limit.
  pub readonly locked_out_in: Int? = none,
}

pub fn Silence.new() -> Silence { Silence {} }

// Returns the state after one more round. `is_missing` says which witnesses had no report in it.
pub fn Silence.after(self, round: Int, is_missing: [Bool; 4], limit: Rounds) -> Silence {
  claim never panics

  // A lockout is final.
  claim if @locked_out_in is not none { result == self }

  // Until then, a quiet round adds to the count, and any other starts it again.
  spec counted = if how_many(id => is_missing[id]) >= 2 { @quiet_rounds + 1 } else { 0 }
  claim if @locked_out_in is none {
    result.quiet_rounds == min(counted, limit)
      and result.locked_out_in == if counted >= limit { some(round) } else { none }
  }

  if @locked_out_in is not none { return self }
  if is_missing.count(has_none => has_none) < 2 { return Silence() }
  if @quiet_rounds < limit - 1 { return Silence { quiet_rounds: @quiet_rounds + 1 } }
  Silence { quiet_rounds: limit, locked_out_in: round }
}
