// How a controller decides that a peer has gone quiet, and stays out for the rest of the cycle.
//
// It can't go by its own inbox alone, since a peer may go quiet to just one controller, whose list
// would then differ. Nor can it go by one other's, since that may be the liar's. But the relays say
// who had no report. A source is quiet to a witness that had no report from it, and a round is
// quiet if the source was quiet to two of its three witnesses.
import ./readings { how_many }
import ./rounds { Rounds }

// One controller's count of one source's quiet rounds.
pub type QuietCount {
  // The quiet rounds in a row so far.
  pub readonly quiet_rounds: Int = 0,

  // The round in which they reached the limit.
  pub readonly locked_out_in: Int? = none,
}

pub fn QuietCount.new() -> QuietCount { QuietCount {} }

// Returns the state after one more round. `quiet_to` says which witnesses had no report in it.
pub fn QuietCount.after(self, round: Int, quiet_to: [Bool; 4], limit: Rounds) -> QuietCount {
  claim never panics

  // A lockout is final.
  claim if @locked_out_in is not none { result == self }

  // Until then, a quiet round adds to the count, and any other starts it again.
  spec counted = if how_many(id => quiet_to[id]) >= 2 { @quiet_rounds + 1 } else { 0 }
  claim if @locked_out_in is none {
    result.quiet_rounds == min(counted, limit)
      and result.locked_out_in == if counted >= limit { some(round) } else { none }
  }

  if @locked_out_in is not none { return self }
  if quiet_to.count(is_quiet => is_quiet) < 2 { return QuietCount() }
  if @quiet_rounds < limit - 1 { return QuietCount { quiet_rounds: @quiet_rounds + 1 } }
  QuietCount { quiet_rounds: limit, locked_out_in: round }
}
