// Numbers and ranges of rounds.

// A number of rounds, or the number of one. A cycle's first round is 1.
pub type Rounds = Int where it >= 1

// It includes both of its ends.
pub data RoundRange { first: Rounds, last: Rounds } where first <= last
