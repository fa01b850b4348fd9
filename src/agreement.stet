// How a controller builds the common list from what it heard and what its peers relayed. This is
// the interactive consistency algorithm of Pease, Shostak and Lamport, for one fault in four.
import ./readings { Id, Readings, Temperature, per_controller }

// Returns the value that two of the three accounts share, or none if they all differ.
fn majority(first: Temperature?, second: Temperature?, third: Temperature?) -> Temperature? {
  if first == second or first == third { first } else if second == third { second } else { none }
}

// `heard` has each reading as it came from its source, and `relays[peer]` has what that peer says
// it heard. Each other source has three witnesses: this controller and the two remaining peers.
//
// A source is never a witness of its own reading. If it were, a liar could break a tie one way for
// one controller and another way for the next.
pub fn common_list(me: Id, heard: Readings, relays: [Readings; 4]) -> Readings {
  per_controller(source => {
    if source == me { return heard[me] }
    majority(
      account(me, heard, relays, (source + 1) % 4, source),
      account(me, heard, relays, (source + 2) % 4, source),
      account(me, heard, relays, (source + 3) % 4, source),
    )
  })
}

// What a witness had from a source, as far as this controller knows.
pub fn account(
  me: Id,
  heard: Readings,
  relays: [Readings; 4],
  witness: Id,
  source: Id,
) -> Temperature? {
  if witness == me { heard[source] } else { relays[witness][source] }
}
