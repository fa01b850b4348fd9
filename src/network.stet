// The simulated network: a link each way between every two controllers.
import ./readings { Id, per_controller }

// What a receiver has by the slot's deadline. A message that's too late is lost, and may turn up in
// a later round as a replacement.
pub type Fate<T> = delivered | lost | replaced(T)

// What happens on the faulty controller's links in one time slot, by peer. There's no way to name
// a link between two honest controllers.
pub data Interference<T: Copy> {
  outgoing: [Fate<T>; 4] = [:delivered; 4],
  is_incoming_lost: [Bool; 4] = [false; 4],
}

pub fn Fate.apply<T: Copy>(self, message: T?) -> T? {
  match self {
    :delivered => message
    :lost => none
    :replaced(other) => other
  }
}

// Returns the receiver's inbox, when each controller has sent its peers one message or none.
pub fn deliver<T: Copy + Equal>(
  sent: [T?; 4],
  receiver: Id,
  faulty: Id?,
  interference: Interference<T>,
) -> [T?; 4] {
  // A message between two honest controllers is never lost or changed.
  claim every sender in 0..4 {
    if sender != receiver and faulty != sender and faulty != receiver {
      identical(result[sender], sent[sender])
    }
  }

  per_controller(sender => {
    if sender == receiver { return none }
    if faulty == sender { return interference.outgoing[receiver].apply(sent[sender]) }
    if faulty == receiver and interference.is_incoming_lost[sender] { return none }
    sent[sender]
  })
}
