// Four controllers on the simulated network. The claims here hold for every attack, and not just
// those that the simulator's faults make.
part cluster_specs, cluster_proofs

import ./controller { Controller, Relay, Report }
import ./cook { Cook, Valves }
import ./network { Fate, Interference, deliver }
import ./readings {
  Id, Readings, Temperature, at_least, at_most, has_honest_readings, honest_only, how_many, median,
  no_readings, per_controller,
}
import ./recipe { Recipe }
import ./rounds { Rounds }

// Everything that the faulty controller does wrong in one round. It runs the same rules as the
// others, but any message that it sends can be replaced, so it may as well be running anything.
pub data Attack {
  reports: Interference<Report> = Interference {},
  relays: Interference<Relay> = Interference {},
  vote: Fate<Valves> = :delivered,
}

pub type Cluster {
  pub readonly faulty: Id?,
  pub readonly controllers: [Controller; 4],

  // The rounds so far in which at least two honest sensors met the recipe's temperature.
  hot_rounds: ProofOnly<Int> = proof_only(0),
}
  claim every id in 0..4 { @controllers[id].id == id }

  // All four share the same deadlines.
  claim every id in 0..4 { @controllers[id].round == @controllers[0].round }

  // The honest controllers have identical lists. They also have the same stage, hold time and
  // verdict after every round, so they pass or flag the batch in the same round.
  claim every id in 0..4 {
    if @faulty != id {
      in_step(@controllers[id], @controllers[first_honest(@faulty)])
    }
  }

  // All four have the same limit on quiet rounds.
  claim every id in 0..4 { @controllers[id].lockout == @controllers[0].lockout }

  // The honest ones keep the same count of the faulty one's quiet rounds, so they lock it out in
  // the same round.
  claim every id in 0..4 {
    if @faulty is some(liar) and liar != id {
      @controllers[id].quiet_counts[liar] == @controllers[first_honest(@faulty)].quiet_counts[liar]
    }
  }

  // They never lock out one of their own, since only the liar can say that it had no report.
  claim keeps_honest_peers(@controllers, @faulty)

  // A faulty controller can't get a batch flagged by withholding readings.
  claim @controllers[first_honest(@faulty)].cook.verdict != :flagged(:too_few_readings)

  // A liar can't earn hold time that the honest sensors don't support.
  claim @controllers[first_honest(@faulty)].cook.held <= @hot_rounds
  claim @hot_rounds <= @controllers[first_honest(@faulty)].round

// The spokesman's place. Cluster's own claims use this, since `spokesman` relies on those claims.
fn first_honest(faulty: Id?) -> Id {
  claim faulty != result

  if faulty == 0 { 1 } else { 0 }
}

pub fn Cluster.new(recipe: Recipe, faulty: Id?, lockout: Rounds? = none) -> Cluster {
  claim result.faulty == faulty and result.spokesman().cook == Cook(recipe)
  claim result.spokesman().round == 0 and result.spokesman().lockout == lockout
  claim result.locked_out_in() is none and result.quiet_rounds() == 0

  Cluster { faulty, controllers: per_controller(id => Controller(id, recipe, lockout)) }
}

// An honest controller, which can speak for them all.
pub fn Cluster.spokesman(self) -> Controller {
  claim @faulty != result.id and result == @controllers[result.id]

  @controllers[first_honest(@faulty)]
}

// The round in which the honest controllers locked the faulty one out, if they have.
pub fn Cluster.locked_out_in(self) -> Int? { @spokesman().quiet_counts[try @faulty].locked_out_in }

// Runs one round on these sensor readings, and returns what the valves do. `is_last` says that the
// log has no more rounds.
pub fn Cluster.run_round(
  edit self,
  sensed: Readings,
  attack: Attack,
  is_last: Bool = false,
) -> Valves {
  proved require has_honest_readings(sensed, @faulty)
  claim @faulty == old @faulty and @spokesman().round == (old self).spokesman().round + 1

  // Every honest controller's list has every honest controller's true reading.
  claim lists_honest_readings(@controllers, @faulty, sensed)

  // From the faulty controller, each honest one hears just what the attack tells it.
  claim hears_liars_reports(@controllers, @faulty, sensed, attack.reports)
  claim hears_liars_relays(@controllers, @faulty, attack.relays)

  // No attack touches a message between two honest controllers.
  claim is_heard_truly(@controllers, @faulty, sensed)

  // The attack reaches the relays and the vote too. If it didn't, the other claims would only be
  // about a liar that relays and votes honestly.
  claim before Controller.decide(node, inbox) {
    if (old @faulty) is some(liar) and liar != node.id {
      is_fate_of(inbox[liar], attack.relays.outgoing[node.id])
    }
  }

  claim last tally returned result
  claim before tally(cast) {
    if (old @faulty) is some(liar) { is_fate_of(cast[liar], attack.vote) }
  }

  // Enough quiet rounds in a row lock the faulty controller out, from the next round on.
  claim @spokesman().lockout == (old self).spokesman().lockout
  claim @counts_toward_lockout(old self)
  claim @upholds_lockout(old self, sensed)

  // Until then, its entry is the value that two honest controllers heard from it.
  claim if @faulty is some(liar) and (old self).locked_out_in() is none {
    is_majority_report(@spokesman().list[liar], @controllers, liar)
  }

  // There's always a median. At least two honest readings are that hot, and one is that cool.
  claim median(@spokesman().list) is some(agreed)
    and at_least(honest_only(sensed, @faulty), agreed) >= 2
    and at_most(honest_only(sensed, @faulty), agreed) >= 1

  // That median drives the recipe.
  claim @spokesman().cook
    == (old self).spokesman().cook.after(median(@spokesman().list)).ended_if(is_last)

  // The valves do what the honest controllers ask. Taking each choice of faulty controller in turn,
  // with 4 for none, keeps this proof well within the search's limit.
  claim result == @spokesman().cook.valves(median(@spokesman().list)) by { cases @faulty else 4 }

  var nodes = @controllers
  relays = exchange_reports(edit nodes, sensed, @faulty, attack.reports)
  votes = exchange_relays(edit nodes, relays, @faulty, attack.relays, is_last)
  proof same_lists(self, nodes, sensed)
  proof same_counts(self, nodes, sensed)
  spec first = first_honest(@faulty)
  prove every id in 0..4 {
    if @faulty != id { in_step(nodes[id], nodes[first]) }
  }

  prove median(nodes[first].list) is some(agreed)
    and at_least(honest_only(sensed, @faulty), agreed) >= 2
  spec heat_to = @spokesman().cook.recipe.heat_to
  spec is_hot = at_least(honest_only(sensed, @faulty), heat_to) >= 2
  prove nodes[first].cook.held <= @controllers[first].cook.held + Int(is_hot)
  @controllers = nodes
  @hot_rounds = proof_only(@hot_rounds + Int(is_hot))
  tally(per_controller(id => if @faulty == id { attack.vote.apply(votes[id]) } else { votes[id] }))
}

// A round's first time slot. Returns the relay that each controller then sends.
fn exchange_reports(
  edit nodes: [Controller; 4],
  sensed: Readings,
  faulty: Id?,
  interference: Interference<Report>,
) -> [Relay?; 4] {
  proved require every id in 0..4 { nodes[id].id == id and nodes[id].round == nodes[0].round }
  claim every id in 0..4 {
    node = nodes[id]
    earlier = (old nodes)[id]
    node.id == id
      and node.round == earlier.round + 1
      and node.lockout == earlier.lockout
      and node.cook == earlier.cook
      and node.quiet_counts == earlier.quiet_counts
  }

  claim every id in 0..4 {
    result[id] == Relay { round: nodes[id].round, heard: nodes[id].heard }
  }

  claim hears_honest_reports(nodes, faulty, sensed)
  claim hears_liars_reports(nodes, faulty, sensed, interference)

  reports = [
    nodes[0].report(sensed[0]),
    nodes[1].report(sensed[1]),
    nodes[2].report(sensed[2]),
    nodes[3].report(sensed[3]),
  ]
  inboxes = per_controller(id => deliver(reports, id, faulty, interference))
  [
    nodes[0].relay(inboxes[0]),
    nodes[1].relay(inboxes[1]),
    nodes[2].relay(inboxes[2]),
    nodes[3].relay(inboxes[3]),
  ]
}

// Its second slot. Returns the vote that each controller then casts.
fn exchange_relays(
  edit nodes: [Controller; 4],
  relays: [Relay?; 4],
  faulty: Id?,
  interference: Interference<Relay>,
  is_last: Bool,
) -> [Valves; 4] {
  proved require every id in 0..4 {
    relays[id] == Relay { round: nodes[0].round, heard: nodes[id].heard }
  }

  proved require every id in 0..4 { nodes[id].id == id and nodes[id].round == nodes[0].round }
  claim every id in 0..4 {
    node = nodes[id]
    earlier = (old nodes)[id]
    node.id == id
      and node.round == earlier.round
      and node.lockout == earlier.lockout
      and node.heard == earlier.heard
  }

  claim every id in 0..4 { nodes[id].follows_quiet_counts((old nodes)[id].quiet_counts) }
  claim every id in 0..4 {
    nodes[id].cook == (old nodes)[id].cook.after(median(nodes[id].list)).ended_if(is_last)
  }

  claim every id in 0..4 { nodes[id].is_moved_by_median((old nodes)[id].cook) }
  claim every id in 0..4 { result[id] == nodes[id].cook.valves(median(nodes[id].list)) }
  claim hears_honest_relays(nodes, faulty)
  claim hears_liars_relays(nodes, faulty, interference)

  inboxes = per_controller(id => deliver(relays, id, faulty, interference))
  [
    nodes[0].decide(inboxes[0], is_last),
    nodes[1].decide(inboxes[1], is_last),
    nodes[2].decide(inboxes[2], is_last),
    nodes[3].decide(inboxes[3], is_last),
  ]
}

// The valves are wired to open only on three votes.
fn tally(votes: [Valves?; 4]) -> Valves {
  claim (result == :steam) == (how_many(id => votes[id] == :steam) >= 3)
  claim (result == :water) == (how_many(id => votes[id] == :water) >= 3)

  if votes.count(vote => vote == :steam) >= 3 { return :steam }
  if votes.count(vote => vote == :water) >= 3 { :water } else { :shut }
}
