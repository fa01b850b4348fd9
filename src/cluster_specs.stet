// The rules that the claims about a cluster go by. None of this is built.
//
// Those that take `nodes` are also claimed partway through a round, when there's no whole Cluster.
part of cluster

spec fn in_step(a: Controller, b: Controller) -> Bool {
  a.round == b.round and a.list == b.list and a.cook == b.cook
}

// Whether what arrived is what the attack chose for that message.
spec fn is_fate_of<T: Copy + Equal>(arrived: T?, fate: Fate<T>) -> Bool {
  match fate {
    :delivered => arrived is not none
    :lost => arrived is none
    :replaced(lie) => arrived == lie
  }
}

// Whether each honest controller has just the report that the attack chose for it. One from another
// round counts as none.
spec fn hears_liars_reports(
  nodes: [Controller; 4],
  faulty: Id?,
  sensed: Readings,
  interference: Interference<Report>,
) -> Bool {
  every id in 0..4 {
    if faulty is some(liar) and liar != id {
      nodes[id].heard[liar] == match interference.outgoing[id] {
        :delivered => sensed[liar]
        :lost => none
        :replaced(lie) => if lie.round == nodes[id].round { some(lie.reading) } else { none }
      }
    }
  }
}

// The same, for the liar's relays.
spec fn hears_liars_relays(
  nodes: [Controller; 4],
  faulty: Id?,
  interference: Interference<Relay>,
) -> Bool {
  every id in 0..4 {
    if faulty is some(liar) and liar != id {
      nodes[id].relays[liar] == match interference.outgoing[id] {
        :delivered => nodes[liar].heard
        :lost => no_readings
        :replaced(lie) => if lie.round == nodes[id].round { lie.heard } else { no_readings }
      }
    }
  }
}

// Whether each honest controller has heard every honest sensor's reading, including its own.
spec fn hears_honest_reports(nodes: [Controller; 4], faulty: Id?, sensed: Readings) -> Bool {
  every id in 0..4 {
    every peer in 0..4 {
      if faulty != id and faulty != peer { nodes[id].heard[peer] == sensed[peer] }
    }
  }
}

// Whether each honest controller has its honest peers' relays, just as they were made.
spec fn hears_honest_relays(nodes: [Controller; 4], faulty: Id?) -> Bool {
  every id in 0..4 {
    every peer in 0..4 {
      if faulty != id and faulty != peer and id != peer {
        nodes[id].relays[peer] == nodes[peer].heard
      }
    }
  }
}

// Whether no message between two honest controllers was lost or changed.
pub spec fn is_heard_truly(nodes: [Controller; 4], faulty: Id?, sensed: Readings) -> Bool {
  hears_honest_reports(nodes, faulty, sensed) and hears_honest_relays(nodes, faulty)
}

// Whether every honest controller's list has every honest controller's true reading.
pub spec fn lists_honest_readings(nodes: [Controller; 4], faulty: Id?, sensed: Readings) -> Bool {
  every id in 0..4 {
    every source in 0..4 {
      if faulty != id and faulty != source { nodes[id].list[source] == sensed[source] }
    }
  }
}

// Whether `entry` is the value that two honest controllers heard from the liar, or is empty if no
// two heard the same.
spec fn is_majority_report(entry: Temperature?, nodes: [Controller; 4], liar: Id) -> Bool {
  every told: Temperature {
    (entry == told) == (how_many(id => id != liar and nodes[id].heard[liar] == told) >= 2)
  }
}

// Whether no honest controller has counted a quiet round for another, or locked it out.
spec fn keeps_honest_peers(nodes: [Controller; 4], faulty: Id?) -> Bool {
  every id in 0..4 {
    every source in 0..4 {
      if faulty != id and faulty != source {
        count = nodes[id].quiet_counts[source]
        count.locked_out_in is none and count.quiet_rounds == 0
      }
    }
  }
}

// The honest controllers' count of the faulty one's quiet rounds in a row.
pub spec fn Cluster.quiet_rounds(self) -> Int {
  if @faulty is some(liar) { @spokesman().quiet_counts[liar].quiet_rounds } else { 0 }
}

// Whether at least two of the faulty controller's peers had no report from it in the latest round.
pub spec fn Cluster.is_quiet(self) -> Bool {
  @faulty is some(liar) and how_many(id => id != liar and @controllers[id].heard[liar] is none) >= 2
}

// The lockout's rule for one round, until there's a lockout. A quiet round adds to the count, and
// any other starts it again. The round in which it reaches the limit is that of the lockout.
pub spec fn Cluster.counts_toward_lockout(self, earlier: Cluster) -> Bool {
  if earlier.locked_out_in() is not none { return true }
  is_counted = if @spokesman().lockout is some(limit) {
    @quiet_rounds() == if @is_quiet() { min(earlier.quiet_rounds() + 1, limit) } else { 0 }
  } else {
    true
  }

  is_at_limit = @spokesman().lockout == @quiet_rounds()
  is_counted and @locked_out_in() == if is_at_limit { some(@spokesman().round) } else { none }
}

// Its rule for each round after a lockout, which stands, and leaves only the honest readings.
pub spec fn Cluster.upholds_lockout(self, earlier: Cluster, sensed: Readings) -> Bool {
  if earlier.locked_out_in() is none { return true }
  @locked_out_in() == earlier.locked_out_in() and @spokesman().list == honest_only(sensed, @faulty)
}
