// Why honest controllers that hear one another truly end a round with the same list and lockout.
part of cluster

// Whether `nodes` could be this cluster's controllers after a round on these readings.
spec fn Cluster.leads_to(self, nodes: [Controller; 4], sensed: Readings) -> Bool {
  has_honest_readings(sensed, @faulty)
    and is_heard_truly(nodes, @faulty, sensed)
    and every id in 0..4 {
      node = nodes[id]
      node.id == id
        and node.round == nodes[0].round
        and node.lockout == @controllers[id].lockout
        and node.follows_quiet_counts(@controllers[id].quiet_counts)
    }
}

// Two honest witnesses outvote whatever the liar says of a third. The liar's own witnesses are all
// honest, so each of them has the same three accounts of it.
proof fn same_lists(cluster: Cluster, nodes: [Controller; 4], sensed: Readings) {
  require cluster.leads_to(nodes, sensed)

  spec faulty = cluster.faulty
  spec first = first_honest(faulty)
  claim lists_honest_readings(nodes, faulty, sensed)
  claim every id in 0..4 {
    if faulty is some(liar) and liar != id { nodes[id].list[liar] == nodes[first].list[liar] }
  }

  claim if faulty is some(liar) {
    if cluster.locked_out_in() is none {
      is_majority_report(nodes[first].list[liar], nodes, liar)
    } else {
      nodes[first].list[liar] is none
    }
  }
}

// The same goes for the accounts of who had no report.
proof fn same_counts(cluster: Cluster, nodes: [Controller; 4], sensed: Readings) {
  require cluster.leads_to(nodes, sensed)

  spec faulty = cluster.faulty
  spec first = first_honest(faulty)
  claim keeps_honest_peers(nodes, faulty) by { cases faulty else 4 }
  claim every id in 0..4 {
    if faulty is some(liar) and liar != id {
      earlier = cluster.controllers[first].quiet_counts[liar]
      quiet_to = per_controller(peer => peer != liar and nodes[peer].heard[liar] is none)
      nodes[id].quiet_counts[liar]
        == if nodes[first].lockout is some(limit) {
          earlier.after(nodes[first].round, quiet_to, limit)
        } else {
          earlier
        }
    }
  } by {
    cases faulty else 4
  }
}
