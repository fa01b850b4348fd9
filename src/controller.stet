// The rules that each controller follows. A round has two time slots: reports in the first, and
// relays in the second. A controller acts at each slot's deadline on whatever has come by then, so
// a silent peer can't make it wait. It doesn't know which peer is faulty.
import ./agreement { account, common_list }
import ./cook { Cook, Valves }
import ./lockout { QuietCount }
import ./readings { Id, Readings, Temperature, median, no_readings, per_controller }
import ./recipe { Recipe }
import ./rounds { Rounds }

// A message doesn't name its sender. Each peer has its own link, so nobody can pose as another, and
// an inbox has a place for each link.
pub data Report { round: Int, reading: Temperature }
pub data Relay { round: Int, heard: Readings }

pub type Controller {
  pub readonly id: Id,
  pub readonly round: Int = 0,
  pub readonly heard: Readings = no_readings,
  pub readonly relays: [Readings; 4] = [no_readings; 4],
  pub readonly list: Readings = no_readings,
  pub readonly cook: Cook,

  // The quiet rounds in a row that lock a peer out, or none if they never do.
  pub readonly lockout: Rounds?,
  pub readonly quiet_counts: [QuietCount; 4],
}
  claim if @lockout is none { @quiet_counts == [QuietCount(); 4] }

pub fn Controller.new(id: Id, recipe: Recipe, lockout: Rounds? = none) -> Controller {
  Controller { id, cook: Cook(recipe), lockout, quiet_counts: [QuietCount(); 4] }
}

// Starts the next round, and returns the report to send to every peer, if there's a reading.
pub fn Controller.report(edit self, reading: Temperature?) -> Report? {
  @round += 1
  @heard = per_controller(source => if source == @id { reading } else { none })
  Report { round: @round, reading: try reading }
}

// Runs at the deadline for reports, and returns the relay to send to every peer.
pub fn Controller.relay(edit self, inbox: [Report?; 4]) -> Relay {
  // A report from another round is ignored.
  claim every peer in 0..4 {
    if peer != @id and inbox[peer]?.round != @round { @heard[peer] is none }
  }

  claim result.heard == @heard and result.round == @round
  claim every peer in 0..4 {
    if peer != @id and inbox[peer] is some(report) and report.round == @round {
      @heard[peer] == report.reading
    }
  }

  @heard = per_controller(peer => {
    if peer == @id { return @heard[peer] }
    if inbox[peer] is some(report) and report.round == @round { report.reading } else { none }
  })

  Relay { round: @round, heard: @heard }
}

// Runs at the deadline for relays, and returns this controller's vote on the valves. `is_last` says
// that the log has no more rounds.
pub fn Controller.decide(edit self, inbox: [Relay?; 4], is_last: Bool = false) -> Valves {
  // A relay from another round is ignored.
  claim every peer in 0..4 {
    if inbox[peer]?.round != @round { @relays[peer] == no_readings }
  }

  claim every peer in 0..4 {
    if inbox[peer] is some(relay) and relay.round == @round { @relays[peer] == relay.heard }
  }

  claim @heard == old @heard
    and @id == old @id
    and @round == old @round
    and @lockout == old @lockout
  claim @follows_quiet_counts((old self).quiet_counts)
  claim @cook == (old @cook).after(median(@list)).ended_if(is_last)
  claim @is_moved_by_median(old @cook)
  claim result == @cook.valves(median(@list))

  @relays = per_controller(peer => {
    if inbox[peer] is some(relay) and relay.round == @round { relay.heard } else { no_readings }
  })

  @list = common_list(@id, @heard, @relays)
  if @lockout is some(limit) {
    // A lockout starts in the round after the one that completes its count. So the entries have to
    // be emptied by the counts that this round began with, before those are updated.
    @list = per_controller(source => if @is_locked_out(source) { none } else { @list[source] })
    @quiet_counts =
      per_controller(source => @quiet_counts[source].after(@round, @quiet_to(source), limit))
  }

  agreed = median(@list)
  @cook = @cook.after(agreed).ended_if(is_last)
  @cook.valves(agreed)
}

// Whether the list and the counts follow from what was heard in this round, and from the counts
// that it began with. Only an earlier round's lockout empties an entry.
pub spec fn Controller.follows_quiet_counts(self, earlier_counts: [QuietCount; 4]) -> Bool {
  every source in 0..4 {
    earlier = earlier_counts[source]
    entry = if earlier.locked_out_in is none {
      common_list(@id, @heard, @relays)[source]
    } else {
      none
    }

    counted = if @lockout is some(limit) {
      earlier.after(@round, @quiet_to(source), limit)
    } else {
      earlier
    }

    @list[source] == entry and @quiet_counts[source] == counted
  }
}

// What the cluster's proofs need of `Cook.after`, which they can't assume to return.
pub spec fn Controller.is_moved_by_median(self, earlier: Cook) -> Bool {
  is_hot = median(@list) is some(agreed) and agreed >= earlier.recipe.heat_to
  @cook.held <= earlier.held + Int(is_hot)
    and if @cook.verdict == :flagged(:too_few_readings) {
      @cook.verdict == earlier.verdict or median(@list) is none
    }
}

fn Controller.is_locked_out(self, source: Id) -> Bool {
  @quiet_counts[source].locked_out_in is not none
}

// Which of a source's witnesses had no report from it in this round, as far as this one was told.
pub fn Controller.quiet_to(self, source: Id) -> [Bool; 4] {
  per_controller(
    witness => witness != source and account(@id, @heard, @relays, witness, source) is none
  )
}
