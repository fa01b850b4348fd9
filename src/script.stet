// What a scripted controller sends, and the text that a user writes it in.
import ./cluster { Attack }
import ./controller { Relay, Report }
import ./fault { Situation }
import ./network { Fate, Interference }
import ./readings { Id, Readings, Temperature, per_controller }
import ./rounds { RoundRange }
import ./syntax {
  InvalidLine, filled_lines, read_letter, read_range, read_strict_degrees, read_strict_rounds,
  strict_degrees_rule,
}
import ./timeline { Timeline }

// The values that it sends to each peer in a round: its own reading, and each entry of its relay.
pub type Topic = report | relay(Id)
pub type Audience = all | only(Id)
pub type Lie = says(Temperature) | adds(Temperature) | lost

// One line of a script.
pub data Cue { rounds: RoundRange, topic: Topic, audience: Audience, lie: Lie }

pub type Script {
  pub readonly cues: List<Cue>,

  // The lies in those cues, by topic and then by peer, so that a round needn't search them all.
  lies: [[Timeline<Lie>; 4]; 5],
}
  claim every topic: Topic {
    every peer in 0..4 {
      every round: Int {
        @lies[slot(topic)][peer].at(round) == last_lie(@cues, topic, peer, round)
      }
    }
  }

table slot(topic: Topic) -> Int {
  :relay(source) => source
  :report        => 4
}

// The lie of the last line that covers this value, to this peer, in this round.
pub spec fn last_lie(cues: [Cue], topic: Topic, peer: Id, round: Int) -> Lie? {
  cue = try cues.last()
  is_for_peer = cue.audience == :all or cue.audience == :only(peer)
  is_in_range = cue.rounds.first <= round <= cue.rounds.last
  if cue.topic == topic and is_for_peer and is_in_range { return cue.lie }
  last_lie(cues[..cues.size - 1], topic, peer, round)
}

// Whether `sent` is what a line with this lie makes of the truth, or is the truth if there's no
// line.
pub spec fn follows(sent: Temperature?, lie: Lie?, truth: Temperature?) -> Bool {
  match lie {
    none => sent == truth
    some(:says(degrees)) => sent == degrees
    some(:lost) => sent is none
    some(:adds(shift)) => if truth is some(reading) {
      sent is some(told) and told == reading + shift
    } else {
      sent is none
    }
  }
}

// Scripts only what the liar sends. It hears everything, and votes by the rules.
pub fn Script.attack(self, liar: Id, now: Situation) -> Attack {
  Attack {
    reports: Interference { outgoing: per_controller(peer => @report(liar, peer, now)) },
    relays: Interference { outgoing: per_controller(peer => @relay(peer, now)) },
  }
}

fn Script.report(self, liar: Id, peer: Id, now: Situation) -> Fate<Report> {
  reading = @sent(:report, peer, now.round, now.sensed[liar]) else return :lost
  :replaced(Report { round: now.round, reading })
}

fn Script.relay(self, peer: Id, now: Situation) -> Fate<Relay> {
  heard: Readings =
    per_controller(source => @sent(:relay(source), peer, now.round, now.sensed[source]))
  :replaced(Relay { round: now.round, heard })
}

fn Script.sent(self, topic: Topic, peer: Id, round: Int, truth: Temperature?) -> Temperature? {
  claim follows(result, last_lie(@cues, topic, peer, round), truth)

  lie = @lies[slot(topic)][peer].at(round) else return truth
  match lie {
    :says(degrees) => degrees
    :adds(shift) => truth.map(reading => reading + shift)
    :lost => none
  }
}

fn Script.empty() -> Script { Script { cues: [], lies: [[Timeline<Lie>.new(); 4]; 5] } }

fn Script.add(edit self, cue: Cue) {
  claim @cues == old @cues + [cue]

  @cues.push(cue)
  for peer in 0..4 {
    invariant every topic: Topic {
      every id in 0..4 {
        every round: Int {
          @lies[slot(topic)][id].at(round)
            == last_lie(if id < peer { @cues } else { old @cues }, topic, id, round)
        }
      }
    }

    if cue.audience is :only(id) and id != peer { continue }
    @lies[slot(cue.topic)][peer].set(cue.rounds.first, cue.rounds.last, cue.lie)
  }
}

table Problem   | message: Str {
  expected_cue  | "expected `ROUNDS report to PEER LIE` or `ROUNDS relay SOURCE to PEER LIE`"
  bad_rounds    | "the rounds are one such as 30 or a rising range such as 30-37, from 1 to 2^63 - 1"
  bad_source    | "a source is A, B, C or D"
  bad_peer      | "a peer is A, B, C, D or all"
  faulty_source | "the source can't be the faulty controller, whose own reading is its report"
  faulty_peer   | "the peer can't be the faulty controller"
  expected_lie  | "expected `says DEGREES`, `adds DEGREES` or `lost` after the peer"
  bad_degrees   | strict_degrees_rule
}

pub fn parse(text: Str, faulty: Id) -> Script {
  var script = Script.empty()
  for line in filled_lines(text) {
    cue = parse_cue(line.text.lower_ascii().words().list(), faulty) catch problem {
      fail InvalidLine { file: :script, number: line.number, message: problem.message }
    }

    script.add(cue)
  }

  script
}

fn parse_cue(words: [Str], faulty: Id) -> Cue {
  (topic, rest) = match words {
    [_, "report", "to", _, ..] => (Topic.report, words[3..])
    [_, "relay", source, "to", _, ..] => (parse_source(source, faulty), words[4..])
    else => fail Problem.expected_cue
  }

  rounds = read_range(words[0], read_strict_rounds) else fail Problem.bad_rounds
  Cue { rounds, topic, audience: parse_peer(rest[0], faulty), lie: parse_lie(rest[1..]) }
}

fn parse_source(word: Str, faulty: Id) -> Topic {
  source = read_letter(word) else fail Problem.bad_source
  if source == faulty { fail Problem.faulty_source }
  :relay(source)
}

fn parse_peer(word: Str, faulty: Id) -> Audience {
  if word == "all" { return :all }
  peer = read_letter(word) else fail Problem.bad_peer
  if peer == faulty { fail Problem.faulty_peer }
  :only(peer)
}

fn parse_lie(words: [Str]) -> Lie {
  match words {
    ["says", degrees] => :says(read_strict_degrees(degrees) else fail Problem.bad_degrees)
    ["adds", degrees] => :adds(read_strict_degrees(degrees) else fail Problem.bad_degrees)
    ["lost"] => :lost
    else => fail Problem.expected_lie
  }
}
