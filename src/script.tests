import ./rounds { Rounds }
import ./samples { damaged }

const example = """
  20-74 report to all adds -0.4
  30 report to A says 146.0
  30-31 relay C to D lost
  """

// B is the faulty controller.
fn rejection(text: Str) -> (Int, Text)? {
  _ = parse(text, 1) catch e { return (e.number, e.message) }
  none
}

fn at_line(number: Int, problem: Problem) -> (Int, Text) { (number, problem.message) }

fn range(first: Rounds, last: Rounds) -> RoundRange { RoundRange { first, last } }

test "each line is read as a cue" {
  expect parse(example, 1).cues == [
    Cue { rounds: range(20, 74), topic: :report, audience: :all, lie: :adds(-0.4) },
    Cue { rounds: range(30, 30), topic: :report, audience: :only(0), lie: :says(146.0) },
    Cue { rounds: range(30, 31), topic: :relay(2), audience: :only(3), lie: :lost },
  ]
}

test "comments, spacing, either case and Windows files are accepted" {
  text = """
    \u{feff}# B lies to A

     20-74\treport  to ALL adds -0.4  # just a little
    30 Report to a says 146
    30-31 relay c to d lost
    """
  expect parse(text.replace("\n", "\r\n"), 1).cues == parse(example, 1).cues
}

test "an empty script, the furthest rounds and a relay to its own source are allowed" {
  expect parse(each("", "\u{feff}", "\n# nothing yet\n"), 1).cues.is_empty()
  expect rejection("1-9223372036854775807 report to all lost\n7-7 relay A to A lost") is none
}

test "a bad line is refused, with its number" {
  for (line, problem) in [
    ("5", Problem.expected_cue),
    ("report to A lost", Problem.expected_cue),
    ("5 report A lost", Problem.expected_cue),
    ("5 report C to A lost", Problem.expected_cue),
    ("5 relay to A lost", Problem.expected_cue),
    ("5 report to", Problem.expected_cue),
    ("5 relay all to A lost", Problem.bad_source),
    ("5 relay b to all lost", Problem.faulty_source),
    ("5 report to E lost", Problem.bad_peer),
    ("5 report to B lost", Problem.faulty_peer),
    ("5 relay C to b lost", Problem.faulty_peer),
    ("5 report to A", Problem.expected_lie),
    ("5 report to A says", Problem.expected_lie),
    ("5 report to A lost 1", Problem.expected_lie),
    ("5 report to A adds 1 2", Problem.expected_lie),
    ("5 report to A says 10000", Problem.bad_degrees),
    ("5 report to A adds 0.25", Problem.bad_degrees),
  ] {
    expect rejection("# lies\n\n1 report to A lost\n{line}") == at_line(4, problem)
  }
}

test "the rounds start at 1, and a range can't fall" {
  rounds = each("0", "0-5", "-5", "5-", "5-4", "1-2-3", "1--2", "1.5", "all", "9223372036854775808")
  expect rejection("{rounds} report to A lost") == at_line(1, :bad_rounds)
}

test "neither end of a range may have a plus sign" {
  expect rejection("{each("+2", "+2-3", "2-+3")} report to A lost") == at_line(1, :bad_rounds)
}

test "a damaged script is read or refused, with no panic" (position: u16, new_byte: u8?) {
  _ = rejection(damaged(example, position, new_byte))
}
