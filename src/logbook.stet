// A real batch's readings, and the CSV that they're logged in.
import ./readings { Id, Readings, has_honest_readings, letters, no_readings }
import ./syntax {
  InvalidLine, Line, filled_lines, number_after, read_strict_degrees, read_strict_rounds,
  strict_degrees_rule,
}

pub type Logbook {
  // The only controller whose readings may be empty.
  pub readonly faulty: Id?,
  pub readonly rounds: List<Readings>,
}
  claim @rounds.size >= 1
  claim every sensed in @rounds { has_honest_readings(sensed, @faulty) }

type Problem =
  | expected_heading
  | expected_round(Int)
  | wrong_field_count
  | bad_reading(Id)
  | empty_reading(Id)

fn Problem.message(self) -> Text {
  match self {
    :expected_heading => "expected the heading `round,A,B,C,D`"
    :expected_round(round) => "expected round {round}"
    :wrong_field_count => "expected five fields: the round, and the readings of A, B, C and D"
    :bad_reading(id) => "{letters[id]}'s reading is wrong: {strict_degrees_rule}"
    :empty_reading(id) => "{letters[id]}'s reading is empty, which needs --faulty {letters[id]}"
  }
}

pub fn parse(text: Str, faulty: Id?) -> Logbook {
  claim if succeeds { result.faulty == faulty }

  lines = filled_lines(text)
  heading = lines.first() else fail invalid(number_after(lines), :expected_heading)
  if fields(heading).join(",").lower_ascii() != "round,a,b,c,d" {
    fail invalid(heading.number, :expected_heading)
  }

  var rounds = List<Readings>()
  for line in lines[1..] { rounds.push(parse_round(line, rounds.size + 1, faulty)) }
  if rounds.is_empty() { fail invalid(number_after(lines), :expected_round(1)) }
  Logbook { faulty, rounds }
}

fn parse_round(line: Line, round: Int, faulty: Id?) -> Readings {
  claim if succeeds { has_honest_readings(result, faulty) }

  row = fields(line)
  if row.size != 5 { fail invalid(line.number, :wrong_field_count) }
  if read_strict_rounds(row[0]) != round { fail invalid(line.number, :expected_round(round)) }
  var sensed = no_readings
  for id in 0..4 {
    field = row[id + 1]
    if not field.is_empty() {
      sensed[id] = read_strict_degrees(field) else fail invalid(line.number, :bad_reading(id))
    } else if faulty != id {
      fail invalid(line.number, :empty_reading(id))
    }
  }

  sensed
}

fn fields(line: Line) -> List<Str> { line.text.split(',').map(field => field.trim()) }

fn invalid(number: Int, problem: Problem) -> InvalidLine {
  InvalidLine { file: :log, number, message: problem.message() }
}
