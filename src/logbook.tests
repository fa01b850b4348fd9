import ./readings { Temperature, per_controller }
import ./samples { Tenths, damaged }

const heading = "round,A,B,C,D\n"
const example = "{heading}1,20.1,19.8,20,20.3\n2,31.4,,31.6,31.5\n"

fn rejection(text: Str, faulty: Id? = none) -> (Int, Text)? {
  _ = parse(text, faulty) catch e { return (e.number, e.message) }
  none
}

fn at_line(number: Int, problem: Problem) -> (Int, Text) { (number, problem.message()) }

test "each reading is read into its own round and place" {
  expect parse(example, 1).rounds == [[20.1, 19.8, 20.0, 20.3], [31.4, none, 31.6, 31.5]]
}

test "comments, spacing, either case and a spreadsheet's files are accepted" {
  text = """
    \u{feff}# batch 12, line 3

    Round , a,b ,C,\td
     1, 20.1, 19.8, 20, 20.3  # lid on
      \t
    2,31.4,  ,31.6,31.5
    """
  expect parse(text.replace("\n", "\r\n"), 1).rounds == parse(example, 1).rounds
}

test "any log reads back" (first: [Tenths; 4], rest: List<[Tenths; 4]>) {
  var text = Text(heading), rounds = List<Readings>()
  for at, tenths in [first] + rest {
    [a, b, c, d] = per_controller(id => Temperature.units(tenths[id]))
    text.add("{at + 1},{a},{b},{c},{d}\n")
    rounds.push([a, b, c, d])
  }

  expect parse(text, none).rounds == rounds
}

test "the heading and a first round have to be there" {
  expect rejection("") == at_line(1, :expected_heading)
  wrong = each("1,20,20,20,20", "round,A,B,D,C", "round,A,B,C", "round,A,B,C,D,", "round;A;B;C;D")
  expect rejection("# batch 12\n{wrong}\n1,20,20,20,20") == at_line(2, :expected_heading)
  expect rejection("\n{heading}") == at_line(3, :expected_round(1))
}

test "the rounds count up from 1, with none skipped or repeated" {
  expect rejection("{heading}{each(0, 2)},20,20,20,20") == at_line(2, :expected_round(1))
  second = each("1", "3", "", "2.0", "+2", "two")
  expect rejection("{heading}1,20,20,20,20\n\n{second},20,20,20,20")
    == at_line(4, :expected_round(2))
}

test "a round has four readings" {
  row = each("1", "1,20,20,20", "1,20,20,20,20,", "1,20,20,20,20,5")
  expect rejection("{heading}{row}", 3) == at_line(2, :wrong_field_count)
}

test "only the faulty controller's reading may be empty, and nobody's may be wrong" {
  id: Id = each(0..4)
  faulty: Id? = each(none, 0, 1, 2, 3)
  row = [0, 1, 2, 3].map(column => if column == id { "?" } else { "20" }).join(",")
  expect rejection("{heading}1,{row.replace("?", "10000")}", faulty) == at_line(2, :bad_reading(id))
  expect rejection("{heading}1,{row.replace("?", "")}", faulty)
    == if faulty == id { none } else { at_line(2, :empty_reading(id)) }
}

test "a spreadsheet's #N/A starts a comment" {
  expect rejection("{heading}1,110,#N/A,110,110", 1) == at_line(2, :wrong_field_count)
  expect parse("{heading}1,110,110,110,#N/A", 3).rounds == [[110.0, 110.0, 110.0, none]]
}

test "a damaged log is read or refused, with no panic" (position: u16, new_byte: u8?) {
  _ = rejection(damaged(example, position, new_byte), 1)
}
