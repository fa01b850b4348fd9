import ./samples { damaged, recipe_text, tuna }

const example: [u8] = embed "../recipes/tuna.txt"

const heat = "heat to 116 within 30 rounds\n"
const hold = "hold for 55 rounds within 65 rounds\n"
const cool = "cool to 40 within 30 rounds\n"

fn rejection(text: Str) -> (Int, Text)? {
  _ = parse(text) catch e { return (e.number, e.message) }
  none
}

fn at_line(number: Int, problem: Problem) -> (Int, Text) { (number, problem.message) }

test "the example recipe is read" { expect parse(example.utf8_lossy()) == tuna }

test "comments, spacing and Windows files are accepted" {
  text = "\u{feff}  heat\tto 116 within 30 rounds # vent first\n\n{hold}{cool}"
  expect parse(text.replace("\n", "\r\n")) == tuna
}

test "a number may have a plus sign, and degrees may be beyond a log's range" {
  expect parse("heat to +10000 within +30 rounds\n{hold}{cool}")
    == Recipe { ..tuna, heat_to: 10000.0 }
}

test "any recipe reads back" (recipe: Recipe) { expect parse(recipe_text(recipe)) == recipe }

test "the three steps have to be there, in order" {
  expect rejection("") == at_line(1, :expected_heat)
  expect rejection("# tuna\n{hold}{heat}{cool}") == at_line(2, :expected_heat)
  expect rejection("{heat}{cool}") == at_line(2, :expected_hold)
  expect rejection("{heat}{hold}") == at_line(3, :expected_cool)
  expect rejection("{heat}{hold}cool to 40 within 30 hours") == at_line(3, :expected_cool)
  expect rejection("{heat}{hold}{cool}{cool}") == at_line(4, :expected_end)
}

test "a number is refused rather than rounded" {
  degrees = each("hot", "116.05", "116,5", "nan", "99999999999999999999")
  expect rejection("heat to {degrees} within 30 rounds") == at_line(1, :bad_temperature)
  count = each("0", "-1", "1.5", "9223372036854775808")
  expect rejection("heat to 116 within {count} rounds") == at_line(1, :bad_rounds)
}

test "steps that contradict each other are refused" {
  expect rejection("{heat}hold for 2 rounds within 1 round\n{cool}") == at_line(2, :hold_too_long)
  expect rejection("{heat}hold for 1 round within 1 round\n{cool}") is none
  expect rejection("{heat}{hold}cool to 116 within 30 rounds") == at_line(3, :cooling_too_warm)
}

test "a damaged recipe is read or refused, with no panic" (position: u16, new_byte: u8?) {
  _ = rejection(damaged(example, position, new_byte))
}
