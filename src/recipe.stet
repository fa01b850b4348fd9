// A recipe, and the text that a user writes it in.
import ./readings { Temperature }
import ./rounds { Rounds }
import ./syntax { InvalidLine, Line, filled_lines, number_after, read_degrees, read_rounds }

// Each limit is the most rounds that its stage may take.
pub data Recipe {
  heat_to: Temperature,
  heat_limit: Rounds,
  hold_for: Rounds,
  hold_limit: Rounds,
  cool_to: Temperature,
  cool_limit: Rounds,
} where hold_for <= hold_limit, cool_to < heat_to

table Problem      | message: Str {
  expected_heat    | "expected `heat to DEGREES within N rounds`"
  expected_hold    | "expected `hold for N rounds within N rounds`"
  expected_cool    | "expected `cool to DEGREES within N rounds`"
  expected_end     | "nothing may follow the cooling step"
  bad_temperature  | "a temperature is a number with at most one decimal place, such as 116.5"
  bad_rounds       | "a number of rounds is a whole number from 1 to 2^63 - 1"
  hold_too_long    | "the hold is longer than its own limit, so no batch could pass"
  cooling_too_warm | "the cooling temperature has to be below the heating temperature"
}

// Unlike a log or a script, a recipe has to have its words in lower case.
pub fn parse(text: Str) -> Recipe {
  lines = filled_lines(text)

  heat = step(lines, 0, :expected_heat)
  ["heat", "to", hot, "within", heat_count, "rounds" | "round"] =
    heat.text.words().list() else fail invalid(heat.number, :expected_heat)
  heat_to = parse_degrees(heat, hot)
  heat_limit = parse_rounds(heat, heat_count)

  hold = step(lines, 1, :expected_hold)
  ["hold", "for", needed, "rounds" | "round", "within", allowed, "rounds" | "round"] =
    hold.text.words().list() else fail invalid(hold.number, :expected_hold)
  hold_for = parse_rounds(hold, needed)
  hold_limit = parse_rounds(hold, allowed)
  if hold_for > hold_limit { fail invalid(hold.number, :hold_too_long) }

  cool = step(lines, 2, :expected_cool)
  ["cool", "to", cold, "within", cool_count, "rounds" | "round"] =
    cool.text.words().list() else fail invalid(cool.number, :expected_cool)
  cool_to = parse_degrees(cool, cold)
  cool_limit = parse_rounds(cool, cool_count)
  if cool_to >= heat_to { fail invalid(cool.number, :cooling_too_warm) }

  if lines.get(3) is some(extra) { fail invalid(extra.number, :expected_end) }
  Recipe { heat_to, heat_limit, hold_for, hold_limit, cool_to, cool_limit }
}

fn step(lines: [Line], position: Int, if_missing: Problem) -> Line {
  lines.get(position) else fail invalid(number_after(lines), if_missing)
}

fn parse_degrees(line: Line, word: Str) -> Temperature {
  read_degrees(word) else fail invalid(line.number, :bad_temperature)
}

fn parse_rounds(line: Line, word: Str) -> Rounds {
  read_rounds(word) else fail invalid(line.number, :bad_rounds)
}

fn invalid(number: Int, problem: Problem) -> InvalidLine {
  InvalidLine { file: :recipe, number, message: problem.message }
}
