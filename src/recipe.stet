// A recipe, and the text that a user writes it in.
import ./readings { Temperature }
import ./syntax { filled_lines }

pub type Rounds = Int where it >= 1

// Each limit is the most rounds that its stage may take.
pub data Recipe {
  heat_to: Temperature,
  heat_limit: Rounds,
  hold_for: Rounds,
  hold_limit: Rounds,
  cool_to: Temperature,
  cool_limit: Rounds,
} where hold_for <= hold_limit, cool_to < heat_to

pub table Problem  | message: Str {
  expected_heat    | "expected `heat to DEGREES within N rounds`"
  expected_hold    | "expected `hold for N rounds within N rounds`"
  expected_cool    | "expected `cool to DEGREES within N rounds`"
  expected_end     | "nothing may follow the cooling step"
  bad_temperature  | "a temperature is a number with at most one decimal place, such as 116.5"
  bad_rounds       | "a number of rounds is a whole number from 1 to 2^63 - 1"
  hold_too_long    | "the hold is longer than its own limit, so no batch could pass"
  cooling_too_warm | "the cooling temperature has to be below the heating temperature"
}

// A step that's missing at the end is reported on the line after the last step.
pub data InvalidRecipe { line_number: Int, problem: Problem }

type Line { number: Int, words: List<Str> }

pub fn parse(text: Str) -> Recipe {
  lines =
    filled_lines(text).map(line => Line { number: line.number, words: line.text.words().list() })

  heat = step(lines, 0, :expected_heat)
  ["heat", "to", hot, "within", heat_count, "rounds" | "round"] =
    heat.words else fail heat.invalid(:expected_heat)
  heat_to = heat.temperature(hot)
  heat_limit = heat.rounds(heat_count)

  hold = step(lines, 1, :expected_hold)
  ["hold", "for", needed, "rounds" | "round", "within", allowed, "rounds" | "round"] =
    hold.words else fail hold.invalid(:expected_hold)
  hold_for = hold.rounds(needed)
  hold_limit = hold.rounds(allowed)
  if hold_for > hold_limit { fail hold.invalid(:hold_too_long) }

  cool = step(lines, 2, :expected_cool)
  ["cool", "to", cold, "within", cool_count, "rounds" | "round"] =
    cool.words else fail cool.invalid(:expected_cool)
  cool_to = cool.temperature(cold)
  cool_limit = cool.rounds(cool_count)
  if cool_to >= heat_to { fail cool.invalid(:cooling_too_warm) }

  if lines.get(3) is some(extra) { fail extra.invalid(:expected_end) }
  Recipe { heat_to, heat_limit, hold_for, hold_limit, cool_to, cool_limit }
}

fn step(lines: [Line], position: Int, if_missing: Problem) -> Line {
  lines.get(position)
    else fail InvalidRecipe { line_number: (lines.last()?.number else 0) + 1, problem: if_missing }
}

fn Line.invalid(self, problem: Problem) -> InvalidRecipe {
  InvalidRecipe { line_number: @number, problem }
}

fn Line.temperature(self, word: Str) -> Temperature {
  Temperature.read(word) else fail @invalid(:bad_temperature)
}

fn Line.rounds(self, word: Str) -> Rounds {
  number = word.to_int() else fail @invalid(:bad_rounds)
  Rounds.of(number) else fail @invalid(:bad_rounds)
}
