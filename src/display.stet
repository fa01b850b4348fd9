// The text that the command prints.
import ./controller { Controller }
import ./cook { Flag, Verdict }
import ./cycle { Outcome, Round, Setup }
import ./readings { Id, Readings, Temperature, letters, median }

const ids: [Id; 4] = [0, 1, 2, 3]

table reason(flag: Flag) -> Str {
  :heated_too_slowly => "heated too slowly"
  :held_too_little   => "too little hold time"
  :cooled_too_slowly => "cooled too slowly"
  :too_few_readings  => "too few readings"
}

fn verdict_text(verdict: Verdict) -> Text {
  match verdict {
    :passed => "PASSED"
    :flagged(flag) => "FLAGGED ({reason(flag)})"
  }
}

pub fn outcome_line(number: Int, setup: Setup, outcome: Outcome) -> Text {
  honest = ids.filter(id => setup.culprit?.id != id).map(id => letters[id]).join(" ")
  blame = if setup.culprit is some(culprit) {
    "{letters[culprit.id]} was {culprit.fault.description}"
  } else {
    "no fault"
  }

  "cycle {number}: {verdict_text(outcome.verdict)} by {honest} in round {outcome.round}, "
    + "held {outcome.held} of {setup.recipe.hold_for}; {blame}"
}

pub fn summary(passed: Int, cycles: Int) -> Text { "{passed} passed, {cycles - passed} flagged" }

fn column(text: Str) -> Text { " {text.pad_start(6)}" }

fn temperature_column(entry: Temperature?) -> Text {
  column(if entry is some(degrees) { "{degrees}" } else { "-" })
}

fn list_columns(list: Readings) -> Text { list.map(entry => temperature_column(entry)).join("") }

fn letter_columns() -> Text { letters.map(letter => column(letter)).join("") }

pub fn trace_heading() -> Text {
  "round actual{letter_columns()} median   held  stage    valves"
}

// The honest controllers' list, and their state at the end of the round.
pub fn trace_line(round: Round) -> Text {
  Controller { list, cook, .. } = round.cluster.witness()
  number = "{round.number}".pad_start(5)
  temperatures =
    temperature_column(round.actual) + list_columns(list) + temperature_column(median(list))
  stage = if cook.verdict is none { cook.stage.name } else { "done" }
  outage = if round.has_steam { "" } else { " (outage)" }
  "{number}{temperatures}{column("{cook.held}")}  {stage.pad_end(7)}  {round.valves.name}{outage}"
}
