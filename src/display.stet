// The text that the command prints.
import ./controller { Controller }
import ./cook { Flag, Verdict }
import ./cycle { Outcome, Round }
import ./readings { Id, Readings, Temperature, letters, median }
import ./setup { Conduct, Setup }

const ids: [Id; 4] = [0, 1, 2, 3]

fn honest_ids(faulty: Id?) -> List<Id> { ids.filter(id => faulty != id) }

table reason(flag: Flag) -> Str {
  :heated_too_slowly => "heated too slowly"
  :held_too_little   => "too little hold time"
  :cooled_too_slowly => "cooled too slowly"
  :too_few_readings  => "too few readings"
  :log_ended         => "log ended"
}

fn verdict_text(verdict: Verdict) -> Text {
  match verdict {
    :passed => "PASSED"
    :flagged(flag) => "FLAGGED ({reason(flag)})"
  }
}

fn description(conduct: Conduct) -> Str {
  match conduct {
    :as_logged => "as logged"
    :broken(fault) => fault.description
    :scripted(_) => "scripted"
  }
}

pub fn outcome_line(number: Int, setup: Setup, outcome: Outcome) -> Text {
  honest = honest_ids(setup.culprit?.id).map(id => letters[id]).join(" ")
  blame = if setup.culprit is some(culprit) {
    "{letters[culprit.id]} was {description(culprit.conduct)}"
  } else {
    "no fault"
  }

  lockout = if outcome.locked_out_in is some(round) { ", locked out in round {round}" } else { "" }
  warning = if outcome.disagreed_in is some(round) {
    "; readings disagreed in round {round}"
  } else {
    ""
  }

  "cycle {number}: {verdict_text(outcome.verdict)} by {honest} in round {outcome.round}, "
    + "held {outcome.held} of {setup.recipe.hold_for}; {blame}{lockout}{warning}"
}

pub fn summary(passed: Int, cycles: Int) -> Text { "{passed} passed, {cycles - passed} flagged" }

fn column(text: Str) -> Text { " {text.pad_start(6)}" }

fn temperature_column(entry: Temperature?) -> Text {
  column(if entry is some(degrees) { "{degrees}" } else { "-" })
}

fn list_columns(list: Readings) -> Text { list.map(entry => temperature_column(entry)).join("") }

fn letter_columns() -> Text { letters.map(letter => column(letter)).join("") }

pub fn trace_heading() -> Text {
  "round actual{letter_columns()} median   held  stage    valves"
}

// The honest controllers' list, and their state at the end of the round.
pub fn trace_line(round: Round) -> Text {
  Controller { list, cook, .. } = round.cluster.spokesman()
  number = "{round.number}".pad_start(5)
  temperatures =
    temperature_column(round.cooker?.actual) + list_columns(list) + temperature_column(median(list))
  stage = if cook.verdict is none { cook.stage.name } else { "done" }
  outage = if round.cooker is some(state) and not state.has_steam { " (outage)" } else { "" }
  "{number}{temperatures}{column("{cook.held}")}  {stage.pad_end(7)}  {round.valves.name}{outage}"
}

// A table for each honest controller, in which the list is the majority of each column, unless its
// controller is locked out.
pub fn explanation(round: Round) -> Text {
  var text = ""
  for id in honest_ids(round.cluster.faulty) {
    controller = round.cluster.controllers[id]
    text.add("\n{letters[id]} in round {round.number}:\n")
    text.add(labeled_row("", letter_columns()))
    text.add(labeled_row("heard", list_columns(controller.heard)))
    for peer in ids.filter(other => other != id) {
      text.add(labeled_row("{letters[peer]} relays", relay_columns(controller, peer)))
    }

    text.add(labeled_row("list", list_columns(controller.list)))
  }

  text
}

fn labeled_row(label: Str, columns: Str) -> Text { "  {label.pad_end(8)}{columns}\n" }

// A dot stands for an entry that has no vote: the peer's own reading, or the receiver's.
fn relay_columns(receiver: Controller, peer: Id) -> Text {
  columns = ids.map(source => {
    if source == peer or source == receiver.id { return column(".") }
    temperature_column(receiver.relays[peer][source])
  })

  columns.join("")
}
