// The text that the command prints.
import ./cook { Flag, Verdict }
import ./cycle { Outcome, Setup }
import ./readings { Id, letters }

const ids: [Id; 4] = [0, 1, 2, 3]

table reason(flag: Flag) -> Str {
  :heated_too_slowly => "heated too slowly"
  :held_too_little   => "too little hold time"
  :cooled_too_slowly => "cooled too slowly"
  :too_few_readings  => "too few readings"
}

fn verdict_text(verdict: Verdict) -> Text {
  match verdict {
    :passed => "PASSED"
    :flagged(flag) => "FLAGGED ({reason(flag)})"
  }
}

pub fn outcome_line(number: Int, setup: Setup, outcome: Outcome) -> Text {
  honest = ids.filter(id => setup.culprit?.id != id).map(id => letters[id]).join(" ")
  blame = if setup.culprit is some(culprit) {
    "{letters[culprit.id]} was {culprit.fault.description}"
  } else {
    "no fault"
  }

  "cycle {number}: {verdict_text(outcome.verdict)} by {honest} in round {outcome.round}, "
    + "held {outcome.held} of {setup.recipe.hold_for}; {blame}"
}

pub fn summary(passed: Int, cycles: Int) -> Text { "{passed} passed, {cycles - passed} flagged" }
