// The recipes and helpers that several modules' tests share.
import ./controller { Relay, Report }
import ./network { Fate }
import ./outage { Outage }
import ./readings { Readings, Temperature }
import ./recipe { Recipe }
import ./rounds { RoundRange, Rounds }

pub const tuna = Recipe {
  heat_to: 116.0,
  heat_limit: 30,
  hold_for: 55,
  hold_limit: 65,
  cool_to: 40.0,
  cool_limit: 30,
}

// A recipe that a log of four rounds can pass.
pub const quick = Recipe { ..tuna, heat_limit: 3, hold_for: 2, hold_limit: 4, cool_limit: 3 }

// The same, but its hold has no round to spare.
pub const no_slack = Recipe { ..quick, hold_limit: 2 }

// A recipe that the toy cooker heats and holds in six rounds, but can't cool in time.
pub const mild = Recipe { ..no_slack, heat_to: 50.0, heat_limit: 5, cool_to: 48.0 }

// A recipe as a user would write it, with no end on its last line.
pub fn recipe_text(recipe: Recipe) -> Text {
  """
    heat to {recipe.heat_to} within {recipe.heat_limit} rounds
    hold for {recipe.hold_for} rounds within {recipe.hold_limit} rounds
    cool to {recipe.cool_to} within {recipe.cool_limit} rounds
    """
}

pub fn steam_out(first: Rounds, last: Rounds) -> Outage {
  Outage { rounds: RoundRange { first, last } }
}

// The degrees that a log or a script may have, in tenths.
pub type Tenths = Int where -9999 <= it <= 99999

// What the faulty controller sends in place of its report. With no reading, it sends nothing.
pub fn replaced_report(round: Int, reading: Temperature?) -> Fate<Report> {
  :replaced(Report { round, reading: reading else return :lost })
}

// What it sends in place of its relay.
pub fn replaced_relay(round: Int, heard: Readings) -> Fate<Relay> {
  :replaced(Relay { round, heard })
}

// The file with one byte replaced, or cut off at that byte if there's no new one.
pub fn damaged(file: [u8], position: u16, new_byte: u8?) -> Text {
  var bytes = copy file
  index = Int(position) % bytes.size
  if new_byte is some(byte) { bytes[index] = byte } else { bytes.truncate(index) }
  bytes.utf8_lossy()
}
