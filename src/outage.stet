// The rounds in which the boiler gives no steam, and how --outage spells them.
import ./rounds { RoundRange }
import ./syntax { read_range, read_rounds }

pub data Outage { rounds: RoundRange }

pub Outage is Shown {
  fn text(self) -> Text { "{@rounds.first}-{@rounds.last}" }
}

pub Outage is FromText {
  misfit = "must be a first and a last round, such as 30-37"

  // Unlike a script's range, it needs both of its ends, and each may have a plus sign.
  fn read(text: Str) -> Outage? {
    if not text.has('-') { return none }
    Outage { rounds: try read_range(text, read_rounds) }
  }
}

pub fn is_boiler_up(outages: [Outage], round: Int) -> Bool {
  not outages.any(outage => outage.rounds.first <= round <= outage.rounds.last)
}
