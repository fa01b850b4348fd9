// The command line, and the setup that it gives each cycle.
import cli
import random { Rng }
import ./cooker { Noise }
import ./cycle { Conditions, Culprit, Outage, Setup, Source }
import ./fault { Fault }
import ./readings { Id, letters }
import ./recipe { Recipe }

type Count = Int where it >= 1

data Letter { id: Id }

Letter is Shown {
  fn text(self) -> Text { letters[@id] }
}

Letter is FromText {
  misfit = "must be A, B, C or D"

  fn read(text: Str) -> Letter? {
    Letter { id: try letters.find_where(letter => letter.equals_no_case_ascii(text)) }
  }
}

// Simulates four controllers, one of them faulty, and prints each cooking cycle's verdict.
pub data Options {
  recipe: cli.File,
  cycles: Count = 1,      // how many batches to cook
  seed: Int = 1,          // the same seed gives the same run
  faulty: Letter?,        // which controller is faulty, or else one is drawn for each cycle
  fault: Fault?,          // how it misbehaves, or else a fault is drawn for each cycle
  healthy: Bool,          // make no controller faulty
  noise: Noise = 0.5,     // the most degrees that an honest sensor is off by
  outages: List<Outage>,  // cut the steam for these rounds of each cycle
  trace: Bool,            // print a line for each round
  explain: Count?,        // show what each honest controller heard in this round
}
  where not healthy or (faulty is none and fault is none),
    "--healthy can't go with --faulty or --fault"

pub Options is cli.Cli {
  recipe as "RECIPE"
  explain as "--explain ROUND"
  faulty as "--faulty LETTER"
  fault as "--fault"
  noise as "--noise DEGREES"
  outages as "--outage FIRST-LAST"
}

pub fn Options.setup(self, recipe: Recipe, edit rng: Rng) -> Setup {
  claim result.recipe == recipe
    and result.source == :cooker(Conditions { noise: @noise, outages: @outages })

  // There's a faulty controller unless the user said not, and it's the one that they chose.
  claim (result.culprit is none) == @healthy
  claim if @faulty is some(letter) { result.culprit?.id == letter.id }
  claim if @fault is some(fault) { result.culprit?.conduct == :broken(fault) }

  // Both are drawn even if they aren't needed, so that a seed's noise is the same for every fault.
  drawn_id = rng.below(4)
  drawn_fault = Fault.all[rng.below(Fault.all.size)]
  culprit = Culprit { id: @faulty?.id else drawn_id, conduct: :broken(@fault else drawn_fault) }
  source: Source = :cooker(Conditions { noise: @noise, outages: @outages })
  Setup { recipe, culprit: if @healthy { none } else { culprit }, source }
}
