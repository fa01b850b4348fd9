// The command line, and the setup that it gives each cycle.
import cli
import random { Rng }
import ./cooker { Noise }
import ./fault { Fault }
import ./logbook { Logbook }
import ./outage { Outage }
import ./readings { Id, letters }
import ./recipe { Recipe }
import ./rounds { Rounds }
import ./script { Script }
import ./setup { Conditions, Conduct, Culprit, Setup, Source }
import ./syntax { read_letter }

const default_noise: Noise = 0.5

type Cycles = Int where it >= 1

pub data Letter { id: Id }

pub Letter is Shown {
  fn text(self) -> Text { letters[@id] }
}

pub Letter is FromText {
  misfit = "must be A, B, C or D"

  fn read(text: Str) -> Letter? { Letter { id: try read_letter(text) } }
}

// Simulates four controllers, one of them faulty, and prints each cooking cycle's verdict.
pub data Options {
  recipe: cli.File,
  cycles: Cycles = 1,     // how many batches to cook
  seed: Int = 1,          // the same seed gives the same run
  faulty: Letter?,        // which controller is faulty, or else one is drawn for each cycle
  fault: Fault?,          // how it misbehaves, or else a fault is drawn for each cycle
  healthy: Bool,          // make no controller faulty
  noise: Noise?,          // the most degrees that an honest sensor is off by, or else 0.5
  outages: List<Outage>,  // cut the steam for these rounds of each cycle
  log: cli.File?,         // replay these readings in place of the cooker, and draw no fault
  script: cli.File?,      // what the faulty controller sends, in place of a fault
  lockout: Rounds?,       // lock out a controller after this many quiet rounds in a row
  trace: Bool,            // print a line for each round
  explain: Rounds?,       // show what each honest controller heard in this round
}
  where not healthy or (faulty is none and fault is none),
    "--healthy can't go with --faulty or --fault",
    log is none or noise is none, "--log can't go with --noise",
    log is none or outages.is_empty(), "--log can't go with --outage",
    log is none or fault is none or faulty is not none, "with --log, --fault needs --faulty",
    script is none or fault is none, "--script can't go with --fault",
    script is none or faulty is not none, "--script needs --faulty"

pub Options is cli.Cli {
  recipe as "RECIPE"
  explain as "--explain ROUND"
  faulty as "--faulty LETTER"
  fault as "--fault"
  log as "--log FILE"
  noise as "--noise DEGREES"
  outages as "--outage FIRST-LAST"
  script as "--script FILE"
}

// What's in the files that the options name.
pub data Inputs { recipe: Recipe, log: Frozen<Logbook>? = none, script: Frozen<Script>? = none }

// Whether these could have been read for these options.
pub spec fn Options.fits(self, inputs: Inputs) -> Bool {
  (inputs.script is none) == (@script is none)
    and (inputs.log is none) == (@log is none)
    and if inputs.log is some(log) { log.faulty == @faulty?.id }
}

pub fn Options.setup(self, inputs: Inputs, edit rng: Rng) -> Setup {
  proved require @fits(inputs)
  claim result.recipe == inputs.recipe and result.lockout == @lockout
  claim match result.source {
    :cooker(conditions) =>
      @log is none and conditions.noise == (@noise else 0.5) and conditions.outages == @outages
    :log(log) => inputs.log == log
  }

  // There's a faulty controller unless the user said not, or named none for a replay. It's the one
  // that they chose.
  claim (result.culprit is none) == (@healthy or (@log is not none and @faulty is none))
  claim if @faulty is some(letter) { result.culprit?.id == letter.id }
  claim if @fault is some(fault) { result.culprit?.conduct == :broken(fault) }
  claim if inputs.script is some(script) { result.culprit?.conduct == :scripted(script) }
  claim if result.culprit is some(culprit) and @script is none {
    (culprit.conduct is :as_logged) == (@log is not none and @fault is none)
      and culprit.conduct is not :scripted(_)
  }

  // Both are drawn even if they aren't needed, so that a seed's noise is the same for every fault.
  drawn_id = rng.below(4)
  drawn_fault = Fault.all[rng.below(Fault.all.size)]
  id = if @healthy or @log is not none { @faulty?.id } else { some(@faulty?.id else drawn_id) }
  conduct = @conduct(inputs, drawn_fault)
  source: Source = if inputs.log is some(log) {
    :log(log)
  } else {
    :cooker(Conditions { noise: @noise else default_noise, outages: @outages })
  }

  culprit = id.map(liar => Culprit { id: liar, conduct })
  Setup { recipe: inputs.recipe, culprit, source, lockout: @lockout }
}

fn Options.conduct(self, inputs: Inputs, drawn: Fault) -> Conduct {
  if inputs.script is some(script) { return :scripted(script) }
  if @fault is some(fault) { return :broken(fault) }
  if @log is none { :broken(drawn) } else { :as_logged }
}
