// cook RECIPE [OPTIONS]
//
// Exits with 0 once the cycles have run, whatever their verdicts, with 2 for a bad command line or
// file, with 101 if output was lost, and with 141 if its reader went away.
import cli
import io
import random
import system
import ./cycle
import ./display
import ./logbook
import ./options { Inputs, Options }
import ./recipe
import ./script
import ./syntax { InvalidLine }

spec fn cycles_passed() -> Int {
  cycle.run.calls.count(call => call.result?.verdict == :passed)
}

fn run_cycles(options: Options, inputs: Inputs) {
  proved require options.fits(inputs)

  // Each cycle is cooked to the chosen recipe, and its line is made from its own outcome.
  claim if succeeds { cycle.run.calls.size == options.cycles }
  claim before cycle.run(setup) {
    setup.recipe == inputs.recipe
      and last Options.setup(given, files) returned made
      and given == options
      and files == inputs
      and made == setup
  }

  claim before display.outcome_line(number, setup, outcome) {
    number == cycle.run.calls.size
      and last cycle.run(cooked) returned ending
      and cooked == setup
      and ending == outcome
  }

  // No cycle starts until every earlier verdict has been written out, so a kill can't lose one.
  claim before cycle.run(_) {
    io.write_stdout.calls.size == cycle.run.calls.size and io.write_stdout never failed
  }

  claim if succeeds { io.write_stdout.calls.size >= options.cycles }
  claim before io.write_stdout(written) {
    if io.write_stdout.calls.size < options.cycles {
      display.outcome_line.calls.size == io.write_stdout.calls.size + 1
        and last display.outcome_line returned line
        and written == line.bytes + ['\n']
    }
  }

  // The summary counts the cycles that passed.
  claim before display.summary(passes, cycles) {
    passes == cycles_passed() and cycles == options.cycles
  }

  // It only stops early if it couldn't write.
  claim fails == (io.write_stdout failed _)

  var passed = 0
  for number in 1..=options.cycles {
    var rng = random.stream(options.seed, number)
    setup = options.setup(inputs, edit rng)
    if options.trace { Console.print(display.trace_heading()) }
    outcome = cycle.run(setup, edit rng, round => {
      if options.trace { Console.print(display.trace_line(round)) }
      if options.explain == round.number {
        Console.print(display.explanation(round))
        _ = Stdout.flush()  // Any loss still makes the tool exit with 101.
      }
    })

    io.write_stdout(display.outcome_line(number, setup, outcome) + "\n")
    if outcome.verdict == :passed { passed += 1 }
  }

  if options.cycles > 1 {
    io.write_stdout(display.summary(passed, options.cycles) + "\n")
  }
}

// A byte that isn't UTF-8 does no harm in a comment, and anywhere else it's refused with its line.
fn read_leniently(path: Path) -> Text { io.read(path).utf8_lossy() }

fn read_inputs(options: Options) -> Inputs {
  claim if succeeds { options.fits(result) and recipe.parse returned result.recipe }
  claim if succeeds and result.log is some(log) { logbook.parse returned log.value }
  claim if succeeds and result.script is some(lies) { script.parse returned lies.value }

  // It only fails if a file can't be read, or is refused.
  claim fails
    == (io.read failed _
      or recipe.parse failed _
      or logbook.parse failed _
      or script.parse failed _)

  var inputs = Inputs { recipe: recipe.parse(read_leniently(options.recipe.path())) }
  if options.log is some(file) {
    inputs.log = Frozen.of(logbook.parse(read_leniently(file.path()), options.faulty?.id))
  }

  if options.script is some(file) {
    liar = options.faulty else panic("--script needs --faulty")
    inputs.script = Frozen.of(script.parse(read_leniently(file.path()), liar.id))
  }

  inputs
}

fn main() -> u8 {
  claim before run_cycles(options, inputs) {
    cli.read<Options> returned options and read_inputs(options) returned inputs
  }

  // Once the files have been accepted, the cycles are run, and only a failed write spoils the exit
  // code.
  claim run_cycles.calls.size == Int(read_inputs returned _)
  claim if run_cycles called { (result == 0) == (run_cycles returned _) }

  // Repeats are refused, so that `--faulty A --faulty B` can't seem to make two controllers faulty.
  options = cli.read<Options>("cook", reject_repeats: true) catch e { return cli.report(e) }
  inputs = read_inputs(options) catch e {
    return match e {
      io.Error(reason) => io.report(2, "cook: {reason}")
      InvalidLine(line) => io.report(
        2,
        "cook: {line.file.name} line {line.number}: {system.unquoted_line(line.message)}",
      )
    }
  }

  run_cycles(options, inputs) catch e {
    return if e.reason is :closed { 141 } else { io.report(101, "cook: output was lost: {e}") }
  }

  0
}
