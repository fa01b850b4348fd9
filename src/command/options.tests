// The options that are refused, and the defaults.
import server/scenarios { run_command }
import ../main { refused, with_recipe }
import ../samples { tuna }

test "a bad option is refused" with scenarios {
  with_recipe(tuna, () => {
    for (arguments, message) in [
      ("--cycles 0", "--cycles must be at least 1"),
      ("--noise -1", "--noise must be 0 to 100"),
      ("--faulty E", "--faulty must be A, B, C or D"),
      ("--faulty A --faulty B", "--faulty was given twice"),
      ("--outage 9-8", "--outage must be a first and a last round, such as 30-37"),
      ("--outage 0-8", "--outage must be a first and a last round, such as 30-37"),
      ("--outage 8", "--outage must be a first and a last round, such as 30-37"),
      ("--noise 100.1", "--noise must be 0 to 100"),
      ("--explain 0", "--explain must be at least 1"),
      ("--lockout 0", "--lockout must be at least 1"),
      ("--lockout -1", "--lockout must be at least 1"),
      ("--lockout 1.5", "--lockout has to be an integer"),
      ("--lockout 2 --lockout 2", "--lockout was given twice"),
      ("--healthy --faulty A", "--healthy can't go with --faulty or --fault"),
      ("--healthy --fault hot", "--healthy can't go with --faulty or --fault"),
      ("--log log.csv --noise 0.5", "--log can't go with --noise"),
      ("--log log.csv --outage 1-2", "--log can't go with --outage"),
      ("--log log.csv --fault hot", "with --log, --fault needs --faulty"),
      ("--log log.csv --log log.csv", "--log was given twice"),
      ("--script lies.txt", "--script needs --faulty"),
      ("--script lies.txt --healthy", "--script needs --faulty"),
      ("--script lies.txt --faulty A --fault hot", "--script can't go with --fault"),
    ] {
      expect run_command("recipe.txt {arguments}") == refused("{message} (see --help)")
    }
  })
}

test "an option with a value can't be repeated, but a flag can" with scenarios {
  with_recipe(tuna, () => {
    for option in ["--cycles 2", "--seed 2", "--fault hot", "--noise 1", "--explain 2"] {
      expect run_command("recipe.txt {option} {option}")
        == refused("{option.cut(' ').0} was given twice (see --help)")
    }

    once = run_command("recipe.txt --trace --healthy")
    expect once.exit_code == 0
    expect run_command("recipe.txt --trace --trace --healthy --healthy") == once
  })
}

test "the defaults are one cycle, seed 1 and half a degree of noise" with scenarios {
  with_recipe(tuna, () => {
    expect run_command("recipe.txt --trace")
      == run_command("recipe.txt --trace --cycles 1 --seed 1 --noise 0.5")
  })
}
