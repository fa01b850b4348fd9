// The line that each cycle prints, the summary, and what a seed draws.
import server/scenarios { run_command, start_command, write_file }
import ../main { printed, with_recipe }
import ../recipe { Recipe }
import ../samples { recipe_text, tuna }

test "each cycle's verdict is printed" with scenarios {
  with_recipe(tuna, () => {
    expect run_command("recipe.txt --healthy --noise 0")
      == printed(["cycle 1: PASSED by A B C D in round 94, held 55 of 55; no fault"])
    expect run_command("recipe.txt --cycles 2 --noise 0 --faulty a --fault silent") == printed([
      "cycle 1: PASSED by B C D in round 94, held 55 of 55; A was silent",
      "cycle 2: PASSED by B C D in round 94, held 55 of 55; A was silent",
      "2 passed, 0 flagged",
    ])
  })
}

test "a flagged cycle says why" with scenarios {
  with_recipe(tuna, () => {
    outages = "--outage 1-15 --outage 16-30"
    expect run_command("recipe.txt --cycles 2 --faulty C --fault hot {outages}") == printed([
      "cycle 1: FLAGGED (heated too slowly) by A B D in round 30, held 0 of 55; C was lying hot",
      "cycle 2: FLAGGED (heated too slowly) by A B D in round 30, held 0 of 55; C was lying hot",
      "0 passed, 2 flagged",
    ])
  })
}

test "a short hold and a slow cooling each have their own reason" with scenarios {
  with_recipe(tuna, () => {
    // The hold starts at 117.7 degrees. Losing 0.5 a round, it stays hot enough for three rounds.
    expect run_command("recipe.txt --healthy --noise 0 --outage 19-99") == printed([
      "cycle 1: FLAGGED (too little hold time) by A B C D in round 84, held 3 of 55; no fault",
    ])

    write_file("icy", recipe_text(Recipe { ..tuna, cool_to: 10.0 }))
    expect run_command("icy --healthy --noise 0") == printed([
      "cycle 1: FLAGGED (cooled too slowly) by A B C D in round 104, held 55 of 55; no fault",
    ])
  })
}

test "the summary counts a mix of verdicts" with scenarios {
  with_recipe(tuna, () => {
    lines = run_command("recipe.txt --cycles 20 --noise 8").stdout.lines()
    passed = lines.count(line => line.contains("PASSED"))
    expect 0 < passed < 20 and lines.size == 21
    expect lines[20] == "{passed} passed, {lines.count(line => line.contains("FLAGGED"))} flagged"
  })
}

test "each controller and fault that's chosen is the one that's named" with scenarios {
  with_recipe(tuna, () => {
    for (arguments, honest, blame) in [
      ("--faulty A --fault silent", "B C D", "A was silent"),
      ("--faulty B --fault lossy", "A C D", "B was losing messages"),
      ("--faulty C --fault late", "A B D", "C was a round late"),
      ("--faulty D --fault hot", "A B C", "D was lying hot"),
      ("--faulty b --fault cold", "A C D", "B was lying cold"),
      ("--faulty c --fault two-faced", "A B D", "C was two-faced"),
      ("--faulty d --fault babbling", "A B C", "D was babbling"),
    ] {
      expect run_command("recipe.txt --noise 0 {arguments}")
        == printed(["cycle 1: PASSED by {honest} in round 94, held 55 of 55; {blame}"])
    }
  })
}

test "a seed repeats its run, and more cycles only add to it" with scenarios {
  with_recipe(tuna, () => {
    three = run_command("recipe.txt --seed 7 --cycles 3").stdout
    expect run_command("recipe.txt --seed 7 --cycles 5").stdout.lines()[..3] == three.lines()[..3]
    expect run_command("recipe.txt --seed 8 --cycles 3").stdout != three
  })
}

test "the faulty controller and its fault are drawn for each cycle" with scenarios {
  with_recipe(tuna, () => {
    lines = run_command("recipe.txt --cycles 200").stdout.lines().map(line => Text(line))
    blames = lines.filter_map(line => line.cut(';').1.map(blame => Text(blame)))
    expect Set.of(blames).size == 4 * 7
  })
}

test "a reader that goes away ends the tool with 141" with scenarios {
  with_recipe(tuna, () => {
    process = start_command("recipe.txt")
    process.close_output()
    expect process.wait_for_exit(1m) == 141
  })
}
