// Locking out a quiet controller with --lockout.
import server/scenarios { CommandResult, run_command, write_file }
import ../main { printed, with_recipe }
import ../recipe { Recipe }
import ../samples { mild, quick, tuna }

const six_in_a_row = Recipe { ..quick, hold_for: 6, hold_limit: 6 }

// Replays a batch that just meets `six_in_a_row`, and which B can spoil by reading cold.
fn replay_with_lockout(lies: Str) -> CommandResult {
  var log = "round,A,B,C,D\n"
  for round in 1..=7 { log.add("{round},115.9,116.2,116.1,116.2\n") }
  write_file("log.csv", log + "8,39.0,39.0,39.0,39.0\n")
  write_file("lies.txt", lies)
  run_command("recipe.txt --log log.csv --script lies.txt --faulty B --lockout 2 --trace")
}

test "a controller that comes back cold stays locked out, and costs no hold time" with scenarios {
  with_recipe(quick, () => {
    write_file(
      "log.csv",
      """
        round,A,B,C,D
        1,116.1,116.2,116.3,116.0
        2,115.8,,115.9,116.1
        3,115.8,,115.9,116.1
        4,115.9,20.0,116.1,116.2
        5,115.9,20.0,116.0,116.3
        6,39.9,20.0,40.2,40.4
        7,39.5,39.0,39.8,39.9
        """,
    )
    expect run_command("recipe.txt --log log.csv --faulty B --lockout 2 --trace") == printed([
      "round actual      A      B      C      D median   held  stage    valves",
      "    1      -  116.1  116.2  116.3  116.0  116.1      0  holding  steam",
      "    2      -  115.8      -  115.9  116.1  115.9      0  holding  steam",
      "    3      -  115.8      -  115.9  116.1  115.9      0  holding  steam",
      "    4      -  115.9      -  116.1  116.2  116.1      1  holding  steam",
      "    5      -  115.9      -  116.0  116.3  116.0      2  cooling  water",
      "    6      -   39.9      -   40.2   40.4   40.2      2  cooling  water",
      "    7      -   39.5      -   39.8   39.9   39.8      2  done     shut",
      "cycle 1: PASSED by A C D in round 7, held 2 of 2; B was as logged, locked out in round 3",
    ])
  })
}

test "a spreadsheet's #N/A in the last column counts as no report" with scenarios {
  with_recipe(quick, () => {
    write_file(
      "log.csv",
      """
        Round,a,b,c,d
        1,116.1,116.2,116.3,116.0
        2,117.0,117.1,117.2,#N/A
        3,60.0,60.1,60.2,#N/A
        4,115.9,116.0,116.1,20.0
        5,39.9,40.0,40.1,20.0
        """,
    )
    expect run_command("recipe.txt --log log.csv --faulty D --lockout 2 --trace") == printed([
      "round actual      A      B      C      D median   held  stage    valves",
      "    1      -  116.1  116.2  116.3  116.0  116.1      0  holding  steam",
      "    2      -  117.0  117.1  117.2      -  117.1      1  holding  steam",
      "    3      -   60.0   60.1   60.2      -   60.1      1  holding  steam",
      "    4      -  115.9  116.0  116.1      -  116.0      2  cooling  water",
      "    5      -   39.9   40.0   40.1      -   40.0      2  done     shut",
      "cycle 1: PASSED by A B C in round 5, held 2 of 2; D was as logged, locked out in round 3",
    ])
  })
}

test "a late report counts as none" with scenarios {
  with_recipe(Recipe { ..mild, cool_limit: 9 }, () => {
    expect run_command("recipe.txt --noise 0 --faulty A --fault late --lockout 3") == printed([
      "cycle 1: PASSED by B C D in round 11, held 2 of 2; A was a round late, locked out in round 3",
    ])
  })
}

test "a controller that goes quiet to one peer is locked out by none, and to two by all"
    with scenarios {
  with_recipe(tuna, () => {
    run = "recipe.txt --noise 0 --faulty B --script lies.txt --explain 3"
    write_file("lies.txt", "1-2 report to A lost\n")
    expect run_command("{run} --lockout 2") == run_command(run)

    write_file("lies.txt", "1-2 report to A lost\n1-2 report to D lost\n")
    output = run_command("{run} --lockout 2").stdout
    expect output.count("  list       41.8      -   41.8   41.8\n") == 3
    expect output.ends_with("; B was scripted, locked out in round 2\n")
  })
}

test "a controller that's missing to different peers by turns is locked out" with scenarios {
  with_recipe(six_in_a_row, () => {
    lies = """
      1-6 report to A lost
      1 report to C lost
      3 report to C lost
      5 report to C lost
      2 report to D lost
      4 report to D lost
      6 report to D lost
      7 report to all says 20.0
      """
    expect replay_with_lockout(lies) == printed([
      "round actual      A      B      C      D median   held  stage    valves",
      "    1      -  115.9      -  116.1  116.2  116.1      0  holding  steam",
      "    2      -  115.9      -  116.1  116.2  116.1      1  holding  steam",
      "    3      -  115.9      -  116.1  116.2  116.1      2  holding  steam",
      "    4      -  115.9      -  116.1  116.2  116.1      3  holding  steam",
      "    5      -  115.9      -  116.1  116.2  116.1      4  holding  steam",
      "    6      -  115.9      -  116.1  116.2  116.1      5  holding  steam",
      "    7      -  115.9      -  116.1  116.2  116.1      6  cooling  water",
      "    8      -   39.0      -   39.0   39.0   39.0      6  done     shut",
      "cycle 1: PASSED by A C D in round 8, held 6 of 6; B was scripted, locked out in round 2",
    ])
  })
}

test "a report starts the count again, however wrong it is" with scenarios {
  with_recipe(quick, () => {
    write_file(
      "log.csv",
      """
        round,A,B,C,D
        1,116.1,,116.3,116.0
        2,115.8,,115.9,116.1
        3,115.8,999.9,115.9,116.1
        4,115.9,,116.1,116.2
        5,115.9,20.0,116.0,116.3
        6,115.8,,115.9,116.0
        """,
    )
    expect run_command("recipe.txt --log log.csv --faulty B --lockout 3 --trace") == printed([
      "round actual      A      B      C      D median   held  stage    valves",
      "    1      -  116.1      -  116.3  116.0  116.1      0  holding  steam",
      "    2      -  115.8      -  115.9  116.1  115.9      0  holding  steam",
      "    3      -  115.8  999.9  115.9  116.1  115.9      0  holding  steam",
      "    4      -  115.9      -  116.1  116.2  116.1      1  holding  steam",
      "    5      -  115.9   20.0  116.0  116.3  115.9      1  done     shut",
      "cycle 1: FLAGGED (too little hold time) by A C D in round 5, held 1 of 2; B was as logged",
    ])
  })
}

test "a round that isn't quiet starts the count again" with scenarios {
  with_recipe(six_in_a_row, () => {
    lies = """
      1-4 report to A lost
      1 report to C lost
      3 report to C lost
      4 report to D lost
      5-8 report to all says 20.0
      """
    expect replay_with_lockout(lies) == printed([
      "round actual      A      B      C      D median   held  stage    valves",
      "    1      -  115.9      -  116.1  116.2  116.1      0  holding  steam",
      "    2      -  115.9  116.2  116.1  116.2  116.1      1  holding  steam",
      "    3      -  115.9      -  116.1  116.2  116.1      2  holding  steam",
      "    4      -  115.9      -  116.1  116.2  116.1      3  holding  steam",
      "    5      -  115.9      -  116.1  116.2  116.1      4  holding  steam",
      "    6      -  115.9      -  116.1  116.2  116.1      5  holding  steam",
      "    7      -  115.9      -  116.1  116.2  116.1      6  cooling  water",
      "    8      -   39.0      -   39.0   39.0   39.0      6  done     shut",
      "cycle 1: PASSED by A C D in round 8, held 6 of 6; B was scripted, locked out in round 4",
    ])
  })
}

test "a controller that tells each peer something else isn't locked out" with scenarios {
  with_recipe(quick, () => {
    write_file(
      "log.csv",
      """
        round,A,B,C,D
        1,116.0,116.1,116.2,116.3
        2,117.0,117.1,117.2,117.3
        3,115.9,116.1,116.2,116.3
        4,117.0,117.1,117.2,117.3
        5,39.9,40.0,40.1,40.2
        """,
    )
    write_file(
      "lies.txt",
      """
        1-2 report to A says 10.0
        1-2 report to B says 20.0
        3 report to all says 20.0
        """,
    )
    expect run_command("recipe.txt --log log.csv --script lies.txt --faulty D --lockout 2 --trace")
      == printed([
        "round actual      A      B      C      D median   held  stage    valves",
        "    1      -  116.0  116.1  116.2      -  116.1      0  holding  steam",
        "    2      -  117.0  117.1  117.2      -  117.1      1  holding  steam",
        "    3      -  115.9  116.1  116.2   20.0  115.9      1  holding  steam",
        "    4      -  117.0  117.1  117.2  117.3  117.1      2  cooling  water",
        "    5      -   39.9   40.0   40.1   40.2   40.0      2  done     shut",
        "cycle 1: PASSED by A B C in round 5, held 2 of 2; D was scripted",
      ])
  })
}

test "a controller that's never missing to two peers at once stays in" with scenarios {
  with_recipe(six_in_a_row, () => {
    expect replay_with_lockout("1-2 report to A lost\n6-7 report to C lost\n") == printed([
      "round actual      A      B      C      D median   held  stage    valves",
      "    1      -  115.9  116.2  116.1  116.2  116.1      0  holding  steam",
      "    2      -  115.9  116.2  116.1  116.2  116.1      1  holding  steam",
      "    3      -  115.9  116.2  116.1  116.2  116.1      2  holding  steam",
      "    4      -  115.9  116.2  116.1  116.2  116.1      3  holding  steam",
      "    5      -  115.9  116.2  116.1  116.2  116.1      4  holding  steam",
      "    6      -  115.9  116.2  116.1  116.2  116.1      5  holding  steam",
      "    7      -  115.9  116.2  116.1  116.2  116.1      6  cooling  water",
      "    8      -   39.0   39.0   39.0   39.0   39.0      6  done     shut",
      "cycle 1: PASSED by A C D in round 8, held 6 of 6; B was scripted",
    ])
  })
}

test "a lockout changes nothing when every report arrives" with scenarios {
  with_recipe(tuna, () => {
    for fault in ["--healthy", "--fault hot", "--fault cold", "--fault two-faced"] {
      run = "recipe.txt --cycles 2 --trace --explain 5 {fault}"
      expect run_command("{run} --lockout 1") == run_command(run)
    }
  })
}

test "a lockout changes only an explanation's lists, and each cycle starts without it"
    with scenarios {
  with_recipe(quick, () => {
    write_file(
      "log.csv",
      """
        round,A,B,C,D
        1,116.0,116.1,116.2,116.3
        2,117.0,117.1,117.2,117.3
        3,115.9,116.1,116.2,116.3
        4,39.9,40.0,40.1,40.2
        """,
    )
    write_file(
      "lies.txt",
      """
        2 report to all lost
        3-9 report to all says 20.0
        3 relay A to B adds 5.0
        """,
    )
    rounds = [
      "round actual      A      B      C      D median   held  stage    valves",
      "    1      -  116.0  116.1  116.2  116.3  116.1      0  holding  steam",
      "    2      -  117.0  117.1      -  117.3  117.1      1  holding  steam",
      "    3      -  115.9  116.1      -  116.3  116.1      2  cooling  water",
      "",
      "A in round 3:",
      "                A      B      C      D",
      "  heard     115.9  116.1   20.0  116.3",
      "  B relays      .      .   20.0  116.3",
      "  C relays      .  116.1      .  116.3",
      "  D relays      .  116.1   20.0      .",
      "  list      115.9  116.1      -  116.3",
      "",
      "B in round 3:",
      "                A      B      C      D",
      "  heard     115.9  116.1   20.0  116.3",
      "  A relays      .      .   20.0  116.3",
      "  C relays  120.9      .      .  116.3",
      "  D relays  115.9      .   20.0      .",
      "  list      115.9  116.1      -  116.3",
      "",
      "D in round 3:",
      "                A      B      C      D",
      "  heard     115.9  116.1   20.0  116.3",
      "  A relays      .  116.1   20.0      .",
      "  B relays  115.9      .   20.0      .",
      "  C relays  115.9  116.1      .      .",
      "  list      115.9  116.1      -  116.3",
      "",
      "    4      -   39.9   40.0      -   40.2   40.0      2  done     shut",
    ].join("\n")
    verdict = "PASSED by A B D in round 4, held 2 of 2; C was scripted, locked out in round 2"
    run = "recipe.txt --log log.csv --script lies.txt --faulty C --lockout 1"
    expect run_command("{run} --cycles 2 --explain 3 --trace") == printed([
      rounds,
      "cycle 1: {verdict}",
      rounds,
      "cycle 2: {verdict}",
      "2 passed, 0 flagged",
    ])
  })
}

test "a lockout in the last round is reported, and both files may have zeros after the tenths"
    with scenarios {
  with_recipe(quick, () => {
    write_file(
      "log.csv",
      """
        round,A,B,C,D
        1,116.50,116.500,116.00,117.00
        2,117.00,117.10,117.20,
        3,117.00,117.10,117.20,
        """,
    )
    write_file("lies.txt", "1 report to all adds -0.50\n")
    expect run_command("recipe.txt --log log.csv --script lies.txt --faulty D --lockout 2 --trace")
      == printed([
        "round actual      A      B      C      D median   held  stage    valves",
        "    1      -  116.5  116.5  116.0  116.5  116.5      0  holding  steam",
        "    2      -  117.0  117.1  117.2      -  117.1      1  holding  steam",
        "    3      -  117.0  117.1  117.2      -  117.1      2  done     shut",
        "cycle 1: FLAGGED (log ended) by A B C in round 3, held 2 of 2; D was scripted, locked out in round 3",
      ])
  })
}

test "a seed repeats its faults, noise and lockouts" with scenarios {
  with_recipe(tuna, () => {
    expect run_command("recipe.txt --seed 7 --cycles 6 --noise 3 --lockout 3 --outage 30-34")
      == printed([
        "cycle 1: PASSED by A B D in round 93, held 55 of 55; C was lying cold",
        "cycle 2: PASSED by A B D in round 98, held 55 of 55; C was losing messages, locked out in round 21",
        "cycle 3: PASSED by A B C in round 94, held 55 of 55; D was lying cold",
        "cycle 4: PASSED by A B C in round 96, held 55 of 55; D was a round late, locked out in round 3",
        "cycle 5: PASSED by A B D in round 98, held 55 of 55; C was lying hot",
        "cycle 6: PASSED by A C D in round 98, held 55 of 55; B was two-faced",
        "6 passed, 0 flagged",
      ])
  })
}
