// Scripting the liar with --script, and the scripts that are refused.
import server/scenarios { run_command, write_file }
import ../main { printed, refused, with_recipe }
import ../samples { mild, quick, tuna }

test "a script's lies are told in a replay, and explained" with scenarios {
  with_recipe(quick, () => {
    write_file(
      "log.csv",
      """
        round,A,B,C,D
        1,116.0,115.8,115.9,116.1
        2,115.9,116.1,116.0,116.2
        3,115.9,,116.0,116.2
        4,115.9,,116.0,116.2
        5,39.9,40.0,40.2,40.1
        """,
    )
    write_file(
      "lies.txt",
      """
        1-9 report to all adds 0.5
        2 report to A says 146.0
        2 report to C adds -0.3
        2-3 relay C to D lost
        2 relay A to all adds -30.0
        4 report to A says 120.0
        4 report to D says 120.0
        """,
    )
    expect run_command("recipe.txt --log log.csv --script lies.txt --faulty B --explain 2 --trace")
      == printed([
        "round actual      A      B      C      D median   held  stage    valves",
        "    1      -  116.0  116.3  115.9  116.1  116.0      0  holding  steam",
        "    2      -  115.9      -  116.0  116.2  116.0      1  holding  steam",
        "",
        "A in round 2:",
        "                A      B      C      D",
        "  heard     115.9  146.0  116.0  116.2",
        "  B relays      .      .  116.0  116.2",
        "  C relays      .  115.8      .  116.2",
        "  D relays      .  116.6  116.0      .",
        "  list      115.9      -  116.0  116.2",
        "",
        "C in round 2:",
        "                A      B      C      D",
        "  heard     115.9  115.8  116.0  116.2",
        "  A relays      .  146.0      .  116.2",
        "  B relays   85.9      .      .  116.2",
        "  D relays  115.9  116.6      .      .",
        "  list      115.9      -  116.0  116.2",
        "",
        "D in round 2:",
        "                A      B      C      D",
        "  heard     115.9  116.6  116.0  116.2",
        "  A relays      .  146.0  116.0      .",
        "  B relays   85.9      .      -      .",
        "  C relays  115.9  115.8      .      .",
        "  list      115.9      -  116.0  116.2",
        "",
        "    3      -  115.9      -  116.0  116.2  116.0      2  cooling  water",
        "    4      -  115.9  120.0  116.0  116.2  116.0      2  cooling  water",
        "    5      -   39.9   40.5   40.2   40.1   40.1      2  done     shut",
        "cycle 1: FLAGGED (log ended) by A C D in round 5, held 2 of 2; B was scripted",
      ])
  })
}

test "a script's lies are told on the toy cooker" with scenarios {
  with_recipe(mild, () => {
    write_file(
      "lies.txt",
      """
        1-3 report to all says 116.0
        3 report to B lost
        4-500 report to all adds -0.4
        5 report to A lost
        5 report to C lost
        """,
    )
    expect run_command("recipe.txt --noise 0 --script lies.txt --faulty D --trace") == printed([
      "round actual      A      B      C      D median   held  stage    valves",
      "    1   20.0   20.0   20.0   20.0  116.0   20.0      0  heating  steam",
      "    2   31.5   31.5   31.5   31.5  116.0   31.5      0  heating  steam",
      "    3   41.8   41.8   41.8   41.8  116.0   41.8      0  heating  steam",
      "    4   51.2   51.2   51.2   51.2   50.8   51.2      0  holding  steam",
      "    5   59.5   59.5   59.5   59.5      -   59.5      1  holding  shut",
      "    6   59.4   59.4   59.4   59.4   59.0   59.4      2  cooling  water",
      "    7   56.2   56.2   56.2   56.2   55.8   56.2      2  cooling  water",
      "    8   53.4   53.4   53.4   53.4   53.0   53.4      2  cooling  water",
      "    9   50.7   50.7   50.7   50.7   50.3   50.7      2  done     shut",
      "cycle 1: FLAGGED (cooled too slowly) by A B C in round 9, held 2 of 2; D was scripted",
    ])
  })
}

test "each cycle starts the script afresh, and has the noise that a fault would" with scenarios {
  with_recipe(tuna, () => {
    write_file("lies.txt", "1-200 report to all adds 30\n")
    run = "recipe.txt --trace --seed 7 --cycles 3 --faulty B"
    expect run_command("{run} --script lies.txt").stdout
      == run_command("{run} --fault hot").stdout.replace("lying hot", "scripted")
  })
}

test "a script is checked whole, and each mistake has its own message" with scenarios {
  with_recipe(quick, () => {
    for (line, message) in [
      ("900 relay C to B lost", "the peer can't be the faulty controller"),
      (
        "9 relay B to C lost",
        "the source can't be the faulty controller, whose own reading is its report",
      ),
      ("9 relay E to C lost", "a source is A, B, C or D"),
      ("9 report to E lost", "a peer is A, B, C, D or all"),
      (
        "9 vote to C lost",
        "expected `ROUNDS report to PEER LIE` or `ROUNDS relay SOURCE to PEER LIE`",
      ),
      (
        "9-8 report to C lost",
        "the rounds are one such as 30 or a rising range such as 30-37, from 1 to 2^63 - 1",
      ),
      ("9 report to C late", "expected `says DEGREES`, `adds DEGREES` or `lost` after the peer"),
      (
        "9 report to C says -1000",
        "degrees run from -999.9 to 9999.9, with at most one decimal place",
      ),
    ] {
      write_file("lies.txt", "# B lies to A\n1-5 report to a says 120\n{line}\n")
      expect run_command("recipe.txt --script lies.txt --faulty B --trace")
        == refused("script line 3: {message}")
    }

    expect run_command("recipe.txt --script missing --faulty B")
      == refused("\"missing\": no such file or folder")
  })
}

test "a script's rounds can't have a plus sign" with scenarios {
  with_recipe(quick, () => {
    write_file("lies.txt", "2 report to A lost\n+2-3 report to C lost\n")
    expect run_command("recipe.txt --faulty B --script lies.txt") == refused(
      "script line 2: the rounds are one such as 30 or a rising range such as 30-37, from 1 to 2^63 - 1"
    )
  })
}
