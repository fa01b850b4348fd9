// Replaying a log with --log, and the logs that are refused.
import server/scenarios { run_command, write_file }
import ../main { printed, refused, with_recipe }
import ../samples { quick }

test "a spreadsheet's log is replayed as far as its verdict" with scenarios {
  with_recipe(quick, () => {
    log = """
      \u{feff}round,A,B,C,D
      # batch 12

      1, 20.1, 19.8, 20, 20.3
      2,116.2,115.9,116.0,116.4
      3,117.0,117.1,116.9,117.2
      4,115.9,115.8,116.3,116.1
      5,116.0,116.0,115.9,116.5
      6,80.0,80.1,79.9,80.2
      7,40.0,40.5,39.8,40.3
      8,30.0,30.0,30.0,30.0
      """
    write_file("log.csv", "{log}\n".replace("\n", "\r\n"))
    expect run_command("recipe.txt --log log.csv --trace") == printed([
      "round actual      A      B      C      D median   held  stage    valves",
      "    1      -   20.1   19.8   20.0   20.3   20.0      0  heating  steam",
      "    2      -  116.2  115.9  116.0  116.4  116.0      0  holding  steam",
      "    3      -  117.0  117.1  116.9  117.2  117.0      1  holding  steam",
      "    4      -  115.9  115.8  116.3  116.1  115.9      1  holding  steam",
      "    5      -  116.0  116.0  115.9  116.5  116.0      2  cooling  water",
      "    6      -   80.0   80.1   79.9   80.2   80.0      2  cooling  water",
      "    7      -   40.0   40.5   39.8   40.3   40.0      2  done     shut",
      "cycle 1: PASSED by A B C D in round 7, held 2 of 2; no fault",
    ])
  })
}

test "a faulty controller is as logged, gaps and all, until the log ends" with scenarios {
  with_recipe(quick, () => {
    write_file(
      "log.csv",
      """
        round,A,B,C,D
        1,116.1,116.2,116.3,116.0
        2,115.9,,116.1,116.2
        3,117.0,-999.9,117.1,117.2
        4,117.0,9999.9,117.1,117.2
        5,90.0,,90.1,90.2
        """,
    )
    expect run_command("recipe.txt --log log.csv --faulty B --trace") == printed([
      "round actual      A      B      C      D median   held  stage    valves",
      "    1      -  116.1  116.2  116.3  116.0  116.1      0  holding  steam",
      "    2      -  115.9      -  116.1  116.2  116.1      1  holding  steam",
      "    3      -  117.0 -999.9  117.1  117.2  117.0      2  cooling  water",
      "    4      -  117.0 9999.9  117.1  117.2  117.1      2  cooling  water",
      "    5      -   90.0      -   90.1   90.2   90.1      2  done     shut",
      "cycle 1: FLAGGED (log ended) by A C D in round 5, held 2 of 2; B was as logged",
    ])
  })
}

test "a fault acts on the logged readings, and each cycle starts the log afresh" with scenarios {
  with_recipe(quick, () => {
    write_file(
      "log.csv",
      """
        round,A,B,C,D
        1,115.9,90.0,90.0,116.0
        2,115.9,116.0,90.0,116.1
        3,115.9,116.0,,116.1
        4,117.0,117.0,117.0,117.0
        5,40.0,39.9,40.0,40.1
        """,
    )
    expect run_command("recipe.txt --log log.csv --faulty C --fault hot --cycles 2 --trace")
      == printed([
        "round actual      A      B      C      D median   held  stage    valves",
        "    1      -  115.9   90.0  120.0  116.0  115.9      0  heating  steam",
        "    2      -  115.9  116.0  120.0  116.1  116.0      0  holding  steam",
        "    3      -  115.9  116.0      -  116.1  116.0      1  holding  steam",
        "    4      -  117.0  117.0  147.0  117.0  117.0      2  cooling  water",
        "    5      -   40.0   39.9   70.0   40.1   40.0      2  done     shut",
        "cycle 1: PASSED by A B D in round 5, held 2 of 2; C was lying hot; readings disagreed in round 1",
        "round actual      A      B      C      D median   held  stage    valves",
        "    1      -  115.9   90.0  120.0  116.0  115.9      0  heating  steam",
        "    2      -  115.9  116.0  120.0  116.1  116.0      0  holding  steam",
        "    3      -  115.9  116.0      -  116.1  116.0      1  holding  steam",
        "    4      -  117.0  117.0  147.0  117.0  117.0      2  cooling  water",
        "    5      -   40.0   39.9   70.0   40.1   40.0      2  done     shut",
        "cycle 2: PASSED by A B D in round 5, held 2 of 2; C was lying hot; readings disagreed in round 1",
        "2 passed, 0 flagged",
      ])
  })
}

test "nothing from a late controller counts in the round after its empty reading" with scenarios {
  with_recipe(quick, () => {
    write_file(
      "log.csv",
      """
        round,A,B,C,D
        1,116.1,116.2,116.3,116.0
        2,117.0,117.1,,117.2
        3,115.8,115.9,130.0,116.1
        """,
    )
    expect run_command("recipe.txt --log log.csv --faulty C --fault late --explain 3") == printed([
      "",
      "A in round 3:",
      "                A      B      C      D",
      "  heard     115.8  115.9      -  116.1",
      "  B relays      .      .      -  116.1",
      "  C relays      .      -      .      -",
      "  D relays      .  115.9      -      .",
      "  list      115.8  115.9      -  116.1",
      "",
      "B in round 3:",
      "                A      B      C      D",
      "  heard     115.8  115.9      -  116.1",
      "  A relays      .      .      -  116.1",
      "  C relays      -      .      .      -",
      "  D relays  115.8      .      -      .",
      "  list      115.8  115.9      -  116.1",
      "",
      "D in round 3:",
      "                A      B      C      D",
      "  heard     115.8  115.9      -  116.1",
      "  A relays      .  115.9      -      .",
      "  B relays  115.8      .      -      .",
      "  C relays      -      -      .      .",
      "  list      115.8  115.9      -  116.1",
      "",
      "cycle 1: FLAGGED (log ended) by A B D in round 3, held 1 of 2; C was a round late",
    ])
  })
}

test "a log is checked whole, and each mistake has its own message" with scenarios {
  with_recipe(quick, () => {
    log = "round,A,B,C,D\n1,116,116,116,116\n2,117,,117,117\n3,117,117,117,117\n4,30,30,30,30\n\n"
    degrees = "degrees run from -999.9 to 9999.9, with at most one decimal place"
    for (text, message) in [
      (log + "5,25,25,,25\n", "7: C's reading is empty, which needs --faulty C"),
      (log + "5,25,25,25,25.25\n", "7: D's reading is wrong: {degrees}"),
      (log + "6,25,25,25,25\n", "7: expected round 5"),
      (log + "5,25\n", "7: expected five fields: the round, and the readings of A, B, C and D"),
      (log.replace("round", "minute"), "1: expected the heading `round,A,B,C,D`"),
    ] {
      write_file("log.csv", text)
      expect run_command("recipe.txt --log log.csv --faulty B --trace")
        == refused("log line {message}")
    }

    expect run_command("recipe.txt --log missing") == refused("\"missing\": no such file or folder")
  })
}

test "a log may have zeros after the tenths, but no hundredths" with scenarios {
  with_recipe(quick, () => {
    log = "round,A,B,C,D\n1,116.50,116.00,116.10,116.20\n"
    write_file("log.csv", log)
    expect run_command("recipe.txt --log log.csv --trace").stdout.lines()[1]
      == "    1      -  116.5  116.0  116.1  116.2  116.1      0  done     shut"
    write_file("log.csv", log + "2,116.50,116.55,116.10,116.20\n")
    degrees = "degrees run from -999.9 to 9999.9, with at most one decimal place"
    expect run_command("recipe.txt --log log.csv")
      == refused("log line 3: B's reading is wrong: {degrees}")
  })
}
