// The warning that a replay's readings disagreed.
import server/scenarios { run_command, write_file }
import ../main { printed, with_recipe }
import ../readings { Id, Temperature, letters }
import ../samples { no_slack, quick, tuna }

test "two dead probes that pass a hot batch are reported" with scenarios {
  with_recipe(no_slack, () => {
    write_file(
      "log.csv",
      """
        round,A,B,C,D
        1,116.2,116.2,116.2,116.2
        2,116.2,116.2,116.2,116.2
        3,116.2,116.2,116.2,116.2
        4,110.0,110.0,0.0,0.0
        5,104.0,104.0,104.0,104.0
        """,
    )
    expect run_command("recipe.txt --log log.csv --trace") == printed([
      "round actual      A      B      C      D median   held  stage    valves",
      "    1      -  116.2  116.2  116.2  116.2  116.2      0  holding  steam",
      "    2      -  116.2  116.2  116.2  116.2  116.2      1  holding  steam",
      "    3      -  116.2  116.2  116.2  116.2  116.2      2  cooling  water",
      "    4      -  110.0  110.0    0.0    0.0    0.0      2  done     shut",
      "cycle 1: PASSED by A B C D in round 4, held 2 of 2; no fault; readings disagreed in round 4",
    ])
  })
}

test "three readings within 10.0 degrees agree, and rounds after the verdict don't count"
    with scenarios {
  with_recipe(quick, () => {
    write_file(
      "log.csv",
      """
        round,A,B,C,D
        1,20.0,25.0,30.0,90.0
        2,116.2,0.0,116.1,116.3
        3,116.0,126.0,120.0,999.9
        4,117.0,117.1,117.2,117.3
        5,39.0,39.1,39.2,39.3
        6,39.0,39.1,0.0,0.0
        """,
    )
    expect run_command("recipe.txt --log log.csv --trace") == printed([
      "round actual      A      B      C      D median   held  stage    valves",
      "    1      -   20.0   25.0   30.0   90.0   25.0      0  heating  steam",
      "    2      -  116.2    0.0  116.1  116.3  116.1      0  holding  steam",
      "    3      -  116.0  126.0  120.0  999.9  120.0      1  holding  shut",
      "    4      -  117.0  117.1  117.2  117.3  117.1      2  cooling  water",
      "    5      -   39.0   39.1   39.2   39.3   39.1      2  done     shut",
      "cycle 1: PASSED by A B C D in round 5, held 2 of 2; no fault",
    ])
  })
}

test "each cycle's line ends with the last round whose honest readings disagreed" with scenarios {
  with_recipe(quick, () => {
    write_file(
      "log.csv",
      """
        round,A,B,C,D
        1,116.1,116.2,116.3,0.0
        2,117.0,,117.1,117.2
        3,116.0,116.5,117.0,126.1
        4,90.0,0.0,90.1,90.2
        """,
    )
    rounds = [
      "round actual      A      B      C      D median   held  stage    valves",
      "    1      -  116.1  116.2  116.3    0.0  116.1      0  holding  steam",
      "    2      -  117.0      -  117.1  117.2  117.1      1  holding  steam",
      "    3      -  116.0      -  117.0  126.1  117.0      2  cooling  water",
      "    4      -   90.0      -   90.1   90.2   90.1      2  done     shut",
    ].join("\n")
    verdict = "FLAGGED (log ended) by A C D in round 4, held 2 of 2; "
      + "B was as logged, locked out in round 2; readings disagreed in round 3"
    expect run_command("recipe.txt --log log.csv --faulty B --lockout 1 --cycles 2 --trace")
      == printed([
        rounds,
        "cycle 1: {verdict}",
        rounds,
        "cycle 2: {verdict}",
        "0 passed, 2 flagged",
      ])
  })
}

test "the toy cooker's readings are never said to disagree, however noisy" with scenarios {
  with_recipe(tuna, () => {
    expect run_command("recipe.txt --healthy --noise 100 --cycles 5").stdout.count("; no fault\n")
      == 5
  })
}

// Readings that are just within 10.0 degrees of one another, just beyond that, or far apart.
table Probe | degrees: Temperature {
  dead      | 0.0
  low       | 110.0
  hot       | 116.0
  at_edge   | 120.0
  past_edge | 120.1
}

test "any replay's line names the last cooked round in which no three honest readings were close" (
  first: [Probe; 4],
  rest: List<[Probe; 4]>,
  faulty: Id?,
) with scenarios {
  with_recipe(quick, () => {
    rows = [first] + rest
    var log = "round,A,B,C,D\n"
    for at, row in rows {
      log.add("{at + 1},{row.map(probe => "{probe.degrees}").join(",")}\n")
    }

    write_file("log.csv", log)
    option = if faulty is some(id) { " --faulty {letters[id]}" } else { "" }
    output = run_command("recipe.txt --log log.csv --trace{option}").stdout
    lines = output.lines()
    cooked = lines.size - 2

    var expected = List<Text>()
    for at, row in rows[..cooked] {
      honest = [0, 1, 2, 3].filter(id => faulty != id).map(id => row[id].degrees).sorted()
      is_close =
        honest[2] - honest[0] <= 10.0 or (honest.size == 4 and honest[3] - honest[1] <= 10.0)
      if not is_close { expected = ["readings disagreed in round {at + 1}"] }
    }

    expect lines[cooked + 1].split_text("; ").map(part => Text(part))[2..] == expected
  })
}
