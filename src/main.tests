// These tests run the real main on a simulated machine.
import server/scenarios { CommandResult, run_command, start_command, write_file }
import ./recipe { Recipe }
import ./samples { mild, no_slack, quick, recipe_text, tuna }

// Runs a scene on a machine that has the tool, and these files.
pub fn with_files(files: [(Str, [u8])], scene: fn()) {
  scenarios.run(main, autostart: false, files: files, scene)
}

// Runs a scene on a machine whose only file is this recipe, as recipe.txt.
pub fn with_recipe(steps: Recipe, scene: fn()) {
  with_files([("recipe.txt", recipe_text(steps))], scene)
}

pub fn printed(lines: [Str]) -> CommandResult { CommandResult { stdout: lines.join("\n") + "\n" } }

pub fn refused(message: Str) -> CommandResult {
  CommandResult { exit_code: 2, stderr: "cook: {message}\n" }
}

test "a byte that isn't UTF-8 is allowed only in a log's comments" with scenarios {
  with_recipe(quick, () => {
    write_file("log.csv", concat(["round,A,B,C,D\n1,20,20,20,20 # ", [0xb0], "C\n"]))
    expect run_command("recipe.txt --log log.csv --healthy")
      == printed(["cycle 1: FLAGGED (log ended) by A B C D in round 1, held 0 of 2; no fault"])
    write_file("log.csv", concat(["round,A,B,C,D\n1,20,20,20,20", [0xb0], "\n"]))
    expect run_command("recipe.txt --log log.csv").stderr.starts_with("cook: log line 2: D's")
  })
}

test "a byte that isn't UTF-8 is allowed only in a recipe's comments" with scenarios {
  with_files([], () => {
    write_file("saved", concat(["# 116", [0xb0], "C\r\n", recipe_text(tuna)]))
    expect run_command("saved --healthy --noise 0")
      == printed(["cycle 1: PASSED by A B C D in round 94, held 55 of 55; no fault"])
    spoiled = recipe_text(tuna).bytes.replace("40.0", concat(["40.0", [0xb0]]))
    write_file("saved", concat(["# tuna\n", spoiled]))
    expect run_command("saved") == refused(
      "recipe line 4: a temperature is a number with at most one decimal place, such as 116.5"
    )
  })
}

test "a script's lies are told in a replay, and explained" with scenarios {
  with_recipe(quick, () => {
    write_file(
      "log.csv",
      """
        round,A,B,C,D
        1,116.0,115.8,115.9,116.1
        2,115.9,116.1,116.0,116.2
        3,115.9,,116.0,116.2
        4,115.9,,116.0,116.2
        5,39.9,40.0,40.2,40.1
        """,
    )
    write_file(
      "lies.txt",
      """
        1-9 report to all adds 0.5
        2 report to A says 146.0
        2 report to C adds -0.3
        2-3 relay C to D lost
        2 relay A to all adds -30.0
        4 report to A says 120.0
        4 report to D says 120.0
        """,
    )
    expect run_command("recipe.txt --log log.csv --script lies.txt --faulty B --explain 2 --trace")
      == printed([
        "round actual      A      B      C      D median   held  stage    valves",
        "    1      -  116.0  116.3  115.9  116.1  116.0      0  holding  steam",
        "    2      -  115.9      -  116.0  116.2  116.0      1  holding  steam",
        "",
        "A in round 2:",
        "                A      B      C      D",
        "  heard     115.9  146.0  116.0  116.2",
        "  B relays      .      .  116.0  116.2",
        "  C relays      .  115.8      .  116.2",
        "  D relays      .  116.6  116.0      .",
        "  list      115.9      -  116.0  116.2",
        "",
        "C in round 2:",
        "                A      B      C      D",
        "  heard     115.9  115.8  116.0  116.2",
        "  A relays      .  146.0      .  116.2",
        "  B relays   85.9      .      .  116.2",
        "  D relays  115.9  116.6      .      .",
        "  list      115.9      -  116.0  116.2",
        "",
        "D in round 2:",
        "                A      B      C      D",
        "  heard     115.9  116.6  116.0  116.2",
        "  A relays      .  146.0  116.0      .",
        "  B relays   85.9      .      -      .",
        "  C relays  115.9  115.8      .      .",
        "  list      115.9      -  116.0  116.2",
        "",
        "    3      -  115.9      -  116.0  116.2  116.0      2  cooling  water",
        "    4      -  115.9  120.0  116.0  116.2  116.0      2  cooling  water",
        "    5      -   39.9   40.5   40.2   40.1   40.1      2  done     shut",
        "cycle 1: FLAGGED (log ended) by A C D in round 5, held 2 of 2; B was scripted",
      ])
  })
}

test "a script's lies are told on the toy cooker" with scenarios {
  with_recipe(mild, () => {
    write_file(
      "lies.txt",
      """
        1-3 report to all says 116.0
        3 report to B lost
        4-500 report to all adds -0.4
        5 report to A lost
        5 report to C lost
        """,
    )
    expect run_command("recipe.txt --noise 0 --script lies.txt --faulty D --trace") == printed([
      "round actual      A      B      C      D median   held  stage    valves",
      "    1   20.0   20.0   20.0   20.0  116.0   20.0      0  heating  steam",
      "    2   31.5   31.5   31.5   31.5  116.0   31.5      0  heating  steam",
      "    3   41.8   41.8   41.8   41.8  116.0   41.8      0  heating  steam",
      "    4   51.2   51.2   51.2   51.2   50.8   51.2      0  holding  steam",
      "    5   59.5   59.5   59.5   59.5      -   59.5      1  holding  shut",
      "    6   59.4   59.4   59.4   59.4   59.0   59.4      2  cooling  water",
      "    7   56.2   56.2   56.2   56.2   55.8   56.2      2  cooling  water",
      "    8   53.4   53.4   53.4   53.4   53.0   53.4      2  cooling  water",
      "    9   50.7   50.7   50.7   50.7   50.3   50.7      2  done     shut",
      "cycle 1: FLAGGED (cooled too slowly) by A B C in round 9, held 2 of 2; D was scripted",
    ])
  })
}

test "a script is checked whole, and each mistake has its own message" with scenarios {
  with_recipe(quick, () => {
    for (line, message) in [
      ("900 relay C to B lost", "the peer can't be the faulty controller"),
      (
        "9 relay B to C lost",
        "the source can't be the faulty controller, whose own reading is its report",
      ),
      ("9 relay E to C lost", "a source is A, B, C or D"),
      ("9 report to E lost", "a peer is A, B, C, D or all"),
      (
        "9 vote to C lost",
        "expected `ROUNDS report to PEER LIE` or `ROUNDS relay SOURCE to PEER LIE`",
      ),
      (
        "9-8 report to C lost",
        "the rounds are one such as 30 or a rising range such as 30-37, from 1 to 2^63 - 1",
      ),
      ("9 report to C late", "expected `says DEGREES`, `adds DEGREES` or `lost` after the peer"),
      (
        "9 report to C says -1000",
        "degrees run from -999.9 to 9999.9, with at most one decimal place",
      ),
    ] {
      write_file("lies.txt", "# B lies to A\n1-5 report to a says 120\n{line}\n")
      expect run_command("recipe.txt --script lies.txt --faulty B --trace")
        == refused("script line 3: {message}")
    }

    expect run_command("recipe.txt --script missing --faulty B")
      == refused("\"missing\": no such file or folder")
  })
}

test "each cycle starts the script afresh, and has the noise that a fault would" with scenarios {
  with_recipe(tuna, () => {
    write_file("lies.txt", "1-200 report to all adds 30\n")
    run = "recipe.txt --trace --seed 7 --cycles 3 --faulty B"
    expect run_command("{run} --script lies.txt").stdout
      == run_command("{run} --fault hot").stdout.replace("lying hot", "scripted")
  })
}

test "a controller that comes back cold stays locked out, and costs no hold time" with scenarios {
  with_recipe(quick, () => {
    write_file(
      "log.csv",
      """
        round,A,B,C,D
        1,116.1,116.2,116.3,116.0
        2,115.8,,115.9,116.1
        3,115.8,,115.9,116.1
        4,115.9,20.0,116.1,116.2
        5,115.9,20.0,116.0,116.3
        6,39.9,20.0,40.2,40.4
        7,39.5,39.0,39.8,39.9
        """,
    )
    expect run_command("recipe.txt --log log.csv --faulty B --lockout 2 --trace") == printed([
      "round actual      A      B      C      D median   held  stage    valves",
      "    1      -  116.1  116.2  116.3  116.0  116.1      0  holding  steam",
      "    2      -  115.8      -  115.9  116.1  115.9      0  holding  steam",
      "    3      -  115.8      -  115.9  116.1  115.9      0  holding  steam",
      "    4      -  115.9      -  116.1  116.2  116.1      1  holding  steam",
      "    5      -  115.9      -  116.0  116.3  116.0      2  cooling  water",
      "    6      -   39.9      -   40.2   40.4   40.2      2  cooling  water",
      "    7      -   39.5      -   39.8   39.9   39.8      2  done     shut",
      "cycle 1: PASSED by A C D in round 7, held 2 of 2; B was as logged, locked out in round 3",
    ])
  })
}

test "a report starts the count again, however wrong it is" with scenarios {
  with_recipe(quick, () => {
    write_file(
      "log.csv",
      """
        round,A,B,C,D
        1,116.1,,116.3,116.0
        2,115.8,,115.9,116.1
        3,115.8,999.9,115.9,116.1
        4,115.9,,116.1,116.2
        5,115.9,20.0,116.0,116.3
        6,115.8,,115.9,116.0
        """,
    )
    expect run_command("recipe.txt --log log.csv --faulty B --lockout 3 --trace") == printed([
      "round actual      A      B      C      D median   held  stage    valves",
      "    1      -  116.1      -  116.3  116.0  116.1      0  holding  steam",
      "    2      -  115.8      -  115.9  116.1  115.9      0  holding  steam",
      "    3      -  115.8  999.9  115.9  116.1  115.9      0  holding  steam",
      "    4      -  115.9      -  116.1  116.2  116.1      1  holding  steam",
      "    5      -  115.9   20.0  116.0  116.3  115.9      1  done     shut",
      "cycle 1: FLAGGED (too little hold time) by A C D in round 5, held 1 of 2; B was as logged",
    ])
  })
}

test "a lockout changes only an explanation's lists, and each cycle starts without it"
    with scenarios {
  with_recipe(quick, () => {
    write_file(
      "log.csv",
      """
        round,A,B,C,D
        1,116.0,116.1,116.2,116.3
        2,117.0,117.1,117.2,117.3
        3,115.9,116.1,116.2,116.3
        4,39.9,40.0,40.1,40.2
        """,
    )
    write_file(
      "lies.txt",
      """
        2 report to all lost
        3-9 report to all says 20.0
        3 relay A to B adds 5.0
        """,
    )
    rounds = [
      "round actual      A      B      C      D median   held  stage    valves",
      "    1      -  116.0  116.1  116.2  116.3  116.1      0  holding  steam",
      "    2      -  117.0  117.1      -  117.3  117.1      1  holding  steam",
      "    3      -  115.9  116.1      -  116.3  116.1      2  cooling  water",
      "",
      "A in round 3:",
      "                A      B      C      D",
      "  heard     115.9  116.1   20.0  116.3",
      "  B relays      .      .   20.0  116.3",
      "  C relays      .  116.1      .  116.3",
      "  D relays      .  116.1   20.0      .",
      "  list      115.9  116.1      -  116.3",
      "",
      "B in round 3:",
      "                A      B      C      D",
      "  heard     115.9  116.1   20.0  116.3",
      "  A relays      .      .   20.0  116.3",
      "  C relays  120.9      .      .  116.3",
      "  D relays  115.9      .   20.0      .",
      "  list      115.9  116.1      -  116.3",
      "",
      "D in round 3:",
      "                A      B      C      D",
      "  heard     115.9  116.1   20.0  116.3",
      "  A relays      .  116.1   20.0      .",
      "  B relays  115.9      .   20.0      .",
      "  C relays  115.9  116.1      .      .",
      "  list      115.9  116.1      -  116.3",
      "",
      "    4      -   39.9   40.0      -   40.2   40.0      2  done     shut",
    ].join("\n")
    verdict = "PASSED by A B D in round 4, held 2 of 2; C was scripted, locked out in round 2"
    run = "recipe.txt --log log.csv --script lies.txt --faulty C --lockout 1"
    expect run_command("{run} --cycles 2 --explain 3 --trace") == printed([
      rounds,
      "cycle 1: {verdict}",
      rounds,
      "cycle 2: {verdict}",
      "2 passed, 0 flagged",
    ])
  })
}

test "a controller that tells each peer something else isn't locked out" with scenarios {
  with_recipe(quick, () => {
    write_file(
      "log.csv",
      """
        round,A,B,C,D
        1,116.0,116.1,116.2,116.3
        2,117.0,117.1,117.2,117.3
        3,115.9,116.1,116.2,116.3
        4,117.0,117.1,117.2,117.3
        5,39.9,40.0,40.1,40.2
        """,
    )
    write_file(
      "lies.txt",
      """
        1-2 report to A says 10.0
        1-2 report to B says 20.0
        3 report to all says 20.0
        """,
    )
    expect run_command("recipe.txt --log log.csv --script lies.txt --faulty D --lockout 2 --trace")
      == printed([
        "round actual      A      B      C      D median   held  stage    valves",
        "    1      -  116.0  116.1  116.2      -  116.1      0  holding  steam",
        "    2      -  117.0  117.1  117.2      -  117.1      1  holding  steam",
        "    3      -  115.9  116.1  116.2   20.0  115.9      1  holding  steam",
        "    4      -  117.0  117.1  117.2  117.3  117.1      2  cooling  water",
        "    5      -   39.9   40.0   40.1   40.2   40.0      2  done     shut",
        "cycle 1: PASSED by A B C in round 5, held 2 of 2; D was scripted",
      ])
  })
}

test "a late report counts as none" with scenarios {
  with_recipe(Recipe { ..mild, cool_limit: 9 }, () => {
    expect run_command("recipe.txt --noise 0 --faulty A --fault late --lockout 3") == printed([
      "cycle 1: PASSED by B C D in round 11, held 2 of 2; A was a round late, locked out in round 3",
    ])
  })
}

test "a lockout in the last round is reported, and both files may have zeros after the tenths"
    with scenarios {
  with_recipe(quick, () => {
    write_file(
      "log.csv",
      """
        round,A,B,C,D
        1,116.50,116.500,116.00,117.00
        2,117.00,117.10,117.20,
        3,117.00,117.10,117.20,
        """,
    )
    write_file("lies.txt", "1 report to all adds -0.50\n")
    expect run_command("recipe.txt --log log.csv --script lies.txt --faulty D --lockout 2 --trace")
      == printed([
        "round actual      A      B      C      D median   held  stage    valves",
        "    1      -  116.5  116.5  116.0  116.5  116.5      0  holding  steam",
        "    2      -  117.0  117.1  117.2      -  117.1      1  holding  steam",
        "    3      -  117.0  117.1  117.2      -  117.1      2  done     shut",
        "cycle 1: FLAGGED (log ended) by A B C in round 3, held 2 of 2; D was scripted, locked out in round 3",
      ])
  })
}

test "a controller that goes quiet to one peer is locked out by none, and to two by all"
    with scenarios {
  with_recipe(tuna, () => {
    run = "recipe.txt --noise 0 --faulty B --script lies.txt --explain 3"
    write_file("lies.txt", "1-2 report to A lost\n")
    expect run_command("{run} --lockout 2") == run_command(run)

    write_file("lies.txt", "1-2 report to A lost\n1-2 report to D lost\n")
    output = run_command("{run} --lockout 2").stdout
    expect output.count("  list       41.8      -   41.8   41.8\n") == 3
    expect output.ends_with("; B was scripted, locked out in round 2\n")
  })
}

const six_in_a_row = Recipe { ..quick, hold_for: 6, hold_limit: 6 }

// Replays a batch that just meets `six_in_a_row`, and which B can spoil by reading cold.
fn replay_with_lockout(lies: Str) -> CommandResult {
  var log = "round,A,B,C,D\n"
  for round in 1..=7 { log.add("{round},115.9,116.2,116.1,116.2\n") }
  write_file("log.csv", log + "8,39.0,39.0,39.0,39.0\n")
  write_file("lies.txt", lies)
  run_command("recipe.txt --log log.csv --script lies.txt --faulty B --lockout 2 --trace")
}

test "a controller that's missing to different peers by turns is locked out" with scenarios {
  with_recipe(six_in_a_row, () => {
    lies = """
      1-6 report to A lost
      1 report to C lost
      3 report to C lost
      5 report to C lost
      2 report to D lost
      4 report to D lost
      6 report to D lost
      7 report to all says 20.0
      """
    expect replay_with_lockout(lies) == printed([
      "round actual      A      B      C      D median   held  stage    valves",
      "    1      -  115.9      -  116.1  116.2  116.1      0  holding  steam",
      "    2      -  115.9      -  116.1  116.2  116.1      1  holding  steam",
      "    3      -  115.9      -  116.1  116.2  116.1      2  holding  steam",
      "    4      -  115.9      -  116.1  116.2  116.1      3  holding  steam",
      "    5      -  115.9      -  116.1  116.2  116.1      4  holding  steam",
      "    6      -  115.9      -  116.1  116.2  116.1      5  holding  steam",
      "    7      -  115.9      -  116.1  116.2  116.1      6  cooling  water",
      "    8      -   39.0      -   39.0   39.0   39.0      6  done     shut",
      "cycle 1: PASSED by A C D in round 8, held 6 of 6; B was scripted, locked out in round 2",
    ])
  })
}

test "a round that isn't quiet starts the count again" with scenarios {
  with_recipe(six_in_a_row, () => {
    lies = """
      1-4 report to A lost
      1 report to C lost
      3 report to C lost
      4 report to D lost
      5-8 report to all says 20.0
      """
    expect replay_with_lockout(lies) == printed([
      "round actual      A      B      C      D median   held  stage    valves",
      "    1      -  115.9      -  116.1  116.2  116.1      0  holding  steam",
      "    2      -  115.9  116.2  116.1  116.2  116.1      1  holding  steam",
      "    3      -  115.9      -  116.1  116.2  116.1      2  holding  steam",
      "    4      -  115.9      -  116.1  116.2  116.1      3  holding  steam",
      "    5      -  115.9      -  116.1  116.2  116.1      4  holding  steam",
      "    6      -  115.9      -  116.1  116.2  116.1      5  holding  steam",
      "    7      -  115.9      -  116.1  116.2  116.1      6  cooling  water",
      "    8      -   39.0      -   39.0   39.0   39.0      6  done     shut",
      "cycle 1: PASSED by A C D in round 8, held 6 of 6; B was scripted, locked out in round 4",
    ])
  })
}

test "a controller that's never missing to two peers at once stays in" with scenarios {
  with_recipe(six_in_a_row, () => {
    expect replay_with_lockout("1-2 report to A lost\n6-7 report to C lost\n") == printed([
      "round actual      A      B      C      D median   held  stage    valves",
      "    1      -  115.9  116.2  116.1  116.2  116.1      0  holding  steam",
      "    2      -  115.9  116.2  116.1  116.2  116.1      1  holding  steam",
      "    3      -  115.9  116.2  116.1  116.2  116.1      2  holding  steam",
      "    4      -  115.9  116.2  116.1  116.2  116.1      3  holding  steam",
      "    5      -  115.9  116.2  116.1  116.2  116.1      4  holding  steam",
      "    6      -  115.9  116.2  116.1  116.2  116.1      5  holding  steam",
      "    7      -  115.9  116.2  116.1  116.2  116.1      6  cooling  water",
      "    8      -   39.0   39.0   39.0   39.0   39.0      6  done     shut",
      "cycle 1: PASSED by A C D in round 8, held 6 of 6; B was scripted",
    ])
  })
}

test "a lockout changes nothing when every report arrives" with scenarios {
  with_recipe(tuna, () => {
    for fault in ["--healthy", "--fault hot", "--fault cold", "--fault two-faced"] {
      run = "recipe.txt --cycles 2 --trace --explain 5 {fault}"
      expect run_command("{run} --lockout 1") == run_command(run)
    }
  })
}

const close_call = """
  round,A,B,C,D
  1,116.1,116.2,116.3,116.0
  2,116.1,115.8,115.9,116.2
  3,117.0,116.9,117.2,117.1
  4,39.0,39.1,39.2,39.3
  """

const scripted_replay = "recipe.txt --log log.csv --script lies.txt --faulty B --trace"

test "a script's lines may end in bare carriage returns" with scenarios {
  with_recipe(no_slack, () => {
    write_file("log.csv", close_call + "\n")
    write_file("lies.txt", "# lies\r1-4 report to all adds 0.4\r")
    expect run_command(scripted_replay) == printed([
      "round actual      A      B      C      D median   held  stage    valves",
      "    1      -  116.1  116.6  116.3  116.0  116.1      0  holding  steam",
      "    2      -  116.1  116.2  115.9  116.2  116.1      1  holding  steam",
      "    3      -  117.0  117.3  117.2  117.1  117.1      2  cooling  water",
      "    4      -   39.0   39.5   39.2   39.3   39.2      2  done     shut",
      "cycle 1: PASSED by A C D in round 4, held 2 of 2; B was scripted",
    ])
  })
}

test "a file may mix its line ends, and each counts once" with scenarios {
  with_files([], () => {
    write_file("recipe.txt", "# batch 12\n{recipe_text(no_slack)}\n".replace("\n", "\r"))
    write_file("log.csv", "# batch 12\n{close_call}\n".replace("\n", "\r"))
    write_file(
      "lies.txt",
      "# lies\r1 report to A lost\r\n\r2 report to C lost\n3 report to B lost\r",
    )
    expect run_command(scripted_replay)
      == refused("script line 5: the peer can't be the faulty controller")
  })
}

table LineEnd | text: Str {
  lf          | "\n"
  cr          | "\r"
  crlf        | "\r\n"
}

// Spells a file with a comment line before each of its lines, and takes each end from `ends` in
// turn.
fn with_line_ends(file: Str, ends: [LineEnd; 10]) -> Text {
  var text = ""
  for at, line in file.lines() {
    text.add("# next{ends[2 * at].text}{line}{ends[2 * at + 1].text}")
  }

  text
}

// The batch passes only if both of these lies are told.
const needed_lies = "2 report to A adds 0.4\n2 report to C adds 0.4"

const plain_files: [(Str, Text); 3] = [
  ("recipe.txt", recipe_text(no_slack)),
  ("log.csv", close_call),
  ("lies.txt", needed_lies),
]

// Replays those files, whose last lines have no ends.
fn plain_replay() -> CommandResult {
  for (name, text) in plain_files { write_file(name, text) }
  result = run_command(scripted_replay)
  expect result.stdout.contains("PASSED")
  result
}

test "no file's line ends change a run" (ends: [LineEnd; 10]) with scenarios {
  (name, text) = each(plain_files)
  with_files([], () => {
    expected = plain_replay()
    write_file(name, with_line_ends(text, ends))
    expect run_command(scripted_replay) == expected
  })
}

// Spells a file with this comment above its first line, and after each of its lines.
fn with_comments(file: Str, comment: [u8]) -> List<u8> {
  var bytes = concat(["#", comment, "\n"])
  for line in file.lines() { bytes.append(concat([line, "#", comment, "\n"])) }
  bytes
}

test "no bytes in a file's comments change a run" (drawn: List<u8>) with scenarios {
  (name, text) = each(plain_files)

  // All but the first of these start a character that the end of the line cuts short.
  last: u8 = each(0xb0, 0xc2, 0xe2, 0xf0)
  comment = drawn.filter(byte => byte != '\n' and byte != '\r') + [last]
  with_files([], () => {
    expected = plain_replay()
    write_file(name, with_comments(text, comment))
    expect run_command(scripted_replay) == expected
  })
}

type HighByte = u8 where it >= 0x80

test "outside a comment, a byte that isn't UTF-8 is refused with its line" (
  position: u16,
  byte: HighByte,
) with scenarios {
  (kind, (name, text)) =
    each(("recipe", plain_files[0]), ("log", plain_files[1]), ("script", plain_files[2]))
  at = Int(position) % (text.size + 1)
  with_files([], () => {
    _ = plain_replay()
    write_file(name, concat([text[..at], [byte], text[at..]]))
    result = run_command(scripted_replay)
    expect result.exit_code == 2 and result.stdout.is_empty()
    expect result.stderr.starts_with("cook: {kind} line {text[..at].count("\n") + 1}: ")
  })
}

const readme: [u8] = embed "../README.md"
const example_recipe: [u8] = embed "../recipes/tuna.txt"
const example_log: [u8] = embed "../examples/batch.csv"
const example_script: [u8] = embed "../examples/lies.txt"

// The README's indented paragraphs, without their indentation.
fn readme_samples() -> List<Text> {
  text = readme.utf8() else panic("the README is UTF-8")
  var samples = List<Text>()
  for paragraph in text.split_text("\n\n") {
    if paragraph.starts_with("    ") {
      samples.push(paragraph.lines().map(line => line.trim_prefix("    ")).join("\n") + "\n")
    }
  }

  samples
}

test "the README's commands print what it shows" with scenarios {
  with_files([("recipes/tuna.txt", example_recipe)], () => {
    write_file("examples/batch.csv", example_log)
    write_file("examples/lies.txt", example_script)
    sessions = readme_samples()
      .filter_map(sample => sample.strip_prefix("$ tmp/cook ").map(rest => Text(rest)))

    // An example that's written in some other way mustn't be skipped.
    expect sessions.size >= 6 and sessions.size == readme.utf8_lossy().count("$ ")
    for session in sessions {
      (arguments, output) = session.cut('\n')
      expect run_command(arguments) == CommandResult { stdout: output else "" }
    }
  })
}

test "the README's recipe is the example recipe" {
  [shown] = readme_samples().filter(sample => sample.starts_with("heat")) else {
    panic("the README shows one recipe")
  }

  expect recipe.parse(shown) == recipe.parse(example_recipe.utf8_lossy())
}

test "the README's log and script are the example files" {
  expect readme_samples().has(example_log.utf8_lossy())
  expect readme_samples().has(example_script.utf8_lossy())
}
