// What a recipe, a log and a script have in common: their line ends, comments and encoding, and the
// order in which they're checked.
import server/scenarios { CommandResult, run_command, write_file }
import ../main { printed, refused, with_files, with_recipe }
import ../samples { no_slack, quick, recipe_text, tuna }

const close_call = """
  round,A,B,C,D
  1,116.1,116.2,116.3,116.0
  2,116.1,115.8,115.9,116.2
  3,117.0,116.9,117.2,117.1
  4,39.0,39.1,39.2,39.3
  """

// The batch passes only if both of these lies are told.
const needed_lies = "2 report to A adds 0.4\n2 report to C adds 0.4"

const plain_files: [(Str, Text); 3] = [
  ("recipe.txt", recipe_text(no_slack)),
  ("log.csv", close_call),
  ("lies.txt", needed_lies),
]

const scripted_replay = "recipe.txt --log log.csv --script lies.txt --faulty B --trace"

// Replays those files, whose last lines have no ends.
fn plain_replay() -> CommandResult {
  for (name, text) in plain_files { write_file(name, text) }
  result = run_command(scripted_replay)
  expect result.stdout.contains("PASSED")
  result
}

table LineEnd | text: Str {
  lf          | "\n"
  cr          | "\r"
  crlf        | "\r\n"
}

// Spells a file with a comment line before each of its lines, and takes each end from `ends` in
// turn.
fn with_line_ends(file: Str, ends: [LineEnd; 10]) -> Text {
  var text = ""
  for at, line in file.lines() {
    text.add("# next{ends[2 * at].text}{line}{ends[2 * at + 1].text}")
  }

  text
}

// Spells a file with this comment above its first line, and after each of its lines.
fn with_comments(file: Str, comment: [u8]) -> List<u8> {
  var bytes = concat(["#", comment, "\n"])
  for line in file.lines() { bytes.append(concat([line, "#", comment, "\n"])) }
  bytes
}

type HighByte = u8 where it >= 0x80

test "a script's lines may end in bare carriage returns" with scenarios {
  with_recipe(no_slack, () => {
    write_file("log.csv", close_call + "\n")
    write_file("lies.txt", "# lies\r1-4 report to all adds 0.4\r")
    expect run_command(scripted_replay) == printed([
      "round actual      A      B      C      D median   held  stage    valves",
      "    1      -  116.1  116.6  116.3  116.0  116.1      0  holding  steam",
      "    2      -  116.1  116.2  115.9  116.2  116.1      1  holding  steam",
      "    3      -  117.0  117.3  117.2  117.1  117.1      2  cooling  water",
      "    4      -   39.0   39.5   39.2   39.3   39.2      2  done     shut",
      "cycle 1: PASSED by A C D in round 4, held 2 of 2; B was scripted",
    ])
  })
}

test "a file may mix its line ends, and each counts once" with scenarios {
  with_files([], () => {
    write_file("recipe.txt", "# batch 12\n{recipe_text(no_slack)}\n".replace("\n", "\r"))
    write_file("log.csv", "# batch 12\n{close_call}\n".replace("\n", "\r"))
    write_file(
      "lies.txt",
      "# lies\r1 report to A lost\r\n\r2 report to C lost\n3 report to B lost\r",
    )
    expect run_command(scripted_replay)
      == refused("script line 5: the peer can't be the faulty controller")
  })
}

test "no file's line ends change a run" (ends: [LineEnd; 10]) with scenarios {
  (name, text) = each(plain_files)
  with_files([], () => {
    expected = plain_replay()
    write_file(name, with_line_ends(text, ends))
    expect run_command(scripted_replay) == expected
  })
}

test "a recipe may have a byte that isn't UTF-8 in a comment, but not in a step" with scenarios {
  with_files([], () => {
    write_file("saved", concat(["# 116", [0xb0], "C\r\n", recipe_text(tuna)]))
    expect run_command("saved --healthy --noise 0")
      == printed(["cycle 1: PASSED by A B C D in round 94, held 55 of 55; no fault"])
    spoiled = recipe_text(tuna).bytes.replace("40.0", concat(["40.0", [0xb0]]))
    write_file("saved", concat(["# tuna\n", spoiled]))
    expect run_command("saved") == refused(
      "recipe line 4: a temperature is a number with at most one decimal place, such as 116.5"
    )
  })
}

test "a log may have a byte that isn't UTF-8 in a comment, but not in a reading" with scenarios {
  with_recipe(quick, () => {
    write_file("log.csv", concat(["round,A,B,C,D\n1,20,20,20,20 # ", [0xb0], "C\n"]))
    expect run_command("recipe.txt --log log.csv --healthy")
      == printed(["cycle 1: FLAGGED (log ended) by A B C D in round 1, held 0 of 2; no fault"])
    write_file("log.csv", concat(["round,A,B,C,D\n1,20,20,20,20", [0xb0], "\n"]))
    expect run_command("recipe.txt --log log.csv").stderr.starts_with("cook: log line 2: D's")
  })
}

test "no bytes in a file's comments change a run" (drawn: List<u8>) with scenarios {
  (name, text) = each(plain_files)

  // All but the first of these start a character that the end of the line cuts short.
  last: u8 = each(0xb0, 0xc2, 0xe2, 0xf0)
  comment = drawn.filter(byte => byte != '\n' and byte != '\r') + [last]
  with_files([], () => {
    expected = plain_replay()
    write_file(name, with_comments(text, comment))
    expect run_command(scripted_replay) == expected
  })
}

test "outside a comment, a byte that isn't UTF-8 is refused with its line" (
  position: u16,
  byte: HighByte,
) with scenarios {
  (kind, (name, text)) =
    each(("recipe", plain_files[0]), ("log", plain_files[1]), ("script", plain_files[2]))
  at = Int(position) % (text.size + 1)
  with_files([], () => {
    _ = plain_replay()
    write_file(name, concat([text[..at], [byte], text[at..]]))
    result = run_command(scripted_replay)
    expect result.exit_code == 2 and result.stdout.is_empty()
    expect result.stderr.starts_with("cook: {kind} line {text[..at].count("\n") + 1}: ")
  })
}

test "the recipe is checked before the log" with scenarios {
  with_files([], () => {
    write_file("recipe.txt", recipe_text(quick).replace("hold", "Hold"))
    write_file("log.csv", "nonsense\n")
    expect run_command("recipe.txt --log log.csv")
      == refused("recipe line 2: expected `hold for N rounds within N rounds`")
  })
}

test "the log is checked before the script" with scenarios {
  with_recipe(quick, () => {
    write_file("log.csv", "round,A,B,C,D\n1,116.0,116.0,1.16e2,116.0\n")
    write_file("lies.txt", "nonsense\n")
    degrees = "degrees run from -999.9 to 9999.9, with at most one decimal place"
    expect run_command("recipe.txt --log log.csv --faulty B --script lies.txt")
      == refused("log line 2: C's reading is wrong: {degrees}")
  })
}
