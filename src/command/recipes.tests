// The ways to spell a recipe, and the recipes that are refused.
import server/scenarios { run_command, write_file }
import ../main { printed, refused, with_files }
import ../samples { recipe_text, tuna }

test "a recipe may have an exponent, whole degrees and `1 round`" with scenarios {
  with_files([], () => {
    write_file(
      "recipe.txt",
      """
        heat to 1.16e2 within 2 rounds
        hold for 1 round within 1 round
        cool to 40 within 1 round
        """,
    )
    write_file(
      "log.csv",
      """
        round,A,B,C,D
        1,115.9,116.0,116.1,116.2
        2,116.0,116.0,116.0,116.0
        3,40.1,39.9,40.2,40.3
        """,
    )
    write_file("lies.txt", "")
    expect run_command("recipe.txt --log log.csv --script lies.txt --faulty A --trace") == printed([
      "round actual      A      B      C      D median   held  stage    valves",
      "    1      -  115.9  116.0  116.1  116.2  116.0      0  holding  steam",
      "    2      -  116.0  116.0  116.0  116.0  116.0      1  cooling  water",
      "    3      -   40.1   39.9   40.2   40.3   40.1      1  done     shut",
      "cycle 1: FLAGGED (cooled too slowly) by B C D in round 3, held 1 of 1; A was scripted",
    ])
  })
}

test "a bad recipe is refused" with scenarios {
  with_files([], () => {
    expect run_command("missing") == refused("\"missing\": no such file or folder")
    write_file("bad", recipe_text(tuna).replace("65", "54"))
    expect run_command("bad")
      == refused("recipe line 2: the hold is longer than its own limit, so no batch could pass")
  })
}

test "each mistake in a recipe has its own message" with scenarios {
  with_files([], () => {
    for (right, wrong, message) in [
      ("heat", "warm", "1: expected `heat to DEGREES within N rounds`"),
      ("hold", "wait", "2: expected `hold for N rounds within N rounds`"),
      ("cool", "chill", "3: expected `cool to DEGREES within N rounds`"),
      ("cool", "cool to 50 within 9 rounds\ncool", "4: nothing may follow the cooling step"),
      (
        "116.0",
        "hot",
        "1: a temperature is a number with at most one decimal place, such as 116.5",
      ),
      ("55", "0", "2: a number of rounds is a whole number from 1 to 2^63 - 1"),
      ("40.0", "116.0", "3: the cooling temperature has to be below the heating temperature"),
    ] {
      write_file("bad", recipe_text(tuna).replace(right, wrong))
      expect run_command("bad") == refused("recipe line {message}")
    }
  })
}
