// The recipes that are refused.
import server/scenarios { run_command, write_file }
import ../main { refused, with_files }
import ../samples { recipe_text, tuna }

test "a bad recipe is refused" with scenarios {
  with_files([], () => {
    expect run_command("missing") == refused("\"missing\": no such file or folder")
    write_file("bad", recipe_text(tuna).replace("65", "54"))
    expect run_command("bad")
      == refused("recipe line 2: the hold is longer than its own limit, so no batch could pass")
  })
}

test "each mistake in a recipe has its own message" with scenarios {
  with_files([], () => {
    for (right, wrong, message) in [
      ("heat", "warm", "1: expected `heat to DEGREES within N rounds`"),
      ("hold", "wait", "2: expected `hold for N rounds within N rounds`"),
      ("cool", "chill", "3: expected `cool to DEGREES within N rounds`"),
      ("cool", "cool to 50 within 9 rounds\ncool", "4: nothing may follow the cooling step"),
      (
        "116.0",
        "hot",
        "1: a temperature is a number with at most one decimal place, such as 116.5",
      ),
      ("55", "0", "2: a number of rounds is a whole number from 1 to 2^63 - 1"),
      ("40.0", "116.0", "3: the cooling temperature has to be below the heating temperature"),
    ] {
      write_file("bad", recipe_text(tuna).replace(right, wrong))
      expect run_command("bad") == refused("recipe line {message}")
    }
  })
}
