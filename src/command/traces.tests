// What --trace and --explain show.
import server/scenarios { run_command }
import ../main { printed, with_recipe }
import ../recipe { Recipe }
import ../samples { tuna }

// A recipe that the toy cooker passes in a few rounds.
const lukewarm = Recipe {
  heat_to: 40.0,
  heat_limit: 5,
  hold_for: 2,
  hold_limit: 3,
  cool_to: 39.0,
  cool_limit: 5,
}

test "a trace shows each round" with scenarios {
  with_recipe(lukewarm, () => {
    expect run_command("recipe.txt --trace --noise 0 --faulty D --fault hot --outage 3-3")
      == printed([
        "round actual      A      B      C      D median   held  stage    valves",
        "    1   20.0   20.0   20.0   20.0   50.0   20.0      0  heating  steam",
        "    2   31.5   31.5   31.5   31.5   61.5   31.5      0  heating  steam",
        "    3   41.8   41.8   41.8   41.8   71.8   41.8      0  holding  shut (outage)",
        "    4   41.7   41.7   41.7   41.7   71.7   41.7      1  holding  shut",
        "    5   41.6   41.6   41.6   41.6   71.6   41.6      2  cooling  water",
        "    6   39.8   39.8   39.8   39.8   69.8   39.8      2  cooling  water",
        "    7   38.0   38.0   38.0   38.0   68.0   38.0      2  done     shut",
        "cycle 1: PASSED by A B C in round 7, held 2 of 2; D was lying hot",
      ])
  })
}

test "outages may come in any order, and their rounds may have a plus sign" with scenarios {
  with_recipe(Recipe { ..lukewarm, heat_limit: 6, cool_limit: 6 }, () => {
    expect run_command("recipe.txt --healthy --noise 0 --outage 7-7 --outage +2-3 --trace")
      == printed([
        "round actual      A      B      C      D median   held  stage    valves",
        "    1   20.0   20.0   20.0   20.0   20.0   20.0      0  heating  steam",
        "    2   31.5   31.5   31.5   31.5   31.5   31.5      0  heating  steam (outage)",
        "    3   31.4   31.4   31.4   31.4   31.4   31.4      0  heating  steam (outage)",
        "    4   31.4   31.4   31.4   31.4   31.4   31.4      0  heating  steam",
        "    5   41.7   41.7   41.7   41.7   41.7   41.7      0  holding  shut",
        "    6   41.6   41.6   41.6   41.6   41.6   41.6      1  holding  shut",
        "    7   41.5   41.5   41.5   41.5   41.5   41.5      2  cooling  water (outage)",
        "    8   39.7   39.7   39.7   39.7   39.7   39.7      2  cooling  water",
        "    9   37.9   37.9   37.9   37.9   37.9   37.9      2  done     shut",
        "cycle 1: PASSED by A B C D in round 9, held 2 of 2; no fault",
      ])
  })
}

test "a seed's noise is the same for every fault" with scenarios {
  with_recipe(tuna, () => {
    healthy = Text(run_command("recipe.txt --trace --healthy").stdout.lines()[3].first_bytes(33))
    for fault in ["lossy", "babbling"] {
      expect run_command("recipe.txt --trace --faulty D --fault {fault}").stdout.contains(healthy)
    }
  })
}

test "an explanation shows each honest controller's majorities" with scenarios {
  with_recipe(tuna, () => {
    expect run_command("recipe.txt --explain 2 --noise 0 --faulty B --fault cold") == printed([
      "",
      "A in round 2:",
      "                A      B      C      D",
      "  heard      31.5    1.5   31.5   31.5",
      "  B relays      .      .    1.5    1.5",
      "  C relays      .    1.5      .   31.5",
      "  D relays      .    1.5   31.5      .",
      "  list       31.5    1.5   31.5   31.5",
      "",
      "C in round 2:",
      "                A      B      C      D",
      "  heard      31.5    1.5   31.5   31.5",
      "  A relays      .    1.5      .   31.5",
      "  B relays    1.5      .      .    1.5",
      "  D relays   31.5    1.5      .      .",
      "  list       31.5    1.5   31.5   31.5",
      "",
      "D in round 2:",
      "                A      B      C      D",
      "  heard      31.5    1.5   31.5   31.5",
      "  A relays      .    1.5   31.5      .",
      "  B relays    1.5      .    1.5      .",
      "  C relays   31.5    1.5      .      .",
      "  list       31.5    1.5   31.5   31.5",
      "",
      "cycle 1: PASSED by A C D in round 94, held 55 of 55; B was lying cold",
    ])
  })
}

test "late messages are shown as missing" with scenarios {
  with_recipe(tuna, () => {
    lines = run_command("recipe.txt --explain 2 --noise 0 --faulty B --fault late").stdout.lines()
    expect lines[3] == "  heard      31.5      -   31.5   31.5"
    expect lines[4] == "  B relays      .      .      -      -"
  })
}

test "a round that the cycle doesn't reach isn't explained" with scenarios {
  with_recipe(tuna, () => {
    expect run_command("recipe.txt --healthy --noise 0 --explain 94").stdout
      .contains("D in round 94:")
    expect run_command("recipe.txt --healthy --noise 0 --explain 95")
      == printed(["cycle 1: PASSED by A B C D in round 94, held 55 of 55; no fault"])
  })
}
