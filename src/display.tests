import ./cluster { Attack, Cluster }
import ./feed { CookerState }
import ./network { Interference }
import ./samples { replaced_relay, replaced_report, tuna }

// A round in which one column can't be mistaken for another. A is faulty and hears nothing, so it
// flags the batch by itself. It tells B one reading, and C and D another, which outvotes B's.
fn disputed_round() -> Round {
  sensed: Readings = [116.0, 116.1, 116.2, 116.3]
  attack = Attack {
    reports: Interference {
      outgoing: [
        :lost,
        replaced_report(1, 20.0),
        replaced_report(1, 130.0),
        replaced_report(1, 130.0),
      ],
      is_incoming_lost: [true; 4],
    },
    relays: Interference {
      outgoing: [
        :lost,
        replaced_relay(1, [1.0, 2.0, 3.0, 4.0]),
        :lost,
        replaced_relay(1, [5.0, 6.0, 7.0, 8.0]),
      ],
      is_incoming_lost: [true; 4],
    },
  }

  var cluster = Cluster(tuna, 0)
  valves = cluster.run_round(sensed, attack)
  cooker = CookerState { actual: 115.8, has_steam: true }
  Round { number: 1, sensed, cluster, valves, cooker }
}

test "a trace shows the honest controllers' list, median and stage" {
  expect [trace_heading(), trace_line(disputed_round())] == [
    "round actual      A      B      C      D median   held  stage    valves",
    "    1  115.8  130.0  116.1  116.2  116.3  116.2      0  holding  steam",
  ]
}

test "an explanation shows what each controller was told, and how that was outvoted" {
  expect explanation(disputed_round()).lines() == [
    "",
    "B in round 1:",
    "                A      B      C      D",
    "  heard      20.0  116.1  116.2  116.3",
    "  A relays      .      .    3.0    4.0",
    "  C relays  130.0      .      .  116.3",
    "  D relays  130.0      .  116.2      .",
    "  list      130.0  116.1  116.2  116.3",
    "",
    "C in round 1:",
    "                A      B      C      D",
    "  heard     130.0  116.1  116.2  116.3",
    "  A relays      .      -      .      -",
    "  B relays   20.0      .      .  116.3",
    "  D relays  130.0  116.1      .      .",
    "  list      130.0  116.1  116.2  116.3",
    "",
    "D in round 1:",
    "                A      B      C      D",
    "  heard     130.0  116.1  116.2  116.3",
    "  A relays      .    6.0    7.0      .",
    "  B relays   20.0      .  116.2      .",
    "  C relays  130.0  116.1      .      .",
    "  list      130.0  116.1  116.2  116.3",
  ]
}

test verdict_text {
  :passed                      => "PASSED"
  :flagged(:heated_too_slowly) => "FLAGGED (heated too slowly)"
  :flagged(:held_too_little)   => "FLAGGED (too little hold time)"
  :flagged(:cooled_too_slowly) => "FLAGGED (cooled too slowly)"
  :flagged(:too_few_readings)  => "FLAGGED (too few readings)"
  :flagged(:log_ended)         => "FLAGGED (log ended)"
}
