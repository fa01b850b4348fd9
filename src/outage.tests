import ./samples { steam_out }

test "an outage includes its first and last rounds" {
  outages = [steam_out(6, 6), steam_out(2, 3)]
  expect [1, 2, 3, 4, 5, 6, 7].filter(round => is_boiler_up(outages, round)) == [1, 4, 5, 7]
}
