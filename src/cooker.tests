fn temperature_after(degrees: F64, valves: Valves, has_steam: Bool = true) -> Temperature {
  var cooker = Cooker { degrees }
  cooker.advance(valves, has_steam)
  cooker.temperature()
}

test "steam heats, water cools, and a shut cooker loses a little heat" {
  expect temperature_after(115.0, :steam) == 117.0
  expect temperature_after(115.0, :water) == 108.0
  expect temperature_after(120.0, :shut) == 119.5
}

test "an outage stops the steam, and not the water" {
  expect temperature_after(120.0, :steam, has_steam: false) == 119.5
  expect temperature_after(115.0, :water, has_steam: false) == 108.0
}

test "the cooker stays between its water and its steam" (steps: List<(Valves, u8)>) {
  var cooker = Cooker()
  for (valves, rounds) in steps {
    for _ in 0..rounds { cooker.advance(valves, true) }
    expect 15.0 <= cooker.temperature() <= 135.0
  }
}

test "sensors are off by no more than the noise" (noise: Noise, seed: Int) {
  var rng = random.new(seed)
  expect Cooker()
    .sense(noise, edit rng)
    .all(entry => { entry is some(reading) and (reading - 20.0).abs() <= noise })
}

test "each sensor has its own error, which can be anything within the noise" {
  var rng = random.new(1), pairs = Set<(Temperature?, Temperature?)>()
  first = each(0..3)
  second = each(first + 1..4)
  for _ in 0..500 {
    readings = Cooker().sense(0.2, edit rng)
    pairs.add((readings[first], readings[second]))
  }

  possible: [Temperature?; 5] = [19.8, 19.9, 20.0, 20.1, 20.2]
  expect pairs == Set.of(possible.flat_map(a => possible.map(b => (a, b))))
}

test "the cooker starts at 20 degrees, and settles at its steam, its water or the room" {
  var cooker = Cooker()
  expect cooker.temperature() == 20.0
  stages: [(Valves, Temperature); 3] = [(:steam, 135.0), (:water, 15.0), (:shut, 20.0)]
  for (valves, settled) in stages {
    for _ in 0..2000 { cooker.advance(valves, true) }
    expect cooker.temperature() == settled
  }
}
