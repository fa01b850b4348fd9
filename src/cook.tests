// Few enough rounds that a test can try every history.
const seven_rounds = Recipe {
  heat_to: 116.0,
  heat_limit: 2,
  hold_for: 2,
  hold_limit: 3,
  cool_to: 40.0,
  cool_limit: 2,
}

fn cooked(medians: [Temperature?]) -> Cook {
  var cook = Cook(seven_rounds)
  for median in medians { cook = cook.after(median) }
  cook
}

// The verdict, its round, and the hold time.
fn ending(medians: [Temperature?]) -> (Verdict?, Int, Int) {
  cook = cooked(medians)
  (cook.verdict, cook.rounds, cook.held)
}

test "a batch passes on exact temperatures, in the last round of each stage" {
  expect ending([115.9, 116.0, 116.0, 115.9, 116.0, 40.1, 40.0]) == (:passed, 7, 2)
}

test "the round that ends the heating isn't hold time" {
  expect ending([116.0, 116.0]) == (none, 2, 1)
}

test "a stage that runs out of rounds flags the batch" {
  expect ending([20.0, 115.9]) == (:flagged(:heated_too_slowly), 2, 0)
  expect ending([116.0, 115.9, 116.0, 115.9]) == (:flagged(:held_too_little), 4, 1)
  expect ending([116.0, 116.0, 116.0, 90.0, 40.1]) == (:flagged(:cooled_too_slowly), 5, 2)
}

test "a round with no median flags the batch" {
  expect ending([116.0, 116.0, none]) == (:flagged(:too_few_readings), 3, 1)
}

test "a verdict is final" {
  expect ending([20.0, 20.0, 116.0, 116.0, 116.0, 40.0]) == (:flagged(:heated_too_slowly), 2, 0)
}

test "the end of the log flags a batch in any stage, and keeps its hold time" {
  medians: [Temperature?; 4] = [20.0, 116.0, 116.0, 116.0]
  for (rounds, held) in [(1, 0), (2, 0), (3, 1), (4, 2)] {
    cook = cooked(medians[..rounds]).ended_if(true)
    expect (cook.verdict, cook.rounds, cook.held) == (:flagged(:log_ended), rounds, held)
    expect cook.valves(medians[rounds - 1]) == :shut
  }
}

test "a verdict in the log's last round stands" {
  expect cooked([116.0, 116.0, 116.0, 40.0]).ended_if(true).verdict == :passed
  expect cooked([20.0, 20.0]).ended_if(true).verdict == :flagged(:heated_too_slowly)
}

test "the valves follow the stage" {
  expect cooked([20.0]).valves(20.0) == :steam
  expect cooked([117.4]).valves(117.4) == :steam
  expect cooked([117.5]).valves(117.5) == :shut
  expect cooked([116.0, 116.0, 116.0]).valves(116.0) == :water
  expect cooked([20.0, 20.0]).valves(20.0) == :shut
}

test "the valves are shut after each kind of verdict" {
  median: Temperature = each(20.0, 130.0)
  expect cooked([116.0, 116.0, 116.0, 40.0]).valves(median) == :shut
  expect cooked([20.0, 20.0]).valves(median) == :shut
  expect cooked([116.0, 20.0, 20.0, 20.0]).valves(median) == :shut
  expect cooked([116.0, 116.0, 116.0, 90.0, 90.0]).valves(median) == :shut
  expect cooked([116.0, none]).valves(median) == :shut
}

test "the hottest possible recipe just asks for steam" {
  recipe = Recipe { ..seven_rounds, heat_to: Temperature.units(Int.max_value()) }
  expect Cook(recipe).valves(20.0) == :steam
}

// Judges a whole history at once, by searching it for the round that ends each stage.
fn modeled_ending(medians: [Temperature]) -> (Verdict?, Int, Int) {
  heated = medians[..2].find_where(median => median >= 116.0)
    else return (:flagged(:heated_too_slowly), 2, 0)
  var hot_rounds = List<Int>()
  for at in heated + 1..heated + 4 {
    if medians[at] >= 116.0 { hot_rounds.push(at + 1) }
  }

  hold_end = hot_rounds.get(1) else return (:flagged(:held_too_little), heated + 4, hot_rounds.size)
  cooled = medians[hold_end..hold_end + 2].find_where(median => median <= 40.0)
    else return (:flagged(:cooled_too_slowly), hold_end + 2, 2)
  (:passed, hold_end + cooled + 1, 2)
}

test "every history of borderline medians ends as the model says" {
  choices: [Temperature; 4] = [40.0, 40.1, 115.9, 116.0]
  for history in 0..4.pow(7) {
    medians = List.filled_by(7, round => choices[history / 4.pow(round) % 4])
    expect ending(medians.map(median => some(median))) == modeled_ending(medians)
  }
}
