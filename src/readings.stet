// The four controllers, and lists of their temperature readings.

// Degrees Celsius. It has no range, since a faulty controller may send any number.
pub type Temperature = Decimal(1)

pub type Id = Int where 0 <= it < 4

// How the user knows each controller.
pub const letters: [Str; 4] = ["A", "B", "C", "D"]

// One entry for each controller, which is none if its reading isn't known.
pub type Readings = [Temperature?; 4]

pub const no_readings: Readings = [none; 4]

// Makes an array with one item for each controller.
pub inline fn per_controller<T>(item: fn(Id) -> T) -> [T; 4] {
  [item(0), item(1), item(2), item(3)]
}

// Returns the middle entry, or the lower of the middle two if all four are known. Returns none if
// fewer than three are known, since one liar could then choose the answer.
pub fn median(list: Readings) -> Temperature? {
  claim (result is none) == (known(list) < 3)

  // It's the second lowest entry.
  claim if result is some(middle) {
    at_least(list, middle) >= known(list) - 1 and at_most(list, middle) >= 2
  }

  match list {
    [some(a), some(b), some(c), some(d)] => min(middle_of(a, b, c), max(min(min(a, b), c), d))
    [none, some(a), some(b), some(c)] => middle_of(a, b, c)
    [some(a), none, some(b), some(c)] => middle_of(a, b, c)
    [some(a), some(b), none, some(c)] => middle_of(a, b, c)
    [some(a), some(b), some(c), none] => middle_of(a, b, c)
    else => none
  }
}

fn middle_of(a: Temperature, b: Temperature, c: Temperature) -> Temperature {
  max(min(a, b), min(max(a, b), c))
}

// The furthest apart that three honest readings of one batch are expected to be.
const max_spread: Temperature = 10.0

// Whether one fault can't explain these readings, so that their median may be far from the truth.
pub fn disagree(sensed: Readings, faulty: Id?) -> Bool {
  claim result == not has_three_close(honest_only(sensed, faulty))

  honest = per_controller(id => if faulty == id { none } else { sensed[id] })
  not honest.any(entry => {
    lowest = entry else return false
    honest.count(other => other is some(degrees) and lowest <= degrees <= lowest + max_spread) >= 3
  })
}

// Whether three of the entries lie within 10.0 degrees of one another.
pub spec fn has_three_close(list: Readings) -> Bool {
  are_close(list[0], list[1], list[2])
    or are_close(list[0], list[1], list[3])
    or are_close(list[0], list[2], list[3])
    or are_close(list[1], list[2], list[3])
}

spec fn are_close(first: Temperature?, second: Temperature?, third: Temperature?) -> Bool {
  (first, second, third) is (some(a), some(b), some(c))
    and max(max(a, b), c) <= min(min(a, b), c) + 10.0
}

// The number of controllers that meet a condition.
pub spec fn how_many(is_counted: fn(Id) -> Bool) -> Int {
  Int(is_counted(0)) + Int(is_counted(1)) + Int(is_counted(2)) + Int(is_counted(3))
}

pub spec fn known(list: Readings) -> Int { how_many(id => list[id] is not none) }

pub spec fn at_least(list: Readings, limit: Temperature) -> Int {
  how_many(id => list[id] is some(entry) and entry >= limit)
}

pub spec fn at_most(list: Readings, limit: Temperature) -> Int {
  how_many(id => list[id] is some(entry) and entry <= limit)
}

// The entries that are no more than 10.0 degrees from this temperature.
pub spec fn close_to(list: Readings, degrees: Temperature) -> Int {
  how_many(id => list[id] is some(entry) and degrees - 10.0 <= entry <= degrees + 10.0)
}

pub spec fn honest_only(sensed: Readings, faulty: Id?) -> Readings {
  per_controller(id => if faulty == id { none } else { sensed[id] })
}

// Only the faulty controller may lack a reading.
pub spec fn has_honest_readings(sensed: Readings, faulty: Id?) -> Bool {
  every id in 0..4 { faulty == id or sensed[id] is not none }
}
