// The four controllers, and lists of their temperature readings.

// Degrees Celsius. It has no range, since a faulty controller may send any number.
pub type Temperature = Decimal(1)

pub type Id = Int where 0 <= it < 4

// How the user knows each controller.
pub const letters: [Str; 4] = ["A", "B", "C", "D"]

// One entry for each controller, which is none if its reading isn't known.
pub type Readings = [Temperature?; 4]

pub const no_readings: Readings = [none; 4]

// Makes an array with one item for each controller.
pub inline fn per_controller<T>(item: fn(Id) -> T) -> [T; 4] {
  [item(0), item(1), item(2), item(3)]
}

// Returns the middle entry, or the lower of the middle two if all four are known. Returns none if
// fewer than three are known, since one liar could then choose the answer.
pub fn median(list: Readings) -> Temperature? {
  claim (result is none) == (known(list) < 3)

  // It's the second lowest entry.
  claim if result is some(middle) {
    at_least(list, middle) >= known(list) - 1 and at_most(list, middle) >= 2
  }

  match list {
    [some(a), some(b), some(c), some(d)] => min(middle_of(a, b, c), max(min(min(a, b), c), d))
    [none, some(a), some(b), some(c)] => middle_of(a, b, c)
    [some(a), none, some(b), some(c)] => middle_of(a, b, c)
    [some(a), some(b), none, some(c)] => middle_of(a, b, c)
    [some(a), some(b), some(c), none] => middle_of(a, b, c)
    else => none
  }
}

fn middle_of(a: Temperature, b: Temperature, c: Temperature) -> Temperature {
  max(min(a, b), min(max(a, b), c))
}

// The number of controllers that meet a condition.
pub spec fn how_many(is_counted: fn(Id) -> Bool) -> Int {
  Int(is_counted(0)) + Int(is_counted(1)) + Int(is_counted(2)) + Int(is_counted(3))
}

pub spec fn known(list: Readings) -> Int { how_many(id => list[id] is not none) }

pub spec fn at_least(list: Readings, limit: Temperature) -> Int {
  how_many(id => list[id] is some(entry) and entry >= limit)
}

pub spec fn at_most(list: Readings, limit: Temperature) -> Int {
  how_many(id => list[id] is some(entry) and entry <= limit)
}

// The entries that are no more than 10.0 degrees from this temperature.
pub spec fn close_to(list: Readings, degrees: Temperature) -> Int {
  how_many(id => list[id] is some(entry) and degrees - 10.0 <= entry <= degrees + 10.0)
}

// Only the faulty controller may lack a reading.
pub spec fn has_honest_readings(sensed: Readings, faulty: Id?) -> Bool {
  every id in 0..4 { faulty == id or sensed[id] is not none }
}
