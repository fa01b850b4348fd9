// The four controllers, and lists of their temperature readings.

// Degrees Celsius. It has no range, since a faulty controller may send any number.
pub type Temperature = Decimal(1)

pub type Id = Int where 0 <= it < 4

// One entry for each controller, which is none if its reading isn't known.
pub type Readings = [Temperature?; 4]

pub const no_readings: Readings = [none; 4]

// Makes an array with one item for each controller.
pub inline fn per_controller<T>(item: fn(Id) -> T) -> [T; 4] {
  [item(0), item(1), item(2), item(3)]
}
