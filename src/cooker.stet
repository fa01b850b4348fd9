// A toy model of the pressure cooker and its sensors. In each round, the temperature moves a fixed
// share of the way to that of the steam, the cooling water or the room.
import random { Rng }
import ./cook { Valves }
import ./readings { Readings, Temperature, per_controller }

const room_degrees = 20.0

// The most that an honest sensor is off by.
pub type Noise = Temperature where 0 <= it <= 100

table toward(valves: Valves) -> (F64, F64) {
  :steam => (135.0, 0.1)
  :water => (15.0, 0.07)
  :shut  => (room_degrees, 0.005)
}

pub type Cooker { degrees: F64 }
  // It's never colder than its water, or hotter than its steam.
  claim 15.0 <= @degrees <= 135.0

pub fn Cooker.new() -> Cooker { Cooker { degrees: room_degrees } }

pub fn Cooker.temperature(self) -> Temperature {
  Temperature.from_float(@degrees, :half_even)
    else panic("the cooker stays between the temperatures of its water and its steam")
}

// Each sensor has its own error, which is drawn again in every round.
pub fn Cooker.sense(self, noise: Noise, edit rng: Rng) -> Readings {
  claim every id in 0..4 {
    result[id] is some(reading) and @temperature() - noise <= reading <= @temperature() + noise
  }

  per_controller(_ => {
    some(@temperature() + Temperature.units(rng.between(-noise.units, noise.units)))
  })
}

// Lets one round pass. An open steam valve does nothing while the boiler is out.
pub fn Cooker.advance(edit self, valves: Valves, has_steam: Bool) {
  (target, share) = toward(if valves == :steam and not has_steam { :shut } else { valves })
  @degrees += (target - @degrees) * share
}
