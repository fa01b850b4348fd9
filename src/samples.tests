// Values that several modules' tests share.
import ./recipe { Recipe }

pub const tuna = Recipe {
  heat_to: 116.0,
  heat_limit: 30,
  hold_for: 55,
  hold_limit: 65,
  cool_to: 40.0,
  cool_limit: 30,
}
