// Values that several modules' tests share.
import ./recipe { Recipe }

pub const tuna = Recipe {
  heat_to: 116.0,
  heat_limit: 30,
  hold_for: 55,
  hold_limit: 65,
  cool_to: 40.0,
  cool_limit: 30,
}

// A recipe that a log of four rounds can pass.
pub const quick = Recipe { ..tuna, heat_limit: 3, hold_for: 2, hold_limit: 4, cool_limit: 3 }

// The same, but its hold has no round to spare.
pub const no_slack = Recipe { ..quick, hold_limit: 2 }

// A recipe that the toy cooker heats and holds in six rounds, but can't cool in time.
pub const mild = Recipe { ..no_slack, heat_to: 50.0, heat_limit: 5, cool_to: 48.0 }

// A recipe as a user would write it, with no end on its last line.
pub fn recipe_text(recipe: Recipe) -> Text {
  """
    heat to {recipe.heat_to} within {recipe.heat_limit} rounds
    hold for {recipe.hold_for} rounds within {recipe.hold_limit} rounds
    cool to {recipe.cool_to} within {recipe.cool_limit} rounds
    """
}
