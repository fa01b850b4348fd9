// A batch's progress through its recipe, driven by one median in each round.
import ./readings { Temperature }
import ./recipe { Recipe }

// Steam comes on this far above the recipe's temperature, so that the cooker's swings and the
// sensors' errors don't cost hold time.
const steam_margin: Temperature = 1.5

pub type Stage = heating | holding | cooling
pub type Valves = shut | steam | water

pub type Flag =
  | heated_too_slowly
  | held_too_little
  | cooled_too_slowly
  | too_few_readings
  | log_ended

pub type Verdict = passed | flagged(Flag)

pub type Cook {
  pub readonly recipe: Recipe,
  pub readonly stage: Stage = :heating,
  pub readonly rounds: Int = 0,
  pub readonly rounds_in_stage: Int = 0,
  pub readonly held: Int = 0,
  pub readonly verdict: Verdict? = none,
}
  // No batch passes without all of its hold time.
  claim if @verdict == :passed { @stage == :cooling }
  claim match @stage {
    :heating => @held == 0
    :holding => 0 <= @held < @recipe.hold_for
    :cooling => @held == @recipe.hold_for
  }

  // No stage outlasts its limit.
  claim 0 <= @rounds_in_stage <= limit(@recipe, @stage)
  claim if @verdict is none { @rounds_in_stage < limit(@recipe, @stage) }
  claim @rounds_in_stage <= @rounds <= earlier_limits(@recipe, @stage) + @rounds_in_stage

spec fn earlier_limits(recipe: Recipe, stage: Stage) -> Int {
  match stage {
    :heating => 0
    :holding => recipe.heat_limit
    :cooling => recipe.heat_limit + recipe.hold_limit
  }
}

table limit(recipe: Recipe, stage: Stage) -> Int {
  _ | :heating => recipe.heat_limit
  _ | :holding => recipe.hold_limit
  _ | :cooling => recipe.cool_limit
}

table overrun(stage: Stage) -> Flag {
  :heating => :heated_too_slowly
  :holding => :held_too_little
  :cooling => :cooled_too_slowly
}

pub fn Cook.new(recipe: Recipe) -> Cook {
  claim result.recipe == recipe and result.rounds == 0
  claim result.stage == :heating and result.verdict is none

  Cook { recipe }
}

// Returns the state after one more round. A verdict is final, and later rounds change nothing.
pub fn Cook.after(self, median: Temperature?) -> Cook {
  claim result.recipe == @recipe
  claim if @verdict is none { result.rounds == @rounds + 1 } else { result == self }

  // Hold time counts just those rounds of the hold whose median meets the recipe's temperature.
  spec is_hot = median is some(agreed) and agreed >= @recipe.heat_to
  claim result.held == @held + Int(@verdict is none and @stage == :holding and is_hot)

  // A batch passes in the first round of cooling whose median is cool enough, and in no other.
  spec is_cool = median is some(agreed) and agreed <= @recipe.cool_to
  claim if @verdict is none {
    (result.verdict == :passed) == (@stage == :cooling and is_cool)
  }

  // The hold starts at the first hot median, and each stage's rounds are counted from its start.
  claim if @verdict is none {
    (result.stage == :heating) == (@stage == :heating and not is_hot)
      and result.rounds_in_stage == if result.stage == @stage { @rounds_in_stage + 1 } else { 0 }
  }

  // A batch that has a median is flagged only once its stage has had every round that it's allowed.
  claim if @verdict is none and median is not none and result.verdict is some(:flagged(_)) {
    result.rounds_in_stage == match result.stage {
      :heating => @recipe.heat_limit
      :holding => @recipe.hold_limit
      :cooling => @recipe.cool_limit
    }
  }

  // A flag names the stage that fell short, unless there was no median to go by.
  claim if @verdict is none and median is none { result.verdict == :flagged(:too_few_readings) }
  claim if @verdict is none and median is not none and result.verdict is some(:flagged(flag)) {
    flag == match @stage {
      :heating => :heated_too_slowly
      :holding => :held_too_little
      :cooling => :cooled_too_slowly
    }
  }

  if @verdict is not none { return self }
  var next = self
  next.rounds += 1
  next.rounds_in_stage += 1
  some(temperature) = median else {
    next.verdict = :flagged(:too_few_readings)
    return next
  }

  match @stage {
    :heating => if temperature >= @recipe.heat_to {
      next.stage = :holding
      next.rounds_in_stage = 0
    }
    :holding => if temperature >= @recipe.heat_to {
      next.held += 1
      if next.held == @recipe.hold_for {
        next.stage = :cooling
        next.rounds_in_stage = 0
      }
    }
    :cooling => if temperature <= @recipe.cool_to { next.verdict = :passed }
  }

  if next.verdict is none and next.rounds_in_stage == limit(@recipe, next.stage) {
    next.verdict = :flagged(overrun(next.stage))
  }

  next
}

// Follows `after`. If the round was the last of a log, a batch that has no verdict is flagged.
pub fn Cook.ended_if(self, is_last: Bool) -> Cook {
  claim result.verdict == if is_last and @verdict is none { :flagged(:log_ended) } else { @verdict }

  // The round still counts, and earns nothing more for being the last.
  claim result.recipe == @recipe and result.stage == @stage and result.held == @held
  claim result.rounds == @rounds and result.rounds_in_stage == @rounds_in_stage

  if is_last and @verdict is none { Cook { ..self, verdict: :flagged(:log_ended) } } else { self }
}

// What to ask of the valves until the next round.
pub fn Cook.valves(self, median: Temperature?) -> Valves {
  // Water never spoils a batch that's still cooking.
  claim if result == :water { @held == @recipe.hold_for }

  // Once there's a verdict the valves are shut, even on a flagged batch that's still hot.
  claim if @verdict is not none { result == :shut }

  // Until then, cooling gets water. The other stages get steam while the median is less than 1.5
  // degrees above the recipe's temperature.
  claim (result == :water) == (@verdict is none and @stage == :cooling)
  spec is_low = median is some(agreed) and agreed < @recipe.heat_to + 1.5
  claim (result == :steam) == (@verdict is none and @stage != :cooling and is_low)

  if @verdict is not none { return :shut }
  if @stage == :cooling { return :water }
  temperature = median else return :shut
  setpoint = @recipe.heat_to.checked_add(steam_margin) else return :steam
  if temperature < setpoint { :steam } else { :shut }
}
