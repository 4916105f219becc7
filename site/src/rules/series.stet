// The figures of batches that are brewed one after another. A card on Stretch and the whole plan
// both get theirs here. They differ only in `Changeover.largest_step`.
import ./aroma { Profile }
import ./dosing { Bill }
import ./figures
import ./hops { Hundredths, Thousandths }
import ./recipe { Recipe }

// Consecutive batches, which are numbered from 1.
pub data Run { first: Int, last: Int } where 1 <= first <= last

pub fn Run.count(self) -> Int { @last - @first + 1 }

// Each batch of the run has these hops. On Plan that's a brew sheet, and on Stretch a single batch.
pub data Brew { run: Run, bill: Bill }

pub data Series { brews: List<Brew> }

pub fn Series.cost(self, recipe: Recipe) -> Hundredths? {
  var total: Hundredths = 0
  for brew in @brews {
    total += (try figures.batch_cost(recipe, brew.bill)) * brew.run.count()
  }

  total
}

pub fn Series.packaged(self, recipe: Recipe) -> Hundredths {
  @brews.sum(brew => figures.packaged(recipe, brew.bill) * brew.run.count())
}

pub fn Series.cost_per_liter(self, recipe: Recipe) -> Thousandths? {
  Thousandths.from_ratio((try @cost(recipe)).units, @packaged(recipe).units, :half_up)
}

// The aroma of a brew, and of the beer that a regular last tasted, which starts as the house beer.
pub fn Series.profiles(self, recipe: Recipe, at: Size) -> (Profile, Profile)? {
  // A recipe with no hops has no aroma to measure from. Only Plan shows one.
  if recipe.total_grams() == 0 { return none }
  own = try aroma.profile(recipe, @brews[at].bill)
  if at == 0 { return (own, aroma.house_profile(recipe)) }
  (own, try aroma.profile(recipe, @brews[at - 1].bill))
}

// How far a brew's first batch is from the one before it. The rest of its run take no step.
pub fn Series.step(self, recipe: Recipe, at: Size) -> Hundredths? {
  (own, before) = try @profiles(recipe, at)
  own.difference(before)
}

pub data AromaStep { size: Hundredths, batch_number: Int }

// It's unknown if any step is. Of steps that tie, this is the earliest.
pub fn Series.largest_step(self, recipe: Recipe) -> AromaStep? {
  var largest: AromaStep? = none
  for at, brew in @brews {
    size = try @step(recipe, at)
    if largest is some(earlier) and earlier.size >= size { continue }
    largest = AromaStep { size, batch_number: brew.run.first }
  }

  largest
}
