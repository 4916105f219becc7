// The figures of a whole plan. They're worked out as on Stretch, but a sheet at a time.
import ./aroma { Profile }
import ./brew_book { Sheet }
import ./figures
import ./hops { Hundredths, Thousandths }
import ./recipe { Recipe }

pub fn cost(recipe: Recipe, sheets: [Sheet]) -> Hundredths? {
  var total: Hundredths = 0
  for sheet in sheets {
    total += (try figures.batch_cost(recipe, sheet.batch.bill())) * sheet.run.count()
  }

  total
}

pub fn packaged(recipe: Recipe, sheets: [Sheet]) -> Hundredths {
  sheets.sum(sheet => figures.packaged(recipe, sheet.batch.bill()) * sheet.run.count())
}

pub fn cost_per_liter(recipe: Recipe, sheets: [Sheet]) -> Thousandths? {
  Thousandths.from_ratio((try cost(recipe, sheets)).units, packaged(recipe, sheets).units, :half_up)
}

// The aroma of a sheet's batches, and of the beer before them, which starts as the house beer.
pub fn profiles(recipe: Recipe, sheets: [Sheet], at: Size) -> (Profile, Profile)? {
  // A recipe with no hops has no aroma to measure from.
  if recipe.total_grams() == 0 { return none }
  own = try aroma.profile(recipe, sheets[at].batch.bill())
  if at == 0 { return (own, aroma.house_profile(recipe)) }
  (own, try aroma.profile(recipe, sheets[at - 1].batch.bill()))
}

pub data AromaStep { size: Hundredths, batch_number: Int }

// Only a sheet's first batch differs from the one before. Of steps that tie, this is the earliest.
pub fn largest_step(recipe: Recipe, sheets: [Sheet]) -> AromaStep? {
  var largest: AromaStep? = none
  for at, sheet in sheets {
    (own, before) = try profiles(recipe, sheets, at)
    size = own.difference(before)
    if largest is some(earlier) and earlier.size >= size { continue }
    largest = AromaStep { size, batch_number: sheet.run.first }
  }

  largest
}
