// The four figures that a brewer weighs. Each comes from a batch's doses, and is none if something
// that it needs is unknown.
import ./aroma
import ./dosing { Bill }
import ./estimates
import ./hops { Hundredths, Lot, Thousandths, in_grams }
import ./recipe { Recipe }
import ./stock { covers_exactly }

pub data Figures {
  aroma_difference: Hundredths? = none,
  beer_lost: Hundredths? = none,
  cost_per_liter: Thousandths? = none,
  batches_covered: Int? = none,
  is_all_lost: Bool = false,
}

// No cost is given without every price, and no aroma difference without every rating.
pub spec fn Figures.guess_nothing(self, bill: Bill) -> Bool {
  is_priced = every dose in bill.doses { dose.lot.price is not none }
  is_rated = every dose in bill.doses { not dose.lot.ratings.has(none) }
  (is_priced or @cost_per_liter is none) and (is_rated or @aroma_difference is none)
}

pub fn Figures.of(recipe: Recipe, bill: Bill) -> Figures {
  claim covers_exactly(bill, result.batches_covered)
  claim if bill.has_one_lot_per_id() { result.guess_nothing(bill) }

  Figures {
    aroma_difference: aroma.profile(recipe, bill)?.difference(aroma.house_profile(recipe)),
    beer_lost: beer_lost(recipe, bill),
    cost_per_liter: cost_per_liter(recipe, bill),
    batches_covered: batches_covered(bill),
    is_all_lost: packaged(recipe, bill) == 0,
  }
}

// The liters that stay in the spent hops, which can't be more than the batch.
pub fn beer_lost(recipe: Recipe, bill: Bill) -> Hundredths {
  milliliters = bill.doses.sum(dose => dose.grams * estimates.soak(dose.addition.stage))
  min(Hundredths.units(milliliters).div(10, :half_up), Hundredths(recipe.liters))
}

pub fn packaged(recipe: Recipe, bill: Bill) -> Hundredths {
  Hundredths(recipe.liters) - beer_lost(recipe, bill)
}

pub fn cost_of(lot: Lot, grams: Int) -> Hundredths? {
  Hundredths.units((try lot.price).units * grams).div(1000, :half_up)
}

pub fn lot_cost(bill: Bill, lot: Lot) -> Hundredths? { cost_of(lot, bill.grams_of(lot)) }

pub fn batch_cost(recipe: Recipe, bill: Bill) -> Hundredths? {
  claim if bill.has_one_lot_per_id() {
    (result is none) == bill.doses.any(dose => dose.lot.price is none)
  }

  var total: Hundredths = recipe.other_costs
  for lot in bill.lots() { total += try lot_cost(bill, lot) }
  total
}

// This is also none if the hops soak up the whole batch.
pub fn cost_per_liter(recipe: Recipe, bill: Bill) -> Thousandths? {
  cost = try batch_cost(recipe, bill)
  Thousandths.from_ratio(cost.units, packaged(recipe, bill).units, :half_up)
}

// The whole batches that can be brewed before any lot runs out.
pub fn batches_covered(bill: Bill) -> Int? {
  claim covers_exactly(bill, result)

  if bill.doses.any(dose => dose.lot.stock is none) { return none }
  bill.doses.filter_map(dose => batches_from(bill, dose.lot)).min()
}

// The whole batches that one lot lasts. It's none if its stock is unknown, or none of it is used.
pub fn batches_from(bill: Bill, lot: Lot) -> Int? {
  grams = bill.grams_of(lot)
  if grams <= 0 { return none }
  in_grams(try lot.stock) / grams
}
