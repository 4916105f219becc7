// Turns each figure into points out of 100, so that unlike things can be weighed together.
//
// The scale comes from the house beer alone. If it came from the best and worst on offer, adding a
// poor lot or hiding a figure would move everyone else's points.
import ./dosing { house_bill }
import ./figures { Figures }
import ./hops { Hundredths, Tenths, Thousandths }
import ./recipe { BatchCount, Recipe }

pub table Criterion | label: Str         | noun: Str {
  aroma             | "Aroma difference" | "aroma"
  loss              | "Beer lost"        | "beer lost"
  cost              | "Cost per liter"   | "cost"
  supply            | "Batches covered"  | "batches"
}

// The aroma difference that earns half marks.
pub const aroma_par: Hundredths = 4

// In any currency. With a par of nothing, all hops that cost anything would tie at 0 points.
pub const least_cost_par: Thousandths = 0.010

// `bare_cost` is what a liter would cost with no hops in it.
pub data Scale {
  house_loss: Hundredths,
  house_cost: Thousandths,
  bare_cost: Thousandths,
  batches_needed: BatchCount,
}

// There's no scale for a recipe that has no hops, or whose hops soak up all of its beer.
pub fn Scale.of(recipe: Recipe) -> Scale? {
  if recipe.total_grams() == 0 { return none }
  bill = house_bill(recipe)
  Scale {
    house_loss: figures.beer_lost(recipe, bill),
    house_cost: try figures.cost_per_liter(recipe, bill),
    bare_cost: try Thousandths.from_ratio(recipe.other_costs.units, recipe.liters * 100, :half_up),
    batches_needed: recipe.batches_needed,
  }
}

// Hops that add this much to a liter's cost earn half marks.
pub fn Scale.cost_par(self) -> Thousandths { max(@house_cost - @bare_cost, least_cost_par) }

pub spec fn is_unknown(found: Figures, criterion: Criterion) -> Bool {
  match criterion {
    :aroma => found.aroma_difference is none
    :loss => found.beer_lost is none
    :cost => found.cost_per_liter is none
    :supply => found.batches_covered is none
  }
}

// They're 100 × par ÷ (par + what hops add to a liter), to the nearest tenth. Par is what hops add
// to a liter of the house beer, or 0.010 if that's more.
spec fn are_points_for_cost(earned: Tenths, cost: Thousandths, measure: Scale) -> Bool {
  par = max(measure.house_cost.units - measure.bare_cost.units, 10)
  whole = par + cost.units - measure.bare_cost.units
  -whole < 2 * (earned.units * whole - 1000 * par) <= whole
}

pub fn Scale.points(self, found: Figures, criterion: Criterion) -> Tenths? {
  // Points are unknown just when their own figure is.
  claim (result is none) == is_unknown(found, criterion)

  claim if criterion == :cost and result is some(earned) and found.cost_per_liter is some(cost) {
    are_points_for_cost(earned, cost, self)
  }

  // However cheap the house beer is, hops that add up to 10.000 a liter keep some points to lose.
  claim if criterion == :cost and result is some(earned) and found.cost_per_liter is some(cost) {
    earned > 0 or cost.units - @bare_cost.units > 10_000
  }

  match criterion {
    :aroma => against_par((try found.aroma_difference).units, aroma_par.units)
    :loss => against_par((try found.beer_lost).units, @house_loss.units)
    :cost => against_par((try found.cost_per_liter).units - @bare_cost.units, @cost_par().units)
    :supply =>
      Tenths(100 * min(try found.batches_covered, @batches_needed)).div(@batches_needed, :half_up)
  }
}

// Gives 100 points for a figure of nothing, and 50 for one at par. The points fall off without
// reaching a floor, so that of two bad figures, the worse still earns less.
fn against_par(figure: Int, par: Int) -> Tenths {
  require figure >= 0 and par >= 0
  claim 0 <= result <= 100

  if figure == par { return 50 }
  Tenths(100 * par).div(par + figure, :half_up)
}

pub proof fn a_worse_figure_never_earns_more(better: u32, worse: u32, par: u32) {
  claim if better <= worse { against_par(better, par) >= against_par(worse, par) }
}
