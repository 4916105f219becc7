// The arithmetic of the whole plan's cost per liter and largest step, a brew sheet at a time.
import ../rules/figures
import ../rules/recipe { Recipe }
import ../rules/series { Brew, Series }
import ../rules/units
import ./of_series { step_method }
import ./working { Step, Working, term }

// One of a sheet's batches, first for its cost and then for the beer that it packages.
fn batch_steps(recipe: Recipe, brew: Brew) -> List<Step> {
  (bill, currency, run) = (brew.bill, recipe.currency, units.batches(brew.run))
  hops = bill.lots().map(lot => term(units.money_if_known(figures.lot_cost(bill, lot), currency)))
  outlay = Step {
    label: "{run}: each lot and the other costs, for one batch",
    sum: (hops + [units.money(recipe.other_costs, currency)]).join(" + "),
    result: units.money_if_known(figures.batch_cost(recipe, bill), currency),
  }

  volume = Step {
    label: "{run}: the liters less the beer lost, for one batch",
    sum: "{recipe.liters.with_commas()} L − {units.liters(figures.beer_lost(recipe, bill))}",
    result: units.liters(figures.packaged(recipe, bill)),
  }

  [outlay, volume]
}

// Stretch has a table of batches to open. Plan hasn't, so this begins with one batch of each sheet.
pub fn cost_per_liter(recipe: Recipe, brewed: Series) -> Working {
  method =
    "This is for all the batches that are covered, with the old stock at the price that you paid."
  shown = of_series.cost_per_liter(
    recipe,
    brewed,
    method,
    (run, figure) => "{run.count().with_commas()} × {figure}",
  )
  Working { ..shown, steps: brewed.brews.flat_map(brew => batch_steps(recipe, brew)) + shown.steps }
}

pub fn largest_step(recipe: Recipe, brewed: Series) -> Working {
  Working {
    title: "Largest step",
    answer: brewed.largest_step(recipe)?.size.text(),
    method: "{step_method} There’s no step between batches that share a sheet.",
    steps: of_series.aroma_steps(recipe, brewed),
  }
}
