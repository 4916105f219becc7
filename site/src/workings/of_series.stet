// The arithmetic that a card on Stretch shares with the whole plan.
import ../rules/figures
import ../rules/recipe { Recipe }
import ../rules/series { Run, Series }
import ../rules/units
import ./of_figures
import ./working { Step, Working, term }

pub const step_method = "A step is how far a batch’s aroma is from the batch before, which is what a regular would notice. The first is measured from the house beer."

pub fn step_to(recipe: Recipe, brewed: Series, at: Size) -> Step {
  label = "Gaps in each note at batch {brewed.brews[at].run.first.with_commas()}"
  if brewed.profiles(recipe, at) is some((own, before)) {
    return of_figures.gaps(label, own, before)
  }

  if recipe.total_grams() == 0 {
    return Step { label, sum: "there are no hops", result: none }
  }

  Step { label, sum: "a rating or an oil figure is missing", result: none }
}

pub fn aroma_steps(recipe: Recipe, brewed: Series) -> List<Step> {
  List.filled_by(brewed.brews.size, at => step_to(recipe, brewed, at))
}

// `for_run` writes a run's term in a sum, given the figure for one of its batches.
pub fn cost_per_liter(
  recipe: Recipe,
  brewed: Series,
  method: Str,
  for_run: fn(Run, Str) -> Text,
) -> Working {
  var costs = List<Text>(), volumes = List<Text>()
  for brew in brewed.brews {
    cost = units.money_if_known(figures.batch_cost(recipe, brew.bill), recipe.currency)
    costs.push(for_run(brew.run, term(cost)))
    volumes.push(for_run(brew.run, units.liters(figures.packaged(recipe, brew.bill))))
  }

  spent = units.money_if_known(brewed.cost(recipe), recipe.currency)
  packaged = units.liters(brewed.packaged(recipe))
  answer = units.money_if_known(brewed.cost_per_liter(recipe), recipe.currency)
  steps: List<Step> = [
    Step { label: "The batches cost", sum: costs.join(" + "), result: spent },
    Step { label: "They package", sum: volumes.join(" + "), result: packaged },
    Step { label: "Per liter", sum: "{term(spent)} ÷ {packaged}", result: answer },
  ]

  Working { title: "Cost per liter", answer, method, steps }
}
