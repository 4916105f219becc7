// The arithmetic of a score, or the reason that there isn't one.
import ../rules/appraisal { Appraisal }
import ../rules/ranking { Obstacle, Weights }
import ../rules/recipe { Recipe }
import ../rules/scale { Criterion, aroma_par, least_cost_par }
import ../rules/units
import ./of_figures
import ./working { Step, Working }

pub fn score(recipe: Recipe, entry: Appraisal, weights: Weights) -> Working {
  if ranking.obstacle(entry, weights) is some(obstacle) {
    return not_ranked(recipe, entry, obstacle)
  }

  answer = ranking.score(entry, weights)?.text() else return Working {
    title: "Score",
    answer: "–",
    method: "Every weight is 0, so there’s nothing to average.",
  }

  var steps = List<Step>(), terms = List<Text>()
  for criterion in Criterion.all {
    points = entry.points(criterion) else continue
    sum = points_sum(entry, criterion) else continue
    if criterion == :cost { steps += [bare_cost(recipe, entry), cost_par(recipe, entry)] }
    steps.push(Step { label: "Points for {criterion.noun}", sum, result: points.text() })
    terms.push("{weights.get(criterion)} × {points}")
  }

  steps.push(Step {
    label: "By your weights",
    sum: "({terms.join(" + ")}) ÷ {weights.sum()}",
    result: answer,
  })

  method = "Each figure earns up to 100 points. Matching the house beer on beer lost earns 50. So does an aroma difference of {units.plain(aroma_par)}, and so do hops that add the par below to a liter’s cost. Ranks go by the score before it’s rounded."
  Working { title: "Score", answer, method, steps }
}

fn bare_cost(recipe: Recipe, entry: Appraisal) -> Step {
  Step {
    label: "A liter with no hops",
    sum: "{units.money(recipe.other_costs, recipe.currency)} ÷ {recipe.liters.with_commas()} L",
    result: units.money(entry.scale.bare_cost, recipe.currency),
  }
}

fn cost_par(recipe: Recipe, entry: Appraisal) -> Step {
  house = units.money(entry.scale.house_cost, recipe.currency)
  bare = units.money(entry.scale.bare_cost, recipe.currency)
  Step {
    label: "Par for cost, from what hops add to the house beer",
    sum: "the greater of ({house} − {bare}) and {units.money(least_cost_par, recipe.currency)}",
    result: units.money(entry.scale.cost_par(), recipe.currency),
  }
}

fn points_sum(entry: Appraisal, criterion: Criterion) -> Text? {
  (found, measure) = (entry.figures, entry.scale)
  match criterion {
    :aroma => against_par("{try found.aroma_difference}", "{aroma_par}")
    :loss => against_par("{try found.beer_lost}", "{measure.house_loss}")
    :cost =>
      against_par("({try found.cost_per_liter} − {measure.bare_cost})", "{measure.cost_par()}")
    :supply => {
      needed = measure.batches_needed
      "100 × {min(try found.batches_covered, needed)} covered ÷ {needed} needed"
    }
  }
}

fn against_par(figure: Str, par: Str) -> Text { "100 × {par} ÷ ({par} + {figure})" }

fn not_ranked(recipe: Recipe, entry: Appraisal, obstacle: Obstacle) -> Working {
  steps = if entry.bill is some(bill) and figure_behind(obstacle) is some(criterion) {
    of_figures.figure(recipe, bill, criterion).steps
  } else {
    working.missing_lab_figures(entry.candidate.parts)
  }

  Working { title: "Not ranked", answer: obstacle.label(), method: reason(obstacle), steps }
}

fn figure_behind(obstacle: Obstacle) -> Criterion? {
  match obstacle {
    :lab_figure_missing => none
    :all_lost => Criterion.loss
    :stock_unknown | :short_of_stock => Criterion.supply
    :figure_unknown(criterion) => criterion
  }
}

fn reason(obstacle: Obstacle) -> Text {
  match obstacle {
    :lab_figure_missing =>
      "A guess could flatter it, so it has no score until the lab figure is filled in."
    :all_lost => "The doses are so heavy that there would be no beer to package."
    :stock_unknown | :short_of_stock => "To be ranked, it needs the stock for at least one batch."
    :figure_unknown(criterion) =>
      "Fill in what’s missing, or take all the weight off {criterion.noun}."
  }
}
