// The arithmetic of a changeover on Stretch, and of the batches in it.
import ../rules/dosing { Part }
import ../rules/hops { Lot, in_grams }
import ../rules/recipe { Addition, Recipe, house_id }
import ../rules/series { Series }
import ../rules/stretch { Changeover, kept_grams }
import ../rules/units
import ./of_doses
import ./of_series { step_method }
import ./working { Step, Working, term }

pub fn step(recipe: Recipe, brewed: Series, at: Size) -> Working {
  found = of_series.step_to(recipe, brewed, at)
  Working { title: "Step in aroma", answer: found.result, method: step_method, steps: [found] }
}

pub fn largest_step(recipe: Recipe, option: Changeover) -> Working {
  caveat = if option.short_of is not none {
    " This plan stops short, so its largest step is only known if it’s off the old hop by then."
  } else {
    ""
  }

  Working {
    title: "Largest step",
    answer: option.largest_step(recipe)?.text(),
    method: "{step_method}{caveat}",
    steps: of_series.aroma_steps(recipe, option.book.series()),
  }
}

pub fn cost_per_liter(recipe: Recipe, option: Changeover) -> Working {
  method = "This covers the whole changeover, with the old stock at the price that you paid."
  of_series.cost_per_liter(recipe, option.book.series(), method, (_, figure) => Text(figure))
}

pub fn stock_used(option: Changeover, lot: Lot) -> Working {
  used = option.book.grams_used(lot)
  answer = units.grams_as_kilos(used)
  draws = option.book.batches.map(batch => units.grams_as_kilos(batch.grams_of(lot)))
  stock = term(units.stock(lot))
  left = lot.stock.map(it => units.grams_as_kilos(in_grams(it) - used))
  steps: List<Step> = [
    Step { label: "Batch by batch", sum: draws.join(" + "), result: answer },
    Step { label: "Left over", sum: "{stock} − {answer}", result: left },
  ]

  Working {
    title: "{lot.name} used",
    answer,
    method: "A plan stops before any batch that its stock can’t cover.",
    steps,
  }
}

// What to weigh out of one lot, for each addition of one batch.
pub fn weigh_out(recipe: Recipe, parts: [Part], option: Changeover, at: Size, lot: Lot) -> Working {
  allowance = option.allowances[at]
  var steps: List<Step> = [allowance_step(recipe, option, at)]
  for addition in recipe.additions {
    kept = kept_grams(recipe, addition, allowance)
    if lot.id == house_id {
      sum = "{units.grams(addition.grams)} × {units.grams(allowance)} ÷ {units.grams(recipe.total_grams())}"
      steps.push(Step { label: addition.label(), sum, result: units.grams(kept) })
    } else {
      rest = Addition { ..addition, grams: addition.grams - kept }
      position = parts.find_where(part => part.lot.id == lot.id)
        else panic("it's one of the changeover's lots")
      amount = "({units.grams(addition.grams)} − {units.grams(kept)})"
      steps.push(Step {
        ..of_doses.part_step(recipe, rest, parts, position, amount),
        label: addition.label(),
      })
    }
  }

  Working {
    title: lot.name,
    answer: units.grams(option.book.batches[at].grams_of(lot)),
    method: "Every addition keeps the same fraction of {recipe.hop.name}, rounded down. The replacement matches the rest, by alpha acid in the kettle and by oil in the dry hop, rounded up.",
    steps,
  }
}

fn allowance_step(recipe: Recipe, option: Changeover, at: Size) -> Step {
  (stock, full) = (in_grams(recipe.hop.stock), recipe.total_grams())
  span = option.allowances.size - 1
  sum = match option.pace {
    _ if at == span => "none, once the stretch is over"
    :sudden =>
      "{units.grams(stock)} − {at} × {units.grams(full)}, kept between nothing and a full batch"
    :even => "{units.grams(stock)} ÷ {span}, up to a full batch"
    :taper if 2 * stock > span * full => "{units.grams(full)} × {span - at} ÷ {span + 1}"
    :taper => "{units.grams(stock)} × {span - at} ÷ {span * (span + 1) / 2}"
  }

  Step {
    label: "{recipe.hop.name} set aside for this batch",
    sum,
    result: units.grams(option.allowances[at]),
  }
}
