// The arithmetic of a dose, and of the bitterness and oil that the doses match.
import ../rules/dosing { Bill, Part }
import ../rules/estimates
import ../rules/hops { Hundredths }
import ../rules/recipe { Addition, Recipe, Stage }
import ../rules/units
import ./working { Step, Working, term }

type TenThousandths = Decimal(4)

fn potency_text<D: Decimal>(amount: D, stage: Stage) -> Text {
  if stage.is_kettle { "{units.plain(amount)}%" } else { "{units.plain(amount)} mL/100 g" }
}

fn part_potency(part: Part, stage: Stage) -> Text? {
  potency_text(Hundredths.units(try dosing.potency(part.lot, stage)), stage)
}

fn blend_potency(parts: [Part], stage: Stage) -> Text? {
  potency_text(TenThousandths.units(try dosing.blend_potency(parts, stage)), stage)
}

fn blend_step(parts: [Part], stage: Stage) -> Step {
  terms = parts.map(part => "{part.share}% × {term(part_potency(part, stage))}")
  label = if stage.is_kettle { "Alpha acid in the blend" } else { "Oil in the blend" }
  Step { label, sum: terms.join(" + "), result: blend_potency(parts, stage) }
}

// The dose of one of the parts. `amount` is how to write the addition's grams.
pub fn part_step(recipe: Recipe, addition: Addition, parts: [Part], at: Size, amount: Str) -> Step {
  stage = addition.stage
  house = potency_text(Hundredths.units(dosing.house_potency(recipe.hop, stage)), stage)
  share = if parts.size > 1 { " × {parts[at].share}%" } else { "" }
  Step {
    label: parts[at].lot.name,
    sum: "{amount} × {house} ÷ {term(blend_potency(parts, stage))}{share}",
    result: dosing.match_addition(recipe.hop, addition, parts).map(it => units.grams(it[at].grams)),
  }
}

pub fn dose(recipe: Recipe, addition: Addition, parts: [Part]) -> Working {
  amount = units.grams(addition.grams)
  var steps = List.filled_by(parts.size, at => part_step(recipe, addition, parts, at, amount))
  if parts.size > 1 { steps.insert(0, blend_step(parts, addition.stage)) }

  matched = if addition.stage.is_kettle { "alpha acid, and so the same bitterness," } else { "oil" }
  Working {
    title: addition.label(),
    answer: dosing.match_addition(recipe.hop, addition, parts).map(it => units.doses(it)),
    method: "This brings the same {matched} as {amount} of {recipe.hop.name}. It’s rounded up to a whole gram.",
    steps,
  }
}

pub fn bitterness(recipe: Recipe, bill: Bill) -> Working {
  var steps = List<Step>()
  for one in bill.doses.filter(it => it.addition.stage.is_kettle) {
    alpha = term(one.lot.alpha.map(it => units.percent(it)))
    used = (estimates.utilization(recipe, one.addition) * 100.0).to_fixed(2)
    steps.push(Step {
      label: "{one.addition.label()}, {one.lot.name}",
      sum: "{units.grams(one.grams)} × {alpha} × {used}% × 1,000 ÷ {recipe.liters.with_commas()} L",
      result: units.ibu(estimates.bitterness(recipe, Bill { doses: [one] })),
    })
  }

  method = "Each kettle addition gives its weight × alpha acid × Tinseth’s utilization, in milligrams per liter. They’re added up before they’re rounded."
  Working {
    title: "Bitterness",
    answer: units.ibu(estimates.bitterness(recipe, bill)),
    method,
    steps,
  }
}

pub fn dry_hop_oil(bill: Bill) -> Working {
  steps = bill.doses.filter(it => not it.addition.stage.is_kettle).map(one => Step {
    label: one.lot.name,
    sum: "{units.grams(one.grams)} × {term(one.lot.oil.map(it => potency_text(it, :dry_hop)))}",
    result: units.milliliters(estimates.dry_hop_oil(Bill { doses: [one] })),
  })

  method = "This adds up the oil in every dry hop."
  Working {
    title: "Dry-hop oil",
    answer: units.milliliters(estimates.dry_hop_oil(bill)),
    method,
    steps,
  }
}
