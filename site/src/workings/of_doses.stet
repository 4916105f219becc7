// The arithmetic of a dose, and of the bitterness and oil that the doses match.
import ../rules/dosing { Bill, Part }
import ../rules/estimates
import ../rules/hops { Hundredths }
import ../rules/recipe { Addition, Recipe, Stage }
import ../rules/units
import ./working { Step, Working, term }

type TenThousandths = Decimal(4)

fn potency_text<D: Decimal>(amount: D, stage: Stage) -> Text {
  if stage.is_kettle { "{units.plain(amount)}%" } else { "{units.plain(amount)} mL/100 g" }
}

fn part_potency(part: Part, stage: Stage) -> Text? {
  potency_text(Hundredths.units(try dosing.potency(part.lot, stage)), stage)
}

pub fn dose(recipe: Recipe, addition: Addition, parts: [Part]) -> Working {
  stage = addition.stage
  house = potency_text(Hundredths.units(dosing.house_potency(recipe.hop, stage)), stage)
  blended =
    dosing.blend_potency(parts, stage).map(it => potency_text(TenThousandths.units(it), stage))
  doses = dosing.match_addition(recipe.hop, addition, parts)

  var steps = List<Step>()
  if parts.size > 1 {
    terms = parts.map(part => "{part.share}% × {term(part_potency(part, stage))}")
    label = if stage.is_kettle { "Alpha acid in the blend" } else { "Oil in the blend" }
    steps.push(Step { label, sum: terms.join(" + "), result: blended })
  }

  for at, part in parts {
    share = if parts.size > 1 { " × {part.share}%" } else { "" }
    sum = "{units.grams(addition.grams)} × {house} ÷ {term(blended)}{share}"
    steps.push(Step {
      label: part.lot.name,
      sum,
      result: doses.map(it => units.grams(it[at].grams)),
    })
  }

  matched = if stage.is_kettle { "alpha acid, and so the bitterness," } else { "oil" }
  method = "This brings the same {matched} as {units.grams(addition.grams)} of {recipe.hop.name}. It’s rounded up to a whole gram."
  Working { title: addition.label(), answer: doses.map(it => units.doses(it)), method, steps }
}

pub fn bitterness(recipe: Recipe, bill: Bill) -> Working {
  var steps = List<Step>()
  for one in bill.doses.filter(it => it.addition.stage.is_kettle) {
    alpha = term(one.lot.alpha.map(it => units.percent(it)))
    used = (estimates.utilization(recipe, one.addition) * 100.0).to_fixed(2)
    steps.push(Step {
      label: "{one.addition.label()}, {one.lot.name}",
      sum: "{units.grams(one.grams)} × {alpha} × {used}% × 1,000 ÷ {recipe.liters.with_commas()} L",
      result: units.ibu(estimates.bitterness(recipe, Bill { doses: [one] })),
    })
  }

  method = "Each kettle addition gives its weight × alpha acid × Tinseth’s utilization, in milligrams per liter. They’re added up before they’re rounded."
  Working {
    title: "Bitterness",
    answer: units.ibu(estimates.bitterness(recipe, bill)),
    method,
    steps,
  }
}

pub fn dry_hop_oil(bill: Bill) -> Working {
  steps = bill.doses.filter(it => not it.addition.stage.is_kettle).map(one => Step {
    label: one.lot.name,
    sum: "{units.grams(one.grams)} × {term(one.lot.oil.map(it => potency_text(it, :dry_hop)))}",
    result: units.milliliters(estimates.dry_hop_oil(Bill { doses: [one] })),
  })

  method = "This adds up the oil in every dry hop."
  Working {
    title: "Dry-hop oil",
    answer: units.milliliters(estimates.dry_hop_oil(bill)),
    method,
    steps,
  }
}
