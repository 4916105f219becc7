// The arithmetic of the four figures that are weighed.
import ../rules/aroma
import ../rules/dosing { Bill, Dose, house_bill }
import ../rules/estimates
import ../rules/figures { Figures }
import ../rules/hops { Lot, Note }
import ../rules/recipe { Recipe, Stage }
import ../rules/scale { Criterion }
import ../rules/units
import ./working { Step, Working, term }

table method(criterion: Criterion) -> Str {
  :aroma  => "Each note is your rating times the lot’s strength, which is the oil that lasts into the beer against the house beer’s. The difference adds up the six gaps."
  :loss   => "Spent hops leave the tank full of beer, so a weak lot that needs a heavy dose costs you liters."
  :cost   => "The whole batch is paid for by the liters that are left to package."
  :supply => "Only whole batches count, and a blend lasts as long as its scarcest lot."
}

pub fn figure(recipe: Recipe, bill: Bill, criterion: Criterion) -> Working {
  steps = match criterion {
    :aroma => strength_steps(recipe, bill) + note_steps(recipe, bill)
    :loss => loss_steps(recipe, bill)
    :cost => cost_steps(recipe, bill)
    :supply => bill.lots().map(lot => supply_step(bill, lot))
  }

  answer = units.figure(Figures.of(recipe, bill), criterion, recipe.currency)
  Working { title: criterion.label, answer, method: method(criterion), steps }
}

fn oil_step(label: Str, doses: [Dose]) -> Step {
  terms = doses.map(dose => {
    percent = estimates.carry_over(dose.addition.stage, dose.addition.minutes)
    "{units.grams(dose.grams)} × {percent}%"
  })

  oil = term(doses.first()?.lot.oil.map(it => units.plain(it)))
  result = aroma.lasting_oil(doses).map(it => "{units.plain(it)} mL")
  Step { label, sum: "({terms.join(" + ")}) × {oil} mL/100 g", result }
}

fn strength_text(recipe: Recipe, bill: Bill, lot: Lot) -> Text? {
  units.plain(try aroma.strength(recipe, bill, lot))
}

fn strength_steps(recipe: Recipe, bill: Bill) -> List<Step> {
  house = oil_step("Lasting oil in the house beer", house_bill(recipe).doses)
  var steps: List<Step> = [house]
  for lot in bill.lots() {
    own = oil_step("Lasting oil from {lot.name}", bill.doses.filter(dose => dose.lot.id == lot.id))
    sum = "{term(own.result)} ÷ {term(house.result)}"
    steps += [
      own,
      Step { label: "Strength of {lot.name}", sum, result: strength_text(recipe, bill, lot) },
    ]
  }

  steps
}

fn note_steps(recipe: Recipe, bill: Bill) -> List<Step> {
  profile = aroma.profile(recipe, bill)
  var steps = List<Step>()
  for note in Note.all {
    terms = bill.lots().map(lot => {
      rating = lot.rating(note).map(it => units.plain(it))
      "{term(rating)} × {term(strength_text(recipe, bill, lot))}"
    })

    steps.push(Step {
      label: note.label,
      sum: terms.join(" + "),
      result: profile?.level(note).text(),
    })
  }

  if profile is some(known) {
    steps.push(gaps("Gaps from the house beer", known, aroma.house_profile(recipe)))
  }

  steps
}

pub fn gaps(label: Str, own: aroma.Profile, other: aroma.Profile) -> Step {
  terms = Note.all.map(note => "|{own.level(note)} − {other.level(note)}|")
  Step { label, sum: terms.join(" + "), result: own.difference(other).text() }
}

fn loss_steps(recipe: Recipe, bill: Bill) -> List<Step> {
  var terms = List<Text>()
  for stage in Stage.all {
    grams = bill.doses.filter(dose => dose.addition.stage == stage).sum(dose => Int(dose.grams))
    if grams == 0 { continue }
    terms.push(
      "{units.grams_as_kilos(grams)} {stage.label.lower_ascii()} × {estimates.soak(stage)} L/kg"
    )
  }

  label = if figures.packaged(recipe, bill) == 0 {
    "Soaked up, to the limit of the batch"
  } else {
    "Soaked up"
  }

  [Step { label, sum: terms.join(" + "), result: units.liters(figures.beer_lost(recipe, bill)) }]
}

fn cost_steps(recipe: Recipe, bill: Bill) -> List<Step> {
  currency = recipe.currency
  hops = bill.lots().map(lot => Step {
    label: lot.name,
    sum: "{units.grams_as_kilos(bill.grams_of(lot))} × {term(units.money_if_known(lot.price, currency))}",
    result: units.money_if_known(figures.lot_cost(bill, lot), currency),
  })

  outlay = "{hops.map(step => term(step.result)).join(" + ")} + {units.money(recipe.other_costs, currency)}"
  total = units.money_if_known(figures.batch_cost(recipe, bill), currency)
  lost = units.liters(figures.beer_lost(recipe, bill))
  packaged = units.liters(figures.packaged(recipe, bill))
  per_liter = units.figure(Figures.of(recipe, bill), :cost, currency)
  hops + [
    Step { label: "With the batch’s other costs", sum: outlay, result: total },
    Step { label: "Packaged", sum: "{recipe.liters.with_commas()} L − {lost}", result: packaged },
    Step { label: "Per liter", sum: "{term(total)} ÷ {packaged}", result: per_liter },
  ]
}

fn supply_step(bill: Bill, lot: Lot) -> Step {
  stock = term(units.stock(lot))
  Step {
    label: lot.name,
    sum: "{stock} ÷ {units.grams_as_kilos(bill.grams_of(lot))} a batch, rounded down",
    result: figures.batches_from(bill, lot)?.with_commas(),
  }
}
