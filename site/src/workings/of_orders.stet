// The arithmetic of Plan's order, and of the stock that it leaves. It goes a brew sheet at a time.
import ../rules/brew_book { BrewBook }
import ../rules/hops { Lot, in_grams }
import ../rules/order { Bags, Order, Purchase, bags_to_hold }
import ../rules/recipe { Currency }
import ../rules/units
import ./working { Step, Working, term }

fn added_up(label: Str, steps: [Step], result: Text?) -> Step {
  sum = if steps.is_empty() { "nothing" } else { steps.map(step => term(step.result)).join(" + ") }
  Step { label, sum, result }
}

pub fn used(book: BrewBook, lot: Lot) -> Working {
  var steps = List<Step>()
  for sheet in book.sheets {
    doses = sheet.batch.bill().doses.filter(dose => dose.lot.id == lot.id)
    if doses.is_empty() { continue }
    steps.push(Step {
      label: units.batches(sheet.run),
      sum: "{sheet.run.count().with_commas()} × ({units.doses(doses)})",
      result: units.grams_as_kilos(sheet.run.count() * sheet.batch.grams_of(lot)),
    })
  }

  answer = units.grams_as_kilos(book.grams_used(lot))
  steps.push(added_up("All the sheets", steps, answer))
  method =
    "This adds up all that the brew sheets weigh out of it, for every addition of every batch."
  Working { title: "{lot.name} used", answer, method, steps }
}

// A lot that's sold by weight is ordered just as it's used.
pub fn ordered(book: BrewBook, purchase: Purchase) -> Working {
  weighed = used(book, purchase.lot)
  packed = purchase.bags() else return weighed
  (size, count) = (units.kilos(packed.size), bags_to_hold(purchase.grams_used(), packed.size))
  rounded = units.grams_as_kilos(count * in_grams(packed.size))
  answer = units.grams_as_kilos(purchase.grams)
  var steps = weighed.steps + [
    Step {
      label: "Rounded up to whole bags",
      sum: "{term(weighed.answer)} ÷ {size}",
      result: count.with_noun("bag"),
    },
    Step { label: "They hold", sum: "{count.with_commas()} × {size}", result: rounded },
  ]

  if packed.part_grams > 0 {
    steps.push(Step {
      label: "That’s more than the stock, so the order takes all there is",
      sum: "the lesser of {rounded} and {term(units.stock(purchase.lot))}",
      result: answer,
    })
  }

  method =
    "All that the brew sheets weigh out of it is added up, and rounded up once to whole bags."
  Working { title: "{purchase.lot.name} to order", answer, method, steps }
}

pub fn bags(book: BrewBook, purchase: Purchase, packed: Bags) -> Working {
  var shown = ordered(book, purchase)
  if packed.part_grams > 0 {
    shown.steps.push(Step {
      label: "What’s in the part bag",
      sum: "{term(shown.answer)} − {packed.whole.with_commas()} × {units.kilos(packed.size)}",
      result: units.grams_as_kilos(packed.part_grams),
    })
  }

  Working { ..shown, title: "Bags of {purchase.lot.name}", answer: units.bags(packed) }
}

pub fn spare(purchase: Purchase) -> Working {
  answer = units.grams_as_kilos(purchase.grams_spare)
  sum = "{units.grams_as_kilos(purchase.grams)} − {units.grams_as_kilos(purchase.grams_used())}"
  Working {
    title: "{purchase.lot.name} spare",
    answer,
    method: "You’ll have this after the last batch. It’s in the total, but not in the cost per liter.",
    steps: [Step { label: "What’s ordered, less what the sheets weigh out", sum, result: answer }],
  }
}

fn stock_less(lot: Lot, how_taken: Str, grams: Int, grams_left: Int) -> Working {
  answer = units.grams_as_kilos(grams_left)
  sum = "{term(units.stock(lot))} − {units.grams_as_kilos(grams)}"
  Working {
    title: "{lot.name} left",
    answer,
    method: "A lot has the one stock, however many jobs it has in the plan.",
    steps: [Step { label: "Stock, less what’s {how_taken}", sum, result: answer }],
  }
}

pub fn left(book: BrewBook, lot: Lot) -> Working {
  stock_less(lot, "used", book.grams_used(lot), book.grams_left(lot))
}

pub fn left_on_offer(purchase: Purchase) -> Working {
  stock_less(purchase.lot, "ordered", purchase.grams, purchase.grams_left)
}

fn cost_step(purchase: Purchase, currency: Currency) -> Step {
  Step {
    label: purchase.lot.name,
    sum: "{units.grams_as_kilos(purchase.grams)} × {term(units.money_if_known(purchase.lot.price, currency))}",
    result: units.money_if_known(purchase.cost(), currency),
  }
}

pub fn cost(purchase: Purchase, currency: Currency) -> Working {
  step = cost_step(purchase, currency)
  method = "This is the kilograms times the price per kg, to the nearest cent."
  Working { title: "Cost of {purchase.lot.name}", answer: step.result, method, steps: [step] }
}

pub fn total(bought: Order, currency: Currency) -> Working {
  costs = bought.purchases.map(purchase => cost_step(purchase, currency))
  answer = units.money_if_known(bought.total(), currency)
  method = "This adds up the order’s lines. You already own the old hop, so it isn’t one of them."
  Working { title: "Total cost", answer, method, steps: costs + [added_up("Total", costs, answer)] }
}
