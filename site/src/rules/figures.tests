import ./dosing { house_bill }
import ./fixtures { alone, bill_for, bold, mild, mixed, pale }

fn figures_for(lot: Lot) -> Figures { Figures.of(pale, bill_for(alone(lot))) }

test "the house beer's own figures" {
  // 3 kg × 6 + 4 kg × 12 is 66 L, and 800 + 7 kg × 20 is spread over the other 934.
  expect Figures.of(pale, house_bill(pale))
    == Figures { aroma_difference: 0, beer_lost: 66, cost_per_liter: 1.006, batches_covered: 2 }
}

test "a lot that's cheaper by the kilo can be dearer by the liter" {
  expect figures_for(mild)
    == Figures { aroma_difference: 0, beer_lost: 132, cost_per_liter: 1.164, batches_covered: 10 }
  expect figures_for(bold)
    == Figures { aroma_difference: 5, beer_lost: 33, cost_per_liter: 0.936, batches_covered: 5 }
}

test "a blend smells of each lot by its oil, and lasts as long as its scarcest" {
  // A fifth of the weight is Bold, but half of the oil.
  expect Figures.of(pale, bill_for(mixed(bold, mild))) == Figures {
    aroma_difference: 2.5,
    beer_lost: 82.5,
    cost_per_liter: 1.044,
    batches_covered: 11,
  }
}

test "the same ratings smell louder if the kettle needs more of the hop" {
  // Twice the kettle hops bring 112.8 mL of lasting oil in place of 96.4, which is 1.17 times.
  expect figures_for(Lot { ..mild, oil: 2 }).aroma_difference == 2.21
}

test "a missing price, stock or rating makes only its own figure unknown" {
  known = figures_for(bold)
  expect figures_for(Lot { ..bold, price: none }) == Figures { ..known, cost_per_liter: none }
  expect figures_for(Lot { ..bold, stock: none }) == Figures { ..known, batches_covered: none }
  expect figures_for(Lot { ..bold, ratings: [4, 5, 2, 1, 1, none] })
    == Figures { ..known, aroma_difference: none }
}

test "hops that soak up the whole batch leave no liter to put a price on" {
  soaked = figures_for(Lot { ..mild, alpha: 0.5, oil: 0.1 })
  expect soaked.beer_lost == 1000 and soaked.cost_per_liter is none
}
