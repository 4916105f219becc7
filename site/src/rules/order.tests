import ./fixtures { bold, lineup_of, mild, pale }
import ./recipe { Recipe }
import ./schedule { Schedule }

fn order_for(lots: [Lot], bittering: Lot? = none) -> Order {
  Order.of(Schedule.of(pale, lineup_of(lots, bittering: bittering)).book)
}

test "the order has each lot that's used, but not the old hop" {
  bought = order_for([bold, mild])
  expect bought.purchases == [
    Purchase { lot: bold, grams: 17_500, grams_left: 2500 },
    Purchase { lot: mild, grams: 42_000, grams_left: 98_000 },
  ]
  expect bought.purchases.map(it => it.cost()) == [525, 630] and bought.total() == 1155
}

test "a lot that bitters and is a fallback too has one line" {
  // Bold lasts 8 batches, so Mild has 10 long boils of 2 kg, and the other 12 kg of 2 batches.
  expect order_for([bold, mild], bittering: mild).purchases.map(it => (it.lot.id, it.grams))
    == [(mild.id, 44_000), (bold.id, 18_000)]
}

test "a missing price makes the total unknown, unless that lot isn't used" {
  unpriced = Lot { ..bold, price: none }
  expect order_for([unpriced, mild]).purchases.map(it => it.cost()) == [none, 630]
  expect order_for([unpriced, mild]).total() is none
  expect order_for([mild, unpriced]).total() == 1680
}

test "there's nothing to order while the old hop lasts" {
  planned = Schedule.of(Recipe { ..pale, batches_needed: 2 }, lineup_of([bold], pace: :sudden))
  expect Order.of(planned.book).purchases.is_empty() and planned.stop is none
}
