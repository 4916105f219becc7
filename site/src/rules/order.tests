import ./fixtures { bold, lineup_of, mild, pale }
import ./recipe { Recipe }
import ./schedule { Schedule }

fn order_for(lots: [Lot], bittering: Lot? = none) -> Order {
  Order.of(Schedule.of(pale, lineup_of(lots, bittering: bittering)).book)
}

test "the order has each lot that's used, but not the old hop" {
  bought = order_for([bold, mild])
  expect bought.purchases == [
    Purchase { lot: bold, grams: 17_500, grams_left: 2500 },
    Purchase { lot: mild, grams: 42_000, grams_left: 98_000 },
  ]
  expect bought.purchases.map(it => it.cost()) == [525, 630] and bought.total() == 1155
}

test "a lot that bitters and is a fallback too has one line" {
  // Bold lasts 8 batches, so Mild has 10 long boils of 2 kg, and the other 12 kg of 2 batches.
  expect order_for([bold, mild], bittering: mild).purchases.map(it => (it.lot.id, it.grams))
    == [(mild.id, 44_000), (bold.id, 18_000)]
}

test "a missing price makes the total unknown, unless that lot isn't used" {
  unpriced = Lot { ..bold, price: none }
  expect order_for([unpriced, mild]).purchases.map(it => it.cost()) == [none, 630]
  expect order_for([unpriced, mild]).total() is none
  expect order_for([mild, unpriced]).total() == 1680
}

test "there's nothing to order while the old hop lasts" {
  planned = Schedule.of(Recipe { ..pale, batches_needed: 2 }, lineup_of([bold], pace: :sudden))
  expect Order.of(planned.book).purchases.is_empty() and planned.stop is none
}

// The sheets weigh out 17.5 kg of Bold, of the 20 kg in stock.
fn bold_in_bags(size: BagSize) -> (Int, Int, Int, Int, Int, Hundredths?) {
  line = order_for([Lot { ..bold, bag_size: size }, mild]).purchases[0]
  bags = line.bags() else panic("it has a bag size")
  (bags.whole, bags.part_grams, line.grams, line.grams_spare, line.grams_left, line.cost())
}

// Whole bags, the grams of a part bag, the grams that are ordered, spare and left, and the cost.
test bold_in_bags {
  0.01 => (1750, 0, 17_500, 0, 2500, 525)
  2.5  => (7, 0, 17_500, 0, 2500, 525)
  2.49 => (8, 0, 19_920, 2420, 80, 597.60)
  5    => (4, 0, 20_000, 2500, 0, 600)
  // From here on, whole bags would come to more than the stock.
  5.01 => (3, 4970, 20_000, 2500, 0, 600)
  1000 => (0, 20_000, 20_000, 2500, 0, 600)
}

test "a lot's jobs are added up before it's rounded, and a lot that isn't used gets no bag" {
  // Rounded apart, 20 kg for long boils and 24 kg for the rest would be 4 bags of 15 kg.
  bagged = Lot { ..mild, bag_size: 15 }
  bought = order_for([bold, bagged], bittering: bagged)
  expect bought.purchases.map(it => it.bags()) == [Bags { size: 15, whole: 3 }, none]
  expect bought.total() == 45 * 15 + 18 * 30
  expect order_for([mild, Lot { ..bold, bag_size: 5 }]).purchases.map(it => it.lot) == [mild]
}
