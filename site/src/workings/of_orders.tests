import ../rules/fixtures { bold, lineup_of, mild, pale }
import ../rules/recipe { Addition, HouseHop, Recipe }
import ../rules/schedule { Lineup, Schedule }
import ../rules/stretch { Pace }
import ./of_plan

// Opens every figure of a plan, checks that each lot's steps add up, and gives the total.
fn work_through(beer: Recipe, lineup: Lineup) -> Text? {
  book = Schedule.of(beer, lineup).book
  _ = (of_plan.largest_step(beer, book.series()), of_plan.cost_per_liter(beer, book.series()))
  for lot in book.lots {
    shown = used(book, lot)
    by_sheet = shown.steps[..shown.steps.size - 1]
    expect by_sheet.sum(step => grams_in(step.result)) == grams_in(shown.answer)
    expect grams_in(shown.answer) + grams_in(left(book, lot).answer)
      == (lot.stock?.units else 0) * 10
  }

  bought = Order.of(book)
  for line in bought.purchases {
    shown = ordered(book, line)
    expect shown.steps.last()?.result == shown.answer
    expect grams_in(shown.answer)
      == grams_in(used(book, line.lot).answer) + grams_in(spare(line).answer)
    expect grams_in(shown.answer) + grams_in(left_on_offer(line).answer)
      == (line.lot.stock?.units else 0) * 10
    if line.bags() is some(packed) { _ = bags(book, line, packed) }
  }

  total(bought, beer.currency).answer
}

fn grams_in(kilos: Text?) -> Int {
  number = term(kilos).replace(",", "").replace(" kg", "")
  hops.Thousandths.read(number)?.units else panic("it isn't in kilograms")
}

test "any recipe can be planned and worked through, with any figure missing" (
  beer: Recipe,
  first: Lot,
  second: HouseHop,
  bittering: Lot?,
  pace: Pace,
) {
  lots = [Lot { ..first, id: 1 }, Lot { ..second.lot(), id: 2 }]
  _ = work_through(beer, lineup_of(lots, pace: pace, bittering: bittering.map(it => Lot {
    ..it,
    id: 3,
  })))
}

test "the largest stocks can be ordered whole, at the highest price" {
  beer = Recipe {
    ..pale,
    liters: 200_000,
    other_costs: 10_000_000,
    batches_needed: 1000,
    hop: HouseHop { ..pale.hop, stock: 0, price: 100_000 },
    additions: List.filled(2, Addition { stage: :dry_hop, grams: 2_000_000 }),
  }

  sizes: [hops.BagSize?; 4] = [none, 0.01, 999.99, 1000]
  bag_size = sizes[each(0..4)]
  lots = List.filled_by(3, at => Lot { ..beer.hop.lot(), id: at + 1, stock: 1_000_000, bag_size })
  expect work_through(beer, lineup_of(lots)) == "$300,000,000,000.00"
}

// The answer, and the steps after those that add up the sheets.
fn bags_of_bold(size: hops.BagSize) -> List<Text> {
  book = Schedule.of(pale, lineup_of([Lot { ..bold, bag_size: size }, mild])).book
  line = Order.of(book).purchases[0]
  shown = bags(book, line, line.bags() else panic("it has a bag size"))
  rounding = shown.steps[used(book, bold).steps.size..]
  [term(shown.answer)] + rounding.map(step => "{step.sum} = {term(step.result)}")
}

test "bags are counted from what's weighed out, and a part bag from the stock" {
  expect bags_of_bold(0.01)
    == ["1,750 bags of 0.01 kg", "17.5 kg ÷ 0.01 kg = 1,750 bags", "1,750 × 0.01 kg = 17.5 kg"]
  expect bags_of_bold(18) == ["1 bag of 18 kg", "17.5 kg ÷ 18 kg = 1 bag", "1 × 18 kg = 18 kg"]
  expect bags_of_bold(8) == [
    "2 bags of 8 kg + 4 kg",
    "17.5 kg ÷ 8 kg = 3 bags",
    "3 × 8 kg = 24 kg",
    "the lesser of 24 kg and 20 kg = 20 kg",
    "20 kg − 2 × 8 kg = 4 kg",
  ]
}
