import ../rules/fixtures { lineup_of, pale }
import ../rules/recipe { Addition, HouseHop }
import ../rules/schedule { Lineup, Schedule }
import ../rules/stretch { Pace }

// Opens every figure of a plan, checks that each lot's steps add up, and gives the total.
fn work_through(beer: Recipe, lineup: Lineup) -> Text? {
  book = Schedule.of(beer, lineup).book
  _ = (largest_step(beer, book.sheets), cost_per_liter(beer, book.sheets))
  for lot in book.lots {
    shown = used(book, lot)
    by_sheet = shown.steps[..shown.steps.size - 1]
    expect by_sheet.sum(step => grams_in(step.result)) == grams_in(shown.answer)
    expect grams_in(shown.answer) + grams_in(left(book, lot).answer)
      == (lot.stock?.units else 0) * 10
  }

  total(Order.of(book), beer.currency).answer
}

fn grams_in(kilos: Text?) -> Int {
  number = term(kilos).replace(",", "").replace(" kg", "")
  hops.Thousandths.read(number)?.units else panic("it isn't in kilograms")
}

test "any recipe can be planned and worked through, with any figure missing" (
  beer: Recipe,
  first: Lot,
  second: HouseHop,
  bittering: Lot?,
  pace: Pace,
) {
  lots = [Lot { ..first, id: 1 }, Lot { ..second.lot(), id: 2 }]
  _ = work_through(beer, lineup_of(lots, pace: pace, bittering: bittering.map(it => Lot {
    ..it,
    id: 3,
  })))
}

test "the largest stocks can be ordered whole, at the highest price" {
  beer = Recipe {
    ..pale,
    liters: 200_000,
    other_costs: 10_000_000,
    batches_needed: 1000,
    hop: HouseHop { ..pale.hop, stock: 0, price: 100_000 },
    additions: List.filled(2, Addition { stage: :dry_hop, grams: 2_000_000 }),
  }

  lots = List.filled_by(3, at => Lot { ..beer.hop.lot(), id: at + 1, stock: 1_000_000 })
  expect work_through(beer, lineup_of(lots)) == "$300,000,000,000.00"
}
