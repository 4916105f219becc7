import ./fixtures { alone, bold, mild, pale }

fn batch_of(lot: Lot, bittering: Lot? = none) -> Batch {
  Batch.of(pale, alone(lot), bittering, 0) else panic("its doses are known")
}

test "batches share a sheet only if they're the same and consecutive" {
  var book = BrewBook([bold, mild])
  for lot in [bold, bold, mild, bold] { book.add(batch_of(lot)) }
  expect book.sheets.map(sheet => (sheet.run.first, sheet.run.last)) == [(1, 2), (3, 3), (4, 4)]
  expect book.batch_count() == 4
  expect book.grams_used(bold) == 10_500 and book.grams_left(bold) == 9500
}

test "a lot with two jobs has one stock, which may be used to its last gram" {
  scarce = Lot { ..bold, stock: 7 }
  var book = BrewBook([scarce])
  for _ in 0..2 { book.add(batch_of(scarce, bittering: scarce)) }
  expect book.add(batch_of(scarce, bittering: scarce)) fails Short { .. }
  expect book.batch_count() == 2 and book.grams_left(scarce) == 0
}

test "every lot that's short is named, and a stock that's unknown is short" {
  (scarce, uncounted) = (Lot { ..bold, stock: 2.99 }, Lot { ..mild, stock: none })
  var book = BrewBook([pale.hop.lot(), scarce, uncounted]), named = List<Lot>()
  book.add(batch_of(scarce, bittering: uncounted)) catch short { named = short.lots }
  expect named == [scarce, uncounted] and book.sheets.is_empty()
}
