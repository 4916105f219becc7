import ./fixtures { bold, lineup_of, mild, pale }

const third = Lot { ..bold, id: 3, name: "Third", stock: 100 }

fn turns_of(planned: Schedule) -> List<Text> {
  planned.turns.map(turn => "{turn.name} {turn.run.first}-{turn.run.last}")
}

fn old_hop_by_sheet(planned: Schedule) -> List<Int> {
  planned.book.sheets.map(sheet => sheet.batch.grams_of(pale.hop.lot()))
}

test "a plan goes on after the stretch, until a lot runs out" {
  planned = Schedule.of(pale, lineup_of([bold]))
  expect old_hop_by_sheet(planned) == [5600, 4200, 2800, 1400, 0]

  // The taper takes 7 of Bold's 20 kg, and each batch after it 3.5.
  expect turns_of(planned) == ["Bold 1-7"] and planned.stop == Stop.short_of([bold])
}

test "fewer batches cut the stretch short, and don't hurry it" {
  planned = Schedule.of(Recipe { ..pale, batches_needed: 2 }, lineup_of([bold]))
  expect old_hop_by_sheet(planned) == [5600, 4200] and planned.stop is none
}

test "the next fallback with which a whole batch fits takes over" {
  planned = Schedule.of(pale, lineup_of([bold, Lot { ..mild, stock: each(13.99, none) }, third]))
  expect turns_of(planned) == ["Bold 1-7", "Third 8-10"] and planned.stop is none
}

test "a plan that stops names what was short for the last one tried" {
  scarce = Lot { ..mild, stock: 14 }
  planned = Schedule.of(pale, lineup_of([bold, scarce, Lot { ..third, oil: none }]))
  expect turns_of(planned) == ["Bold 1-7", "Mild 8-8"] and planned.stop == Stop.short_of([scarce])
}

test "a replacement that can't be dosed is passed over, with the figure that it lacks" {
  untested = Lot { ..bold, alpha: none }
  planned = Schedule.of(pale, lineup_of([untested, mild]))
  expect turns_of(planned) == ["Mild 1-10"]
  expect planned.passed_over
    == [PassedOver { name: "Bold", gaps: [Gap { lot: untested, fact: :alpha }] }]
  expect Schedule.of(pale, lineup_of([untested])).stop == Stop.all_passed_over
}

test "with a bittering lot, the pace goes by the other additions" {
  planned = Schedule.of(pale, lineup_of([third], pace: :sudden, bittering: mild))

  // The second batch's 2,000 g are rounded down to 666 + 1,333.
  expect old_hop_by_sheet(planned) == [6000, 1999, 0]
  expect planned.book.grams_used(mild) == 20_000
}

test "no fallback helps if the bittering lot runs out, or lacks alpha acid" {
  (scarce, untested) = (Lot { ..mild, stock: 5 }, Lot { ..mild, alpha: none })
  run_out = Schedule.of(pale, lineup_of([bold, third], bittering: scarce))
  expect turns_of(run_out) == ["Bold 1-2"] and run_out.stop == Stop.short_of([scarce])
  undosed = Schedule.of(pale, lineup_of([bold, third], bittering: untested))
  expect undosed.book.batch_count() == 0 and undosed.stop == Stop.cannot_bitter(untested)
}

test "with no long boil, or an empty one, even a blank bittering lot changes nothing" {
  var beer = pale
  if each(true, false) { beer.additions[0].minutes = 20 } else { beer.additions[0].grams = 0 }
  planned = Schedule.of(beer, lineup_of([mild], bittering: Lot { id: 9, name: "Blank" }))
  expect planned.stop is none
  expect planned.book.sheets == Schedule.of(beer, lineup_of([mild])).book.sheets
}
