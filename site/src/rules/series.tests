import ./fixtures { alone, bold, lineup_of, mild, pale }
import ./hops { Lot }
import ./schedule { Lineup, Schedule }
import ./stretch { Changeover, Pace }

fn step_of(lineup: Lineup, beer: Recipe = pale) -> AromaStep? {
  Schedule.of(beer, lineup).book.series().largest_step(beer)
}

test "a plan that ends where Stretch does has its batches and its figures" (pace: Pace) {
  option = Changeover.of(pale, alone(bold), pace, 4) else panic("its doses are known")
  beer = Recipe { ..pale, batches_needed: 5 }
  book = Schedule.of(beer, lineup_of([bold], pace: pace)).book
  expect book.sheets.flat_map(it => List.filled(it.run.count(), it.batch.bill()))
    == option.book.batches
  expect book.series().cost_per_liter(beer) == option.book.series().cost_per_liter(pale)
  expect book.series().largest_step(beer)?.size == option.largest_step(pale)
}

test "of steps that tie, the first is given" {
  expect step_of(lineup_of([bold])) == AromaStep { size: 1, batch_number: 1 }
}

test "a change of replacement is a step" {
  expect step_of(lineup_of([bold, mild])) == AromaStep { size: 5, batch_number: 8 }
}

test "if one step is unknown, so is the largest" {
  unrated = Lot { ..mild, ratings: [none; 6] }
  expect step_of(lineup_of([bold, unrated])) is none
  expect step_of(lineup_of([bold], bittering: each(unrated, Lot { ..mild, oil: none }))) is none
}

test "a plan that stops during the stretch has the steps that it takes" {
  expect step_of(lineup_of([Lot { ..bold, stock: 5 }]))?.size == 1
  expect step_of(lineup_of([Lot { ..bold, stock: 0 }])) is none
}

test "a recipe with no hops takes no step" {
  expect step_of(lineup_of([bold]), beer: Recipe { ..pale, additions: [] }) is none
}
