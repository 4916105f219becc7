import ./dosing { house_bill }
import ./estimates
import ./fixtures { alone, bold, mild, mixed, pale }
import ./recipe { HouseHop }

fn toward(lot: Lot, pace: Pace) -> Changeover {
  Changeover.of(pale, alone(lot), pace, 4) else panic("its doses are known")
}

fn grams(option: Changeover, lot: Lot) -> List<Int> {
  option.book.batches.map(batch => batch.grams_of(lot))
}

test "two batches' worth of old stock is spent in three ways" {
  house = pale.hop.lot()
  expect grams(toward(bold, :sudden), house) == [7000, 7000, 0, 0, 0]
  expect grams(toward(bold, :even), house) == [3500, 3500, 3500, 3500, 0]
  expect grams(toward(bold, :taper), house) == [5600, 4200, 2800, 1400, 0]
  expect grams(toward(bold, :taper), bold) == [700, 1400, 2100, 2800, 3500]
}

test "the taper takes the smallest steps" {
  options = Pace.all.map(pace => toward(bold, pace))
  expect options.filter_map(option => option.largest_step(pale)) == [5, 2.5, 1]
  expect gentlest(pale, options) == Pace.taper and gentlest_span(pale, alone(bold)) == 4
}

test "no pace is the gentlest if the aroma never changes" {
  expect gentlest(pale, Pace.all.map(pace => toward(mild, pace))) is none
}

test "a plan may use a lot's last gram, and stops before it would use more" {
  expect toward(Lot { ..bold, stock: 10.5 }, :taper).short_of is none
  stopped = toward(Lot { ..bold, stock: 10.49 }, :taper)
  expect stopped.short_of?.name == "Bold" and stopped.book.batches.size == 4
  expect stopped.largest_step(pale) is none
}

test "a plan that runs out after the switch has a largest step, but isn't recommended" {
  options = Pace.all.map(pace => toward(Lot { ..bold, stock: 5 }, pace))
  expect options.map(option => option.largest_step(pale)) == [5, none, none]
  expect gentlest(pale, options) is none
}

test "nothing is drawn from a stock that's unknown" {
  expect grams(toward(Lot { ..bold, stock: none }, :sudden), bold) == [0, 0]
}

test "every batch is on target, and it's never the old stock that runs out" (
  stock: u16,
  pace: Pace,
  span: Span,
) {
  beer = Recipe { ..pale, hop: HouseHop { ..pale.hop, stock: Hundredths.units(stock) } }
  option = Changeover.of(beer, mixed(bold, mild), pace, span) else panic("its doses are known")
  expect option.short_of?.name != "Old"
  target = estimates.bitterness(beer, house_bill(beer)) else panic("it's known")
  for batch in option.book.batches {
    expect estimates.bitterness(beer, batch) is some(ibu) and (ibu - target).abs() < 0.1
    expect estimates.dry_hop_oil(batch) is some(oil) and (oil - 80.0).abs() < 0.1
  }
}

test "with stock to spare, no batch gets more than its recipe, and a taper stays even" {
  expect allowances(:sudden, 90_000, 7000, 3) == [7000, 7000, 7000]
  expect allowances(:even, 90_000, 7000, 3) == [7000, 7000, 7000]
  expect allowances(:taper, 90_000, 7000, 3) == [5250, 3500, 1750]
}
