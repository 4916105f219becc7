// A plain model of a plan, written from the brewer's words. It goes a batch at a time, takes grams
// off a shelf, and does its own dosing, so don't merge it with the code that it checks.
import ./bench { Bench }
import ./blend { Blend, Ingredient }
import ./choices { Choices }
import ./dosing { Bill, Dose, house_bill }
import ./estimates
import ./fixtures { pale }
import ./hops { Alpha, BagSize, Hundredths, Lot, Oil, Thousandths }
import ./order { Order }
import ./series { AromaStep }
import ./ranking { Weights }
import ./recipe { Addition, HouseHop, Recipe, Stage }
import ./schedule { Schedule }
import ./stretch { Pace, Span, allowances }
import ./aroma
import ./figures

// A candidate's lots and their shares.
fn mix_of(stocked: Bench, id: Int) -> List<(Lot, Int)> {
  mix = stocked.blends.first_where(it => it.id == id) else return [(stocked.lots[id - 1], 100)]
  mix.ingredients.map(it => (stocked.lots[it.lot_id - 1], Int(it.share)))
}

fn stand_in(beer: Recipe, addition: Addition, grams: Int, mix: [(Lot, Int)]) -> List<Dose>? {
  is_dry = addition.stage == :dry_hop
  wanted = grams * if is_dry { beer.hop.oil.units } else { beer.hop.alpha.units }
  var strength = 0
  for (lot, share) in mix {
    strength += share * if is_dry { (try lot.oil).units } else { (try lot.alpha).units }
  }

  mix.map(((lot, share)) => Dose { lot, addition, grams: (wanted * share).ceil_div(strength) })
}

fn slow_batch(stocked: Bench, chosen: Choices, id: Int, at: Int) -> Bill? {
  beer = stocked.recipe
  bittered = beer.additions.map(
    it => chosen.bittering_id is not none and it.stage == :boil and it.minutes > 20 and it.grams > 0
  )

  var whole = 0, doses = List<Dose>()
  for i, addition in beer.additions {
    if not bittered[i] { whole += addition.grams }
  }

  allowance = allowances(chosen.pace, beer.hop.stock.units * 10, whole, chosen.span).get(at) else 0
  for i, addition in beer.additions {
    if bittered[i] {
      doses += try stand_in(
        beer,
        addition,
        addition.grams,
        mix_of(stocked, try chosen.bittering_id),
      )
    } else {
      kept = if whole == 0 { 0 } else { addition.grams * allowance / whole }
      doses.push(Dose { lot: beer.hop.lot(), addition, grams: kept })
      doses += try stand_in(beer, addition, addition.grams - kept, mix_of(stocked, id))
    }
  }

  Bill { doses: doses.filter(dose => dose.grams > 0) }
}

// `shelf` has the grams that are left, by id.
data SlowPlan { batches: List<Bill> = [], shelf: List<Int>, short_ids: List<Int> = [] }

fn slow_plan(stocked: Bench, chosen: Choices) -> SlowPlan {
  lots = [stocked.recipe.hop.lot()] + stocked.lots
  var slow = SlowPlan { shelf: lots.map(lot => (lot.stock?.units else 0) * 10) }, current = 0
  while slow.batches.size < stocked.recipe.batches_needed {
    id = chosen.replacement_ids.get(current) else break
    if slow_batch(stocked, chosen, id, slow.batches.size) is some(bill) {
      slow.short_ids = lots.filter(lot => bill.grams_of(lot) > slow.shelf[lot.id]).map(it => it.id)
      if slow.short_ids.is_empty() {
        for dose in bill.doses { slow.shelf[dose.lot.id] -= dose.grams }
        slow.batches.push(bill)
        continue
      }
    }

    current += 1
  }

  slow
}

fn slow_step(beer: Recipe, batches: [Bill]) -> AromaStep? {
  var profiles: List<aroma.Profile> = [aroma.house_profile(beer)]
  for bill in batches { profiles.push(try aroma.profile(beer, bill)) }
  steps = List.filled_by(batches.size, at => profiles[at + 1].difference(profiles[at]))
  size = try steps.max()
  AromaStep { size, batch_number: (try steps.find(size)) + 1 }
}

fn slow_cost(beer: Recipe, batches: [Bill]) -> Thousandths? {
  var cents = 0
  for bill in batches { cents += (try figures.batch_cost(beer, bill)).units }
  Thousandths.from_ratio(cents, batches.sum(it => figures.packaged(beer, it).units), :half_up)
}

// Takes one bag after another from the stock until there's enough. The last may not be full.
fn slow_order(lot: Lot, needed: Int) -> Int {
  size = lot.bag_size else return needed
  var taken = 0, in_stock = (lot.stock?.units else 0) * 10
  while taken < needed {
    bag = min(size.units * 10, in_stock)
    taken += bag
    in_stock -= bag
  }

  taken
}

// The stocks are a few batches' worth, so that lots run out and fallbacks are reached.
type Few = Int where 0 <= it <= 20
data Offer { alpha: Alpha, oil: Oil, kilos: Few, hidden: Few, bag_size: BagSize? }
data Hopping { stage: Stage, is_long: Bool, amount: Few }
type Hoppings = List<Hopping> where it.size <= 4
type LotId = Int where 1 <= it <= 3
type CandidateId = Int where 1 <= it <= 5
type CandidateIds = List<CandidateId> where 1 <= it.size <= 3

fn offered(id: Int, offer: Offer) -> Lot {
  Lot {
    id,
    name: "Lot {id}",
    alpha: if offer.hidden == 7 { none } else { offer.alpha },
    oil: if offer.hidden == 8 { none } else { offer.oil },
    stock: if offer.hidden == 9 { none } else { Hundredths(60 - 3 * offer.kilos) },
    price: if offer.hidden == 10 { none } else { Hundredths.units(1999 * id) },
    ratings: [hops.Tenths(id), 2, 4, 1, 0, 3],
    bag_size: offer.bag_size,
  }
}

fn pair(id: Int, first: Int, second: Int) -> Blend {
  Blend {
    id,
    ingredients: [
      Ingredient { lot_id: first, share: 30 },
      Ingredient { lot_id: second, share: 70 },
    ],
  }
}

fn weighings(bill: Bill) -> List<Text> {
  bill.doses.map(dose => "{dose.addition.label()}: {dose.grams} g of {dose.lot.name}")
}

test "a plan agrees with the plain model, and every batch is on target" (
  offers: [Offer; 3],
  hoppings: Hoppings,
  old_kilos: Few,
  fewer: Few,
  ids: CandidateIds,
  bittering_id: LotId?,
  pace: Pace,
  span: Span,
) {
  beer = Recipe {
    ..pale,
    batches_needed: 21 - fewer,
    hop: HouseHop { ..pale.hop, stock: Hundredths(old_kilos) },
    additions: [Addition { stage: :boil, minutes: 60, grams: 100 }] + hoppings.map(it => Addition {
      stage: it.stage,
      minutes: if it.is_long { 21 } else { 20 },
      grams: it.amount * 97,
    }),
  }

  lots = List.filled_by(3, at => offered(at + 1, offers[at]))
  chosen = Choices { replacement_ids: ids.map(id => Int(id)), pace, span, bittering_id }
  var stocked = Bench(beer, lots, [pair(4, 1, 2), pair(5, 3, 2)], next_id: 6)
  stocked.use_plan(chosen)
  planned = Schedule.of(beer, stocked.lineup() else panic("it has a plan"))
  (sheets, slow) = (planned.book.sheets, slow_plan(stocked, chosen))

  batches = sheets.flat_map(sheet => List.filled(sheet.run.count(), sheet.batch.bill()))
  expect batches.map(weighings) == slow.batches.map(weighings)
  expect planned.book.series().cost_per_liter(beer) == slow_cost(beer, slow.batches)
  expect planned.book.series().largest_step(beer) == slow_step(beer, slow.batches)

  short: List<Lot> = if planned.stop is some(:short_of(named)) { named } else { [] }
  expect short.map(lot => lot.id).sorted() == slow.short_ids and not slow.short_ids.has(0)
  expect planned.passed_over.size == ids.count(id => slow_batch(stocked, chosen, id, 0) is none)
    or planned.stop is some(:cannot_bitter(_))

  used = lots.filter(lot => slow.batches.any(bill => bill.grams_of(lot) > 0))
  lines = Order.of(planned.book).purchases
  expect lines.map(it => (it.lot.id, it.grams, it.grams_spare, it.grams_left)).sorted()
    == used.map(lot => {
      needed = slow.batches.sum(bill => bill.grams_of(lot))
      spare = slow_order(lot, needed) - needed
      (lot.id, needed + spare, spare, slow.shelf[lot.id] - spare)
    })

  // Rounding adds under a gram of each of two lots to each of five additions.
  ibu = estimates.bitterness(beer, house_bill(beer)) else panic("it's known")
  oil = estimates.dry_hop_oil(house_bill(beer)) else panic("it's known")
  for bill in batches {
    expect estimates.bitterness(beer, bill) is some(own) and -0.001 < own - ibu < 0.7
    expect estimates.dry_hop_oil(bill) is some(own) and -0.001 < own - oil < 0.8
  }
}

// The test above covers the brew sheets, since the model's batches never look at a bag size.
test "a bag size changes no column's doses, figures or rank" (
  offers: [Offer; 3],
  weights: Weights,
) {
  bagged = List.filled_by(3, at => offered(at + 1, offers[at]))
  fields = [bagged, bagged.map(lot => Lot { ..lot, bag_size: none })].map(
    lots => Bench(pale, lots, [pair(4, 1, 2), pair(5, 3, 2)], next_id: 6).field()
  )

  shown = fields.map(field => field.map(it => (it.bill.map(weighings), it.figures)))
  expect shown[0] == shown[1]
  expect ranking.places(fields[0], weights) == ranking.places(fields[1], weights)
}
