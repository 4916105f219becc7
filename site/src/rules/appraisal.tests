// Compares the figures with the Estimates screen's formulas, worked out plainly in floats. The
// doses are taken as given, since those are proved.
import ./dosing { Dose }
import ./fixtures { pale }
import ./recipe { Addition, BatchCost, HouseHop, Minutes, Stage }

type Amount = Int where 1 <= it <= 5000
type Schedule = List<(Stage, Minutes, Amount)> where 1 <= it.size <= 5
type Hops = List<HouseHop> where 1 <= it.size <= 4

fn lasting_oil(addition: Addition, grams: Int, oil: F64) -> F64 {
  kept = match addition.stage {
    :dry_hop => 1.0
    :whirlpool => 0.4
    :boil if addition.minutes <= 5 => 0.25
    :boil if addition.minutes <= 20 => 0.1
    :boil => 0.02
  }

  F64(grams) * oil * kept
}

// A lot's id is its place among the hops, counting from 1.
fn aroma_difference(beer: Recipe, hops: [HouseHop], doses: [Dose]) -> F64 {
  var house_oil = 0.0, difference = 0.0
  for addition in beer.additions {
    house_oil += lasting_oil(addition, addition.grams, F64(beer.hop.oil))
  }

  for note in 0..6 {
    var level = 0.0
    for dose in doses {
      hop = hops[dose.lot.id - 1]
      level += F64(hop.ratings[note]) * lasting_oil(dose.addition, dose.grams, F64(hop.oil))
        / house_oil
    }

    difference += (level - F64(beer.hop.ratings[note])).abs()
  }

  difference
}

test "when all is known of its lots, a candidate has every figure, and they follow the estimates" (
  hop: HouseHop,
  schedule: Schedule,
  other_costs: BatchCost,
  offered: Hops,
) {
  additions = schedule.map(((stage, minutes, grams)) => Addition { stage, minutes, grams })
  beer = Recipe { ..pale, hop, additions, other_costs }
  count = offered.size
  parts = List.filled_by(count, at => Part {
    lot: Lot { ..offered[at].lot(), id: at + 1 },
    share: if at == 0 { 100 - 15 * (count - 1) } else { 15 },
  })

  entry = Appraisal(beer, Scale.of(beer) else panic("it makes beer"), Candidate {
    id: 9,
    name: "Any",
    parts,
  })

  doses = entry.bill?.doses else panic("every lab figure is known")
  var soaked = 0.0, spent = F64(other_costs)
  for dose in doses {
    kilos = F64(dose.grams) / 1000.0
    soaked += kilos * if dose.addition.stage == :dry_hop { 12.0 } else { 6.0 }
    spent += kilos * F64(offered[dose.lot.id - 1].price)
  }

  // Each margin is what the page's rounding can add up to: half of the last place of each figure,
  // and of each lot's cost and strength.
  lost = F64(entry.figures.beer_lost else panic("it's known"))
  expect (lost - min(soaked, 1000.0)).abs() < 0.00501
  expect entry.figures.aroma_difference is some(found)
    and (F64(found) - aroma_difference(beer, offered, doses)).abs()
      < 6.0 * (0.00501 + 0.0025 * F64(count))
  expect entry.figures.batches_covered is not none
  expect entry.figures.is_all_lost == (lost == 1000.0)
  expect entry.figures.is_all_lost == (entry.figures.cost_per_liter is none)
  if entry.figures.cost_per_liter is some(cost) {
    packaged = 1000.0 - lost
    expect (F64(cost) * packaged - spent).abs() < 0.0005 * packaged + 0.00501 * F64(count)
  }
}
