// The brewing estimates. They're rules of thumb, and the page states them from these definitions.
import ./dosing { Bill }
import ./recipe { Addition, Minutes, Recipe, Stage }

// Liters of beer that a kilo of spent hops takes with it.
pub table soak(stage: Stage) -> Int {
  :boil or :whirlpool => 6
  :dry_hop            => 12
}

// How much an addition's oil counts toward the aroma, as a percentage of a dry hop's.
pub table carry_over(stage: Stage, minutes: Minutes) -> Int {
  :dry_hop   | _      => 100
  :whirlpool | _      => 40
  :boil      | 0..=5  => 25
  :boil      | 6..=20 => 10
  :boil      | _      => 2
}

// How much a whirlpool bitters, as a percentage of a boil that lasts as long.
pub const whirlpool_bittering = 35

// The fraction of the alpha acid that becomes bitterness, by Tinseth's formula. It doesn't depend
// on the hop, which is why matching alpha acid matches bitterness.
pub fn utilization(recipe: Recipe, addition: Addition) -> F64 {
  bigness = 1.65 * (0.000125).pow(F64(recipe.gravity) - 1.0)
  boiled = bigness * (1.0 - (-0.04 * F64(addition.minutes)).exp()) / 4.15
  match addition.stage {
    :boil => boiled
    :whirlpool => boiled * F64(whirlpool_bittering) / 100.0
    :dry_hop => 0.0
  }
}

// A batch's bitterness in IBU, which is milligrams of converted alpha acid in a liter.
pub fn bitterness(recipe: Recipe, bill: Bill) -> F64? {
  var milligrams = 0.0
  for dose in bill.doses {
    if not dose.addition.stage.is_kettle { continue }
    milligrams += F64(dose.grams) * F64(try dose.lot.alpha) * 10.0
      * utilization(recipe, dose.addition)
  }

  milligrams / F64(recipe.liters)
}

// The milliliters of oil in a batch's dry hops.
pub fn dry_hop_oil(bill: Bill) -> F64? {
  var milliliters = 0.0
  for dose in bill.doses {
    if dose.addition.stage.is_kettle { continue }
    milliliters += F64(dose.grams) * F64(try dose.lot.oil) / 100.0
  }

  milliliters
}
