// One batch of a plan for the whole shortage, in which a bittering lot may take the long boils.
import ./dosing { Bill, Part }
import ./hops { Lot }
import ./matching { is_tested_for }
import ./recipe { Addition, HouseHop, Recipe }
import ./stretch { is_topped_up, kept_grams, topped_up }

// A boil that's longer than this leaves almost no aroma.
pub const long_boil_minutes = 20

// One with no hops in it has no use for a bittering lot.
pub fn is_long_boil(addition: Addition) -> Bool {
  addition.stage == :boil and addition.minutes > long_boil_minutes and addition.grams > 0
}

// The recipe without the additions that a bittering lot takes, which is what the pace goes by.
pub fn paced(recipe: Recipe, bittering: Lot?) -> Recipe {
  additions = recipe.additions.filter(it => bittering is none or not is_long_boil(it))
  Recipe { ..recipe, additions }
}

// The hops for each of the recipe's additions, in its order.
pub data Batch { additions: List<Bill> }

pub fn Batch.bill(self) -> Bill { Bill { doses: @additions.flat_map(it => it.doses) } }

pub fn Batch.grams_of(self, lot: Lot) -> Int { @additions.sum(it => it.grams_of(lot)) }

// The claims say for themselves which additions are the bittering lot's.
spec fn is_for_bittering(addition: Addition) -> Bool {
  addition.stage == :boil and addition.minutes >= 21 and addition.grams != 0
}

spec fn has_figures_for(addition: Addition, parts: [Part], bittering: Lot?) -> Bool {
  if bittering is some(lot) and is_for_bittering(addition) { return lot.alpha is not none }
  every part in parts { is_tested_for(part.lot, addition.stage) }
}

// One addition matches the house beer's. It's all the bittering lot if it's a long boil, and
// otherwise the old hop and the replacement.
spec fn is_made_up(
  hop: HouseHop,
  addition: Addition,
  parts: [Part],
  bittering: Lot?,
  hops: Bill,
) -> Bool {
  if bittering is some(lot) and is_for_bittering(addition) {
    return is_topped_up(hop, [addition], [Part { lot, share: 100 }], hops.doses)
      and every dose in hops.doses { dose.lot == lot }
  }

  is_topped_up(hop, [addition], parts, hops.doses) and every dose in hops.doses {
    dose.lot == hop.lot() or any part in parts { dose.lot == part.lot }
  }
}

pub spec fn Batch.matches(self, recipe: Recipe, parts: [Part], bittering: Lot?) -> Bool {
  @additions.size == recipe.additions.size and every at, hops in @additions {
    is_made_up(recipe.hop, recipe.additions[at], parts, bittering, hops)
  }
}

// `allowance` is the grams of the old hop that the paced additions share.
pub fn Batch.of(recipe: Recipe, parts: [Part], bittering: Lot?, allowance: Int) -> Batch? {
  claim (result is not none) == recipe.additions.all(it => has_figures_for(it, parts, bittering))
  claim if result is some(batch) { batch.matches(recipe, parts, bittering) }

  rest = paced(recipe, bittering)
  var additions = List<Bill>()
  for addition in recipe.additions {
    alone = Recipe { ..recipe, additions: [addition] }
    hops = if bittering is some(lot) and is_long_boil(addition) {
      topped_up(alone, [Part { lot, share: 100 }], 0)
    } else {
      topped_up(alone, parts, kept_grams(rest, addition, allowance))
    }

    additions.push(try hops)
  }

  Batch { additions }
}
