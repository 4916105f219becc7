// How much of a replacement does the job of the house hop.
import ./hops { Lot }
import ./matching {
  brought, can_be_dosed, gram_of_each, house_per_gram, is_on_target, is_split_by_shares,
  is_tested_for, names_each_once, per_gram,
}
import ./recipe { Addition, HouseHop, Recipe, Stage }
import ./stock

pub type Share = Int where 1 <= it <= 100

// One lot's percentage of a blend, by weight. A lot by itself is a single part of 100%.
pub data Part { lot: Lot, share: Share }

// What's weighed out of one lot for one addition.
pub data Dose { lot: Lot, addition: Addition, grams: Size }

// The lab figure that a stage is matched by, in hundredths: alpha acid in the kettle, and oil for
// a dry hop.
pub fn potency(lot: Lot, stage: Stage) -> Int? {
  if stage.is_kettle { lot.alpha?.units } else { lot.oil?.units }
}

pub fn house_potency(hop: HouseHop, stage: Stage) -> Int {
  if stage.is_kettle { hop.alpha.units } else { hop.oil.units }
}

// The potency of the parts once they're mixed, in ten-thousandths.
pub fn blend_potency(parts: [Part], stage: Stage) -> Int? {
  claim (result is none) == parts.any(part => not is_tested_for(part.lot, stage))
  claim if result is some(total) { total == mixed_potency(parts, stage) }

  var total = 0
  for part in parts { total += part.share * try potency(part.lot, stage) }
  total
}

spec fn mixed_potency(parts: [Part], stage: Stage) -> Int {
  parts.sum(part => part.share * per_gram(part.lot, stage))
}

// Replaces one addition with a dose of each part, rounded up to a whole gram.
pub fn match_addition(hop: HouseHop, addition: Addition, parts: [Part]) -> List<Dose>? {
  require not parts.is_empty()
  spec wanted = addition.grams * house_per_gram(hop, addition.stage)

  // No dose is guessed. It's unknown just when a lab figure that it needs is missing.
  claim (result is none) == parts.any(part => not is_tested_for(part.lot, addition.stage))

  // The doses bring what the house hop did, and are over by less than a gram of each lot.
  claim if result is some(doses) {
    0 <= brought(doses, addition.stage) - wanted < gram_of_each(parts, addition.stage)
  }

  // A blend is split by its shares.
  claim if result is some(doses) { matching.is_one_of_each(addition, parts, doses) }
  claim if result is some(doses) { matching.is_in_ratio(parts, doses) }

  target = addition.grams * house_potency(hop, addition.stage)
  blended = try blend_potency(parts, addition.stage)
  var doses = List<Dose>()
  for at, part in parts {
    // So far, the doses bring their parts' share of the target, plus what rounding up has added.
    invariant 0
      <= brought(doses, addition.stage) * blended
        - target * mixed_potency(parts[..at], addition.stage)
      <= (blended - 1) * gram_of_each(parts[..at], addition.stage)
    invariant doses.size == at and every i in 0..at {
      0 <= doses[i].grams * blended - target * parts[i].share < blended
    }

    grams = (target * part.share).ceil_div(blended)
    proof scaled_rounding(grams, blended, target * part.share, per_gram(part.lot, addition.stage))
    doses.push(Dose { lot: part.lot, addition, grams })
  }

  doses
}

proof fn scaled_rounding(quotient: Int, divisor: Int, dividend: Int, scale: Int) {
  require 0 <= quotient * divisor - dividend < divisor and scale >= 0
  claim 0 <= quotient * scale * divisor - dividend * scale <= (divisor - 1) * scale
}

// All the hops that go into one batch.
pub data Bill { doses: List<Dose> }

pub fn Bill.grams_of(self, lot: Lot) -> Int {
  claim result == stock.drawn(self, lot)

  @doses.sum(dose => if dose.lot.id == lot.id { dose.grams } else { 0 })
}

pub spec fn Bill.has_one_lot_per_id(self) -> Bool {
  every dose in @doses {
    every other in @doses { dose.lot.id != other.lot.id or dose.lot == other.lot }
  }
}

// Each lot that the bill draws on, once.
pub fn Bill.lots(self) -> List<Lot> {
  claim every lot in result { @doses.any(dose => dose.lot == lot) }
  claim if @has_one_lot_per_id() {
    every dose in @doses { result.has(dose.lot) }
  }

  Map.of(@doses, dose => (dose.lot.id, dose.lot)).values()
}

pub fn house_bill(recipe: Recipe) -> Bill {
  lot = recipe.hop.lot()
  Bill { doses: recipe.additions.map(addition => Dose { lot, addition, grams: addition.grams }) }
}

// The whole recipe with the parts in place of the house hop, if every dose is known.
pub fn matched_bill(recipe: Recipe, parts: [Part]) -> Bill? {
  require not parts.is_empty()
  claim (result is not none) == can_be_dosed(recipe, parts)
  claim if result is some(bill) { matching.is_matched(recipe, parts, bill.doses) }
  claim if result is some(bill) and names_each_once(parts) { bill.has_one_lot_per_id() }

  var doses = List<Dose>()
  for at, addition in recipe.additions {
    invariant if names_each_once(parts) { is_split_by_shares(recipe.additions[..at], parts, doses) }
    invariant is_on_target(recipe.hop, recipe.additions[..at], parts, doses)

    matched = try match_addition(recipe.hop, addition, parts)
    proof matching.one_addition_is_split(addition, parts, matched)
    doses.append(matched)
  }

  Bill { doses }
}

// The kettle's doses by themselves, which need no oil figure.
pub fn kettle_bill(recipe: Recipe, parts: [Part]) -> Bill? {
  require not parts.is_empty()
  claim (result is none)
    == (recipe.additions.any(it => it.stage != :dry_hop) and parts.any(it => it.lot.alpha is none))

  additions = recipe.additions.filter(it => it.stage.is_kettle)
  matched_bill(Recipe { ..recipe, additions }, parts)
}

// The dry hops by themselves, which need no alpha acid figure.
pub fn dry_hop_bill(recipe: Recipe, parts: [Part]) -> Bill? {
  require not parts.is_empty()
  claim (result is none)
    == (recipe.additions.any(it => it.stage == :dry_hop) and parts.any(it => it.lot.oil is none))

  additions = recipe.additions.filter(it => not it.stage.is_kettle)
  matched_bill(Recipe { ..recipe, additions }, parts)
}
