// What it means for doses to match the house beer, for the claims to judge them by. Nothing here
// calls the dosing code or reads `is_kettle`, so a slip there can't change these too.
import ./dosing { Dose, Part }
import ./hops { Lot }
import ./recipe { HouseHop, Stage }

// The kettle is matched by alpha acid, and a dry hop by oil.
pub spec fn is_tested_for(lot: Lot, stage: Stage) -> Bool {
  match stage {
    :boil | :whirlpool => lot.alpha is not none
    :dry_hop => lot.oil is not none
  }
}

// What a gram of a lot brings at a stage, in hundredths of its lab figure.
pub spec fn per_gram(lot: Lot, stage: Stage) -> Int {
  match stage {
    :boil | :whirlpool => lot.alpha?.units else 0
    :dry_hop => lot.oil?.units else 0
  }
}

pub spec fn house_per_gram(hop: HouseHop, stage: Stage) -> Int {
  match stage {
    :boil | :whirlpool => hop.alpha.units
    :dry_hop => hop.oil.units
  }
}

pub spec fn gram_of_each(parts: [Part], stage: Stage) -> Int {
  parts.sum(part => per_gram(part.lot, stage))
}

pub spec fn brought(doses: [Dose], stage: Stage) -> Int {
  doses.sum(dose => dose.grams * per_gram(dose.lot, stage))
}
