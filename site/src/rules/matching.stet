// What it means for doses to match the house beer, for the claims to judge them by. Nothing here
// calls the dosing code or reads `is_kettle`, so a slip there can't change these too.
import ./dosing { Dose, Part }
import ./hops { Lot }
import ./recipe { Addition, HouseHop, Recipe, Stage, house_id }

// The kettle is matched by alpha acid, and a dry hop by oil.
pub spec fn is_tested_for(lot: Lot, stage: Stage) -> Bool {
  match stage {
    :boil | :whirlpool => lot.alpha is not none
    :dry_hop => lot.oil is not none
  }
}

pub spec fn can_be_dosed(recipe: Recipe, parts: [Part]) -> Bool {
  every addition in recipe.additions {
    every part in parts { is_tested_for(part.lot, addition.stage) }
  }
}

// What a gram of a lot brings at a stage, in hundredths of its lab figure.
pub spec fn per_gram(lot: Lot, stage: Stage) -> Int {
  match stage {
    :boil | :whirlpool => lot.alpha?.units else 0
    :dry_hop => lot.oil?.units else 0
  }
}

pub spec fn house_per_gram(hop: HouseHop, stage: Stage) -> Int {
  match stage {
    :boil | :whirlpool => hop.alpha.units
    :dry_hop => hop.oil.units
  }
}

pub spec fn gram_of_each(parts: [Part], stage: Stage) -> Int {
  parts.sum(part => per_gram(part.lot, stage))
}

pub spec fn brought(doses: [Dose], stage: Stage) -> Int {
  doses.sum(dose => dose.grams * per_gram(dose.lot, stage))
}

// A batch is judged at each stage and time by itself, since alpha acid that's moved from one time
// to another would change the bitterness. Only the stage and minutes of `time` are read.
pub spec fn is_at(addition: Addition, time: Addition) -> Bool {
  addition.stage == time.stage and addition.minutes == time.minutes
}

pub spec fn wanted_at(hop: HouseHop, additions: [Addition], time: Addition) -> Int {
  additions.sum(it => if is_at(it, time) { it.grams * house_per_gram(hop, time.stage) } else { 0 })
}

pub spec fn brought_at(doses: [Dose], time: Addition) -> Int {
  doses.sum(it => if is_at(it.addition, time) {
    it.grams * per_gram(it.lot, time.stage)
  } else {
    0
  })
}

// The most that rounding may add, if it adds up to `most` to one addition.
pub spec fn leeway_at(additions: [Addition], time: Addition, most: Int) -> Int {
  additions.sum(it => if is_at(it, time) { most } else { 0 })
}

// At every stage and time, the doses bring what the house hop did. They're over by less than a gram
// of each part for each addition, so they bring nothing at a time that the recipe doesn't have.
pub spec fn is_on_target(
  hop: HouseHop,
  additions: [Addition],
  parts: [Part],
  doses: [Dose],
) -> Bool {
  every time: Addition {
    0
      <= brought_at(doses, time) - wanted_at(hop, additions, time)
      <= leeway_at(additions, time, gram_of_each(parts, time.stage) - 1)
  }
}

pub spec fn weighed_at(doses: [Dose], time: Addition, lot: Lot) -> Int {
  doses.sum(it => if is_at(it.addition, time) and it.lot == lot { it.grams } else { 0 })
}

// At every stage and time, the parts are in the ratio of their shares. Against any other lot, none
// is over its share by a whole gram for each addition.
pub spec fn is_split_by_shares(additions: [Addition], parts: [Part], doses: [Dose]) -> Bool {
  every time: Addition {
    every part in parts {
      every other in parts {
        weighed_at(doses, time, part.lot) * other.share
            - weighed_at(doses, time, other.lot) * part.share
          <= leeway_at(additions, time, other.share - 1)
      }
    }
  }
}

pub fn names_each_once(parts: [Part]) -> Bool {
  every later in 0..parts.size {
    every earlier in 0..later { parts[earlier].lot.id != parts[later].lot.id }
  }
}

// Ids tell these lots apart, from each other and from the house hop.
pub spec fn are_replacements(parts: [Part]) -> Bool {
  names_each_once(parts) and every part in parts { part.lot.id != house_id }
}

pub spec fn draws_only_on(parts: [Part], doses: [Dose]) -> Bool {
  every dose in doses {
    any part in parts { dose.lot == part.lot }
  }
}

// A whole batch in which the parts have taken the house hop's place.
pub spec fn is_matched(recipe: Recipe, parts: [Part], doses: [Dose]) -> Bool {
  is_on_target(recipe.hop, recipe.additions, parts, doses)
    and draws_only_on(parts, doses)
    and if names_each_once(parts) { is_split_by_shares(recipe.additions, parts, doses) }
}

// One addition's doses, with one for each part in turn.
pub spec fn is_one_of_each(addition: Addition, parts: [Part], doses: [Dose]) -> Bool {
  doses.size == parts.size
    and every at, dose in doses { dose.lot == parts[at].lot and dose.addition == addition }
}

// Against any other lot, none is over its share by a whole gram.
pub spec fn is_in_ratio(parts: [Part], doses: [Dose]) -> Bool {
  doses.size == parts.size and every i, part in parts {
    every j, other in parts {
      (doses[i].grams - 1) * other.share < doses[j].grams * part.share
    }
  }
}

pub proof fn one_addition_is_split(addition: Addition, parts: [Part], doses: [Dose]) {
  require is_one_of_each(addition, parts, doses) and is_in_ratio(parts, doses)
  claim if names_each_once(parts) { is_split_by_shares([addition], parts, doses) }

  if not names_each_once(parts) { return }

  // Each lot has just the one dose.
  prove every time: Addition {
    every at, part in parts {
      weighed_at(doses, time, part.lot) == if is_at(addition, time) { doses[at].grams } else { 0 }
    }
  }
}

pub proof fn splits_add_up(
  additions: [Addition],
  at: Int,
  parts: [Part],
  earlier: [Dose],
  added: [Dose],
) {
  require 0 <= at < additions.size
  claim if is_split_by_shares(additions[..at], parts, earlier)
      and is_split_by_shares([additions[at]], parts, added) {
    is_split_by_shares(additions[..at + 1], parts, earlier + added)
  }
}
