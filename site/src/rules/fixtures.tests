// A brewery whose numbers are round enough to check by hand.
import ./dosing { Bill, Part, matched_bill }
import ./appraisal { Appraisal, Candidate }
import ./hops { Lot }
import ./scale { Scale }
import ./ranking { Weights }
import ./recipe { Addition, HouseHop, Recipe }
import ./schedule { Lineup }
import ./stretch { Pace }

pub const pale = Recipe {
  name: "Test Pale",
  liters: 1000,
  gravity: 1.050,
  other_costs: 800,
  batches_needed: 10,
  hop: HouseHop {
    name: "Old",
    alpha: 10,
    oil: 2,
    stock: 14,
    price: 20,
    ratings: [4, 2, 2, 1, 1, 3],
  },
  additions: [
    Addition { stage: :boil, minutes: 60, grams: 1000 },
    Addition { stage: :whirlpool, minutes: 20, grams: 2000 },
    Addition { stage: :dry_hop, grams: 4000 },
  ],
}

// Twice as strong as the house hop, and fruitier.
pub const bold = Lot {
  id: 1,
  name: "Bold",
  alpha: 20,
  oil: 4,
  stock: 20,
  price: 30,
  ratings: [4, 5, 2, 1, 1, 1],
}

// Half as strong as the house hop, with the same aroma.
pub const mild = Lot {
  id: 2,
  name: "Mild",
  alpha: 5,
  oil: 1,
  stock: 140,
  price: 15,
  ratings: [4, 2, 2, 1, 1, 3],
}

pub const even_weights = Weights { values: [10, 10, 10, 10] }

pub fn alone(lot: Lot) -> List<Part> { [Part { lot, share: 100 }] }

pub fn mixed(first: Lot, second: Lot) -> List<Part> {
  [Part { lot: first, share: 20 }, Part { lot: second, share: 80 }]
}

pub fn bill_for(parts: [Part]) -> Bill {
  matched_bill(pale, parts) else panic("a lab figure is missing")
}

pub fn appraised(parts: [Part]) -> Appraisal {
  Appraisal(pale, Scale.of(pale) else panic("it has hops"), Candidate { id: 1, name: "Any", parts })
}

pub fn field_of(lots: [Lot]) -> List<Appraisal> { lots.map(lot => appraised(alone(lot))) }

// Each lot is a replacement by itself, and the stretch is over 4 batches.
pub fn lineup_of(lots: [Lot], pace: Pace = :taper, bittering: Lot? = none) -> Lineup {
  Lineup { replacements: lots.map(lot => Candidate.of(lot)), pace, span: 4, bittering }
}
