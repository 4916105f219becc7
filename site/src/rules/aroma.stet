// What a batch smells of. It follows the doses, so a lot that brings more oil than the house hop
// did is louder as well as different.
import ./dosing { Bill, Dose, house_bill }
import ./estimates
import ./hops { Hundredths, Lot, Note, Thousandths }
import ./recipe { Recipe }

// The level of each Note in the beer, in that order. The house beer's are its hop's ratings.
pub data Profile { levels: [Hundredths; 6] }

pub fn Profile.level(self, note: Note) -> Hundredths { @levels[Int(note)] }

pub fn Profile.gap(self, other: Profile, note: Note) -> Hundredths {
  (@level(note) - other.level(note)).abs()
}

pub fn Profile.difference(self, other: Profile) -> Hundredths {
  Note.all.sum(note => @gap(other, note))
}

pub fn house_profile(recipe: Recipe) -> Profile {
  var levels = [Hundredths(0); 6]
  for at, rating in recipe.hop.ratings { levels[at] = Hundredths.units(rating.units * 10) }
  Profile { levels }
}

pub type Milliliters = Decimal(6)

// The oil in some doses that lasts into the beer.
pub fn lasting_oil(doses: [Dose]) -> Milliliters? {
  claim (result is none) == doses.any(dose => dose.lot.oil is none)

  var total = 0
  for dose in doses {
    percent = estimates.carry_over(dose.addition.stage, dose.addition.minutes)
    total += dose.grams * (try dose.lot.oil).units * percent
  }

  Milliliters.units(total)
}

// The lasting oil that one lot brings, as a multiple of the house beer's.
pub fn strength(recipe: Recipe, bill: Bill, lot: Lot) -> Thousandths? {
  oil = try lasting_oil(bill.doses.filter(dose => dose.lot.id == lot.id))
  house_oil = try lasting_oil(house_bill(recipe).doses)
  Thousandths.from_ratio(oil.units, house_oil.units, :half_up)
}

// Each level is the lots' ratings times their strengths. It's none if an oil figure or a rating
// is missing, or if the recipe has no hops to compare with.
pub fn profile(recipe: Recipe, bill: Bill) -> Profile? {
  claim if result is not none and bill.has_one_lot_per_id() {
    every dose in bill.doses { not dose.lot.ratings.has(none) }
  }

  var sums = [0; 6]
  for lot in bill.lots() {
    loudness = try strength(recipe, bill, lot)
    for at, rating in lot.ratings { sums[at] += loudness.units * (try rating).units }
  }

  var levels = [Hundredths(0); 6]
  for at, sum in sums { levels[at] = Hundredths.units(sum).div(100, :half_up) }
  Profile { levels }
}
