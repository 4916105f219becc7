// The house beer, which every replacement is measured against.
import ./hops { Alpha, Hundredths, Lot, Name, Oil, Price, Rating, Stock, Thousandths }

pub type Volume = Int where 1 <= it <= 200_000, "A batch is from 1 to 200,000 liters."
pub type Gravity = Thousandths where 1 <= it <= 1.2, "Gravity is from 1.000 to 1.200."
pub type BatchCost = Hundredths where 0 <= it <= 10_000_000, "Costs are from 0 to 10,000,000."
pub type Grams = Int where 0 <= it <= 2_000_000, "An addition is from 0 to 2,000,000 grams."
pub type Minutes = Int where 0 <= it <= 240, "A time is from 0 to 240 minutes."
pub type BatchCount = Int where 1 <= it <= 1000, "The batches to cover are from 1 to 1,000."

pub table Stage | label: Str  | is_kettle: Bool {
  boil          | "Boil"      | true
  whirlpool     | "Whirlpool" | true
  dry_hop       | "Dry hop"   | false
}

pub table Currency | sign: Str {
  dollar           | "$"
  euro             | "€"
  pound            | "£"
}

// A dry hop ignores `minutes`.
pub data Addition { stage: Stage, minutes: Minutes = 0, grams: Grams }

pub fn Addition.label(self) -> Text {
  if @stage.is_kettle { "{@stage.label} {@minutes} min" } else { @stage.label }
}

// The hop that's running short. It sets every target, so none of its figures can be missing.
pub data HouseHop {
  name: Name,
  alpha: Alpha,
  oil: Oil,
  stock: Stock,
  price: Price,
  ratings: [Rating; 6],
}

// The lots on offer are numbered from 1.
pub const house_id = 0

pub fn HouseHop.lot(self) -> Lot {
  claim result.id == house_id and result.stock == @stock
  claim result.alpha == @alpha and result.oil == @oil

  var lot = Lot {
    id: house_id,
    name: @name,
    alpha: @alpha,
    oil: @oil,
    stock: @stock,
    price: @price,
  }

  for at, rating in @ratings { lot.ratings[at] = rating }
  lot
}

// `liters` is what a batch would package if its hops soaked up nothing, and `other_costs` is what
// a batch costs without them. `batches_needed` is how long the shortage is expected to last.
pub data Recipe {
  name: Name,
  liters: Volume,
  gravity: Gravity,
  other_costs: BatchCost,
  currency: Currency = :dollar,
  batches_needed: BatchCount,
  hop: HouseHop,
  additions: List<Addition>,
}

pub fn Recipe.total_grams(self) -> Int { @additions.sum(addition => Int(addition.grams)) }
