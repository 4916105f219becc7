// A lot of hops, and what's known about it. A figure that's missing is none, and never a zero.

pub type Tenths = Decimal(1)
pub type Hundredths = Decimal(2)
pub type Thousandths = Decimal(3)

pub type Name = Text where not it.is_blank(), "Give it a name."

// These ranges are wider than any real hop's. They catch a slipped decimal point, and a zero that
// was meant as "not tested".
pub type Alpha = Hundredths where 0.5 <= it <= 40, "Alpha acid is from 0.5 to 40%."
pub type Oil = Hundredths where 0.1 <= it <= 10, "Oil is from 0.1 to 10 mL per 100 g."
pub type Stock = Hundredths where 0 <= it <= 1_000_000, "Stock is from 0 to 1,000,000 kg."
pub type Price = Hundredths where 0 <= it <= 100_000, "A price is from 0 to 100,000 per kg."
pub type Rating = Tenths where 0 <= it <= 5, "A rating is from 0 to 5."

pub type BagSize = Hundredths where 0.01 <= it <= 1000, "A bag size is from 0.01 to 1,000 kg."

pub table Note | label: Str {
  citrus       | "Citrus"
  tropical     | "Tropical"
  stone_fruit  | "Stone fruit"
  floral       | "Floral"
  herbal       | "Herbal"
  pine         | "Pine"
}

// The figures that come with an offer.
pub table Fact | label: Str {
  alpha        | "Alpha acid"
  oil          | "Oil, mL/100 g"
  stock        | "Stock"
  price        | "Price per kg"
}

// `ratings` has the brewer's own rating for each Note, in that order. A lot with no `bag_size` is
// sold by weight.
pub data Lot {
  key id: Int,
  name: Name,
  alpha: Alpha? = none,
  oil: Oil? = none,
  stock: Stock? = none,
  price: Price? = none,
  ratings: [Rating?; 6] = [none; 6],
  bag_size: BagSize? = none,
}

pub fn Lot.rating(self, note: Note) -> Rating? { @ratings[Int(note)] }

pub fn Lot.has_lab_figures(self) -> Bool { @alpha is not none and @oil is not none }

// Makes the changes that turned `before` into `after`, and leaves the rest as it is.
pub fn Lot.apply_changes(edit self, before: Lot, after: Lot) {
  if after.name != before.name { @name = after.name }
  if after.alpha != before.alpha { @alpha = after.alpha }
  if after.oil != before.oil { @oil = after.oil }
  if after.stock != before.stock { @stock = after.stock }
  if after.price != before.price { @price = after.price }
  if after.bag_size != before.bag_size { @bag_size = after.bag_size }
  for at, rating in after.ratings {
    if rating != before.ratings[at] { @ratings[at] = rating }
  }
}

pub fn have_own_ids(lots: [Lot]) -> Bool {
  every later in 0..lots.size {
    every earlier in 0..later { lots[earlier].id != lots[later].id }
  }
}

pub fn in_grams(stock: Stock) -> Int { stock.units * 10 }

// A stock that's unknown can't be drawn on.
pub fn Lot.grams_available(self) -> Int { in_grams(@stock else 0) }
