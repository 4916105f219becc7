// What a first visit shows. The beer and the hops are invented, and each lot has a lesson.
import ./bench { Bench }
import ./blend { Blend, Ingredient }
import ./hops { Alpha, Lot, Oil, Price, Rating, Stock }
import ./recipe { Addition, HouseHop, Recipe }

const towpath_pale = Recipe {
  name: "Towpath Pale",
  liters: 2000,
  gravity: 1.050,
  other_costs: 1150,
  batches_needed: 12,
  hop: HouseHop {
    name: "Lodestar",
    alpha: 11.5,
    oil: 2,
    stock: 38,
    price: 32,
    ratings: [4.5, 3, 2, 1.5, 1, 2.5],
  },
  additions: [
    Addition { stage: :boil, minutes: 60, grams: 1200 },
    Addition { stage: :boil, minutes: 10, grams: 1500 },
    Addition { stage: :whirlpool, minutes: 20, grams: 4000 },
    Addition { stage: :dry_hop, grams: 8000 },
  ],
}

pub fn example_bench() -> Bench {
  lots: List<Lot> = [
    // These two miss in opposite directions, so they blend well.
    lot(1, "Sunfleck", 13.8, 2.6, 150, 48, [3.5, 4.5, 3, 1, 0.5, 1]),
    lot(2, "Tidewater", 9.2, 1.4, 220, 30, [4, 1.5, 1, 1, 2, 4]),
    // It's the cheapest by the kilo, but not by the liter.
    lot(3, "Parson’s Gold", 5.9, 0.9, 400, 17, [4, 2, 1.5, 2.5, 1.5, 2]),
    // It looks ideal, but its oil hasn't been tested.
    lot(4, "Quillon", 12.4, none, 300, 24, [4.5, 3, 2, 1.5, 1, 2]),
    // It's thrifty in every way, and makes a different beer.
    lot(5, "Ironbark", 16.5, 3.1, 180, 29, [3, 1.5, 1, 0.5, 2, 4.5]),
    // It's the closest match, but there's little of it.
    lot(6, "Foxfire", 12.1, 2.2, 55, 36, [4.5, 3, 2.5, 1.5, 1, 2]),
  ]

  ingredients: List<Ingredient> = [
    Ingredient { lot_id: 1, share: 40 },
    Ingredient { lot_id: 2, share: 60 },
  ]
  Bench(towpath_pale, lots, [Blend { id: 7, ingredients }], next_id: 8)
}

fn lot(
  id: Int,
  name: Str,
  alpha: Alpha,
  oil: Oil?,
  stock: Stock,
  price: Price,
  ratings: [Rating?; 6],
) -> Lot {
  Lot { id, name, alpha, oil, stock, price, ratings }
}
