import ./fixtures { alone, appraised, bold, even_weights, field_of, mild, mixed }
import ./hops { Lot, Note }
import ./recipe

fn ranks(lots: [Lot], weights: Weights) -> List<(Int, Int?)> {
  places(field_of(lots), weights).map(place => (Int(place.at), place.rank))
}

test "points are measured against the house beer, and averaged by weight" {
  entry = appraised(alone(bold))

  // These are 4 / (4 + 5), 66 / (66 + 33), 0.206 / (0.206 + 0.136) and 5 / 10.
  expect Criterion.all.filter_map(criterion => entry.points(criterion)) == [44.4, 66.7, 60.2, 50]
  expect score(entry, Weights { values: [30, 10, 0, 0] }) == 50.0
  expect score(entry, even_weights) == 55.3
}

test "the weights decide the order" {
  expect ranks([bold, mild], even_weights) == [(1, 1), (0, 2)]
  expect ranks([bold, mild], Weights { values: [0, 0, 10, 0] }) == [(0, 1), (1, 2)]
}

test "candidates that tie share a rank, and neither is the winner" {
  expect ranks([mild, bold, mild], even_weights) == [(0, 1), (2, 1), (1, 3)]
  expect winner(field_of([mild, bold, mild]), even_weights) is none
  expect winner([], even_weights) is none
}

test "a lot that's ten grams short of one batch isn't ranked" {
  only_aroma = Weights { values: [10, 0, 0, 0] }
  expect ranks([Lot { ..mild, stock: 14 }, bold], only_aroma) == [(0, 1), (1, 2)]
  expect ranks([Lot { ..mild, stock: 13.99 }, bold], only_aroma) == [(1, 1), (0, none)]
}

test "a lot with a missing lab figure doesn't win even when it's alone" {
  expect winner(field_of([Lot { ..mild, oil: none }]), even_weights) is none
  expect winner(field_of([mild]), even_weights) == 0
}

test "a missing price only matters while cost has a weight" {
  field = field_of([Lot { ..mild, price: none }, bold])
  expect winner(field, even_weights) == 1
  expect winner(field, even_weights.changed(:cost, 0)) == 0
}

type Gap = alpha | oil | stock | price | rating(Note)

fn without(take lot: Lot, gap: Gap) -> Lot {
  match gap {
    :alpha => lot.alpha = none
    :oil => lot.oil = none
    :stock => lot.stock = none
    :price => lot.price = none
    :rating(note) => lot.ratings[Int(note)] = none
  }

  lot
}

fn field_with(lot: Lot) -> List<Appraisal> {
  [alone(lot), mixed(lot, mild), mixed(bold, lot), alone(bold)].map(parts => appraised(parts))
}

test "hiding a figure never makes a winner of anything that has that lot in it" (
  hop: recipe.HouseHop,
  gap: Gap,
  weights: Weights,
) {
  lot = Lot { ..hop.lot(), id: 3 }
  if winner(field_with(without(lot, gap)), weights) is some(at) and at < 3 {
    expect winner(field_with(lot), weights) == at
  }
}
