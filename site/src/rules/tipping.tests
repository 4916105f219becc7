import ./fixtures { bold, even_weights, field_of, mild }

fn bold_wins_at(criterion: Criterion, weights: Weights) -> Weight? {
  tipping_weight(sweep(field_of([bold, mild]), weights, criterion), weights.get(criterion), 0)
}

test "the runner-up wins by more weight on its strengths, or less on the leader's" {
  // Mild leads by 10 × (269.4 − 221.3), which is 481. Each step is worth 55.6, 33.4, 24.1 and 50
  // of that lead.
  expect Criterion.all.map(criterion => bold_wins_at(criterion, even_weights)) == [1, 25, 30, 0]
}

test "there's no such weight if the lead is too large" {
  expect bold_wins_at(:cost, even_weights.changed(:aroma, 100)) is none
}

test "a challenger that only wins in the middle is found from either side" {
  winners = List.filled_by(101, weight => some(Size(weight / 40)))
  expect tipping_weight(winners, 10, 1) == 40
  expect tipping_weight(winners, 95, 1) == 79
}

test "a sweep is cut into runs, with a tie as a run of its own" {
  expect reigns([0, 0, none, 1, 1]) == [
    Reign { first: 0, last: 1, winner: 0 },
    Reign { first: 2, last: 2, winner: none },
    Reign { first: 3, last: 4, winner: 1 },
  ]
}
