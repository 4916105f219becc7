fn shares(mix: [Ingredient]) -> List<Int> { mix.map(it => Int(it.share)) }

test "even shares add up to 100" {
  expect shares(evenly([1, 2, 3])) == [33, 33, 34]
  expect shares(evenly([1, 2, 3, 4][..each(1..5)])).sum() == 100
  expect evenly([]).is_empty()
}

test "a mix can be set from the top down, and no lot is squeezed out" {
  var mix = evenly([1, 2, 3])
  set_share(edit mix, 0, 20)
  set_share(edit mix, 1, 70)
  expect shares(mix) == [20, 70, 10]
  set_share(edit mix, 2, 100)
  expect shares(mix) == [1, 1, 98]
}

test "the search tries every mix once" {
  found = mixes([1, 2, 3]).map(mix => shares(mix))

  // There are 19 × 18 / 2 ways to make two cuts in 20 steps.
  expect found.size == 171 and Set.of(found).size == 171
  expect found.all(mix => mix.sum() == 100)
}
