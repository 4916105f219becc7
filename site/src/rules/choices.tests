fn after(ids: [Int], choice: Choice) -> List<Int> {
  var chosen = Choices { replacement_ids: ids, pace: :taper, span: 5 }
  chosen.apply(choice)
  chosen.replacement_ids
}

test "a replacement is changed, or swapped with one that's already in the plan" {
  expect after([1, 2, 3], :replacement(1, 4)) == [1, 4, 3]
  expect after([1, 2, 3], :replacement(0, 3)) == [3, 2, 1]
}

test "up to two fallbacks are added at the end, and none twice" {
  expect after([1], :replacement(each(1, 2), 2)) == [1, 2]
  expect after([1, 2], :replacement(2, 3)) == [1, 2, 3]
  expect after([1, 2], :replacement(2, 1)) == [1, 2]
  expect after([1, 2, 3], :replacement(3, 4)) == [1, 2, 3]
}

test "a fallback can be dropped, but not the first replacement" {
  expect after([1, 2, 3], :no_fallback(1)) == [1, 3]
  expect after([1, 2], :no_fallback(each(0, 2))) == [1, 2]
}
