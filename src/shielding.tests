test "the highest scores are chosen, and ties go to the lower number" {
  expect choose(scoring.of_first([5, 9, 0, 9, 7]), 3) == [1, 3, 4]
  expect choose(scoring.of_first([4, 4, 4]), 2) == [0, 1]
}

test "a register that was never vulnerable isn't chosen" {
  expect choose(scoring.of_first([0, 2, 0]), 3) == [1]
  expect choose(scoring.of_first([]), 3).is_empty()
  expect choose(scoring.of_first([1, 2]), 0).is_empty()
}
