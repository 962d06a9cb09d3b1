// Returns these scores for the first registers, and 0 for the others.
pub fn of_first(scores: [Int]) -> Scores {
  var by_register = [0; register_count]
  for register, score in scores { by_register[register] = score }
  Scores { by_register }
}

test "some registers cover their own part of the total" {
  scores = of_first([5, 0, 9, 7])
  expect scores.total() == 21
  expect scores.covered_by([3, 0]) == 12
  expect scores.covered_by([]) == 0
}
