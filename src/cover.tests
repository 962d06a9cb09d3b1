// Each run is its count and the scores of its first registers. The other registers score 0.
fn choose_for(mission: [(Int, List<Int>)], percent: Percent) -> List<Int> {
  var scores = List.filled(16, 0)
  for (count, own) in mission {
    for register, score in own { scores[register] += count * score }
  }

  choose(scoring.of_first(scores), mission.map(((_, own)) => scoring.of_first(own)), percent)
}

test "exactly the share is enough, and nothing is rounded up" {
  expect choose_for([(1, [0, 5, 5, 5, 5, 5])], 40) == [1, 2]
  expect choose_for([(1, [0, 5, 5, 5, 5, 5])], 41) == [1, 2, 3]
  expect choose_for([(1, [0, 8, 8, 32])], 66) == [3]
  expect choose_for([(1, [0, 8, 8, 32])], 67) == [3, 1]
  expect choose_for([(1, [1, 51_200_000_000])], 100) == [1, 0]
}

test "it may take no shields, or all sixteen" {
  expect choose_for([(1, [])], 100).is_empty()
  expect choose_for([(9, []), (1, [0, 3])], 100) == [1]
  expect choose_for([(1, List.filled(16, 7))], 94) == List.filled_by(16, register => register)
}

test "a rare run is covered, and no register with a higher score is left out for it" {
  expect choose_for([(1_000_000_000, [0, 96, 32]), (1, [0, 0, 0, 32])], 75) == [1, 2, 3]
}

test "a tie goes to a higher register only if that saves a shield" {
  expect choose_for([(1, [0, 96, 32]), (1, [0, 0, 0, 32])], 75) == [1, 3]

  // r1 with r4, and r2 with r3, are the only pairs that reach all four runs.
  runs: List<List<Int>> = [[0, 1, 1], [0, 1, 0, 1], [0, 0, 1, 0, 1], [0, 0, 0, 1, 1]]
  expect choose_for(runs.map(run => (1, copy run)), 50) == [1, 4]
}

// Small numbers make ties likely.
type Small = Int where 0 <= it <= 2
type DrawnMission = List<(Bool, [Small; 6])> where 1 <= it.size <= 4
type FirstRegister = Int where 0 <= it <= 10

test "the choice is the best of all the sets that keep the rules" (
  drawn: DrawnMission,
  first: FirstRegister,
  percent: Percent,
) {
  mission = drawn.map(((is_twice, own)) => {
    (if is_twice { 2 } else { 1 }, List.filled(first, 0) + own.map(score => Int(score)))
  })

  used = List.filled_by(6, at => first + at)
  scores = List.filled_by(first + 6, register => mission.sum(run => run.0 * run.1[register]))
  var sets: List<List<Int>> = [[]]
  for register in used { sets += sets.map(set => set + [register]) }
  sets.retain(
    set => used.all(other => set.has(other) or set.all(at => scores[at] >= scores[other]))
  )
  for (_, own) in mission {
    sets.retain(set => own.sum() == 0 or 100 * set.sum(at => own[at]) / own.sum() >= percent)
  }

  best = sets.sorted().sorted_by(set => set.size)[0]
  expect choose_for(mission, percent) == best.sorted_by(register => -scores[register])
}
