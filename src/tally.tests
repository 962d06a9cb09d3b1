import ./injection { Flip }

fn trials_of(results: [(Bool, Outcome)]) -> List<Trial> {
  results.map(((is_vulnerable, outcome)) => {
    Trial { flip: Flip { cycle: 0, register: 0, bit: 0, is_vulnerable }, outcome }
  })
}

type Results = List<(Bool, Outcome)>

test "later trials are added to the earlier ones" (first: Results, second: Results) {
  var tally = Tally(trials_of(first))
  tally.add(trials_of(second))
  expect tally.total() == first.size + second.size
  kind = (each(false, true), each(Outcome.all))
  expect tally.count(kind.0, kind.1) == (first + second).count(result => result == kind)
}
