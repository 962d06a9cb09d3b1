import ./assembler
import ./examples

type Runs = List<(Int, RunCount)> where it.size <= 4

test "the totals match a count of each bit in each cycle, times each run's count" (runs: Runs) {
  var totals = Totals.new(), length = 0, vulnerable = [[0; 32]; 16]
  for (seed, count) in runs {
    example = examples.generated(seed)
    var scores = List.filled(16, 0)
    for masks in example.history() {
      length += count
      for register, mask in masks {
        for bit in 0..32 {
          if (mask >> bit) & 1 == 0 { continue }
          vulnerable[register][bit] += count
          scores[register] += 1
        }
      }
    }

    expect totals.add(example.program, example.run, count).by_register == scores
  }

  expect totals.length == length
  for register, times in vulnerable {
    expect totals.exposures[register].bits
      == times.map(time => BitTime { vulnerable: time, harmless: length - time })
  }
}

test "a mission may take 1,000,000,000,000,000 cycles, and not one more" {
  source = "mov r1, 499999\nagain: sub r1, r1, 1\nbne r1, 0, again\nout r1"
  long = assembler.assemble(source).program
  run = recording.record(long, max_cycles: 1_000_000)
  (empty, short) = (examples.of(""), examples.of("halt"))

  var totals = Totals.new()
  _ = totals.add(long, run, 999_999_999)
  expect totals.add(long, run, 2) fails TooLong {}
  _ = totals.add(short.program, short.run, 1_000_000)
  _ = totals.add(empty.program, empty.run, 1_000_000_000)
  expect totals.add(short.program, short.run, 1) fails TooLong {}
  expect totals.length == 1_000_000_000_000_000
}
