import ./examples

fn exposures_of(source: Str) -> List<Exposure> {
  example = examples.of(source)
  measure(example.program, example.run)
}

test "a score counts bits times cycles" {
  exposures = exposures_of("mov r1, 0xab\nout 0\nand r2, r1, 0x0f\nout r2")
  expect exposures.map(exposure => exposure.score())[..4] == [0, 4 * 2, 32, 0]
  expect exposures[1].bits[3] == BitTime { vulnerable: 2, harmless: 2 }
  expect exposures[1].bits[4] == BitTime { vulnerable: 0, harmless: 4 }
}

test "a register can be vulnerable for the whole run" {
  expect exposures_of("out 0\nout r15")[15].bits[31] == BitTime { vulnerable: 2, harmless: 0 }
}

test "an empty program has no time of either kind" {
  expect exposures_of("")[0].bits[0] == BitTime { vulnerable: 0, harmless: 0 }
}

test "the totals match a count of each bit in each cycle" (seed: Int) {
  example = examples.generated(seed)
  history = example.history()
  for register, exposure in measure(example.program, example.run) {
    for bit, time in exposure.bits {
      vulnerable = history.count(masks => (masks[register] >> bit) & 1 == 1)
      expect time == BitTime { vulnerable, harmless: history.size - vulnerable }
    }
  }
}
