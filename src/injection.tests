import ./examples

// Flips one bit of r1, which the analysis is said to have marked harmless.
fn trial_of(source: Str, cycle: Int, bit: Int) -> Trial {
  example = examples.of(source)
  try_all(example.program, example.run, [Flip { cycle, register: 1, bit, is_vulnerable: false }])[0]
}

test "a flip lands just before its cycle" {
  source = "mov r1, 5\nout r1\nout 0"
  expect [0, 1, 2].map(cycle => trial_of(source, cycle, 0).outcome)
    == [:unchanged, :wrong_output, :unchanged]
}

test "each kind of harm is noticed, and refutes a verdict of harmless" {
  (source, outcome) = each(
    ("out r1", Outcome.wrong_output),
    ("bne r1, 0, end\nout 1\nend:", Outcome.wrong_output),
    ("beq r1, 0, end\nout 1\nend:", Outcome.wrong_output),
    (".word 0\nload r2, [r1]", Outcome.crashed),
    ("spin: bne r1, 0, spin", Outcome.overran),
  )
  trial = trial_of(source, 0, 31)
  expect trial.outcome == outcome and trial.refutes_analysis()
}

test "a flip that changes the path but not the output does no harm" {
  trial = trial_of("beq r1, 0, end\nmov r2, 1\nend: out 7", 0, 0)
  expect trial.outcome == :unchanged and not trial.refutes_analysis()
}

test "a rerun may take twice the run's length plus 1,000 cycles, and no more" {
  length = each(1, 2, 300)
  (rerun_length, outcome) =
    each((2 * length + 1000, Outcome.unchanged), (2 * length + 1001, Outcome.overran))
  detour = "mov r2, 0\n".repeat(rerun_length - length)
  source = "out 0\n".repeat(length - 1) + "beq r1, 0, end\n{detour}end:"

  // The limit counts from the start of the run, and not from the flip.
  expect trial_of(source, each(0, length - 1), 0).outcome == outcome
}

test "a rerun is counted under the first thing that goes wrong" {
  (crash, spin) = (".word 0\nload r2, [r1]", "spin: bne r1, 0, spin")
  (source, outcome) = each(
    ("out r1\n{crash}", Outcome.wrong_output),
    ("out r1\n{spin}", Outcome.wrong_output),
    ("{crash}\nout r1", Outcome.crashed),
    ("{spin}\nout r1", Outcome.overran),
  )
  expect trial_of(source, 0, 31).outcome == outcome
}

test "each flip gets a rerun of its own, however many there are" {
  example = examples.of("out 7\nout 8\nand r1, r1, 0x49\nout r1")
  flips = List.filled_by(each(0, 1, 7, 8, 9, 30), bit => {
    Flip { cycle: bit / 10, register: 1, bit, is_vulnerable: true }
  })

  expect try_all(example.program, example.run, flips) == flips.map(flip => {
    Trial { flip, outcome: if flip.bit is 0 | 3 | 6 { :wrong_output } else { :unchanged } }
  })
}

test "samples reach every bit of the named registers at every moment, and no others" {
  example = examples.of("mov r3, r15\nout r3")
  flips = sample(example.program, example.run, 1500, 1)
  expect flips.all(flip => flip.register is 3 | 15)
  expect Set.of(flips).size == 2 * 2 * 32
}

test "there's nothing to sample in a program with no cycles or no registers" {
  example = examples.of(each("", "out 1"))
  expect sample(example.program, example.run, 10, 1).is_empty()
}

// Each of the `count` moments has to give one flip of each kind that a named register has then.
fn expect_both_kinds(example: examples.Example, flips: [Flip], count: Int) {
  var named = Set<Int>(), moments = 0
  for instruction in example.program.code {
    instruction.each_register(register => { named.add(register) })
  }

  for cycle, masks in example.history() {
    harmless = flips.count(flip => flip.cycle == cycle and not flip.is_vulnerable)
    vulnerable = flips.count(flip => flip.cycle == cycle and flip.is_vulnerable)
    draws = max(harmless, vulnerable)
    expect harmless
      == if named.any(register => masks[register] != alu.all_bits) { draws } else { 0 }
    expect vulnerable == if named.any(register => masks[register] != 0) { draws } else { 0 }
    moments += draws
  }

  expect moments == count
}

test "a moment at which every named register is wholly vulnerable gives no harmless flip" {
  seed = -167817894494493216
  example = examples.generated(seed)
  flips = sample(example.program, example.run, 10, seed)
  expect_both_kinds(example, flips, 10)
  expect flips.count(flip => not flip.is_vulnerable) == 8
}

test "samples carry the analysis's verdicts, and end as a plain rerun does" (seed: Int) {
  example = examples.generated(seed)
  history = example.history()
  trials = try_all(example.program, example.run, sample(example.program, example.run, 10, seed))
  expect_both_kinds(example, trials.map(trial => trial.flip), 10)
  for trial in trials {
    var flipped: Masks = [0; register_count]
    Flip { cycle, register, bit, is_vulnerable } = trial.flip
    flipped[register] = 1 << bit
    expect is_vulnerable == (history[cycle][register] & flipped[register] != 0)
    outputs = example.outputs_with_flips(cycle, flipped, 2 * history.size + 1000)
    expect (trial.outcome == :unchanged) == (outputs == example.run.outputs)
    expect not trial.refutes_analysis()
  }
}
