import ./samples

// Flips one bit of r1, which the analysis is said to have marked harmless.
fn trial_of(source: Str, cycle: Int, bit: Int) -> Trial {
  example = samples.of(source)
  try_all(example.program, example.run, [Flip { cycle, register: 1, bit, is_vulnerable: false }])[0]
}

test "a flip lands just before its cycle" {
  source = "mov r1, 5\nout r1\nout 0"
  expect [0, 1, 2].map(cycle => trial_of(source, cycle, 0).outcome)
    == [:unchanged, :wrong_output, :unchanged]
}

test "each kind of harm is noticed, and refutes a verdict of harmless" {
  (source, outcome) = each(
    ("out r1", Outcome.wrong_output),
    ("bne r1, 0, end\nout 1\nend:", Outcome.wrong_output),
    ("beq r1, 0, end\nout 1\nend:", Outcome.wrong_output),
    (".word 0\nload r2, [r1]", Outcome.crashed),
    ("spin: bne r1, 0, spin", Outcome.overran),
  )
  trial = trial_of(source, 0, 31)
  expect trial.outcome == outcome and trial.refutes_analysis()
}

test "a flip that changes the path but not the output does no harm" {
  trial = trial_of("beq r1, 0, end\nmov r2, 1\nend: out 7", 0, 0)
  expect trial.outcome == :unchanged and not trial.refutes_analysis()
}

test "there's nothing to sample in a program with no cycles or no registers" {
  example = samples.of(each("", "out 1"))
  expect sample(example.program, example.run, 10, 1).is_empty()
}

test "samples carry the analysis's verdicts, and end as a plain rerun does" (seed: Int) {
  example = samples.generated(seed)
  history = example.history()
  trials = try_all(example.program, example.run, sample(example.program, example.run, 10, seed))
  expect trials.count(trial => not trial.flip.is_vulnerable) == 10
  for trial in trials {
    var flipped: Masks = [0; register_count]
    Flip { cycle, register, bit, is_vulnerable } = trial.flip
    flipped[register] = 1 << bit
    expect is_vulnerable == (history[cycle][register] & flipped[register] != 0)
    outputs = example.outputs_with_flips(cycle, flipped, deadline(example.run))
    expect (trial.outcome == :unchanged) == (outputs == example.run.outputs)
    expect not trial.refutes_analysis()
  }
}
