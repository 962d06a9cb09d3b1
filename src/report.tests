import ./assembler
import ./injection { Flip }
import ./recording

// Returns the lines, with single spaces between their columns.
pub fn single_spaced_lines(text: Str) -> List<Text> {
  text.lines().map(line => line.words().list().join(" "))
}

test "a trace follows jumps, and lists every register that has a vulnerable bit" {
  source = "jmp last\nback: and r1, r15, 0x60\n\nout r1\nout r0\nhalt\nlast: jmp back"
  assembly = assembler.assemble(source)
  run = recording.record(assembly.program, max_cycles: 10)
  expect single_spaced_lines(trace_table(assembly, run, first: 1, count: 10))[4..] == [
    "1 7 jmp back r0=ffffffff r15=00000060",
    "2 2 and r1, r15, 0x60 r0=ffffffff r15=00000060",
    "3 4 out r1 r0=ffffffff r1=ffffffff",
    "4 5 out r0 r0=ffffffff",
    "5 6 halt",
  ]
}

test "each trial is counted under its own verdict and outcome" {
  var trials = List<Trial>(), count = 0
  for is_vulnerable in [false, true] {
    for outcome in [Outcome.unchanged, :wrong_output, :crashed, :overran] {
      count += 1
      flip = Flip { cycle: 0, register: 0, bit: 0, is_vulnerable }
      trials.grow_by(count, Trial { flip, outcome })
    }
  }

  expect trial_table(Tally(trials))
    == "\nChecked by flipping one bit in each of 36 reruns:\n\n"
      + "marked      flips  unchanged  wrong output  crashed  overran\n"
      + "harmless       10          1             2        3        4\n"
      + "vulnerable     26          5             6        7        8\n"
}

test "a share is exact for the largest scores that a mission can have" {
  all = 512_000_000_000_000_000
  expect percent(all, all) == "100.0%"
  expect percent(all - 1, all) == "99.9%"
  expect percent(all / 1000 - 1, all) == "0.0%"
}
