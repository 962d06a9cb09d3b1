import ./assembler

fn run_of(source: Str, max_cycles: Int = 100) -> Run {
  record(assembler.assemble(source).program, max_cycles)
}

test "each cycle is recorded with the operands that it read" {
  run = run_of("mov r1, 2\nagain: out r1\nsub r1, r1, 1\nbne r1, 0, again")
  expect run.outputs == [2, 1]
  expect run.cycles.map(cycle => cycle.pc) == [0, 1, 2, 3, 1, 2, 3]
  expect run.cycles[2] == Cycle { pc: 2, left: 2, right: 1 }
}

test "a subroutine returns through its link register" {
  expect run_of("call r15, f\nout 2\nhalt\nf: out 1\njmp r15").outputs == [1, 2]
}

test "a run may use all of its cycles, and no more" {
  expect run_of("out 1\nout 2", max_cycles: 2).outputs == [1, 2]
  expect run_of("out 1\nout 2", max_cycles: 1) fails Unfinished {
    reason: :too_long,
    pc: 1,
    cycle: 1,
  }
}

test "a crash ends the run" {
  expect run_of("out 1\nload r1, [0]") fails Unfinished {
    reason: :crashed(:bad_address(0)),
    pc: 1,
    cycle: 1,
  }
}
