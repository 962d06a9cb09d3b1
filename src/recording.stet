// Runs a program once, and keeps what's needed to walk through that run backward.
import ./alu { Word }
import ./machine { Crash, Instruction, Machine, Program }

// The instruction that one cycle ran, and the values of its operands.
pub data Cycle { pc: Word, left: Word, right: Word }

pub data Run { cycles: List<Cycle>, outputs: List<Word> }

// `pc` and `cycle` say where and when the program was stopped.
pub data Unfinished { reason: Reason, pc: Word, cycle: Int }
pub type Reason = crashed(Crash) | too_long

pub fn record(program: Program, max_cycles: Int) -> Run {
  var state = Machine.new(program), cycles = List<Cycle>(), outputs = List<Word>()
  while state.is_running(program.code) {
    pc = state.pc
    if cycles.size >= max_cycles {
      fail Unfinished { reason: :too_long, pc, cycle: cycles.size }
    }

    cycle = cycle_of(state, program.code)
    match state.step(program.code) {
      :quiet => {}
      :output(word) => outputs.push(word)
      :crash(crash) => fail Unfinished { reason: :crashed(crash), pc, cycle: cycles.size }
    }

    cycles.push(cycle)
  }

  Run { cycles, outputs }
}

// Describes the cycle that the machine is about to run.
pub inline fn cycle_of(state: Machine, code: [Instruction]) -> Cycle {
  require state.is_running(code)

  instruction = code[state.pc]
  Cycle {
    pc: state.pc,
    left: state.value_of(instruction.left),
    right: state.value_of(instruction.right),
  }
}
