// Runs a program once, and keeps what's needed to walk through that run backward.
import ./alu { Word }
import ./machine { Crash, Instruction, Machine, Program }

// The instruction that one cycle ran, and the values of its operands.
pub data Cycle { pc: Word, left: Word, right: Word }

pub data Run { cycles: List<Cycle>, outputs: List<Word> }

// Whether these are the program's cycles and outputs, from its start until it stops, and none of
// the cycles crashes.
pub spec fn Run.is_of(self, program: Program) -> Bool {
  (every number, cycle in @cycles { ran(program, number, cycle) })
    and not state_before(program, @cycles.size).is_running(program.code)
    and @outputs == outputs_before(program, @cycles.size)
}

pub spec fn state_before(program: Program, number: Int) -> Machine {
  Machine.new(program).after(program.code, number)
}

pub spec fn outputs_before(program: Program, number: Int) -> [Word] {
  Machine.new(program).outputs(program.code, number)
}

spec fn ran(program: Program, number: Int, cycle: Cycle) -> Bool {
  state = state_before(program, number)
  state.is_running(program.code)
    and cycle == cycle_of(state, program.code)
    and state.event(program.code) is not :crash(_)
}

// `pc` and `cycle` say where and when the program was stopped.
pub data Unfinished { reason: Reason, pc: Word, cycle: Int }
pub type Reason = crashed(Crash) | too_long

// Whether the program really gets to this cycle and instruction, and has to be stopped there. A
// machine that crashes stays where it is, so this has to say that it didn't crash earlier.
spec fn Unfinished.is_true_of(self, program: Program, max_cycles: Int) -> Bool {
  state = state_before(program, @cycle)
  (every number in 0..@cycle {
    state_before(program, number).event(program.code) is not :crash(_)
  })
    and state.is_running(program.code)
    and state.pc == @pc
    and match @reason {
      :crashed(crash) => 0 <= @cycle < max_cycles and state.event(program.code) == :crash(crash)
      :too_long => @cycle == max(max_cycles, 0)
    }
}

pub fn record(program: Program, max_cycles: Int) -> Run {
  claim if succeeds {
    result.is_of(program) and result.cycles.size <= max(max_cycles, 0)
  }

  claim if fails Unfinished(stop) { stop.is_true_of(program, max_cycles) }

  var state = Machine.new(program), cycles = List<Cycle>(), outputs = List<Word>()
  while state.is_running(program.code) {
    invariant state == state_before(program, cycles.size)

    // No output has been dropped, added or changed so far.
    invariant outputs == outputs_before(program, cycles.size)

    pc = state.pc
    if cycles.size >= max_cycles {
      fail Unfinished { reason: :too_long, pc, cycle: cycles.size }
    }

    cycle = cycle_of(state, program.code)
    match state.step(program.code) {
      :quiet => {}
      :output(word) => outputs.push(word)
      :crash(crash) => fail Unfinished { reason: :crashed(crash), pc, cycle: cycles.size }
    }

    cycles.push(cycle)
  }

  Run { cycles, outputs }
}

// Describes the cycle that the machine is about to run.
pub inline fn cycle_of(state: Machine, code: [Instruction]) -> Cycle {
  require state.is_running(code)

  instruction = code[state.pc]
  Cycle {
    pc: state.pc,
    left: state.value_of(instruction.left),
    right: state.value_of(instruction.right),
  }
}
