// Why a harmless bit can't change the output. The true run and a corrupted one are followed side by
// side: if they agree on the vulnerable bits before a cycle, they do the same thing in it, and
// agree on the vulnerable bits after it.
part of liveness

// Whether two machines are at the same instruction, and agree on every vulnerable bit.
spec fn alike(good: Machine, bad: Machine, live: Liveness) -> Bool {
  good.pc == bad.pc
    and good.memory.size == live.memory.size
    and bad.memory.size == live.memory.size
    and (every r in 0..register_count {
      agree(good.registers[r], bad.registers[r], live.registers[r])
    })
    and every a in 0..live.memory.size { agree(good.memory[a], bad.memory[a], live.memory[a]) }
}

proof fn stays_alike(program: Program, run: Run, moment: Int, bad: Machine, number: Int) {
  require run.is_of(program), 0 <= moment <= number <= run.cycles.size
  require alike(state_before(program, moment), bad, live_before(program, run.cycles, moment))
  claim acts_the_same(
    program.code,
    state_before(program, number),
    bad.after(program.code, number - moment),
  )
  claim number == run.cycles.size
    or alike(
      state_before(program, number + 1),
      bad.after(program.code, number + 1 - moment),
      live_before(program, run.cycles, number + 1),
    )
  decreases number - moment

  if number > moment { stays_alike(program, run, moment, bad, number - 1) }
  good = state_before(program, number)
  corrupted = bad.after(program.code, number - moment)
  if number < run.cycles.size {
    one_cycle(program.code, good, corrupted, live_before(program, run.cycles, number + 1))
  }
}

proof fn same_outputs(program: Program, run: Run, moment: Int, bad: Machine, number: Int) {
  require run.is_of(program), 0 <= moment <= number <= run.cycles.size
  require alike(state_before(program, moment), bad, live_before(program, run.cycles, moment))
  claim outputs_before(program, moment) + bad.outputs(program.code, number - moment)
    == outputs_before(program, number)
  decreases number - moment

  if number > moment {
    same_outputs(program, run, moment, bad, number - 1)
    stays_alike(program, run, moment, bad, number - 1)
  }
}

// This is the step of the induction.
proof fn one_cycle(code: [Instruction], good: Machine, bad: Machine, live: Liveness) {
  require good.is_running(code), good.event(code) is not :crash(_)
  require live.memory.size == good.memory.size
  require alike(good, bad, live.before(code[good.pc], recording.cycle_of(good, code)))
  claim bad.event(code) == good.event(code)
  claim alike(good.next(code), bad.next(code), live)

  instruction = code[good.pc]
  cycle = recording.cycle_of(good, code)
  (cleared, needed) = live.unwritten(instruction.action, cycle)
  with_left = cleared.marked(instruction.left, needed.left)

  // A step back clears what was written, and then marks each operand. Undo the marks in turn.
  prove live.before(instruction, cycle) == with_left.marked(instruction.right, needed.right)
  marked_operand_agrees(good, bad, with_left, instruction.right, needed.right)
  marked_operand_agrees(good, bad, cleared, instruction.left, needed.left)
  bad_left = bad.value_of(instruction.left)
  bad_right = bad.value_of(instruction.right)
  extremes(cycle.left, bad_left)
  match instruction.action {
    :compute(operation, into) => {
      demand.operation_ignores_the_rest(
        operation,
        cycle.left,
        cycle.right,
        live.registers[into],
        bad_left,
        bad_right,
      )
    }
    :branch(condition, _) => {
      demand.branch_ignores_the_rest(condition, cycle.left, cycle.right, bad_left, bad_right)
    }
    :load(into, offset) => {
      address = cycle.left +% offset
      demand.union_agrees(
        good.memory[address],
        bad.memory[address],
        live.memory[address],
        live.registers[into],
      )
    }
    else => {}
  }
}

proof fn extremes(a: Word, b: Word) { claim agree(a, b, all_bits) == (a == b) }

proof fn marked_operand_agrees(
  good: Machine,
  bad: Machine,
  live: Liveness,
  operand: Operand,
  needed: Mask,
) {
  require alike(good, bad, live.marked(operand, needed))
  claim alike(good, bad, live)
  claim agree(good.value_of(operand), bad.value_of(operand), needed)
}

// Going back over a cycle that ignores some bits of a register doesn't make them vulnerable.
proof fn stays_harmless(
  live: Liveness,
  instruction: Instruction,
  cycle: Cycle,
  register: Register,
  bits: Mask,
) {
  require stays_in_memory(instruction.action, cycle, live.memory.size)
  require ignores(instruction, cycle, register, bits)
  require overwrites(instruction, register) or live.registers[register] & bits == 0
  claim live.before(instruction, cycle).registers[register] & bits == 0
}

fn stays_in_memory(action: Action, cycle: Cycle, size: Int) -> Bool {
  if action is :load(_, offset) | :store(offset) { cycle.left +% offset < size } else { true }
}

// These are `step_back` and its parts, in a form that claims can use.
fn Liveness.before(self, instruction: Instruction, cycle: Cycle) -> Liveness {
  var live = self
  if stays_in_memory(instruction.action, cycle, @memory.size) { live.step_back(instruction, cycle) }
  live
}

fn Liveness.unwritten(self, action: Action, cycle: Cycle) -> (Liveness, Demand) {
  require stays_in_memory(action, cycle, @memory.size)

  var live = self
  needed = live.undo_write(action, cycle)
  (live, needed)
}

fn Liveness.marked(self, operand: Operand, needed: Mask) -> Liveness {
  var live = self
  live.mark(operand, needed)
  live
}
