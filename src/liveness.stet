// Walks a recorded run backward, tracking the bits that could still affect an output, an address
// or a branch. Those are vulnerable, and all others are harmless.
import ./alu { Word, all_bits }
import ./demand { Demand, Mask, agree, has_bit }
import ./machine { Action, Instruction, Machine, Operand, Program, Register, register_count }
import ./recording { Cycle, Run, outputs_before, state_before }

part proofs/liveness

// The vulnerable bits of each register at one moment.
pub type Masks = [Mask; register_count]

// Memory is tracked too, since a flipped bit can be stored and loaded again.
pub data Liveness { registers: Masks, memory: List<Mask> }

// Calls `visit` for each cycle, from the last to the first, with the cycle's number and the bits
// that were vulnerable just before it ran.
pub inline fn walk_back(program: Program, run: Run, visit: fn(Int, Masks)) {
  var live = Liveness.at_end(program)
  for number, cycle in reverse run.cycles {
    invariant live == live_before(program, run.cycles, number)

    live.step_back(program.code[cycle.pc], cycle)
    visit(number, live.registers)
  }
}

// Returns the vulnerable bits before each of `count` cycles, starting at `first`, or before as many
// of those as the run has.
pub fn history(program: Program, run: Run, first: Int, count: Int) -> List<Masks> {
  require first >= 0, count >= 0
  claim result.size == max(min(count, run.cycles.size - first), 0)
  claim every at, masks in result {
    masks == live_before(program, run.cycles, first + at).registers
  }

  var kept = List<Masks>()
  spec var walked_to = run.cycles.size
  spec end = min(first + count, run.cycles.size)
  walk_back(program, run, (number, masks) => {
    invariant kept.size == max(end - max(walked_to, first), 0)
    invariant every at, each in kept {
      each == live_before(program, run.cycles, end - 1 - at).registers
    }

    spec walked_to -= 1
    if number >= first and number - first < count { kept.push(masks) }
  })

  kept.reverse()
  kept
}

// What the walk finds for one cycle.
pub spec fn live_before(program: Program, cycles: [Cycle], number: Int) -> Liveness {
  claim result.memory.size == program.memory.size
  decreases cycles.size - number

  if not (0 <= number < cycles.size) or cycles[number].pc >= program.code.size {
    return Liveness.at_end(program)
  }

  live_before(program, cycles, number + 1).before(program.code[cycles[number].pc], cycles[number])
}

// The verdict on one bit, just before one cycle.
pub spec fn is_vulnerable(
  program: Program,
  run: Run,
  moment: Int,
  register: Int,
  bit: Int,
) -> Bool {
  0 <= register < register_count
    and has_bit(live_before(program, run.cycles, moment).registers[register], bit)
}

// Flipping a single bit at a moment marked harmless never changes the run's output.
pub proof fn harmless_flip_changes_nothing(
  program: Program,
  run: Run,
  moment: Int,
  register: Int,
  bit: Int,
) {
  require run.is_of(program), 0 <= moment < run.cycles.size
  require 0 <= register < register_count, 0 <= bit < alu.word_bits
  require not is_vulnerable(program, run, moment, register, bit)

  spec hit = state_before(program, moment).flipped(register, bit)
  spec cycles_left = run.cycles.size - moment
  claim outputs_before(program, moment) + hit.outputs(program.code, cycles_left) == run.outputs
  claim not hit.after(program.code, cycles_left).is_running(program.code)

  mask = live_before(program, run.cycles, moment).registers[register]
  demand.flip_agrees(state_before(program, moment).registers[register], bit, mask)
  harmless_bits_change_nothing(program, run, moment, hit)
}

// Take the machine as it was before some cycle, and corrupt any of the register bits that are
// harmless then. In every later cycle it gives the same output as the true run, or none if that
// gave none. It doesn't crash, and it stops at the same time. So all in all, its outputs are the
// ones that were recorded.
pub proof fn harmless_bits_change_nothing(program: Program, run: Run, moment: Int, bad: Machine) {
  require run.is_of(program), 0 <= moment < run.cycles.size
  require bad.pc == state_before(program, moment).pc
  require bad.memory == state_before(program, moment).memory
  require every register, mask in live_before(program, run.cycles, moment).registers {
    agree(state_before(program, moment).registers[register], bad.registers[register], mask)
  }

  claim every number in moment..=run.cycles.size {
    acts_the_same(
      program.code,
      state_before(program, number),
      bad.after(program.code, number - moment),
    )
  }

  claim outputs_before(program, moment) + bad.outputs(program.code, run.cycles.size - moment)
    == run.outputs

  prove every number in moment..=run.cycles.size {
    acts_the_same(
      program.code,
      state_before(program, number),
      bad.after(program.code, number - moment),
    )
  } by {
    stays_alike(program, run, moment, bad, number)
  }

  same_outputs(program, run, moment, bad, run.cycles.size)
}

spec fn acts_the_same(code: [Instruction], good: Machine, bad: Machine) -> Bool {
  bad.is_running(code) == good.is_running(code) and bad.event(code) == good.event(code)
}

// A register is wholly harmless from `moment` until it's overwritten or the run ends, in cycle
// `last`, if nothing reads it in that time.
pub proof fn overwritten_value_is_harmless(
  program: Program,
  run: Run,
  register: Register,
  moment: Int,
  last: Int,
) {
  require run.is_of(program), 0 <= moment <= last < run.cycles.size
  require overwrites(program.code[run.cycles[last].pc], register) or last == run.cycles.size - 1
  require every number in moment..=last { not reads(program.code[run.cycles[number].pc], register) }
  claim live_before(program, run.cycles, moment).registers[register] == 0

  // A value that's never read is like one whose bits are all masked.
  masked_bits_are_harmless(program, run, register, all_bits, moment, last)
}

// If it's read in that time, but a mask removes some `bits` of it at each read, those are harmless.
pub proof fn masked_bits_are_harmless(
  program: Program,
  run: Run,
  register: Register,
  bits: Mask,
  moment: Int,
  last: Int,
) {
  require run.is_of(program), 0 <= moment <= last < run.cycles.size
  require overwrites(program.code[run.cycles[last].pc], register) or last == run.cycles.size - 1
  require every number in moment..=last {
    ignores(program.code[run.cycles[number].pc], run.cycles[number], register, bits)
  }

  claim live_before(program, run.cycles, moment).registers[register] & bits == 0
  decreases last - moment

  if moment < last {
    masked_bits_are_harmless(program, run, register, bits, moment + 1, last)
  }

  cycle = run.cycles[moment]
  stays_harmless(
    live_before(program, run.cycles, moment + 1),
    program.code[cycle.pc],
    cycle,
    register,
    bits,
  )
}

spec fn overwrites(instruction: Instruction, register: Register) -> Bool {
  instruction.action is :compute(_, into) | :load(into, _) | :call(into) and into == register
}

spec fn reads(instruction: Instruction, register: Register) -> Bool {
  instruction.left == :register(register) or instruction.right == :register(register)
}

// Whether the cycle doesn't read the register, or applies a mask that removes these bits of it.
spec fn ignores(instruction: Instruction, cycle: Cycle, register: Register, bits: Mask) -> Bool {
  if not reads(instruction, register) { return true }
  instruction.right != :register(register) and match instruction.action {
    :compute(:bit_and, _) => cycle.right & bits == 0
    :compute(:bit_or, _) => cycle.right & bits == bits
    else => false
  }
}

// Once the program has stopped, nothing matters.
fn Liveness.at_end(program: Program) -> Liveness {
  Liveness { registers: [0; register_count], memory: List.filled(program.memory.size, 0) }
}

// Turns the bits that matter after a cycle into those that matter before it. What the instruction
// writes is cleared before its operands are marked, since one register may be both.
inline fn Liveness.step_back(edit self, instruction: Instruction, cycle: Cycle) {
  needed = @undo_write(instruction.action, cycle)
  @mark(instruction.left, needed.left)
  @mark(instruction.right, needed.right)
}

// Clears whatever the action overwrote, and returns the bits that it needed of its operands.
inline fn Liveness.undo_write(edit self, action: Action, cycle: Cycle) -> Demand {
  match action {
    :compute(operation, into) => {
      wanted = replace(edit @registers[into], 0)
      demand.of_operation(operation, cycle.left, cycle.right, wanted)
    }
    // Even if the loaded value is never used, a wrong address could crash the program.
    :load(into, offset) => {
      wanted = replace(edit @registers[into], 0)
      @memory[cycle.left +% offset] |= wanted
      Demand { left: all_bits }
    }
    :store(offset) => Demand {
      left: all_bits,
      right: replace(edit @memory[cycle.left +% offset], 0),
    }
    :branch(condition, _) => demand.of_branch(condition, cycle.left, cycle.right)
    :call(link) => {
      @registers[link] = 0
      Demand { left: all_bits }
    }
    :jump | :output => Demand { left: all_bits }
  }
}

inline fn Liveness.mark(edit self, operand: Operand, needed: Mask) {
  if operand is :register(register) { @registers[register] |= needed }
}
