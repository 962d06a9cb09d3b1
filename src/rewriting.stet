// Gives an operation the form in which the analysis can see the most harmless bits. That form
// always computes the same.
import ./alu { Operation, Word }
import ./machine { Instruction, Machine, Operand, Register }

pub fn computation(
  operation: Operation,
  into: Register,
  left: Operand,
  right: Operand,
) -> Instruction {
  claim every state: Machine {
    sets(result, state, into, operation.apply(state.value_of(left), state.value_of(right)))
  }

  action = machine.Action.compute(operation, into)
  if cancels_out(operation, left, right) { return Instruction { action } }
  (first, second) = if is_backward(operation, left, right) { (right, left) } else { (left, right) }
  as_mask_or_shift(operation, into, first, second)
    else Instruction { action, left: first, right: second }
}

// `xor r1, r1, r1` gives zero whatever r1 holds, so it overwrites r1 and needn't read it.
fn cancels_out(operation: Operation, left: Operand, right: Operand) -> Bool {
  operation is :bit_xor | :subtract and left == right
}

// Whether the operands should change places, which makes no difference to these operations'
// results. The analysis takes the right operand to be the mask, and `as_mask_or_shift` only looks
// there for a power of two.
fn is_backward(operation: Operation, left: Operand, right: Operand) -> Bool {
  match operation {
    :bit_and | :bit_or => left is :constant(_) and right is :register(_)
    :multiply => power_of_two(left) is not none and power_of_two(right) is none
    else => false
  }
}

// Returns the operand's value, if it's a constant power of two.
fn power_of_two(operand: Operand) -> Word? {
  if operand is :constant(word) and word.is_power_of_two() { word } else { none }
}

// Returns the mask or shift that does the same as arithmetic by a constant power of two. The
// analysis can see which bits that removes.
fn as_mask_or_shift(
  operation: Operation,
  into: Register,
  left: Operand,
  right: Operand,
) -> Instruction? {
  claim if result is some(instruction) {
    every state: Machine {
      sets(instruction, state, into, operation.apply(state.value_of(left), state.value_of(right)))
    }
  }

  power = try power_of_two(right)
  distance = Word(power.trailing_zeros())
  (bitwise, word): (Operation, Word) = match operation {
    :remainder => (:bit_and, power - 1)
    :divide => (:shift_right, distance)
    :multiply => (:shift_left, distance)
    else => return none
  }

  Instruction { action: :compute(bitwise, into), left, right: :constant(word) }
}

// Whether all that the instruction does, in this state, is to put `word` in a register.
pub spec fn sets(instruction: Instruction, state: Machine, target: Register, word: Word) -> Bool {
  instruction.action is :compute(operation, into)
    and into == target
    and operation.apply(state.value_of(instruction.left), state.value_of(instruction.right)) == word
}

// A constant mask or shift of a register is the same instruction if it's written as arithmetic, so
// nothing that runs or analyzes the program can tell the two apart.
pub proof fn arithmetic_is_mask_or_shift(into: Register, source: Register, distance: Word) {
  require distance < 32

  spec value = Operand.register(source)
  spec power = Operand.constant(Word(1 << distance))
  spec masked = computation(:bit_and, into, value, :constant(Word((1 << distance) - 1)))
  spec shifted_right = computation(:shift_right, into, value, :constant(distance))
  spec shifted_left = computation(:shift_left, into, value, :constant(distance))
  claim computation(:remainder, into, value, power) == masked
  claim computation(:divide, into, value, power) == shifted_right
  claim computation(:multiply, into, value, power) == shifted_left
  claim computation(:multiply, into, power, value) == shifted_left
}
