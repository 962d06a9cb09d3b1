// The assembler's second pass, which turns a statement into an instruction once every label is
// placed.
import ./alu { Condition, Operation, Word }
import ./labels { Labels, Section }
import ./layout { Statement }
import ./machine { Instruction, Machine, Operand, Register }
import ./rewriting { computation, sets }
import ./syntax { Mistake }

// How an instruction is written.
type Form =
  | compute(Operation)
  | branch(Condition)
  | move
  | load
  | store
  | jump
  | call
  | output
  | halt

table form_of(mnemonic: Str) -> Form? {
  "add"   => :compute(:add)
  "sub"   => :compute(:subtract)
  "mul"   => :compute(:multiply)
  "div"   => :compute(:divide)
  "rem"   => :compute(:remainder)
  "and"   => :compute(:bit_and)
  "or"    => :compute(:bit_or)
  "xor"   => :compute(:bit_xor)
  "shl"   => :compute(:shift_left)
  "shr"   => :compute(:shift_right)
  "sar"   => :compute(:shift_right_signed)
  "beq"   => :branch(:equal)
  "bne"   => :branch(:unequal)
  "blt"   => :branch(:less)
  "bge"   => :branch(:at_least)
  "bltu"  => :branch(:less_unsigned)
  "bgeu"  => :branch(:at_least_unsigned)
  "mov"   => :move
  "load"  => :load
  "store" => :store
  "jmp"   => :jump
  "call"  => :call
  "out"   => :output
  "halt"  => :halt
  else    => none
}

table operand_count(form: Form) -> Int {
  :compute(_) or :branch(_)         => 3
  :move or :load or :store or :call => 2
  :jump or :output                  => 1
  :halt                             => 0
}

// `end` is the address just past the last instruction.
pub fn encode(statement: Statement, labels: Labels, end: Word) -> Instruction {
  // The processor has no `mov` or `halt`, and `computation` may change an instruction's operands.
  // What's run in their place does what was written, whatever the registers hold, so that's still
  // so after a flip.
  claim if succeeds and form_of(statement.mnemonic) is some(:compute(operation)) {
    every state: Machine {
      sets(
        result,
        state,
        register(statement.operands[0]),
        operation.apply(
          state.value_of(operand(labels, statement.operands[1])),
          state.value_of(operand(labels, statement.operands[2])),
        ),
      )
    }
  }

  claim if succeeds and statement.mnemonic == "mov" {
    every state: Machine {
      sets(
        result,
        state,
        register(statement.operands[0]),
        state.value_of(operand(labels, statement.operands[1])),
      )
    }
  }

  claim if succeeds and statement.mnemonic == "halt" {
    result.action is :jump and result.left == :constant(end)
  }

  form = form_of(statement.mnemonic)
    else fail Mistake { message: "'{statement.mnemonic}' isn't an instruction" }
  statement.expect_operands(operand_count(form))
  match form {
    :compute(operation) => computation(
      operation,
      register(statement.operands[0]),
      operand(labels, statement.operands[1]),
      operand(labels, statement.operands[2]),
    )
    :move => computation(
      :bit_or,
      register(statement.operands[0]),
      operand(labels, statement.operands[1]),
      :constant(0),
    )
    :branch(condition) => Instruction {
      left: operand(labels, statement.operands[0]),
      right: operand(labels, statement.operands[1]),
      action: :branch(condition, constant(labels, statement.operands[2], :code)),
    }
    :load => {
      into = register(statement.operands[0])
      (base, offset) = base_and_offset(labels, statement.operands[1])
      Instruction { action: :load(into, offset), left: base }
    }
    :store => {
      value = operand(labels, statement.operands[0])
      (base, offset) = base_and_offset(labels, statement.operands[1])
      Instruction { action: :store(offset), left: base, right: value }
    }
    :jump => Instruction { action: :jump, left: operand(labels, statement.operands[0], :code) }
    :call => Instruction {
      action: :call(register(statement.operands[0])),
      left: operand(labels, statement.operands[1], :code),
    }
    :output => Instruction { action: :output, left: operand(labels, statement.operands[0]) }
    :halt => Instruction { action: :jump, left: :constant(end) }
  }
}

// Reads [base], [base+offset] or [base-offset].
fn base_and_offset(labels: Labels, text: Str) -> (Operand, Word) {
  inside = text.strip_prefix("[")?.strip_suffix("]")?.trim()
    else fail Mistake { message: "expected an address in brackets, not '{text}'" }

  if inside.cut('+') is (base, some(offset)) {
    return (operand(labels, base.trim(), :data), constant(labels, offset.trim(), :data))
  }

  // A minus sign at the start belongs to the base.
  if inside.trim_prefix("-").cut('-') is (_, some(offset)) {
    base = inside[..inside.size - offset.size - 1]
    return (operand(labels, base.trim(), :data), 0 -% constant(labels, offset.trim(), :data))
  }

  (operand(labels, inside, :data), 0)
}

fn operand(labels: Labels, text: Str, used_in: Section? = none) -> Operand {
  if syntax.looks_like_register(text) { return :register(register(text)) }
  :constant(constant(labels, text, used_in))
}

// `used_in` is the section that the constant is an address in, or none if it's just a value.
pub fn constant(labels: Labels, text: Str, used_in: Section? = none) -> Word {
  if syntax.is_label(text) { return labels.address(text, used_in) }
  syntax.parse_number(text)
    else fail Mistake { message: "expected a label or a 32-bit number, not '{text}'" }
}

fn register(text: Str) -> Register {
  syntax.parse_register(text) else fail Mistake { message: "expected r0 to r15, not '{text}'" }
}
