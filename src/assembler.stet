// Turns assembly text into a Program. README.md describes the language.
import ./alu { Condition, Operation, Word }
import ./labels { Labels, Section }
import ./machine { Instruction, Machine, Operand, Program, Register }
import ./rewriting { computation, sets }
import ./syntax { Mistake }

// The processor has room for this many instructions, and as many words of data.
const capacity = 1 << 24

// Where an instruction came from, and how it was written.
pub data Origin { line_number: Int, text: Text }

// There's one origin for each instruction.
pub data Assembly { program: Program, origins: List<Origin>, labels: Labels = Labels() }

type Statement { line_number: Int, text: Str, mnemonic: Str, operands: List<Str> }

// A label names whatever comes next, so its place has to wait until that's known to be code or
// data.
type WaitingLabel { name: Str, line_number: Int }

// What the first pass finds: the statements, and the place of each label.
type Layout {
  statements: List<Statement> = [],
  labels: Labels = Labels(),
  waiting_labels: List<WaitingLabel> = [],
  code_size: Int = 0,
  data_size: Int = 0,
}

pub fn assemble(source: Str) -> Assembly {
  claim if succeeds { result.origins.size == result.program.code.size }

  // The address that `halt` jumps to is the one at which the program stops.
  claim if succeeds {
    every Statement.encode(_, _, end) returned _ { end == result.program.code.size }
  }

  var layout = Layout {}
  for index, line in syntax.split_lines(source) {
    invariant layout.code_size == instruction_count(layout.statements)

    layout.add_line(index + 1, line) catch mistake { fail mistake.on_line(index + 1) }
  }

  layout.place_labels_in_code(instruction_line: none)
  layout.labels.end_data(Word(layout.data_size))
  var assembly = Assembly { program: Program { code: [], memory: [] }, origins: [] }
  for at, statement in layout.statements {
    invariant assembly.program.code.size == instruction_count(layout.statements[..at])
    invariant every Statement.encode(_, _, end) returned _ { end == layout.code_size }

    assembly.add(statement, layout.labels, end: Word(layout.code_size)) catch mistake {
      fail mistake.on_line(statement.line_number)
    }
  }

  assembly.labels = take layout.labels
  assembly
}

spec fn instruction_count(statements: [Statement]) -> Int {
  statements.count(each => each.mnemonic != ".word" and each.mnemonic != ".space")
}

fn Layout.add_line(edit self, line_number: Int, line: Str) {
  from line

  var text = syntax.without_comment(line)
  while text.cut(':') is (label, some(rest)) {
    @labels.declare(label.trim())
    @waiting_labels.push(WaitingLabel { name: label.trim(), line_number })
    text = rest.trim()
  }

  mnemonic = text.words().first() else return
  arguments = text[mnemonic.size..].trim()
  operands = if arguments.is_empty() { [] } else { arguments.split(',').map(part => part.trim()) }
  statement = Statement { line_number, text, mnemonic, operands }
  if statement.is_data() {
    @place_labels_in_data()
    @data_size += statement.data_size()
  } else {
    @place_labels_in_code(instruction_line: line_number)
    @code_size += 1
  }

  if max(@code_size, @data_size) > capacity {
    fail Mistake { message: "code and data can each have at most {capacity.with_commas()} words" }
  }

  @statements.push(statement)
}

// Gives the waiting labels to the data that's about to be added.
fn Layout.place_labels_in_data(edit self) {
  if @waiting_labels.is_empty() { return }
  block = @labels.start_block(Word(@data_size))
  for label in @waiting_labels { @labels.place_in_data(label.name, block) }
  @waiting_labels.clear()
}

// Gives the waiting labels to the instruction that's about to be added, or with no line, to the end
// of the code.
fn Layout.place_labels_in_code(edit self, instruction_line: Int?) {
  for label in @waiting_labels {
    follows_data = @statements.last() is some(last) and last.is_data()
    is_in_doubt = follows_data and label.line_number != instruction_line
    @labels.place_in_code(label.name, Word(@code_size), is_in_doubt)
  }

  @waiting_labels.clear()
}

fn Statement.is_data(self) -> Bool { @mnemonic == ".word" or @mnemonic == ".space" }

fn Statement.data_size(self) -> Int {
  if @mnemonic == ".word" {
    if @operands.is_empty() { fail Mistake { message: ".word needs at least one value" } }
    return @operands.size
  }

  @expect_operands(1)
  count = syntax.parse_natural(@operands[0])
    else fail Mistake { message: "expected a number of words, not '{@operands[0]}'" }

  count
}

fn Statement.expect_operands(self, count: Int) {
  if @operands.size != count {
    wanted = count.with_noun("operand", "operands")
    fail Mistake { message: "{@mnemonic} takes {wanted}, not {@operands.size}" }
  }
}

fn Assembly.add(edit self, statement: Statement, labels: Labels, end: Word) {
  match statement.mnemonic {
    ".word" => for value in statement.operands { @program.memory.push(constant(labels, value)) }
    ".space" => @program.memory.grow_by(statement.data_size(), 0)
    else => {
      @program.code.push(statement.encode(labels, end))
      text = statement.text.words().list().join(" ")
      @origins.push(Origin { line_number: statement.line_number, text })
    }
  }
}

// How an instruction is written.
type Form =
  | compute(Operation)
  | branch(Condition)
  | move
  | load
  | store
  | jump
  | call
  | output
  | halt

table form_of(mnemonic: Str) -> Form? {
  "add"   => :compute(:add)
  "sub"   => :compute(:subtract)
  "mul"   => :compute(:multiply)
  "div"   => :compute(:divide)
  "rem"   => :compute(:remainder)
  "and"   => :compute(:bit_and)
  "or"    => :compute(:bit_or)
  "xor"   => :compute(:bit_xor)
  "shl"   => :compute(:shift_left)
  "shr"   => :compute(:shift_right)
  "sar"   => :compute(:shift_right_signed)
  "beq"   => :branch(:equal)
  "bne"   => :branch(:unequal)
  "blt"   => :branch(:less)
  "bge"   => :branch(:at_least)
  "bltu"  => :branch(:less_unsigned)
  "bgeu"  => :branch(:at_least_unsigned)
  "mov"   => :move
  "load"  => :load
  "store" => :store
  "jmp"   => :jump
  "call"  => :call
  "out"   => :output
  "halt"  => :halt
  else    => none
}

table operand_count(form: Form) -> Int {
  :compute(_) or :branch(_)         => 3
  :move or :load or :store or :call => 2
  :jump or :output                  => 1
  :halt                             => 0
}

// `end` is the address just past the last instruction.
fn Statement.encode(self, labels: Labels, end: Word) -> Instruction {
  // The processor has no `mov` or `halt`, and `computation` may change an instruction's operands.
  // What's run in their place does what was written, whatever the registers hold, so that's still
  // so after a flip.
  claim if succeeds and form_of(@mnemonic) is some(:compute(operation)) {
    every state: Machine {
      sets(
        result,
        state,
        register(@operands[0]),
        operation.apply(
          state.value_of(operand(labels, @operands[1])),
          state.value_of(operand(labels, @operands[2])),
        ),
      )
    }
  }

  claim if succeeds and @mnemonic == "mov" {
    every state: Machine {
      sets(result, state, register(@operands[0]), state.value_of(operand(labels, @operands[1])))
    }
  }

  claim if succeeds and @mnemonic == "halt" {
    result.action is :jump and result.left == :constant(end)
  }

  form = form_of(@mnemonic) else fail Mistake { message: "'{@mnemonic}' isn't an instruction" }
  @expect_operands(operand_count(form))
  match form {
    :compute(operation) => computation(
      operation,
      register(@operands[0]),
      operand(labels, @operands[1]),
      operand(labels, @operands[2]),
    )
    :move =>
      computation(:bit_or, register(@operands[0]), operand(labels, @operands[1]), :constant(0))
    :branch(condition) => Instruction {
      left: operand(labels, @operands[0]),
      right: operand(labels, @operands[1]),
      action: :branch(condition, constant(labels, @operands[2], :code)),
    }
    :load => {
      into = register(@operands[0])
      (base, offset) = base_and_offset(labels, @operands[1])
      Instruction { action: :load(into, offset), left: base }
    }
    :store => {
      value = operand(labels, @operands[0])
      (base, offset) = base_and_offset(labels, @operands[1])
      Instruction { action: :store(offset), left: base, right: value }
    }
    :jump => Instruction { action: :jump, left: operand(labels, @operands[0], :code) }
    :call => Instruction {
      action: :call(register(@operands[0])),
      left: operand(labels, @operands[1], :code),
    }
    :output => Instruction { action: :output, left: operand(labels, @operands[0]) }
    :halt => Instruction { action: :jump, left: :constant(end) }
  }
}

// Reads [base], [base+offset] or [base-offset].
fn base_and_offset(labels: Labels, text: Str) -> (Operand, Word) {
  inside = text.strip_prefix("[")?.strip_suffix("]")?.trim()
    else fail Mistake { message: "expected an address in brackets, not '{text}'" }

  if inside.cut('+') is (base, some(offset)) {
    return (operand(labels, base.trim(), :data), constant(labels, offset.trim(), :data))
  }

  // A minus sign at the start belongs to the base.
  if inside.trim_prefix("-").cut('-') is (_, some(offset)) {
    base = inside[..inside.size - offset.size - 1]
    return (operand(labels, base.trim(), :data), 0 -% constant(labels, offset.trim(), :data))
  }

  (operand(labels, inside, :data), 0)
}

fn operand(labels: Labels, text: Str, used_in: Section? = none) -> Operand {
  if syntax.looks_like_register(text) { return :register(register(text)) }
  :constant(constant(labels, text, used_in))
}

// `used_in` is the section that the constant is an address in, or none if it's just a value.
fn constant(labels: Labels, text: Str, used_in: Section? = none) -> Word {
  if syntax.is_label(text) { return labels.address(text, used_in) }
  syntax.parse_number(text)
    else fail Mistake { message: "expected a label or a 32-bit number, not '{text}'" }
}

fn register(text: Str) -> Register {
  syntax.parse_register(text) else fail Mistake { message: "expected r0 to r15, not '{text}'" }
}
