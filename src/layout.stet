// The assembler's first pass, which finds the statements and the place of each label.
import ./alu { Word }
import ./labels { Labels }
import ./syntax { Mistake }

// The processor has room for this many instructions, and as many words of data.
const capacity = 1 << 24

pub data Statement { line_number: Int, text: Str, mnemonic: Str, operands: List<Str> }

// A label names whatever comes next, so its place has to wait until that's known to be code or
// data.
type WaitingLabel { name: Str, line_number: Int }

pub type Layout {
  pub statements: List<Statement> = [],
  pub labels: Labels = Labels(),
  waiting_labels: List<WaitingLabel> = [],
  pub code_size: Int = 0,
  data_size: Int = 0,
}

pub fn lay_out(source: Str) -> Layout {
  from source
  claim if succeeds { result.code_size == instruction_count(result.statements) }

  var layout = Layout {}
  for index, line in syntax.split_lines(source) {
    invariant layout.code_size == instruction_count(layout.statements)

    layout.add_line(index + 1, line) catch mistake { fail mistake.on_line(index + 1) }
  }

  layout.place_labels_in_code(instruction_line: none)
  layout.labels.end_data(Word(layout.data_size))
  layout
}

pub spec fn instruction_count(statements: [Statement]) -> Int {
  statements.count(each => each.mnemonic != ".word" and each.mnemonic != ".space")
}

fn Layout.add_line(edit self, line_number: Int, line: Str) {
  from line

  var text = syntax.without_comment(line)
  while text.cut(':') is (label, some(rest)) {
    name = label.trim()
    @labels.declare(name)
    @waiting_labels.push(WaitingLabel { name, line_number })
    text = rest.trim()
  }

  mnemonic = text.words().first() else return
  arguments = text[mnemonic.size..].trim()
  operands = if arguments.is_empty() { [] } else { arguments.split(',').map(part => part.trim()) }
  statement = Statement { line_number, text, mnemonic, operands }
  if statement.is_data() {
    @place_labels_in_data()
    @data_size += statement.data_size()
  } else {
    @place_labels_in_code(instruction_line: line_number)
    @code_size += 1
  }

  if max(@code_size, @data_size) > capacity {
    fail Mistake { message: "code and data can each have at most {capacity.with_commas()} words" }
  }

  @statements.push(statement)
}

// Gives the waiting labels to the data that's about to be added.
fn Layout.place_labels_in_data(edit self) {
  if @waiting_labels.is_empty() { return }
  block = @labels.start_block(Word(@data_size))
  for label in @waiting_labels { @labels.place_in_data(label.name, block) }
  @waiting_labels.clear()
}

// Gives the waiting labels to the instruction that's about to be added, or with no line, to the end
// of the code.
fn Layout.place_labels_in_code(edit self, instruction_line: Int?) {
  for label in @waiting_labels {
    follows_data = @statements.last() is some(last) and last.is_data()
    is_in_doubt = follows_data and label.line_number != instruction_line
    @labels.place_in_code(label.name, Word(@code_size), is_in_doubt)
  }

  @waiting_labels.clear()
}

fn Statement.is_data(self) -> Bool { @mnemonic == ".word" or @mnemonic == ".space" }

pub fn Statement.data_size(self) -> Int {
  if @mnemonic == ".word" {
    if @operands.is_empty() { fail Mistake { message: ".word needs at least one value" } }
    return @operands.size
  }

  @expect_operands(1)
  count = syntax.parse_natural(@operands[0])
    else fail Mistake { message: "expected a number of words, not '{@operands[0]}'" }

  count
}

pub fn Statement.expect_operands(self, count: Int) {
  if @operands.size != count {
    wanted = count.with_noun("operand", "operands")
    fail Mistake { message: "{@mnemonic} takes {wanted}, not {@operands.size}" }
  }
}
