import ./reference
import ./examples

pub fn encoded(line: Str) -> Instruction { assemble(line).program.code[0] }

// Returns the error as its line and message, or "" if there's none.
fn refusal(source: Str) -> Text {
  _ = assemble(source) catch error { return "{error.line_number}: {error.message}" }
  ""
}

// The error for a label in doubt.
pub fn doubt_about(label: Str) -> Text {
  "'{label}' could mark the end of the data or name code; write '{label}: .space 0' for the end of "
    + "the data, or put the label on its instruction's line for code"
}

test "operands are registers, or numbers in three bases" {
  expect encoded("add r1, r15, 0x1F")
    == Instruction { action: :compute(:add, 1), left: :register(15), right: :constant(31) }
  expect encoded("out 0b101").left == :constant(5)
  expect encoded("out 4294967295").left == :constant(0xffff_ffff)
  expect encoded("out -2147483648").left == :constant(0x8000_0000)
}

test "an address is a base and an offset" {
  expect encoded("load r1, [r2]") == Instruction { action: :load(1, 0), left: :register(2) }
  expect encoded("load r1, [ 7 + 2 ]") == Instruction { action: :load(1, 2), left: :constant(7) }
  expect encoded("store r1, [r2-1]")
    == Instruction { action: :store(0xffff_ffff), left: :register(2), right: :register(1) }
}

test "a minus sign at the start of an address belongs to its base" {
  minus_one = Operand.constant(0xffff_ffff)
  expect encoded("load r1, [-1]") == Instruction { action: :load(1, 0), left: minus_one }
  expect encoded("load r1, [ -1 - -3 ]") == Instruction { action: :load(1, 3), left: minus_one }
  expect refusal("load r1, [-]") == "1: expected a label or a 32-bit number, not '-'"
  expect refusal("load r1, []") == "1: expected a label or a 32-bit number, not ''"
}

test "a label names the code or data that follows it" {
  source = """
    ; A comment: it may hold anything.
    first:  .word 5, second, done
            out   second  ; So may this one.
    second:
            .space 2
    a: b:   bne r1, 0, b
            halt
    done:
    """
  assembly = assemble(source)
  expect assembly.program.memory == [5, 3, 3, 0, 0]
  expect assembly.program.code == [
    Instruction { action: :output, left: :constant(3) },
    Instruction { action: :branch(:unequal, 1), left: :register(1) },
    Instruction { action: :jump, left: :constant(3) },
  ]
  expect assembly.origins[0] == Origin { line_number: 3, text: "out second" }
}

test "a label at the end of the code that names the data after it isn't a branch's target" {
  expect refusal(".word 7, 8\nmov r1, 3\nbeq r1, 3, done\nout 111\nout 222\ndone:\nt: .word 1")
    == "3: 'done' names data, not code; a label names whatever comes after it"
}

test "a label that stands alone at the end of the data isn't an address" {
  expect refusal("t: .word 5, 6, 7\nt_end:\nload r1, [t_end-1]\nout r1")
    == "3: {doubt_about("t_end")}"
  expect refusal("load r1, [t_end-1]\nout r1\nt: .word 5, 6, 7\nt_end:")
    == "1: {doubt_about("t_end")}"
}

test "being a target doesn't make a label in doubt a number" {
  expect refusal(".word 1\nx:\nbltu r1, x, x") == "3: {doubt_about("x")}"
  expect refusal(".word 1\nx:\njmp x\nout x") == "4: {doubt_about("x")}"
}

test "a label that stands alone between code and data names the data, even for a later jump" {
  source = ".word 7, 8\nmov r1, done\njmp r1\nout 111\nhalt\ndone:\n.word 1"
  expect behavior(source).outputs == [111]
}

test "each mistake is reported with its line" {
  expect refusal("halt\n\nfly r1") == "3: 'fly' isn't an instruction"
  expect refusal("add r1, r2") == "1: add takes 3 operands, not 2"
  expect refusal("mov 1, 2") == "1: expected r0 to r15, not '1'"
  expect refusal("out r16") == "1: expected r0 to r15, not 'r16'"
  expect refusal("out 4294967296") == "1: expected a label or a 32-bit number, not '4294967296'"
  expect refusal("out -2147483649") == "1: expected a label or a 32-bit number, not '-2147483649'"
  expect refusal("beq r1, r2, r3") == "1: expected a label or a 32-bit number, not 'r3'"
  expect refusal("load r1, r2") == "1: expected an address in brackets, not 'r2'"
  expect refusal("jmp away") == "1: 'away' isn't defined"
  expect refusal("a:\na: halt") == "2: 'a' is defined twice"
  expect refusal("r1: halt") == "1: 'r1' can't be a label"
  expect refusal(".word") == "1: .word needs at least one value"
  expect refusal(".space -1") == "1: expected a number of words, not '-1'"
  expect refusal(".word 1\n.space 16777216")
    == "2: code and data can each have at most 16,777,216 words"
}

test "only a CR and the LF just after it are one ending" {
  (endings, line_number) = each(("\r\n", 2), ("\n\r", 3), ("\r\r", 3), ("\r\r\n", 3), ("\r\n\n", 3))
  expect refusal("halt{endings}fly") == "{line_number}: 'fly' isn't an instruction"
}

test "damaged text is assembled or refused, without a panic" (position: u8, patch: Text) {
  source = "t: .word 1, -2\n.space 3\nl: load r1, [r2+t] ; c\nblt r1, 0x10, l\ncall r3, l\nhalt"
  at = Int(position) % source.size
  _ = refusal("{source[..at]}{patch}{source[at + 1..]}")
}

fn behavior(source: Str) -> reference.Behavior {
  run = examples.of(source).run
  reference.Behavior { length: run.cycles.size, outputs: run.outputs.map(word => Int(word)) }
}

test "each operation gives an answer that was worked out by hand" {
  (mnemonic, answer) = each(
    ("add", 0xffff_fff3),
    ("sub", 0xffff_ffe7),
    ("mul", 0xffff_ff8e),
    ("div", 0x2aaa_aaa7),
    ("rem", 3),
    ("and", 4),
    ("or", 0xffff_ffef),
    ("xor", 0xffff_ffeb),
    ("shl", 0xffff_fb40),
    ("shr", 0x03ff_ffff),
    ("sar", 0xffff_ffff),
  )
  expect behavior("{mnemonic} r1, -19, 6\nout r1").outputs == [answer]
}

const edge_values = ["0", "1", "5", "31", "33", "0x7fffffff", "0x80000000", "-7", "-1"]

// Returns every way to write two operands, if r1 holds `a` and r2 holds `b`.
fn operand_pairs(a: Str, b: Str) -> List<Text> {
  ["r1, r2", "r1, {b}", "{a}, r2", "{a}, {b}", "r1, r1"]
}

test "each operation does what README.md says, however its operands are written" {
  mnemonic = each("add", "sub", "mul", "div", "rem", "and", "or", "xor", "shl", "shr", "sar")
  (a, b) = (each(edge_values), each(edge_values))
  for operands in operand_pairs(a, b) {
    source = "mov r1, {a}\nmov r2, {b}\n{mnemonic} r1, {operands}\nout r1\nout r2"
    expect behavior(source) == reference.run(source)
  }
}

test "each branch is taken when README.md says, however its operands are written" {
  mnemonic = each("beq", "bne", "blt", "bge", "bltu", "bgeu")
  (a, b) = (each(edge_values), each(edge_values))
  for operands in operand_pairs(a, b) {
    source = "mov r1, {a}\nmov r2, {b}\n{mnemonic} {operands}, end\nout 0\nend:"
    expect behavior(source) == reference.run(source)
  }
}

test "loads and stores reach the address that README.md says, however it's written" {
  place = each("[1]", "[r1]", "[r1+1]", "[r1-1]", "[r1+-2]", "[r1--1]", "[3-1]", "[-1+2]", "[r2+3]")
  source = ".word 10, 11, 12, 13\nmov r1, 2\nmov r2, -3\nload r3, {place}\nstore 99, {place}\n"
    + "out r3\nagain: load r3, [r0]\nout r3\nadd r0, r0, 1\nbltu r0, 4, again"
  expect behavior(source) == reference.run(source)
}

test "a generated program runs as its text says" (seed: Int) {
  source = examples.generated(seed).source
  expect behavior(source) == reference.run(source)
}

test "a generated program runs as its text says, if its lines end with CR or CR LF" (seed: Int) {
  source = examples.generated(seed).source.replace("\n", each("\r", "\r\n"))
  expect behavior(source) == reference.run(source)
}

test "moving a program's data changes nothing, or is refused if it takes a target" (seed: Int) {
  expected = reference.run(examples.generated(seed).source)
  spread = examples.generated_code(seed).replace(": ", ":\n")
  code = spread.lines()
  for at in 0..=code.size {
    moved = "{code[..at].join("\n")}\n{examples.generated_data}\n{code[at..].join("\n")}"

    // The labels just above the data now name it.
    first_label = (code[..at].find_last_where(line => not line.ends_with(":")) else -1) + 1
    takes_a_target = code[first_label..at].any(label => {
      code.any(line => line.ends_with(" {label.trim_suffix(":")}"))
    })

    if takes_a_target {
      expect refusal(moved).contains("names data, not code")
    } else {
      expect behavior(moved) == expected
    }
  }
}

test "a target has to name code and an address data, but a value may name either" {
  (named, rest) = each(
    ("code", "halt\nx:\nhalt"),
    ("code", ".word 0\nx: halt"),
    ("code", ".word 0\nhalt\nx:"),
    ("data", "x:\n.word 0"),
    ("data", "x: y:\n.space 1\nhalt"),
  )
  (wanted, uses) = each(
    ("code", "jmp x|call r1, x|beq r1, 0, x|bgeu r1, 0, x"),
    ("data", "load r1, [x]|load r1, [x+1]|load r1, [x-1]|load r1, [r2+x]|load r1, [r2-x]"),
    ("data", "store 0, [x]|store 0, [x+1]|store 0, [x-1]|store 0, [r2+x]|store 0, [r2-x]"),
    (named, "mov r1, x|add r1, x, x|out x|store x, [r1]|bltu x, x, 0|.word x"),
  )
  for line in uses.split('|') {
    expect refusal("{line}\n{rest}")
      == if named == wanted {
        ""
      } else {
        "1: 'x' names {named}, not {wanted}; a label names whatever comes after it"
      }
  }
}

// The kinds of line that may stand around a label. `words` is none for a line that isn't data.
table Line            | text: Str        | instructions: Int | words: Int? {
  blank               | ""               | 0                 | none
  comment             | "  ; out 1"      | 0                 | none
  label               | "NAME:"          | 0                 | none
  instruction         | "out 1"          | 1                 | none
  labeled_instruction | "NAME: halt"     | 1                 | none
  word                | ".word 7, 8"     | 0                 | 2
  labeled_space       | "NAME: .space 3" | 0                 | 3
  empty_space         | ".space 0"       | 0                 | 0
}

fn Line.is_data(self) -> Bool { @words is not none }
fn Line.is_statement(self) -> Bool { @is_data() or @instructions > 0 }

type Lines = List<Line> where it.size <= 5
type Meaning = code(Int) | data(Int) | in_doubt(Int)

// What README.md says of a label that's on lines[at].
fn meaning(lines: [Line], at: Int) -> Meaning {
  above = lines[..at]
  next = lines[at..].first_where(line => line.is_statement())
  if next?.is_data() == true { return :data(above.sum(line => line.words else 0)) }

  address = above.sum(line => line.instructions)
  follows_data = above.last_where(line => line.is_statement())?.is_data() == true
  if follows_data and not lines[at].is_statement() { :in_doubt(address) } else { :code(address) }
}

const targets: List<Text> = ["jmp x", "call r1, x", "beq r1, 0, x", "bgeu r1, 0, x"]

const addresses: List<Text> = [
  "load r1, [x]", "load r1, [x-1]", "load r1, [r2+x]", "store 0, [r2-x]",
]

const values: List<Text> = [
  "mov r1, x", "add r1, r1, x", "sub r1, x, x", "out x", "store x, [r1]", "bltu x, r1, 0",
  "bltu r1, x, 0", ".word x, 1", ".word 1, x",
]

// Returns the address that x stands for in this use, or fails as the assembler should.
fn Meaning.address_in(self, use: Str) -> Int {
  hint = "a label names whatever comes after it"
  match self {
    :code(_) if addresses.has(use) => fail Mistake { message: "'x' names code, not data; {hint}" }
    :data(_) if targets.has(use) => fail Mistake { message: "'x' names data, not code; {hint}" }
    :in_doubt(_) if not targets.has(use) => fail Mistake { message: doubt_about("x") }
    :code(address) | :data(address) | :in_doubt(address) => address
  }
}

// Writes out the lines, with the label x at the start of one, and `use` in place of one's text.
fn source_of(lines: [Line], label_at: Int, use_at: Int, use: Str) -> Text {
  var texts = List.filled_by(lines.size, at => lines[at].text.replace("NAME", "l{at}"))
  texts[use_at] = use
  texts[label_at] = "x: {texts[label_at]}"
  texts.join("\n")
}

test "wherever a label and its use stand, it's the right address or it's refused" (others: Lines) {
  for use in targets + addresses + values {
    for use_at in 0..=others.size {
      var lines = copy others
      lines.insert(use_at, if use.starts_with(".word") { :word } else { :instruction })
      for label_at in 0..lines.size {
        source = source_of(lines, label_at, use_at, use)
        address = meaning(lines, label_at).address_in(use) catch mistake {
          expect refusal(source) == "{use_at + 1}: {mistake.message}"
          continue
        }

        with_number = source_of(lines, label_at, use_at, use.replace("x", "{address}"))
        expect assemble(source).program == assemble(with_number).program
      }
    }
  }
}

test "a label's span goes past code and unlabeled data, and ends at any labeled data" {
  source = """
    a: b:  .word 1, 2
    doubt:
    code:  out 1
           .space 3
    empty: .space 0
    alone:
           .word 4
    end:   .space 0
    """
  labels = assemble(source).labels
  (label, start, size) =
    each(("a", 0, 5), ("b", 0, 5), ("empty", 5, 0), ("alone", 5, 1), ("end", 6, 0))
  expect labels.span(label) == Span { start: Word(start), size: Word(size) }
  expect labels.span("doubt") fails Mistake { message: doubt_about("doubt") }
  expect labels.span("code") fails Mistake { .. }
  expect labels.span("5") fails Mistake { message: "'5' isn't defined" }
}

// How many words of data there are from lines[at] on, before the next data that has a label.
fn room_from(lines: [Line], at: Int) -> Int {
  var room: Int? = none, is_labeled = false
  for line in lines[at..] {
    if line.text.starts_with("NAME") { is_labeled = true }
    if line.words is some(words) {
      if is_labeled and room is not none { break }
      room = (room else 0) + words
    }

    if line.is_statement() { is_labeled = false }
  }

  room else panic("the label should name data")
}

test "wherever a label stands, it has the right span or it's refused" (lines: Lines) {
  for at, line in lines {
    source = source_of(lines, label_at: at, use_at: at, line.text.replace("NAME", "l{at}"))
    labels = assemble(source).labels
    address = meaning(lines, at).address_in(addresses[0]) catch mistake {
      expect labels.span("x") fails Mistake { message: mistake.message }
      continue
    }

    expect labels.span("x") == Span { start: Word(address), size: Word(room_from(lines, at)) }
  }
}
