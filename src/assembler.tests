import ./examples
import ./machine { Instruction, Operand }
import ./reference

pub fn encoded(line: Str) -> Instruction { assemble(line).program.code[0] }

// Returns the error as its line and message, or "" if there's none.
pub fn refusal(source: Str) -> Text {
  _ = assemble(source) catch error { return "{error.line_number}: {error.message}" }
  ""
}

test "operands are registers, or numbers in three bases" {
  expect encoded("add r1, r15, 0x1F")
    == Instruction { action: :compute(:add, 1), left: :register(15), right: :constant(31) }
  expect encoded("out 0b101").left == :constant(5)
  expect encoded("out 4294967295").left == :constant(0xffff_ffff)
  expect encoded("out -2147483648").left == :constant(0x8000_0000)
}

test "an address is a base and an offset" {
  expect encoded("load r1, [r2]") == Instruction { action: :load(1, 0), left: :register(2) }
  expect encoded("load r1, [ 7 + 2 ]") == Instruction { action: :load(1, 2), left: :constant(7) }
  expect encoded("store r1, [r2-1]")
    == Instruction { action: :store(0xffff_ffff), left: :register(2), right: :register(1) }
}

test "a minus sign at the start of an address belongs to its base" {
  minus_one = Operand.constant(0xffff_ffff)
  expect encoded("load r1, [-1]") == Instruction { action: :load(1, 0), left: minus_one }
  expect encoded("load r1, [ -1 - -3 ]") == Instruction { action: :load(1, 3), left: minus_one }
  expect refusal("load r1, [-]") == "1: expected a label or a 32-bit number, not '-'"
  expect refusal("load r1, []") == "1: expected a label or a 32-bit number, not ''"
}

test "a label names the code or data that follows it" {
  source = """
    ; A comment: it may hold anything.
    first:  .word 5, second, done
            out   second  ; So may this one.
    second:
            .space 2
    a: b:   bne r1, 0, b
            halt
    done:
    """
  assembly = assemble(source)
  expect assembly.program.memory == [5, 3, 3, 0, 0]
  expect assembly.program.code == [
    Instruction { action: :output, left: :constant(3) },
    Instruction { action: :branch(:unequal, 1), left: :register(1) },
    Instruction { action: :jump, left: :constant(3) },
  ]
  expect assembly.origins[0] == Origin { line_number: 3, text: "out second" }
}

test "each mistake is reported with its line" {
  expect refusal("halt\n\nfly r1") == "3: 'fly' isn't an instruction"
  expect refusal("add r1, r2") == "1: add takes 3 operands, not 2"
  expect refusal("mov 1, 2") == "1: expected r0 to r15, not '1'"
  expect refusal("out r16") == "1: expected r0 to r15, not 'r16'"
  expect refusal("out 4294967296") == "1: expected a label or a 32-bit number, not '4294967296'"
  expect refusal("out -2147483649") == "1: expected a label or a 32-bit number, not '-2147483649'"
  expect refusal("beq r1, r2, r3") == "1: expected a label or a 32-bit number, not 'r3'"
  expect refusal("load r1, r2") == "1: expected an address in brackets, not 'r2'"
  expect refusal("jmp away") == "1: 'away' isn't defined"
  expect refusal("a:\na: halt") == "2: 'a' is defined twice"
  expect refusal("r1: halt") == "1: 'r1' can't be a label"
  expect refusal(".word") == "1: .word needs at least one value"
  expect refusal(".space -1") == "1: expected a number of words, not '-1'"
  expect refusal(".word 1\n.space 16777216")
    == "2: code and data can each have at most 16,777,216 words"
}

test "only a CR and the LF just after it are one ending" {
  (endings, line_number) = each(("\r\n", 2), ("\n\r", 3), ("\r\r", 3), ("\r\r\n", 3), ("\r\n\n", 3))
  expect refusal("halt{endings}fly") == "{line_number}: 'fly' isn't an instruction"
}

test "damaged text is assembled or refused, without a panic" (position: u8, patch: Text) {
  source = "t: .word 1, -2\n.space 3\nl: load r1, [r2+t] ; c\nblt r1, 0x10, l\ncall r3, l\nhalt"
  at = Int(position) % source.size
  _ = refusal("{source[..at]}{patch}{source[at + 1..]}")
}

pub fn behavior(source: Str) -> reference.Behavior {
  run = examples.of(source).run
  reference.Behavior { length: run.cycles.size, outputs: run.outputs.map(word => Int(word)) }
}

test "each operation gives an answer that was worked out by hand" {
  (mnemonic, answer) = each(
    ("add", 0xffff_fff3),
    ("sub", 0xffff_ffe7),
    ("mul", 0xffff_ff8e),
    ("div", 0x2aaa_aaa7),
    ("rem", 3),
    ("and", 4),
    ("or", 0xffff_ffef),
    ("xor", 0xffff_ffeb),
    ("shl", 0xffff_fb40),
    ("shr", 0x03ff_ffff),
    ("sar", 0xffff_ffff),
  )
  expect behavior("{mnemonic} r1, -19, 6\nout r1").outputs == [answer]
}

const edge_values = ["0", "1", "5", "31", "33", "0x7fffffff", "0x80000000", "-7", "-1"]

// Returns every way to write two operands, if r1 holds `a` and r2 holds `b`.
fn operand_pairs(a: Str, b: Str) -> List<Text> {
  ["r1, r2", "r1, {b}", "{a}, r2", "{a}, {b}", "r1, r1"]
}

test "each operation does what README.md says, however its operands are written" {
  mnemonic = each("add", "sub", "mul", "div", "rem", "and", "or", "xor", "shl", "shr", "sar")
  (a, b) = (each(edge_values), each(edge_values))
  for operands in operand_pairs(a, b) {
    source = "mov r1, {a}\nmov r2, {b}\n{mnemonic} r1, {operands}\nout r1\nout r2"
    expect behavior(source) == reference.run(source)
  }
}

test "each branch is taken when README.md says, however its operands are written" {
  mnemonic = each("beq", "bne", "blt", "bge", "bltu", "bgeu")
  (a, b) = (each(edge_values), each(edge_values))
  for operands in operand_pairs(a, b) {
    source = "mov r1, {a}\nmov r2, {b}\n{mnemonic} {operands}, end\nout 0\nend:"
    expect behavior(source) == reference.run(source)
  }
}

test "loads and stores reach the address that README.md says, however it's written" {
  place = each("[1]", "[r1]", "[r1+1]", "[r1-1]", "[r1+-2]", "[r1--1]", "[3-1]", "[-1+2]", "[r2+3]")
  source = ".word 10, 11, 12, 13\nmov r1, 2\nmov r2, -3\nload r3, {place}\nstore 99, {place}\n"
    + "out r3\nagain: load r3, [r0]\nout r3\nadd r0, r0, 1\nbltu r0, 4, again"
  expect behavior(source) == reference.run(source)
}

test "a generated program runs as its text says" (seed: Int) {
  source = examples.generated(seed).source
  expect behavior(source) == reference.run(source)
}

test "a generated program runs as its text says, if its lines end with CR or CR LF" (seed: Int) {
  source = examples.generated(seed).source.replace("\n", each("\r", "\r\n"))
  expect behavior(source) == reference.run(source)
}

test "moving a program's data changes nothing, or is refused if it takes a target" (seed: Int) {
  expected = reference.run(examples.generated(seed).source)
  spread = examples.generated_code(seed).replace(": ", ":\n")
  code = spread.lines()
  for at in 0..=code.size {
    moved = "{code[..at].join("\n")}\n{examples.generated_data}\n{code[at..].join("\n")}"

    // The labels just above the data now name it.
    first_label = (code[..at].find_last_where(line => not line.ends_with(":")) else -1) + 1
    takes_a_target = code[first_label..at].any(label => {
      code.any(line => line.ends_with(" {label.trim_suffix(":")}"))
    })

    if takes_a_target {
      expect refusal(moved).contains("names data, not code")
    } else {
      expect behavior(moved) == expected
    }
  }
}
