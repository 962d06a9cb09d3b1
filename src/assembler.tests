fn encoded(line: Str) -> Instruction { assemble(line).program.code[0] }

// Returns the error as its line and message, or "" if there's none.
fn refusal(source: Str) -> Text {
  _ = assemble(source) catch error { return "{error.line_number}: {error.message}" }
  ""
}

test "operands are registers, or numbers in three bases" {
  expect encoded("add r1, r15, 0x1F")
    == Instruction { action: :compute(:add, 1), left: :register(15), right: :constant(31) }
  expect encoded("out 0b101").left == :constant(5)
  expect encoded("out 4294967295").left == :constant(0xffff_ffff)
  expect encoded("out -2147483648").left == :constant(0x8000_0000)
}

test "an address is a base and an offset" {
  expect encoded("load r1, [r2]") == Instruction { action: :load(1, 0), left: :register(2) }
  expect encoded("load r1, [ 7 + 2 ]") == Instruction { action: :load(1, 2), left: :constant(7) }
  expect encoded("store r1, [r2-1]")
    == Instruction { action: :store(0xffff_ffff), left: :register(2), right: :register(1) }
}

test "a label names the code or data that follows it" {
  source = """
    ; A comment: it may hold anything.
    first:  .word 5, second, done
            out   second  ; So may this one.
    second:
            .space 2
    a: b:   bne r1, 0, b
            halt
    done:
    """
  assembly = assemble(source)
  expect assembly.program.memory == [5, 3, 3, 0, 0]
  expect assembly.program.code == [
    Instruction { action: :output, left: :constant(3) },
    Instruction { action: :branch(:unequal, 1), left: :register(1) },
    Instruction { action: :jump, left: :constant(3) },
  ]
  expect assembly.origins[0] == Origin { line_number: 3, text: "out second" }
}

test "the idioms for zero read no register" {
  expect encoded("xor r1, r2, r2") == Instruction { action: :compute(:bit_xor, 1) }
  expect encoded("sub r1, r2, r2") == Instruction { action: :compute(:subtract, 1) }
  expect encoded("xor r1, r2, r3").left == :register(2)
  expect encoded("and r1, r2, r2").left == :register(2)
}

test "each mistake is reported with its line" {
  expect refusal("halt\n\nfly r1") == "3: 'fly' isn't an instruction"
  expect refusal("add r1, r2") == "1: add takes 3 operands, not 2"
  expect refusal("mov 1, 2") == "1: expected r0 to r15, not '1'"
  expect refusal("out r16") == "1: expected r0 to r15, not 'r16'"
  expect refusal("out 4294967296") == "1: expected a label or a 32-bit number, not '4294967296'"
  expect refusal("out -2147483649") == "1: expected a label or a 32-bit number, not '-2147483649'"
  expect refusal("beq r1, r2, r3") == "1: expected a label or a 32-bit number, not 'r3'"
  expect refusal("load r1, r2") == "1: expected an address in brackets, not 'r2'"
  expect refusal("jmp away") == "1: 'away' isn't defined"
  expect refusal("a:\na: halt") == "2: 'a' is defined twice"
  expect refusal("r1: halt") == "1: 'r1' can't be a label"
  expect refusal(".word") == "1: .word needs at least one value"
  expect refusal(".space -1") == "1: expected a number of words, not '-1'"
  expect refusal(".word 1\n.space 16777216")
    == "2: code and data can each have at most 16,777,216 words"
}

test "damaged text is assembled or refused, without a panic" (position: u8, patch: Text) {
  source = "t: .word 1, -2\n.space 3\nl: load r1, [r2+t] ; c\nblt r1, 0x10, l\ncall r3, l\nhalt"
  at = Int(position) % source.size
  _ = refusal("{source[..at]}{patch}{source[at + 1..]}")
}
