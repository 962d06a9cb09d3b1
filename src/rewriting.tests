import ./assembler { encoded }
import ./examples

test "the idioms for zero read no register" {
  expect encoded("xor r1, r2, r2") == Instruction { action: :compute(:bit_xor, 1) }
  expect encoded("sub r1, r2, r2") == Instruction { action: :compute(:subtract, 1) }
  expect encoded("xor r1, r2, r3").left == :register(2)
  expect encoded("and r1, r2, r2").left == :register(2)
}

test "a constant mask or shift needs just the bits that can do harm, however it's written" {
  distance = each(0..32)
  power = 1 << distance
  line = each(
    "and r2, r1, {power - 1}",
    "rem r2, r1, {power}",
    "shr r2, r1, {distance}",
    "div r2, r1, {power}",
    "shl r2, r1, {distance}",
    "mul r2, r1, {power}",
    "mul r2, {power}, r1",
  )
  example = examples.of("mov r1, 0x9e3779b9\n{line}\nout r2")
  marked = example.history()[1][1]
  for bit in 0..32 {
    var flipped = [Word(0); 16]
    flipped[1] = Word(1 << bit)
    does_harm = example.outputs_with_flips(1, flipped, max_cycles: 3) != example.run.outputs
    expect does_harm == (marked & flipped[1] != 0)
  }
}

test "a label's address counts as a power of two, as a number does" {
  expect encoded(".space 8\nsize: .space 0\nrem r1, r2, size") == encoded("and r1, r2, 7")
}

test "other arithmetic on a register is left as it's written" {
  (mnemonic, operation) = each(("mul", Operation.multiply), ("div", :divide), ("rem", :remainder))
  other: Word = each(0, 3, 6, 255, 257, 0x7fff_ffff, 0x8000_0001, 0xffff_ff00, 0xffff_ffff)
  action = machine.Action.compute(operation, 1)
  expect encoded("{mnemonic} r1, r2, {other}")
    == Instruction { action, left: :register(2), right: :constant(other) }

  first = if operation is :multiply { other } else { Word(1 << each(0..32)) }
  expect encoded("{mnemonic} r1, {first}, r2")
    == Instruction { action, left: :constant(first), right: :register(2) }
}
