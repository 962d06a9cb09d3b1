import ./examples

// Returns the vulnerable bits of r1 before each cycle.
fn history_of_r1(source: Str) -> List<Mask> { examples.of(source).history().map(masks => masks[1]) }

test "a value is vulnerable from when it's written until its last use" {
  expect history_of_r1("mov r1, 5\nmov r2, 6\nout r1\nout r2") == [0, all_bits, all_bits, 0]
}

test "an overwritten value is harmless" {
  overwrite = each("mov r1, 6", "xor r1, r1, r1", "load r1, [0]", "call r1, 2")
  expect history_of_r1(".word 0\nmov r1, 5\n{overwrite}\nout r1") == [0, 0, all_bits]
}

test "a value that only feeds an unused one is harmless" {
  expect history_of_r1("mov r1, 5\nadd r2, r1, 1\ndiv r3, r2, r1\nout 0") == [0, 0, 0, 0]
}

test "bits that a later mask removes are harmless" {
  expect history_of_r1("mov r1, 5\nshr r2, r1, 8\nand r2, r2, 0x0f\nout r2") == [0, 0x0f00, 0, 0]
  expect history_of_r1("mov r2, 0xf0\nand r3, r1, r2\nout r3") == [0xf0, 0xf0, 0]
}

test "a constant is the mask on whichever side it's written" {
  expect history_of_r1("and r3, {each("r1, 0xf0", "0xf0, r1")}\nout r3")[0] == 0xf0
  expect history_of_r1("mov r1, -1\nor r3, {each("r1, 0xf0", "0xf0, r1")}\nout r3")[1]
    == 0xffff_ff0f
}

test "of two registers the right one is the mask, so its zeros stay vulnerable" {
  expect history_of_r1("mov r2, 0xf0\nand r3, r2, r1\nout r3") == [all_bits, all_bits, 0]
}

test "bits are followed through memory" {
  use = "load r2, [0]\nand r2, r2, 0xff\nout r2"
  expect history_of_r1(".word 0\nstore r1, [0]\n{use}")[0] == 0xff
  expect history_of_r1(".word 0\nstore r1, [0]\nstore 1, [0]\n{use}")[0] == 0
  expect history_of_r1(".word 0, 0\nstore r1, [1]\n{use}")[0] == 0
}

test "addresses and branches are vulnerable, even with no output" {
  use = each("load r2, [r1]", "store 0, [r1]", "beq r1, 0, 1")
  expect history_of_r1(".word 0\n{use}") == [all_bits]
  expect history_of_r1("mov r1, 2\n{each("jmp r1", "call r1, r1")}") == [0, all_bits]
}

test "a flip that's copied to both sides of a mask is still caught" {
  expect history_of_r1("mov r2, r1\nand r3, r1, r2\nout r3")[0] == all_bits
}

test "flipping any one harmless bit changes nothing" {
  example = examples.generated(each(0..25))
  for cycle, masks in example.history() {
    for register in 0..7 {
      for bit in 0..32 {
        var flipped: Masks = [0; register_count]
        flipped[register] = 1 << bit
        if masks[register] & flipped[register] != 0 { continue }
        expect example.outputs_with_flips(cycle, flipped, example.run.cycles.size)
          == example.run.outputs
      }
    }
  }
}

test "flipping all of a moment's harmless bits at once changes nothing" (seed: Int) {
  example = examples.generated(seed)
  for cycle, masks in example.history() {
    var flipped = copy masks
    for edit mask in flipped { mask = ~mask }
    expect example.outputs_with_flips(cycle, flipped, example.run.cycles.size)
      == example.run.outputs
  }
}
