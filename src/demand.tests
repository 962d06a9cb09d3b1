test "a mask hides the bits that it forces" {
  expect of_operation(:bit_and, 0xab, 0x0f, all_bits).left == 0x0f
  expect of_operation(:bit_or, 0xab, 0x0f, 0xff).left == 0xf0
}

test "of two bits that hide each other, one stays vulnerable" {
  expect of_operation(:bit_and, 0, 0, 1) == Demand { right: 1 }
  expect of_operation(:bit_or, 1, 1, 1) == Demand { right: 1 }
}

test "bits that are shifted out are harmless" {
  expect of_operation(:shift_left, 0, 24, all_bits) == Demand { left: 0xff, right: 31 }
  expect of_operation(:shift_right, 0, 24, all_bits).left == 0xff00_0000
  expect of_operation(:shift_right_signed, 0, 24, 0x01).left == 0x0100_0000
  expect of_operation(:shift_right_signed, 0, 24, 0x100).left == sign_bit
}

test "a sum needs lower bits only as far as a carry could come from" {
  expect of_operation(:add, 0, 0, 0x80) == both(0xc0)
  expect of_operation(:add, 0x70, 0, 0x80) == both(0xf8)
  expect of_operation(:add, all_bits, 0, sign_bit) == both(all_bits)
  expect of_operation(:subtract, 0, 0, 0x80) == both(0xff)
  expect of_operation(:multiply, 3, 5, 0x80) == both(0xff)
}

test "a comparison is decided by the highest bit that differs" {
  expect of_branch(:less, 0x13, 0x0a) == both(0xffff_fff0)
  expect of_branch(:unequal, 0x13, 0x0a) == both(0x10)
  expect of_branch(each(Condition.all), 7, 7) == both(all_bits)
}

test "noise in the other bits changes nothing that's wanted" (
  operation: Operation,
  left: Word,
  right: Word,
  wanted: Mask,
  noise: (Word, Word),
) {
  needed = of_operation(operation, left, right, wanted)
  noisy = operation.apply(left ^ (noise.0 & ~needed.left), right ^ (noise.1 & ~needed.right))
  expect noisy & wanted == operation.apply(left, right) & wanted
}
