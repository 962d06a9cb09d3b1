test "arithmetic wraps around" {
  expect Operation.add.apply(all_bits, 2) == 1
  expect Operation.subtract.apply(1, 2) == all_bits
  expect Operation.multiply.apply(0x1_0001, 0x1_0000) == 0x1_0000
}

test "division is unsigned, and has an answer for zero" {
  expect Operation.divide.apply(all_bits, 2) == 0x7fff_ffff
  expect Operation.remainder.apply(17, 5) == 2
  expect Operation.divide.apply(17, 0) == all_bits
  expect Operation.remainder.apply(17, 0) == 17
}

test "logic works a bit at a time" {
  expect Operation.bit_and.apply(0b1100, 0b1010) == 0b1000
  expect Operation.bit_or.apply(0b1100, 0b1010) == 0b1110
  expect Operation.bit_xor.apply(0b1100, 0b1010) == 0b0110
}

test "shifts agree with those of wider integers" (word: Word, distance: u8) {
  by = Int(distance) % 32
  expect Operation.shift_left.apply(word, distance) == u32.wrap(Int(word) << by)
  expect Operation.shift_right.apply(word, distance) == u32.wrap(Int(word) >> by)
  expect Operation.shift_right_signed.apply(word, distance) == u32.wrap(Int(i32.wrap(word)) >> by)
}

test "comparisons are signed unless they say otherwise" (left: i32, right: i32) {
  (a, b) = (u32.wrap(left), u32.wrap(right))
  expect Condition.equal.holds(a, b) == (left == right)
  expect Condition.unequal.holds(a, b) == (left != right)
  expect Condition.less.holds(a, b) == (left < right)
  expect Condition.at_least.holds(a, b) == (left >= right)
  expect Condition.less_unsigned.holds(a, b) == (a < b)
  expect Condition.at_least_unsigned.holds(a, b) == (a >= b)
}
