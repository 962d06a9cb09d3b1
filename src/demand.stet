// Which bits of an instruction's operands matter, given which bits of its result do.
//
// One flipped bit can be copied and spread before it arrives here, and then corrupt many bits of
// both operands. So each rule has to hold when all the bits that it leaves out are wrong at once.
import ./alu { Condition, Operation, Word, all_bits, shift_distance, sign_bit }

part proofs/demand

// A set of a word's bits.
pub type Mask = u32

pub data Demand { left: Mask = 0, right: Mask = 0 }

pub spec fn has_bit(mask: Mask, bit: Int) -> Bool {
  0 <= bit < alu.word_bits and (mask >> bit) & 1 == 1
}

pub spec fn agree(a: Word, b: Word, mask: Mask) -> Bool { a & mask == b & mask }

// `wanted` has the bits of the result that matter, and `left` and `right` are the operands' values.
pub inline fn of_operation(operation: Operation, left: Word, right: Word, wanted: Mask) -> Demand {
  // A result that nothing uses makes nothing vulnerable.
  claim if wanted == 0 { result == Demand {} }

  // A bit that a mask removes is harmless.
  claim if operation is :bit_and { result.left & ~right == 0 }
  claim if operation is :bit_or { result.left & right == 0 }

  if wanted == 0 { return Demand {} }
  distance = shift_distance(right)
  match operation {
    :add => both(with_carries(wanted, passes_carry: left ^ right))
    :subtract => both(with_carries(wanted, passes_carry: ~(left ^ right)))
    :multiply => both(with_lower_bits(wanted))
    :divide | :remainder => both(all_bits)

    // Where both operands would hide each other's bit, one of them has to stay right. That's the
    // right one, which is taken to be the mask.
    :bit_and => Demand { left: wanted & right, right: wanted & (left | ~right) }
    :bit_or => Demand { left: wanted & ~right, right: wanted & (~left | right) }
    :bit_xor => both(wanted)
    :shift_left => Demand { left: wanted >> distance, right: alu.distance_bits }
    :shift_right => Demand { left: wanted <<% distance, right: alu.distance_bits }
    :shift_right_signed => Demand {
      left: before_signed_shift(wanted, distance),
      right: alu.distance_bits,
    }
  }
}

// The highest bit at which the operands differ decides a comparison. It's enough to show that
// they're unequal, and with the bits above it, which one is less.
pub inline fn of_branch(condition: Condition, left: Word, right: Word) -> Demand {
  if left == right { return both(all_bits) }
  lower_bits = with_lower_bits(left ^ right) >> 1
  both(if condition is :equal | :unequal { (left ^ right) & ~lower_bits } else { ~lower_bits })
}

inline fn both(mask: Mask) -> Demand { Demand { left: mask, right: mask } }

// The result's top bits are all copies of the sign.
inline fn before_signed_shift(wanted: Mask, distance: Int) -> Mask {
  require 0 <= distance < alu.word_bits

  wants_a_copy = wanted & ~(all_bits >> distance) != 0
  (wanted <<% distance) | if wants_a_copy { sign_bit } else { 0 }
}

// Adds every bit below the mask's highest.
inline fn with_lower_bits(mask: Mask) -> Mask { Mask((u64(1) << mask.bit_width()) - 1) }

// Adds the bits that can carry into a wanted bit of a sum. That's the one below it, and so on down
// for as long as each passes on the carry that it receives. Each round doubles the distance
// covered.
inline fn with_carries(wanted: Mask, passes_carry: Mask) -> Mask {
  var needs_carry = wanted, passes = passes_carry
  for round in 0..5 {
    needs_carry |= (needs_carry >> (1 << round)) & passes
    passes &= passes >> (1 << round)
  }

  needs_carry | (needs_carry >> 1)
}

// Corrupting any of the bits that `of_operation` leaves out changes no wanted bit of the result.
pub proof fn operation_ignores_the_rest(
  operation: Operation,
  left: Word,
  right: Word,
  wanted: Mask,
  bad_left: Word,
  bad_right: Word,
) {
  require agree(left, bad_left, of_operation(operation, left, right, wanted).left)
  require agree(right, bad_right, of_operation(operation, left, right, wanted).right)
  claim agree(operation.apply(left, right), operation.apply(bad_left, bad_right), wanted)

  if wanted == 0 { return }
  if operation is :multiply {
    products_agree(left, right, bad_left, bad_right, wanted)
  } else if operation is :shift_left | :shift_right | :shift_right_signed {
    shifts_agree(left, bad_left, shift_distance(right), wanted)
    if operation is :shift_right_signed {
      signed_shifts_agree(left, bad_left, shift_distance(right), wanted)
    }
  }
}

// Corrupting any of the bits that `of_branch` leaves out doesn't change which way the branch goes.
pub proof fn branch_ignores_the_rest(
  condition: Condition,
  left: Word,
  right: Word,
  bad_left: Word,
  bad_right: Word,
) {
  require agree(left, bad_left, of_branch(condition, left, right).left)
  require agree(right, bad_right, of_branch(condition, left, right).right)
  claim condition.holds(left, right) == condition.holds(bad_left, bad_right)
}
