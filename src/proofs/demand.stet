// Lemmas for the operations that can't be settled a bit at a time.
part of demand

proof fn shifts_agree(word: Word, bad: Word, distance: Int, wanted: Mask) {
  require 0 <= distance < 32
  claim if agree(word, bad, wanted >> distance) {
    agree(word <<% distance, bad <<% distance, wanted)
  } by {
    cases distance
  }

  claim if agree(word, bad, wanted <<% distance) {
    agree(word >> distance, bad >> distance, wanted)
  }
}

proof fn signed_shifts_agree(word: Word, bad: Word, distance: Int, wanted: Mask) {
  require 0 <= distance < 32, agree(word, bad, before_signed_shift(wanted, distance))
  claim agree(alu.shift_in_sign(word, distance), alu.shift_in_sign(bad, distance), wanted)

  top = ~(all_bits >> distance)
  union_agrees(word, bad, wanted <<% distance, if wanted & top != 0 { sign_bit } else { 0 })
  shifts_agree(word, bad, distance, wanted)
  filling_agrees(word >> distance, bad >> distance, top, wanted)
}

pub proof fn union_agrees(a: Word, b: Word, first: Mask, second: Mask) {
  claim agree(a, b, first | second) == (agree(a, b, first) and agree(a, b, second))
}

pub proof fn flip_agrees(word: Word, bit: Int, mask: Mask) {
  require 0 <= bit < 32, not has_bit(mask, bit)
  claim agree(word, word ^ Word(1 << bit), mask)
}

proof fn filling_agrees(a: Word, b: Word, fill: Mask, wanted: Mask) {
  require agree(a, b, wanted)
  claim agree(a | fill, b | fill, wanted)
  claim if wanted & fill == 0 { agree(a | fill, b, wanted) and agree(a, b | fill, wanted) }
}

// The low bits of a product depend only on the low bits of its factors.
proof fn products_agree(a: Word, b: Word, bad_a: Word, bad_b: Word, wanted: Mask) {
  require agree(a, bad_a, with_lower_bits(wanted)), agree(b, bad_b, with_lower_bits(wanted))
  claim agree(a *% b, bad_a *% bad_b, wanted)

  width = wanted.bit_width()
  modulus = 1 << width
  low_bits_are_remainder(a, wanted)
  low_bits_are_remainder(b, wanted)
  low_bits_are_remainder(bad_a, wanted)
  low_bits_are_remainder(bad_b, wanted)
  low_bits_are_remainder(a *% b, wanted)
  low_bits_are_remainder(bad_a *% bad_b, wanted)
  product_of_remainders(a, b, modulus)
  product_of_remainders(bad_a, bad_b, modulus)
  wrapping_keeps_remainder(a * b, width)
  wrapping_keeps_remainder(bad_a * bad_b, width)
  prove agree(a *% b, bad_a *% bad_b, with_lower_bits(wanted))
}

proof fn low_bits_are_remainder(word: Word, wanted: Mask) {
  claim word & with_lower_bits(wanted) == word % (1 << wanted.bit_width())
}

proof fn product_of_remainders(a: Int, b: Int, modulus: Int) {
  require a >= 0, b >= 0, modulus > 0
  claim (a * b) % modulus == ((a % modulus) * (b % modulus)) % modulus
}

proof fn wrapping_keeps_remainder(n: Int, width: Int) {
  require n >= 0, 0 <= width <= 32
  claim (n % (1 << 32)) % (1 << width) == n % (1 << width)
}
