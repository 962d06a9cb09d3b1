// The processor's arithmetic and comparisons.

pub const word_bits = 32
pub const all_bits: Word = 0xffff_ffff
pub const sign_bit: Word = 0x8000_0000

pub type Word = u32

pub type Operation =
  | add
  | subtract
  | multiply
  | divide
  | remainder
  | bit_and
  | bit_or
  | bit_xor
  | shift_left
  | shift_right
  | shift_right_signed

pub type Condition = equal | unequal | less | at_least | less_unsigned | at_least_unsigned

// Results wrap around. Division is unsigned, and dividing by zero gives what it does on RISC-V, so
// no operation can crash.
pub inline fn Operation.apply(self, left: Word, right: Word) -> Word {
  match self {
    :add => left +% right
    :subtract => left -% right
    :multiply => left *% right
    :divide => if right == 0 { all_bits } else { left / right }
    :remainder => if right == 0 { left } else { left % right }
    :bit_and => left & right
    :bit_or => left | right
    :bit_xor => left ^ right
    :shift_left => left <<% shift_distance(right)
    :shift_right => left >> shift_distance(right)
    :shift_right_signed => shift_in_sign(left, shift_distance(right))
  }
}

// Shifts right, and fills the top with copies of the sign bit.
pub inline fn shift_in_sign(word: Word, distance: Int) -> Word {
  require 0 <= distance < word_bits

  if word & sign_bit == 0 { word >> distance } else { (word >> distance) | ~(all_bits >> distance) }
}

// A shift only reads these bits of its distance.
pub const distance_bits: Word = 31

pub inline fn shift_distance(word: Word) -> Int { Int(word & distance_bits) }

pub inline fn Condition.holds(self, left: Word, right: Word) -> Bool {
  match self {
    :equal => left == right
    :unequal => left != right
    :less => (left ^ sign_bit) < (right ^ sign_bit)
    :at_least => (left ^ sign_bit) >= (right ^ sign_bit)
    :less_unsigned => left < right
    :at_least_unsigned => left >= right
  }
}
