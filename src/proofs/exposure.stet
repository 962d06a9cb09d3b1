// Why the timers give the same totals as a count of each bit's verdict in each cycle.
part of exposure

// Whether the timer has followed the register's verdicts from the end of the run back to `first`.
spec fn Timer.has_timed(self, program: Program, run: Run, register: Int, first: Int) -> Bool {
  opaque
  elapsed = run.cycles.size - first
  0 <= register < register_count
    and @mask == live_before(program, run.cycles, first).registers[register]
    and every bit in 0..word_bits {
      @vulnerable_by(elapsed, bit) == vulnerable_time(program, run, register, bit, first)
    }
}

// The bit's vulnerable time once `elapsed` cycles have gone by, including any not yet counted.
spec fn Timer.vulnerable_by(self, elapsed: Int, bit: Int) -> Int {
  require 0 <= bit < word_bits

  uncounted = if has_bit(@mask, bit) { elapsed - @elapsed } else { 0 }
  time_with_bit(@time[bit / 8], bit % 8, 256) + uncounted
}

// Whether two timers give every bit the same vulnerable time, once `elapsed` cycles have gone by.
spec fn Timer.matches(self, other: Timer, elapsed: Int) -> Bool {
  opaque
  every bit in 0..word_bits {
    @vulnerable_by(elapsed, bit) == other.vulnerable_by(elapsed, bit)
  }
}

// The total time of those of the first `count` values that have the bit set.
spec fn time_with_bit(time_by_value: [Int], bit: Int, count: Int) -> Int {
  if not (0 < count <= time_by_value.size) { return 0 }
  value = count - 1
  time_with_bit(time_by_value, bit, value)
    + if byte_has_bit(value, bit) { time_by_value[value] } else { 0 }
}

spec fn byte_has_bit(value: Int, bit: Int) -> Bool { bit >= 0 and (value >> bit) & 1 == 1 }

proof fn starts_right(program: Program, run: Run, register: Int) {
  require 0 <= register < register_count
  claim Timer {}.has_timed(program, run, register, run.cycles.size)
}

// This is the step of the induction.
proof fn keeps_time(
  program: Program,
  run: Run,
  register: Int,
  number: Int,
  earlier: Timer,
  timer: Timer,
) {
  require 0 <= number < run.cycles.size, 0 <= register < register_count
  require earlier.has_timed(program, run, register, number + 1)
  require timer.matches(earlier, run.cycles.size - 1 - number)
  require timer.mask == live_before(program, run.cycles, number).registers[register]
  claim timer.has_timed(program, run, register, number)
}

// Adding a duration under each byte of the mask adds it for just the bits that the mask has.
proof fn counting_keeps_totals(earlier: Timer, later: Timer) {
  spec duration = later.elapsed - earlier.elapsed

  require later.mask == earlier.mask
  require every byte in 0..4 {
    is_added(earlier.time[byte], later.time[byte], byte_of(later.mask, byte), duration)
  }

  claim later.matches(earlier, later.elapsed)

  prove every bit in 0..word_bits {
    later.vulnerable_by(later.elapsed, bit) == earlier.vulnerable_by(later.elapsed, bit)
  } by {
    value = byte_of(later.mask, bit / 8)
    one_time_added(earlier.time[bit / 8], later.time[bit / 8], value, duration, bit % 8, 256)
  }
}

spec fn is_added(earlier: [Int], later: [Int], value: Int, duration: Int) -> Bool {
  later.size == earlier.size and every at, time in earlier {
    later[at] == time + if at == value { duration } else { 0 }
  }
}

spec fn byte_of(mask: Mask, byte: Int) -> Int {
  require 0 <= byte < 4

  (mask >> (8 * byte)) & 0xff
}

proof fn one_time_added(
  earlier: [Int],
  later: [Int],
  value: Int,
  duration: Int,
  bit: Int,
  count: Int,
) {
  require 0 <= value < earlier.size, 0 <= count <= earlier.size
  require is_added(earlier, later, value, duration)
  claim time_with_bit(later, bit, count)
    == time_with_bit(earlier, bit, count)
      + if value < count and byte_has_bit(value, bit) { duration } else { 0 }

  if count > 0 {
    one_time_added(earlier, later, value, duration, bit, count - 1)
  }
}
