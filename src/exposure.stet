// Adds up how long each register bit was vulnerable, and how long it was harmless.
import ./alu { word_bits }
import ./demand { Mask, has_bit }
import ./liveness { is_vulnerable, live_before }
import ./machine { Program, register_count }
import ./recording { Run }
import ./scoring { Scores }

part proofs/exposure

// One bit's time, in cycles.
pub data BitTime { vulnerable: Int, harmless: Int }

// One register's time, from its lowest bit to its highest.
pub data Exposure { bits: List<BitTime> }

// The register's vulnerable bit-cycles.
pub fn Exposure.score(self) -> Int { @bits.sum(bit => bit.vulnerable) }

pub fn scores_of(exposures: [Exposure]) -> Scores {
  require exposures.size == register_count
  claim every register, score in result.by_register {
    score == exposures[register].bits.sum(bit => bit.vulnerable)
  }

  var by_register = [0; register_count]
  for register, exposure in exposures { by_register[register] = exposure.score() }
  Scores { by_register }
}

pub spec fn Exposure.accounts_for(self, length: Int) -> Bool {
  @bits.size == word_bits and every bit in @bits {
    bit.vulnerable >= 0 and bit.harmless >= 0 and bit.vulnerable + bit.harmless == length
  }
}

// In how many cycles, from `first` on, the bit is marked vulnerable.
pub spec fn vulnerable_time(
  program: Program,
  run: Run,
  register: Int,
  bit: Int,
  first: Int,
) -> Int {
  range_list(first, run.cycles.size)
    .count(moment => is_vulnerable(program, run, moment, register, bit))
}

// Whether each register's score is the number of its bit-cycles that are marked vulnerable.
pub spec fn are_scores_of(scores: Scores, program: Program, run: Run) -> Bool {
  every register, score in scores.by_register {
    score == range_list(0, word_bits).sum(bit => vulnerable_time(program, run, register, bit, 0))
  }
}

// Returns each register's exposure.
pub fn measure(program: Program, run: Run) -> List<Exposure> {
  claim result.size == register_count

  // Vulnerable and harmless time add up exactly to the run's length for every bit.
  claim every register in result { register.accounts_for(run.cycles.size) }

  // Each cycle is counted on the side of its verdict.
  claim every register, exposure in result {
    every bit, time in exposure.bits {
      time.vulnerable == vulnerable_time(program, run, register, bit, 0)
    }
  }

  var timers = [Timer {}; register_count]
  spec var walked_to = run.cycles.size
  prove every register, timer in timers { timer.has_timed(program, run, register, walked_to) } by {
    starts_right(program, run, register)
  }

  liveness.walk_back(program, run, (number, masks) => {
    invariant every register, timer in timers { timer.has_timed(program, run, register, walked_to) }

    spec earlier = timers
    spec walked_to -= 1
    prove walked_to == number

    // No other register's mask can have changed.
    program.code[run.cycles[number].pc].each_register(register => {
      timers[register].change_mask(masks[register], run.cycles.size - 1 - number)
    })

    prove every register, timer in timers {
      timer.has_timed(program, run, register, walked_to)
    } by {
      keeps_time(program, run, register, number, earlier[register], timer)
    }
  })

  for edit timer in timers { timer.count_until(run.cycles.size) }
  timers.map(timer => timer.exposure())
}

// Times one register, counting from the end of the run. `time[byte][value]` is how long that byte
// of its mask had that value, so a change of mask costs four additions and not one for each bit.
type Timer { mask: Mask = 0, elapsed: Int = 0, time: [[Int; 256]; 4] = [[0; 256]; 4] }
  claim every byte in 0..4 { @time[byte].sum() == @elapsed }
  claim every byte in 0..4 {
    every cycles in @time[byte] { cycles >= 0 }
  }

// The mask is the register's vulnerable bits from `elapsed` on.
inline fn Timer.change_mask(edit self, mask: Mask, elapsed: Int) {
  require elapsed >= @elapsed
  claim @mask == mask and @elapsed <= elapsed
  claim @matches(old self, elapsed)

  if @mask == mask { return }
  @count_until(elapsed)
  @mask = mask
}

// Counts the cycles since the last call, through all of which the mask has stayed the same.
inline fn Timer.count_until(edit self, elapsed: Int) {
  require elapsed >= @elapsed
  claim @elapsed == elapsed and @mask == old @mask
  claim @matches(old self, elapsed)

  (mask, duration) = (@mask, elapsed - @elapsed)
  for byte in 0..4 { @time[byte][(mask >> (8 * byte)) & 0xff] += duration }
  @elapsed = elapsed
  proof counting_keeps_totals(old self, self)
}

fn Timer.exposure(self) -> Exposure {
  claim result.accounts_for(@elapsed)
  claim every bit, time in result.bits { time.vulnerable == @vulnerable_by(@elapsed, bit) }

  Exposure { bits: List.filled_by(word_bits, bit => time_of_bit(@time[bit / 8], bit % 8)) }
}

fn time_of_bit(time_by_value: [Int], bit: Int) -> BitTime {
  require every time in time_by_value { time >= 0 }
  claim result.vulnerable >= 0 and result.harmless >= 0
  claim result.vulnerable + result.harmless == time_by_value.sum()
  claim result.vulnerable == time_with_bit(time_by_value, bit, time_by_value.size)

  var vulnerable = 0, harmless = 0
  for value, time in time_by_value {
    if (value >> bit) & 1 == 1 { vulnerable += time } else { harmless += time }
  }

  BitTime { vulnerable, harmless }
}
