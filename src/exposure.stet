// Adds up how long each register bit was vulnerable, and how long it was harmless.
import ./alu { word_bits }
import ./demand { Mask }
import ./liveness
import ./machine { Program, register_count }
import ./recording { Run }

// One bit's time, in cycles.
pub data BitTime { vulnerable: Int, harmless: Int }

// One register's time, from its lowest bit to its highest.
pub data Exposure { bits: List<BitTime> }

// The register's vulnerable bit-cycles.
pub fn Exposure.score(self) -> Int { @bits.sum(bit => bit.vulnerable) }

spec fn Exposure.accounts_for(self, length: Int) -> Bool {
  @bits.size == word_bits and every bit in @bits {
    bit.vulnerable >= 0 and bit.harmless >= 0 and bit.vulnerable + bit.harmless == length
  }
}

// Returns each register's exposure.
pub fn measure(program: Program, run: Run) -> List<Exposure> {
  claim result.size == register_count

  // Vulnerable and harmless time add up exactly to the run's length for every bit.
  claim every register in result { register.accounts_for(run.cycles.size) }

  var timers = [Timer {}; register_count]
  liveness.walk_back(program, run, (number, masks) => {
    // No other register's mask can have changed.
    program.code[run.cycles[number].pc].each_register(register => {
      edit timer = timers[register]
      if timer.mask != masks[register] {
        timer.count_until(run.cycles.size - 1 - number)
        timer.mask = masks[register]
      }
    })
  })

  for edit timer in timers { timer.count_until(run.cycles.size) }
  timers.map(timer => timer.exposure())
}

// Times one register, counting from the end of the run. `time[byte][value]` is how long that byte
// of its mask had that value, so a change of mask costs four additions and not one for each bit.
type Timer { mask: Mask = 0, elapsed: Int = 0, time: [[Int; 256]; 4] = [[0; 256]; 4] }
  claim every byte in 0..4 { @time[byte].sum() == @elapsed }
  claim every byte in 0..4 {
    every cycles in @time[byte] { cycles >= 0 }
  }

// Counts the cycles since the last call, through all of which the mask has stayed the same.
inline fn Timer.count_until(edit self, elapsed: Int) {
  require elapsed >= @elapsed
  claim @elapsed == elapsed

  (mask, duration) = (@mask, elapsed - @elapsed)
  for byte in 0..4 { @time[byte][(mask >> (8 * byte)) & 0xff] += duration }
  @elapsed = elapsed
}

fn Timer.exposure(self) -> Exposure {
  claim result.accounts_for(@elapsed)

  Exposure { bits: List.filled_by(word_bits, bit => time_of_bit(@time[bit / 8], bit % 8)) }
}

fn time_of_bit(time_by_value: [Int], bit: Int) -> BitTime {
  require every time in time_by_value { time >= 0 }
  claim result.vulnerable >= 0 and result.harmless >= 0
  claim result.vulnerable + result.harmless == time_by_value.sum()

  var vulnerable = 0, harmless = 0
  for value, time in time_by_value {
    if (value >> bit) & 1 == 1 { vulnerable += time } else { harmless += time }
  }

  BitTime { vulnerable, harmless }
}
