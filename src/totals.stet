// Adds up the times of a mission's runs, each counted as often as it happens.
import ./alu { word_bits }
import ./exposure { BitTime, Exposure }
import ./machine { Program, register_count }
import ./mission { RunCount }
import ./recording { Run }

pub const max_length = 1_000_000_000_000_000

pub data TooLong {}

// `length` is in cycles. No run is kept, so many long runs need the memory of one.
pub type Totals { pub readonly length: Int, pub readonly exposures: List<Exposure> }

pub fn Totals.new() -> Totals {
  no_time = Exposure { bits: List.filled(word_bits, BitTime { vulnerable: 0, harmless: 0 }) }
  Totals { length: 0, exposures: List.filled(register_count, no_time) }
}

// Counts a run `count` times, and returns each register's score in that run alone.
pub fn Totals.add(edit self, program: Program, run: Run, count: RunCount) -> List<Int> {
  if run.cycles.size > (max_length - @length) / count { fail TooLong {} }
  alone = exposure.measure(program, run)
  @length += count * run.cycles.size
  @exposures = List.filled_by(register_count, register => {
    with_added(@exposures[register], alone[register], count)
  })

  alone.map(register => register.score())
}

fn with_added(total: Exposure, alone: Exposure, count: RunCount) -> Exposure {
  Exposure {
    bits: List.filled_by(word_bits, bit => BitTime {
      vulnerable: total.bits[bit].vulnerable + count * alone.bits[bit].vulnerable,
      harmless: total.bits[bit].harmless + count * alone.bits[bit].harmless,
    }),
  }
}
