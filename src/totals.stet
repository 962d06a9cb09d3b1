// Adds up the times of a mission's runs, each counted as often as it happens.
import ./alu { word_bits }
import ./exposure { BitTime, Exposure, vulnerable_time }
import ./machine { Program, register_count }
import ./mission { RunCount }
import ./recording { Run }
import ./scoring { Scores }

pub const max_length = 1_000_000_000_000_000

pub data TooLong {}

// `length` is in cycles. No run is kept, so many long runs need the memory of one.
pub type Totals {
  pub readonly length: Int,
  pub readonly exposures: List<Exposure>,
  pub readonly runs: ProofOnly<List<CountedRun>> = proof_only([]),
}
  claim @length == @runs.sum(each => each.count * each.run.cycles.size)
  claim 0 <= @length <= 1_000_000_000_000_000

  // Vulnerable and harmless time add up exactly to the mission's length for every bit.
  claim @exposures.size == register_count
  claim every register in @exposures { register.accounts_for(@length) }

  // Each bit's time is the sum of each run's count times what that run gives alone.
  claim every register, total in @exposures {
    every bit, time in total.bits { time.vulnerable == total_time(@runs, register, bit) }
  }

pub data CountedRun { program: Program, run: Run, count: RunCount }

pub spec fn total_time(runs: [CountedRun], register: Int, bit: Int) -> Int {
  runs.sum(each => each.count * vulnerable_time(each.program, each.run, register, bit, 0))
}

// Whether each register's score is the total time of its bits.
pub spec fn are_scores_of(scores: Scores, runs: [CountedRun]) -> Bool {
  every register, score in scores.by_register {
    score == range_list(0, word_bits).sum(bit => total_time(runs, register, bit))
  }
}

pub fn Totals.new() -> Totals {
  claim result.runs.size == 0

  no_time = Exposure { bits: List.filled(word_bits, BitTime { vulnerable: 0, harmless: 0 }) }
  Totals { length: 0, exposures: List.filled(register_count, no_time) }
}

// Counts a run `count` times, and returns its scores alone.
pub fn Totals.add(edit self, program: Program, run: Run, count: RunCount) -> Scores {
  claim fails == (old @length + count * run.cycles.size > 1_000_000_000_000_000)
  claim if succeeds { @runs == old @runs + [CountedRun { program, run, count }] }
  claim if succeeds { exposure.are_scores_of(result, program, run) }

  if run.cycles.size > (max_length - @length) / count { fail TooLong {} }
  alone = exposure.measure(program, run)
  @length += count * run.cycles.size
  @exposures = List.filled_by(register_count, register => {
    with_added(@exposures[register], alone[register], count)
  })

  @runs = proof_only(@runs + [CountedRun { program, run, count }])
  exposure.scores_of(alone)
}

fn with_added(total: Exposure, alone: Exposure, count: RunCount) -> Exposure {
  Exposure {
    bits: List.filled_by(word_bits, bit => BitTime {
      vulnerable: total.bits[bit].vulnerable + count * alone.bits[bit].vulnerable,
      harmless: total.bits[bit].harmless + count * alone.bits[bit].harmless,
    }),
  }
}
