// Chooses the fewest registers that cover a share of every run.
import ./machine { register_count }

pub type Percent = Int where 1 <= it <= 100

// A set of registers, with r0 in the highest bit. So of two sets of one size, the greater number is
// the one with the lower registers.
type RegisterSet = u16

const all_registers: RegisterSet = 0xffff

// Returns the fewest registers that cover `percent` of each run and leave out none with a higher
// score, from the highest score down. Each of `runs` has every register's score in that run alone.
pub fn choose(scores: [Int], runs: [List<Int>], percent: Percent) -> List<Int> {
  // Tied registers may matter to different runs, so it isn't enough to go down the ranking.
  var best = all_registers, hard_runs = List<Int>()
  for set in reverse 0..all_registers {
    if set.count_ones() >= best.count_ones() or not has_top_scores(set, scores) { continue }
    registers = registers_in(set)

    // A run that one set missed is tried first, or each set could cost a pass over a long mission.
    if hard_runs.any(at => not covers(registers, runs[at], percent)) { continue }
    match runs.find_where(run => not covers(registers, run, percent)) {
      some(at) => hard_runs.push(at)
      none => best = set
    }
  }

  registers_in(best).sorted_by(register => -scores[register])
}

fn covers(registers: [Int], run: [Int], percent: Percent) -> Bool {
  100 * registers.sum(register => run[register]) >= percent * run.sum()
}

// Whether no register outside the set scores higher than one inside it.
fn has_top_scores(set: RegisterSet, scores: [Int]) -> Bool {
  var lowest_inside = Int.max_value(), highest_outside = Int.min_value()
  for register, score in scores {
    if has(set, register) {
      lowest_inside = min(lowest_inside, score)
    } else {
      highest_outside = max(highest_outside, score)
    }
  }

  highest_outside <= lowest_inside
}

fn registers_in(set: RegisterSet) -> List<Int> {
  List.filled_by(register_count, register => register).filter(register => has(set, register))
}

fn has(set: RegisterSet, register: Int) -> Bool { (set >> (15 - register)) & 1 == 1 }
