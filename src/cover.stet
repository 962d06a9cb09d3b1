// Chooses registers that cover a share of every run, highest scores first.
import ./machine { register_count }

part proofs/cover

pub type Percent = Int where 1 <= it <= 100

// A set of registers, with r0 in the highest bit. So of two sets of one size, the greater number is
// the one with the lower registers.
type RegisterSet = u16

const all_registers: RegisterSet = 0xffff

// Returns the fewest registers that cover `percent` of each run and leave out none with a higher
// score, from the highest score down. Each of `runs` has every register's score in that run alone.
pub fn choose(scores: [Int], runs: [List<Int>], percent: Percent) -> List<Int> {
  require scores.size == register_count
  require every run in runs {
    run.size == register_count and every score in run { score >= 0 }
  }

  claim every register in result { 0 <= register < 16 }
  claim every register in result { result.count(each => each == register) == 1 }

  // Every run has its share covered.
  claim all_covered(runs, result, percent)

  // No unprotected register has a higher score than a chosen one.
  claim are_top(result, scores)

  // No set that keeps both of those rules is smaller.
  claim every other: RegisterSet {
    if keeps_rules(other, scores, runs, percent) { result.size <= members(other).size }
  }

  // Tied registers may matter to different runs, so it isn't enough to go down the ranking.
  var best = all_registers, hard_runs = List<Int>()
  proof all_registers_will_do(scores, runs, percent)
  for set in reverse 0..all_registers {
    invariant keeps_rules(best, scores, runs, percent)
    invariant every other: RegisterSet {
      if other >= set and keeps_rules(other, scores, runs, percent) {
        best.count_ones() <= other.count_ones()
      }
    }

    if set.count_ones() >= best.count_ones() or not has_top_scores(set, scores) { continue }
    registers = registers_in(set)

    // A run that one set missed is tried first, or each set could cost a pass over a long mission.
    if hard_runs.any(at => not covers(registers, runs[at], percent)) { continue }
    match runs.find_where(run => not covers(registers, run, percent)) {
      some(at) => hard_runs.push(at)
      none => best = set
    }
  }

  prove every other: RegisterSet { members(other).size == other.count_ones() } by {
    size_is_ones(other, 16)
  }

  registers_in(best).sorted_by(register => -scores[register])
}

spec fn keeps_rules(set: RegisterSet, scores: [Int], runs: [List<Int>], percent: Int) -> Bool {
  all_covered(runs, members(set), percent) and are_top(members(set), scores)
}

pub spec fn all_covered(runs: [List<Int>], chosen: [Int], percent: Int) -> Bool {
  every run in runs { is_covered(run, chosen, percent) }
}

spec fn is_covered(run: [Int], chosen: [Int], percent: Int) -> Bool {
  100 * chosen.sum(register => run.get(register) else 0) >= percent * run.sum()
}

spec fn are_top(chosen: [Int], scores: [Int]) -> Bool {
  every register, score in scores {
    every other, other_score in scores {
      if chosen.has(register) and not chosen.has(other) { other_score <= score }
    }
  }
}

fn covers(registers: [Int], run: [Int], percent: Percent) -> Bool {
  require every register in registers { 0 <= register < run.size }
  claim result == is_covered(run, registers, percent)

  100 * registers.sum(register => run[register]) >= percent * run.sum()
}

// Whether no register outside the set scores higher than one inside it.
fn has_top_scores(set: RegisterSet, scores: [Int]) -> Bool {
  require scores.size == register_count
  claim result == are_top(members(set), scores)

  var lowest_inside = Int.max_value(), highest_outside = Int.min_value()
  for register, score in scores {
    invariant every at in 0..register {
      if has(set, at) { lowest_inside <= scores[at] } else { scores[at] <= highest_outside }
    }

    invariant lowest_inside == Int.max_value()
      or any at in 0..register { has(set, at) and scores[at] == lowest_inside }
    invariant highest_outside == Int.min_value()
      or any at in 0..register { not has(set, at) and scores[at] == highest_outside }

    if has(set, register) {
      lowest_inside = min(lowest_inside, score)
    } else {
      highest_outside = max(highest_outside, score)
    }
  }

  highest_outside <= lowest_inside
}

fn registers_in(set: RegisterSet) -> List<Int> {
  claim result == members(set)

  var registers = List<Int>()
  for register in 0..register_count {
    if has(set, register) { registers.push(register) }
  }

  registers
}

fn has(set: RegisterSet, register: Int) -> Bool { (set >> (15 - register)) & 1 == 1 }
