// Chooses registers that cover a share of every run, highest scores first.
import ./machine { register_count }
import ./scoring { Scores }

part proofs/cover

pub type Percent = Int where 1 <= it <= 100

// A set of registers, with r0 in the highest bit. So of two sets of one size, the greater number is
// the one with the lower registers.
type RegisterSet = u16

const all_registers: RegisterSet = 0xffff

// Returns the fewest registers that cover `percent` of each run and leave out none with a higher
// score, from the highest score down. `scores` are the totals, and `scores_by_run` has each run's
// own.
pub fn choose(scores: Scores, scores_by_run: [Scores], percent: Percent) -> List<Int> {
  claim every register in result { 0 <= register < 16 }
  claim every register in result { result.count(each => each == register) == 1 }

  // Every run has its share covered.
  claim all_covered(scores_by_run, result, percent)

  // No unprotected register has a higher score than a chosen one.
  claim are_top(result, scores)

  // No set that keeps both of those rules is smaller.
  claim every other: RegisterSet {
    if keeps_rules(other, scores, scores_by_run, percent) { result.size <= members(other).size }
  }

  // Tied registers may matter to different runs, so it isn't enough to go down the ranking.
  var best = all_registers, hard_runs = List<Int>()
  proof all_registers_will_do(scores, scores_by_run, percent)
  for set in reverse 0..all_registers {
    invariant keeps_rules(best, scores, scores_by_run, percent)
    invariant every other: RegisterSet {
      if other >= set and keeps_rules(other, scores, scores_by_run, percent) {
        best.count_ones() <= other.count_ones()
      }
    }

    if set.count_ones() >= best.count_ones() or not has_top_scores(set, scores) { continue }
    registers = registers_in(set)

    // A run that one set missed is tried first, or each set could cost a pass over a long mission.
    if hard_runs.any(at => not covers(registers, scores_by_run[at], percent)) { continue }
    match scores_by_run.find_where(own => not covers(registers, own, percent)) {
      some(at) => hard_runs.push(at)
      none => best = set
    }
  }

  prove every other: RegisterSet { members(other).size == other.count_ones() } by {
    size_is_ones(other, 16)
  }

  registers_in(best).sorted_by(register => -scores.by_register[register])
}

spec fn keeps_rules(
  set: RegisterSet,
  scores: Scores,
  scores_by_run: [Scores],
  percent: Int,
) -> Bool {
  all_covered(scores_by_run, members(set), percent) and are_top(members(set), scores)
}

pub spec fn all_covered(scores_by_run: [Scores], chosen: [Int], percent: Int) -> Bool {
  every scores in scores_by_run { is_covered(scores, chosen, percent) }
}

spec fn is_covered(scores: Scores, chosen: [Int], percent: Int) -> Bool {
  100 * chosen.sum(register => scores.by_register.get(register) else 0)
    >= percent * scores.by_register.sum()
}

spec fn are_top(chosen: [Int], scores: Scores) -> Bool {
  every register, score in scores.by_register {
    every other, other_score in scores.by_register {
      if chosen.has(register) and not chosen.has(other) { other_score <= score }
    }
  }
}

fn covers(registers: [Int], scores: Scores, percent: Percent) -> Bool {
  require every register in registers { 0 <= register < register_count }
  claim result == is_covered(scores, registers, percent)

  100 * scores.covered_by(registers) >= percent * scores.total()
}

// Whether no register outside the set scores higher than one inside it.
fn has_top_scores(set: RegisterSet, scores: Scores) -> Bool {
  claim result == are_top(members(set), scores)

  var lowest_inside = Int.max_value(), highest_outside = Int.min_value()
  for register, score in scores.by_register {
    invariant every at in 0..register {
      if has(set, at) {
        lowest_inside <= scores.by_register[at]
      } else {
        scores.by_register[at] <= highest_outside
      }
    }

    invariant lowest_inside == Int.max_value()
      or any at in 0..register { has(set, at) and scores.by_register[at] == lowest_inside }
    invariant highest_outside == Int.min_value() or any at in 0..register {
      not has(set, at) and scores.by_register[at] == highest_outside
    }

    if has(set, register) {
      lowest_inside = min(lowest_inside, score)
    } else {
      highest_outside = max(highest_outside, score)
    }
  }

  highest_outside <= lowest_inside
}

fn registers_in(set: RegisterSet) -> List<Int> {
  claim result == members(set)

  var registers = List<Int>()
  for register in 0..register_count {
    if has(set, register) { registers.push(register) }
  }

  registers
}

fn has(set: RegisterSet, register: Int) -> Bool { (set >> (15 - register)) & 1 == 1 }
