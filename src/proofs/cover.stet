// What a RegisterSet stands for, and why the search can start from all the registers.
part of cover

spec fn members(set: RegisterSet) -> [Int] { members_below(set, 16) }

spec fn members_below(set: RegisterSet, count: Int) -> [Int] {
  require 0 <= count <= 16
  claim every register in result {
    0 <= register < count and result.count(each => each == register) == 1
  }

  claim every register in 0..count { result.has(register) == (set & (0x8000 >> register) != 0) }

  if count == 0 { return [] }
  last = count - 1
  members_below(set, last) + if set & (0x8000 >> last) != 0 { [last] } else { [] }
}

proof fn size_is_ones(set: RegisterSet, count: Int) {
  require 0 <= count <= 16
  claim members_below(set, count).size == (Int(set) >> (16 - count)).count_ones()

  if count > 0 { size_is_ones(set, count - 1) }
}

proof fn all_registers_will_do(scores: Scores, scores_by_run: [Scores], percent: Percent) {
  claim keeps_rules(all_registers, scores, scores_by_run, percent)

  prove members(all_registers) == range_list(0, 16)
}
