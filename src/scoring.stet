// The scores that shields are chosen by.
import ./machine { register_count }

// Each register's vulnerable bit-cycles, in one run or in a whole mission.
pub data Scores { by_register: [Int; register_count] }
  where every score in by_register { score >= 0 }

pub fn Scores.total(self) -> Int { @by_register.sum() }

// How much of the total these registers hold.
pub fn Scores.covered_by(self, registers: [Int]) -> Int {
  require every register in registers { 0 <= register < register_count }

  registers.sum(register => @by_register[register])
}
