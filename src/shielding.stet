// Chooses the registers to protect.
import ./machine { register_count }
import ./scoring { Scores }

// Returns at most `limit` registers, from the highest score down. Ties go to the lower number.
pub fn choose(scores: Scores, limit: Int) -> List<Int> {
  require limit >= 0
  claim result.size <= limit
  claim every register in result { 0 <= register < register_count }
  claim every i in 0..result.size {
    every j in 0..i { result[i] != result[j] }
  }

  // No unprotected register has a higher score than a chosen one.
  claim every register, score in scores.by_register {
    result.has(register) or every chosen in result { score <= scores.by_register[chosen] }
  }

  // No shield is wasted on a register that was never vulnerable, or left over while one that was
  // goes without.
  claim every chosen in result { scores.by_register[chosen] > 0 }
  claim result.size == limit
    or every register, score in scores.by_register { score <= 0 or result.has(register) }

  var chosen = List<Int>()
  while chosen.size < limit {
    best = most_exposed(scores, chosen) else break
    chosen.push(best)
  }

  chosen
}

// Returns the best register that isn't chosen yet, or none if the rest were never vulnerable.
fn most_exposed(scores: Scores, chosen: [Int]) -> Int? {
  claim if result is some(best) {
    0 <= best < register_count and scores.by_register[best] > 0 and not chosen.has(best)
  }

  claim every register, score in scores.by_register {
    chosen.has(register) or score <= if result is some(best) { scores.by_register[best] } else { 0 }
  }

  var best: Int? = none, best_score = 0
  for register, score in scores.by_register {
    invariant best_score == if best is some(leader) { scores.by_register[leader] } else { 0 }

    if score > best_score and not chosen.has(register) { (best, best_score) = (register, score) }
  }

  best
}
