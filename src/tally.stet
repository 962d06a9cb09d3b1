// Counts what the flips did, so that their trials needn't be kept.
import ./injection { Outcome, Trial }

pub type Tally { counts: Map<(Bool, Outcome), Int> }

pub fn Tally.new(trials: [Trial] = []) -> Tally {
  var tally = Tally { counts: Map() }
  tally.add(trials)
  tally
}

pub fn Tally.add(edit self, trials: [Trial]) {
  for trial in trials { @counts.increment((trial.flip.is_vulnerable, trial.outcome)) }
}

// How many flips had this verdict and this outcome.
pub fn Tally.count(self, is_vulnerable: Bool, outcome: Outcome) -> Int {
  @counts.get((is_vulnerable, outcome)) else 0
}

pub fn Tally.total(self) -> Int { @counts.values().sum() }
