// Checks the analysis by flipping real bits, and running the program on from there.
import parallel
import random { Rng }
import ./alu
import ./demand { has_bit }
import ./liveness { Masks }
import ./machine { Instruction, Machine, Program, register_count }
import ./recording { Run, outputs_before, state_before }

part proofs/injection

// A bit to flip just before a cycle, and what the analysis said about it.
pub data Flip { cycle: Int, register: Int, bit: Int, is_vulnerable: Bool }

pub table Outcome | heading: Str {
  unchanged       | "unchanged"
  wrong_output    | "wrong output"
  crashed         | "crashed"
  overran         | "overran"
}

pub data Trial { flip: Flip, outcome: Outcome }

// Whether this flip did harm, though the analysis said that it couldn't.
pub fn Trial.refutes_analysis(self) -> Bool { not @flip.is_vulnerable and @outcome != :unchanged }

// Whether the program, with this one bit flipped, stops in time and gives the recorded outputs. A
// machine that crashes stays where it is, so it never stops.
pub spec fn Flip.does_no_harm(self, program: Program, run: Run) -> Bool {
  if not @is_within(run) { return false }
  hit = state_before(program, @cycle).flipped(@register, @bit)
  cycles_left = 2 * run.cycles.size + 1000 - @cycle
  not hit.after(program.code, cycles_left).is_running(program.code)
    and outputs_before(program, @cycle) + hit.outputs(program.code, cycles_left) == run.outputs
}

pub spec fn Flip.is_within(self, run: Run) -> Bool {
  0 <= @cycle < run.cycles.size and 0 <= @register < register_count and 0 <= @bit < alu.word_bits
}

// Whether the flip carries the verdict that the analysis gave its bit at its moment.
pub spec fn Flip.has_verdict(self, program: Program, run: Run) -> Bool {
  @is_within(run)
    and @is_vulnerable == liveness.is_vulnerable(program, run, @cycle, @register, @bit)
}

// The check raises no false alarm: a flip that the analysis marked harmless always passes it.
pub proof fn harmless_flip_passes(program: Program, run: Run, flip: Flip) {
  require run.is_of(program), flip.has_verdict(program, run), not flip.is_vulnerable
  claim flip.does_no_harm(program, run)

  liveness.harmless_flip_changes_nothing(program, run, flip.cycle, flip.register, flip.bit)
  hit = state_before(program, flip.cycle).flipped(flip.register, flip.bit)
  cycles_left = run.cycles.size - flip.cycle
  stays_put(hit, program.code, cycles_left, cycles_left + run.cycles.size + 1000)
}

// Draws `count` moments of the run, and at each a harmless bit and a vulnerable one, if it has
// them. It leaves out registers that the program never names, since flipping those would test
// nothing. The flips are in order of time.
pub fn sample(program: Program, run: Run, count: Int, seed: Int) -> List<Flip> {
  claim every flip in result { flip.has_verdict(program, run) }

  var flips = List<Flip>()
  if count == 0 or run.cycles.is_empty() { return flips }
  var rng = random.new(seed), is_named = [false; register_count]
  for instruction in program.code {
    instruction.each_register(register => { is_named[register] = true })
  }

  var moments = List.filled_by(count, _ => rng.below(run.cycles.size))
  moments.sort()
  liveness.walk_back(program, run, (cycle, masks) => {
    invariant every flip in flips { flip.has_verdict(program, run) }

    while moments.last() == cycle {
      invariant every flip in flips { flip.has_verdict(program, run) }

      _ = moments.pop()
      for is_vulnerable in [false, true] {
        candidates = bits_marked(is_vulnerable, cycle, masks, is_named)
        if rng.choice(candidates) is some(flip) { flips.push(flip) }
      }
    }
  })

  flips.reverse()
  flips
}

fn bits_marked(is_vulnerable: Bool, cycle: Int, masks: Masks, is_named: [Bool]) -> List<Flip> {
  claim every flip in result {
    flip.cycle == cycle
      and 0 <= flip.register < register_count
      and 0 <= flip.bit < alu.word_bits
      and flip.is_vulnerable == has_bit(masks[flip.register], flip.bit)
  }

  var flips = List<Flip>()
  for register, mask in masks {
    if not is_named[register] { continue }
    for bit in 0..alu.word_bits {
      if ((mask >> bit) & 1 == 1) == is_vulnerable {
        flips.push(Flip { cycle, register, bit, is_vulnerable })
      }
    }
  }

  flips
}

// The flips are dealt out like cards, so each team gets its share of the early ones, which take
// longest.
const team_count = 8

// Tries each flip in a run of its own, on all cores. The flips must be in order of time.
pub fn try_all(program: Program, run: Run, flips: [Flip]) -> List<Trial> {
  proved require every flip in flips { flip.is_within(run) }
  claim result.size == flips.size
  claim every at, trial in result {
    trial.flip == flips[at]
      and (trial.outcome == :unchanged) == flips[at].does_no_harm(program, run)
  }

  by_team = parallel.filled_by(team_count, team => try_share(program, run, flips, team))
  List.filled_by(flips.size, at => {
    Trial { flip: flips[at], outcome: by_team[at % team_count][at / team_count] }
  })
}

// A team's runs are the same up to their flips, so that part is only run once.
fn try_share(program: Program, run: Run, flips: [Flip], team: Int) -> List<Outcome> {
  require 0 <= team < team_count
  proved require every flip in flips { flip.is_within(run) }
  claim every turn, outcome in result {
    at = team + turn * team_count
    at < flips.size and (outcome == :unchanged) == flips[at].does_no_harm(program, run)
  }

  var clean = Replay { state: Machine.new(program) }, outcomes = List<Outcome>()
  for at in team..flips.size by team_count {
    // No flip leaks into the run that the later ones start from.
    invariant clean.is_clean(program, run)

    outcomes.push(clean.try_flip(program, run, flips[at]))
  }

  outcomes
}

// Runs on to the flip's cycle, and then flips the bit in a copy and runs that to its end.
fn Replay.try_flip(edit self, program: Program, run: Run, flip: Flip) -> Outcome {
  proved require @is_clean(program, run)
  proved require flip.is_within(run)
  claim @is_clean(program, run)
  claim (result == :unchanged) == flip.does_no_harm(program, run)

  if @advance(program, run, until: flip.cycle) != :overran {
    panic("the replay strayed from the recorded run")
  }

  proof runs_join(Machine.new(program), program.code, old @cycle, flip.cycle - old @cycle)
  var hit = copy self
  hit.state.registers[flip.register] ^= 1 << flip.bit
  hit.advance(program, run, until: deadline(run))
}

// A flip can start an endless loop, so a run that reaches this cycle is given up.
fn deadline(run: Run) -> Int { 2 * run.cycles.size + 1000 }

// A run whose outputs so far are the first `output_count` of the recorded run's.
type Replay { state: Machine, cycle: Int = 0, output_count: Int = 0 }

// Runs until the program stops or goes wrong. Returns `overran` if it reaches cycle `until` first.
fn Replay.advance(edit self, program: Program, run: Run, until: Int) -> Outcome {
  proved require 0 <= @output_count <= run.outputs.size
  claim if result == :overran { @cycle == until and @follows(old self, program, run, until) }
  claim if old @cycle <= until {
    (result == :unchanged) == (old self).ends_well(program, run, until)
  }

  spec start = self
  var cycle = @cycle
  while @state.is_running(program.code) {
    invariant @follows(start, program, run, cycle)
    invariant start.cycle > until or cycle <= until

    proof outcome_is_settled(start, self, program, run, cycle, until)
    if cycle == until {
      @cycle = cycle
      return :overran
    }

    match @state.step(program.code) {
      :quiet => {}
      :output(word) => {
        if run.outputs.get(@output_count) != word { return :wrong_output }
        @output_count += 1
      }
      :crash(_) => return :crashed
    }

    cycle += 1
  }

  proof outcome_is_settled(start, self, program, run, cycle, until)
  if @output_count == run.outputs.size { :unchanged } else { :wrong_output }
}
