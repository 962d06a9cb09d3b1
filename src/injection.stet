// Checks the analysis by flipping real bits, and running the program on from there.
import parallel
import random { Rng }
import ./alu
import ./liveness { Masks }
import ./machine { Machine, Program, register_count }
import ./recording { Run }

// A bit to flip just before a cycle, and what the analysis said about it.
pub data Flip { cycle: Int, register: Int, bit: Int, is_vulnerable: Bool }

pub table Outcome | heading: Str {
  unchanged       | "unchanged"
  wrong_output    | "wrong output"
  crashed         | "crashed"
  overran         | "overran"
}

pub data Trial { flip: Flip, outcome: Outcome }

// Whether this flip did harm, though the analysis said that it couldn't.
pub fn Trial.refutes_analysis(self) -> Bool { not @flip.is_vulnerable and @outcome != :unchanged }

// Draws `count` moments of the run, and at each a harmless bit and a vulnerable one, if it has
// them. It leaves out registers that the program never names, since flipping those would test
// nothing. The flips are in order of time.
pub fn sample(program: Program, run: Run, count: Int, seed: Int) -> List<Flip> {
  var flips = List<Flip>()
  if count == 0 or run.cycles.is_empty() { return flips }
  var rng = random.new(seed), is_named = [false; register_count]
  for instruction in program.code {
    instruction.each_register(register => { is_named[register] = true })
  }

  var moments = List.filled_by(count, _ => rng.below(run.cycles.size))
  moments.sort()
  liveness.walk_back(program, run, (cycle, masks) => {
    while moments.last() == cycle {
      _ = moments.pop()
      for is_vulnerable in [false, true] {
        candidates = bits_marked(is_vulnerable, cycle, masks, is_named)
        if rng.choice(candidates) is some(flip) { flips.push(flip) }
      }
    }
  })

  flips.reverse()
  flips
}

fn bits_marked(is_vulnerable: Bool, cycle: Int, masks: Masks, is_named: [Bool]) -> List<Flip> {
  var flips = List<Flip>()
  for register, mask in masks {
    if not is_named[register] { continue }
    for bit in 0..alu.word_bits {
      if ((mask >> bit) & 1 == 1) == is_vulnerable {
        flips.push(Flip { cycle, register, bit, is_vulnerable })
      }
    }
  }

  flips
}

// The flips are dealt out like cards, so each team gets its share of the early ones, which take
// longest.
const team_count = 8

// Tries each flip in a run of its own, on all cores. The flips must be in order of time.
pub fn try_all(program: Program, run: Run, flips: [Flip]) -> List<Trial> {
  by_team = parallel.filled_by(team_count, team => {
    // A team's runs are the same up to their flips, so that part is only run once.
    var clean = Replay { state: Machine.new(program) }, outcomes = List<Outcome>()
    for at in team..flips.size by team_count {
      flip = flips[at]
      if clean.advance(program, run, until: flip.cycle) != :overran {
        panic("the replay strayed from the recorded run")
      }

      var hit = copy clean
      hit.state.registers[flip.register] ^= 1 << flip.bit
      outcomes.push(hit.advance(program, run, until: deadline(run)))
    }

    outcomes
  })

  List.filled_by(flips.size, at => {
    Trial { flip: flips[at], outcome: by_team[at % team_count][at / team_count] }
  })
}

// A flip can start an endless loop, so a run that reaches this cycle is given up.
fn deadline(run: Run) -> Int { 2 * run.cycles.size + 1000 }

// A run whose outputs so far are the first `output_count` of the recorded run's.
type Replay { state: Machine, cycle: Int = 0, output_count: Int = 0 }

// Runs until the program stops or goes wrong. Returns `overran` if it reaches cycle `until` first.
fn Replay.advance(edit self, program: Program, run: Run, until: Int) -> Outcome {
  var cycle = @cycle
  while @state.is_running(program.code) {
    if cycle == until {
      @cycle = cycle
      return :overran
    }

    match @state.step(program.code) {
      :quiet => {}
      :output(word) => {
        if run.outputs.get(@output_count) != word { return :wrong_output }
        @output_count += 1
      }
      :crash(_) => return :crashed
    }

    cycle += 1
  }

  if @output_count == run.outputs.size { :unchanged } else { :wrong_output }
}
