// The text that the command prints.
import system
import unicode
import ./alu { word_bits }
import ./assembler { Assembly }
import ./exposure { Exposure }
import ./injection { Outcome, Trial }
import ./liveness { Masks }
import ./mission { Entry }
import ./recording { Reason, Run }
import ./scoring { Scores }
import ./tally { Tally }

const previewed_outputs = 8

pub fn run_summary(run: Run, lists_all_outputs: Bool) -> Text {
  var text = "The run took {cycles(run.cycles.size)} and gave "
  text.add(run.outputs.size.with_noun("output", "outputs"))
  if run.outputs.is_empty() { return text + ".\n" }
  text.add(":")
  shown = if lists_all_outputs {
    run.outputs[..]
  } else {
    run.outputs.first_items(previewed_outputs)
  }

  for word in shown { text.add(" {word}") }
  if shown.size < run.outputs.size { text.add(" ...") }
  text + "\n"
}

pub fn entry_summary(entry: Entry, run: Run, lists_all_outputs: Bool) -> Text {
  // A file's name may have control characters in it, which are escaped as they are in an error.
  heading = system.unquoted_line("Line {entry.line_number} ({entry.file} x{entry.count}): ")
  "{heading}" + run_summary(run, lists_all_outputs)
}

pub fn mission_length(length: Int) -> Text { "The mission takes {cycles(length)}.\n" }

pub fn register_table(exposures: [Exposure], shielded: [Int], length: Int) -> Text {
  var rows: List<List<Text>> = [
    ["register", "vulnerable", "harmless", "share", "31.......23.......15.......7......0"],
  ]
  for register, exposure in exposures {
    rows.push([
      "r{register}",
      exposure.score().with_commas(),
      exposure.bits.sum(bit => bit.harmless).with_commas(),
      percent(exposure.score(), word_bits * length),
      bit_map(exposure),
      if shielded.has(register) { "protect" } else { "" },
    ])
  }

  "\nBit-cycles for each register, and the tenths of the run for which each bit was vulnerable\n"
    + "(. is never, 0 is under a tenth, and # is always):\n\n"
    + unicode.format_table(rows, [:left, :right, :right, :right])
}

// One character for each bit, from the highest to the lowest, in groups of eight.
fn bit_map(exposure: Exposure) -> Text {
  var map = ""
  for bit, time in reverse exposure.bits {
    map.add(match (time.vulnerable, time.harmless) {
      (0, _) => "."
      (_, 0) => "#"
      else => "{10 * time.vulnerable / (time.vulnerable + time.harmless)}"
    })

    if bit % 8 == 0 and bit > 0 { map.add(" ") }
  }

  map
}

pub fn bit_table(exposures: [Exposure]) -> Text {
  var rows: List<List<Text>> = [["register", "bit", "vulnerable", "harmless"]]
  for register, exposure in exposures {
    for bit, time in exposure.bits {
      rows.push(["r{register}", "{bit}", "{time.vulnerable}", "{time.harmless}"])
    }
  }

  "\nCycles for each bit:\n\n" + unicode.format_table(rows, [:left, :right, :right, :right])
}

pub fn trace_table(assembly: Assembly, run: Run, first: Int, count: Int) -> Text {
  if first >= run.cycles.size { return "\nThe run has no cycle {first} to trace.\n" }
  var rows: List<List<Text>> = [["cycle", "line", "instruction", "vulnerable bits"]]
  for at, masks in liveness.history(assembly.program, run, first, count) {
    origin = assembly.origins[run.cycles[first + at].pc]
    rows.push(["{first + at}", "{origin.line_number}", origin.text, mask_list(masks)])
  }

  "\nThe bits that were vulnerable just before each cycle, in hex. All others were harmless:\n\n"
    + unicode.format_table(rows, [:right, :right])
}

fn mask_list(masks: Masks) -> Text {
  var entries = List<Text>()
  for register, mask in masks {
    if mask != 0 { entries.push("r{register}={mask.hex(8)}") }
  }

  entries.join(" ")
}

pub fn shield_summary(scores: Scores, shielded: [Int]) -> Text {
  total = scores.total()
  if total == 0 {
    return "\nNo bit was ever vulnerable, so nothing needs protection.\n"
  }

  names = if shielded.is_empty() {
    "nothing"
  } else {
    shielded.map(register => "r{register}").join(", ")
  }

  covered = scores.covered_by(shielded)
  "\nProtect {names}. That covers {covered.with_commas()} of {total.with_commas()} "
    + "vulnerable bit-cycles ({percent(covered, total)}).\n"
}

pub fn coverage_by_line(entries: [Entry], scores_by_run: [Scores], shielded: [Int]) -> Text {
  require entries.size == scores_by_run.size

  var text = ""
  if scores_by_run.all(scores => scores.total() == 0) { return text }
  for at, scores in scores_by_run {
    (covered, total) = (scores.covered_by(shielded), scores.total())
    share = if total == 0 { "nothing vulnerable" } else { "{percent(covered, total)} covered" }
    text.add("Line {entries[at].line_number}: {share}.\n")
  }

  text
}

pub fn trial_table(flips: Tally) -> Text {
  if flips.total() == 0 { return "\nNo bits were flipped to check this.\n" }
  var rows: List<List<Text>> = [["marked", "flips"]]
  for outcome in Outcome.all { rows[0].push(outcome.heading) }
  for (name, is_vulnerable) in [("harmless", false), ("vulnerable", true)] {
    counts = Outcome.all.map(outcome => flips.count(is_vulnerable, outcome))
    var row: List<Text> = [name, counts.sum().with_commas()]
    for count in counts { row.push(count.with_commas()) }
    rows.push(row)
  }

  "\nChecked by flipping one bit in each of {flips.total().with_noun("rerun", "reruns")}:\n\n"
    + unicode.format_table(rows, [:left, :right, :right, :right, :right, :right])
}

pub fn refutation(trial: Trial) -> Text {
  "the analysis is wrong: bit {trial.flip.bit} of r{trial.flip.register} was marked harmless "
    + "before cycle {trial.flip.cycle}, but a flip there did harm ({trial.outcome.heading})"
}

// It rounds down, so that 100% means all. A thousand times a mission's score may not fit in an Int.
fn percent(part: Int, whole: Int) -> Text {
  require whole > 0

  tenths = 1000 * i128(part) / whole
  "{tenths / 10}.{tenths % 10}%"
}

pub fn why_unfinished(reason: Reason, cycle: Int) -> Text {
  match reason {
    :crashed(:bad_address(address)) => "cycle {cycle} used address {address}, outside the data"
    :crashed(:bad_jump(address)) => "cycle {cycle} jumped to address {address}, outside the code"
    :too_long => "still running after {cycles(cycle)}; raise --max-cycles to go on"
  }
}

fn cycles(count: Int) -> Text { count.with_noun("cycle", "cycles") }
