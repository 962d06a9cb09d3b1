// mattered [OPTIONS] PROGRAM
// mattered [OPTIONS] --mission MISSION
//
// Runs a program, or each one in a mission, and reports how long each register bit was vulnerable
// to a flip.
import cli
import system
import ./command/failure { Failure, report_failure }
import ./command/flip_check { FlipCheck, all_flips_passed }
import ./command/job { Execution, Job }
import ./command/options { Options, default_shields, read_options }
import ./command/streams { print, read_source }
import ./cover
import ./exposure
import ./mission { Entry }
import ./recording
import ./report
import ./scoring { Scores }
import ./shielding
import ./totals { Totals }

part mission_command

// Every report is of a run, and no run is of a program that has no instruction.
claim before recording.record(program, _) { program.code.size > 0 }

// `scores` are the totals, and `scores_by_run` has each run's own.
fn choose_shields(options: Options, scores: Scores, scores_by_run: [Scores]) -> List<Int> {
  // Without --cover, the choice is within the user's limit.
  claim if options.cover is none {
    shielding.choose(scores, options.protect else 4) returned result
  }

  // With it, every run has that share covered.
  claim if options.cover is some(percent) {
    cover.choose(scores, scores_by_run, percent) returned result
      and cover.all_covered(scores_by_run, result, percent)
  }

  if options.cover is some(percent) { return cover.choose(scores, scores_by_run, percent) }
  shielding.choose(scores, options.protect else default_shields)
}

fn examine(options: Options) {
  // A program that's malformed, has no instruction, crashes or never stops gets an error, and never
  // a report.
  claim before print(_) { recording.record returned _ }
  claim never uses Stdout except [print]
  claim never uses Console except [print]
  claim if Job.execute failed Failure.bad_program(_) { fails Failure.bad_program(_) }
  claim before Job.execute(job, max_cycles) {
    job.settings.size == 0 and max_cycles == options.max_cycles
  }

  // The registers are chosen by their vulnerable bit-cycles in that run, as the user asked.
  claim before choose_shields(given, scores, scores_by_run) {
    given == options
      and scores_by_run == [scores]
      and any recording.record(program, _) returned run {
        exposure.are_scores_of(scores, program, run)
      }
  }

  // The report is given those times and that choice.
  claim before report.register_table(exposures, shielded, length) {
    choose_shields returned shielded and any recording.record(program, _) returned run {
      exposure.measure(program, run) returned exposures and length == run.cycles.size
    }
  }

  claim before report.shield_summary(scores, shielded) {
    choose_shields(scores: scores) returned shielded
  }

  // That run is checked, and the command says that the analysis is wrong just if a flip shows it.
  claim if succeeds {
    any recording.record(program, _) returned run {
      FlipCheck.add_run(options: options, program: program, run: run) returned _
    }
  }

  claim if succeeds { all_flips_passed() }
  claim if fails Failure.refuted(_) { not all_flips_passed() }
  claim if print never failed and not all_flips_passed() { fails Failure.refuted(_) }

  job = Job { name: options.program.text(), path: options.program.path() }
  Execution { assembly, run } = job.execute(options.max_cycles)
  exposures = exposure.measure(assembly.program, run)
  scores = exposure.scores_of(exposures)
  shielded = choose_shields(options, scores, [scores])
  print(report.run_summary(run, options.outputs))
  print(report.register_table(exposures, shielded, run.cycles.size))
  if options.bits { print(report.bit_table(exposures)) }
  if options.trace > 0 {
    print(report.trace_table(assembly, run, options.from, options.trace))
  }

  print(report.shield_summary(scores, shielded))

  var check = FlipCheck()
  check.add_run(options, assembly.program, run)
  check.conclude()
}

fn main() -> u8 {
  // The program isn't even read unless the number of samples is within README.md's limit.
  claim before examine(options) { 0 <= options.samples <= 1_000_000 }
  claim before examine_mission(options) { 0 <= options.samples <= 1_000_000 }

  claim if examine failed { result != 0 }
  claim if examine failed Failure.bad_program(_) { result == 1 }
  claim if examine failed Failure.refuted(_) { result == 4 }

  claim if examine_mission failed { result != 0 }
  claim if examine_mission failed Failure.bad_program(_) | Failure.bad_mission(_) { result == 1 }
  claim if examine_mission failed Failure.refuted(_) { result == 4 }

  options = read_options() catch error { return cli.report(error) }
  {
    if options.mission { examine_mission(options) } else { examine(options) }
  } catch failure {
    return report_failure(failure)
  }

  0
}
