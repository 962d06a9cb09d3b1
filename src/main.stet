// mattered [OPTIONS] PROGRAM
// mattered [OPTIONS] --mission MISSION
//
// Runs a program, or each one in a mission, and reports how long each register bit was vulnerable
// to a flip.
import cli
import system
import ./command/failure { Failure, report_failure }
import ./command/flip_check { FlipCheck, all_flips_passed }
import ./command/job { Job }
import ./command/options { Options, read_options }
import ./command/sections { Analysis, print_sections, trace_section }
import ./command/streams { print, read_source }
import ./exposure
import ./mission { Entry }
import ./recording
import ./report
import ./scoring { Scores }
import ./totals { Totals }

part mission_command

// Every report is of a run, and no run is of a program that has no instruction.
claim before recording.record(program, _) { program.code.size > 0 }

fn examine(options: Options) {
  // A program that's malformed, has no instruction, crashes or never stops gets an error, and never
  // a report.
  claim before print(_) { recording.record returned _ }
  claim never uses Stdout except [print]
  claim never uses Console except [print]
  claim if Job.execute failed Failure.bad_program(_) { fails Failure.bad_program(_) }
  claim before Job.execute(job, max_cycles) {
    job.settings.size == 0 and max_cycles == options.max_cycles
  }

  // The report is of that run's times, and the registers are chosen by its vulnerable bit-cycles.
  claim before print_sections(given, analysis, _) {
    given == options and any recording.record(program, _) returned run {
      exposure.measure(program, run) returned analysis.exposures
        and analysis.length == run.cycles.size
    }
  }

  claim before sections.choose_shields(_, scores, scores_by_run) {
    scores_by_run == [scores] and any recording.record(program, _) returned run {
      exposure.are_scores_of(scores, program, run)
    }
  }

  // That run is checked, and the command says that the analysis is wrong just if a flip shows it.
  claim if succeeds {
    any recording.record(program, _) returned run {
      FlipCheck.add_run(options: options, program: program, run: run) returned _
    }
  }

  claim if succeeds { all_flips_passed() }
  claim if fails Failure.refuted(_) { not all_flips_passed() }
  claim if print never failed and not all_flips_passed() { fails Failure.refuted(_) }

  job = Job { name: options.program.text(), path: options.program.path() }
  execution = job.execute(options.max_cycles)
  exposures = exposure.measure(execution.assembly.program, execution.run)
  scores_by_run = [exposure.scores_of(exposures)]
  analysis = Analysis { exposures, length: execution.run.cycles.size, scores_by_run }
  print(report.run_summary(execution.run, options.outputs))
  print_sections(options, analysis, trace: () => trace_section(options, execution))

  // The flips may take far longer than all the rest, so that's printed first.
  var check = FlipCheck()
  check.add_run(options, execution.assembly.program, execution.run)
  check.conclude()
}

fn main() -> u8 {
  // The program isn't even read unless the number of samples is within README.md's limit.
  claim before examine(options) { 0 <= options.samples <= 1_000_000 }
  claim before examine_mission(options) { 0 <= options.samples <= 1_000_000 }

  claim if examine failed { result != 0 }
  claim if examine failed Failure.bad_program(_) { result == 1 }
  claim if examine failed Failure.refuted(_) { result == 4 }

  claim if examine_mission failed { result != 0 }
  claim if examine_mission failed Failure.bad_program(_) | Failure.bad_mission(_) { result == 1 }
  claim if examine_mission failed Failure.refuted(_) { result == 4 }

  options = read_options() catch error { return cli.report(error) }
  {
    if options.mission { examine_mission(options) } else { examine(options) }
  } catch failure {
    return report_failure(failure)
  }

  0
}
