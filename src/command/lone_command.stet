// What the command does with one program, without --mission.
import ../exposure
import ../recording
import ../report
import ./failure { Failure }
import ./flip_check { FlipCheck, all_flips_passed }
import ./job { Execution, Job }
import ./options { Options }
import ./sections { Analysis, print_sections }
import ./streams { print }

pub fn examine(options: Options) {
  // A program that's malformed, has no instruction, crashes or never stops gets an error, and never
  // a report.
  claim before print(_) { recording.record returned _ }
  claim never uses Stdout except [print]
  claim never uses Console except [print]
  claim if Job.execute failed Failure.bad_program(_) { fails Failure.bad_program(_) }
  claim before Job.execute(job, max_cycles) {
    job.settings.size == 0 and max_cycles == options.max_cycles
  }

  // The report is of that run's times, and the registers are chosen by its vulnerable bit-cycles.
  claim before print_sections(given, analysis, _) {
    given == options and any recording.record(program, _) returned run {
      exposure.measure(program, run) returned analysis.exposures
        and analysis.length == run.cycles.size
    }
  }

  claim before sections.choose_shields(_, scores, scores_by_run) {
    scores_by_run == [scores] and any recording.record(program, _) returned run {
      exposure.are_scores_of(scores, program, run)
    }
  }

  // That run is checked, and the command says that the analysis is wrong just if a flip shows it.
  claim if succeeds {
    any recording.record(program, _) returned run {
      FlipCheck.add_run(options: options, program: program, run: run) returned _
    }
  }

  claim if succeeds { all_flips_passed() }
  claim if fails Failure.refuted(_) { not all_flips_passed() }
  claim if print never failed and not all_flips_passed() { fails Failure.refuted(_) }

  job = Job { name: options.program.text(), path: options.program.path() }
  Execution { assembly, run } = job.execute(options.max_cycles)
  exposures = exposure.measure(assembly.program, run)
  scores_by_run = [exposure.scores_of(exposures)]
  analysis = Analysis { exposures, length: run.cycles.size, scores_by_run }
  print(report.run_summary(run, options.outputs))
  print_sections(options, analysis, print_trace: () => {
    print(report.trace_table(assembly, run, options.from, options.trace))
  })

  // The flips may take far longer than all the rest, so that's printed first.
  var check = FlipCheck()
  check.add_run(options, assembly.program, run)
  check.conclude()
}
