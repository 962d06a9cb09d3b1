// What the command does with --mission.
import system
import ../exposure
import ../mission { Entry }
import ../recording
import ../report
import ../scoring { Scores }
import ../syntax
import ../totals { Totals }
import ./failure { Failure }
import ./flip_check { FlipCheck, all_flips_passed }
import ./job { Execution, Job }
import ./options { Options }
import ./sections { Analysis, print_sections }
import ./streams { print, read_source }

// What's kept of a mission's runs. Nothing can be printed until the last one has ended, and each
// run is dropped before the next one starts.
type Findings {
  totals: Totals = Totals(),
  summaries: Text = "",
  scores_by_run: List<Scores> = [],
  traces: List<Text> = [],
  check: FlipCheck = FlipCheck(),
}

pub fn examine(options: Options) {
  // Nothing is printed until every line has been run, and a line that fails gets no report.
  claim never uses Stdout except [print]
  claim never uses Console except [print]
  claim never uses print except [Findings.print_report]
  claim before Findings.print_report(_, _, _) { Findings.add never failed }
  claim if mission.parse failed { fails Failure.bad_mission(_) }
  claim if Findings.add failed Failure.bad_mission(_) { fails Failure.bad_mission(_) }
  claim if Findings.add failed Failure.bad_program(_) { fails Failure.bad_program(_) }

  // The report is of one run for each line, counted as often as that line says.
  claim before Findings.print_report(findings, given, entries) {
    given == options
      and mission.parse returned entries
      and entries.size > 0
      and findings.are_of(entries)
  }

  // It only succeeds if no flip that was marked harmless does harm, in any of the runs.
  claim if succeeds { all_flips_passed() }
  claim if Findings.print_report failed Failure.refuted(_) { fails Failure.refuted(_) }

  entries = mission.parse(read_source(options.program.path())) catch syntax.Error(error) {
    fail Failure.bad_mission(line_prefix(options, error.line_number) + error.message)
  }

  if entries.is_empty() {
    fail Failure.bad_mission("{options.program.text()}: a mission needs at least one run")
  }

  // A trace has no heading to say which run it's of.
  if options.trace > 0 and entries.size > 1 {
    fail Failure.bad_option("--trace: needs a mission of one run, not {entries.size.with_commas()}")
  }

  var findings = Findings {}
  for at, entry in entries {
    invariant findings.are_of(entries[..at])
    invariant findings.check.refutation is not none or all_flips_passed()

    findings.add(options, entry)
  }

  findings.print_report(options, entries)
}

// Whether each entry has added one whole run to the totals, with its count, and has its scores.
spec fn Findings.are_of(self, entries: [Entry]) -> Bool {
  @totals.runs.size == entries.size
    and @scores_by_run.size == entries.size
    and every at, entry in entries {
      counted = @totals.runs[at]
      counted.count == entry.count
        and counted.run.is_of(counted.program)
        and exposure.are_scores_of(@scores_by_run[at], counted.program, counted.run)
    }
}

fn Findings.add(edit self, options: Options, entry: Entry) {
  claim if Job.execute failed Failure.bad_program(_) { fails Failure.bad_program(_) }
  claim if Job.execute failed Failure.bad_mission(_) or Totals.add failed {
    fails Failure.bad_mission(_)
  }

  claim before Job.execute(job, max_cycles) {
    job.settings == entry.settings and max_cycles == options.max_cycles
  }

  // That's the run that's counted, and its flips are sampled and checked as if it were alone.
  claim if succeeds {
    any Totals.add(_, program, run, _) returned scores {
      recording.record(program) returned run
        and run.is_of(program)
        and @totals.runs
          == old @totals.runs + [totals.CountedRun { program, run, count: entry.count }]
        and @scores_by_run == old @scores_by_run + [scores]
        and exposure.are_scores_of(scores, program, run)
        and FlipCheck.add_run(options: options, program: program, run: run) returned _
    }
  }

  claim (@check.refutation is none) == (old @check.refutation is none and all_flips_passed())

  error_prefix = line_prefix(options, entry.line_number)
  path = program_path(options, entry)
  job = Job { name: entry.file, path, settings: entry.settings, error_prefix }
  Execution { assembly, run } = job.execute(options.max_cycles)
  scores = @totals.add(assembly.program, run, entry.count) catch totals.TooLong(_) {
    limit = totals.max_length.with_commas()
    fail Failure.bad_mission(
      "{error_prefix}with x{entry.count}, the mission takes more than {limit} cycles"
    )
  }

  @summaries.add(report.entry_summary(entry, run, options.outputs))
  @scores_by_run.push(scores)
  if options.trace > 0 {
    @traces.push(report.trace_table(assembly, run, options.from, options.trace))
  }

  @check.add_run(options, assembly.program, run, error_prefix)
}

fn Findings.print_report(self, options: Options, entries: [Entry]) {
  // The report is of the totals, and the registers are chosen by their vulnerable bit-cycles in all
  // the runs and in each line's.
  claim before print_sections(given, analysis, _) {
    given == options
      and analysis.exposures == @totals.exposures
      and analysis.length == @totals.length
      and analysis.scores_by_run == @scores_by_run
      and analysis.entries == entries
  }

  claim before sections.choose_shields(_, scores, _) { totals.are_scores_of(scores, @totals.runs) }

  // A refutation is passed on.
  claim if succeeds { @check.refutation is none }
  claim if print never failed and @check.refutation is not none { fails Failure.refuted(_) }

  analysis = Analysis {
    exposures: @totals.exposures,
    length: @totals.length,
    scores_by_run: @scores_by_run,
    entries,
  }

  print(@summaries)
  print(report.mission_length(@totals.length))
  print_sections(options, analysis, print_trace: () => {
    for trace in @traces { print(trace) }
  })

  @check.conclude()
}

// The user chose the mission, so it may name any file, as the command line may.
fn program_path(options: Options, entry: Entry) -> Path {
  file = system.any_setting(entry.file)
  folder = options.program.file()?.setting().parent_folder() else "."
  if folder == "." { "{file}" } else { "{folder.join_path(file)}" }
}

// How an error about a line of the mission starts.
fn line_prefix(options: Options, line_number: Int) -> Text {
  "{options.program.text()}:{line_number}: "
}
