// What the command does with --mission.
part of main

// What's kept of a mission's runs. Nothing can be printed until the last one has ended, and each
// run is dropped before the next one starts.
type Findings {
  totals: Totals = Totals(),
  summaries: Text = "",
  lines: List<report.LineScores> = [],
  trace: Text = "",
  flips: Tally = Tally(),
  refutation: Text? = none,  // the error for the first harmless flip that did harm
}

fn examine_mission(options: Options) {
  entries = mission.parse(read_source(options.program.path())) catch mission.Error(error) {
    fail Failure.bad_mission("{line_name(options, error.line_number)}: {error.message}")
  }

  if entries.is_empty() {
    fail Failure.bad_mission("{options.program.text()}: a mission needs at least one run")
  }

  if options.trace > 0 and entries.size > 1 {
    fail Failure.bad_option("--trace: needs a mission of one run, not {entries.size.with_commas()}")
  }

  var findings = Findings {}
  for entry in entries { findings.add(options, entry) }
  findings.print_report(options)
}

fn Findings.add(edit self, options: Options, entry: Entry) {
  line = line_name(options, entry.line_number)
  name = "{line}: {entry.file}"
  var assembly = assemble(name, read_program(options, entry))
  setting.apply(edit assembly.program.memory, assembly.labels, entry.settings) catch mistake {
    fail Failure.bad_mission("{line}: {mistake.message}")
  }

  run = run_to_end(name, assembly, options.max_cycles)
  scores = @totals.add(assembly.program, run, entry.count) catch totals.TooLong(_) {
    limit = totals.max_length.with_commas()
    fail Failure.bad_mission(
      "{line}: with x{entry.count}, the mission takes more than {limit} cycles"
    )
  }

  @summaries.add(report.entry_summary(entry, run, options.outputs))
  @lines.push(report.LineScores { line_number: entry.line_number, scores })
  if options.trace > 0 {
    @trace = report.trace_table(assembly, run, options.from, options.trace)
  }

  flips = injection.sample(assembly.program, run, options.samples, options.seed)
  @check_flips(line, assembly.program, run, flips)
}

fn Findings.check_flips(edit self, line: Str, program: Program, run: Run, flips: [Flip]) {
  proved require every flip in flips { flip.is_within(run) }

  trials = injection.try_all(program, run, flips)
  @flips.add(trials)
  if @refutation is none and trials.first_where(trial => trial.refutes_analysis()) is some(trial) {
    @refutation = "{line}: {report.refutation(trial)}"
  }
}

fn Findings.print_report(self, options: Options) {
  scores = @totals.exposures.map(register => register.score())
  shielded = shielding.choose(scores, options.protect)
  print(@summaries)
  print(report.mission_length(@totals.length))
  print(report.register_table(@totals.exposures, shielded, @totals.length))
  if options.bits { print(report.bit_table(@totals.exposures)) }
  if options.trace > 0 { print(@trace) }
  print(report.shield_summary(scores, shielded))
  print(report.coverage_by_line(@lines, shielded))
  print(report.trial_table(@flips))
  if @refutation is some(message) { fail Failure.refuted(message) }
}

fn read_program(options: Options, entry: Entry) -> Text {
  read_source(program_path(options, entry)) catch Failure.read_failed(message) {
    fail Failure.read_failed("{line_name(options, entry.line_number)}: {message}")
  }
}

// The user chose the mission, so it may name any file, as the command line may.
fn program_path(options: Options, entry: Entry) -> Path {
  file = system.any_setting(entry.file)
  folder = options.program.file()?.setting().parent_folder() else "."
  if folder == "." { "{file}" } else { "{folder.join_path(file)}" }
}

// How an error names a line of the mission.
fn line_name(options: Options, line_number: Int) -> Text {
  "{options.program.text()}:{line_number}"
}
