// Checks the analysis of each run by flipping a sample of its bits, and keeps what they did.
import ../injection { Flip }
import ../machine { Program }
import ../recording { Run }
import ../report
import ../tally { Tally }
import ./failure { Failure }
import ./options { Options }
import ./streams { print }

// `refutation` is the error for the first flip that was marked harmless and did harm.
internal type FlipCheck { tally: Tally, pub readonly refutation: Text? }

internal fn FlipCheck.new() -> FlipCheck { FlipCheck { tally: Tally(), refutation: none } }

// If this run gives the refutation, that starts with `error_prefix`.
internal fn FlipCheck.add_run(
  edit self,
  options: Options,
  program: Program,
  run: Run,
  error_prefix: Str = "",
) {
  // The flips are sampled as the user asked, and all of them are tried.
  claim any injection.sample(sampled_program, sampled_run, count, seed) returned flips {
    sampled_program == program
      and sampled_run == run
      and count == options.samples
      and seed == options.seed
      and FlipCheck.add_flips(program: program, run: run, flips: flips) returned _
  }

  flips = injection.sample(program, run, options.samples, options.seed)
  @add_flips(program, run, flips, error_prefix)
}

internal fn FlipCheck.add_flips(
  edit self,
  program: Program,
  run: Run,
  flips: [Flip],
  error_prefix: Str = "",
) {
  proved require every flip in flips { flip.is_within(run) }
  claim (@refutation is none) == (old @refutation is none and all_pass(flips, program, run))

  trials = injection.try_all(program, run, flips)
  @tally.add(trials)
  if @refutation is none and trials.first_where(trial => trial.refutes_analysis()) is some(trial) {
    @refutation = error_prefix + report.refutation(trial)
  }
}

spec fn all_pass(flips: [Flip], program: Program, run: Run) -> Bool {
  every flip in flips { flip.is_vulnerable or flip.does_no_harm(program, run) }
}

// Whether no flip that was marked harmless has done harm, in any run so far.
internal spec fn all_flips_passed() -> Bool {
  every FlipCheck.add_flips(_, program, run, flips, _) returned _ { all_pass(flips, program, run) }
}

// Prints the report's last section, and then fails if the analysis was refuted.
internal fn FlipCheck.conclude(self) {
  claim if succeeds { @refutation is none }
  claim if fails Failure.refuted(_) { @refutation is not none }
  claim if print never failed and @refutation is not none { fails Failure.refuted(_) }

  print(report.trial_table(@tally))
  if @refutation is some(message) { fail Failure.refuted(message) }
}
