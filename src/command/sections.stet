// Chooses the shields, and prints the middle of a report. A command prints its own heading before
// these sections, and concludes its FlipCheck after them.
import ../cover
import ../exposure { Exposure }
import ../mission { Entry }
import ../report
import ../scoring { Scores }
import ../shielding
import ./failure { Failure }
import ./options { Options, default_shields }
import ./streams { print }

// What was found in one run, or in all of a mission's.
internal data Analysis {
  exposures: [Exposure],
  length: Int,               // in cycles
  scores_by_run: [Scores],   // each run's own
  entries: [Entry]? = none,  // a mission's line for each run
}

// A trace may be huge, so it isn't part of the analysis. A lone program's is only made when
// `print_trace` is called, and isn't kept afterward.
internal fn print_sections(options: Options, analysis: Analysis, print_trace: fn() fails Failure) {
  // The registers are chosen by those times and each run's scores, as the user asked.
  claim before choose_shields(given, scores, scores_by_run) {
    given == options
      and exposure.scores_of(analysis.exposures) returned scores
      and scores_by_run == analysis.scores_by_run
  }

  // The report is given those times and that choice.
  claim before report.register_table(exposures, shielded, length) {
    choose_shields returned shielded
      and exposures == analysis.exposures
      and length == analysis.length
  }

  claim before report.bit_table(exposures) { exposures == analysis.exposures }
  claim before report.shield_summary(scores, shielded) {
    choose_shields(scores: scores) returned shielded
  }

  claim before report.coverage_by_line(entries, scores_by_run, shielded) {
    choose_shields returned shielded
      and analysis.entries == entries
      and scores_by_run == analysis.scores_by_run
  }

  scores = exposure.scores_of(analysis.exposures)
  shielded = choose_shields(options, scores, analysis.scores_by_run)
  print(report.register_table(analysis.exposures, shielded, analysis.length))
  if options.bits { print(report.bit_table(analysis.exposures)) }
  if options.trace > 0 { print_trace() }
  print(report.shield_summary(scores, shielded))
  if analysis.entries is some(entries) {
    print(report.coverage_by_line(entries, analysis.scores_by_run, shielded))
  }
}

// `scores` are the totals, and `scores_by_run` has each run's own.
fn choose_shields(options: Options, scores: Scores, scores_by_run: [Scores]) -> List<Int> {
  // Without --cover, the choice is within the user's limit.
  claim if options.cover is none {
    shielding.choose(scores, options.protect else 4) returned result
  }

  // With it, every run has that share covered.
  claim if options.cover is some(percent) {
    cover.choose(scores, scores_by_run, percent) returned result
      and cover.all_covered(scores_by_run, result, percent)
  }

  if options.cover is some(percent) { return cover.choose(scores, scores_by_run, percent) }
  shielding.choose(scores, options.protect else default_shields)
}
