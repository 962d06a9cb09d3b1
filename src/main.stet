// mattered [OPTIONS] PROGRAM
// mattered [OPTIONS] --mission MISSION
//
// Runs a program, or each one in a mission, and reports how long each register bit was vulnerable
// to a flip.
import cli
import ./assembler
import ./command/failure { Failure, report_failure }
import ./command/job
import ./command/lone_command
import ./command/mission_command
import ./command/options { read_options }
import ./command/sections
import ./recording
import ./report
import ./setting

// Every report is of a run, and no run is of a program that has no instruction.
claim before recording.record(program, _) { program.code.size > 0 }

// Neither command can get around the claims of the steps that they share.
claim never uses assembler.assemble except [job.Job.execute]
claim never uses setting.apply except [job.Job.execute]
claim never uses recording.record except [job.Job.execute]
claim never uses report.register_table except [sections.print_sections]
claim never uses report.bit_table except [sections.print_sections]
claim never uses report.shield_summary except [sections.print_sections]
claim never uses report.coverage_by_line except [sections.print_sections]

fn main() -> u8 {
  // The program isn't even read unless the number of samples is within README.md's limit.
  claim before lone_command.examine(options) { 0 <= options.samples <= 1_000_000 }
  claim before mission_command.examine(options) { 0 <= options.samples <= 1_000_000 }

  claim if lone_command.examine failed { result != 0 }
  claim if lone_command.examine failed Failure.bad_program(_) { result == 1 }
  claim if lone_command.examine failed Failure.refuted(_) { result == 4 }

  claim if mission_command.examine failed { result != 0 }
  claim if mission_command.examine failed Failure.bad_program(_) | Failure.bad_mission(_) {
    result == 1
  }

  claim if mission_command.examine failed Failure.refuted(_) { result == 4 }

  options = read_options() catch error { return cli.report(error) }
  {
    if options.mission { mission_command.examine(options) } else { lone_command.examine(options) }
  } catch failure {
    return report_failure(failure)
  }

  0
}
