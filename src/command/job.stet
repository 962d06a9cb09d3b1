// Takes a program from its file to a recorded run, and words the errors on the way.
import ../assembler { Assembly }
import ../recording { Run }
import ../report
import ../setting { Setting }
import ./failure { Failure }
import ./streams { read_source }

// A program to run, alone or on a line of a mission.
internal data Job {
  name: Str,                 // its file, as the user wrote it
  path: Path?,               // none for standard input
  settings: [Setting] = [],  // only a mission has any
  error_prefix: Str = "",    // for a mission to say which line an error is about
}

internal data Execution { assembly: Assembly, run: Run }

internal fn Job.execute(self, max_cycles: Int) -> Execution {
  // A program that's malformed, has no instruction, crashes or never stops gets an error, and so
  // does a setting that's refused.
  claim if assembler.assemble failed or recording.record failed { fails Failure.bad_program(_) }
  claim if (any assembler.assemble(_) returned assembly { assembly.program.code.size == 0 }) {
    fails Failure.bad_program(_)
  }

  claim if setting.apply failed { fails Failure.bad_mission(_) }

  // The run starts afresh, from the program as it was assembled and the job's settings.
  claim before setting.apply(memory, labels, settings) {
    settings == @settings and any assembler.assemble(_) returned assembly {
      memory == assembly.program.memory and labels == assembly.labels
    }
  }

  claim before recording.record(program, limit) {
    limit == max_cycles
      and (any assembler.assemble(_) returned assembly { program.code == assembly.program.code })
      and any setting.apply(memory, _, _) returned _ { program.memory == memory }
  }

  claim before recording.record(program, _) {
    @settings.size > 0
      or any assembler.assemble(_) returned assembly { program == assembly.program }
  }

  claim if succeeds {
    recording.record(result.assembly.program) returned result.run
  }

  var assembly = @assemble()
  setting.apply(edit assembly.program.memory, assembly.labels, @settings) catch mistake {
    fail Failure.bad_mission(@error_prefix + mistake.message)
  }

  run = recording.record(assembly.program, max_cycles) catch stop {
    message = report.why_unfinished(stop.reason, stop.cycle)
    fail @bad_line(assembly.origins[stop.pc].line_number, message)
  }

  Execution { assembly, run }
}

fn Job.assemble(self) -> Assembly {
  source = read_source(@path) catch Failure.read_failed(message) {
    fail Failure.read_failed(@error_prefix + message)
  }

  assembly = assembler.assemble(source) catch error {
    fail @bad_line(error.line_number, error.message)
  }

  if assembly.program.code.is_empty() {
    fail Failure.bad_program("{@error_prefix}{@name}: the program has no instruction")
  }

  assembly
}

fn Job.bad_line(self, line_number: Int, message: Str) -> Failure {
  :bad_program("{@error_prefix}{@name}:{line_number}: {message}")
}
