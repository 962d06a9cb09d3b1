// Why a rerun that's cut short at its first fault, and that shares its start with others, has the
// same outcome as a whole run of its own.
part of injection

// Whether the replay is the recorded run itself, with nothing flipped.
spec fn Replay.is_clean(self, program: Program, run: Run) -> Bool {
  @cycle >= 0
    and @state == state_before(program, @cycle)
    and 0 <= @output_count <= run.outputs.size
    and run.outputs[..@output_count] == outputs_before(program, @cycle)
}

// Whether this is what `start` has become by `cycle`.
spec fn Replay.follows(self, start: Replay, program: Program, run: Run, cycle: Int) -> Bool {
  cycles = cycle - start.cycle
  cycles >= 0
    and @state == start.state.after(program.code, cycles)
    and 0 <= start.output_count <= @output_count <= run.outputs.size
    and run.outputs[..@output_count]
      == run.outputs[..start.output_count] + start.state.outputs(program.code, cycles)
}

// Whether the replay has stopped by cycle `until`, and has given the rest of the recorded outputs.
spec fn Replay.ends_well(self, program: Program, run: Run, until: Int) -> Bool {
  cycles = until - @cycle
  not @state.after(program.code, cycles).is_running(program.code)
    and 0 <= @output_count <= run.outputs.size
    and run.outputs[..@output_count] + @state.outputs(program.code, cycles) == run.outputs
}

// Nothing that comes after a stop, a crash or a wrong output can change the outcome.
proof fn outcome_is_settled(
  start: Replay,
  now: Replay,
  program: Program,
  run: Run,
  cycle: Int,
  until: Int,
) {
  require now.follows(start, program, run, cycle)

  spec event = now.state.event(program.code)
  claim if cycle <= until and not now.state.is_running(program.code) {
    start.ends_well(program, run, until) == (now.output_count == run.outputs.size)
  }

  claim if cycle <= until and event is :crash(_) { not start.ends_well(program, run, until) }
  claim if cycle < until and event is :output(word) and run.outputs.get(now.output_count) != word {
    not start.ends_well(program, run, until)
  }

  if cycle > until { return }
  (done, all) = (cycle - start.cycle, until - start.cycle)
  if not now.state.is_running(program.code) or event is :crash(_) {
    stays_put(start.state, program.code, done, all)
  } else if cycle < until and event is :output(word) {
    runs_join(start.state, program.code, done + 1, all - done - 1)
  }
}

// A machine that has stopped or crashed does nothing more.
proof fn stays_put(start: Machine, code: [Instruction], done: Int, all: Int) {
  require 0 <= done <= all
  require not start.after(code, done).is_running(code)
    or start.after(code, done).event(code) is :crash(_)
  claim start.after(code, all) == start.after(code, done)
  claim start.outputs(code, all) == start.outputs(code, done)
  decreases all - done

  if all > done { stays_put(start, code, done, all - 1) }
}

// Running for some cycles and then for some more is the same as running for all of them.
proof fn runs_join(start: Machine, code: [Instruction], first: Int, more: Int) {
  require first >= 0, more >= 0
  claim start.after(code, first + more) == start.after(code, first).after(code, more)
  claim start.outputs(code, first + more)
    == start.outputs(code, first) + start.after(code, first).outputs(code, more)
  decreases more

  if more > 0 { runs_join(start, code, first, more - 1) }
}
