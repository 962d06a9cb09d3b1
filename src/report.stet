// The text that the command prints.
import ./recording { Reason, Run }

const previewed_outputs = 8

pub fn run_summary(run: Run, lists_all_outputs: Bool) -> Text {
  var text = "The run took {cycles(run.cycles.size)} and gave "
  text.add(run.outputs.size.with_noun("output", "outputs"))
  if run.outputs.is_empty() { return text + ".\n" }
  text.add(":")
  shown = if lists_all_outputs {
    run.outputs[..]
  } else {
    run.outputs.first_items(previewed_outputs)
  }

  for word in shown { text.add(" {word}") }
  if shown.size < run.outputs.size { text.add(" ...") }
  text + "\n"
}

pub fn why_unfinished(reason: Reason, cycle: Int) -> Text {
  match reason {
    :crashed(:bad_address(address)) => "cycle {cycle} used address {address}, outside the data"
    :crashed(:bad_jump(address)) => "cycle {cycle} jumped to address {address}, outside the code"
    :too_long => "still running after {cycles(cycle)}; raise --max-cycles to go on"
  }
}

fn cycles(count: Int) -> Text { count.with_noun("cycle", "cycles") }
