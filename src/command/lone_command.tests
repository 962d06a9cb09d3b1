import server/scenarios { run_command }
import ../examples
import ../reference
import ./harness { ShieldLimit, expected_choice, lines_of, with_tool }

test "the report begins with the run's length and outputs" with scenarios {
  with_tool(() => {
    expect run_command("nibble.asm").stdout
      .starts_with("The run took 3 cycles and gave 1 output: 11\n")
    expect run_command("countdown.asm").stdout.contains("10 outputs: 10 9 8 7 6 5 4 3 ...\n")
    expect run_command("countdown.asm --outputs").stdout.contains(": 10 9 8 7 6 5 4 3 2 1\n")
    expect run_command("-", input: "\u{feff}halt\r\n").stdout
      .contains("1 cycle and gave 0 outputs.")
  })
}

test "the printed times, scores and choice match a count of the verdicts" (
  seed: Int,
  limit: ShieldLimit,
) with scenarios {
  example = examples.generated(seed)
  history = example.history()
  behavior = reference.run(example.source)
  with_tool(() => {
    lines =
      lines_of(run_command("- --bits --outputs --samples 0 -p {limit}", input: example.source))
    expect lines[0].starts_with("The run took {behavior.length} cycles ")
    expect lines[0].ends_with(": " + behavior.outputs.map(word => "{word}").join(" "))

    var scores = List.filled(16, 0)
    for register in 0..16 {
      for bit in 0..32 {
        vulnerable = history.count(masks => (masks[register] >> bit) & 1 == 1)
        expect lines.has("r{register} {bit} {vulnerable} {behavior.length - vulnerable}")
        scores[register] += vulnerable
      }
    }

    choice = expected_choice(scores, limit)
    for register, score in scores {
      start = "r{register} {score.with_commas()} {(32 * behavior.length - score).with_commas()} "
      row = lines.first_where(line => line.starts_with(start) and line.contains("%"))
      expect row?.ends_with(" protect") == choice.registers.has(register)
    }

    expect lines.any(line => line.starts_with(choice.summary))
  })
}
