import server/scenarios { run_command }
import ../examples
import ./failure { report_failure }
import ./harness { lines_of, with_tool }

test "the report ends with what the sampled flips did" with scenarios {
  with_tool(() => {
    result = run_command("nibble.asm --samples 20")
    expect result.exit_code == 0
    expect result.stdout.contains("harmless       20         20             0        0        0\n")
    expect run_command("- --samples 7", input: "out r1").stdout
      .ends_with("vulnerable      7          0             7        0        0\n")
    expect run_command("nibble.asm --samples 0").stdout
      .ends_with("No bits were flipped to check this.\n")
    expect run_command("countdown.asm --seed 5") == run_command("countdown.asm --seed 5")
    expect run_command("countdown.asm --seed 5") != run_command("countdown.asm --seed 6")
  })
}

test "a flip that sends a load outside the data is counted as a crash" with scenarios {
  with_tool(() => {
    expect lines_of(run_command("- --samples 6 --seed 9", input: ".word 0\nload r2, [r1]\n"))
        .last_items(5)
      == [
        "Checked by flipping one bit in each of 12 reruns:",
        "",
        "marked flips unchanged wrong output crashed overran",
        "harmless 6 6 0 0 0",
        "vulnerable 6 0 0 6 0",
      ]
  })
}

test "the first harmless flip that did harm is named, with the harm that it did" {
  example = examples.of(".word 0\nout 0\nload r1, [r2]")
  flips = [
    Flip { cycle: 0, register: 1, bit: 5, is_vulnerable: false },
    Flip { cycle: 1, register: 2, bit: 5, is_vulnerable: false },
    Flip { cycle: 1, register: 2, bit: 6, is_vulnerable: false },
  ]
  var check = FlipCheck()
  check.add_flips(example.program, example.run, flips)
  expect check.refutation
    == "the analysis is wrong: bit 5 of r2 was marked harmless "
      + "before cycle 1, but a flip there did harm (crashed)"
}

// The analysis is never wrong, so this stands in for main, and gives the check a wrong verdict.
fn main_with_a_wrong_verdict() -> u8 {
  example = examples.of(examples.nibble) catch _ { panic("the example should run") }
  flips = [
    Flip { cycle: 0, register: 1, bit: 3, is_vulnerable: false },
    Flip { cycle: 1, register: 1, bit: 2, is_vulnerable: true },
    Flip { cycle: 1, register: 1, bit: 3, is_vulnerable: false },
  ]
  var check = FlipCheck()
  check.add_flips(example.program, example.run, flips)
  check.conclude() catch failure { return report_failure(failure) }
  0
}

test "a harmless flip that did harm is counted, and ends the tool with 4" with scenarios {
  scenarios.run(main_with_a_wrong_verdict, autostart: false, () => {
    result = run_command("")
    expect result.exit_code == 4
    expect result.stdout.contains("harmless        2          1             1        0        0\n")
    expect result.stderr
      == "mattered: the analysis is wrong: bit 3 of r1 was marked harmless before cycle 1, "
        + "but a flip there did harm (wrong output)\n"
  })
}
