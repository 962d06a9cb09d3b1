import server/scenarios { run_command }
import ./harness { lines_of, with_tool }

test "the report scores each register, and protects the best" with scenarios {
  with_tool(() => {
    lines = lines_of(run_command("nibble.asm -p 1"))
    expect lines.has("r0 0 96 0.0% ........ ........ ........ ........")
    expect lines.has("r1 4 92 4.1% ........ ........ ........ ....3333")
    expect lines.has("r2 32 64 33.3% 33333333 33333333 33333333 33333333 protect")
    expect lines.has("Protect r2. That covers 32 of 36 vulnerable bit-cycles (88.8%).")
    expect run_command("nibble.asm -p 99").stdout.contains("Protect r2, r1. That covers 36 of 36")
    expect run_command("nibble.asm -p 0").stdout.contains("Protect nothing. That covers 0 of 36")
    expect run_command("-", input: "out r3").stdout.contains("100.0%  ######## ########")
    expect run_command("-", input: "halt").stdout.contains("nothing needs protection")
  })
}

test "shares and tenths round down, and only a whole run is shown as always" with scenarios {
  with_tool(() => {
    // Of 2,000 cycles, r1 is vulnerable in the first one, and r2 in all but the last.
    source = "out r1\n" + "out r2\n".repeat(1998) + "halt"
    lines = lines_of(run_command("- --samples 0", input: source))
    expect lines.has("r1 32 63,968 0.0% 00000000 00000000 00000000 00000000 protect")
    expect lines.has("r2 63,968 32 99.9% 99999999 99999999 99999999 99999999 protect")
  })
}

const five = "mov r1, 1\nmov r2, 2\nmov r3, 3\nmov r4, 4\nmov r5, 5\n"
  + "out r1\nout r2\nout r3\nout r4\nout r5\n"

const one_byte = "mov r1, 0xabcd\nshr r2, r1, 4\nand r3, r2, 0xff\nout r3\n"

test "--cover takes the fewest shields that reach the share, and changes nothing else"
    with scenarios {
  (source, percent, count, summary) = each(
    (five, 1, 1, "Protect r1. That covers 160 of 800 vulnerable bit-cycles (20.0%)."),
    (five, 40, 2, "Protect r1, r2. That covers 320 of 800 vulnerable bit-cycles (40.0%)."),
    (
      five,
      81,
      5,
      "Protect r1, r2, r3, r4, r5. That covers 800 of 800 vulnerable bit-cycles (100.0%).",
    ),
    (one_byte, 66, 1, "Protect r3. That covers 32 of 48 vulnerable bit-cycles (66.6%)."),
    (one_byte, 67, 2, "Protect r3, r1. That covers 40 of 48 vulnerable bit-cycles (83.3%)."),
    ("out 0\n", 100, 0, "No bit was ever vulnerable, so nothing needs protection."),
  )
  with_tool(() => {
    command = each("- --samples 0", "- --bits --outputs --trace 3")
    result = run_command("{command} --cover {percent}", input: source)
    expect result.stdout.lines().has(summary)
    expect result == run_command("{command} --protect {count}", input: source)
  })
}

test "--bits lists both times for every bit" with scenarios {
  with_tool(() => {
    rows = lines_of(run_command("nibble.asm --bits"))
      .filter(line => line.starts_with("r") and line.words().count() == 4)
    expect rows.size == 1 + 16 * 32
    for row in ["r0 0 0 3", "r1 3 1 2", "r1 4 0 3", "r2 31 1 2", "r15 31 0 3"] {
      expect rows.has(row)
    }
  })
}

test "--trace lists the cycles that were asked for" with scenarios {
  with_tool(() => {
    cycles = ["0 1 mov r1, 0xab", "1 2 and r2, r1, 0x0f r1=0000000f", "2 3 out r2 r2=ffffffff"]
    (options, listed) = each(
      ("--trace 3", [true, true, true]),
      ("--trace 1 --from 1", [false, true, false]),
      ("--trace 9223372036854775807 --from 1", [false, true, true]),
    )
    lines = lines_of(run_command("nibble.asm {options}"))
    expect cycles.map(cycle => lines.has(cycle)) == listed
    expect lines_of(run_command("nibble.asm --trace 1 --from 3"))
      .has("The run has no cycle 3 to trace.")
  })
}

test "a trace follows a bit through a call and memory" with scenarios {
  with_tool(() => {
    source = "slot: .word 0\nmov r1, 0x1234\ncall r15, keep\nload r2, [slot]\nand r2, r2, 0xf0\n"
      + "out r2\nhalt\nkeep: store r1, [slot]\njmp r15\n"
    result = run_command("- -p 0 --samples 0 --trace 5 --from 1", input: source)
    expect result.stdout.starts_with("The run took 8 cycles and gave 1 output: 48\n")
    ending = """
      r15               64       192  25.0%  22222222 22222222 22222222 22222222

      The bits that were vulnerable just before each cycle, in hex. All others were harmless:

      cycle  line  instruction       vulnerable bits
          1     3  call r15, keep    r1=000000f0
          2     8  store r1, [slot]  r1=000000f0 r15=ffffffff
          3     9  jmp r15           r15=ffffffff
          4     4  load r2, [slot]
          5     5  and r2, r2, 0xf0  r2=000000f0

      Protect nothing. That covers 0 of 108 vulnerable bit-cycles (0.0%).

      No bits were flipped to check this.

      """
    expect result.exit_code == 0 and result.stdout.ends_with(ending)
  })
}

test "a trace that starts past the run's end says so, and the report goes on" with scenarios {
  with_tool(() => {
    source = "div r1, 7, 0\nout r1\nrem r1, 7, 0\nout r1\nsar r1, -16, 2\nout r1\nshl r1, 1, 33\n"
      + "out r1\nblt -1, 0, signed\nout 99\nsigned: bltu -1, 0, end\n"
      + "out 1\nout 2\nout 3\nout 4\nout 5\nend:\n"
    lines = lines_of(run_command("- --outputs --samples 0 --trace 1 --from 15", input: source))
    expect lines[0]
      == "The run took 15 cycles and gave 9 outputs: 4294967295 7 4294967292 2 1 2 3 4 5"
    expect lines.last_items(5) == [
      "The run has no cycle 15 to trace.",
      "",
      "Protect r1. That covers 128 of 128 vulnerable bit-cycles (100.0%).",
      "",
      "No bits were flipped to check this.",
    ]
  })
}
