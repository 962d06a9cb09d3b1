// These tests run the real main on a simulated machine.
import server/scenarios { CommandResult, run_command, start_command, write_file }
import ../assembler
import ./harness { ShieldLimit, expected_choice, lines_of, refused, with_tool }
import ../reference
import ../examples { table_sum }

test "the report begins with the run's length and outputs" with scenarios {
  with_tool(() => {
    expect run_command("nibble.asm").stdout
      .starts_with("The run took 3 cycles and gave 1 output: 11\n")
    expect run_command("countdown.asm").stdout.contains("10 outputs: 10 9 8 7 6 5 4 3 ...\n")
    expect run_command("countdown.asm --outputs").stdout.contains(": 10 9 8 7 6 5 4 3 2 1\n")
    expect run_command("-", input: "\u{feff}halt\r\n").stdout
      .contains("1 cycle and gave 0 outputs.")
  })
}

test "the report scores each register, and protects the best" with scenarios {
  with_tool(() => {
    lines = lines_of(run_command("nibble.asm -p 1"))
    expect lines.has("r0 0 96 0.0% ........ ........ ........ ........")
    expect lines.has("r1 4 92 4.1% ........ ........ ........ ....3333")
    expect lines.has("r2 32 64 33.3% 33333333 33333333 33333333 33333333 protect")
    expect lines.has("Protect r2. That covers 32 of 36 vulnerable bit-cycles (88.8%).")
    expect run_command("nibble.asm -p 99").stdout.contains("Protect r2, r1. That covers 36 of 36")
    expect run_command("nibble.asm -p 0").stdout.contains("Protect nothing. That covers 0 of 36")
    expect run_command("-", input: "out r3").stdout.contains("100.0%  ######## ########")
    expect run_command("-", input: "halt").stdout.contains("nothing needs protection")
  })
}

test "shares and tenths round down, and only a whole run is shown as always" with scenarios {
  with_tool(() => {
    // Of 2,000 cycles, r1 is vulnerable in the first one, and r2 in all but the last.
    source = "out r1\n" + "out r2\n".repeat(1998) + "halt"
    lines = lines_of(run_command("- --samples 0", input: source))
    expect lines.has("r1 32 63,968 0.0% 00000000 00000000 00000000 00000000 protect")
    expect lines.has("r2 63,968 32 99.9% 99999999 99999999 99999999 99999999 protect")
  })
}

const five = "mov r1, 1\nmov r2, 2\nmov r3, 3\nmov r4, 4\nmov r5, 5\n"
  + "out r1\nout r2\nout r3\nout r4\nout r5\n"

const one_byte = "mov r1, 0xabcd\nshr r2, r1, 4\nand r3, r2, 0xff\nout r3\n"

test "--cover takes the fewest shields that reach the share, and changes nothing else"
    with scenarios {
  (source, percent, count, summary) = each(
    (five, 1, 1, "Protect r1. That covers 160 of 800 vulnerable bit-cycles (20.0%)."),
    (five, 40, 2, "Protect r1, r2. That covers 320 of 800 vulnerable bit-cycles (40.0%)."),
    (
      five,
      81,
      5,
      "Protect r1, r2, r3, r4, r5. That covers 800 of 800 vulnerable bit-cycles (100.0%).",
    ),
    (one_byte, 66, 1, "Protect r3. That covers 32 of 48 vulnerable bit-cycles (66.6%)."),
    (one_byte, 67, 2, "Protect r3, r1. That covers 40 of 48 vulnerable bit-cycles (83.3%)."),
    ("out 0\n", 100, 0, "No bit was ever vulnerable, so nothing needs protection."),
  )
  with_tool(() => {
    command = each("- --samples 0", "- --bits --outputs --trace 3")
    result = run_command("{command} --cover {percent}", input: source)
    expect result.stdout.lines().has(summary)
    expect result == run_command("{command} --protect {count}", input: source)
  })
}

test "a mask that's written as a remainder gets the same shields" with scenarios {
  with_tool(() => {
    mask = each("and r3, r1, 255", "rem r3, r1, 256")
    source = "mov r1, 0x1234\nmov r4, 0\nmov r4, 0\nmov r2, 7\n{mask}\nout r2\nout r3\n"
    lines = lines_of(run_command("- --cover 50 --samples 0 --trace 1 --from 4", input: source))
    expect lines[0] == "The run took 7 cycles and gave 2 outputs: 7 52"
    expect lines.has("r1 32 192 14.2% ........ ........ ........ 55555555")
    expect lines.has("Protect r2, r3. That covers 128 of 160 vulnerable bit-cycles (80.0%).")
    expect lines.has("4 5 {mask} r1=000000ff r2=ffffffff")
  })
}

test "arithmetic by a constant power of two needs only the bits that it keeps" with scenarios {
  with_tool(() => {
    source = "mov r1, 0x12345678\ndiv r2, r1, 0x10000\nmov r3, 0xabcd\nmul r4, 0x1000000, r3\n"
      + "mov r5, 5\nmul r6, r5, -2147483648\nmov r7, 9\nrem r8, r7, 1\n"
      + "out r2\nout r4\nout r6\nout r8\n"
    lines = lines_of(run_command("- --samples 0", input: source))
    expect lines[0] == "The run took 12 cycles and gave 4 outputs: 4660 3439329280 2147483648 0"
    expect lines.has("r1 16 368 4.1% 00000000 00000000 ........ ........")
    expect lines.has("r3 8 376 2.0% ........ ........ ........ 00000000")
    expect lines.has("r5 1 383 0.2% ........ ........ ........ .......0")
    expect lines.has("r7 0 384 0.0% ........ ........ ........ ........")
    expect lines.has(
      "Protect r2, r4, r6, r8. That covers 704 of 729 vulnerable bit-cycles (96.5%)."
    )
  })
}

test "any other division needs every bit" with scenarios {
  with_tool(() => {
    source = "mov r1, 1000\nrem r2, r1, 255\nmov r3, 1000\nmov r4, 256\nrem r5, r3, r4\n"
      + "mov r6, 8\ndiv r7, 256, r6\nmov r8, 3\nrem r9, r8, 0\nout r2\nout r5\nout r7\nout r9\n"
    lines = lines_of(run_command("- --samples 0", input: source))
    expect lines[0] == "The run took 13 cycles and gave 4 outputs: 235 232 32 3"
    expect lines.has("r3 64 352 15.3% 11111111 11111111 11111111 11111111")
    for register in [1, 4, 6, 8] {
      expect lines.has("r{register} 32 384 7.6% 00000000 00000000 00000000 00000000")
    }

    expect lines.has(
      "Protect r2, r5, r7, r9. That covers 736 of 928 vulnerable bit-cycles (79.3%)."
    )
  })
}

test "--bits lists both times for every bit" with scenarios {
  with_tool(() => {
    rows = lines_of(run_command("nibble.asm --bits"))
      .filter(line => line.starts_with("r") and line.words().count() == 4)
    expect rows.size == 1 + 16 * 32
    for row in ["r0 0 0 3", "r1 3 1 2", "r1 4 0 3", "r2 31 1 2", "r15 31 0 3"] {
      expect rows.has(row)
    }
  })
}

test "--trace lists the cycles that were asked for" with scenarios {
  with_tool(() => {
    cycles = ["0 1 mov r1, 0xab", "1 2 and r2, r1, 0x0f r1=0000000f", "2 3 out r2 r2=ffffffff"]
    (options, listed) = each(
      ("--trace 3", [true, true, true]),
      ("--trace 1 --from 1", [false, true, false]),
      ("--trace 9223372036854775807 --from 1", [false, true, true]),
    )
    lines = lines_of(run_command("nibble.asm {options}"))
    expect cycles.map(cycle => lines.has(cycle)) == listed
    expect lines_of(run_command("nibble.asm --trace 1 --from 3"))
      .has("The run has no cycle 3 to trace.")
  })
}

test "a trace follows a bit through a call and memory" with scenarios {
  with_tool(() => {
    source = "slot: .word 0\nmov r1, 0x1234\ncall r15, keep\nload r2, [slot]\nand r2, r2, 0xf0\n"
      + "out r2\nhalt\nkeep: store r1, [slot]\njmp r15\n"
    result = run_command("- -p 0 --samples 0 --trace 5 --from 1", input: source)
    expect result.stdout.starts_with("The run took 8 cycles and gave 1 output: 48\n")
    ending = """
      r15               64       192  25.0%  22222222 22222222 22222222 22222222

      The bits that were vulnerable just before each cycle, in hex. All others were harmless:

      cycle  line  instruction       vulnerable bits
          1     3  call r15, keep    r1=000000f0
          2     8  store r1, [slot]  r1=000000f0 r15=ffffffff
          3     9  jmp r15           r15=ffffffff
          4     4  load r2, [slot]
          5     5  and r2, r2, 0xf0  r2=000000f0

      Protect nothing. That covers 0 of 108 vulnerable bit-cycles (0.0%).

      No bits were flipped to check this.

      """
    expect result.exit_code == 0 and result.stdout.ends_with(ending)
  })
}

test "a trace that starts past the run's end says so, and the report goes on" with scenarios {
  with_tool(() => {
    source = "div r1, 7, 0\nout r1\nrem r1, 7, 0\nout r1\nsar r1, -16, 2\nout r1\nshl r1, 1, 33\n"
      + "out r1\nblt -1, 0, signed\nout 99\nsigned: bltu -1, 0, end\n"
      + "out 1\nout 2\nout 3\nout 4\nout 5\nend:\n"
    lines = lines_of(run_command("- --outputs --samples 0 --trace 1 --from 15", input: source))
    expect lines[0]
      == "The run took 15 cycles and gave 9 outputs: 4294967295 7 4294967292 2 1 2 3 4 5"
    expect lines.last_items(5) == [
      "The run has no cycle 15 to trace.",
      "",
      "Protect r1. That covers 128 of 128 vulnerable bit-cycles (100.0%).",
      "",
      "No bits were flipped to check this.",
    ]
  })
}

test "the printed times, scores and choice match a count of the verdicts" (
  seed: Int,
  limit: ShieldLimit,
) with scenarios {
  example = examples.generated(seed)
  history = example.history()
  behavior = reference.run(example.source)
  with_tool(() => {
    lines =
      lines_of(run_command("- --bits --outputs --samples 0 -p {limit}", input: example.source))
    expect lines[0].starts_with("The run took {behavior.length} cycles ")
    expect lines[0].ends_with(": " + behavior.outputs.map(word => "{word}").join(" "))

    var scores = List.filled(16, 0)
    for register in 0..16 {
      for bit in 0..32 {
        vulnerable = history.count(masks => (masks[register] >> bit) & 1 == 1)
        expect lines.has("r{register} {bit} {vulnerable} {behavior.length - vulnerable}")
        scores[register] += vulnerable
      }
    }

    choice = expected_choice(scores, limit)
    for register, score in scores {
      start = "r{register} {score.with_commas()} {(32 * behavior.length - score).with_commas()} "
      row = lines.first_where(line => line.starts_with(start) and line.contains("%"))
      expect row?.ends_with(" protect") == choice.registers.has(register)
    }

    expect lines.any(line => line.starts_with(choice.summary))
  })
}

type Distance = Int where 0 <= it < 32
type SharedRegister = Int where 0 <= it < 4

test "writing a mask or shift as arithmetic never changes a generated program's report" (
  seed: Int,
  distance: Distance,
  into: SharedRegister,
  source: SharedRegister,
) with scenarios {
  (d, a, power) = ("r{into}", "r{source}", 1 << distance)
  program = examples.generated(seed).source
  with_tool(() => {
    for (plain, arithmetic) in [
      ("and {d}, {a}, {power - 1}", "rem {d}, {a}, {power}"),
      ("shr {d}, {a}, {distance}", "div {d}, {a}, {power}"),
      ("shl {d}, {a}, {distance}", "mul {d}, {a}, {power}"),
      ("shl {d}, {a}, {distance}", "mul {d}, {power}, {a}"),
    ] {
      command = "- --bits --outputs --samples 2 --cover 50"
      expected = run_command(command, input: program.replace("again:", "again: {plain}"))
      expect expected.exit_code == 0
      expect run_command(command, input: program.replace("again:", "again: {arithmetic}"))
        == expected
    }
  })
}

test "the report ends with what the sampled flips did" with scenarios {
  with_tool(() => {
    result = run_command("nibble.asm --samples 20")
    expect result.exit_code == 0
    expect result.stdout.contains("harmless       20         20             0        0        0\n")
    expect run_command("- --samples 7", input: "out r1").stdout
      .ends_with("vulnerable      7          0             7        0        0\n")
    expect run_command("nibble.asm --samples 0").stdout
      .ends_with("No bits were flipped to check this.\n")
    expect run_command("countdown.asm --seed 5") == run_command("countdown.asm --seed 5")
    expect run_command("countdown.asm --seed 5") != run_command("countdown.asm --seed 6")
  })
}

test "a flip that sends a load outside the data is counted as a crash" with scenarios {
  with_tool(() => {
    expect lines_of(run_command("- --samples 6 --seed 9", input: ".word 0\nload r2, [r1]\n"))
        .last_items(5)
      == [
        "Checked by flipping one bit in each of 12 reruns:",
        "",
        "marked flips unchanged wrong output crashed overran",
        "harmless 6 6 0 0 0",
        "vulnerable 6 0 0 6 0",
      ]
  })
}

test "a program that's malformed, crashes or never stops gets no report" with scenarios {
  with_tool(() => {
    expect run_command("-", input: "\nfly") == refused(1, "-:2: 'fly' isn't an instruction")
    expect run_command("-", input: "out 1\n\nload r1, [5]")
      == refused(1, "-:3: cycle 1 used address 5, outside the data")
    expect run_command("-", input: "jmp 9")
      == refused(1, "-:1: cycle 0 jumped to address 9, outside the code")
    expect run_command("- --max-cycles 50", input: "a: jmp a")
      == refused(1, "-:1: still running after 50 cycles; raise --max-cycles to go on")

    write_file("p.asm", "out 1\nspin: jmp spin\n")
    expect run_command("p.asm --max-cycles 1000")
      == refused(1, "p.asm:2: still running after 1,000 cycles; raise --max-cycles to go on")
  })
}

test "a program with no instruction gets no report, but a lone halt does" with scenarios {
  with_tool(() => {
    source = each("", "\u{feff}", " \r\n", "; out r1\n", "start:\n", "tab: .word 1, 2\n.space 3\n")
    write_file("p.asm", source)
    expect run_command("p.asm") == refused(1, "p.asm: the program has no instruction")
    expect run_command("-", input: source) == refused(1, "-: the program has no instruction")
    expect run_command("-", input: "{source}halt").stdout.contains("nothing needs protection")
  })
}

test "a label that may end the data or start the code isn't taken for a number" with scenarios {
  with_tool(() => {
    (source, line_number, label) = each(
      ("tab: .word 5, 6, 7\ntab_end:\n{table_sum}\n", 7, "tab_end"),
      ("{table_sum}\ntab: .word 5, 6, 7\ntab_end:\n", 5, "tab_end"),
      (
        "limit: .word buf_end\nbuf: .space 4\n\n; just past the buffer\n"
          + "buf_end: ; alone on its line\nstart: load r1, [limit]\nout r1\n",
        1,
        "buf_end",
      ),
    )
    expect run_command("-", input: source)
      == refused(1, "-:{line_number}: {assembler.doubt_about(label)}")
  })
}

test "an empty .space marks the end of a table" with scenarios {
  with_tool(() => {
    declaration = "tab: .word 5, 6, 7\ntab_end: .space 0"
    source = each("{declaration}\n{table_sum}\n", "{table_sum}\n{declaration}\n")
    lines = lines_of(run_command("- --samples 0", input: source))
    expect lines[0] == "The run took 14 cycles and gave 1 output: 18"
    expect lines.has("r1 384 64 85.7% 88888888 88888888 88888888 88888888 protect")
    expect lines.has("Protect r3, r1, r2. That covers 928 of 928 vulnerable bit-cycles (100.0%).")
  })
}

test "a label in doubt may be unused or a target, and one before data names it" with scenarios {
  with_tool(() => {
    source = "pad: .word 9\nunused:\nstart:\nadd r1, r1, 1\nbltu r1, 2, start\n"
      + "mov r2, msg\nload r3, [r2]\nout r3\nhalt\nmsg:\n.word 42\n"
    lines = lines_of(run_command("- --samples 0", input: source))
    expect lines[0] == "The run took 8 cycles and gave 1 output: 42"
    expect lines.has("Protect r1, r2, r3. That covers 192 of 192 vulnerable bit-cycles (100.0%).")
  })
}

test "a CR alone ends a comment and its line" with scenarios {
  with_tool(() => {
    lines = lines_of(run_command("- --samples 0 --trace 2", input: "mov r1, 1 ; one\rout r1\r"))
    expect lines[0] == "The run took 2 cycles and gave 1 output: 1"
    expect lines.has("0 1 mov r1, 1")
    expect lines.has("1 2 out r1 r1=ffffffff")
    expect lines.has("Protect r1. That covers 32 of 32 vulnerable bit-cycles (100.0%).")
    expect run_command("-", input: "out 1 ; first\rout 2\r\nout 3\n\rbad\r")
      == refused(1, "-:5: 'bad' isn't an instruction")
  })
}

table Ending | text: Str {
  lf         | "\n"
  cr_lf      | "\r\n"
  cr         | "\r"
}

table Line    | text: Str {
  blank       | ""
  comment     | "; out 2"
  label       | "x:"
  instruction | "add r1, r1, 1"
  commented   | "out r1 ; a comment"
  word        | ".word 7 "
  crash       | "load r2, [9]"
  mistake     | "fly"
}

type Lines = List<(Line, Ending)> where it.size <= 8

test "the kind of line ending never changes the report or an error" (lines: Lines) with scenarios {
  var mixed = ""
  for (line, ending) in lines {
    // A CR and then an LF are one ending, so an empty line between them needs a space.
    text = if line is :blank and ending is :lf and mixed.ends_with("\r") { " " } else { line.text }
    mixed.add("{text}{ending.text}")
  }

  plain = lines.map(((line, _)) => line.text).join("\n")
  with_tool(() => {
    command = "- --trace 9 --samples 2"
    expect run_command(command, input: mixed) == run_command(command, input: plain)
  })
}

test "a missing file or a bad option is refused" with scenarios {
  with_tool(() => {
    expect run_command("x") == refused(2, "\"x\": no such file or folder")
    expect run_command("nibble.asm --max-cycles -1").exit_code == 2
    expect run_command("--help").stdout.contains("usage")
  })
}

test "a reader that goes away ends the tool with 141" with scenarios {
  with_tool(() => {
    process = start_command("nibble.asm")
    process.close_output()
    expect process.wait_for_exit(1m) == 141
  })
}
