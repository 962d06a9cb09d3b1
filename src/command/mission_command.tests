import cli
import server/scenarios { CommandResult, run_command, write_file }
import ../cover { Percent }
import ../examples { table_sum }
import ../injection { Flip }
import ./failure { report_failure }
import ./harness { ShieldLimit, expected_choice, lines_of, refused, with_tool }

const programs: List<(Text, Text)> = [
  ("word.asm", "mov r1, 7\nout r1\n"),
  ("byte.asm", "mov r2, 0x1234\nand r3, r2, 0xf\nand r2, r2, 0xff\nadd r2, r2, r3\nout r2\n"),
  ("long.asm", "mov r1, 499999\nagain: sub r1, r1, 1\nbne r1, 0, again\nout r1\n"),
  ("idle.asm", "halt\n"),
  ("empty.asm", ""),
  ("typo.asm", "halt\nfly\n"),
  ("crash.asm", "out 1\n\nload r1, [5]\n"),
  ("sum.asm", "tab: .word 5, 6\n.word 7\ntab_end: .space 0\nspare: .word 9\n{table_sum}\n"),
  ("pick.asm", "index: .word 1\n.word 8, 9\nload r1, [index]\nload r2, [r1]\nout r2\n"),
  (
    "fly/gate.asm",
    "value: .word 0xabcd\nmask: .word 0xff\nload r1, [value]\nload r2, [mask]\n"
      + "and r3, r1, r2\nstore 0, [mask]\nout r3\n",
  ),
  ("often.asm", "mov r1, 7\nmov r2, 9\nout r2\nout r1\n"),
  ("rare.asm", "v: .word 1\nload r3, [v]\nout r3\n"),
  ("nothing.asm", "out 0\n"),
  ("fly/word.asm", "out 1\n"),
  ("fly/lib/idle.asm", "halt\n"),
]

fn run_mission(text: Str, options: Str = "", file: Str = "m.txt") -> CommandResult {
  write_file(file, text)
  run_command("--mission {file} {options}")
}

// The report

test "the shields are chosen for the whole mission, and a rare run may get none" with scenarios {
  var unused = ""
  for register in 4..16 {
    unused.add("r{register}".pad_end(19))
    unused.add("0    64,160   0.0%  ........ ........ ........ ........\n")
  }

  expected = """
    Line 2 (byte.asm x1): The run took 5 cycles and gave 1 output: 56
    Line 4 (word.asm x1000): The run took 2 cycles and gave 1 output: 7
    The mission takes 2,005 cycles.

    Bit-cycles for each register, and the tenths of the run for which each bit was vulnerable
    (. is never, 0 is under a tenth, and # is always):

    register  vulnerable  harmless  share  31.......23.......15.......7......0
    r0                 0    64,160   0.0%  ........ ........ ........ ........
    r1            32,000    32,160  49.8%  44444444 44444444 44444444 44444444  protect
    r2                80    64,080   0.1%  00000000 00000000 00000000 00000000
    r3                64    64,096   0.0%  00000000 00000000 00000000 00000000
    {unused}
    Protect r1. That covers 32,000 of 32,144 vulnerable bit-cycles (99.5%).
    Line 2: 0.0% covered.
    Line 4: 100.0% covered.

    No bits were flipped to check this.

    """
  with_tool(programs, () => {
    expect run_mission(
      "; cruise\nbyte.asm\n\nword.asm x1000 ; far more often\n",
      "-p 1 --samples 0",
    ) == CommandResult { exit_code: 0, stdout: expected }
  })
}

test "a mission's report has its sections in order" with scenarios {
  with_tool(programs, () => {
    write_file("p.asm", "v: .word 0\nload r1, [v]\nbeq r1, 0, end\nout 1\nend:\n")
    result = run_mission("; one run\np.asm x3 v=0x14\n", "--bits --trace 9 --samples 0")
    expect lines_of(result).filter(line => not line.is_empty() and not line.starts_with("r")) == [
      "Line 2 (p.asm x3): The run took 3 cycles and gave 1 output: 1",
      "The mission takes 9 cycles.",
      "Bit-cycles for each register, and the tenths of the run for which each bit was vulnerable",
      "(. is never, 0 is under a tenth, and # is always):",
      "Cycles for each bit:",
      "The bits that were vulnerable just before each cycle, in hex. All others were harmless:",
      "cycle line instruction vulnerable bits",
      "0 2 load r1, [v]",
      "1 3 beq r1, 0, end r1=00000010",
      "2 4 out 1",
      "Protect r1. That covers 3 of 3 vulnerable bit-cycles (100.0%).",
      "Line 2: 100.0% covered.",
      "No bits were flipped to check this.",
    ]
  })
}

test "a run with nothing vulnerable says so, unless they all have nothing" with scenarios {
  with_tool(programs, () => {
    expect run_mission("idle.asm\nword.asm", "-p 0").stdout
      .contains("(0.0%).\nLine 1: nothing vulnerable.\nLine 2: 0.0% covered.\n")

    expect lines_of(run_mission("idle.asm"))[1] == "The mission takes 1 cycle."
    lines = lines_of(run_mission("idle.asm\nnothing.asm x1000000000"))
    expect lines[2] == "The mission takes 1,000,000,001 cycles."
    expect lines.has("No bit was ever vulnerable, so nothing needs protection.")
    expect not lines[2..].any(line => line.starts_with("Line"))
  })
}

test "a mission of one run that happens once has that run's report" (seed: Int) with scenarios {
  with_tool(programs, () => {
    write_file("p.asm", examples.generated(seed).source)
    options = "--bits --outputs --trace 5 --from 2 --samples 3 --seed {seed} -p 2"
    var lines = run_command("p.asm {options}").stdout.lines().map(line => "{line}")
    length: Text = lines[0].words().list()[3]
    at = lines.find_where(line => line.starts_with("Protect")) else panic("r0 is always output")
    lines.insert(at + 1, "Line 1: {lines[at].cut('(').1?.trim_suffix(").") else ""} covered.")
    lines.insert(1, "The mission takes {length} cycles.")
    expect run_mission("p.asm", options).stdout == "Line 1 (p.asm x1): {lines.join("\n")}\n"
  })
}

test "the longest mission is reported exactly, and a longer one is refused" with scenarios {
  with_tool(programs, () => {
    lines = lines_of(run_mission("long.asm x1000000000\n", "--samples 0"))
    expect lines[1] == "The mission takes 1,000,000,000,000,000 cycles."
    all = "31,999,968,000,000,000"
    expect lines.has("r1 {all} 32,000,000,000 99.9% 99999999 99999999 99999999 99999999 protect")
    expect lines.has("Protect r1. That covers {all} of {all} vulnerable bit-cycles (100.0%).")
    expect run_mission("long.asm x1000000000\nidle.asm\nidle.asm", "--samples 0")
      == refused(1, "m.txt:2: with x1, the mission takes more than 1,000,000,000,000,000 cycles")
  })
}

test "--outputs and --max-cycles apply to each run, whatever its count" with scenarios {
  with_tool(programs, () => {
    text = "countdown.asm x9\ncountdown.asm"
    expect run_mission(text, "--max-cycles 31").stdout.count(": 10 9 8 7 6 5 4 3 ...\n") == 2
    expect run_mission(text, "--outputs").stdout.count(": 10 9 8 7 6 5 4 3 2 1\n") == 2
    expect run_mission(text, "--max-cycles 30") == refused(
      1,
      "m.txt:1: countdown.asm:4: still running after 30 cycles; raise --max-cycles to go on",
    )
  })
}

test "--trace needs a mission of one run, which may happen many times" with scenarios {
  with_tool(programs, () => {
    expect lines_of(run_mission("; one\nword.asm x50\n\n", "--trace 9"))
      .has("1 2 out r1 r1=ffffffff")
    expect run_mission("word.asm\nword.asm", "--trace 0 --from 1").exit_code == 0
    expect run_mission("word.asm\n{each("word.asm", "crash.asm")}", "--trace 1")
      == refused(2, "--trace: needs a mission of one run, not 2 (see --help)")
  })
}

// Covering a share

test "--cover covers every line's run, however rare" with scenarios {
  with_tool(programs, () => {
    text = "often.asm x100\nrare.asm v=5\nnothing.asm x3\n"
    result = run_mission(text, "--cover 80 --samples 0")
    expect lines_of(result).last_items(6)[..4] == [
      "Protect r1, r2, r3. That covers 12,832 of 12,832 vulnerable bit-cycles (100.0%).",
      "Line 1: 100.0% covered.",
      "Line 2: 100.0% covered.",
      "Line 3: nothing vulnerable.",
    ]
    expect result == run_mission(text, "-p 3 --samples 0")
  })
}

test "--cover leaves out a register that no run needs, unless it outscores a chosen one"
    with scenarios {
  (count, summary) = each(
    (1, "Protect r1, r3. That covers 128 of 160 vulnerable bit-cycles (80.0%)."),
    (2, "Protect r1, r2, r3. That covers 288 of 288 vulnerable bit-cycles (100.0%)."),
  )
  with_tool(programs, () => {
    expect lines_of(run_mission("often.asm x{count}\nrare.asm", "--cover 75")).has(summary)
  })
}

test "--cover takes all sixteen shields if a rare run needs the lowest score" with scenarios {
  with_tool(programs, () => {
    write_file("most.asm", List.filled_by(15, register => "out r{register}").join("\n"))
    write_file("last.asm", "out r15")
    lines = lines_of(run_mission("most.asm x100\nlast.asm", "--cover 10 --samples 0"))
    expect lines.count(line => line.ends_with(" protect")) == 16
  })
}

// Returns each line's share, in whole percents.
fn whole_shares(result: CommandResult) -> List<Int> {
  lines_of(result).filter_map(line => {
    ["Line", _, share, "covered."] = line.words().list() else return none
    share.cut('.').0.to_int()
  })
}

type DrawnPrograms = List<(Int, mission.RunCount)> where 1 <= it.size <= 3

test "--cover meets the share in each line, and any lower count of shields misses it" (
  runs: DrawnPrograms,
  percent: Percent,
) with scenarios {
  with_tool(programs, () => {
    var text = ""
    for at, (seed, count) in runs {
      write_file("{at}.asm", examples.generated(seed).source)
      text.add("{at}.asm x{count}\n")
    }

    result = run_mission(text, "--samples 0 --cover {percent}")
    expect whole_shares(result).count(share => share >= percent) == runs.size
    fewer = lines_of(result).count(line => line.ends_with(" protect")) - 1
    expect whole_shares(run_mission(text, "--samples 0 -p {fewer}")).any(share => share < percent)
  })
}

// Files and their names

test "a program is found from the mission's folder, or for -, the current one" with scenarios {
  with_tool(programs, () => {
    write_file("-", "out 3")
    lines =
      lines_of(run_mission("\u{feff}word.asm\n../word.asm\n./lib/idle.asm", file: "fly/m.txt"))
    expect lines[..3] == [
      "Line 1 (word.asm x1): The run took 1 cycle and gave 1 output: 1",
      "Line 2 (../word.asm x1): The run took 2 cycles and gave 1 output: 7",
      "Line 3 (./lib/idle.asm x1): The run took 1 cycle and gave 0 outputs.",
    ]
    expect lines_of(run_command("--mission -", input: "word.asm\n-"))[..2] == [
      "Line 1 (word.asm x1): The run took 2 cycles and gave 1 output: 7",
      "Line 2 (- x1): The run took 1 cycle and gave 1 output: 3",
    ]
  })
}

test "a report escapes control characters in a file's name, as an error does" with scenarios {
  (file, shown) = each(
    ("e\u{1b}[2J.asm", "e\\x1b[2J.asm"),
    ("\u{7}\u{8}\u{7f}.asm", "\\x07\\x08\\x7f.asm"),
    ("e\u{9b}2J.asm", "e\\xc2\\x9b2J.asm"),
    ("e\u{202e}msa.asm", "e\\xe2\\x80\\xaemsa.asm"),
    ("é.asm", "é.asm"),
    ("\{\"a\\b\"}.asm", "\{\"a\\b\"}.asm"),
  )
  with_tool(programs, () => {
    write_file(file, "mov r1, 7\nout r1\n")
    expect run_mission("{file} x2").stdout
      .starts_with("Line 1 ({shown} x2): The run took 2 cycles and gave 1 output: 7\nThe mission ")

    write_file(file, "fly")
    expect run_mission(file) == refused(1, "m.txt:1: {shown}:1: 'fly' isn't an instruction")
  })
}

test "no control character in a mission or its program reaches the terminal" with scenarios {
  code = each(List.filled_by(32, at => at) + List.filled_by(33, at => 0x7f + at))
  control = "{Char(u8(code))}"
  with_tool(programs, () => {
    for (file, source) in [
      ("a{control}.asm", "out r1"),
      ("p.asm", "out{control}r1"),
      ("p.asm", "add r1,{control}r1{control},1{control}"),
      ("p.asm", "a:{control}load r1, [{control}0{control}] ; {control}\n.word 1"),
    ] {
      // No file's name can have a zero in it.
      if not file.has(0) { write_file(file, source) }
      result = run_mission(file, "--trace 1 --samples 0")
      shown = result.stdout + result.stderr
      expect shown.char_list().all(char => char == '\n' or not char.is_unsafe_to_print())
    }
  })
}

// Settings

test "neither a setting nor a store carries over to another line" with scenarios {
  with_tool(programs, () => {
    text = "gate.asm x2 mask=-1 value=0b101\r\ngate.asm\rlib/idle.asm\tx3\n"
    lines = lines_of(run_mission(text, "-p 2 --samples 0", file: "fly/m.txt"))
    expect lines[..4] == [
      "Line 1 (gate.asm x2): The run took 5 cycles and gave 1 output: 5",
      "Line 2 (gate.asm x1): The run took 5 cycles and gave 1 output: 205",
      "Line 3 (lib/idle.asm x3): The run took 1 cycle and gave 0 outputs.",
      "The mission takes 18 cycles.",
    ]
    expect lines.has("r1 144 432 25.0% 22222222 22222222 22222222 33333333 protect")
    expect lines.has("r2 33 543 5.7% 00000000 00000000 00000000 00..01.1")
    expect lines.has("r3 192 384 33.3% 33333333 33333333 33333333 33333333 protect")
    expect lines.last_items(6)[..4] == [
      "Protect r3, r1. That covers 336 of 369 vulnerable bit-cycles (91.0%).",
      "Line 1: 98.4% covered.",
      "Line 2: 73.3% covered.",
      "Line 3: nothing vulnerable.",
    ]
  })
}

test "a setting may fill part of a table, or all of it" with scenarios {
  with_tool(programs, () => {
    text = "sum.asm tab=10\nsum.asm x4 tab=1,2,3\n"
    lines = lines_of(run_command("--mission - --samples 0", input: text))
    expect lines[..3] == [
      "Line 1 (sum.asm x1): The run took 14 cycles and gave 1 output: 23",
      "Line 2 (sum.asm x4): The run took 14 cycles and gave 1 output: 6",
      "The mission takes 70 cycles.",
    ]
    expect lines.has("r3 2,240 0 100.0% ######## ######## ######## ######## protect")
    expect lines.has(
      "Protect r3, r1, r2. That covers 4,640 of 4,640 vulnerable bit-cycles (100.0%)."
    )
  })
}

// Returns a generated program with its four words of data in two tables, and `words` in place of
// those that the second one starts with. Both come after the code.
fn with_tables(seed: Int, words: [Text]) -> Text {
  var values = copy examples.generated_words
  for at, word in words { values[1 + at] = word }
  "{examples.generated_code(seed)}\nfirst: .word {values[0]}\n"
    + "second: .word {values[1]}\n.word {values[2..].join(", ")}"
}

// Returns the vulnerable and harmless times that --bits lists, from r0's lowest bit on.
fn bit_times(result: CommandResult) -> List<(Int, Int)> {
  result.stdout.lines().filter_map(line => {
    [_, _, vulnerable, harmless] = line.words().list() else return none
    (try vulnerable.to_int(), try harmless.to_int())
  })
}

type Numbers = List<i32> where it.size <= 3
type DrawnProgram = cruise | landing
type DrawnRun { program: DrawnProgram, count: mission.RunCount, numbers: Numbers }
type DrawnRuns = List<DrawnRun> where 1 <= it.size <= 3

test "a mission adds up what its programs give alone, with the settings in their sources" (
  seeds: (Int, Int),
  runs: DrawnRuns,
  limit: ShieldLimit,
) with scenarios {
  with_tool(programs, () => {
    write_file("cruise.asm", with_tables(seeds.0, []))
    write_file("landing.asm", with_tables(seeds.1, []))
    var text = "", times = List.filled(512, (0, 0)), scores = List.filled(16, 0)
    var summaries = List<Text>(), scores_by_run = List<List<Int>>()
    for at, run in runs {
      words = run.numbers.map(number => "{number}")
      settings = if words.is_empty() { "" } else { "second={words.join(",")}" }
      text.add("{run.program.name}.asm x{run.count} {settings}\n")

      source = with_tables(if run.program is :cruise { seeds.0 } else { seeds.1 }, words)
      alone = run_command("- --bits --outputs --samples 0", input: source)
      summaries.push("Line {at + 1} ({run.program.name}.asm x{run.count}): {lines_of(alone)[0]}")
      scores_by_run.push(List.filled(16, 0))
      for bit, (vulnerable, harmless) in bit_times(alone) {
        times[bit] = (times[bit].0 + run.count * vulnerable, times[bit].1 + run.count * harmless)
        scores[bit / 32] += run.count * vulnerable
        scores_by_run[at][bit / 32] += vulnerable
      }
    }

    result = run_mission(text, "--bits --outputs --samples 2 -p {limit}")
    lines = lines_of(result)
    expect result.exit_code == 0
    expect lines[..runs.size] == summaries
    expect lines[runs.size] == "The mission takes {(times[0].0 + times[0].1).with_commas()} cycles."
    expect bit_times(result) == times

    choice = expected_choice(scores, limit)
    protect_at =
      lines.find_where(line => line.starts_with(choice.summary)) else panic("no '{choice.summary}'")

    for at, own in scores_by_run {
      tenths = 1000 * choice.registers.sum(register => own[register]) / own.sum()
      expect lines[protect_at + 1 + at] == "Line {at + 1}: {tenths / 10}.{tenths % 10}% covered."
    }
  })
}

// The flips

test "the table of flips adds up each kind of harm in all the lines" with scenarios {
  with_tool(programs, () => {
    write_file("say.asm", "out r1\n")
    write_file("fetch.asm", ".word 0\nload r2, [r1]\n")
    write_file("wait.asm", "spin: bne r1, 0, spin\n")
    result = run_mission("say.asm x1000\nfetch.asm\nwait.asm x2\nsay.asm\n", "--samples 5")
    expect result.exit_code == 0
    expect lines_of(result).last_items(2) == ["harmless 5 5 0 0 0", "vulnerable 20 0 10 5 5"]
  })
}

// Returns the numbers in the table of flips, row after row.
fn flip_counts(result: CommandResult) -> List<Int> {
  lines_of(result).last_items(2).flat_map(row => row.words().filter_map(word => word.to_int()))
}

test "each run gets the flips that it would alone, whatever its count" (seed: Int) with scenarios {
  with_tool(programs, () => {
    options = "--samples 9 --seed {seed}"
    first = flip_counts(run_command("countdown.asm {options}"))
    second = flip_counts(run_command("byte.asm {options}"))
    expect flip_counts(run_mission("countdown.asm x50\nbyte.asm\nidle.asm\nbyte.asm x7", options))
      == List.filled_by(10, at => first[at] + 2 * second[at])
  })
}

// The analysis is never wrong, so this stands in for main, and gives the check wrong verdicts.
fn mission_with_wrong_verdicts() -> u8 {
  options = cli.read<Options>("mattered") catch error { return cli.report(error) }
  example = examples.of(examples.nibble) catch _ { panic("the example should run") }
  entries = List.filled_by(4, at => Entry { line_number: at + 1, file: "nibble.asm" })
  var findings = Findings {}
  for at, cycle in [0, 1, 1, 0] {
    findings.add(options, entries[at]) catch failure { return report_failure(failure) }
    flip = Flip { cycle, register: 1, bit: 3, is_vulnerable: false }
    findings.check.add_flips(example.program, example.run, [flip], line_prefix(options, at + 1))
  }

  findings.print_report(options, entries) catch failure { return report_failure(failure) }
  0
}

test "a harmless flip that did harm ends a mission with 4, and its line is named" with scenarios {
  scenarios.run(mission_with_wrong_verdicts, autostart: false, () => {
    write_file("nibble.asm", examples.nibble)
    result = run_command("--mission m.txt --samples 0")
    expect result.exit_code == 4
    expect lines_of(result).has("harmless 4 2 2 0 0")
    expect result.stderr
      == "mattered: m.txt:2: the analysis is wrong: bit 3 of r1 was marked harmless "
        + "before cycle 1, but a flip there did harm (wrong output)\n"
  })
}

// Missions that get no report

test "a bad line gets no report, even after a good one" with scenarios {
  (line, exit_code, message) = each(
    ("word.asm x0", 1, "expected a count from x1 to x1000000000, or a setting, not 'x0'"),
    ("typo.asm", 1, "typo.asm:2: 'fly' isn't an instruction"),
    ("crash.asm x2", 1, "crash.asm:3: cycle 1 used address 5, outside the data"),
    ("sum.asm tab=1,2,3,4", 1, "tab=1,2,3,4: 'tab' has room for 3 words, not 4"),
    ("pick.asm index=3", 1, "pick.asm:4: cycle 1 used address 3, outside the data"),
    ("lost.asm x2", 2, "\"lost.asm\": no such file or folder"),
  )
  with_tool(programs, () => {
    expect run_mission("word.asm\n{line}\nword.asm") == refused(u8(exit_code), "m.txt:2: {message}")
  })
}

test "a program with no instruction doesn't meet --cover, whatever its line sets" with scenarios {
  (file, rest) =
    each(("empty.asm", ""), ("table.asm", "x5"), ("table.asm", "tab=3"), ("empty.asm", "tab=3"))
  with_tool(programs, () => {
    write_file("table.asm", "; the code was lost\ntab: .word 1, 2\n")
    expect run_mission("word.asm\n{file} {rest}\n", "--cover 100")
      == refused(1, "m.txt:2: {file}: the program has no instruction")
  })
}

test "a mission that's empty or missing gets no report" with scenarios {
  with_tool(programs, () => {
    expect run_mission(each("", "; word.asm\n\n"))
      == refused(1, "m.txt: a mission needs at least one run")
    expect run_command("--mission x") == refused(2, "\"x\": no such file or folder")
  })
}
