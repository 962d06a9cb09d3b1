import server/scenarios { run_command, write_file }
import ./harness { refused, with_tool }

test "a program that's malformed, crashes or never stops gets no report" with scenarios {
  with_tool(() => {
    expect run_command("-", input: "\nfly") == refused(1, "-:2: 'fly' isn't an instruction")
    expect run_command("-", input: "out 1\n\nload r1, [5]")
      == refused(1, "-:3: cycle 1 used address 5, outside the data")
    expect run_command("-", input: "jmp 9")
      == refused(1, "-:1: cycle 0 jumped to address 9, outside the code")
    expect run_command("- --max-cycles 50", input: "a: jmp a")
      == refused(1, "-:1: still running after 50 cycles; raise --max-cycles to go on")

    write_file("p.asm", "out 1\nspin: jmp spin\n")
    expect run_command("p.asm --max-cycles 1000")
      == refused(1, "p.asm:2: still running after 1,000 cycles; raise --max-cycles to go on")
  })
}

test "a program with no instruction gets no report, but a lone halt does" with scenarios {
  with_tool(() => {
    source = each("", "\u{feff}", " \r\n", "; out r1\n", "start:\n", "tab: .word 1, 2\n.space 3\n")
    write_file("p.asm", source)
    expect run_command("p.asm") == refused(1, "p.asm: the program has no instruction")
    expect run_command("-", input: source) == refused(1, "-: the program has no instruction")
    expect run_command("-", input: "{source}halt").stdout.contains("nothing needs protection")
  })
}
