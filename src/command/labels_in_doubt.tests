// What the command does with a label that could end the data or start the code.
import server/scenarios { run_command }
import ../examples { table_sum }
import ../labels { doubt_about }
import ./harness { lines_of, refused, with_tool }

test "a label that may end the data or start the code isn't taken for a number" with scenarios {
  with_tool(() => {
    (source, line_number, label) = each(
      ("tab: .word 5, 6, 7\ntab_end:\n{table_sum}\n", 7, "tab_end"),
      ("{table_sum}\ntab: .word 5, 6, 7\ntab_end:\n", 5, "tab_end"),
      (
        "limit: .word buf_end\nbuf: .space 4\n\n; just past the buffer\n"
          + "buf_end: ; alone on its line\nstart: load r1, [limit]\nout r1\n",
        1,
        "buf_end",
      ),
    )
    expect run_command("-", input: source) == refused(1, "-:{line_number}: {doubt_about(label)}")
  })
}

test "an empty .space marks the end of a table" with scenarios {
  with_tool(() => {
    declaration = "tab: .word 5, 6, 7\ntab_end: .space 0"
    source = each("{declaration}\n{table_sum}\n", "{table_sum}\n{declaration}\n")
    lines = lines_of(run_command("- --samples 0", input: source))
    expect lines[0] == "The run took 14 cycles and gave 1 output: 18"
    expect lines.has("r1 384 64 85.7% 88888888 88888888 88888888 88888888 protect")
    expect lines.has("Protect r3, r1, r2. That covers 928 of 928 vulnerable bit-cycles (100.0%).")
  })
}

test "a label in doubt may be unused or a target, and one before data names it" with scenarios {
  with_tool(() => {
    source = "pad: .word 9\nunused:\nstart:\nadd r1, r1, 1\nbltu r1, 2, start\n"
      + "mov r2, msg\nload r3, [r2]\nout r3\nhalt\nmsg:\n.word 42\n"
    lines = lines_of(run_command("- --samples 0", input: source))
    expect lines[0] == "The run took 8 cycles and gave 1 output: 42"
    expect lines.has("Protect r1, r2, r3. That covers 192 of 192 vulnerable bit-cycles (100.0%).")
  })
}
