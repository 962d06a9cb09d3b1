// What the command does with each kind of line ending.
import server/scenarios { run_command }
import ./harness { lines_of, refused, with_tool }

test "a CR alone ends a comment and its line" with scenarios {
  with_tool(() => {
    lines = lines_of(run_command("- --samples 0 --trace 2", input: "mov r1, 1 ; one\rout r1\r"))
    expect lines[0] == "The run took 2 cycles and gave 1 output: 1"
    expect lines.has("0 1 mov r1, 1")
    expect lines.has("1 2 out r1 r1=ffffffff")
    expect lines.has("Protect r1. That covers 32 of 32 vulnerable bit-cycles (100.0%).")
    expect run_command("-", input: "out 1 ; first\rout 2\r\nout 3\n\rbad\r")
      == refused(1, "-:5: 'bad' isn't an instruction")
  })
}

table Ending | text: Str {
  lf         | "\n"
  cr_lf      | "\r\n"
  cr         | "\r"
}

table Line    | text: Str {
  blank       | ""
  comment     | "; out 2"
  label       | "x:"
  instruction | "add r1, r1, 1"
  commented   | "out r1 ; a comment"
  word        | ".word 7 "
  crash       | "load r2, [9]"
  mistake     | "fly"
}

type Lines = List<(Line, Ending)> where it.size <= 8

test "the kind of line ending never changes the report or an error" (lines: Lines) with scenarios {
  var mixed = ""
  for (line, ending) in lines {
    // A CR and then an LF are one ending, so an empty line between them needs a space.
    text = if line is :blank and ending is :lf and mixed.ends_with("\r") { " " } else { line.text }
    mixed.add("{text}{ending.text}")
  }

  plain = lines.map(((line, _)) => line.text).join("\n")
  with_tool(() => {
    command = "- --trace 9 --samples 2"
    expect run_command(command, input: mixed) == run_command(command, input: plain)
  })
}
