// What the command reports for a mask or a shift that's written as arithmetic.
import server/scenarios { run_command }
import ../examples
import ./harness { lines_of, with_tool }

test "a mask that's written as a remainder gets the same shields" with scenarios {
  with_tool(() => {
    mask = each("and r3, r1, 255", "rem r3, r1, 256")
    source = "mov r1, 0x1234\nmov r4, 0\nmov r4, 0\nmov r2, 7\n{mask}\nout r2\nout r3\n"
    lines = lines_of(run_command("- --cover 50 --samples 0 --trace 1 --from 4", input: source))
    expect lines[0] == "The run took 7 cycles and gave 2 outputs: 7 52"
    expect lines.has("r1 32 192 14.2% ........ ........ ........ 55555555")
    expect lines.has("Protect r2, r3. That covers 128 of 160 vulnerable bit-cycles (80.0%).")
    expect lines.has("4 5 {mask} r1=000000ff r2=ffffffff")
  })
}

test "arithmetic by a constant power of two needs only the bits that it keeps" with scenarios {
  with_tool(() => {
    source = "mov r1, 0x12345678\ndiv r2, r1, 0x10000\nmov r3, 0xabcd\nmul r4, 0x1000000, r3\n"
      + "mov r5, 5\nmul r6, r5, -2147483648\nmov r7, 9\nrem r8, r7, 1\n"
      + "out r2\nout r4\nout r6\nout r8\n"
    lines = lines_of(run_command("- --samples 0", input: source))
    expect lines[0] == "The run took 12 cycles and gave 4 outputs: 4660 3439329280 2147483648 0"
    expect lines.has("r1 16 368 4.1% 00000000 00000000 ........ ........")
    expect lines.has("r3 8 376 2.0% ........ ........ ........ 00000000")
    expect lines.has("r5 1 383 0.2% ........ ........ ........ .......0")
    expect lines.has("r7 0 384 0.0% ........ ........ ........ ........")
    expect lines.has(
      "Protect r2, r4, r6, r8. That covers 704 of 729 vulnerable bit-cycles (96.5%)."
    )
  })
}

test "any other division needs every bit" with scenarios {
  with_tool(() => {
    source = "mov r1, 1000\nrem r2, r1, 255\nmov r3, 1000\nmov r4, 256\nrem r5, r3, r4\n"
      + "mov r6, 8\ndiv r7, 256, r6\nmov r8, 3\nrem r9, r8, 0\nout r2\nout r5\nout r7\nout r9\n"
    lines = lines_of(run_command("- --samples 0", input: source))
    expect lines[0] == "The run took 13 cycles and gave 4 outputs: 235 232 32 3"
    expect lines.has("r3 64 352 15.3% 11111111 11111111 11111111 11111111")
    for register in [1, 4, 6, 8] {
      expect lines.has("r{register} 32 384 7.6% 00000000 00000000 00000000 00000000")
    }

    expect lines.has(
      "Protect r2, r5, r7, r9. That covers 736 of 928 vulnerable bit-cycles (79.3%)."
    )
  })
}

type Distance = Int where 0 <= it < 32
type SharedRegister = Int where 0 <= it < 4

test "writing a mask or shift as arithmetic never changes a generated program's report" (
  seed: Int,
  distance: Distance,
  into: SharedRegister,
  source: SharedRegister,
) with scenarios {
  (d, a, power) = ("r{into}", "r{source}", 1 << distance)
  program = examples.generated(seed).source
  with_tool(() => {
    for (plain, arithmetic) in [
      ("and {d}, {a}, {power - 1}", "rem {d}, {a}, {power}"),
      ("shr {d}, {a}, {distance}", "div {d}, {a}, {power}"),
      ("shl {d}, {a}, {distance}", "mul {d}, {a}, {power}"),
      ("shl {d}, {a}, {distance}", "mul {d}, {power}, {a}"),
    ] {
      command = "- --bits --outputs --samples 2 --cover 50"
      expected = run_command(command, input: program.replace("again:", "again: {plain}"))
      expect expected.exit_code == 0
      expect run_command(command, input: program.replace("again:", "again: {arithmetic}"))
        == expected
    }
  })
}
