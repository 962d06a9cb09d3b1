import server/scenarios { run_command, start_command }
import ./harness { refused, with_tool }

test "a missing file is refused" with scenarios {
  with_tool(() => {
    expect run_command("x") == refused(2, "\"x\": no such file or folder")
  })
}

test "a reader that goes away ends the tool with 141" with scenarios {
  with_tool(() => {
    process = start_command("nibble.asm")
    process.close_output()
    expect process.wait_for_exit(1m) == 141
  })
}
