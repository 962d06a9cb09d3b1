import server/scenarios { run_command }
import ./harness { lines_of, refused, with_tool }

test "the options have the defaults that README.md gives" with scenarios {
  with_tool(() => {
    source = "out r1\nout r2\nout r3\nout r4\nout r5\nout r6"
    expect run_command("- --trace 2", input: source)
      == run_command("- --trace 2 --from 0 --protect 4 --samples 100 --seed 1", input: source)
  })
}

test "the help gives the usage" with scenarios {
  with_tool(() => { expect run_command("--help").stdout.contains("usage") })
}

test "the help gives --cover, and the default that it replaces" with scenarios {
  with_tool(() => {
    lines = lines_of(run_command("--help"))
    expect lines.has("-p, --protect N how many registers can be shielded (4 by default)")
    expect lines.any(line => line.starts_with("--cover P ") and line.ends_with("(1 to 100)"))
  })
}

test "the help says that --cover goes by score, and doesn't promise the fewest shields"
    with scenarios {
  with_tool(() => {
    lines = lines_of(run_command("--help"))
    expect lines.any(
      line => line.starts_with("--cover P ") and line.contains("highest scores first")
    )
    expect not lines.any(line => line.contains("fewest"))
  })
}

test "a share outside 1 to 100, or one with a count of shields, is a bad option" with scenarios {
  (options, message) = each(
    ("--cover 0", "--cover must be 1 to 100"),
    ("--cover 101", "--cover must be 1 to 100"),
    ("--cover -1", "--cover must be 1 to 100"),
    ("--cover 99999999999999999999999", "--cover is out of range"),
    ("--cover 66.6", "--cover has to be an integer"),
    ("--cover 50%", "--cover has to be an integer"),
    ("--cover", "--cover needs a value after it: P"),
    ("--cover 50 --protect 4", "--cover can't be used with -p or --protect"),
    ("-p 0 --cover 50 --mission", "--cover can't be used with -p or --protect"),
  )
  with_tool(() => {
    expect run_command("nibble.asm {options}") == refused(2, "{message} (see --help)")
  })
}

test "an option that's given twice is refused, however it's written" with scenarios {
  (options, name) = each(
    ("--cover 90 --cover 10", "--cover"),
    ("--cover 0 --cover 50", "--cover"),
    ("--cover abc --bits --cover=50", "--cover"),
    ("-p 1 --protect 3", "--protect"),
    ("--protect 3 -p 3", "--protect"),
    ("-p1 -p2 --mission", "--protect"),
    ("--samples -1 --samples 5", "--samples"),
    ("--samples 5 --samples 1000001", "--samples"),
  )
  with_tool(() => {
    expect run_command("nibble.asm {options}") == refused(2, "{name} was given twice (see --help)")
  })
}

test "of the options in the help, just those with no value may be given twice" with scenarios {
  with_tool(() => {
    var with_values = 0
    for line in lines_of(run_command("--help"))
        .filter(line => line.starts_with("-") and line != "-h, --help") {
      [name, next, ..] = line.trim_prefix("-p, ").words().list() else panic("no help for '{line}'")
      if next == "N" or next == "P" {
        with_values += 1
        expect run_command("nibble.asm {name} 5 {name} 5")
          == refused(2, "{name} was given twice (see --help)")
      } else {
        expect run_command("nibble.asm {name} {name}") == run_command("nibble.asm {name}")
      }
    }

    expect with_values == 7
  })
}

test "a number of samples outside 0 to 1,000,000 is refused before the program runs"
    with scenarios {
  with_tool(() => {
    count = each("-1", "1000001", "99999999999", "99999999999999999999999")
    source = each("", "out 1\n", "jmp 9")
    expect run_command("- --samples {count}", input: source)
      == refused(2, "--samples: can't be negative or more than 1,000,000 (see --help)")
  })
}

test "up to 1,000,000 samples are allowed, as the help says" with scenarios {
  with_tool(() => {
    expect run_command("- --samples 1000000", input: "halt").exit_code == 0
    expect lines_of(run_command("--help"))
      .any(line => line.starts_with("--samples N ") and line.contains("(0 to 1000000)"))
  })
}

test "other bad options aren't blamed on the limit on samples" with scenarios {
  with_tool(() => {
    expect run_command("nibble.asm --max-cycles -1").exit_code == 2
    expect run_command("nibble.asm --samples many")
      == refused(2, "--samples has to be an integer (see --help)")
    expect run_command("nibble.asm --trace -1")
      == refused(2, "--trace: can't be negative (see --help)")
  })
}
