// The exit codes, and the options that are refused.
import server/scenarios { CommandResult, run_command, start_command }
import ../main { refused, run_on_chain, wedge, with_tool }

test "bad points exit with 1, and a bad command line with 2" with scenarios {
  with_tool(() => {
    expect run_command("- --area 0 0 1 1", input: wedge + "E,Isle,d,0,0\n")
      == refused(1, "both groups have a point at (0, 0), on line 5")
    scenarios.write_file("latin1.csv", concat([wedge, [0xf8]]))
    expect run_command("latin1.csv --area 0 0 1 1") == refused(1, "the points aren't UTF-8 text")
    expect run_command("x --area 0 0 1 1") == refused(2, "\"x\": no such file or folder")
    expect run_command("wedge.csv") == refused(2, "--area is needed (see --help)")
    expect run_command("wedge.csv --area 0 0 0 1")
      == refused(2, "--area: needs WEST below EAST, and SOUTH below NORTH (see --help)")
    expect run_command("wedge.csv --area 0 0 1 1000000001")
      == refused(2, "--area must be -1000000000 to 1000000000 (see --help)")
  })
}

test "a reader that goes away ends the tool with 141" with scenarios {
  with_tool(() => {
    process = start_command("wedge.csv --area 0 0 1 1")
    process.close_output()
    expect process.wait_for_exit(1m) == 141
  })
}

test "--map needs a table's name, and can't be used with --exact" with scenarios {
  with_tool(() => {
    for word in ["lines", "Stretches", "stretch", "water", "''"] {
      expect run_command("wedge.csv --area 0 0 1 1 --map {word}")
        == refused(2, "--map has to be one of stretches, waters (see --help)")
    }

    expect run_command("wedge.csv --area 0 0 1 1 --map")
      == refused(2, "--map needs a value after it: TABLE (see --help)")
    for options in ["--map stretches --exact", "--map waters --exact", "--exact --map waters"] {
      expect run_command("wedge.csv --area 0 0 1 1 {options}")
        == refused(2, "--map can't be used with --exact (see --help)")
    }
  })
}

test "of the options that take a value, only --ignore can be repeated" with scenarios {
  with_tool(() => {
    expect run_on_chain("--ignore Outer --area 0 0 5 5")
      == refused(2, "--area was given twice (see --help)")
    expect run_on_chain("--map waters --map waters")
      == refused(2, "--map was given twice (see --help)")
    expect run_on_chain("--ignore Outer Inner").exit_code == 2
    expect run_command("--help").stdout
      .lines()
      .any(row => row.starts_with("  --ignore ISLET") and row.ends_with("islet (can be repeated)"))
  })
}

test "a second --exact changes nothing" with scenarios {
  with_tool(() => {
    once = run_on_chain("--exact").stdout
    expect run_on_chain("--exact --exact") == CommandResult { stdout: once }
  })
}
