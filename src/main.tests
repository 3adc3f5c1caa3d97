// These tests run the real main on a simulated machine.
import server/scenarios { CommandResult, run_command, start_command }

pub const strait: Str = embed "../examples/strait.csv"

// The first group has two points, and the second has one.
pub const wedge = "group,islet,point,x,y\nW,Holm,a,0,0\nW,Calf,b,1,3\nE,Isle,c,3,0\n"

pub fn with_tool(scene: fn()) {
  scenarios.run(
    main,
    autostart: false,
    files: [("strait.csv", strait), ("wedge.csv", wedge)],
    scene,
  )
}

// West's four islets are in a row, and each hides those behind it from East.
const chain = """
  group,islet,point,x,y
  West,Main,Head,0,0
  East,Shore,Cape,20000,0
  West,Inner,Top,4000,0
  West,Middle,Top,6000,0
  West,Outer,Top,10000,0

  """

pub fn run_on_chain(options: Str) -> CommandResult {
  run_command("- --area 0 -5000 20000 5000 {options}", input: chain)
}

pub fn refused(exit_code: u8, message: Str) -> CommandResult {
  CommandResult { exit_code, stderr: "halfway: {message}\n" }
}

test "bad points exit with 1, and a bad command line with 2" with scenarios {
  with_tool(() => {
    expect run_command("- --area 0 0 1 1", input: wedge + "E,Isle,d,0,0\n")
      == refused(1, "both groups have a point at (0, 0), on line 5")
    scenarios.write_file("latin1.csv", concat([wedge, [0xf8]]))
    expect run_command("latin1.csv --area 0 0 1 1") == refused(1, "the points aren't UTF-8 text")
    expect run_command("x --area 0 0 1 1") == refused(2, "\"x\": no such file or folder")
    expect run_command("wedge.csv") == refused(2, "--area is needed (see --help)")
    expect run_command("wedge.csv --area 0 0 0 1")
      == refused(2, "--area: needs WEST below EAST, and SOUTH below NORTH (see --help)")
    expect run_command("wedge.csv --area 0 0 1 1000000001")
      == refused(2, "--area must be -1000000000 to 1000000000 (see --help)")
  })
}

test "a slip in an islet's capitals is refused, whatever the options" with scenarios {
  input = strait + "Westray,Lone rock,Landing,52040,19010\n"
  options = each("--ignore 'Lone Rock'", "--ignore 'Lone rock'", "--ignore Calf", "--exact", "")
  with_tool(() => {
    expect run_command("- --area 0 0 70000 40000 {options}", input)
      == refused(1, "Lone rock and Lone Rock differ only in capitals, on line 10")
  })
}

test "groups and islets that differ only in capitals are refused once tidied" with scenarios {
  (rows, names, line) = each(
    ("W,Öja,a,0,0\nE,Isle,b,4,0\nW,Holm,c,-3,1\nW,öja,d,0,1\n", "öja and Öja", 5),
    ("W,Holm,a,0,0\nE,Long Isle,b,4,0\nE,LONG  ISLE ,c,4,1\n", "LONG ISLE and Long Isle", 4),
    ("West,Holm,a,0,0\nwest,Isle,b,4,0\n", "west and West", 3),
  )
  with_tool(() => {
    expect run_command("- --area -5 -5 5 5", input: "group,islet,point,x,y\n" + rows)
      == refused(1, "{names} differ only in capitals, on line {line}")
  })
}

test "capitals still tell points apart, and an accent tells islets apart" with scenarios {
  input = "group,islet,point,x,y\nW,Öja,a,0,4\nW,Öja,A,0,-4\nW,Oja,c,-20,0\nE,Isle,b,4,0\n"
  with_tool(() => {
    printed = run_command("- --area -5 -5 5 5", input).stdout
    expect printed.contains("W: 3 points on 2 islets\n")
    expect printed.contains("between Öja/A (W)") and printed.contains("between Öja/a (W)")
  })
}

test "a damaged file gets a report or a refusal" (position: u16, new_byte: u8?) with scenarios {
  var input = copy strait.bytes
  index = Int(position) % input.size
  if new_byte is some(byte) { input[index] = byte } else { input.truncate(index) }
  with_tool(() => {
    scenarios.write_file("damaged.csv", input)
    outcome = run_command("damaged.csv --area 0 0 70000 40000")
    expect outcome.exit_code == if outcome.stdout.contains("Total") { 0 } else { 1 }
  })
}

test "a reader that goes away ends the tool with 141" with scenarios {
  with_tool(() => {
    process = start_command("wedge.csv --area 0 0 1 1")
    process.close_output()
    expect process.wait_for_exit(1m) == 141
  })
}

test "--map needs a table's name, and can't be used with --exact" with scenarios {
  with_tool(() => {
    for word in ["lines", "Stretches", "stretch", "water", "''"] {
      expect run_command("wedge.csv --area 0 0 1 1 --map {word}")
        == refused(2, "--map has to be one of stretches, waters (see --help)")
    }

    expect run_command("wedge.csv --area 0 0 1 1 --map")
      == refused(2, "--map needs a value after it: TABLE (see --help)")
    for options in ["--map stretches --exact", "--map waters --exact", "--exact --map waters"] {
      expect run_command("wedge.csv --area 0 0 1 1 {options}")
        == refused(2, "--map can't be used with --exact (see --help)")
    }
  })
}

test "of the options that take a value, only --ignore can be repeated" with scenarios {
  with_tool(() => {
    expect run_on_chain("--ignore Outer --area 0 0 5 5")
      == refused(2, "--area was given twice (see --help)")
    expect run_on_chain("--map waters --map waters")
      == refused(2, "--map was given twice (see --help)")
    expect run_on_chain("--ignore Outer Inner").exit_code == 2
    expect run_command("--help").stdout
      .lines()
      .any(row => row.starts_with("  --ignore ISLET") and row.ends_with("islet (can be repeated)"))
  })
}

test "a second --exact changes nothing" with scenarios {
  with_tool(() => {
    once = run_on_chain("--exact").stdout
    expect run_on_chain("--exact --exact") == CommandResult { stdout: once }
  })
}

test "ditto marks that would hide Lone Rock are refused, whatever the options" with scenarios {
  input = """
    group,islet,point,x,y,source
    Westray,Holm,South Ness,4000,6000,chart
    Westray,Holm,East Head,9000,21000,chart
    Westray,Calf,Light,5000,35000,"
    Westray,Lone Rock,Summit,52000,19000,"
    Eastmark,Long Isle,Spit,33000,8000,chart
    Eastmark,Long Isle,Cape,36000,31000,chart
    Eastmark,Far Isle,Stack,61000,4000,chart
    Eastmark,Far Isle,Beacon,66000,30000,chart

    """
  options = each("", "--ignore Calf", "--map stretches", "--map waters")
  with_tool(() => {
    expect run_command("- --area 0 0 70000 40000 {options}", input)
      == refused(1, "a quote joins several rows into one, on line 4")
  })
}

test "ditto marks that would give a point the next row's position are refused" with scenarios {
  input = "group,islet,point,source,x,y\r\nWest,Holm,Ness,chart,0,0\r\n"
    + "East,Skerry,Top,\",10000,0\r\nEast,Stack,Top,\",6000,0\r\n"
  with_tool(() => {
    expect run_command("- --area 0 0 10000 4000 --map waters", input)
      == refused(1, "a quote joins several rows into one, on line 3")
  })
}

test "a note of several lines is read until its row has commas enough for two" with scenarios {
  start = "group,islet,point,x,y,note\nWest,Holm,Ness,0,0,"
  nine = "\"Charts 1, 2, 3,\n4, and 5\"\nEast,Skerry,Top,6000,0,\"Charts 1, 2, 3, 4, 5, 6, 7\"\n"
  ten = "\"Charts 1, 2, 3,\n4, 5, and 6\"\nEast,Skerry,Top,6000,0,chart\n"
  with_tool(() => {
    expect run_command("- --area 0 0 10000 4000", input: start + nine)
      == CommandResult { stdout: holm_and_skerry }
    expect run_command("- --area 0 0 10000 4000", input: start + ten)
      == refused(1, "a quote joins several rows into one, on line 2")
  })
}

// The report on two points that are as far from x = 3000 as each other.
const holm_and_skerry = """
  Study area: x from 0 to 10000 m, y from 0 to 4000 m, 40.000000 km²
  West: 1 point on 1 islet
  East: 1 point on 1 islet

  Halfway line, with West on the left

  Line 1: from edge to edge, 1 stretch
    (3000, 0)
        between Holm/Ness (West) and Skerry/Top (East)
    (3000, 4000)

  Areas
    West   12.000000 km²   30.00%
    East   28.000000 km²   70.00%
    Total  40.000000 km²  100.00%

  """

test "a coordinate that ends in .000 is that whole number" with scenarios {
  input = "group,islet,point,x,y\nWest,Holm,Ness,-1000.000,0.000\nEast,Skerry,Top,7000.000,0.000\n"
  with_tool(() => {
    expect run_command("- --area 0 0 10000 4000", input)
      == CommandResult { stdout: holm_and_skerry }
    expect run_command("- --area 0 0 70000 40000", input: strait.replace(",4000,", ",4000.000,"))
      == run_command("strait.csv --area 0 0 70000 40000")
  })
}

test "a coordinate whose point could mark thousands is refused with both meanings" with scenarios {
  (position, message) = each(
    ("400.000,0", "x: 400.000 could mean 400 or 400000"),
    ("7000,-999.000", "y: -999.000 could mean -999 or -999000"),
  )
  input = "group,islet,point,x,y\nWest,Holm,Ness,0,0\nEast,Skerry,Top,{position}\n"
  with_tool(() => {
    expect run_command("- --area 0 0 10000 4000", input) == refused(1, "{message}, on line 3")
  })
}

test "other decimals are refused in the file, and all of them in --area" with scenarios {
  with_tool(() => {
    for x in ["4000.500", "1.000.000"] {
      expect run_command("- --area 0 0 9 9", input: wedge + "W,Holm,d,{x},0\n")
        == refused(1, "x: must be a whole number, on line 5")
    }

    expect run_command("wedge.csv --area 0 0 4000.000 9")
      == refused(2, "--area has to be an integer (see --help)")
  })
}
