// These tests run the real main on a simulated machine.
import server/scenarios { CommandResult, run_command, start_command }

pub const strait: Str = embed "../examples/strait.csv"

// The first group has two points, and the second has one.
pub const wedge = "group,islet,point,x,y\nW,Holm,a,0,0\nW,Calf,b,1,3\nE,Isle,c,3,0\n"

pub fn with_tool(scene: fn()) {
  scenarios.run(
    main,
    autostart: false,
    files: [("strait.csv", strait), ("wedge.csv", wedge)],
    scene,
  )
}

// West's four islets are in a row, and each hides those behind it from East.
const chain = """
  group,islet,point,x,y
  West,Main,Head,0,0
  East,Shore,Cape,20000,0
  West,Inner,Top,4000,0
  West,Middle,Top,6000,0
  West,Outer,Top,10000,0

  """

pub fn run_on_chain(options: Str) -> CommandResult {
  run_command("- --area 0 -5000 20000 5000 {options}", input: chain)
}

pub fn refused(exit_code: u8, message: Str) -> CommandResult {
  CommandResult { exit_code, stderr: "halfway: {message}\n" }
}

test "ignoring an islet adds the other line and the area that changes sides" with scenarios {
  // Without Calf, E has everything east of x = 1.5, which is 7.5 m by 18 m.
  added = """

    Halfway line without Calf, with W on the left

    Line 1: from edge to edge, 1 stretch
      (3/2, -9), about (1.500, -9.000)
          between Holm/a (W) and Isle/c (E)
      (3/2, 9), about (1.500, 9.000)

    Areas without Calf
      W      0.000189 km²   58.33%
      E      0.000135 km²   41.67%
      Total  0.000324 km²  100.00%
      W has exactly 189 m²
      E has exactly 135 m²

    Area that changes sides if Calf is ignored
      0.000040 km², from W to E
      Exactly 40 m²

    """
  with_tool(() => {
    plain = run_command("wedge.csv --area -9 -9 9 9 --exact").stdout
    expect run_command("wedge.csv --area -9 -9 9 9 --exact --ignore Calf")
      == CommandResult { stdout: plain + added }
  })
}

test "a position that two islets share stays, under the other islet's name" with scenarios {
  with_tool(() => {
    printed =
      run_command("- --area -9 -9 9 9 --ignore Calf", input: wedge + "W,Holm,d,1,3\n").stdout
    expect printed.count("between Calf/b = Holm/d (W)") == 1
    expect printed.count("between Holm/d (W)") == 1
    expect printed.ends_with("  0.000000 km², from W to E\n")
  })
}

test "an islet is ignored whole, though one row's name ends in a no-break space" with scenarios {
  with_tool(() => {
    input = wedge + "W,Calf\u{a0},d,2,4\n"
    printed = run_command("- --area -9 -9 9 9 --ignore Calf", input).stdout
    expect printed.ends_with("  0.000048 km², from W to E\n")
  })
}

test "bad points exit with 1, and a bad command line with 2" with scenarios {
  with_tool(() => {
    expect run_command("- --area 0 0 1 1", input: wedge + "E,Isle,d,0,0\n")
      == refused(1, "both groups have a point at (0, 0), on line 5")
    scenarios.write_file("latin1.csv", concat([wedge, [0xf8]]))
    expect run_command("latin1.csv --area 0 0 1 1") == refused(1, "the points aren't UTF-8 text")
    expect run_command("x --area 0 0 1 1") == refused(2, "\"x\": no such file or folder")
    expect run_command("wedge.csv") == refused(2, "--area is needed (see --help)")
    expect run_command("wedge.csv --area 0 0 0 1")
      == refused(2, "--area: needs WEST below EAST, and SOUTH below NORTH (see --help)")
    expect run_command("wedge.csv --area 0 0 1 1000000001")
      == refused(2, "--area must be -1000000000 to 1000000000 (see --help)")
  })
}

test "a slip in an islet's capitals is refused, whatever the options" with scenarios {
  input = strait + "Westray,Lone rock,Landing,52040,19010\n"
  options = each("--ignore 'Lone Rock'", "--ignore 'Lone rock'", "--ignore Calf", "--exact", "")
  with_tool(() => {
    expect run_command("- --area 0 0 70000 40000 {options}", input)
      == refused(1, "Lone rock and Lone Rock differ only in capitals, on line 10")
  })
}

test "groups and islets that differ only in capitals are refused once tidied" with scenarios {
  (rows, names, line) = each(
    ("W,Öja,a,0,0\nE,Isle,b,4,0\nW,Holm,c,-3,1\nW,öja,d,0,1\n", "öja and Öja", 5),
    ("W,Holm,a,0,0\nE,Long Isle,b,4,0\nE,LONG  ISLE ,c,4,1\n", "LONG ISLE and Long Isle", 4),
    ("West,Holm,a,0,0\nwest,Isle,b,4,0\n", "west and West", 3),
  )
  with_tool(() => {
    expect run_command("- --area -5 -5 5 5", input: "group,islet,point,x,y\n" + rows)
      == refused(1, "{names} differ only in capitals, on line {line}")
  })
}

test "capitals still tell apart the two groups' islets, and what --ignore names" with scenarios {
  input = "group,islet,point,x,y\nW,Main,a,-4,0\nW,Rock,top,0,0\nE,rock,top,4,0\nE,Main,b,8,0\n"
  with_tool(() => {
    printed = run_command("- --area -5 -5 10 5 --ignore rock", input).stdout
    expect printed.contains("between Rock/top (W) and rock/top (E)\n")
    expect printed.contains("between Rock/top (W) and Main/b (E)\n")
    expect printed.ends_with("  0.000020 km², from E to W\n")
    expect run_command("strait.csv --area 0 0 70000 40000 --ignore 'lone rock'")
      == refused(1, "no islet is named lone rock")
  })
}

test "capitals still tell points apart, and an accent tells islets apart" with scenarios {
  input = "group,islet,point,x,y\nW,Öja,a,0,4\nW,Öja,A,0,-4\nW,Oja,c,-20,0\nE,Isle,b,4,0\n"
  with_tool(() => {
    printed = run_command("- --area -5 -5 5 5", input).stdout
    expect printed.contains("W: 3 points on 2 islets\n")
    expect printed.contains("between Öja/A (W)") and printed.contains("between Öja/a (W)")
  })
}

test "the islet has to be named so that only one fits" with scenarios {
  input = wedge + "E,Calf,d,9,9\n"
  with_tool(() => {
    expect run_command("- --area 0 0 9 9 --ignore Cow", input)
      == refused(1, "no islet is named Cow")
    expect run_command("- --area 0 0 9 9 --ignore Calf", input)
      == refused(1, "both groups have an islet Calf: write W/Calf or E/Calf")
    printed = run_command("- --area 0 0 9 9 --ignore E/Calf", input).stdout
    (_, some(after)) = printed.cut_text("without Calf") else panic("the report has a second part")
    expect after.contains("Calf/b")
      and not after.contains("Calf/d")
      and after.ends_with("from E to W\n")
  })
}

test "a damaged file gets a report or a refusal" (position: u16, new_byte: u8?) with scenarios {
  var input = copy strait.bytes
  index = Int(position) % input.size
  if new_byte is some(byte) { input[index] = byte } else { input.truncate(index) }
  with_tool(() => {
    scenarios.write_file("damaged.csv", input)
    outcome = run_command("damaged.csv --area 0 0 70000 40000")
    expect outcome.exit_code == if outcome.stdout.contains("Total") { 0 } else { 1 }
  })
}

test "a reader that goes away ends the tool with 141" with scenarios {
  with_tool(() => {
    process = start_command("wedge.csv --area 0 0 1 1")
    process.close_output()
    expect process.wait_for_exit(1m) == 141
  })
}

test "--map needs a table's name, and can't be used with --exact" with scenarios {
  with_tool(() => {
    for word in ["lines", "Stretches", "stretch", "water", "''"] {
      expect run_command("wedge.csv --area 0 0 1 1 --map {word}")
        == refused(2, "--map has to be one of stretches, waters (see --help)")
    }

    expect run_command("wedge.csv --area 0 0 1 1 --map")
      == refused(2, "--map needs a value after it: TABLE (see --help)")
    for options in ["--map stretches --exact", "--map waters --exact", "--exact --map waters"] {
      expect run_command("wedge.csv --area 0 0 1 1 {options}")
        == refused(2, "--map can't be used with --exact (see --help)")
    }
  })
}

test "two rocks that hide each other's influence are ignored together" with scenarios {
  expected = """
    Study area: x from 0 to 70000 m, y from 0 to 40000 m, 2,800.000000 km²
    Westray: 5 points on 4 islets
    Eastmark: 4 points on 2 islets

    Halfway line, with Westray on the left

    Line 1: from edge to edge, 4 stretches
      (550500/29, 0), about (18982.759, 0.000)
          between Holm/South Ness (Westray) and Long Isle/Spit (Eastmark)
      (311500/17, 162500/17), about (18323.529, 9558.824)
          between Holm/East Head (Westray) and Long Isle/Spit (Eastmark)
      (14432500/591, 4100500/197), about (24420.474, 20814.721)
          between Holm/East Head (Westray) and Long Isle/Cape (Eastmark)
      (4252500/209, 6649000/209), about (20346.890, 31813.397)
          between Calf/Light (Westray) and Long Isle/Cape (Eastmark)
      (663500/31, 40000), about (21403.226, 40000.000)

    Line 2: closed loop with Westray inside, 6 stretches
      (3979000/101, 1905000/101), about (39396.040, 18861.386)
          between Lone Rock/Summit (Westray) and Long Isle/Spit (Eastmark)
      (187875/4, 23125/4), about (46968.750, 5781.250)
          between Lone Rock/Summit (Westray) and Far Isle/Stack (Eastmark)
      (1614250/27, 121250/9), about (59787.037, 13472.222)
          between Little Rock/Top (Westray) and Far Isle/Stack (Eastmark)
      (49564625/758, 25221375/1516), about (65388.687, 16636.791)
          between Little Rock/Top (Westray) and Far Isle/Beacon (Eastmark)
      (169668750/3317, 116221000/3317), about (51151.266, 35037.986)
          between Little Rock/Top (Westray) and Long Isle/Cape (Eastmark)
      (44150, 25200)
          between Lone Rock/Summit (Westray) and Long Isle/Cape (Eastmark)
      (3979000/101, 1905000/101), about (39396.040, 18861.386)

    Areas
      Westray   1,218.377637 km²   43.51%
      Eastmark  1,581.622363 km²   56.49%
      Total     2,800.000000 km²  100.00%

    Halfway line without Lone Rock and Little Rock, with Westray on the left

    Line 1: from edge to edge, 4 stretches
      (550500/29, 0), about (18982.759, 0.000)
          between Holm/South Ness (Westray) and Long Isle/Spit (Eastmark)
      (311500/17, 162500/17), about (18323.529, 9558.824)
          between Holm/East Head (Westray) and Long Isle/Spit (Eastmark)
      (14432500/591, 4100500/197), about (24420.474, 20814.721)
          between Holm/East Head (Westray) and Long Isle/Cape (Eastmark)
      (4252500/209, 6649000/209), about (20346.890, 31813.397)
          between Calf/Light (Westray) and Long Isle/Cape (Eastmark)
      (663500/31, 40000), about (21403.226, 40000.000)

    Areas without Lone Rock and Little Rock
      Westray     835.949847 km²   29.86%
      Eastmark  1,964.050153 km²   70.14%
      Total     2,800.000000 km²  100.00%

    Area that changes sides if Lone Rock and Little Rock are ignored
      382.427791 km², from Westray to Eastmark

    """
  input = strait + "Westray,Little Rock,Top,52300,19400\n"
  with_tool(() => {
    expect run_command(
      "- --area 0 0 70000 40000 --ignore 'Lone Rock' --ignore 'Little Rock'",
      input,
    ) == CommandResult { stdout: expected }
  })
}

test "the headings list the islets in the order given" with scenarios {
  expected = """
    Study area: x from 0 to 20000 m, y from -5000 to 5000 m, 200.000000 km²
    West: 4 points on 4 islets
    East: 1 point on 1 islet

    Halfway line, with West on the left

    Line 1: from edge to edge, 1 stretch
      (15000, -5000)
          between Outer/Top (West) and Shore/Cape (East)
      (15000, 5000)

    Areas
      West   150.000000 km²   75.00%
      East    50.000000 km²   25.00%
      Total  200.000000 km²  100.00%
      West has exactly 150000000 m²
      East has exactly 50000000 m²

    Halfway line without Outer, Inner and Middle, with West on the left

    Line 1: from edge to edge, 1 stretch
      (10000, -5000)
          between Main/Head (West) and Shore/Cape (East)
      (10000, 5000)

    Areas without Outer, Inner and Middle
      West   100.000000 km²   50.00%
      East   100.000000 km²   50.00%
      Total  200.000000 km²  100.00%
      West has exactly 100000000 m²
      East has exactly 100000000 m²

    Area that changes sides if Outer, Inner and Middle are ignored
      50.000000 km², from West to East
      Exactly 50000000 m²

    """
  with_tool(() => {
    expect run_on_chain("--ignore Outer --ignore Inner --ignore West/Middle --exact")
      == CommandResult { stdout: expected }
  })
}

test "an islet that's named in both forms counts once" with scenarios {
  expected = """
    Study area: x from 0 to 20000 m, y from -5000 to 5000 m, 200.000000 km²
    West: 4 points on 4 islets
    East: 1 point on 1 islet

    Halfway line, with West on the left

    Line 1: from edge to edge, 1 stretch
      (15000, -5000)
          between Outer/Top (West) and Shore/Cape (East)
      (15000, 5000)

    Areas
      West   150.000000 km²   75.00%
      East    50.000000 km²   25.00%
      Total  200.000000 km²  100.00%

    Halfway line without Outer, with West on the left

    Line 1: from edge to edge, 1 stretch
      (13000, -5000)
          between Middle/Top (West) and Shore/Cape (East)
      (13000, 5000)

    Areas without Outer
      West   130.000000 km²   65.00%
      East    70.000000 km²   35.00%
      Total  200.000000 km²  100.00%

    Area that changes sides if Outer is ignored
      20.000000 km², from West to East

    """
  with_tool(() => {
    expect run_on_chain("--ignore Outer --ignore West/Outer") == CommandResult { stdout: expected }
  })
}

test "all of a group's islets may be ignored, and a repeat keeps its first place" with scenarios {
  expected = """
    Study area: x from 0 to 20000 m, y from -5000 to 5000 m, 200.000000 km²
    West: 4 points on 4 islets
    East: 1 point on 1 islet

    Halfway line, with West on the left

    Line 1: from edge to edge, 1 stretch
      (15000, -5000)
          between Outer/Top (West) and Shore/Cape (East)
      (15000, 5000)

    Areas
      West   150.000000 km²   75.00%
      East    50.000000 km²   25.00%
      Total  200.000000 km²  100.00%

    Halfway line without Middle, Main, Outer and Inner: none in the study area

    Areas without Middle, Main, Outer and Inner
      West     0.000000 km²    0.00%
      East   200.000000 km²  100.00%
      Total  200.000000 km²  100.00%

    Area that changes sides if Middle, Main, Outer and Inner are ignored
      150.000000 km², from West to East

    """
  with_tool(() => {
    expect run_on_chain(
      "--ignore Middle --ignore Main --ignore Outer --ignore Middle --ignore Inner"
    ) == CommandResult { stdout: expected }
  })
}

test "the first name that's unknown or ambiguous is the one refused" with scenarios {
  (command, input) = ("- --area 0 0 9 9", wedge + "E,Calf,d,9,9\n")
  with_tool(() => {
    expect run_on_chain("--ignore Outer --ignore Midle") == refused(1, "no islet is named Midle")
    expect run_command("{command} --ignore Holm --ignore Cow --ignore Calf", input)
      == refused(1, "no islet is named Cow")
    expect run_command("{command} --ignore W/Calf --ignore Calf --ignore Cow", input)
      == refused(1, "both groups have an islet Calf: write W/Calf or E/Calf")

    // That comes before the refusal of both groups' islets.
    expect run_command("{command} --ignore Holm --ignore Isle --ignore Cow", input)
      == refused(1, "no islet is named Cow")
  })
}

test "an ambiguous name's two islets are given in the file's order" with scenarios {
  with_tool(() => {
    expect run_command("- --area 0 0 9 9 --ignore Isle", input: wedge + "W,Isle,d,9,9\n")
      == refused(1, "both groups have an islet Isle: write E/Isle or W/Isle")
  })
}

test "islets of both groups can't be ignored together" with scenarios {
  (options, names) = each(
    ("--ignore Holm --ignore Isle", "W/Holm and E/Isle"),
    ("--ignore Isle --ignore E/Calf --ignore Holm --ignore W/Calf", "E/Isle and W/Holm"),
    ("--ignore W/Calf --ignore E/Calf", "W/Calf and E/Calf"),
  )
  output = each("", "--map stretches", "--map waters")
  with_tool(() => {
    expect run_command("- --area 0 0 9 9 {options} {output}", input: wedge + "E,Calf,d,9,9\n")
      == refused(1, "the ignored islets have to be in one group, but {names} aren't")
  })
}

test "of the options that take a value, only --ignore can be repeated" with scenarios {
  with_tool(() => {
    expect run_on_chain("--ignore Outer --area 0 0 5 5")
      == refused(2, "--area was given twice (see --help)")
    expect run_on_chain("--map waters --map waters")
      == refused(2, "--map was given twice (see --help)")
    expect run_on_chain("--ignore Outer Inner").exit_code == 2
    expect run_command("--help").stdout
      .lines()
      .any(row => row.starts_with("  --ignore ISLET") and row.ends_with("islet (can be repeated)"))
  })
}

test "a second --exact changes nothing" with scenarios {
  with_tool(() => {
    once = run_on_chain("--exact").stdout
    expect run_on_chain("--exact --exact") == CommandResult { stdout: once }
  })
}

test "ditto marks that would hide Lone Rock are refused, whatever the options" with scenarios {
  input = """
    group,islet,point,x,y,source
    Westray,Holm,South Ness,4000,6000,chart
    Westray,Holm,East Head,9000,21000,chart
    Westray,Calf,Light,5000,35000,"
    Westray,Lone Rock,Summit,52000,19000,"
    Eastmark,Long Isle,Spit,33000,8000,chart
    Eastmark,Long Isle,Cape,36000,31000,chart
    Eastmark,Far Isle,Stack,61000,4000,chart
    Eastmark,Far Isle,Beacon,66000,30000,chart

    """
  options = each("", "--ignore Calf", "--map stretches", "--map waters")
  with_tool(() => {
    expect run_command("- --area 0 0 70000 40000 {options}", input)
      == refused(1, "a quote joins several rows into one, on line 4")
  })
}

test "ditto marks that would give a point the next row's position are refused" with scenarios {
  input = "group,islet,point,source,x,y\r\nWest,Holm,Ness,chart,0,0\r\n"
    + "East,Skerry,Top,\",10000,0\r\nEast,Stack,Top,\",6000,0\r\n"
  with_tool(() => {
    expect run_command("- --area 0 0 10000 4000 --map waters", input)
      == refused(1, "a quote joins several rows into one, on line 3")
  })
}

test "a note of several lines is read until its row has commas enough for two" with scenarios {
  start = "group,islet,point,x,y,note\nWest,Holm,Ness,0,0,"
  nine = "\"Charts 1, 2, 3,\n4, and 5\"\nEast,Skerry,Top,6000,0,\"Charts 1, 2, 3, 4, 5, 6, 7\"\n"
  ten = "\"Charts 1, 2, 3,\n4, 5, and 6\"\nEast,Skerry,Top,6000,0,chart\n"
  with_tool(() => {
    expect run_command("- --area 0 0 10000 4000", input: start + nine)
      == CommandResult { stdout: holm_and_skerry }
    expect run_command("- --area 0 0 10000 4000", input: start + ten)
      == refused(1, "a quote joins several rows into one, on line 2")
  })
}

// The report on two points that are as far from x = 3000 as each other.
const holm_and_skerry = """
  Study area: x from 0 to 10000 m, y from 0 to 4000 m, 40.000000 km²
  West: 1 point on 1 islet
  East: 1 point on 1 islet

  Halfway line, with West on the left

  Line 1: from edge to edge, 1 stretch
    (3000, 0)
        between Holm/Ness (West) and Skerry/Top (East)
    (3000, 4000)

  Areas
    West   12.000000 km²   30.00%
    East   28.000000 km²   70.00%
    Total  40.000000 km²  100.00%

  """

test "a coordinate that ends in .000 is that whole number" with scenarios {
  input = "group,islet,point,x,y\nWest,Holm,Ness,-1000.000,0.000\nEast,Skerry,Top,7000.000,0.000\n"
  with_tool(() => {
    expect run_command("- --area 0 0 10000 4000", input)
      == CommandResult { stdout: holm_and_skerry }
    expect run_command("- --area 0 0 70000 40000", input: strait.replace(",4000,", ",4000.000,"))
      == run_command("strait.csv --area 0 0 70000 40000")
  })
}

test "a coordinate whose point could mark thousands is refused with both meanings" with scenarios {
  (position, message) = each(
    ("400.000,0", "x: 400.000 could mean 400 or 400000"),
    ("7000,-999.000", "y: -999.000 could mean -999 or -999000"),
  )
  input = "group,islet,point,x,y\nWest,Holm,Ness,0,0\nEast,Skerry,Top,{position}\n"
  with_tool(() => {
    expect run_command("- --area 0 0 10000 4000", input) == refused(1, "{message}, on line 3")
  })
}

test "other decimals are refused in the file, and all of them in --area" with scenarios {
  with_tool(() => {
    for x in ["4000.500", "1.000.000"] {
      expect run_command("- --area 0 0 9 9", input: wedge + "W,Holm,d,{x},0\n")
        == refused(1, "x: must be a whole number, on line 5")
    }

    expect run_command("wedge.csv --area 0 0 4000.000 9")
      == refused(2, "--area has to be an integer (see --help)")
  })
}

test "a name in --ignore is read as GROUP/ISLET first" with scenarios {
  input = "group,islet,point,x,y\nWest,Holm,Ness,0,0\nWest,East/Rock,Top,2000,0\n"
    + "East,Rock,Top,6000,0\nEast,Skerry,Top,10000,0\n"
  (name, points, x) = each(
    ("East/Rock", "East/Rock/Top,Skerry/Top", 6000),
    ("West/East/Rock", "Holm/Ness,Rock/Top", 3000),
  )
  expected = """
    shows,line,stretch,left,right,wkt
    all,1,1,East/Rock/Top,Rock/Top,"LINESTRING (4000.000 0.000, 4000.000 4000.000)"
    without,1,1,{points},"LINESTRING ({x}.000 0.000, {x}.000 4000.000)"

    """
  with_tool(() => {
    expect run_command("- --area 0 0 10000 4000 --ignore {name} --map stretches", input)
      == CommandResult { stdout: expected }
  })
}
