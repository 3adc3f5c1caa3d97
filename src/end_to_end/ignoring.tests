// What --ignore adds to the report, and which names it accepts. Its tables are in tables.tests.
import server/scenarios { CommandResult, run_command }
import ../main { refused, run_on_chain, strait, wedge, with_tool }

// The report on the chain, up to where its options make a difference.
const whole_chain = """
  Study area: x from 0 to 20000 m, y from -5000 to 5000 m, 200.000000 km²
  West: 4 points on 4 islets
  East: 1 point on 1 islet

  Halfway line, with West on the left

  Line 1: from edge to edge, 1 stretch
    (15000, -5000)
        between Outer/Top (West) and Shore/Cape (East)
    (15000, 5000)

  Areas
    West   150.000000 km²   75.00%
    East    50.000000 km²   25.00%
    Total  200.000000 km²  100.00%

  """

// The report without the islets

test "ignoring an islet adds the other line and the area that changes sides" with scenarios {
  // Without Calf, E has everything east of x = 1.5, which is 7.5 m by 18 m.
  added = """

    Halfway line without Calf, with W on the left

    Line 1: from edge to edge, 1 stretch
      (3/2, -9), about (1.500, -9.000)
          between Holm/a (W) and Isle/c (E)
      (3/2, 9), about (1.500, 9.000)

    Areas without Calf
      W      0.000189 km²   58.33%
      E      0.000135 km²   41.67%
      Total  0.000324 km²  100.00%
      W has exactly 189 m²
      E has exactly 135 m²

    Area that changes sides if Calf is ignored
      0.000040 km², from W to E
      Exactly 40 m²

    """
  with_tool(() => {
    plain = run_command("wedge.csv --area -9 -9 9 9 --exact").stdout
    expect run_command("wedge.csv --area -9 -9 9 9 --exact --ignore Calf")
      == CommandResult { stdout: plain + added }
  })
}

test "a position that two islets share stays, under the other islet's name" with scenarios {
  with_tool(() => {
    printed =
      run_command("- --area -9 -9 9 9 --ignore Calf", input: wedge + "W,Holm,d,1,3\n").stdout
    expect printed.count("between Calf/b = Holm/d (W)") == 1
    expect printed.count("between Holm/d (W)") == 1
    expect printed.ends_with("  0.000000 km², from W to E\n")
  })
}

test "a repeated row counts once, and an islet on another's position moves nothing" with scenarios {
  input = """
    group,islet,point,x,y
    West,Holm,Ness,0,0
    West,Holm,Spit,2000,0
    West,Calf,Light,2000,0
    West,Holm,Ness,0,0
    East,Skerry,Top,8000,0

    """
  expected = """
    Study area: x from 0 to 10000 m, y from 0 to 4000 m, 40.000000 km²
    West: 3 points on 2 islets
    East: 1 point on 1 islet

    Halfway line, with West on the left

    Line 1: from edge to edge, 1 stretch
      (5000, 0)
          between Holm/Spit = Calf/Light (West) and Skerry/Top (East)
      (5000, 4000)

    Areas
      West   20.000000 km²   50.00%
      East   20.000000 km²   50.00%
      Total  40.000000 km²  100.00%

    Halfway line without Calf, with West on the left

    Line 1: from edge to edge, 1 stretch
      (5000, 0)
          between Holm/Spit (West) and Skerry/Top (East)
      (5000, 4000)

    Areas without Calf
      West   20.000000 km²   50.00%
      East   20.000000 km²   50.00%
      Total  40.000000 km²  100.00%

    Area that changes sides if Calf is ignored
      0.000000 km², from West to East

    """
  with_tool(() => {
    expect run_command("- --area 0 0 10000 4000 --ignore Calf", input)
      == CommandResult { stdout: expected }
  })
}

test "an islet is ignored whole, though one row's name ends in a no-break space" with scenarios {
  with_tool(() => {
    input = wedge + "W,Calf\u{a0},d,2,4\n"
    printed = run_command("- --area -9 -9 9 9 --ignore Calf", input).stdout
    expect printed.ends_with("  0.000048 km², from W to E\n")
  })
}

test "two rocks that hide each other's influence are ignored together" with scenarios {
  expected = """
    Study area: x from 0 to 70000 m, y from 0 to 40000 m, 2,800.000000 km²
    Westray: 5 points on 4 islets
    Eastmark: 4 points on 2 islets

    Halfway line, with Westray on the left

    Line 1: from edge to edge, 4 stretches
      (550500/29, 0), about (18982.759, 0.000)
          between Holm/South Ness (Westray) and Long Isle/Spit (Eastmark)
      (311500/17, 162500/17), about (18323.529, 9558.824)
          between Holm/East Head (Westray) and Long Isle/Spit (Eastmark)
      (14432500/591, 4100500/197), about (24420.474, 20814.721)
          between Holm/East Head (Westray) and Long Isle/Cape (Eastmark)
      (4252500/209, 6649000/209), about (20346.890, 31813.397)
          between Calf/Light (Westray) and Long Isle/Cape (Eastmark)
      (663500/31, 40000), about (21403.226, 40000.000)

    Line 2: closed loop with Westray inside, 6 stretches
      (3979000/101, 1905000/101), about (39396.040, 18861.386)
          between Lone Rock/Summit (Westray) and Long Isle/Spit (Eastmark)
      (187875/4, 23125/4), about (46968.750, 5781.250)
          between Lone Rock/Summit (Westray) and Far Isle/Stack (Eastmark)
      (1614250/27, 121250/9), about (59787.037, 13472.222)
          between Little Rock/Top (Westray) and Far Isle/Stack (Eastmark)
      (49564625/758, 25221375/1516), about (65388.687, 16636.791)
          between Little Rock/Top (Westray) and Far Isle/Beacon (Eastmark)
      (169668750/3317, 116221000/3317), about (51151.266, 35037.986)
          between Little Rock/Top (Westray) and Long Isle/Cape (Eastmark)
      (44150, 25200)
          between Lone Rock/Summit (Westray) and Long Isle/Cape (Eastmark)
      (3979000/101, 1905000/101), about (39396.040, 18861.386)

    Areas
      Westray   1,218.377637 km²   43.51%
      Eastmark  1,581.622363 km²   56.49%
      Total     2,800.000000 km²  100.00%

    Halfway line without Lone Rock and Little Rock, with Westray on the left

    Line 1: from edge to edge, 4 stretches
      (550500/29, 0), about (18982.759, 0.000)
          between Holm/South Ness (Westray) and Long Isle/Spit (Eastmark)
      (311500/17, 162500/17), about (18323.529, 9558.824)
          between Holm/East Head (Westray) and Long Isle/Spit (Eastmark)
      (14432500/591, 4100500/197), about (24420.474, 20814.721)
          between Holm/East Head (Westray) and Long Isle/Cape (Eastmark)
      (4252500/209, 6649000/209), about (20346.890, 31813.397)
          between Calf/Light (Westray) and Long Isle/Cape (Eastmark)
      (663500/31, 40000), about (21403.226, 40000.000)

    Areas without Lone Rock and Little Rock
      Westray     835.949847 km²   29.86%
      Eastmark  1,964.050153 km²   70.14%
      Total     2,800.000000 km²  100.00%

    Area that changes sides if Lone Rock and Little Rock are ignored
      382.427791 km², from Westray to Eastmark

    """
  input = strait + "Westray,Little Rock,Top,52300,19400\n"
  with_tool(() => {
    expect run_command(
      "- --area 0 0 70000 40000 --ignore 'Lone Rock' --ignore 'Little Rock'",
      input,
    ) == CommandResult { stdout: expected }
  })
}

test "the headings list the islets in the order given" with scenarios {
  added = """
      West has exactly 150000000 m²
      East has exactly 50000000 m²

    Halfway line without Outer, Inner and Middle, with West on the left

    Line 1: from edge to edge, 1 stretch
      (10000, -5000)
          between Main/Head (West) and Shore/Cape (East)
      (10000, 5000)

    Areas without Outer, Inner and Middle
      West   100.000000 km²   50.00%
      East   100.000000 km²   50.00%
      Total  200.000000 km²  100.00%
      West has exactly 100000000 m²
      East has exactly 100000000 m²

    Area that changes sides if Outer, Inner and Middle are ignored
      50.000000 km², from West to East
      Exactly 50000000 m²

    """
  with_tool(() => {
    expect run_on_chain("--ignore Outer --ignore Inner --ignore West/Middle --exact")
      == CommandResult { stdout: whole_chain + added }
  })
}

test "an islet that's named in both forms counts once" with scenarios {
  added = """

    Halfway line without Outer, with West on the left

    Line 1: from edge to edge, 1 stretch
      (13000, -5000)
          between Middle/Top (West) and Shore/Cape (East)
      (13000, 5000)

    Areas without Outer
      West   130.000000 km²   65.00%
      East    70.000000 km²   35.00%
      Total  200.000000 km²  100.00%

    Area that changes sides if Outer is ignored
      20.000000 km², from West to East

    """
  with_tool(() => {
    expect run_on_chain("--ignore Outer --ignore West/Outer")
      == CommandResult { stdout: whole_chain + added }
  })
}

test "all of a group's islets may be ignored, and a repeat keeps its first place" with scenarios {
  added = """

    Halfway line without Middle, Main, Outer and Inner: none in the study area

    Areas without Middle, Main, Outer and Inner
      West     0.000000 km²    0.00%
      East   200.000000 km²  100.00%
      Total  200.000000 km²  100.00%

    Area that changes sides if Middle, Main, Outer and Inner are ignored
      150.000000 km², from West to East

    """
  with_tool(() => {
    expect run_on_chain(
      "--ignore Middle --ignore Main --ignore Outer --ignore Middle --ignore Inner"
    ) == CommandResult { stdout: whole_chain + added }
  })
}

// Which islet a name means, and which names are refused

test "the islet has to be named so that only one fits" with scenarios {
  input = wedge + "E,Calf,d,9,9\n"
  with_tool(() => {
    expect run_command("- --area 0 0 9 9 --ignore Cow", input)
      == refused(1, "no islet is named Cow")
    expect run_command("- --area 0 0 9 9 --ignore Calf", input)
      == refused(1, "both groups have an islet Calf: write W/Calf or E/Calf")
    printed = run_command("- --area 0 0 9 9 --ignore E/Calf", input).stdout
    (_, some(after)) = printed.cut_text("without Calf") else panic("the report has a second part")
    expect after.contains("Calf/b")
      and not after.contains("Calf/d")
      and after.ends_with("from E to W\n")
  })
}

test "a name in --ignore is read as GROUP/ISLET first" with scenarios {
  input = "group,islet,point,x,y\nWest,Holm,Ness,0,0\nWest,East/Rock,Top,2000,0\n"
    + "East,Rock,Top,6000,0\nEast,Skerry,Top,10000,0\n"
  (name, points, x) = each(
    ("East/Rock", "East/Rock/Top,Skerry/Top", 6000),
    ("West/East/Rock", "Holm/Ness,Rock/Top", 3000),
  )
  expected = """
    shows,line,stretch,left,right,wkt
    all,1,1,East/Rock/Top,Rock/Top,"LINESTRING (4000.000 0.000, 4000.000 4000.000)"
    without,1,1,{points},"LINESTRING ({x}.000 0.000, {x}.000 4000.000)"

    """
  with_tool(() => {
    expect run_command("- --area 0 0 10000 4000 --ignore {name} --map stretches", input)
      == CommandResult { stdout: expected }
  })
}

test "capitals still tell apart the two groups' islets, and what --ignore names" with scenarios {
  input = "group,islet,point,x,y\nW,Main,a,-4,0\nW,Rock,top,0,0\nE,rock,top,4,0\nE,Main,b,8,0\n"
  with_tool(() => {
    printed = run_command("- --area -5 -5 10 5 --ignore rock", input).stdout
    expect printed.contains("between Rock/top (W) and rock/top (E)\n")
    expect printed.contains("between Rock/top (W) and Main/b (E)\n")
    expect printed.ends_with("  0.000020 km², from E to W\n")
    expect run_command("strait.csv --area 0 0 70000 40000 --ignore 'lone rock'")
      == refused(1, "no islet is named lone rock")
  })
}

test "the first name that's unknown or ambiguous is the one refused" with scenarios {
  (command, input) = ("- --area 0 0 9 9", wedge + "E,Calf,d,9,9\n")
  with_tool(() => {
    expect run_on_chain("--ignore Outer --ignore Midle") == refused(1, "no islet is named Midle")
    expect run_command("{command} --ignore Holm --ignore Cow --ignore Calf", input)
      == refused(1, "no islet is named Cow")
    expect run_command("{command} --ignore W/Calf --ignore Calf --ignore Cow", input)
      == refused(1, "both groups have an islet Calf: write W/Calf or E/Calf")

    // That comes before the refusal of both groups' islets.
    expect run_command("{command} --ignore Holm --ignore Isle --ignore Cow", input)
      == refused(1, "no islet is named Cow")
  })
}

test "an ambiguous name's two islets are given in the file's order" with scenarios {
  with_tool(() => {
    expect run_command("- --area 0 0 9 9 --ignore Isle", input: wedge + "W,Isle,d,9,9\n")
      == refused(1, "both groups have an islet Isle: write E/Isle or W/Isle")
  })
}

test "an islet of each group is refused under its full name" with scenarios {
  input = """
    group,islet,point,x,y
    West,Holm,Ness,0,0
    West,Calf,Light,2000,0
    East,Skerry,Top,8000,0
    East,Stack,Top,9000,0

    """
  with_tool(() => {
    expect run_command("- --area 0 0 10000 4000 --ignore Calf --ignore Skerry", input) == refused(
      1,
      "the ignored islets have to be in one group, but West/Calf and East/Skerry aren't",
    )
  })
}

test "islets of both groups can't be ignored together" with scenarios {
  (options, names) = each(
    ("--ignore Holm --ignore Isle", "W/Holm and E/Isle"),
    ("--ignore Isle --ignore E/Calf --ignore Holm --ignore W/Calf", "E/Isle and W/Holm"),
    ("--ignore W/Calf --ignore E/Calf", "W/Calf and E/Calf"),
  )
  output = each("", "--map stretches", "--map waters")
  with_tool(() => {
    expect run_command("- --area 0 0 9 9 {options} {output}", input: wedge + "E,Calf,d,9,9\n")
      == refused(1, "the ignored islets have to be in one group, but {names} aren't")
  })
}
