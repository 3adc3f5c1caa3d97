// The report on all of the points.
import server/scenarios { CommandResult, run_command }
import ../main { wedge, with_tool }

test "the whole report, with its areas worked out by hand" with scenarios {
  // E has a trapezoid that's 7.5 m wide, with sides of 61/6 and 91/6 m.
  expected = """
    Study area: x from -9 to 9 m, y from -9 to 9 m, 0.000324 km²
    W: 2 points on 2 islets
    E: 1 point on 1 islet

    Halfway line, with W on the left

    Line 1: from edge to edge, 2 stretches
      (3/2, -9), about (1.500, -9.000)
          between Holm/a (W) and Isle/c (E)
      (3/2, 7/6), about (1.500, 1.167)
          between Calf/b (W) and Isle/c (E)
      (9, 37/6), about (9.000, 6.167)

    Areas
      W      0.000229 km²   70.68%
      E      0.000095 km²   29.32%
      Total  0.000324 km²  100.00%
      W has exactly 229 m²
      E has exactly 95 m²

    """
  with_tool(() => {
    expect run_command("wedge.csv --area -9 -9 9 9 --exact") == CommandResult { stdout: expected }
    expect run_command("- --area -9 -9 9 9 --exact", input: wedge).stdout == expected
  })
}

test "the report has the loop around an isolated islet" with scenarios {
  with_tool(() => {
    printed = run_command("strait.csv --area 0 0 70000 40000").stdout
    expect printed.contains("Line 2: closed loop with Westray inside, 4 stretches\n")
    expect printed.count("between Lone Rock/Summit (Westray)") == 4
    expect printed.ends_with("  Total     2,800.000000 km²  100.00%\n")
  })
}

// Each rock's waters are a square that the other group surrounds, and the squares share a side.
test "two isolated rocks that face each other both get their loops" with scenarios {
  west = "W,Main,a,-3,0\nW,Main,b,-1,2\nW,Main,c,-1,-2\nW,Rock,top,1,0\n"
  east = "E,Main,d,3,0\nE,Main,e,1,2\nE,Main,f,1,-2\nE,Rock,top,-1,0\n"
  input = "group,islet,point,x,y\n" + each(west + east, east + west)
  with_tool(() => {
    printed = run_command("- --area -5 -5 5 5", input).stdout
    expect printed.count("closed loop with W inside, 4 stretches") == 1
    expect printed.count("closed loop with E inside, 4 stretches") == 1
  })
}

test "of two loops that share a stretch, the second group's is listed again" with scenarios {
  input = """
    group,islet,point,x,y
    West,Seal,Top,0,0
    East,Tern,Top,2000,0
    East,Reef,w,-2000,0
    East,Reef,n,0,2000
    East,Reef,s,0,-2000
    West,Holm,e,4000,0
    West,Holm,n,2000,2000
    West,Holm,s,2000,-2000

    """
  expected = """
    Study area: x from -5000 to 5000 m, y from -5000 to 5000 m, 100.000000 km²
    West: 4 points on 2 islets
    East: 4 points on 2 islets

    Halfway line, with West on the left

    Line 1: from edge to edge, 5 stretches
      (1000, 5000)
          between Holm/n (West) and Reef/n (East)
      (1000, 1000)
          between Holm/n (West) and Tern/Top (East)
      (3000, 1000)
          between Holm/e (West) and Tern/Top (East)
      (3000, -1000)
          between Holm/s (West) and Tern/Top (East)
      (1000, -1000)
          between Holm/s (West) and Reef/s (East)
      (1000, -5000)

    Line 2: closed loop with West inside, 4 stretches
      (-1000, -1000)
          between Seal/Top (West) and Reef/s (East)
      (1000, -1000)
          between Seal/Top (West) and Tern/Top (East)
      (1000, 1000)
          between Seal/Top (West) and Reef/n (East)
      (-1000, 1000)
          between Seal/Top (West) and Reef/w (East)
      (-1000, -1000)

    Line 3: closed loop with East inside, 4 stretches that are also listed above
      (1000, -1000)
          between Seal/Top (West) and Tern/Top (East)
      (1000, 1000)
          between Holm/n (West) and Tern/Top (East)
      (3000, 1000)
          between Holm/e (West) and Tern/Top (East)
      (3000, -1000)
          between Holm/s (West) and Tern/Top (East)
      (1000, -1000)

    Areas
      West    40.000000 km²   40.00%
      East    60.000000 km²   60.00%
      Total  100.000000 km²  100.00%

    """
  with_tool(() => {
    expect run_command("- --area -5000 -5000 5000 5000", input)
      == CommandResult { stdout: expected }
  })
}

test "the line may miss the study area" with scenarios {
  with_tool(() => {
    printed = run_command("wedge.csv --area 10 -10 20 0").stdout
    expect printed.contains("Halfway line: none in the study area\n")
    expect printed.contains("  E      0.000100 km²  100.00%\n")
  })
}

test "a group whose only point is far outside the study area has none of it" with scenarios {
  input = """
    group,islet,point,x,y
    West,Holm,Ness,-9000,0
    East,Skerry,Top,1000,0

    """
  expected = """
    Study area: x from 0 to 10000 m, y from 0 to 4000 m, 40.000000 km²
    West: 1 point on 1 islet
    East: 1 point on 1 islet

    Halfway line: none in the study area

    Areas
      West    0.000000 km²    0.00%
      East   40.000000 km²  100.00%
      Total  40.000000 km²  100.00%

    """
  with_tool(() => {
    expect run_command("- --area 0 0 10000 4000", input) == CommandResult { stdout: expected }
  })
}

test "rounded areas add up even when both end in a half" with scenarios {
  with_tool(() => {
    printed = run_command("- --area 0 0 3 3", input: "group,islet,point,x,y\nW,A,a,0,0\nE,B,b,3,3")
    expect ["W      0.000004", "E      0.000005", "Total  0.000009"].all(
      row => printed.stdout.contains(row)
    )
  })
}

test "--exact gives the halves that rounding hides" with scenarios {
  input = """
    group,islet,point,x,y
    West,Holm,Ness,0,0
    East,Skerry,Top,3,3

    """
  expected = """
    Study area: x from 0 to 3 m, y from 0 to 3 m, 0.000009 km²
    West: 1 point on 1 islet
    East: 1 point on 1 islet

    Halfway line, with West on the left

    Line 1: from edge to edge, 1 stretch
      (3, 0)
          between Holm/Ness (West) and Skerry/Top (East)
      (0, 3)

    Areas
      West   0.000004 km²   50.00%
      East   0.000005 km²   50.00%
      Total  0.000009 km²  100.00%
      West has exactly 9/2 m²
      East has exactly 9/2 m²

    """
  with_tool(() => {
    expect run_command("- --area 0 0 3 3 --exact", input) == CommandResult { stdout: expected }
  })
}

test "a turning point just below zero has a minus sign only if it shows" with scenarios {
  input = "group,islet,point,x,y\nW,A,a,0,-2000\nE,B,b,1,2000\n"
  with_tool(() => {
    printed = run_command("- --area 1 -9 9 9", input).stdout
    expect printed.contains("  (1, -1/8000), about (1.000, 0.000)\n")
    expect printed.contains("  (9, -17/8000), about (9.000, -0.002)\n")
  })
}
