// Which files of points are read, and which are refused.
import server/scenarios { CommandResult, run_command }
import ../main { refused, strait, wedge, with_tool }

// The report on two points that are as far from x = 3000 as each other.
const holm_and_skerry = """
  Study area: x from 0 to 10000 m, y from 0 to 4000 m, 40.000000 km²
  West: 1 point on 1 islet
  East: 1 point on 1 islet

  Halfway line, with West on the left

  Line 1: from edge to edge, 1 stretch
    (3000, 0)
        between Holm/Ness (West) and Skerry/Top (East)
    (3000, 4000)

  Areas
    West   12.000000 km²   30.00%
    East   28.000000 km²   70.00%
    Total  40.000000 km²  100.00%

  """

test "a spreadsheet's export is read with all of its quirks at once" with scenarios {
  input = "\u{feff}Note, Y ,POINT,Islet,group,X,note\r\n"
    + "\"two\r\nlines\",0.000,Ness,Holm,West,1000.000,\r\n\r\n,0,Top,Skerry,East,7000.0,dry"
  expected = """
    Study area: x from 0 to 10000 m, y from 0 to 4000 m, 40.000000 km²
    West: 1 point on 1 islet
    East: 1 point on 1 islet

    Halfway line, with West on the left

    Line 1: from edge to edge, 1 stretch
      (4000, 0)
          between Holm/Ness (West) and Skerry/Top (East)
      (4000, 4000)

    Areas
      West   16.000000 km²   40.00%
      East   24.000000 km²   60.00%
      Total  40.000000 km²  100.00%

    """
  with_tool(() => {
    expect run_command("- --area 0 0 10000 4000", input) == CommandResult { stdout: expected }
  })
}

test "a damaged file gets a report or a refusal" (position: u16, new_byte: u8?) with scenarios {
  var input = copy strait.bytes
  index = Int(position) % input.size
  if new_byte is some(byte) { input[index] = byte } else { input.truncate(index) }
  with_tool(() => {
    scenarios.write_file("damaged.csv", input)
    outcome = run_command("damaged.csv --area 0 0 70000 40000")
    expect outcome.exit_code == if outcome.stdout.contains("Total") { 0 } else { 1 }
  })
}

// Capitals

test "a slip in an islet's capitals is refused, whatever the options" with scenarios {
  input = strait + "Westray,Lone rock,Landing,52040,19010\n"
  options = each("--ignore 'Lone Rock'", "--ignore 'Lone rock'", "--ignore Calf", "--exact", "")
  with_tool(() => {
    expect run_command("- --area 0 0 70000 40000 {options}", input)
      == refused(1, "Lone rock and Lone Rock differ only in capitals, on line 10")
  })
}

test "groups and islets that differ only in capitals are refused once tidied" with scenarios {
  (rows, names, line) = each(
    ("W,Öja,a,0,0\nE,Isle,b,4,0\nW,Holm,c,-3,1\nW,öja,d,0,1\n", "öja and Öja", 5),
    ("W,Holm,a,0,0\nE,Long Isle,b,4,0\nE,LONG  ISLE ,c,4,1\n", "LONG ISLE and Long Isle", 4),
    ("West,Holm,a,0,0\nwest,Isle,b,4,0\n", "west and West", 3),
  )
  with_tool(() => {
    expect run_command("- --area -5 -5 5 5", input: "group,islet,point,x,y\n" + rows)
      == refused(1, "{names} differ only in capitals, on line {line}")
  })
}

test "capitals still tell points apart, and an accent tells islets apart" with scenarios {
  input = "group,islet,point,x,y\nW,Öja,a,0,4\nW,Öja,A,0,-4\nW,Oja,c,-20,0\nE,Isle,b,4,0\n"
  with_tool(() => {
    printed = run_command("- --area -5 -5 5 5", input).stdout
    expect printed.contains("W: 3 points on 2 islets\n")
    expect printed.contains("between Öja/A (W)") and printed.contains("between Öja/a (W)")
  })
}

// Stray quotes

test "ditto marks that would hide Lone Rock are refused, whatever the options" with scenarios {
  input = """
    group,islet,point,x,y,source
    Westray,Holm,South Ness,4000,6000,chart
    Westray,Holm,East Head,9000,21000,chart
    Westray,Calf,Light,5000,35000,"
    Westray,Lone Rock,Summit,52000,19000,"
    Eastmark,Long Isle,Spit,33000,8000,chart
    Eastmark,Long Isle,Cape,36000,31000,chart
    Eastmark,Far Isle,Stack,61000,4000,chart
    Eastmark,Far Isle,Beacon,66000,30000,chart

    """
  options = each("", "--ignore Calf", "--map stretches", "--map waters")
  with_tool(() => {
    expect run_command("- --area 0 0 70000 40000 {options}", input)
      == refused(1, "a quote joins several rows into one, on line 4")
  })
}

test "ditto marks that would give a point the next row's position are refused" with scenarios {
  input = "group,islet,point,source,x,y\r\nWest,Holm,Ness,chart,0,0\r\n"
    + "East,Skerry,Top,\",10000,0\r\nEast,Stack,Top,\",6000,0\r\n"
  with_tool(() => {
    expect run_command("- --area 0 0 10000 4000 --map waters", input)
      == refused(1, "a quote joins several rows into one, on line 3")
  })
}

test "a note of several lines is read until its row has commas enough for two" with scenarios {
  start = "group,islet,point,x,y,note\nWest,Holm,Ness,0,0,"
  nine = "\"Charts 1, 2, 3,\n4, and 5\"\nEast,Skerry,Top,6000,0,\"Charts 1, 2, 3, 4, 5, 6, 7\"\n"
  ten = "\"Charts 1, 2, 3,\n4, 5, and 6\"\nEast,Skerry,Top,6000,0,chart\n"
  with_tool(() => {
    expect run_command("- --area 0 0 10000 4000", input: start + nine)
      == CommandResult { stdout: holm_and_skerry }
    expect run_command("- --area 0 0 10000 4000", input: start + ten)
      == refused(1, "a quote joins several rows into one, on line 2")
  })
}

// Decimals

test "a coordinate that ends in .000 is that whole number" with scenarios {
  input = "group,islet,point,x,y\nWest,Holm,Ness,-1000.000,0.000\nEast,Skerry,Top,7000.000,0.000\n"
  with_tool(() => {
    expect run_command("- --area 0 0 10000 4000", input)
      == CommandResult { stdout: holm_and_skerry }
    expect run_command("- --area 0 0 70000 40000", input: strait.replace(",4000,", ",4000.000,"))
      == run_command("strait.csv --area 0 0 70000 40000")
  })
}

test "the groups can't share a position, however it's written" with scenarios {
  input = "group,islet,point,x,y\nWest,Holm,Ness,4000,0\nEast,Skerry,Top,4000.000,0.000\n"
  with_tool(() => {
    expect run_command("- --area 0 0 10000 4000", input)
      == refused(1, "both groups have a point at (4000, 0), on line 3")
  })
}

test "a coordinate whose point could mark thousands is refused with both meanings" with scenarios {
  (position, message) = each(
    ("400.000,0", "x: 400.000 could mean 400 or 400000"),
    ("7000,-999.000", "y: -999.000 could mean -999 or -999000"),
  )
  input = "group,islet,point,x,y\nWest,Holm,Ness,0,0\nEast,Skerry,Top,{position}\n"
  with_tool(() => {
    expect run_command("- --area 0 0 10000 4000", input) == refused(1, "{message}, on line 3")
  })
}

test "other decimals are refused in the file, and all of them in --area" with scenarios {
  with_tool(() => {
    for x in ["4000.500", "1.000.000"] {
      expect run_command("- --area 0 0 9 9", input: wedge + "W,Holm,d,{x},0\n")
        == refused(1, "x: must be a whole number, on line 5")
    }

    expect run_command("wedge.csv --area 0 0 4000.000 9")
      == refused(2, "--area has to be an integer (see --help)")
  })
}
