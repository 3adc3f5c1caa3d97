// The tables that --map prints.
import server/scenarios { CommandResult, run_command }
import ../main { refused, run_on_chain, wedge, with_tool }

// The table of stretches

test "the table of stretches has both lines" with scenarios {
  expected = """
    shows,line,stretch,left,right,wkt
    all,1,1,Holm/South Ness,Long Isle/Spit,"LINESTRING (18982.759 0.000, 18323.529 9558.824)"
    all,1,2,Holm/East Head,Long Isle/Spit,"LINESTRING (18323.529 9558.824, 24420.474 20814.721)"
    all,1,3,Holm/East Head,Long Isle/Cape,"LINESTRING (24420.474 20814.721, 20346.890 31813.397)"
    all,1,4,Calf/Light,Long Isle/Cape,"LINESTRING (20346.890 31813.397, 21403.226 40000.000)"
    all,2,1,Lone Rock/Summit,Long Isle/Spit,"LINESTRING (39396.040 18861.386, 46968.750 5781.250)"
    all,2,2,Lone Rock/Summit,Far Isle/Stack,"LINESTRING (46968.750 5781.250, 65140.777 16684.466)"
    all,2,3,Lone Rock/Summit,Far Isle/Beacon,"LINESTRING (65140.777 16684.466, 51133.721 34511.628)"
    all,2,4,Lone Rock/Summit,Long Isle/Cape,"LINESTRING (51133.721 34511.628, 39396.040 18861.386)"
    without,1,1,Holm/South Ness,Long Isle/Spit,"LINESTRING (18982.759 0.000, 18323.529 9558.824)"
    without,1,2,Holm/East Head,Long Isle/Spit,"LINESTRING (18323.529 9558.824, 24420.474 20814.721)"
    without,1,3,Holm/East Head,Long Isle/Cape,"LINESTRING (24420.474 20814.721, 20346.890 31813.397)"
    without,1,4,Calf/Light,Long Isle/Cape,"LINESTRING (20346.890 31813.397, 21403.226 40000.000)"

    """
  with_tool(() => {
    expect run_command("strait.csv --area 0 0 70000 40000 --ignore 'Lone Rock' --map stretches")
      == CommandResult { stdout: expected }
  })
}

test "the table of stretches has one line without all the islets" with scenarios {
  expected = """
    shows,line,stretch,left,right,wkt
    all,1,1,Outer/Top,Shore/Cape,"LINESTRING (15000.000 -5000.000, 15000.000 5000.000)"
    without,1,1,Inner/Top,Shore/Cape,"LINESTRING (12000.000 -5000.000, 12000.000 5000.000)"

    """
  with_tool(() => {
    expect run_on_chain("--ignore Outer --map stretches --ignore Middle")
      == CommandResult { stdout: expected }
  })
}

test "a loop that's also listed above has no rows in the table of stretches" with scenarios {
  input = """
    group,islet,point,x,y
    A,RockA,0_0,0,0
    B,RockB,2_0,2,0
    B,b,-2_0,-2,0
    B,b,0_2,0,2
    B,b,0_-2,0,-2
    A,a,4_0,4,0
    A,a,2_2,2,2
    A,a,2_-2,2,-2

    """
  expected = """
    shows,line,stretch,left,right,wkt
    all,1,1,a/2_2,b/0_2,"LINESTRING (1.000 10.000, 1.000 1.000)"
    all,1,2,a/2_2,RockB/2_0,"LINESTRING (1.000 1.000, 3.000 1.000)"
    all,1,3,a/4_0,RockB/2_0,"LINESTRING (3.000 1.000, 3.000 -1.000)"
    all,1,4,a/2_-2,RockB/2_0,"LINESTRING (3.000 -1.000, 1.000 -1.000)"
    all,1,5,a/2_-2,b/0_-2,"LINESTRING (1.000 -1.000, 1.000 -10.000)"
    all,2,1,RockA/0_0,b/0_-2,"LINESTRING (-1.000 -1.000, 1.000 -1.000)"
    all,2,2,RockA/0_0,RockB/2_0,"LINESTRING (1.000 -1.000, 1.000 1.000)"
    all,2,3,RockA/0_0,b/0_2,"LINESTRING (1.000 1.000, -1.000 1.000)"
    all,2,4,RockA/0_0,b/-2_0,"LINESTRING (-1.000 1.000, -1.000 -1.000)"

    """
  with_tool(() => {
    expect run_command("- --area -10 -10 10 10", input).stdout.contains("also listed above")
    expect run_command("- --area -10 -10 10 10 --map stretches", input)
      == CommandResult { stdout: expected }
  })
}

test "with no stretches, their table has only its heading" with scenarios {
  with_tool(() => {
    expect run_command("wedge.csv --area 10 -10 20 0 --ignore Calf --map stretches")
      == CommandResult { stdout: "shows,line,stretch,left,right,wkt\n" }
  })
}

test "a loop that the study area's edges cut has rows for the lines that remain" with scenarios {
  input = """
    group,islet,point,x,y
    West,"Rock, Outer",Top,0,0
    East,=Reef,e,4000,0
    East,=Reef,n,0,4000
    East,=Reef,w,-4000,0
    East,=Reef,s,0,-4000

    """
  expected = """
    shows,line,stretch,left,right,wkt
    all,1,1,"Rock, Outer/Top",=Reef/s,"LINESTRING (-1000.000 -2000.000, 1000.000 -2000.000)"
    all,2,1,"Rock, Outer/Top",=Reef/n,"LINESTRING (1000.000 2000.000, -1000.000 2000.000)"

    """
  with_tool(() => {
    expect run_command("- --area -1000 -9000 1000 9000 --map stretches", input)
      == CommandResult { stdout: expected }
  })
}

test "a table's field is quoted only if it holds a comma or a quote mark" with scenarios {
  (islet, field) = each(
    (`"Holm, Outer"`, `"Holm, Outer/a"`),
    (`"The ""Calf"""`, `"The ""Calf""/a"`),
    (`"#1; Öja's | end"`, "#1; Öja's | end/a"),
    ("=Holm", "=Holm/a"),
  )
  input = "group,islet,point,x,y\nW,{islet},a,0,0\nE,Isle,b,3,0\nE,Spit,c,3,0\n"
  with_tool(() => {
    expect run_command("- --area 0 -1 3 1 --map stretches", input).stdout.lines()[1]
      == "all,1,1,{field},Isle/b = Spit/c,\"LINESTRING (1.500 -1.000, 1.500 1.000)\""
  })
}

// The table of waters

test "the table of waters has both groups, with and without the islet, and what moves"
    with scenarios {
  expected = """
    shows,group,km2,wkt
    all,Westray,1210.311264,"MULTIPOLYGON (((0.000 0.000, 18982.759 0.000, 18323.529 9558.824, 24420.474 20814.721, 20346.890 31813.397, 21403.226 40000.000, 0.000 40000.000, 0.000 0.000)), ((39396.040 18861.386, 46968.750 5781.250, 65140.777 16684.466, 51133.721 34511.628, 39396.040 18861.386)))"
    all,Eastmark,1589.688736,"MULTIPOLYGON (((18323.529 9558.824, 18982.759 0.000, 70000.000 0.000, 70000.000 40000.000, 21403.226 40000.000, 20346.890 31813.397, 24420.474 20814.721, 18323.529 9558.824), (39396.040 18861.386, 51133.721 34511.628, 65140.777 16684.466, 46968.750 5781.250, 39396.040 18861.386)))"
    without,Westray,835.949847,"MULTIPOLYGON (((0.000 0.000, 18982.759 0.000, 18323.529 9558.824, 24420.474 20814.721, 20346.890 31813.397, 21403.226 40000.000, 0.000 40000.000, 0.000 0.000)))"
    without,Eastmark,1964.050153,"MULTIPOLYGON (((18323.529 9558.824, 18982.759 0.000, 70000.000 0.000, 70000.000 40000.000, 21403.226 40000.000, 20346.890 31813.397, 24420.474 20814.721, 18323.529 9558.824)))"
    moved,Westray,374.361417,"MULTIPOLYGON (((39396.040 18861.386, 46968.750 5781.250, 65140.777 16684.466, 51133.721 34511.628, 39396.040 18861.386)))"

    """
  with_tool(() => {
    expect run_command("strait.csv --area 0 0 70000 40000 --ignore 'Lone Rock' --map waters")
      == CommandResult { stdout: expected }
  })
}

test "the table of waters has one row for all that the islets move" with scenarios {
  input = """
    group,islet,point,x,y
    West,Main,North,0,6000
    West,Main,Middle,4000,0
    West,Main,South,0,-6000
    East,Shore,Cape,16000,0
    East,Seal,Top,8000,8000
    East,Tern,Top,8000,-8000

    """
  expected = """
    shows,group,km2,wkt
    all,West,120.892857,"MULTIPOLYGON (((0.000 -10000.000, 3250.000 -10000.000, 4571.429 -4714.286, 10000.000 -2000.000, 10000.000 2000.000, 4571.429 4714.286, 3250.000 10000.000, 0.000 10000.000, 0.000 -10000.000)))"
    all,East,199.107143,"MULTIPOLYGON (((3250.000 -10000.000, 16000.000 -10000.000, 16000.000 10000.000, 3250.000 10000.000, 4571.429 4714.286, 10000.000 2000.000, 10000.000 -2000.000, 4571.429 -4714.286, 3250.000 -10000.000)))"
    without,West,201.041667,"MULTIPOLYGON (((0.000 -10000.000, 10625.000 -10000.000, 10000.000 -8333.333, 10000.000 8333.333, 10625.000 10000.000, 0.000 10000.000, 0.000 -10000.000)))"
    without,East,118.958333,"MULTIPOLYGON (((10000.000 -8333.333, 10625.000 -10000.000, 16000.000 -10000.000, 16000.000 10000.000, 10625.000 10000.000, 10000.000 8333.333, 10000.000 -8333.333)))"
    moved,East,80.148810,"MULTIPOLYGON (((3250.000 -10000.000, 10625.000 -10000.000, 10000.000 -8333.333, 10000.000 -2000.000, 4571.429 -4714.286, 3250.000 -10000.000)), ((3250.000 10000.000, 4571.429 4714.286, 10000.000 2000.000, 10000.000 8333.333, 10625.000 10000.000, 3250.000 10000.000)))"

    """
  with_tool(() => {
    for options in ["--ignore Tern --ignore Seal", "--ignore Seal --ignore Tern"] {
      expect run_command("- --area 0 -10000 16000 10000 {options} --map waters", input)
        == CommandResult { stdout: expected }
    }
  })
}

test "waters that meet at a point are two polygons, and a group's name may need quotes"
    with scenarios {
  input = """
    group,islet,point,x,y
    "West, Outer",Holm,a,1000,1000
    "West, Outer",Calf,b,3000,3000
    "East ""Banks""\",Stack,c,3000,1000
    "East ""Banks""\",Spit,d,1000,3000

    """
  expected = """
    shows,group,km2,wkt
    all,"West, Outer",8.000000,"MULTIPOLYGON (((0.000 0.000, 2000.000 0.000, 2000.000 2000.000, 0.000 2000.000, 0.000 0.000)), ((2000.000 2000.000, 4000.000 2000.000, 4000.000 4000.000, 2000.000 4000.000, 2000.000 2000.000)))"
    all,"East ""Banks""\",8.000000,"MULTIPOLYGON (((0.000 2000.000, 2000.000 2000.000, 2000.000 4000.000, 0.000 4000.000, 0.000 2000.000)), ((2000.000 0.000, 4000.000 0.000, 4000.000 2000.000, 2000.000 2000.000, 2000.000 0.000)))"

    """
  with_tool(() => {
    expect run_command("- --area 0 0 4000 4000 --map waters", input)
      == CommandResult { stdout: expected }
  })
}

test "a hole may touch the outer ring, and a group may be left with no waters" with scenarios {
  input = """
    group,islet,point,x,y
    West,Rock,top,0,0
    East,Reef,a,2000,2000
    East,Reef,b,-2000,2000
    East,Reef,c,-2000,-2000
    East,Reef,d,2000,-2000

    """
  expected = """
    shows,group,km2,wkt
    all,West,8.000000,"MULTIPOLYGON (((-2000.000 0.000, 0.000 -2000.000, 2000.000 0.000, 0.000 2000.000, -2000.000 0.000)))"
    all,East,22.000000,"MULTIPOLYGON (((-2000.000 -3000.000, 3000.000 -3000.000, 3000.000 3000.000, -2000.000 3000.000, -2000.000 0.000, -2000.000 -3000.000), (-2000.000 0.000, 0.000 2000.000, 2000.000 0.000, 0.000 -2000.000, -2000.000 0.000)))"
    without,West,0.000000,MULTIPOLYGON EMPTY
    without,East,30.000000,"MULTIPOLYGON (((-2000.000 -3000.000, 3000.000 -3000.000, 3000.000 3000.000, -2000.000 3000.000, -2000.000 -3000.000)))"
    moved,West,8.000000,"MULTIPOLYGON (((-2000.000 0.000, 0.000 -2000.000, 2000.000 0.000, 0.000 2000.000, -2000.000 0.000)))"

    """
  with_tool(() => {
    expect run_command("- --area -2000 -3000 3000 3000 --ignore Rock --map waters", input)
      == CommandResult { stdout: expected }
  })
}

test "waters inside a hole are a polygon of their own" with scenarios {
  input = """
    group,islet,point,x,y
    West,Atoll,e,2000,0
    West,Atoll,n,0,2000
    West,Atoll,w,-2000,0
    West,Atoll,s,0,-2000
    West,Holm,head,-20000,0
    East,Core,top,0,0
    East,Reef,e,6000,0
    East,Reef,n,0,6000
    East,Reef,w,-6000,0
    East,Reef,s,0,-6000

    """
  expected = """
    shows,group,km2,wkt
    all,West,80.000000,"MULTIPOLYGON (((-15000.000 -5000.000, -13000.000 -5000.000, -13000.000 5000.000, -15000.000 5000.000, -15000.000 -5000.000)), ((-4000.000 -4000.000, 4000.000 -4000.000, 4000.000 4000.000, -4000.000 4000.000, -4000.000 -4000.000), (-1000.000 -1000.000, -1000.000 1000.000, 1000.000 1000.000, 1000.000 -1000.000, -1000.000 -1000.000)))"
    all,East,120.000000,"MULTIPOLYGON (((-13000.000 -5000.000, 5000.000 -5000.000, 5000.000 5000.000, -13000.000 5000.000, -13000.000 -5000.000), (-4000.000 -4000.000, -4000.000 4000.000, 4000.000 4000.000, 4000.000 -4000.000, -4000.000 -4000.000)), ((-1000.000 -1000.000, 1000.000 -1000.000, 1000.000 1000.000, -1000.000 1000.000, -1000.000 -1000.000)))"
    without,West,20.000000,"MULTIPOLYGON (((-15000.000 -5000.000, -13000.000 -5000.000, -13000.000 5000.000, -15000.000 5000.000, -15000.000 -5000.000)))"
    without,East,180.000000,"MULTIPOLYGON (((-13000.000 -5000.000, 5000.000 -5000.000, 5000.000 5000.000, -13000.000 5000.000, -13000.000 -5000.000)))"
    moved,West,60.000000,"MULTIPOLYGON (((-4000.000 -4000.000, 4000.000 -4000.000, 4000.000 4000.000, -4000.000 4000.000, -4000.000 -4000.000), (-1000.000 -1000.000, -1000.000 1000.000, 1000.000 1000.000, 1000.000 -1000.000, -1000.000 -1000.000)))"

    """
  with_tool(() => {
    expect run_command("- --area -15000 -5000 5000 5000 --ignore Atoll --map waters", input)
      == CommandResult { stdout: expected }
  })
}

test "a line along the edge adds no spike, and nothing moves where the lines are the same"
    with scenarios {
  input = """
    group,islet,point,x,y
    West,Holm,head,0,0
    West,Calf,light,-5000,0
    East,Spit,tip,2000,0

    """
  expected = """
    shows,group,km2,wkt
    all,West,0.000000,MULTIPOLYGON EMPTY
    all,East,4.000000,"MULTIPOLYGON (((1000.000 -1000.000, 3000.000 -1000.000, 3000.000 1000.000, 1000.000 1000.000, 1000.000 -1000.000)))"
    without,West,0.000000,MULTIPOLYGON EMPTY
    without,East,4.000000,"MULTIPOLYGON (((1000.000 -1000.000, 3000.000 -1000.000, 3000.000 1000.000, 1000.000 1000.000, 1000.000 -1000.000)))"
    moved,West,0.000000,MULTIPOLYGON EMPTY

    """
  with_tool(() => {
    expect run_command("- --area 1000 -1000 3000 1000 --ignore Calf --map waters", input)
      == CommandResult { stdout: expected }
  })
}

test "rounding drops no point of a shape, though it may flatten it" with scenarios {
  // W has a triangle that's 0.1875 mm wide.
  input = "group,islet,point,x,y\nW,A,a,-4000,0\nE,B,b,4000,1\n"
  with_tool(() => {
    expect run_command("- --area 0 -1 9 9 --map waters", input).stdout.lines()[1]
      == `all,W,0.000000,"MULTIPOLYGON (((0.000 -1.000, 0.000 -1.000, 0.000 0.500, 0.000 -1.000)))"`
  })
}

// Both tables

test "a table is refused for the same reasons as the report" with scenarios {
  command = "- --area 0 0 9 9 --map {each("stretches", "waters")}"
  with_tool(() => {
    expect run_command("{command} --ignore Cow", input: wedge)
      == refused(1, "no islet is named Cow")
    expect run_command(command, input: wedge + "E,Isle,d,0,0\n")
      == refused(1, "both groups have a point at (0, 0), on line 5")
  })
}
