# halfway

Fisheries analysts sometimes need a provisional boundary between two neighboring island groups. This command takes points on the two groups' coasts, and traces the line that's equally far from each group's nearest point. Its report gives the line's turning points as exact fractions, names the coastal points that control each straight stretch, and measures each group's waters. It can also measure how much area changes sides if some islets are ignored, and print the line and the waters for a mapping program.

## A first run

The file examples/strait.csv lists eight coastal points, in meters on a flat map:

    group,islet,point,x,y
    Westray,Holm,South Ness,4000,6000
    Westray,Holm,East Head,9000,21000
    Westray,Calf,Light,5000,35000
    Westray,Lone Rock,Summit,52000,19000
    Eastmark,Long Isle,Spit,33000,8000
    Eastmark,Long Isle,Cape,36000,31000
    Eastmark,Far Isle,Stack,61000,4000
    Eastmark,Far Isle,Beacon,66000,30000

From the project's folder, build the program and give it that file and a rectangular study area. The area's four numbers are its west, south, east and north edges.

    stet build
    tmp/main examples/strait.csv --area 0 0 70000 40000

It prints this report:

    Study area: x from 0 to 70000 m, y from 0 to 40000 m, 2,800.000000 km²
    Westray: 4 points on 3 islets
    Eastmark: 4 points on 2 islets

    Halfway line, with Westray on the left

    Line 1: from edge to edge, 4 stretches
      (550500/29, 0), about (18982.759, 0.000)
          between Holm/South Ness (Westray) and Long Isle/Spit (Eastmark)
      (311500/17, 162500/17), about (18323.529, 9558.824)
          between Holm/East Head (Westray) and Long Isle/Spit (Eastmark)
      (14432500/591, 4100500/197), about (24420.474, 20814.721)
          between Holm/East Head (Westray) and Long Isle/Cape (Eastmark)
      (4252500/209, 6649000/209), about (20346.890, 31813.397)
          between Calf/Light (Westray) and Long Isle/Cape (Eastmark)
      (663500/31, 40000), about (21403.226, 40000.000)

    Line 2: closed loop with Westray inside, 4 stretches
      (3979000/101, 1905000/101), about (39396.040, 18861.386)
          between Lone Rock/Summit (Westray) and Long Isle/Spit (Eastmark)
      (187875/4, 23125/4), about (46968.750, 5781.250)
          between Lone Rock/Summit (Westray) and Far Isle/Stack (Eastmark)
      (6709500/103, 1718500/103), about (65140.777, 16684.466)
          between Lone Rock/Summit (Westray) and Far Isle/Beacon (Eastmark)
      (2198750/43, 1484000/43), about (51133.721, 34511.628)
          between Lone Rock/Summit (Westray) and Long Isle/Cape (Eastmark)
      (3979000/101, 1905000/101), about (39396.040, 18861.386)

    Areas
      Westray   1,210.311264 km²   43.23%
      Eastmark  1,589.688736 km²   56.77%
      Total     2,800.000000 km²  100.00%

Line 1 runs up the strait, and line 2 is a loop around Lone Rock, which Eastmark's islands surround. Each row in parentheses is a turning point. The row between two of them names the point of each group that's nearest along that stretch.

To see how much Lone Rock matters, ignore it:

    tmp/main examples/strait.csv --area 0 0 70000 40000 --ignore "Lone Rock"

The report then goes on with the line and the areas without that islet, and ends like this:

    Area that changes sides if Lone Rock is ignored
      374.361417 km², from Westray to Eastmark

## The file of points

The points are a UTF-8 CSV file, or `-` for standard input. It needs the columns `group`, `islet`, `point`, `x` and `y`. They may be in any order, and other columns are ignored.

There have to be exactly two groups, and the one in the first row is on the left of every line. x grows to the east and y to the north, in whole meters. A coordinate may have decimals if they're all zeros, as in `4000.0`, `4000.000` and `0.000`.

Before you rely on an answer for your own points, read [Limits and warnings](#limits-and-warnings).

## Options

| Option | Meaning |
|-|-|
| `--area WEST SOUTH EAST NORTH` | This gives the study area's edges, and is required. |
| `--ignore ISLET` | This adds the line without that islet, and the area that changes sides. Repeat it to leave out several islets of one group together. |
| `--exact` | This also gives each area as a fraction, which may be thousands of digits long. |
| `--map stretches`, `--map waters` | This prints a table for a mapping program in place of the report. It can't be used with `--exact`. |

If both groups have an islet of the same name, write `--ignore GROUP/ISLET`. A name is read in that way first, and as an islet's own name only if that doesn't fit exactly one islet. So if West has an islet `East/Rock` and East has `Rock`, then `East/Rock` means East's, and the other is `West/East/Rock`. An islet that's named twice, in either form, counts once.

The program exits with 1 if the points or the islets are refused, with 2 for a wrong option or a file that can't be read, and with 3 if the report or table couldn't be written.

## Putting it on a map

Both tables are CSV, with shapes in the well-known text format (WKT). Their coordinates are the file's meters, with three decimals.

`--map stretches` has a row for each stretch, in the report's order and direction. `line` is the report's number, and `left` and `right` are the first and second group's controlling points. `shows` is `all`, or `without` for the line without the ignored islets. The strait's table begins like this:

    tmp/main examples/strait.csv --area 0 0 70000 40000 --map stretches

    shows,line,stretch,left,right,wkt
    all,1,1,Holm/South Ness,Long Isle/Spit,"LINESTRING (18982.759 0.000, 18323.529 9558.824)"

`--map waters` has an `all` row for each group. With `--ignore`, two `without` rows follow, and then a `moved` row. That has the waters that change sides, under the group that loses them. `km2` is the report's figure, and not the area of the rounded shape. These are the heading and the last row for Lone Rock:

    tmp/main examples/strait.csv --area 0 0 70000 40000 --ignore "Lone Rock" --map waters

    shows,group,km2,wkt
    moved,Westray,374.361417,"MULTIPOLYGON (((39396.040 18861.386, 46968.750 5781.250, 65140.777 16684.466, 51133.721 34511.628, 39396.040 18861.386)))"

Each connected body of water is one polygon, and a shape has just one form, so runs can be compared as text. NOTES.md gives that form.

## Limits and warnings

### What can mislead you

- **The coast between two points isn't filled in.** Only the listed points count, so they must be close together wherever the other group is near. Add the row `Westray,Skerry,Top,30000,20000` to examples/strait.csv, and Westray's waters run across Long Isle, between its Spit and its Cape.
- **A file that's cut short inside its last number is still read,** since the last row needs no line ending. If the strait's last `30000` is cut to `3000`, Westray gets 1,505 km² in place of 1,210, with no warning.
- **Two rocks of one group that have the same name are ignored together,** however far apart they are, since they count as one islet. Give each a name of its own.
- **A misspelled name makes an islet of its own,** which `--ignore` then leaves in. The way to notice it is the count of islets at the top of the report.
- **Rocks in a cluster hide each other's influence,** so ignore them together. Add the row `Westray,Little Rock,Top,52300,19400` to examples/strait.csv, and ignoring one of the two rocks moves only 7 or 8 km². But `--ignore "Lone Rock" --ignore "Little Rock"` moves 382 km².
- **A spreadsheet may run a table's name that starts with `=` as a formula.** Names go into the tables unaltered, so take care if the points came from someone else.
- **A table doesn't say which projection its meters are in,** so you pick the map's projection when you load it.
- **A part of a shape that's narrower than a few millimeters may flatten or cross itself.** Its form is decided on exact values, and rounding comes last and drops no point.

### What's refused

- **A coordinate has to be a whole number from -1,000,000,000 to 1,000,000,000.** So `4000.500` and `1.000.000` are refused, and `--area` takes no decimals at all. `1.000` to `999.000` are refused too, with or without a sign, since the point could mark thousands:

      halfway: x: 400.000 could mean 400 or 400000, on line 2

- **Two groups, or two islets of one group, can't have names that differ only in capitals.** No other slip in spelling is guessed at.

      halfway: Lone rock and Lone Rock differ only in capitals, on line 10

- **A row of several lines can't have commas enough for two rows,** counting those inside its cells. With six columns, that's ten or more. A quoted cell may run over several lines, but so does all that's between two stray quotes, such as ditto marks. The heading counts as a row, and the message gives the line where the row starts:

      halfway: a quote joins several rows into one, on line 4

  If it really is one long note, put it on one line or take out some commas. A row on one line may hold any number. The columns are counted from the heading, so one kind of file gets past and loses rows: stray quotes join its heading to the next row in a way that adds columns, and join all the other rows to that same width.

- **Islets of both groups can't be ignored in one run,** since waters could then change sides both ways.

### How long it takes

A million points along ordinary coasts take about 4 seconds, and about 2 more if their coordinates end in `.000`. Ignoring thousands of islets takes about as long as ignoring one.

Very long lines and masses of near ties are slower. Lines with 90,000 stretches in all took 30 seconds, and with 220,000 took 90. The time for 50,000 points in one straight row depends on the study area: it was 2 seconds with the edges at ±370,000, and 100 with them at ±1,000,000,000.

The table of stretches takes as long as the report. The table of waters adds about 2 seconds for every 100,000 stretches: a million points with 5,000 loops took about 4 seconds either way, and a small grid with 5,500 loops took 0.9 in place of 0.5.

## What's proved

The proofs start from the list of named points, and stop before the report or table is put into words. They hold for any study area whenever the computation finishes.

- **Points.** The groups share no position. Where several points of one group share one, it counts once and keeps all of their names.
- **Names.** Neither the two groups nor any two islets of one group have names that differ only in capitals.
- **The line.** Every turning point, and every place on a stretch, is in the study area and exactly as far from one group as from the other. A stretch's two controlling points are the nearest ones all along it. No part of the line that has any length is missing. No stretch is listed twice, except in a loop that's marked "also listed above".
- **Loops.** No loop's stretches are dropped, since no part of the line is. A line is left open only between two loose ends, where the numbers of stretches that arrive and leave differ.
- **Areas.** The first group's area is exactly what the standard formula (Green's theorem) gives for the line and the study area's edge. The second group gets the rest, so the two add up.
- **Rounding.** Each group's area and percentage is within half a unit of the exact value, in its last digit, and the rounded values still add up.
- **Naming islets.** If the names in `--ignore` are accepted, each picks an islet of that name or `GROUP/ISLET`, and no other islet is ignored. Their order doesn't change which points are left.
- **Ignoring islets** removes all of their points and no others. The second line and its areas are those of the points that remain. No place goes over to the islets' group, and none leaves the other. The area that changes sides is exactly what the one group loses and what the other gains.
- **The table of stretches** has a row for each stretch, just once, under its line's number and its own.
- **The shapes' rings** pass through no point twice before rounding, and list only turning points and the study area's corners.

The rules on loops and rings take two points to be the same if their fractions are written alike, and so rely on the fractions being in lowest terms.

## What's checked on every run

If one of these fails, the program has a bug. It prints no report or table, and exits with 101.

- Each stretch starts where the one before it ends, and each line closes or runs from edge to edge.
- The formula for an area is applied to each group separately, and the two results add up to exactly the study area.
- Neither group's area is negative, and nor is the area that changes sides.
- For `--map waters`, each shape's boundary closes up into rings, and each part of it has the shape's waters on just one side.
- No arithmetic overflows.

## What's only tested

These are compared with a slow model that builds every point's polygon, on generated maps that are full of ties and loops:

- The formula gives the true size of each group's waters, and of the area that changes sides.
- Each isolated islet gets a loop of its own, even where that touches another line, and the right group is said to be inside.
- Every row of the printed report is right, without one islet or several. That covers the headings, the lines' order, the turning points and their decimals, the controlling points' names, and the rounded areas.
- Before rounding, each shape covers exactly the waters that its row names, has exactly the report's area, and is in its one form. So the groups' shapes fill the study area and don't overlap.
- Every row of the two printed tables is right, and in its place.

These have tests of their own:

- Every row of the file becomes a point, in the right group and on the right islet. Generated files test that no row is lost to a stray quote, and that a coordinate has the value that was written.
- Names are tidied, the right letters count as the same apart from capitals, and no other file is refused for its capitals.
- The right names in `--ignore` are refused, and a name that fits several islets picks the right one.
- The options are read as described, and each refusal has its message and exit code.
- Fractions are in lowest terms.

## Working on the code

`stet prove` proves the claims, and `stet test --scripts` runs the tests. NOTES.md has the rules that a change has to keep.

| Job | Where it is in src/ |
|-|-|
| Reading the options, the file and the names | main.stet, reading.stet, names.stet, survey.stet and lookup.stet |
| Finding the line and the areas | analysis.stet, which calls stretch_search.stet, lines.stet and areas.stet |
| Outlining the waters | shapes.stet, which calls borders.stet and bodies.stet |
| Printing the answer | report.stet and tables.stet, which both call figures.stet |
| Testing the whole command | end_to_end/, with a file for each subject |
| Checking it against the slow model | model.tests, mosaic.tests and audit.tests, on the maps in samples.tests |

The main claims are in survey.stet, lookup.stet and analysis.stet, in the terms of names.stet, meaning.stet, stretch_search.stet, lines.stet and area_formula.stet. Those on the map's tables are in tables.stet and shapes.stet. The scripts in test/ run the built program, on up to a million points.
