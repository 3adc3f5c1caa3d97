# halfway

Traces the line that's equally far from two island groups on a flat map. It gives the turning points as exact fractions, names the coastal points that control each stretch, and measures each group's area and the area that changes sides if one islet is ignored, or several. It can also give the line and the waters as tables for a mapping program.

## Running it

    stet build
    tmp/main examples/strait.csv --area 0 0 70000 40000 --ignore "Lone Rock"

The points are a UTF-8 CSV file, or `-` for standard input, with exactly two groups. The group in the first row is on the left of every line. x is east and y is north, in whole meters. The columns may be in any order, and others are ignored.

    group,islet,point,x,y
    Westray,Holm,South Ness,4000,6000
    Eastmark,Long Isle,Spit,33000,8000

The coast between two points isn't filled in, so points must be close together wherever the other group is near. Add the row `Westray,Skerry,Top,30000,20000` to examples/strait.csv, and Westray's waters run across Long Isle, between its Spit and its Cape.

A coordinate may be from -1,000,000,000 to 1,000,000,000, and may have decimals if they're all zeros, as in `4000.0`, `4000.000` and `0.000`. But `1.000` to `999.000` are refused, with or without a sign, since the point could mark thousands:

    halfway: x: 400.000 could mean 400 or 400000, on line 2

`4000.500` and `1.000.000` are refused too, and `--area` takes no decimals.

A quoted cell may run over several lines, but so does all that's between two stray quotes, such as ditto marks. So a row of several lines is refused if it has commas enough for two rows, counting those inside its cells. With six columns, that's ten or more. The heading counts as a row, and the message gives the line where the row starts:

    halfway: a quote joins several rows into one, on line 4

If it really is one long note, put it on one line or take out some commas. A row on one line may hold any number. The columns are counted from the heading, so one kind of file gets past: stray quotes join its heading to the next row in a way that adds columns, and join all the other rows to that same width.

A file is refused if two groups, or two islets of one group, have names that differ only in capitals:

    halfway: Lone rock and Lone Rock differ only in capitals, on line 10

No other slip in spelling is guessed at. A misspelled name makes an islet of its own, which `--ignore` then leaves in. The way to notice it is the count of islets at the top of the report.

| Option | Meaning |
|-|-|
| `--area WEST SOUTH EAST NORTH` | The study area's edges. This is required. |
| `--ignore ISLET` | Adds the line without that islet, and the area that changes sides. If both groups have an islet of that name, write `GROUP/ISLET`. This can be repeated, to leave out several islets of one group together. |
| `--exact` | Also gives each area as a fraction, which may be thousands of digits long. |
| `--map stretches`, `--map waters` | Prints a table for a mapping program in place of the report. This can't be used with `--exact`. |

The report for the command above includes:

    Line 2: closed loop with Westray inside, 4 stretches
      (3979000/101, 1905000/101), about (39396.040, 18861.386)
          between Lone Rock/Summit (Westray) and Long Isle/Spit (Eastmark)
      (187875/4, 23125/4), about (46968.750, 5781.250)
    …
    Area that changes sides if Lone Rock is ignored
      374.361417 km², from Westray to Eastmark

Rocks in a cluster hide each other's influence, so ignore them together. Add the row `Westray,Little Rock,Top,52300,19400` to examples/strait.csv, and ignoring one of the two rocks moves only 7 or 8 km². But `--ignore "Lone Rock" --ignore "Little Rock"` gives:

    Area that changes sides if Lone Rock and Little Rock are ignored
      382.427791 km², from Westray to Eastmark

A name in `--ignore` is read as `GROUP/ISLET` first. If West has an islet `East/Rock` and East has `Rock`, then `East/Rock` means East's. The other is `West/East/Rock`.

An islet that's named twice counts once, and the order changes only the headings. Islets of both groups are refused in one run, since waters could then change sides both ways.

It exits with 1 if the points or the islets are refused, with 2 for a wrong option or a file that can't be read, and with 3 if the report or table couldn't be written.

A million points along ordinary coasts take about 4 seconds, and ignoring thousands of islets takes about as long as ignoring one. Very long lines and masses of near ties are slower: lines with 90,000 stretches in all took 30 seconds, and with 220,000 took 90. The time for 50,000 points in one straight row depends on the study area: it was 2 seconds with the edges at ±370,000, and 100 with them at ±1,000,000,000. Coordinates that end in `.000` add about 2 seconds for a million points.

## Putting it on a map

Both tables are CSV, with shapes in WKT. Their coordinates are the file's meters, with three decimals. A table doesn't say which projection those are in, so you pick the map's projection when you load it.

`--map stretches` has a row for each stretch, in the report's order and direction. `line` is the report's number, and `left` and `right` are the first and second group's controlling points. `shows` is `all`, or `without` for the line without the ignored islets.

    shows,line,stretch,left,right,wkt
    all,1,1,Holm/South Ness,Long Isle/Spit,"LINESTRING (18982.759 0.000, 18323.529 9558.824)"

`--map waters` has an `all` row for each group. With `--ignore`, two `without` rows follow, and then a `moved` row: the waters that change sides, under the group that loses them. `km2` is the report's figure.

    shows,group,km2,wkt
    all,West,8.000000,"MULTIPOLYGON (((-2000.000 0.000, 0.000 -2000.000, 2000.000 0.000, 0.000 2000.000, -2000.000 0.000)))"

Each connected body of water is one polygon, and a shape has just one form, so runs can be compared as text. NOTES.md has the rules. The form is decided on exact values. Rounding comes last and drops no point, so a part that's narrower than a few millimeters may flatten or cross itself.

The stretches take as long as the report. The waters add about 2 seconds for every 100,000 stretches: a million points with 5,000 loops took about 4 seconds either way, and a small grid with 5,500 loops took 0.9 in place of 0.5.

## What's proved

The proofs start from the list of named points, and hold for any study area whenever the computation finishes. They stop before the report or table is put into words. So reading the file and the options, tidying the names and printing the answer are only tested. That includes that every row becomes a point, in the right group and on the right islet.

- **Points.** The groups share no position. Where several points of one group share one, it counts once and keeps all of their names.
- **Names.** Neither the two groups nor any two islets of one group have names that differ only in capitals. Which letters count as the same is only tested, and so is that no other file is refused for this.
- **The line.** Every turning point, and every place on a stretch, is in the study area and exactly as far from one group as from the other. A stretch's two controlling points are the nearest ones all along it. No part of the line that has any length is missing. No stretch is listed twice, except in a loop that's marked "also listed above".
- **Loops.** No loop's stretches are dropped, since no part of the line is. A line is left open only between two loose ends, where the numbers of stretches that arrive and leave differ. That open lines end only on the study area's edge is checked on every run. That a loop which touches another line is still listed as a loop of its own is only tested.
- **Areas.** The first group's area is worked out exactly from the line and the study area's edge, by the standard formula (Green's theorem). The second group gets the rest, so the two add up. That the formula gives the second group the same figure is checked on every run. That it gives the true size of a group's waters is only tested.
- **Rounding.** Each group's area and percentage is within half a unit of the exact value, in its last digit, and the rounded values still add up.
- **Naming islets.** If the names in `--ignore` are accepted, each picks an islet of that name or `GROUP/ISLET`, and no other islet is ignored. Their order doesn't change which points are left. Which names are refused, and which islet is meant if a name fits several, are only tested.
- **Ignoring islets** removes all of their points and no others. The second line and its areas are those of the points that remain. No place goes over to the islets' group, and none leaves the other. The area that changes sides is exactly what the one group loses and what the other gains.
- **The table of stretches** has a row for each stretch, just once, under its line's number and its own. The rows' order is only tested.
- **The shapes' rings** pass through no point twice before rounding, and list only turning points and the study area's corners. That they outline the right waters is only tested.

The rules on loops and rings take two points to be the same if their fractions are written alike. That needs the fractions to be in lowest terms, which is only tested.

The main claims are in src/survey.stet, src/lookup.stet and src/analysis.stet, in the terms of src/names.stet, src/meaning.stet, src/stretch_search.stet, src/lines.stet and src/area_formula.stet. Those on the map's tables are in src/tables.stet and src/shapes.stet.

## What's checked on every run

If one of these fails, the tool has a bug. It prints no report or table, and exits with 101.

- Each stretch starts where the one before it ends, and each line closes or runs from edge to edge.
- The formula for an area is applied to each group separately, and the two results add up to exactly the study area.
- Neither group's area is negative, and nor is the area that changes sides.
- For `--map waters`, each shape's boundary closes up into rings, and each part of it has the shape's waters on just one side.
- No arithmetic overflows.

## What's only tested

These are compared with a slow model that builds every point's polygon, on generated maps that are full of ties and loops:

- The size of each area, and of the area that changes sides.
- That each isolated islet gets a loop of its own, even where lines cross, and which group is said to be inside.
- Every row of the printed report, without one islet or several: the headings, the lines' order, the turning points and their decimals, the controlling points' names, and the rounded areas.
- That before rounding each shape covers exactly the waters that its row names, has exactly the report's area, and is in its one form. So that the groups' shapes fill the study area and don't overlap is tested, and not proved.
- Every row of the two printed tables.

Reading the file and the command line, the refusals, and that fractions are in lowest terms have tests of their own. That no row is lost to a stray quote, and that a coordinate has the value that was written, are tested on generated files.
