# halfway

Traces the line that's equally far from two island groups on a flat map. It gives the turning points as exact fractions, names the coastal points that control each stretch, and measures each group's area and the area that changes sides if one islet is ignored.

## Running it

    stet build
    tmp/main examples/strait.csv --area 0 0 70000 40000 --ignore "Lone Rock"

The points are a UTF-8 CSV file, or `-` for standard input, with exactly two groups. The group in the first row is on the left of every line. x is east and y is north, in whole meters. The columns may be in any order, and others are ignored.

    group,islet,point,x,y
    Westray,Holm,South Ness,4000,6000
    Eastmark,Long Isle,Spit,33000,8000

| Option | Meaning |
|-|-|
| `--area WEST SOUTH EAST NORTH` | The study area's edges. This is required. |
| `--ignore ISLET` | Adds the line without that islet, and the area that changes sides. If both groups have an islet of that name, write `GROUP/ISLET`. |
| `--exact` | Also gives each area as a fraction, which may be thousands of digits long. |

The report for the command above includes:

    Line 2: closed loop with Westray inside, 4 stretches
      (3979000/101, 1905000/101), about (39396.040, 18861.386)
          between Lone Rock/Summit (Westray) and Long Isle/Spit (Eastmark)
      (187875/4, 23125/4), about (46968.750, 5781.250)
    …
    Area that changes sides if Lone Rock is ignored
      374.361417 km², from Westray to Eastmark

It exits with 1 if the points or the islet are refused, with 2 for a wrong option or a file that can't be read, and with 3 if the report couldn't be written.

A million points along ordinary coasts take about 4 seconds. Very long lines and masses of near ties are slower: a line of 90,000 stretches took 30 seconds, and 50,000 points in one straight row took 17.

## What's proved

For any points and any study area, whenever the computation finishes:

- Every turning point, and every place on a stretch, is in the study area and exactly as far from one group as from the other.
- A stretch's two controlling points are the nearest ones all along it.
- No part of the line that has any length is missing, so every stretch of a loop around an islet is there.
- The groups' areas add up to the study area, both exactly and when rounded. The second is worked out as the rest, so this doesn't show that the split is right.
- Ignoring an islet removes its points and no others.

The main claims are on `divide` in src/analysis.stet, in the terms of src/halfway.stet and src/meaning.stet.

**Checked on every run:** each stretch starts where the one before it ends, neither area is negative, and no arithmetic overflows.

**Only tested:** the size of each area and of the area that changes sides, against a slow model that builds every point's polygon; that no stretch is listed twice, and that each line closes or runs from edge to edge; reading the file; and printing the report, including the points' names.
