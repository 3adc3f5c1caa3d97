# Notes

## Open questions
None.

## Rules that must always hold
1. Every turning point is exactly as far from one group as from the other.
2. The points named for a stretch are the nearest ones all along it.
3. No part of the line inside the study area is left out, or listed twice without the report saying so, and `--map stretches` has every stretch exactly once. Each line closes or runs from edge to edge, and a closed loop around an isolated islet is never dropped.
4. The groups' areas add up to the whole study area, both exactly and as printed.
5. Before rounding, each shape in `--map waters` covers exactly the waters that its row names, and has exactly the report's area. So the two groups' shapes fill the study area and don't overlap.
6. The line and the areas without the ignored islets are those of a map that has none of their points, and all the others. So the order of the `--ignore` options changes no figure and no shape, the islets' own group never gains any area, and what it loses the other gains.
7. The groups share no position. A file in which both list the same one is refused.
8. No report is printed for a file in which two groups, or two islets of one group, have names that differ only in capitals, whatever the order of its rows. Their tidied names are compared letter for letter, in any alphabet. `Öja` clashes with `öja`, but not with `Oja`, and `Straße` doesn't clash with `STRASSE`. Greek σ and ς are one letter. Turkish capitals count beside the usual ones, so `I` clashes with both `i` and `ı`, and `İ` with `i`, but `Kır` and `Kir` are two names.
9. If each line of a file was typed as a whole row, then every row counts or the file is refused. README.md gives the rule on commas that sees to this, and the one kind of file that it can't tell from a valid one. For that rule, the columns are the heading's cells, however many lines those take. A line ends in LF or CR LF, so a lone CR inside a cell doesn't start another.
10. A coordinate that's read has the value of the whole number that was written. Leading zeros don't change what it means, so `0400.000` is refused as `400.000` is. `.0` and `.000` are zero.

## Other rules

### Points and names
- Names are tidied, in the file and in `--ignore`, and then matched exactly, including their capitals. So `Rock` in one group and `rock` in the other are two islets, and points named `a` and `A` are two points. Tidying removes any kind of space around a name, leaves one plain space between words, drops soft hyphens and zero-width spaces, and joins each accent to its letter. Names can't be blank or hold control characters.
- Points of one group may share a position, and are then named together, as in `Calf/b = Holm/d`. An exactly repeated row counts once. One name for two positions on an islet is refused.

### The line and the areas
- Points outside the study area still control the line inside it.
- The study area includes its edges, so a line along an edge is reported. One that only touches the area at a single place isn't.
- A loop that the study area's edge cuts is reported as the open lines that remain.
- A new stretch begins wherever a controlling point changes, even if the line goes straight on.
- Open lines are listed before loops, each kind from west to east by where it starts. A loop starts at its westernmost turning point, or the southern one of two.
- Lines can cross where four or more points are equally near. They're then joined so as to close loops. If loops around both groups share a stretch, the first group's loop gets it, and the other loop's stretches go to the lines around it. That loop then comes again in one piece after all the other lines, with its stretches marked as "also listed above".
- Areas are printed to the nearest square meter, and the second group gets the rest. The area that changes sides is rounded from its exact value, and so may differ by a square meter from the difference between the two tables.

### The options
- Repeating `--area` or `--map` is a wrong option. A second `--exact` changes nothing.
- An island that both groups have points on is one islet of each, and naming one of the two never ignores the other.
- Ignoring all of a group's islets moves all of that group's area, and the report has no second line.
- The headings list the ignored islets in the order that they were first named, without their group, as in `Outer, Inner and Middle`.
- The first name in `--ignore` that's unknown or ambiguous is the one refused. Only if there's none are islets of both groups refused, even where no area would change sides. That message names the first islet given of each group.

### The tables
- A field is quoted only if it holds a comma or a quote mark. Coordinates are rounded as in the report.
- `--map stretches` counts each line's stretches from 1. Loops marked "also listed above" have no rows, and with no stretches there's only the heading.
- `--map waters` has the first group's row before the second's, and has the `moved` row even if that's empty.
- A shape is a MULTIPOLYGON, or `MULTIPOLYGON EMPTY`, in this one form:
  - A polygon is a body of water's outer ring, anticlockwise, and then its holes, clockwise. A body inside a hole is a polygon of its own, and so is each of two bodies that meet only at points.
  - No ring passes through a point twice, so a hole that touches another ring at a point is a ring of its own.
  - Nothing without width is drawn, such as a line along the study area's edge or, in `moved`, a part that the two lines share.
  - A ring lists every turning point and every corner of the study area that lies on it, even where it goes straight on, and no other points. A line's ends count as turning points, also where it runs along the edge. For `moved`, those of both lines count.
  - A ring starts at its westernmost point, or the southernmost of those, and ends by repeating it. Polygons are sorted by their outer rings, and a polygon's holes among themselves. Rings are compared point by point, by x and then y.
