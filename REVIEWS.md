# Reviews

## 2027-01-08, at 62997a3

No bug was found.

### What was tried
- **13,306 generated maps,** against an exact model that was written for this review. They had grids, checkerboards, points on one circle, lines along the edge and coordinates of ±1,000,000,000, with one islet ignored, several, or all of a group's. Every stretch, its controlling points and every exact area agreed, and each isolated body of water had its loop. The tables had the right number of stretches and of each group's polygons, and the shapes held the right sample points.
- **20 large maps:** rough coasts, atolls, straight rows, a narrow channel, 2,000 islets and two groups mixed at random, some in the largest study area. A million points took 3 to 6 seconds. The slowest took 18, for 108,000 stretches with `--exact`.
- **About 70 odd files and command lines:** byte-order marks, line endings, quotes, ragged rows, ways to write a number, unseen characters, slashes and commas in names, the same rows twice, a link, a full disk, and the program's output as its input. All gave the right answer or a refusal, apart from those below.

### For the owner to decide
Each of these follows the CSV format or the project's own rules, but could hurt a user. The worst is first. "The strait" is examples/strait.csv, with `--area 0 0 70000 40000`.

1. **Ditto marks in an unused column drop rows without a warning.** Give the strait a last column `source`, with `chart` in each row but a bare `"` in those of Calf and Lone Rock, as someone might type by hand. CSV makes all between the two marks one cell, so Lone Rock and its loop are gone. Westray gets 835.949847 km² in place of 1,210.311264, with exit code 0. Only the counts at the top of the report show it. Should a cell that holds what looks like a whole row be refused?
2. **A name that's nearly the same makes another islet, which `--ignore` leaves in.** Add `Westray,Lone Rok,Top,52300,19400` to the strait, and ignoring Lone Rock moves 7.236217 km² in place of 382.427791. README.md warns of this, but the count of islets that it points to isn't in the `--map` tables. `Seal's Rock` and `Seal’s Rock` are two islets too, and so are names that differ by an unseen U+200D or U+FE0F. Should those be tidied or refused, and should the report list the islets?
3. **A name that fits two islets isn't always refused.** If West has an islet `East/Rock` and East has `Rock`, then `--ignore East/Rock` ignores East's without a warning. The other is `West/East/Rock`. A test expects this, but neither README.md nor NOTES.md gives the rule, and the ticket says that ambiguous names are refused.
4. **`4000.000` is refused with "x: must be a whole number",** though `4000.0`, `4000.00` and `4000.0000` are read. `4.000` could mean four thousand, but the message doesn't say that, and the tool's own tables have three decimals. Should it be read, or the message say why not?
5. **Rounding can flatten a shape,** as README.md says, and a mapping program may reject it. With W's islets at (0, 0) and (0, 1), E's at (40000, 0), `--area 0 0 40000 10` and the second islet ignored, every point of the `moved` ring has x = 20000.000. No ring was flat on the eight large maps that were checked for it.

## 2027-01-08, at eba4faf

No bug was found. This second review looked where the first didn't, and the first's five cases still stand.

### What was tried
- **The exact form of both tables,** on 10,399 generated maps with up to 208 lines each, against a new exact model. They had turned grids, nested rings, 8 and 12 points on a circle, and shared positions. Every field of `--map waters` agreed, so the rings' points, starts, directions and order did, and the holes and `moved`. `--map stretches` agreed with the report row for row. The report's order of lines, the group inside each loop, and 20,260 loops "also listed above" followed NOTES.md. Shuffling the rows after the first, and reversing the `--ignore` options, changed nothing in `--map waters`.
- **Rounded shapes,** on 1,500 maps of natural-looking islands. No ring crossed itself or another of its shape, none repeated a point, and each shape's area was within 100 m² of its `km2`.
- **About 30 large maps of other kinds:** a round island that the groups share, a rock in a round bay, coasts that meet end to end or in a wedge, filled rasters, a study area 1 m high, and a river with 773,000 stretches. Three long coasts were also run with dozens of islets ignored, under `--exact` and `--map waters`. All took under 25 seconds, apart from those in 3 below.
- **About 120 odd files and command lines,** and the strait cut short at every byte. They had an unused first column after a byte-order mark, 16,384 columns, cells of 10 MB, numbers as spreadsheets write them, and names that look like options. The points also came through named, slow and non-blocking pipes.

### For the owner to decide
Each of these follows the CSV format or the project's own rules, but could hurt a user. The worst is first. "The strait" is as above.

1. **A file that's cut short in its last number is read without a warning.** Take the last two bytes off the strait, so that it ends in `66000,3000` with no line ending. Westray gets 1,505.045932 km² in place of 1,210.311264, and Lone Rock's loop becomes an open line. The exit code is 0, and even the counts at the top are unchanged. CSV allows a last row with no line ending, but that's the only sign of the cut. Should it get a warning?
2. **Two rocks of one group that have the same name are one islet, however far apart.** Add `Westray,Lone Rock,Top,20000,30000` to the strait, a second rock 34 km from the first. `--ignore "Lone Rock"` leaves out both, and moves 505.835645 km². If the new rock has another name, it moves 374.361417. Names like Black Rock do repeat on real charts. Should the report say how many points were ignored, and where they lie?
3. **Two kinds of map take minutes, and one is far slower than README.md's figure.** I count neither as a bug, since README.md warns of both, and the first needs a study area larger than any sea.
   - Put points at (0, 0), (1, 0) and so on to (49999, 0), with the western half in one group and the rest in the other. The line is one stretch. With the study area's edges at ±370,000 that took 4 seconds, but at ±1,000,000,000 it took 129, twice over. README.md gives 17 for such a row, and doesn't say that the study area matters. 100,000 points took 11 seconds at ±1,000,000 and 199 at ±20,000,000, and were stopped after 400 at ±1,000,000,000.
   - 200,000 points of both groups, mixed at random in a square of 1,000 km, took 126 seconds for 299,000 stretches.
4. **One group's waters can run across the other's island.** NOTES.md says that the coast between two points isn't filled in, but README.md doesn't. Add `Westray,Skerry,Top,30000,20000` to the strait. Westray's waters then pass between Long Isle's Spit and Cape in a band 10 km wide, and Lone Rock's loop is gone. Should README.md say that points have to be close together wherever the other group is near?
5. **A name that starts with `=` goes into the tables as it is.** Rename Lone Rock to `=1+1`, and `--map stretches` has the field `=1+1/Summit`. That's right for a mapping program, but a spreadsheet would run it as a formula, which matters if the points came from someone else.
