# Reviews

## 2027-01-08, at 62997a3

No bug was found.

### What was tried
- **13,306 generated maps,** against an exact model that was written for this review. They had grids, checkerboards, points on one circle, lines along the edge and coordinates of ±1,000,000,000, with one islet ignored, several, or all of a group's. Every stretch, its controlling points and every exact area agreed, and each isolated body of water had its loop. The tables had the right number of stretches and of each group's polygons, and the shapes held the right sample points.
- **20 large maps:** rough coasts, atolls, straight rows, a narrow channel, 2,000 islets and two groups mixed at random, some in the largest study area. A million points took 3 to 6 seconds. The slowest took 18, for 108,000 stretches with `--exact`.
- **About 70 odd files and command lines:** byte-order marks, line endings, quotes, ragged rows, ways to write a number, unseen characters, slashes and commas in names, the same rows twice, a link, a full disk, and the program's output as its input. All gave the right answer or a refusal, apart from those below.

### For the owner to decide
Each of these follows the CSV format or the project's own rules, but could hurt a user. The worst is first. "The strait" is examples/strait.csv, with `--area 0 0 70000 40000`.

1. **Ditto marks in an unused column drop rows without a warning.** Give the strait a last column `source`, with `chart` in each row but a bare `"` in those of Calf and Lone Rock, as someone might type by hand. CSV makes all between the two marks one cell, so Lone Rock and its loop are gone. Westray gets 835.949847 km² in place of 1,210.311264, with exit code 0. Only the counts at the top of the report show it. Should a cell that holds what looks like a whole row be refused?
2. **A name that's nearly the same makes another islet, which `--ignore` leaves in.** Add `Westray,Lone Rok,Top,52300,19400` to the strait, and ignoring Lone Rock moves 7.236217 km² in place of 382.427791. README.md warns of this, but the count of islets that it points to isn't in the `--map` tables. `Seal's Rock` and `Seal’s Rock` are two islets too, and so are names that differ by an unseen U+200D or U+FE0F. Should those be tidied or refused, and should the report list the islets?
3. **A name that fits two islets isn't always refused.** If West has an islet `East/Rock` and East has `Rock`, then `--ignore East/Rock` ignores East's without a warning. The other is `West/East/Rock`. A test expects this, but neither README.md nor NOTES.md gives the rule, and the ticket says that ambiguous names are refused.
4. **`4000.000` is refused with "x: must be a whole number",** though `4000.0`, `4000.00` and `4000.0000` are read. `4.000` could mean four thousand, but the message doesn't say that, and the tool's own tables have three decimals. Should it be read, or the message say why not?
5. **Rounding can flatten a shape,** as README.md says, and a mapping program may reject it. With W's islets at (0, 0) and (0, 1), E's at (40000, 0), `--area 0 0 40000 10` and the second islet ignored, every point of the `moved` ring has x = 20000.000. No ring was flat on the eight large maps that were checked for it.
