#!/bin/sh
# Runs the built program, $PROGRAM, for both tables on a million points whose answer is known.
# They're a grid of 1 km squares, in which 5,041 isolated rocks belong to the other group. The
# 2,556 in the west are one islet, which is ignored.
set -eu

awk 'BEGIN {
  print "group,islet,point,x,y"
  for (i = 0; i < 1000; i++) for (j = 0; j < 1000; j++) {
    owner = (i % 14 == 7 && j % 14 == 7) ? (i < 500 ? "Rocks,Near" : "Rocks,Far") : "Reefs,Reef"
    printf "%s,%d-%d,%d,%d\n", owner, i, j, 1000 * i, 1000 * j
  }
}' > points.csv

awk '
  function at(x, y) { return x ".000 " y ".000" }
  function square(w, s, e, n, is_hole) {
    return "(" at(w, s) ", " (is_hole ? at(w, n) : at(e, s)) ", " at(e, n) ", " \
      (is_hole ? at(e, s) : at(w, n)) ", " at(w, s) ")"
  }

  # The squares around the rocks in a range of columns, as holes or as polygons.
  function rocks(from, to, is_hole,    i, j, ring) {
    for (i = from; i < to; i += 14) for (j = 7; j < 1000; j += 14) {
      ring = square(1000 * i - 500, 1000 * j - 500, 1000 * i + 500, 1000 * j + 500, is_hole)
      printf "%s%s", (i == from && j == 7) ? "" : ", ", is_hole ? ring : "(" ring ")"
    }
  }

  function reefs_row(shows, km2, from) {
    printf "%s,Reefs,%d.000000,\"MULTIPOLYGON ((%s, ", shows, km2, square(0, 0, 999000, 999000, 0)
    rocks(from, 1000, 1)
    print "))\""
  }

  function rocks_row(shows, km2, from, to) {
    printf "%s,Rocks,%d.000000,\"MULTIPOLYGON (", shows, km2
    rocks(from, to, 0)
    print ")\""
  }

  BEGIN {
    print "shows,group,km2,wkt"
    reefs_row("all", 999 * 999 - 5041, 7)
    rocks_row("all", 5041, 7, 1000)
    reefs_row("without", 999 * 999 - 2485, 511)
    rocks_row("without", 2485, 511, 1000)
    rocks_row("moved", 2556, 7, 500)
  }' > expected

"$PROGRAM" points.csv --area 0 0 999000 999000 --ignore Near --map waters > out
cmp out expected

# Each loop has four stretches, and no two rows of a line are alike.
"$PROGRAM" points.csv --area 0 0 999000 999000 --ignore Near --map stretches > out
test "$(grep -c '^all,' out)" = $((4 * 5041))
test "$(grep -c '^without,' out)" = $((4 * 2485))
test -z "$(cut -d, -f1,4- out | sort | uniq -d)"
grep -qxF \
  'all,5041,1,Reef/986-987,Far/987-987,"LINESTRING (986500.000 986500.000, 986500.000 987500.000)"' out
