#!/bin/sh
# Runs the built program, $PROGRAM, with 10,000 islets ignored. The map is a grid of 90,601 squares
# of 1 km, and each is an islet. Those in the 150 western columns are one group's.
set -eu

awk 'BEGIN {
  print "group,islet,point,x,y"
  for (i = 0; i <= 300; i++) for (j = 0; j <= 300; j++) {
    printf "%s,%d-%d,top,%d,%d\n", i < 150 ? "West" : "East", i, j, 1000 * i, 1000 * j
  }
}' > points.csv

# West loses its 33 easternmost columns, and 67 islets far behind them that control nothing. The
# line goes from x = 149.5 km to x = 133 km.
options=$(awk 'BEGIN {
  for (i = 117; i < 150; i++) for (j = 0; j <= 300; j++) print "--ignore " i "-" j
  for (j = 0; j < 67; j++) print "--ignore West/0-" j
}')

"$PROGRAM" points.csv --area 0 0 300000 300000 $options > out
grep -q '^Areas without 117-0, 117-1, .*, 149-300, 0-0, .*, 0-65 and 0-66$' out
grep -qxF '  4,950.000000 km², from West to East' out

# The second line and its waters are those of a file that never had these islets.
awk -F, '!(117000 <= $4 && $4 < 150000) && !($4 == 0 && $5 < 67000)' points.csv > fewer.csv
for table in stretches waters; do
  "$PROGRAM" points.csv --area 0 0 300000 300000 $options --map $table > out
  "$PROGRAM" fewer.csv --area 0 0 300000 300000 --map $table > expected
  test "$(sed -n 's/^without,//p' out)" = "$(sed -n 's/^all,//p' expected)"
  grep -q '^without,' out
done
