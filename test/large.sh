#!/bin/sh
# Runs the built program, $PROGRAM, on 90,601 points whose answer is known. They're a grid of 1 km
# squares far from the origin, in which 900 isolated rocks belong to the other group.
# It then checks the reading of a file of that size: quotes and .000 change nothing, and ditto marks
# or a slip in capitals are refused even in the last rows.
set -eu
. "$(dirname "$0")/helpers.sh"

awk 'BEGIN {
  print "group,islet,point,x,y"
  for (i = 0; i <= 300; i++) for (j = 0; j <= 300; j++) {
    owner = (i % 10 == 5 && j % 10 == 5) ? "Rocks,Rock " i "-" j : "Reefs,Reef"
    printf "%s,%d-%d,%d,%d\n", owner, i, j, 999700000 + 1000 * i, -1000000000 + 1000 * j
  }
}' > points.csv

"$PROGRAM" points.csv --area 999700000 -1000000000 1000000000 -999700000 --ignore 'Rock 15-25' > out

# There are 900 loops with the rock, and 899 without it.
test "$(grep -c '^Line' out)" = 1799
test "$(grep -c 'closed loop with Rocks inside, 4 stretches' out)" = 1799
grep -qF 'Rocks     900.000000 km²    1.00%' out
grep -qF 'Reefs  89,100.000000 km²   99.00%' out
grep -qxF '  1.000000 km², from Rocks to Reefs' out

# An export with quoted names and three decimals gets the same report.
awk -F, 'NR == 1 { print; next } { printf "%s,\"%s\",%s,%s.000,%s.000\n", $1, $2, $3, $4, $5 }' points.csv > export.csv
"$PROGRAM" export.csv --area 999700000 -1000000000 1000000000 -999700000 --ignore 'Rock 15-25' > same
cmp out same

# Ditto marks are found however late they come.
printf '%s\n' 'Rocks,Far,a,0,0' 'Rocks,",b,1,0' 'Rocks,",c,2,0' >> export.csv
expect_failure 1 'a quote joins several rows into one, on line 90604' \
  "$PROGRAM" export.csv --area 0 0 1 1

# A slip in capitals is found however far it is from the right spelling.
echo 'Rocks,rock 5-5,slip,0,0' >> points.csv
expect_failure 1 'rock 5-5 and Rock 5-5 differ only in capitals, on line 90603' \
  "$PROGRAM" points.csv --area 0 0 1 1
