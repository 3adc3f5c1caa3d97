#!/bin/sh
# Runs the built program, $PROGRAM, on 90,601 points whose answer is known. They're a grid of 1 km
# squares far from the origin, in which 900 isolated rocks belong to the other group.
set -eu

awk 'BEGIN {
  print "group,islet,point,x,y"
  for (i = 0; i <= 300; i++) for (j = 0; j <= 300; j++) {
    owner = (i % 10 == 5 && j % 10 == 5) ? "Rocks,Rock " i "-" j : "Reefs,Reef"
    printf "%s,%d-%d,%d,%d\n", owner, i, j, 999700000 + 1000 * i, -1000000000 + 1000 * j
  }
}' > points.csv

"$PROGRAM" points.csv --area 999700000 -1000000000 1000000000 -999700000 --ignore 'Rock 15-25' > out

# There are 900 loops with the rock, and 899 without it.
test "$(grep -c '^Line' out)" = 1799
test "$(grep -c 'closed loop with Rocks inside, 4 stretches' out)" = 1799
grep -qF 'Rocks     900.000000 km²    1.00%' out
grep -qF 'Reefs  89,100.000000 km²   99.00%' out
grep -qxF '  1.000000 km², from Rocks to Reefs' out

# An export with quoted names and three decimals gets the same report.
awk -F, 'NR == 1 { print; next } { printf "%s,\"%s\",%s,%s.000,%s.000\n", $1, $2, $3, $4, $5 }' points.csv > export.csv
"$PROGRAM" export.csv --area 999700000 -1000000000 1000000000 -999700000 --ignore 'Rock 15-25' > same
cmp out same

# Ditto marks are found however late they come.
printf '%s\n' 'Rocks,Far,a,0,0' 'Rocks,",b,1,0' 'Rocks,",c,2,0' >> export.csv
code=0
"$PROGRAM" export.csv --area 0 0 1 1 > out 2> err || code=$?
test "$code" = 1
test ! -s out
grep -qxF 'halfway: a quote joins several rows into one, on line 90604' err

# A slip in capitals is found however far it is from the right spelling.
echo 'Rocks,rock 5-5,slip,0,0' >> points.csv
code=0
"$PROGRAM" points.csv --area 0 0 1 1 > out 2> err || code=$?
test "$code" = 1
test ! -s out
grep -qxF 'halfway: rock 5-5 and Rock 5-5 differ only in capitals, on line 90603' err
