#!/bin/sh
# Runs the built program, $PROGRAM, on an islet that the other group surrounds.
set -eu

cat > points.csv <<END
group,islet,point,x,y
Ring,Reef,west,1000,5000
Ring,Reef,east,9000,5000
Ring,Reef,south,5000,1000
Ring,Reef,north,5000,9000
Middle,Rock,top,5000,5000
END

"$PROGRAM" points.csv --area 0 0 10000 10000 > out
grep -qF 'Line 1: closed loop with Middle inside, 4 stretches' out
grep -qF 'Middle   16.000000 km²   16.00%' out

code=0
"$PROGRAM" missing.csv --area 0 0 1 1 2> err || code=$?
test "$code" = 2
grep -qF 'no such file or folder' err

# A report that's lost isn't a success.
code=0
"$PROGRAM" points.csv --area 0 0 10000 10000 >&- 2> err || code=$?
test "$code" = 3
grep -qF 'the report is incomplete' err
