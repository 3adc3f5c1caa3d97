#!/bin/sh
# Runs the built program, $PROGRAM, on an islet that the other group surrounds, and then
# with a file that's missing and with its output closed.
set -eu
. "$(dirname "$0")/helpers.sh"

cat > points.csv <<END
group,islet,point,x,y
Ring,Reef,west,1000,5000
Ring,Reef,east,9000,5000
Ring,Reef,south,5000,1000
Ring,Reef,north,5000,9000
Middle,Rock,top,5000,5000
END

"$PROGRAM" points.csv --area 0 0 10000 10000 > out
grep -qF 'Line 1: closed loop with Middle inside, 4 stretches' out
grep -qF 'Middle   16.000000 km²   16.00%' out

expect_failure 2 '"missing.csv": no such file or folder' "$PROGRAM" missing.csv --area 0 0 1 1

# A report that's lost isn't a success.
with_output_closed() { "$@" >&-; }
expect_failure 3 'the report is incomplete: "standard output": the system reported an error' \
  with_output_closed "$PROGRAM" points.csv --area 0 0 10000 10000
