#!/bin/sh
# Runs the largest table through the built program, $PROGRAM, with the largest and smallest rigs.
set -eu

cat > largest.yard <<END
size 20000 20000
tractor 2000 500
trailers 2000 2000 2000 2000 2000
start 11000 16000 0
bay 10000 0 90
tolerance 80 3
END
"$PROGRAM" largest.yard --svg largest.svg > out
grep -q '^Parked: ' out

# There's a track for each of its 14 wheels, in each gear that it uses.
stretches=$(grep -c '^  [fb].* mm$' out)
[ "$(grep -c '<polyline' largest.svg)" = $((14 * stretches)) ]

# The table is empty, so a plan exists, but it's 500 of this rig's units across.
cat > smallest.yard <<END
size 20000 20000
tractor 40 20
trailers 40 40 40 40 40
start 1000 19000 0
bay 19000 0 90
END
code=0
"$PROGRAM" smallest.yard --memory 24M > out || code=$?
[ "$code" = 4 ]
grep -q '^Out of search memory: there may still be a way to park' out
grep -q 'in 24,576 of 24,576 KiB' out
