#!/bin/sh
# Runs the largest table through the built program, $PROGRAM, with the largest and smallest rigs.
set -eu

cat > largest.yard <<END
size 20000 20000
tractor 2000 500
trailers 2000 2000 2000 2000 2000
start 11000 16000 0
bay 10000 0 90
tolerance 80 3
END
"$PROGRAM" largest.yard --svg largest.svg > out
grep -q '^Parked: ' out

# There's a track for each of its 14 wheels, in each gear that it uses.
stretches=$(grep -c '^  [fb].* mm$' out)
[ "$(grep -c '<polyline' largest.svg)" = $((14 * stretches)) ]

# It parks at the highest speed too. slow/crawl.sh tries the lowest.
{ cat largest.yard; echo 'speed 500'; } | "$PROGRAM" > out
grep -q '^Parked: ' out

# The table is empty, so a plan exists, but it's 500 of this rig's units across.
cat > smallest.yard <<END
size 20000 20000
tractor 40 20
trailers 40 40 40 40 40
start 1000 19000 0
bay 19000 0 90
END
code=0
"$PROGRAM" smallest.yard --memory 24M > out || code=$?
[ "$code" = 4 ]
grep -q '^Out of search memory: there may still be a way to park' out
grep -q 'in 24,576 of 24,576 KiB' out

# No run can meet this tolerance, so it tries long routes until its memory is full. One of them once
# made the autopilot's estimate overflow.
cat > exacting.yard <<END
size 17762.322833773567 17762.322833773567
tractor 2000 500
trailers 1134.1667509690353 2000
bay 12764.130440152441 7542.229294080274 -199.02530651015047
start 9459.412258884602 8681.980583613202 -207.1602615746184 1.7339718389820753 47.23599075966242
servo 32.78168378256626 1000
hitch 47.23699075966242 0.1
flaws 1 3
tolerance 0 180
END
code=0
"$PROGRAM" exacting.yard --memory 400K > out || code=$?
[ "$code" = 4 ]
grep -q '^The last route was rejected because the rig stopped outside' out

# The longest rig that can be described only fits on the table's diagonal.
cat > longest.yard <<END
size 20000 20000
tractor 2000 500
trailers 2000 2000 2000 2000 2000
body 0 2000 0 500
body 1 -2000 0 500
body 2 -500 500 500
body 3 -500 500 500
body 4 -500 500 500
body 5 -500 2000 500
coupling 1 1000
coupling 2 1000
coupling 3 1000
coupling 4 1000
coupling 5 1000
start 15500 15500 45
bay 500 500 45
tolerance 80 3
END
"$PROGRAM" longest.yard --check > out
printf 'Length: 21000 mm\nTail: 3479 3479\nRoom in the bay: yes\n' | cmp - out
"$PROGRAM" longest.yard --svg longest.svg > out
grep -q '^Parked: ' out

# It has 10 bars, and is drawn where it set off and where it ended.
[ "$(grep -c '<line' longest.svg)" = 20 ]

{ cat longest.yard; echo 'speed 20'; } | "$PROGRAM" > out
grep -q '^Parked: ' out
