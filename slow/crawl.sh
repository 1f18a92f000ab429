#!/bin/sh
# Parks the largest rig at the lowest speed, which is nearly an hour's driving for each route that's
# tried. It takes about a minute. Run it as `PROGRAM=tmp/main slow/crawl.sh`, after `stet build`.
set -eu

"$PROGRAM" <<END | grep '^Parked: '
size 20000 20000
tractor 2000 500
trailers 2000 2000 2000 2000 2000
start 11000 16000 0
bay 10000 0 90
tolerance 80 3
speed 20
END
