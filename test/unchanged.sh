#!/bin/sh
# The samples give exactly the output that they always have, with `speed 100` or without it. These
# are the checksums of what was printed and drawn.
set -eu

while read -r name expected; do
  for line in '' 'speed 100'; do
    { cat "$(dirname "$0")/../yards/$name.yard"; echo "$line"; } | "$PROGRAM" --svg out.svg > out
    found=$(cat out out.svg | cksum)
    [ "$found" = "$expected" ] || { echo "$name.yard's output has changed: $(cat out)"; exit 1; }
  done
done <<END
dock 995937446 67008
gate 2154159209 184268
road-train 2284843776 223681
shuffle 3676259593 51868
center-axle 2247105257 117644
drawbar 321106480 155914
semi 1010514012 113229
END
