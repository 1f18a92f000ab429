#!/bin/sh
# A yard without `body` or `coupling` lines gives exactly the output that it gave before they were
# added. These are the checksums of what was printed and drawn then.
set -eu

while read -r name expected; do
  "$PROGRAM" "$(dirname "$0")/../yards/$name.yard" --svg out.svg > out
  found=$(cat out out.svg | cksum)
  [ "$found" = "$expected" ] || { echo "$name.yard's output has changed: $(cat out)"; exit 1; }
done <<END
dock 995937446 67008
gate 2154159209 184268
road-train 2284843776 223681
shuffle 3676259593 51868
END
