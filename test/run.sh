#!/bin/sh
# Tests the output and exit codes of the built program, $PROGRAM. It runs in an empty folder.
set -eu

# Runs a command, saves what it prints in the files out and err, and checks its exit code.
expect_exit() {
  expected_code=$1
  shift
  code=0
  "$@" > out 2> err || code=$?
  if [ "$code" != "$expected_code" ]; then
    echo "$*: expected exit code $expected_code, but got $code: $(cat err)"
    exit 1
  fi
}

expect_text() {
  grep -qF -- "$2" "$1" || { echo "expected '$2' in $1, but got: $(cat "$1")"; exit 1; }
}

seconds_taken() {
  sed -n 's/^Parked: .* after \([0-9]*\)\.[0-9] s\.$/\1/p' out
}

# Every sample parks, and the 1:14 rigs do so within ten seconds.
yards=$(dirname "$0")/../yards
for yard in "$yards"/*.yard; do
  case $(basename "$yard" .yard) in
    semi | drawbar | center-axle) expect_exit 0 timeout 10 "$PROGRAM" "$yard" ;;
    *) expect_exit 0 "$PROGRAM" "$yard" ;;
  esac
  expect_text out 'Parked: '
done

# Parks a yard within ten seconds. A semicolon separates its lines.
expect_parks() {
  echo "$1" | tr ';' '\n' > given.yard
  expect_exit 0 timeout 10 "$PROGRAM" given.yard
}

# These start bent, and need only pull ahead.
for hitches in '45 40' '40 45' '45 45' '-45 -40'; do
  expect_parks "$(grep -v '^start' "$yards/drawbar.yard"); start 1500 3000 0 $hitches"
done

expect_parks 'size 4000 3000; tractor 100 60; trailers 180 160 160; start 1000 1500 0 45 45 0
  bay 2000 100 90'

# These turn widely, on an empty table.
for lock in 10 12 15; do
  expect_parks "size 4000 3000; tractor 100 60; trailers 100; start 600 1000 0; bay 2000 100 90
    servo $lock 40"
done

expect_parks 'size 8000 6000; tractor 500 185; trailers 100; start 1500 2000 0; bay 4000 100 90'

# These are fast, and slip a lot, and have to stop within a millimeter or two.
expect_parks 'size 1600 600; tractor 100 60; trailers 180; start 1000 300 0; bay 0 300 0
  tolerance 2 3; flaws 1 15; speed 500'
expect_parks "$(grep -v '^tolerance' "$yards/semi.yard"); tolerance 1 3; flaws 1 10; speed 400"
[ "$(seconds_taken)" -lt 35 ]

for rig in semi dock; do
  for speed in 25 400; do
    { cat "$yards/$rig.yard"; echo "speed $speed"; } > paced.yard
    expect_exit 0 timeout 10 "$PROGRAM" paced.yard
    seconds_taken > "$rig-$speed.seconds"
  done
done

# The semi has over 6 m to go.
[ "$(cat semi-400.seconds)" -lt 35 ]
[ "$(cat semi-25.seconds)" -gt 240 ]

expect_exit 4 "$PROGRAM" "$yards/dock.yard" --memory 50K
expect_text out 'there may still be a way to park'

expect_exit 2 "$PROGRAM" missing
expect_text err 'no such file or folder'

# A report that can't be written isn't a success.
code=0
"$PROGRAM" "$yards/shuffle.yard" > /dev/full 2> err || code=$?
[ "$code" = 3 ]
expect_text err 'the output is incomplete'

# The drawing never replaces the yard, by whatever name or route that's read.
cp "$yards/shuffle.yard" mine.yard
ln mine.yard hard.yard
ln -s mine.yard soft.yard
for output in mine.yard hard.yard soft.yard; do
  expect_exit 2 "$PROGRAM" mine.yard --svg "$output"
  expect_exit 2 "$PROGRAM" --svg "$output" < mine.yard
  cat mine.yard | expect_exit 2 "$PROGRAM" --svg "$output"
  expect_text err "--svg won't overwrite $output"
  cmp mine.yard "$yards/shuffle.yard"
done

# It does replace an earlier drawing.
echo '<svg/>' > out.svg
expect_exit 0 "$PROGRAM" --svg out.svg < mine.yard
expect_text out.svg '<polyline'
expect_exit 0 "$PROGRAM" mine.yard --svg out.svg

# The drawing can go down a pipe, which mustn't be read to see what it holds.
"$PROGRAM" mine.yard --svg /dev/stdout | cat > out
expect_text out '<polyline'

# Standard output and error are only added to, even if they go to a file that isn't empty.
for stream in /dev/stdout /dev/fd/1 /dev/stderr; do
  echo earlier > log
  "$PROGRAM" mine.yard --svg "$stream" >> log 2>> log
  expect_text log earlier
  expect_text log '<polyline'
done

expect_exit 0 "$PROGRAM" mine.yard --svg /dev/null
