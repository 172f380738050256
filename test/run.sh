#!/bin/sh
# Tests the output and exit codes of the built program, $PROGRAM. It runs in an empty folder.
set -eu

# Runs a command, saves what it prints in the files out and err, and checks its exit code.
expect_exit() {
  expected_code=$1
  shift
  code=0
  "$@" > out 2> err || code=$?
  if [ "$code" != "$expected_code" ]; then
    echo "$*: expected exit code $expected_code, but got $code: $(cat err)"
    exit 1
  fi
}

expect_text() {
  grep -qF -- "$2" "$1" || { echo "expected '$2' in $1, but got: $(cat "$1")"; exit 1; }
}

cat > in <<ROAD
cycle: 60 s
signal A: green 15 s
road: length 300 m, speed 36 km/h
signal B: green 15 s
ROAD
expect_exit 0 "$PROGRAM" in
expect_text out 'The inbound band is 15.0 s wide'

sed 's/300 m/150 m/' in | expect_exit 1 "$PROGRAM"
expect_text out 'No two-way band'

expect_exit 3 sh -c '"$PROGRAM" in > /dev/full'
expect_text err 'the output is incomplete'

sed 's/300 m/150 m/' in | expect_exit 3 sh -c '"$PROGRAM" > /dev/full'

expect_exit 3 sh -c '"$PROGRAM" --csv in > /dev/full'
expect_text err 'the output is incomplete'

# With --csv and no band, nothing is written to standard output, so nothing is lost.
sed 's/300 m/150 m/' in | expect_exit 1 sh -c '"$PROGRAM" --csv > /dev/full'
expect_text err 'No two-way band'

# With --csv, a warning that can't be written makes the exit code 3.
cat > close <<ROAD
cycle: 80 s
single-lane Bridge: length 110 m, speed 30 km/h, green 24 s, all-red 15 s
road: length 20 m, speed 30 km/h
signal Gate: green 60 s
ROAD
expect_exit 0 "$PROGRAM" --csv close
expect_text err 'could back into Bridge'
expect_exit 3 sh -c '"$PROGRAM" --csv close 2> /dev/full'
expect_text out 'Gate,inbound,130,80,'
expect_exit 3 sh -c '"$PROGRAM" --csv close 2>&-'

# Standard error makes no difference if there's no warning to go there.
for lost in '2> /dev/full' '2>&-'; do
  expect_exit 0 sh -c "\"\$PROGRAM\" --csv in $lost"
  expect_exit 0 sh -c "\"\$PROGRAM\" close $lost"
  expect_text out 'could back into Bridge'
  sed 's/300 m/150 m/' in | expect_exit 1 sh -c "\"\$PROGRAM\" --csv $lost"
  expect_exit 2 sh -c "\"\$PROGRAM\" --csv missing $lost"
done

expect_exit 2 "$PROGRAM" missing
expect_text err 'no such file or folder'

expect_exit 0 "$PROGRAM" --help
expect_text out usage
