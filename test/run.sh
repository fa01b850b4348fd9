#!/bin/sh
# Tests the output and exit codes of the built program, $PROGRAM. It runs in an empty folder.
set -eu

# Runs a command, saves what it prints in the files out and err, and checks its exit code.
expect_exit() {
  expected_code=$1
  shift
  code=0
  "$@" > out 2> err || code=$?
  if [ "$code" != "$expected_code" ]; then
    echo "$*: expected exit code $expected_code, but got $code: $(cat err)"
    exit 1
  fi
}

expect_text() {
  grep -qF -- "$2" "$1" || { echo "expected '$2' in $1, but got: $(cat "$1")"; exit 1; }
}

# Starts a command that would run for a long time, and kills it once it has printed the text.
expect_while_running() {
  expected_text=$1
  shift
  : > out
  timeout 30 "$@" >> out &
  running=$!
  while kill -0 "$running" 2> err && ! grep -qF -- "$expected_text" out; do sleep 0.1; done
  kill "$running" 2> err || true
  wait "$running" 2> err || true
  expect_text out "$expected_text"
}

cat > tuna <<'END'
heat to 116.0 within 30 rounds
hold for 55 rounds within 65 rounds
cool to 40.0 within 30 rounds
END

# No fault spoils a good batch, or saves one that lost its steam.
expect_exit 0 "$PROGRAM" tuna --cycles 5000
expect_text out '5000 passed, 0 flagged'
expect_exit 0 "$PROGRAM" tuna --cycles 5000 --outage 30-50
expect_text out '0 passed, 5000 flagged'

# A very long hold, with the largest limits.
cat > long <<'END'
heat to 116.0 within 9223372036854775807 rounds
hold for 2000000 rounds within 9223372036854775807 rounds
cool to 40.0 within 9223372036854775807 rounds
END
expect_exit 0 "$PROGRAM" long --fault babbling
expect_text out 'PASSED'
expect_text out 'held 2000000 of 2000000'

# A run that's stopped keeps the verdicts and explanations that it had reached.
expect_while_running 'cycle 1: PASSED' "$PROGRAM" long --cycles 1000000
sed s/116.0/200.0/ long > unreachable
expect_while_running 'D in round 2:' "$PROGRAM" unreachable --healthy --explain 2

# A full disk ends the run, however many cycles are left.
expect_exit 101 timeout 30 sh -c '"$0" tuna --cycles 9223372036854775807 > /dev/full' "$PROGRAM"

expect_exit 2 "$PROGRAM" missing
expect_text err 'no such file or folder'

expect_exit 0 "$PROGRAM" --help
expect_text out usage
