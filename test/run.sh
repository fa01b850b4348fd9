#!/bin/sh
# Tests the output and exit codes of the built program, $PROGRAM. It runs in an empty folder.
set -eu

# Runs a command, saves what it prints in the files out and err, and checks its exit code.
expect_exit() {
  expected_code=$1
  shift
  code=0
  "$@" > out 2> err || code=$?
  if [ "$code" != "$expected_code" ]; then
    echo "$*: expected exit code $expected_code, but got $code: $(cat err)"
    exit 1
  fi
}

expect_text() {
  grep -qF -- "$2" "$1" || { echo "expected '$2' in $1, but got: $(cat "$1")"; exit 1; }
}

# Starts a command that would run for a long time, and kills it once it has printed the text.
expect_while_running() {
  expected_text=$1
  shift
  : > out
  timeout 30 "$@" >> out &
  running=$!
  while kill -0 "$running" 2> err && ! grep -qF -- "$expected_text" out; do sleep 0.1; done
  kill "$running" 2> err || true
  wait "$running" 2> err || true
  expect_text out "$expected_text"
}

cat > tuna <<'END'
heat to 116.0 within 30 rounds
hold for 55 rounds within 65 rounds
cool to 40.0 within 30 rounds
END

# No fault spoils a good batch, or saves one that lost its steam.
expect_exit 0 "$PROGRAM" tuna --cycles 5000
expect_text out '5000 passed, 0 flagged'
expect_exit 0 "$PROGRAM" tuna --cycles 5000 --outage 30-50
expect_text out '0 passed, 5000 flagged'

# A very long hold, with the largest limits.
cat > long <<'END'
heat to 116.0 within 9223372036854775807 rounds
hold for 2000000 rounds within 9223372036854775807 rounds
cool to 40.0 within 9223372036854775807 rounds
END
expect_exit 0 "$PROGRAM" long --fault babbling
expect_text out 'PASSED'
expect_text out 'held 2000000 of 2000000'

# A log of 100,000 rounds, with a script line for each, takes seconds at most. The lines cover one
# round each, or overlap their neighbors, or nest, or all cover the whole log.
sed 's/for 55 rounds within 65/for 99998 rounds within 99998/' tuna > all_day
awk 'BEGIN {
  print "round,A,B,C,D"
  for (n = 1; n < 100000; n++) print n ",116.1,,115.9,116.3"
  print "100000,40,40,40,40"
}' > log
for rounds in 'n' 'n "-" n + 2' 'n "-" 200000 - n' '"1-100000"'; do
  awk "BEGIN { for (n = 1; n <= 100000; n++) print $rounds, \"report to all says 120\" }" > lies
  expect_exit 0 timeout 10 "$PROGRAM" all_day --log log --script lies --faulty B --trace
  expect_text out '99999      -  116.1  120.0  115.9  116.3  116.1  99998  cooling  water'
  expect_text out 'PASSED by A C D in round 100000, held 99998 of 99998; B was scripted'
done

# A short cycle takes no time for the rest of those files.
expect_exit 0 timeout 10 "$PROGRAM" tuna --log log --script lies --faulty B --cycles 5000
expect_text out '0 passed, 5000 flagged'

# The longest count that the log allows ends in its round, and the largest limit is never reached.
expect_exit 0 timeout 10 "$PROGRAM" all_day --log log --faulty B --lockout 99999
expect_text out 'held 99998 of 99998; B was as logged, locked out in round 99999'
expect_exit 0 "$PROGRAM" long --fault silent --lockout 9223372036854775807
expect_text out 'held 2000000 of 2000000'
if grep -F 'locked out' out; then exit 1; fi

# A log that long may be all carriage returns, and its last round is still checked.
sed 's/^100000,.*/100000,110,110,0,0/' log | tr '\n' '\r' > dead_probes
expect_exit 0 timeout 10 "$PROGRAM" all_day --log dead_probes --faulty B
expect_text out 'held 99998 of 99998; B was as logged; readings disagreed in round 100000'

# A run that's stopped keeps the verdicts and explanations that it had reached.
expect_while_running 'cycle 1: PASSED' "$PROGRAM" long --cycles 1000000
sed s/116.0/200.0/ long > unreachable
expect_while_running 'D in round 2:' "$PROGRAM" unreachable --healthy --explain 2

# A full disk ends the run, however many cycles are left.
expect_exit 101 timeout 30 sh -c '"$0" tuna --cycles 9223372036854775807 > /dev/full' "$PROGRAM"

expect_exit 2 "$PROGRAM" missing
expect_text err 'no such file or folder'

expect_exit 0 "$PROGRAM" --help
expect_text out usage
