#!/bin/sh
# Tests the output and exit codes of the built program, $PROGRAM. It runs in an empty folder.
set -eu

# Runs a command, saves what it prints in the files out and err, and checks its exit code.
expect_exit() {
  expected_code=$1
  shift
  code=0
  "$@" > out 2> err || code=$?
  if [ "$code" != "$expected_code" ]; then
    echo "$*: expected exit code $expected_code, but got $code: $(cat err)"
    exit 1
  fi
}

expect_text() {
  grep -qF -- "$2" "$1" || { echo "expected '$2' in $1, but got: $(cat "$1")"; exit 1; }
}

printf 'rooms 101 are standard\nFull cleaning: at checkout\n' > rules
printf 'stay 2027-01-04 to 2027-01-06 in 101: Ada\n' > stays
printf 'Wednesday 2027-01-06\n  101  [ ] Full cleaning  Ada: checkout\n' > expected
expect_exit 0 "$PROGRAM" rules stays
diff expected out

# A list that was cut short mustn't look complete.
if [ -w /dev/full ]; then
  expect_exit 3 sh -c '"$PROGRAM" rules stays > /dev/full'
  expect_text err 'the list is incomplete'
fi

expect_exit 2 "$PROGRAM" rules missing
expect_text err 'no such file or folder'

echo 'Dust: sometimes' >> rules
expect_exit 1 "$PROGRAM" rules stays
expect_text err 'rules, line 3:'
test ! -s out
