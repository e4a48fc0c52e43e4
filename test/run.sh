#!/bin/sh
# Tests the output and exit codes of the built program, $PROGRAM. It runs in an empty folder.
set -eu

# Runs a command, saves what it prints in the files out and err, and checks its exit code.
expect_exit() {
  expected_code=$1
  shift
  code=0
  "$@" > out 2> err || code=$?
  if [ "$code" != "$expected_code" ]; then
    echo "$*: expected exit code $expected_code, but got $code: $(cat err)"
    exit 1
  fi
}

expect_text() {
  grep -qF -- "$2" "$1" || { echo "expected '$2' in $1, but got: $(cat "$1")"; exit 1; }
}

cat > roll <<'END'
1700-01-01 birth Henry male
1720-01-01 creation Ash for Henry sons-first
1721-01-01 birth Anne female to Henry
1750-01-01 death Henry
END
expect_exit 0 "$PROGRAM" roll
expect_text out 'Held by Anne since 1750-01-01'

# Every write to /dev/full fails, as on a full disk.
if [ -c /dev/full ]; then
  expect_exit 3 sh -c '"$PROGRAM" roll > /dev/full'
  expect_text err 'the output is incomplete'
fi

echo '1760-01-01 death Henry' >> roll
expect_exit 1 "$PROGRAM" roll
expect_text err 'line 5: Henry is dead by then'

expect_exit 2 "$PROGRAM" missing
expect_text err 'no such file or folder'

expect_exit 0 "$PROGRAM" --help
expect_text out usage
