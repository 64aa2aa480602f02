#!/bin/sh
# Tests the output and exit codes of the built program, $PROGRAM. It runs in an empty folder.
set -eu

# Runs a command, saves what it prints in the files out and err, and checks its exit code.
expect_exit() {
  expected_code=$1
  shift
  code=0
  "$@" > out 2> err || code=$?
  if [ "$code" != "$expected_code" ]; then
    echo "$*: expected exit code $expected_code, but got $code: $(cat err)"
    exit 1
  fi
}

expect_text() {
  grep -qF -- "$2" "$1" || { echo "expected '$2' in $1, but got: $(cat "$1")"; exit 1; }
}

printf 'moor|ing [nautical]\n  1 a ~ for ~ed boats\n' > in
printf 'mooring [nautical]\n  1 [nautical] a mooring for moored boats\n' > expected
expect_exit 0 "$PROGRAM" in
diff expected out

expect_exit 2 "$PROGRAM" missing
expect_text err 'no such file or folder'

expect_exit 0 "$PROGRAM" --help
expect_text out usage

printf 'bow^1: front\nbow^2: knot\naft: not the <bow>\n' > in
expect_exit 1 "$PROGRAM" in
expect_text err 'in:3: the reference could mean bow^1 or bow^2'
diff /dev/null out

printf 'aft: {arrière}\n' | "$PROGRAM" --only reverse > out
expect_text out 'arrière → aft'

if [ -w /dev/full ]; then
  printf 'aft: back\n' > in
  expect_exit 3 sh -c '"$PROGRAM" in > /dev/full'
fi
