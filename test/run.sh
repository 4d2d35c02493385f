#!/bin/sh
# Tests the output and exit codes of the built program, $PROGRAM. It runs in an empty folder.
set -eu

# Runs a command, saves what it prints in the files out and err, and checks its exit code.
expect_exit() {
  expected_code=$1
  shift
  code=0
  "$@" > out 2> err || code=$?
  if [ "$code" != "$expected_code" ]; then
    echo "$*: expected exit code $expected_code, but got $code: $(cat err)"
    exit 1
  fi
}

expect_text() {
  grep -qF -- "$2" "$1" || { echo "expected '$2' in $1, but got: $(cat "$1")"; exit 1; }
}

printf '@copy A\n@copy B\nWe left {A: Venice | B: Genoa}.\n' > in
echo 'We left Genoa.' > expected
expect_exit 0 "$PROGRAM" recover B in
diff expected out

printf '@copy A\n@copy B\nWe left {A: Venice}.\n' > incomplete
expect_exit 1 "$PROGRAM" recover A incomplete
expect_text err 'incomplete:3:9: B has no reading here; if it omits these words, add "| B:"'

expect_exit 2 "$PROGRAM" recover A missing
expect_text err 'no such file or folder'

if [ -w /dev/full ]; then
  expect_exit 3 sh -c '"$PROGRAM" recover B in > /dev/full'
  expect_text err 'the output is incomplete'
fi

expect_exit 0 "$PROGRAM" --help
expect_text out usage
