#!/bin/sh
# Tests the output and exit codes of the built program, $PROGRAM. It runs in an empty folder.
set -eu

# Runs a command, saves what it prints in the files out and err, and checks its exit code.
expect_exit() {
  expected_code=$1
  shift
  code=0
  "$@" > out 2> err || code=$?
  if [ "$code" != "$expected_code" ]; then
    echo "$*: expected exit code $expected_code, but got $code: $(cat err)"
    exit 1
  fi
}

expect_text() {
  grep -qF -- "$2" "$1" || { echo "expected '$2' in $1, but got: $(cat "$1")"; exit 1; }
}

expect_exit 0 "$PROGRAM" sample -o whole.qpln
expect_exit 3 "$PROGRAM" sample -o whole.qpln
expect_text err exists

expect_exit 0 "$PROGRAM" estimates whole.qpln
expect_text out '#7 Scan [refunds]: 41x too high'

mkdir copies
expect_exit 0 "$PROGRAM" sample -o old.qpln --revision 1 --without-worker 2
expect_exit 0 "$PROGRAM" redact "$PWD/old.qpln" --out=copies/safe.qpln
expect_exit 0 "$PROGRAM" show copies/safe.qpln
expect_text out 'Time over all workers: >=1,210.200 ms'

expect_exit 0 "$PROGRAM" sample -o copies/fast.qpln --fast
expect_exit 0 "$PROGRAM" redact whole.qpln --like copies/fast.qpln -o after.qpln
expect_exit 0 "$PROGRAM" redact copies/fast.qpln -o before.qpln
expect_exit 0 "$PROGRAM" compare before.qpln after.qpln
expect_text out "Filter [column_1, 'value_2', column_3, 'value_17'] (values differ)"
expect_exit 1 "$PROGRAM" compare whole.qpln /dev/null
expect_text err /dev/null
expect_exit 3 "$PROGRAM" compare copies whole.qpln
expect_text err copies

expect_exit 1 "$PROGRAM" show /dev/null
expect_exit 2 "$PROGRAM" show whole.qpln --factor 1
expect_exit 3 "$PROGRAM" show missing
expect_text err 'no such file or folder'

expect_exit 0 "$PROGRAM" --help
expect_text out usage
