#!/bin/sh
# Tests the output and exit codes of the built program, $PROGRAM. It runs in an empty folder.
set -eu

# Runs a command, saves what it prints in the files out and err, and checks its exit code.
expect_exit() {
  expected_code=$1
  shift
  code=0
  "$@" > out 2> err || code=$?
  if [ "$code" != "$expected_code" ]; then
    echo "$*: expected exit code $expected_code, but got $code: $(cat err)"
    exit 1
  fi
}

expect_text() {
  grep -qF -- "$2" "$1" || { echo "expected '$2' in $1, but got: $(cat "$1")"; exit 1; }
}

options='--tolerance 100 --from field@example.com --to geo@example.com --dry-run'
echo '{"contours": []}' > mon.json
echo '{"contours": [{"level_cm": 50, "label": "A", "vertices": [[0, 0], [3, 0], [0, 3]]}]}' > tue.json
expect_exit 0 "$PROGRAM" mon.json tue.json $options
expect_text out '50 cm "A" appeared'
expect_text out 'New area: 4.5 cm²'

expect_exit 1 sh -c '"$@" > /dev/full' sh "$PROGRAM" mon.json tue.json $options
expect_text err 'output was lost'

expect_exit 2 "$PROGRAM" missing tue.json $options
expect_text err 'no such file or folder'

expect_exit 0 "$PROGRAM" --help
expect_text out usage
expect_text out '--units'
