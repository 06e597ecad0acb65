#!/bin/sh
# Tests the output and exit codes of the built program, $PROGRAM. It runs in an empty folder.
set -eu

# Runs a command, saves what it prints in the files out and err, and checks its exit code.
expect_exit() {
  expected_code=$1
  shift
  code=0
  "$@" > out 2> err || code=$?
  if [ "$code" != "$expected_code" ]; then
    echo "$*: expected exit code $expected_code, but got $code: $(cat err)"
    exit 1
  fi
}

expect_text() {
  grep -qF -- "$2" "$1" || { echo "expected '$2' in $1, but got: $(cat "$1")"; exit 1; }
}

examples=$(dirname "$0")/../examples
expect_exit 0 "$PROGRAM" "$examples/season.json" "$examples/events.json"
diff "$examples/report.txt" out

expect_exit 0 "$PROGRAM" "$examples/season.json" "$examples/events.json" --json
expect_text out '"carried":{"achieng":-2100,"baraka":-4569}'

echo '[{"type": "close", "id": "2026"}]' > close.json
expect_exit 0 "$PROGRAM" "$examples/season.json" close.json --handover
echo '{"id":"2026","pools":{"fine":10000,"standard":9000},"balances":{}}' | diff - out
expect_exit 1 "$PROGRAM" "$examples/season.json" --handover

expect_exit 2 "$PROGRAM" missing
expect_text err 'no such file or folder'

with_no_output() { "$@" >&-; }
expect_exit 3 with_no_output "$PROGRAM" "$examples/season.json"
expect_text err 'the output is incomplete'

expect_exit 0 "$PROGRAM" --help
expect_text out usage
