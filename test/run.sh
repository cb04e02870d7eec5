#!/bin/sh
# Tests the output and exit codes of the built program, $PROGRAM. It runs in an empty folder.
set -eu

# Runs a command, saves what it prints in the files out and err, and checks its exit code.
expect_exit() {
  expected_code=$1
  shift
  code=0
  "$@" > out 2> err || code=$?
  if [ "$code" != "$expected_code" ]; then
    echo "$*: expected exit code $expected_code, but got $code: $(cat err)"
    exit 1
  fi
}

expect_text() {
  grep -qF -- "$2" "$1" || { echo "expected '$2' in $1, but got: $(cat "$1")"; exit 1; }
}

expect_exit 2 "$PROGRAM" editors
expect_text err 'no such file or folder'

cp "$(dirname "$0")/../example/publishers.txt" .
expect_exit 0 "$PROGRAM" editors
expect_text out 'Ann Lee'

expect_exit 0 "$PROGRAM" add salt --title 'The Salt Road' --author 'Ida Frost'
expect_exit 0 "$PROGRAM" submit salt ann cleo dev --on 2025-03-03
expect_exit 0 "$PROGRAM" declined salt dev
expect_exit 1 "$PROGRAM" submit salt dev --anyway
expect_text err 'dev has declined it'

# Of several runs at once, just one drafts the notice.
expect_exit 0 "$PROGRAM" offered salt ann
for n in 1 2 3 4 5 6; do "$PROGRAM" run > "run$n" & done
wait
test "$(cat run? | grep -c 'a notice to cleo')" = 6
test "$(cat run? | grep '^To: ')" = 'To: Cleo Marsh <cleo@gull.example>'

expect_exit 0 "$PROGRAM" --help
expect_text out usage
