#!/bin/sh
# Tests the output and exit codes of the built program, $PROGRAM. It runs in an empty folder.
set -eu

# Runs a command, saves what it prints in the files out and err, and checks its exit code.
expect_exit() {
  expected_code=$1
  shift
  code=0
  "$@" > out 2> err || code=$?
  if [ "$code" != "$expected_code" ]; then
    echo "$*: expected exit code $expected_code, but got $code: $(cat err)"
    exit 1
  fi
}

expect_text() {
  grep -qF -- "$2" "$1" || { echo "expected '$2' in $1, but got: $(cat "$1")"; exit 1; }
}

printf '== door\n* Knock -> inside\n== inside\nIt opens.\n' > story
expect_exit 0 "$PROGRAM" story
expect_text out 'turn to 2'
mv out printed

expect_exit 0 "$PROGRAM" story -o book
diff printed book

expect_exit 1 "$PROGRAM" story --limit 1 --out book
diff printed book

ln -s story link
expect_exit 2 "$PROGRAM" story -o link
expect_text err 'would overwrite the story'

expect_exit 2 "$PROGRAM" missing
expect_text err 'no such file or folder'

expect_exit 0 "$PROGRAM" --help
expect_text out usage
