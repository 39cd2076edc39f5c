#!/bin/sh
# Tests the output and exit codes of the built program, $PROGRAM. It runs in an empty folder.
set -eu

# Runs a command, saves what it prints in the files out and err, and checks its exit code.
expect_exit() {
  expected_code=$1
  shift
  code=0
  "$@" > out 2> err || code=$?
  if [ "$code" != "$expected_code" ]; then
    echo "$*: expected exit code $expected_code, but got $code: $(cat err)"
    exit 1
  fi
}

expect_text() {
  grep -qF -- "$2" "$1" || { echo "expected '$2' in $1, but got: $(cat "$1")"; exit 1; }
}

printf 'id,label,plant\na,oak,p\nb,oak,p\nc,oak,q\n' > records.csv
expect_exit 1 "$PROGRAM" add records.csv
expect_text err "there's no split"

expect_exit 0 "$PROGRAM" init --link plant
expect_exit 0 "$PROGRAM" add records.csv
expect_text out 'Version 1: 2 train, 1 test'
expect_exit 0 "$PROGRAM" list 1 test
diff split/v1/test.csv out

expect_exit 0 "$PROGRAM" status
expect_text out "Checksum: $(cd split/v1 && cat train.csv test.csv withdrawn.csv | sha256sum | cut -c1-64)"

expect_exit 0 "$PROGRAM" --help
expect_text out usage
