#!/bin/sh
# Tests the output and exit codes of the built program, $PROGRAM. It runs in an empty folder.
set -eu
. "$(dirname "$0")/helpers.sh"

printf 'id,label,plant\na,oak,p\nb,oak,p\nc,oak,q\n' > records.csv
expect_refusal "there's no split" "$PROGRAM" add records.csv

expect_exit 0 "$PROGRAM" init --link plant
expect_exit 0 "$PROGRAM" add records.csv
expect_text out 'Version 1: 2 train, 1 test'
expect_exit 0 "$PROGRAM" list 1 test
diff split/v1/test.csv out

expect_exit 0 "$PROGRAM" status
expect_text out "Checksum: $(cd split/v1 && cat train.csv test.csv withdrawn.csv | sha256sum | cut -c1-64)"

expect_exit 0 "$PROGRAM" --help
expect_text out usage
