#!/bin/sh
# Adds an export of a million records with --test, half of them new, after two that it has to
# refuse. It runs in an empty folder.
set -eu
. "$(dirname "$0")/helpers.sh"

# The new records form one long chain.
awk 'BEGIN {
  print "id,label,plant,visit"
  for (n = 0; n < 500000; n++) print "k" n ",species" n % 100 ",kp" int(n / 4) ",kv" int(n / 12)
  for (n = 0; n < 500000; n++) print "n" n ",species" n % 100 ",p" int(n / 2) ",v" int((n + 1) / 2)
}' > all.csv
head -n 500001 all.csv > known.csv

"$PROGRAM" init --link plant --link visit > out
"$PROGRAM" add known.csv --trained > out

{ cat all.csv; echo 'revisit,species0,kp0,v0'; } > linked.csv
expect_refusal '500,001 new records are linked to training: revisit -[plant=kp0]- k0;' \
  timeout 60 "$PROGRAM" add linked.csv --test
sed '/^n/s/,species[0-9]*,\(p[0-9]*\)/,find-\1,\1/' all.csv > finds.csv
expect_refusal "250,000 labels with nothing to train on, starting with 'find-p0' on n0;" \
  timeout 60 "$PROGRAM" add finds.csv --test

timeout 60 "$PROGRAM" add all.csv --test > out
grep -q '^Version 2: 500000 train, 500000 test (50.0%), 0 withdrawn' out
cmp split/v1/train.csv split/v2/train.csv
