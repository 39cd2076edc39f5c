#!/bin/sh
# Places 80,000 labels, which takes a second or so unless the work grows with their square. It runs
# in an empty folder.
set -eu

# One survey saw every species, and two other visits saw each.
awk 'BEGIN {
  print "id,label,visit"
  for (n = 0; n < 80000; n++) {
    print "s" n ",species" n ",survey\na" n ",species" n ",a" n "\nb" n ",species" n ",b" n
  }
}' > survey.csv

"$PROGRAM" init --link visit > out
timeout 30 "$PROGRAM" add survey.csv > out
grep -q '^Version 1: 160000 train, 80000 test' out
