#!/bin/sh
# Runs a million records through each command, and then the longest chain of links that 200,000 can
# make. It runs in an empty folder.
set -eu
. "$(dirname "$0")/helpers.sh"

# Each visit has 12 pictures of 3 plants. One plant in 50 was seen on an earlier visit.
awk 'BEGIN {
  srand(1)
  for (n = 0; n < 1000000; n++) {
    file = "month" (1 + int(n / 250000)) ".csv"
    if (n % 250000 == 0) print "id,label,plant,visit" > file
    if (n % 4 == 0) plant = rand() < 0.02 ? int(rand() * n / 4) : n / 4
    print "r" n ",species" int(5000 / (1 + plant % 4999)) ",p" plant ",v" int(n / 12) > file
  }
}'

"$PROGRAM" init --link plant --link visit > out
for month in 1 2 3 4; do "$PROGRAM" add "month$month.csv" > out; done
grep -q '^Version 4: .* test (\(19\|20\)\.' out
grep -q '^New leaks: ' out
test "$(cat split/v4/train.csv split/v4/test.csv split/v4/withdrawn.csv | wc -l)" -eq 1000003

# A test record shares no plant and no visit with a record on either of the other lists.
awk -F, '
  FNR == 1 { next }
  FILENAME ~ /test/ { tested[$1] = 1; next }
  {
    side = ($1 in tested) ? "test" : "other"
    for (i = 3; i <= 4; i++) {
      if (($i in sides) && sides[$i] != side) { print $i " is on both sides"; exit 1 }
      sides[$i] = side
    }
  }' split/v4/test.csv month1.csv month2.csv month3.csv month4.csv

"$PROGRAM" list 1 test | cmp - split/v1/test.csv
"$PROGRAM" list 4 train | cmp - split/v4/train.csv
"$PROGRAM" compare 4 4 2> err | cmp - split/v4/test.csv
"$PROGRAM" status > out
grep -q '^Version 4 of 4' out

# A late column needs every record, and each of a million numbers keeps its spelling.
awk 'NR == 1 { print $0 ",frame" } FNR > 1 { print $0 "," ++n }' month[1-4].csv > all.csv
head -n 250001 all.csv > some.csv
expect_refusal 'missing 750,000 records, starting with r250000' "$PROGRAM" add some.csv --link frame
"$PROGRAM" add all.csv --link frame > out
grep -q '^New link values on known records: 1000000' out
printf 'id,label,plant,visit,frame\nlate,oak,,,1000000.0\n' > late.csv
expect_refusal "another spelling of '1000000'" "$PROGRAM" add late.csv

# So does each of a million ids, when every one comes back with a zero-width space.
awk 'NR > 1 { sub(/,/, "\342\200\213,") } { print }' all.csv > pasted.csv
expect_refusal "line 2: the id 'r0<U+200B>' is another spelling of 'r0'" "$PROGRAM" add pasted.csv

# A list that has lost just its last line is noticed.
sed '$d' split/v4/train.csv > split/v5/train.csv
expect_refusal v5/train.csv "$PROGRAM" status

# Two chains of 100,000 records end up on opposite sides, and then one record joins their ends.
awk 'BEGIN {
  print "id,label,plant,visit"
  for (n = 0; n < 100000; n++) {
    print "a" n ",oak,ap" int(n / 2) ",av" int((n + 1) / 2)
    print "b" n ",oak,bp" int(n / 2) ",bv" int((n + 1) / 2)
  }
}' > chains.csv
printf 'id,label,plant,visit\nbridge,oak,ap0,bv0\n' > bridge.csv
"$PROGRAM" -d chains init --link plant --link visit > out
"$PROGRAM" -d chains add chains.csv > out
"$PROGRAM" -d chains add bridge.csv > out
grep -q '^Version 2: 100001 train, 0 test, 100000 withdrawn' out
test "$(wc -l < chains/v2/leaks.csv)" -eq 100001
