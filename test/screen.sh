#!/bin/sh
# Screens a million records, and then 100,000 that are all held back by the same long way to
# training. It runs in an empty folder.
set -eu

count() { sed -n "s/^$1: //p" report; }

# Half are known. Of the others, one in five is of a known plant. Each visit has two pictures.
awk 'BEGIN {
  srand(1)
  print "id,label,plant,visit"
  for (n = 0; n < 1000000; n++) {
    plant = n >= 500000 && rand() < 0.2 ? int(rand() * 125000) : int(n / 4)
    print "r" n ",species" plant % 100 ",p" plant ",v" int(n / 2)
  }
}' > all.csv
head -n 500001 all.csv > known.csv

"$PROGRAM" init --link plant --link visit > out
"$PROGRAM" add known.csv > out
timeout 60 "$PROGRAM" screen all.csv > kept.csv 2> report
held=$(count 'Records held back')
test "$held" -gt 1000
test "$(wc -l < report)" -eq $((4 + held))
test "$(count 'Records kept')" -eq $((1000000 - held))

# Just the records that have chains are left out, and the rest cost no test record.
awk 'NR == FNR { if (FNR > 4) held[$3] = 1; next } !($1 in held)' report FS=, all.csv | cmp - kept.csv
"$PROGRAM" add all.csv --dry-run > out
sed -n 's/,//g; /^New leaks: /p' out | grep -q ": $(count 'Test records spared') test"
"$PROGRAM" add kept.csv > out
grep -q '^No new leaks' out

# Each held-back record is at the far end of a chain of 100,000 new ones.
printf 'id,label,plant,visit\na1,oak,p0,\na2,oak,p0,\nb,oak,tested,\n' > first.csv
awk 'BEGIN {
  print "id,label,plant,visit"
  for (n = 0; n < 100000; n++) {
    print "n" n ",oak,p" int((n + 1) / 2) ",v" int(n / 2)
    print "h" n ",oak,tested,v49999"
  }
}' > chain.csv
"$PROGRAM" -d chain init --link plant --link visit > out
"$PROGRAM" -d chain add first.csv > out
timeout 30 "$PROGRAM" -d chain screen chain.csv --held > held.csv 2> report
grep -v '^n' chain.csv | cmp - held.csv
test "$(grep -c '^  b -\[plant=tested\]- h.* -\[99993 more\]- a1$' report)" -eq 100000
