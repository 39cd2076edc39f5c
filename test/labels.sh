#!/bin/sh
# Places 80,000 labels in groups of many shapes. Each takes a second or so, unless the work grows
# with the square of the labels. It runs in an empty folder.
set -eu

species=80000

# Each survey saw every species, and each species was also seen on some visits of its own. A survey
# may end with a find, a label that's nowhere else and so keeps it in training.
check_shape() {
  surveys=$1 visits=$2 finds=$3
  awk -v species=$species -v surveys="$surveys" -v visits="$visits" -v finds="$finds" 'BEGIN {
    print "id,label,visit"
    for (n = 0; n < species; n++) {
      for (s = 0; s < surveys; s++) print "s" s "-" n ",species" n ",survey" s
      for (v = 0; v < visits; v++) print "v" v "-" n ",species" n ",visit" v "-" n
    }
    for (s = 0; s < surveys * finds; s++) print "s" s "-last,find" s ",survey" s
  }' > records.csv

  untested=$((surveys * finds))
  if [ "$visits" = 0 ] && { [ "$surveys" = 1 ] || [ "$finds" = 1 ]; }; then
    untested=$((untested + species))
  fi

  rm -rf split
  "$PROGRAM" init --link visit > out
  timeout 30 "$PROGRAM" add records.csv > out &&
    grep -q "with $untested missing from test and 0 from train" out ||
    { echo "slow or wrong with $surveys surveys, $visits visits and $finds finds"; exit 1; }
}

for surveys in 1 2; do
  for visits in 0 1 2; do
    for finds in 0 1; do check_shape $surveys $visits $finds; done
  done
done
