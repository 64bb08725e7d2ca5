#!/bin/sh
# Runs the built program on sketches that are far larger than any building's, each in its own way:
# in walls, layers, rounded lengths, lengths between corners, and other marks.
set -eu
. "$(dirname "$0")/helpers.sh"

# A block of 60 by 60 garages, each 99,999 feet square, with every wall measured. That's 7,320 walls.
# The top left wall is given the length $1, and the one below it $2.
block() {
  awk -v first="$1" -v second="$2" 'BEGIN {
    for (row = 0; row <= 60; row++) {
      for (column = 0; column < 60; column++) {
        printf "+--%s--", (column > 0 || row > 1) ? 99999 : (row == 0) ? first : second
      }
      print "+"
      if (row == 60) break
      for (column = 0; column < 60; column++) printf "| GARAGE  "
      print "|"
      for (column = 0; column <= 60; column++) printf "99999     "
      print ""
      for (column = 0; column <= 60; column++) printf "|         "
      print ""
    }
  }'
}

block 99999 99999 > agreeing
expect_exit 0 "$PROGRAM" agreeing
grep -q 'Footprint .* 35,999,280,003,600.00  5,183,896,320,518,400$' out

# The first column's 60 garages rest on the conflict, and the others don't.
block 99998 99997 > conflicting
expect_exit 1 "$PROGRAM" conflicting
test "$(grep -c '^CONFLICT' out)" = 1
test "$(grep -c 'GARAGE  *garage  *1  *conflict' out)" = 60
test "$(grep -c 'GARAGE  *garage  *1  *9,999,800,001.00' out)" = 3540

# A section of 20,000 layers, each with the most floors that there may be.
awk 'BEGIN {
  print "+------99999------+"
  for (layer = 1; layer < 20000; layer++) print "| 999 STORY OVER  |"
  print "| 998 3/4 ST BSMT |"
  print "99999             |"
  print "|                 |"
  print "+-----------------+"
}' > tall
expect_exit 0 "$PROGRAM" tall
grep -q '^  house  *9,999,800,001.00  199,786,014,219,779,001.00$' out
grep -q '^  basement  *0.00  *9,987,300,250,998.75$' out

# Two rows of 1,000 walls in tenths of a foot. The lower begins with the lengths $1 and $2.
rows() {
  awk -v first="$1" -v second="$2" 'BEGIN {
    for (wall = 0; wall < 1000; wall++) printf "+-99998.3-"
    printf "+\n|%9999s|\n+-%s-+-%s-", "", first, second
    for (wall = 2; wall < 1000; wall++) printf "+-99998.3-"
    print "+"
  }'
}

# These add up as typed, and are an inch out once they're rounded.
rows 99998.0 99998.6 > rounded
expect_refusal rounded "line 3, column 13: 99998.6 can't be taken to the nearest inch"

# These are out either way.
rows 99998.0 99998.5 > wrong
expect_exit 1 "$PROGRAM" wrong
test "$(grep -c '^CONFLICT' out)" = 1

# A notch that's 20,000 rows deep, with a length between two corners in every other row. Each of
# those is outdoors, and is beside no wall but the notch's sides. The notch's mouth is $1.
notch() {
  awk -v mouth="$1" 'BEGIN {
    printf "+-------+%s+-------+\n", mouth
    for (row = 0; row < 10000; row++) print "|       |    |       |\n|       + 12 +       |"
    print "|       |    |       |\n|       +----+       |\n|                    |"
    print "+--------------------+"
  }'
}

notch '    ' > open
expect_refusal open '12 is equally near'
notch '----' > closed
expect_refusal closed 'line 3, column 11: 12 fills the gap'

# A wall of dots that's 20,000 rows long, through as many lengths.
awk 'BEGIN {
  print "+-----------+"
  for (row = 0; row < 10000; row++) print "|     .     |\n|    12     |"
  print "+-----------+"
}' > dotted
expect_refusal dotted 'line 2, column 7: a line of marks'
