#!/bin/sh
# Replaces a laptop 50 times in a firm of three that has 500 complete erasures, through the built
# program, $PROGRAM.
set -eu
. "$(dirname "$0")/helpers.sh"

awk 'BEGIN {
  print "devices d0 d1 d2"
  for (i = 0; i < 500; i++) printf "apply d0 cv%d person%d secret\nforget d0 person%d\n", i, i, i
  for (d = 2; d < 52; d++) printf "settle\njoin d%d d%d\nretire d%d d%d\n", d, d + 1, d, d - 2
  print "settle\nreport d52\nroster d52\nshow d52"
}' > story

# It takes about a second. The rest is room for a slow machine.
(ulimit -t 15; "$PROGRAM" story > out) || { echo "it failed, or took over 15 seconds"; exit 1; }

expect_lines 500 ': complete, '
expect_lines 50 ': wiped$'
expect_lines 3 ': in service$'
expect_lines 500 '\[erased\]$'
