#!/bin/sh
# Takes requests one at a time, through the built program, $PROGRAM. There are 8 devices and 40,000
# candidates with a letter each, and 5,000 of them ask, with a `settle` after each.
set -eu
. "$(dirname "$0")/helpers.sh"

awk 'BEGIN {
  print "devices d0 d1 d2 d3 d4 d5 d6 d7"
  for (i = 0; i < 40000; i++) {
    printf "apply d%d cv%d person%d %s\n", i % 8, i, i, (i < 5000 ? "secret" : "kept")
  }

  print "settle"
  for (i = 0; i < 5000; i++) printf "forget d0 person%d\nsettle\n", i
  print "report d0\nshow d7"
}' > story

# It takes a few seconds. The rest is room for a slow machine.
(ulimit -t 40; "$PROGRAM" story > out) || { echo "it failed, or took over 40 seconds"; exit 1; }

expect_lines 5000 ': complete, '
expect_lines 5000 '\[erased\]$'
expect_lines 35000 'kept"$'
