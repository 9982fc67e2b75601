#!/bin/sh
# Runs a large firm through the built program, $PROGRAM: 8 devices and 5,000 candidates with a
# letter, a reply and a note each, all on one shortlist. Every tenth asks to be forgotten while a
# laptop is offline.
set -eu
. "$(dirname "$0")/helpers.sh"

awk -v count="${CANDIDATES:-5000}" 'BEGIN {
  print "devices d0 d1 d2 d3 d4 d5 d6 d7"
  print "faults delay 5 loss 20 replay 50 crash 2"
  for (i = 0; i < count; i++) {
    word = i % 10 == 0 ? "secret" : "kept"
    printf "apply d%d cv%d person%d %s\n", i % 8, i, i, word
    printf "reply d%d reply%d cv%d %s\n", i % 8, i, i, word
  }

  print "run 20\nsettle"
  printf "shortlist d0 final"
  for (i = 0; i < count; i++) printf " reply%d %s", i, (i % 10 == 0 ? "secret" : "kept")
  print "\nsettle\noffline d7"
  for (i = 0; i < count; i += 10) printf "forget d%d person%d\n", i % 7, i
  print "run 20\nsettle"
  for (i = 0; i < count; i++) {
    printf "note d7 note%d final#%d %s\n", i, i + 1, (i % 10 == 0 ? "secret" : "kept")
  }

  print "report d0\nonline d7\nrun 20\nsettle\nreplay\nreport d1"
  for (d = 0; d < 8; d++) printf "show d%d\n", d
}' > story

"$PROGRAM" story > out

forgotten=$((${CANDIDATES:-5000} / 10))
expect_lines "$forgotten" ': incomplete, waiting for d7$'
expect_lines "$forgotten" ': complete, '
expect_lines 0 secret
expect_lines $((8 * 4 * forgotten)) '\[erased\]$'
expect_lines $((8 * 4 * 9 * forgotten)) 'kept"$'
