#!/bin/sh
# Has each of a large firm's 5,000 candidates reapply twice, through the built program, $PROGRAM.
# Every tenth asks to be forgotten in between, and the second copy is made on an offline laptop.
set -eu
. "$(dirname "$0")/helpers.sh"

awk -v count="${CANDIDATES:-5000}" 'BEGIN {
  print "devices d0 d1 d2 d3 d4 d5 d6 d7"
  print "faults delay 5 loss 20 replay 50 crash 2"
  for (i = 0; i < count; i++) {
    printf "apply d%d cv%d person%d %s\n", i % 8, i, i, (i % 10 == 0 ? "secret" : "kept")
  }

  print "run 20\nsettle"
  for (i = 0; i < count; i++) printf "reapply d%d second%d cv%d\n", (i + 1) % 8, i, i
  print "run 20\nsettle\noffline d7"
  for (i = 0; i < count; i += 10) printf "forget d%d person%d\n", i % 7, i
  print "run 20\nsettle"
  for (i = 0; i < count; i++) printf "reapply d7 third%d second%d\n", i, i
  print "online d7\nrun 20\nsettle\nreplay\nreport d1"
  for (d = 0; d < 8; d++) printf "show d%d\n", d
}' > story

"$PROGRAM" story > out

forgotten=$((${CANDIDATES:-5000} / 10))
expect_lines "$forgotten" ': complete, '
expect_lines $((3 * forgotten)) '^    erased letter '
expect_lines 0 secret
expect_lines $((8 * 3 * forgotten)) '\[erased\]$'
expect_lines $((8 * 3 * 9 * forgotten)) 'kept"$'
