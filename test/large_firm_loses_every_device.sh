#!/bin/sh
# Replaces every laptop of a large firm, through the built program, $PROGRAM. There are 8 devices and
# 5,000 candidates, and every tenth asks to be forgotten. One by one, each laptop is lost and
# retired, and a new one is set up from one that's behind. In the end the lost ones turn up.
set -eu
. "$(dirname "$0")/helpers.sh"

awk -v count="${CANDIDATES:-5000}" 'BEGIN {
  print "devices d0 d1 d2 d3 d4 d5 d6 d7"
  print "faults delay 5 loss 20 replay 50 crash 2"
  for (d = 0; d < 8; d++) {
    printf "offline d%d\n", d + 2
    for (i = d; i < count; i += 8) {
      printf "apply d%d cv%d person%d %s\n", d, i, i, (i % 10 == 0 ? "secret" : "kept")
    }

    printf "settle\noffline d%d\n", d
    printf "join d%d d%d\nonline d%d\n", d + 2, d + 8, d + 2
    printf "retire d%d d%d\n", d + 1, d
    for (i = d; i < count; i += 8) if (i % 10 == 0) printf "forget d%d person%d\n", d + 1, i
    print "run 6\nsettle"
  }

  print "report d15"
  for (d = 0; d < 8; d++) printf "online d%d\n", d
  print "run 6\nsettle\nreplay\nreport d14\nroster d13"
  for (d = 0; d < 16; d++) printf "show d%d\n", d
}' > story

"$PROGRAM" story > out

forgotten=$((${CANDIDATES:-5000} / 10))
expect_lines "$forgotten" ': closed, but not confirmed by d0 (retired)'
expect_lines "$forgotten" ': complete, '
expect_lines 8 ': in service$'
expect_lines 8 '(wiped) holds 0 records$'
expect_lines 0 secret
expect_lines $((8 * forgotten)) '\[erased\]$'
expect_lines $((8 * 9 * forgotten)) 'kept"$'
