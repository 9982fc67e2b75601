#!/bin/sh
# Checks that what a request costs doesn't depend on how much else the devices hold, whatever form
# that takes. It compares runs of the built program, $PROGRAM, so it suits a machine of any speed.
set -eu

# Prints the hundredths of a second that it takes to file this many candidates' records in this
# form, and then to take this many requests one at a time.
cost() {
  awk -v form="$1" -v candidates="$2" -v requests="$3" 'BEGIN {
    print "devices d0 d1 d2"
    if (form == "queued") print "offline d2"
    for (i = 0; i < candidates; i++) printf "apply d0 cv%d person%d words\n", i, i
    if (form == "shortlist") {
      printf "shortlist d0 final"
      for (i = 0; i < candidates; i++) printf " cv%d words", i
      print "\nnote d0 overview final words"
    }

    print "settle"
    for (i = 0; i < requests; i++) printf "forget d%d person%d\nsettle\n", i % 2, i
    print "show d1"
  }' > story

  ("$PROGRAM" story > out; times) > spent
  [ "$(grep -c 'letter.*\[erased\]$' out)" = "$3" ] || { echo "wrong letters erased" >&2; exit 1; }
  awk -F '[ms]' 'NR == 2 { printf "%d\n", ($1 * 60 + $2) * 100 }' spent
}

status=0
for form in letters shortlist queued; do
  filing=$(cost $form 40000 0)
  asking=$(cost $form 4000 4000)
  both=$(cost $form 40000 4000)
  if [ "$both" -gt $((3 * (filing + asking) + 50)) ]; then
    echo "$form: filing takes $filing hundredths of a second and asking $asking, but both $both"
    status=1
  fi
done

exit $status
