# Reviews

## 2027-01-07, at 366930f
I found no wrong answer, panic or leak of erased text. I found one bug of cost.

### What I tried
- 30,000 random scripts through the built program, with every command and fault, and up to 8
  devices. After each step, every `show` and `report` was checked against a separate model: no text
  is left once any report says complete, complete stays complete, other people's text stays as
  written, and the devices in service agree after `settle`. None failed.
- CRLF, a byte-order mark, bad UTF-8, control characters, empty text, text with `#`, `$`, `>` or
  `[erased]`, a script cut short, its own output as a script, a full disk, and the extreme faults.
- A 50 MB letter, chains of 50,000 replies and of 50,000 copies, and one person asking 1,000 times,
  each under a second. Firms of 30 to 300 devices.
- Each gap below.

### Bug: 100 laptops and 500 requests take 2 minutes and 15 GB
Input:

    awk 'BEGIN {
      printf "devices"; for (d = 0; d < 100; d++) printf " d%d", d; print ""
      for (i = 0; i < 500; i++) printf "apply d%d cv%d p%d words\n", i % 100, i, i
      for (i = 0; i < 500; i++) printf "forget d%d p%d\n", i % 100, i
      print "run 12\nsettle\nreport d0"
    }' | tmp/main

It should report 500 complete erasures in seconds, on an ordinary computer. That's 500 one-word
letters and no faults, and nothing limits the number of devices. The report was right, but took
126 s and 15 GB, and `run 12` counted 21 million packets. Without `run 12`, 30 devices take 4 s and
0.5 GB, and 60 take 27 s and 3.2 GB.

A smaller firm gets there by growing. With 8 devices and those 500 erasures already complete, 32
`join`s, each followed by `settle`, take 48 s and 6.5 GB. README.md says that a join is costly, but
gives figures for 8 laptops only. Rule 9 in NOTES.md fixes the packet counts of scripts like the
first, so the owner may have to relax it, or else state a largest firm.

### For the owner to decide
Each of these looks deliberate, and could hurt someone. In the scripts, `;` is a line break, and
each begins `devices o b c`.

1. **A lost laptop can wipe the whole firm, after it's been retired.**
   `apply o cv ada x; settle; offline b; retire o b; settle; retire b o; retire b c; online b;
   settle` wipes all three. With `join b thief` in place of b's two `retire`s, thief is in service
   and gets new letters, even while b stays offline. Should a retired device's orders count?
2. **Retiring a working laptop can lose letters, with no warning.** Nothing waits for its queue to
   empty. Even a letter that has reached a device in service can go:
   `offline o; apply b cv ada x; settle; offline b; retire c b; retire o c; online o; settle;
   online b; settle` leaves cv nowhere, though c had it. Rule 7 in NOTES.md reads as if that can't
   happen. Should a wipe wait, or should the rule say less?
3. **A request can be lost with a laptop.** After `apply o cv ada x; settle; offline b;
   forget b ada; retire o b; settle`, o knows of 0 erasures and keeps her letter. If she had been
   erased once before and applied again, a report shows only `(ada): complete` while her second
   letter can still be read. That's so whenever the second request is on an offline laptop.
4. **A note on a whole shortlist can outlive the person it's about.** With Ada and Bob on `final`,
   `forget o ada; settle; note o n final "Ada beats Bob"` is kept, as derived from Bob alone, and
   her erasure is complete. Before that `settle`, the same note is erased. A shortlist entry that
   cites `final` is kept too. So is any text about her that cites none of her records.
5. **New work can be erased with no warning.** `apply o cv ada x; forget o ada; reapply o cv2 cv`
   succeeds, and stores cv2 as `[erased]`, though o has the marker and could have refused. A copy
   that's made offline goes too, even if she has applied afresh, and so does a `letter` after the
   request. The recruiter thinks that she has applied. This is the open question in NOTES.md.
6. **"Closed" can hide a working laptop that has the text.** After `apply o cv ada x; settle;
   offline b; retire o b; join b e; offline e; forget o ada; settle`, the report names only b.
7. **People are matched by exact name.** `forget o ada` is complete while the letter of `Ada` stays,
   and two people who are both `ada` are erased together.
8. **An erased note can link an old application to a fresh one.** `show` still prints
   `note n from cv,cv2: [erased]`, beside the readable cv2.
9. **"Complete" doesn't cover the network.** A delayed packet can still hold her words. It's
   scrubbed when it arrives.
