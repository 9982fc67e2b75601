# Reviews

## 2027-01-07, at 366930f
I found no wrong answer, panic or leak of erased text. I found one bug of cost.

### What I tried
- 30,000 random scripts through the built program, with every command and fault, and up to 8
  devices. After each step, every `show` and `report` was checked against a separate model: no text
  is left once any report says complete, complete stays complete, other people's text stays as
  written, and the devices in service agree after `settle`. None failed.
- CRLF, a byte-order mark, bad UTF-8, control characters, empty text, text with `#`, `$`, `>` or
  `[erased]`, a script cut short, its own output as a script, a full disk, and the extreme faults.
- A 50 MB letter, chains of 50,000 replies and of 50,000 copies, and one person asking 1,000 times,
  each under a second. Firms of 30 to 300 devices.
- Each gap below.

### Bug: 100 laptops and 500 requests take 2 minutes and 15 GB
Input:

    awk 'BEGIN {
      printf "devices"; for (d = 0; d < 100; d++) printf " d%d", d; print ""
      for (i = 0; i < 500; i++) printf "apply d%d cv%d p%d words\n", i % 100, i, i
      for (i = 0; i < 500; i++) printf "forget d%d p%d\n", i % 100, i
      print "run 12\nsettle\nreport d0"
    }' | tmp/main

It should report 500 complete erasures in seconds, on an ordinary computer. That's 500 one-word
letters and no faults, and nothing limits the number of devices. The report was right, but took
126 s and 15 GB, and `run 12` counted 21 million packets. Without `run 12`, 30 devices take 4 s and
0.5 GB, and 60 take 27 s and 3.2 GB.

A smaller firm gets there by growing. With 8 devices and those 500 erasures already complete, 32
`join`s, each followed by `settle`, take 48 s and 6.5 GB. README.md says that a join is costly, but
gives figures for 8 laptops only. Rule 9 in NOTES.md fixes the packet counts of scripts like the
first, so the owner may have to relax it, or else state a largest firm.

### For the owner to decide
Each of these looks deliberate, and could hurt someone. In the scripts, `;` is a line break, and
each begins `devices o b c`.

1. **A lost laptop can wipe the whole firm, after it's been retired.**
   `apply o cv ada x; settle; offline b; retire o b; settle; retire b o; retire b c; online b;
   settle` wipes all three. With `join b thief` in place of b's two `retire`s, thief is in service
   and gets new letters, even while b stays offline. Should a retired device's orders count?
2. **Retiring a working laptop can lose letters, with no warning.** Nothing waits for its queue to
   empty. Even a letter that has reached a device in service can go:
   `offline o; apply b cv ada x; settle; offline b; retire c b; retire o c; online o; settle;
   online b; settle` leaves cv nowhere, though c had it. Rule 7 in NOTES.md reads as if that can't
   happen. Should a wipe wait, or should the rule say less?
3. **A request can be lost with a laptop.** After `apply o cv ada x; settle; offline b;
   forget b ada; retire o b; settle`, o knows of 0 erasures and keeps her letter. If she had been
   erased once before and applied again, a report shows only `(ada): complete` while her second
   letter can still be read. That's so whenever the second request is on an offline laptop.
4. **A note on a whole shortlist can outlive the person it's about.** With Ada and Bob on `final`,
   `forget o ada; settle; note o n final "Ada beats Bob"` is kept, as derived from Bob alone, and
   her erasure is complete. Before that `settle`, the same note is erased. A shortlist entry that
   cites `final` is kept too. So is any text about her that cites none of her records.
5. **New work can be erased with no warning.** `apply o cv ada x; forget o ada; reapply o cv2 cv`
   succeeds, and stores cv2 as `[erased]`, though o has the marker and could have refused. A copy
   that's made offline goes too, even if she has applied afresh, and so does a `letter` after the
   request. The recruiter thinks that she has applied. This is the open question in NOTES.md.
6. **"Closed" can hide a working laptop that has the text.** After `apply o cv ada x; settle;
   offline b; retire o b; join b e; offline e; forget o ada; settle`, the report names only b.
7. **People are matched by exact name.** `forget o ada` is complete while the letter of `Ada` stays,
   and two people who are both `ada` are erased together.
8. **An erased note can link an old application to a fresh one.** `show` still prints
   `note n from cv,cv2: [erased]`, beside the readable cv2.
9. **"Complete" doesn't cover the network.** A delayed packet can still hold her words. It's
   scrubbed when it arrives.

## 2027-01-07, a second look, at f20a305
I found one wrong answer, which needs a lost packet and a lost laptop, and two more bugs of cost.

### What I tried
- The promises that older scripts print what they did, by building the program as it was before
  `join` (fb79fc6) and before `reapply` (fb3caca). 4,000 random faulty scripts all printed the same.
- In 2,200 of those, up to 10 devices set up and retired others, under long delays and heavy loss.
  `settle` always ended, a retirement that a device in service knew of reached the retired one if
  it could, and the devices in service had the same text and reports.
- Requests of which just a part leaves a laptop that's then lost, each under 400 seeds.
- A script behind a link, a looping link or a pipe, one replaced while it runs, and one fed a line
  at a time. Names that are also commands, and Persian, Hebrew and emoji. A direction mark is shown
  as U+FFFD, as a control character is.
- Long lives: many replacements, retiring a busy laptop, 50,000 `settle`s, a million faulty ticks,
  and notes on a shortlist of 5,000.

### Bug 1: a request is lost although its empty slot left the retired laptop
TICKET.md and NOTES.md both say that such a request survives. If the slot draws on two ids, only one
of them does. In these scripts, `;` is a line break. With `--seed 2`:

    devices o b; apply o cv ada A; apply o cv2 bob B; settle; note b n cv,cv2 N
    forget b ada; forget b bob; faults loss 50; run 3
    offline b; retire o b; settle; report o; show o

The slot of `n` reaches o, and b's own report lists it under both Ada and Bob. So o should know of 2
erasures, and erase cv2. It knows only of Ada's, and keeps `letter cv2: "B"` for good. That happens
with 87 of the 175 seeds up to 400 in which the slot arrives. Without `forget b ada`, Bob's request
survives in all 194.

It's also lost when it was Bob's request alone that erased the note. With `--seed 16`, b has only
his marker, yet o ends with only Ada's, and with his letter:

    devices o b c; apply o cv ada A; apply o cv2 bob B; settle
    offline o; note c m cv M; forget c ada; faults loss 50; run 3; offline c; settle
    note b n cv,cv2 N; forget b bob; online o; run 3; report b
    offline b; retire o b; retire o c; settle; report o; show o

And half of one person's request can survive, so that the report misleads. With `--seed 5`:

    devices o b c; apply o cv ada Old; settle; offline c; forget c ada; retire o c
    apply o cv2 ada New; settle; note b n cv,cv2 N; forget b ada; faults loss 50; run 3
    offline b; retire o b; settle; report o; show o

The request on b covers both her letters, so both should go. o's report has one erasure,
`(ada): closed, but not confirmed by b (retired), c (retired)`, while o itself still holds
`letter cv2: "New"`.

### Bug 2: replacing laptops takes minutes and over 13 GB, in a firm of three
This is like the first review's bug, but stating a largest firm wouldn't cover it, since no more
than four laptops are ever in service. Nor does rule 9 fix its packet counts.

    awk 'BEGIN {
      print "devices d0 d1 d2"
      for (i = 0; i < 500; i++) printf "apply d0 cv%d p%d words\nforget d0 p%d\n", i, i, i
      for (d = 2; d < 52; d++) printf "settle\njoin d%d d%d\nretire d%d d%d\n", d, d + 1, d, d - 2
      print "settle\nreport d52"
    }' | tmp/main

It should report 500 complete erasures in seconds, since they were all complete before the first
`join`. I stopped it at 107 s and 13.7 GB, with nothing printed. Ten replacements take 1 s and
0.1 GB, and 30 take about 22 s and 2.9 GB.

One `retire` can be costly too, with no erasures at all. With 60 devices, 5,000 one-word letters
filed on d0 and settled take 0.7 s and 0.3 GB. Adding `retire d1 d0; settle` makes that 33 s and
10 GB, though every device already has every letter.

### Bug 3: requests that come one at a time take 100 s in a large store
README.md names this cost, but gives only a figure of 5 seconds.

    awk 'BEGIN {
      print "devices d0 d1 d2 d3 d4 d5 d6 d7"
      for (i = 0; i < 40000; i++) printf "apply d%d cv%d p%d words\n", i % 8, i, i
      print "settle"
      for (i = 0; i < 5000; i++) printf "forget d0 p%d\nsettle\n", i
      print "report d0"
    }' | tmp/main

Each request erases one letter, so this should take seconds. It reports 5,000 complete erasures,
rightly, after 102 s. With one `settle` after all the requests, it takes 2 s.
