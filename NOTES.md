# Notes
README.md explains the terms, and has the rules that a new user needs.

## Rules that must always hold
1. An erasure is reported complete only when every device has confirmed it or been wiped, even one
   that the reporter hasn't heard of. Once a device reports it complete, it stays so there, whoever
   joins.
2. A device that has confirmed holds nothing derived from the candidate, in its records or its
   queued messages, and never does again, whatever is delayed, replayed or crashed.
3. Once a device has the marker, nothing derived from the candidate is newly stored or sent by it,
   or given to a device that it sets up, however many steps lie between the record and the letter.
4. Short of wiping a device, nothing is erased unless it's derived from someone who asked. Other
   candidates' shortlist entries keep their text and their place.
5. A marker says nothing about the person. It holds only opaque identifiers.
6. A fresh application starts clean: the old erasure doesn't touch it, and it revives nothing.
7. Once every device can be reached, every erasure completes, and every record arrives at every
   device in service, unless every copy of it was wiped.
8. Only a retired device is wiped, and it never holds a record again, whatever is delayed, replayed
   or crashed.
9. If, after `settle`, every device that a roster shows in service can be reached, they all have the
   same records and markers, and none is waiting for another.
10. `reapply` changes no record that was already there, and never files one that's already erased.
11. If an empty slot reaches a device that stays in service, every request that it stands for
    survives.
12. A wiped device still passes on all that it knew when it was wiped.

## Other rules
### Candidates and their ids
- A candidate keeps one id, however often they apply, until they ask to be forgotten. They quote it
  in each letter. A request covers every id that they've had, with a marker for each, and any device
  can take it.
- In a script, the same person is whoever has exactly the same name. So `Ada` and `ada` need a
  request each, and two people who are both `ada` are erased together.
- A `letter` after the request, with no fresh application, is under the old id, and is erased.
- What `reapply` files is derived from the same candidate as its letter, though it names no source.
  It's never a fresh application, so it doesn't change the id that a later `letter` goes under.
  Unless a request covers its letter, it leaves the devices just as `apply` would.

### Writing
- A device can only cite records that have reached it. Records are never edited.
- A shortlist entry draws on exactly one candidate, or is refused. Notes and replies may draw on
  several, and go when any one does. One person's old and fresh applications count as two here.
- Citing a whole shortlist cites the entries that can still be read on that device, or all of them
  if none can. So a note on it is kept if it's written after the sweep, whatever it says of Ada.
- A reply quotes its sources' own lines, and not what they quoted. A source that's cited twice is
  quoted twice.
- A reply, a note or an entry that's written from an erased source is stored as already erased, with
  no mistake.
- The LETTER of `reapply` is a record's plain name, so `cv#1` and `cv,cv2` name no record.

### Empty slots
- An empty slot keeps its kind, its author, its sources and its opaque ids, even if those link an
  old application to a fresh one. Markers are kept for good.
- An empty slot stands for every request that its sender had heard of, by a marker or another slot,
  against the ids that it draws on. It stands for no other id, even of the same person, because
  sending a person's ids together would link their applications. A device takes those requests as
  markers once it knows of any retirement.

### What's sent to whom
- Markers, confirmations and news of devices are passed on by anyone, even to retired devices. Any
  packet brings all that its sender knew of devices, so a retired device can hear from any.
- Once a device has stopped sending a marker to another, only a new confirmation makes it start
  again. A crash doesn't, and nor does hearing of a join or a retirement.
- A record travels only from its author, until that's retired, and then from any device that has it
  and has heard. Such a device queues it for each device in service, even one that may have it
  already, but not for the one that it has just come from.
- A new device starts with its sponsor's records, in the same order, and with nothing queued but a
  copy of what its sponsor still has queued of retired devices' records. Its sponsor queues no old
  record for it. Every other device, on hearing of it, queues all its own records and those of
  retired devices, since it can't tell which it was given.
- A new device is sent only the markers that its sponsor hadn't acknowledged. Its confirmations
  aren't sent round where the others can work them out from its sponsor's.
- A wiped device passes on what it knows to each device that isn't wiped, even one that joins
  later. Once it's known to be wiped, it's sent only news of devices, so it relays no later request.

### What's printed
- A report has only what its device knows, so two devices can differ for a while. It can be complete
  before the empty slot of a late note arrives there to be listed. A request's markers travel apart,
  so a report lists any earlier id of the same person that hasn't reached it as incomplete. It says
  nothing of a later request that it hasn't heard of.
- A passage that draws on several candidates is listed in a report under each one whose marker the
  device has.
- A closed erasure stays closed when a device that has confirmed it sets up another.
- `show` prints what's on the disk, including text that the sweep hasn't reached yet. It prints a
  line break as ` / `, and a tab or another control character as U+FFFD.
- A mistake stops the script at that line, and what was printed before it stands.

### The simulated world
- Packets are private, and a device believes the news that another passes on.
- A packet for an offline or crashed device is lost, and is sent again once that device is back.
  `settle` goes on while a packet is due in the next tick. One that's delayed for longer can arrive
  afterward.
- A crashed device can't write, take a request or report, but `show` still reads its disk. A random
  crash lasts one tick.
- A wiped device can still be shown, taken offline, crashed and brought back. If it's told to do
  anything else while it's crashed too, the mistake says both.
