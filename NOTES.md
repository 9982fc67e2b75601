# Notes

## Open questions about the spec
- **How does a device know whose letter it has?** We assume that a candidate is given a random id on
  applying, and quotes it in each letter and in the request to be forgotten. Devices never match
  names, so text about a candidate that names none of their records as a source isn't erased: a note
  on Bob's letter that says "Ada is better" outlives her erasure, which is still reported complete.
- **Who counts as the same person in a script?** Whoever has exactly the same name. So `Ada` and
  `ada` need a request each, as do two encodings of `Zoë`, and two people who are both `ada` are
  erased together. Names could be compared more loosely, but that would join more people by mistake.
- **Is a note on a whole shortlist derived from an entry that's already erased?** We assume not. It
  cites the entries that can still be read on that device, or all of them if none can. So it's kept
  if it's written after the sweep, whatever it says of Ada, and erased if it's written just before.
  Citing every entry would be safer for Ada, but would erase every later note on that shortlist.
- **What if Bob's shortlist entry is made from a note that also draws on Ada?** Forgetting Ada would
  have to both erase it and leave it alone. So such an entry is refused when it's written: an entry
  draws on exactly one candidate. Notes and replies may draw on several, and go when any one does.
  One person's old and fresh applications count as two candidates here.
- **May an empty slot link an old application to a fresh one?** We assume so. A note that cites both
  loses its text, but keeps its sources, so anyone who reads the disk can tell that the old slots
  were the fresh applicant's. Dropping an erased passage's sources and other ids would hide that,
  but reports couldn't then list it under each candidate.
- **Can devices join or leave?** We assume not. They're all registered at the start, and one that
  never comes back stays outstanding for good.
- **Are devices honest, and packets private?** We assume so. A device believes confirmations that
  another passes on. Packets that were already sent aren't on any device, so they can't be erased,
  and are scrubbed whenever they arrive.

## Rules that must always hold
1. An erasure is reported complete only when every registered device has confirmed it.
2. A device that has confirmed holds nothing derived from the candidate, in its records or its
   queued messages, and never does again, whatever is delayed, replayed or crashed.
3. Once a device has the marker, nothing derived from the candidate is newly stored or sent by it,
   however many steps lie between the record and the letter.
4. Nothing is erased unless it's derived from someone who asked. Other candidates' shortlist entries
   keep their text and their place.
5. A marker says nothing about the person. It holds only opaque identifiers.
6. A fresh application starts clean: the old erasure doesn't touch it, and it revives nothing.
7. Once every device can be reached, every erasure completes and every record arrives.

## Other rules
- An erased passage stays as an empty slot, with its kind, its author and its opaque ids. Markers
  are kept for good.
- A candidate who applies twice has one id until they ask to be forgotten. A request covers every id
  that they've had, with a marker for each, and any device can take it.
- A `letter` after the request, with no fresh application, is under the old id, and is erased. So is
  a note that draws on both the old application and the fresh one.
- A device can only cite records that have reached it.
- What's written from an erased source is stored as already erased, with no error.
- A reply quotes its sources' own lines, and not what they quoted. A source that's cited twice is
  quoted twice. Records are never edited.
- A record travels only from its author, while markers and confirmations are passed on by anyone.
- A report has only what its device knows. It can be complete before the empty slot of a late note
  arrives there to be listed, and two devices can differ for a while. But a request's markers travel
  apart, so a report lists any earlier id of the same person that hasn't reached it as incomplete.
  It says nothing of a later request that it hasn't heard of.
- A passage that draws on several candidates is listed in a report under each one whose marker the
  device has. `show` prints what's on the disk, including text that the sweep hasn't reached yet.
  It prints a line break as ` / `, and a tab or another control character as U+FFFD.
- A crash comes between writes to the disk, and never tears one. A crashed device can't write, take
  a request or report, but `show` still reads its disk. A random crash lasts one tick.
- A packet for an offline or crashed device is lost, and is sent again once that device is back.
  `settle` goes on while a packet is due in the next tick. One that's delayed for longer can arrive
  afterward.
- A mistake stops the script at that line, and what was printed before it stands.
