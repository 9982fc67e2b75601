# Notes

## Open questions about the spec
- **How does a device know whose letter it has?** We assume that a candidate is given a random id on
  applying, and quotes it in each letter and in the request to be forgotten. Devices never match
  names, so text about a candidate that names none of their records as a source isn't erased.
- **What if Bob's shortlist entry is made from a note that also draws on Ada?** Forgetting Ada would
  have to both erase it and leave it alone. So such an entry is refused when it's written: an entry
  draws on exactly one candidate. Notes and replies may draw on several, and go when any one does.
- **Can devices join or leave?** We assume not. They're all registered at the start, and one that
  never comes back stays outstanding for good.
- **Are devices honest, and packets private?** We assume so. A device believes confirmations that
  another passes on. Packets that were already sent aren't on any device, so they can't be erased,
  and are scrubbed whenever they arrive.

## Rules that must always hold
1. An erasure is reported complete only when every registered device has confirmed it.
2. A device that has confirmed holds nothing derived from the candidate, in its records or its
   queued messages, and never does again, whatever is delayed, replayed or crashed.
3. Once a device has the marker, nothing derived from the candidate is newly stored or sent by it,
   however many steps lie between the record and the letter.
4. Forgetting one candidate costs nobody else anything: other shortlist entries keep their text and
   their place.
5. A marker says nothing about the person. It holds only opaque identifiers.
6. A fresh application starts clean: the old erasure doesn't touch it, and it revives nothing.
7. Once every device can be reached, every erasure completes and every record arrives.
