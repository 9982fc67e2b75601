# forget

Recruiters' laptops share letters, quoted replies, notes and shortlists. When a candidate asks to be
forgotten, a marker with only opaque ids spreads between them. Each device erases everything derived
from that candidate, including its queued messages and notes written offline afterward, and then
confirms. This command plays a script on simulated devices, over a network that delays, loses and
replays packets while devices crash, and reports what was erased and who is outstanding.
Laptops can join, and one that's lost or handed in can be retired. It's meant for a firm with up to
20 laptops in service (see [What it costs](#what-it-costs)).

Build it with `stet build`, and then try `tmp/main stories/ada.txt --seed 7`, or:

    tmp/main <<'END'
    devices office ben
    apply office cv ada "I write compilers"
    settle
    offline ben
    forget office ada
    note ben late cv "Call Ada"
    settle
    report office
    online ben
    settle
    report office
    END

That prints:

    office knows of 1 erasure
      marker 458df629d8b843a8 (ada): incomplete, waiting for ben
        erased letter cv
    office knows of 1 erasure
      marker 458df629d8b843a8 (ada): complete, confirmed by every device
        erased letter cv
        erased note late

The names, such as `ada` and `cv`, belong to the script. No device or packet holds them. The same
script and seed always give the same run. The exit code is 1 for a mistake in the script, 2 for a
wrong option or a file that can't be read, and 101 if the output can't be written.

## Scripts
There's one command on each line. Words are quoted as in a shell, and `#` begins a comment. SOURCES
is a list of records with commas between, in which `final#2` is the second entry of `final`.

| Command | What it does |
|-|-|
| `devices DEVICE...` | Registers the first devices. It comes first. |
| `apply DEVICE RECORD CANDIDATE TEXT` | Files an application, which is a fresh one if the candidate had asked to be forgotten. |
| `letter DEVICE RECORD CANDIDATE TEXT` | Files another letter under the candidate's latest application. |
| `reapply DEVICE RECORD LETTER` | Files a new application for the candidate whose letter that is, with exactly its words. |
| `reply DEVICE RECORD SOURCES TEXT` | Writes a reply that quotes its sources. |
| `note DEVICE RECORD SOURCES TEXT` | Writes a note. |
| `shortlist DEVICE RECORD SOURCES TEXT...` | Writes a shortlist, with SOURCES and TEXT for each entry. |
| `forget DEVICE CANDIDATE` | Takes the candidate's request to be forgotten. |
| `join DEVICE NEW` | Sets up NEW from that device's disk, with no text from anyone whose marker it has. |
| `retire DEVICE OLD` | Takes OLD out of service for good. It's wiped when it hears. |
| `report DEVICE` | Prints what that device has erased, and who it's still waiting for. |
| `roster DEVICE` | Prints the devices that it has heard of, each as in service, retired or wiped. |
| `show DEVICE` | Prints the records and queued messages on that device's disk. |
| `offline DEVICE`, `online DEVICE` | Cuts or restores its connection. It can still be written on. |
| `crash DEVICE`, `restart DEVICE` | Stops it, or starts it again with only what's on its disk. |
| `faults delay TICKS loss % replay % crash %` | Sets the most extra delay, the chance that a packet is lost, and the chances in each tick of a replay and of each device crashing. Those left out are off. |
| `run TICKS` | Lets time pass, with those faults. |
| `settle` | Lets time pass with no new faults, until the devices have done all that they can. |
| `replay` | Delivers every packet that was ever sent again, in a random order. |

`reapply` needs a letter that has reached the device, and isn't erased there. It counts as erased as
soon as the device has its marker, swept yet or not. Any request that erases the letter erases the
copy too, even one that was made before and whose marker hadn't reached the device. So after asking
to be forgotten, a candidate can only start clean with `apply`.

At first only DEVICE and any NEW know of a `join` or a `retire`, and the news travels as markers do.
A retired device works as before until it hears. Then it's wiped, which counts as confirming every
erasure, and it does nothing more but pass on what it knows. It isn't told of later requests. The
others pass on the records of its that they have. A report that's waiting only for retired devices
says `closed, but not confirmed by ben (retired)`. That can still become complete, or incomplete
again if a device that ben set up turns up.

## Before you retire a laptop
- **A retired laptop's own `retire` and `join` count until it hears.** Whoever has a lost laptop can
  retire all the others, which wipes them. Or they can set up a new one, which is in service and
  gets new letters.
- **Retiring can lose letters.** A wipe doesn't wait for the laptop's queues to empty, and nothing
  warns you. A record whose every copy is wiped is gone for good. So if you can, `settle` with the
  laptop and the others online before you retire it.
- **A request can be lost with a laptop.** If neither its marker nor an empty slot that stands for
  it gets out, the others keep the letters, and no report says that anything is missing. If the
  person has had several ids, that goes for each, so a report can show an earlier erasure of theirs
  as complete or closed while a newer letter can still be read. Take such a request again, on
  another laptop.

## How it works
Each passage names its sources, and carries the ids of all the candidates behind them, so a device
can judge a late one without having seen those sources (src/drafts.stet). A device saves a marker,
scrubs its store, scrubs its queues and only then confirms, and it passes on the markers and
confirmations that it hears (src/node.stet). An index finds the passages to scrub (src/index.stet).
Every packet carries its sender's roster (src/roster.stet), so a confirmation never arrives before
news of the devices that were set up before it. Any that were set up afterward started clean
(src/origins.stet), and with all that their sponsors knew, so old markers aren't sent again
(src/news.stet). src/cluster.stet joins the devices, and has the claims about them all, and
src/lineage.stet says what they mean by "derived". src/simulator.stet chooses the faults.

## What's proved, and what's only tested
These are proved for any number of devices, and any order of delays, losses, replays, crashes,
joins and retirements. They assume that devices are honest, and that a crash never tears a write.

A passage is a letter, a reply, a note or one entry of a shortlist. It's "derived from a candidate"
if it's a letter that was filed under their id, or its sources lead back to one in any number of
steps. Words about them in any other passage don't count, and aren't erased. An erasure is of one
id, so someone who applies again after asking has a new id, which needs an erasure of its own.

Erasing:
- An erasure is complete only if every device, even one that the reporter hasn't heard of, has
  itself confirmed it or been wiped. Once it's complete on a device, it stays so there.
- A device that has confirmed holds no text derived from the candidate, stored or queued, and never
  does again. A packet that was sent earlier may still have some, which is scrubbed on arrival.
- A device that has the marker stores, queues and sends no more text derived from the candidate. A
  device that it sets up gets each of its records, with none of that text, and counts as confirmed.
- Every copy of a passage keeps its place. It keeps its text too, unless it's derived from someone
  who asked. Text that's erased from a stored or queued copy doesn't return to it.
- No device has a marker for someone who didn't ask. A marker holds only a candidate's id and
  devices' ids.
- A report waits for just the devices on its roster that it doesn't know to have confirmed or been
  wiped. It says "closed" just when some are left, and all of them are retired. They may still hold
  the text, and so may any device that they set up.
- Under a marker, a report lists just that device's erased passages that are derived from that id.

Writing:
- A passage names as its sources all that was cited for it, and nothing else. Citing a whole
  shortlist leaves out the entries that are already erased on that device, unless they all are.
- Every copy of a passage carries the ids of just those candidates that it's derived from. A
  shortlist entry has one.
- A reply quotes the words that were written for each of its sources, and nothing else.
- A device can `reapply` with any letter that it can still read and has no marker for, and with
  nothing else. The copy has the letter's words and no sources, and belongs to the same candidate.
  It's never filed as already erased.
- Writing a record, by `reapply` or otherwise, changes none that was already stored or queued.

Sharing and retiring:
- Only a wipe takes a record out of a store, and only a device that another has retired is wiped.
  It never holds a record again, stored or queued.
- A device queues and sends no records to one that it knows is retired.
- An empty slot that's sent stands for each request that its sender has heard of against an id that
  it draws on, and for no other. A device that it reaches, unless that's wiped, keeps those requests
  for good, and has a marker for each once it knows of any retirement.
- If `settle` ends and every device can be reached, each that isn't wiped knows that every erasure
  is complete. It has every record, except that those written on a wiped device may be lost.
- If `settle` ends, a wiped device has passed on its requests, confirmations and news of devices to
  each unwiped one that has heard of it, if both can be reached.
- If `settle` ends and the devices that a roster shows in service can all be reached, those have the
  same markers and a copy of the same records, and none is waiting for another.
- Once a device has stopped sending a marker to another, only a new confirmation makes it start
  again. A crash doesn't, and nor does hearing of a join or a retirement.
- Apart from acknowledgments, a device sends only news of devices to one that it knows is wiped.

The proofs begin once the script's names have been turned into ids, and end before anything is
printed. They don't show that anything makes progress. These are only tested:
- that `settle` ends, that devices do send and sweep, and that a fair draft is accepted. Random
  faulty histories are compared with a model that follows sources back to the letters.
- that the devices in service end up with the same text in their copies, that a new device has its
  records in its sponsor's order, that news of a retirement reaches the retired device, and that a
  closed erasure stays closed when a device that has confirmed it sets up another
- that the command gives each person the right id, and a fresh application a new one (64 random
  bits), so that the old erasure doesn't touch it. Random scripts are compared with a model that
  knows people only by name.
- that `reapply` leaves the devices just as `apply` would, unless a request covers its letter
- that a report doesn't call all of a person's erasures complete while an earlier id of theirs is
  still to be erased
- that an id, a marker and a device after an erasure are the same whatever the person's name and
  words were
- that the simulator really delays, reorders, loses and replays packets, and that its crashes lose
  what's in memory
- what it costs: that a request takes no longer in a large store, and that replacing a laptop sends
  no marker that the others have already acknowledged
- reading scripts, and their mistakes, and the lines that `report`, `roster` and `show` print

It isn't proved that the program never panics. Lookups are checked at run time, and so are the rules
that a device never reuses a record's id, that a wiped one doesn't write or set up another, and that
a letter to be copied has one passage and one id. A check that fails stops the program.

## What it costs
The program is meant for up to 20 laptops in service. It refuses no firm for its size, but each
laptop tells every other, and the simulator keeps every packet so that it can replay it. So time and
memory grow faster than the square of their number. These were measured on one machine, with
one-word letters and no faults:

| | 20 laptops | 60 laptops |
|-|-|-|
| Filing 5,000 letters | 0.3 s, 110 MB | 0.7 s, 330 MB |
| The same, and then retiring their author | 4 s, 1.1 GB | 37 s, 10.6 GB |
| Filing 500 letters, and taking 500 requests | 2 s, 240 MB | 30 s, 3.4 GB |

A request costs the same however many other records there are. With 8 laptops and 40,000 letters,
5,000 requests take about 3 s and 470 MB, whether they're settled together or one at a time.

Wiped laptops don't count toward the 20, though each still takes some memory and time. With 500 old
erasures, replacing a laptop 50 times takes 0.5 s and 100 MB in a firm of three, and 6 s and 670 MB
in a firm of 20. Doing it 200 times in the firm of three takes 7 s and 1.2 GB.

Nothing is saved between runs. NOTES.md has the open question and the smaller rules.
