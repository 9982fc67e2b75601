# forget

A recruiting firm keeps candidates' letters on its recruiters' laptops, with the replies, notes
and shortlists that are made from them. When a candidate asks to be forgotten, all of that has to go
from every laptop, even one that's offline, and the firm has to know when it has gone.

This program has the rules that each laptop follows to do that, and a simulator to try them in. It
calls a laptop a *device*. You give it a script, and it plays that on simulated devices, over a
network that can delay, lose and replay packets while devices crash. It reports what was erased, and
which devices have yet to confirm. It's meant for a firm with up to 20 devices in service.

## Try it
Build the program with `stet build`. In this script, Ada asks to be forgotten while Ben is offline,
and he writes a note on her letter before he hears.

    tmp/main <<'END'
    devices office ben
    apply office cv ada "I write compilers"
    settle
    offline ben
    forget office ada
    note ben late cv "Call Ada"
    settle
    report office
    online ben
    settle
    report office
    END

That prints:

    office knows of 1 erasure
      marker 458df629d8b843a8 (ada): incomplete, waiting for ben
        erased letter cv
    office knows of 1 erasure
      marker 458df629d8b843a8 (ada): complete, confirmed by every device
        erased letter cv
        erased note late

For a longer story with faults, run `tmp/main stories/ada.txt --seed 7`. The same script and seed
always give the same run, and nothing is saved between runs. The exit code is 1 for a mistake in the
script, 2 for a wrong option or a file that can't be read, and 101 if the output can't be written.

## How an erasure works
A *record* is a letter, a reply, a note or a shortlist, and each device keeps a copy of every one.
What's erased or kept is a *passage*, which is one entry of a shortlist or the whole of any other
record. A passage is *derived from* a candidate if it's their letter, or if the sources that it
cites lead back to one in any number of steps. Devices never search the text for names, so a note on
Bob's letter that says "Ada is better" isn't erased with Ada.

Devices know a candidate only by a random id. Names such as `ada` and `cv` belong to the script, and
no device or packet holds them. Someone who applies again after asking to be forgotten gets a new
id, which the old erasure doesn't touch.

A request spreads between the devices as a *marker*, which holds the candidate's id. A device that
gets one *sweeps* its disk: it erases the text that's derived from that candidate, first in its
stored records and then in those that it has queued to send. Only then does it *confirm*. An erasure
is *complete* when every device has confirmed it.

An erased passage leaves an *empty slot*, which keeps its place and its ids but has no text, and is
shown as `[erased]`. Empty slots travel like any record, and one can stand for a request whose
marker was lost.

## Scripts
There's one command on each line. Words are quoted as in a shell, and `#` begins a comment. SOURCES
is a list of records with commas between, in which `final#2` is the second entry of `final`.

| Command | What it does |
|-|-|
| `devices DEVICE...` | Registers the first devices. It comes first. |
| `apply DEVICE RECORD CANDIDATE TEXT` | Files an application, which is a fresh one if the candidate had asked to be forgotten. |
| `letter DEVICE RECORD CANDIDATE TEXT` | Files another letter under the candidate's latest application. |
| `reapply DEVICE RECORD LETTER` | Files a new application for the candidate whose letter that is, with exactly its words. |
| `reply DEVICE RECORD SOURCES TEXT` | Writes a reply that quotes its sources. |
| `note DEVICE RECORD SOURCES TEXT` | Writes a note. |
| `shortlist DEVICE RECORD SOURCES TEXT...` | Writes a shortlist, with SOURCES and TEXT for each entry. |
| `forget DEVICE CANDIDATE` | Takes the candidate's request to be forgotten. |
| `join DEVICE NEW` | Sets up NEW from that device's disk, with no text from anyone whose marker it has. |
| `retire DEVICE OLD` | Takes OLD out of service for good. It's wiped when it hears. |
| `report DEVICE` | Prints what that device has erased, and who it's still waiting for. |
| `roster DEVICE` | Prints the devices that it has heard of, each as in service, retired or wiped. |
| `show DEVICE` | Prints the records and queued messages on that device's disk. |
| `offline DEVICE`, `online DEVICE` | Cuts or restores its connection. It can still be written on. |
| `crash DEVICE`, `restart DEVICE` | Stops it, or starts it again with only what's on its disk. |
| `faults delay TICKS loss % replay % crash %` | Sets the most extra delay, the chance that a packet is lost, and the chances in each tick of a replay and of each device crashing. Those left out are off. |
| `run TICKS` | Lets time pass, with those faults. |
| `settle` | Lets time pass with no new faults, until the devices have done all that they can. |
| `replay` | Delivers every packet that was ever sent again, in a random order. |

`reapply` needs a letter that has reached the device, and isn't erased there. The letter counts as
erased as soon as the device has its marker, even before the sweep. Any request that erases the
letter erases the copy too, even an earlier one whose marker hadn't reached the device. So after
asking to be forgotten, a candidate can only start clean with `apply`.

## Adding and retiring devices
At first only DEVICE and any NEW know of a `join` or a `retire`, and the news travels as markers do.
The device that sets up a new one is its *sponsor*. The new device counts as having confirmed each
erasure whose marker its sponsor had.

Retire a device that's lost or handed in. Those that have heard send it no more records, and pass on
the records of its that they have. It works as before until it hears, and then it's *wiped*: it
drops all its records, which counts as confirming every erasure. After that it only passes on what
it knows, and it isn't told of later requests.

A report that's waiting only for retired devices says `closed, but not confirmed by ben (retired)`.
Those may still hold the text, and so may any device that they set up. A closed erasure can still
become complete, or incomplete again if a device that Ben set up turns up.

There are three things to know before you retire a device.
- **A retired device's own `retire` and `join` count until it hears.** Whoever has a lost device can
  retire all the others, which wipes them. Or they can set up a new one, which is in service and
  gets new letters.
- **Retiring can lose letters.** A wipe doesn't wait for the device's queues to empty, and nothing
  warns you. A record whose every copy is wiped is gone for good. So if you can, `settle` with the
  device and the others online before you retire it.
- **A request can be lost with a device.** If neither its marker nor an empty slot that stands for
  it gets out, the others keep the letters, and no report says that anything is missing. If the
  person has had several ids, that goes for each, so a report can show an earlier erasure of theirs
  as complete or closed while a newer letter can still be read. Take such a request again, on
  another device.

## What's proved
These promises are proved for any number of devices, and any order of delays, losses, replays,
crashes, joins and retirements. They assume that devices are honest, and that a crash never tears a
write. In each of them, "the candidate" means one id.

1. **A complete erasure has left nothing to read.** An erasure is complete only if every device,
   even one that the reporter hasn't heard of, has confirmed it or been wiped. No device then holds
   text that's derived from the candidate, stored or queued, and none ever does again. A packet that
   was sent earlier may still have some, which is erased when it arrives.
2. **Late work brings nothing back.** Once a device has the marker, it stores, queues and sends no
   more text that's derived from the candidate, and gives none to a device that it sets up. It can't
   `reapply` with their letters.
3. **Nobody else loses anything.** Every copy of a passage keeps its place, and keeps its text
   unless it's derived from someone who asked. Only a wipe takes a record out of a device's store,
   and only a retired device is wiped.
4. **A marker holds only ids,** which are the candidate's and those of the devices that confirmed.
5. **A report says just what its device knows.** Under a marker, it lists just that device's erased
   passages that are derived from the candidate. It waits for just the devices on its roster that it
   doesn't know to have confirmed or been wiped.
6. **The devices don't stop with work undone.** If `settle` ends and every device can be reached,
   each that isn't wiped knows that every erasure is complete, and has every record whose author
   isn't wiped. If just the devices that a roster shows in service can be reached, those still have
   the same markers and a copy of the same records, and none is waiting for another.

Smaller rules are proved too, such as what a reply quotes and which requests an empty slot stands
for. `stet prove --list-claims` lists them all.

## What's only tested
The proofs begin once the script's names have been turned into ids, and end before anything is
printed. They don't show that anything makes progress. So these things are only tested:

- `settle` does end, devices do send and sweep, and a fair reply, note or shortlist is accepted.
  News of a retirement reaches the retired device, and the devices in service end up with the same
  text. Random faulty histories are compared with a model that follows sources back to the letters.
- Each person gets the right id, and a fresh application gets a new one, of 64 random bits. A report
  doesn't call all of a person's erasures complete while an earlier id of theirs is still to be
  erased. Random scripts are compared with a model that knows people only by name.
- An id, a marker and a device after an erasure are the same whatever the person's name and words
  were.
- Scripts are read and answers are printed as this page says, the simulator's faults really happen,
  and a request takes no longer in a large store.

It isn't proved that the program never panics. Lookups are checked as it runs, and so are the rules
that a device never reuses a record's id, that a wiped one doesn't write or set up another, and that
a letter to be copied has one passage and one id. A check that fails stops the program.

## What it costs
The program is meant for up to 20 devices in service. It refuses no firm for its size, but each
device tells every other, and the simulator keeps every packet so that it can replay it. So time and
memory grow faster than the square of their number. These were measured on one machine, with
one-word letters and no faults:

| | 20 devices | 60 devices |
|-|-|-|
| Filing 5,000 letters | 0.3 s, 110 MB | 0.7 s, 330 MB |
| The same, and then retiring their author | 4 s, 1.1 GB | 37 s, 10.6 GB |
| Filing 500 letters, and taking 500 requests | 2 s, 240 MB | 30 s, 3.4 GB |

A request costs the same however many other records there are. With 8 devices and 40,000 letters,
5,000 requests take about 3 s and 470 MB, whether they're settled together or one at a time.

Wiped devices don't count toward the 20, though each still takes some memory and time. With 500 old
erasures, replacing a device 50 times takes 0.5 s and 100 MB in a firm of three, and 6 s and 670 MB
in a firm of 20. Doing it 200 times in the firm of three takes 7 s and 1.2 GB.

## Finding your way in the code
`stet prove` proves the claims, and `stet test --scripts` runs the tests. NOTES.md has the rules
that must always hold, and the smaller ones that this page leaves out.

| In src/ | What's there |
|-|-|
| records, drafts, shelf, index | Records, how they're written, and how a device keeps and finds them |
| messages, roster | What devices send, and what each has heard of the others |
| node, node/ | The rules that one device follows, with a file for each of its jobs |
| cluster, cluster/ | All the devices and packets together, and the claims about them |
| lineage, origins, news | Proofs about what's derived from whom, who set up whom, and who knows what |
| simulator | Time and faults |
| main, script, runner, names, views | The command, which reads a script, plays it and prints |
| scenes/ | Tests that play whole scripts, by subject |

The scripts in test/ try the built program, mostly on large firms.
