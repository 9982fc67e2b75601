# forget

Recruiters' laptops share letters, quoted replies, notes and shortlists. When a candidate asks to be
forgotten, a marker with only opaque ids spreads between them. Each device erases everything derived
from that candidate, including its queued messages and notes written offline afterward, and then
confirms. This command plays a script on simulated devices, over a network that delays, loses and
replays packets while devices crash, and reports what was erased and who is outstanding.

Build it with `stet build`, and then try `tmp/main stories/ada.txt --seed 7`, or:

    tmp/main <<'END'
    devices office ben
    apply office cv ada "I write compilers"
    settle
    offline ben
    forget office ada
    note ben late cv "Call Ada"
    settle
    report office
    online ben
    settle
    report office
    END

That prints:

    office knows of 1 erasure
      marker 458df629d8b843a8 (ada): incomplete, waiting for ben
        erased letter cv
    office knows of 1 erasure
      marker 458df629d8b843a8 (ada): complete, confirmed by every device
        erased letter cv
        erased note late

The names, such as `ada` and `cv`, belong to the script. No device or packet holds them. The same
script and seed always give the same run. The exit code is 1 for a mistake in the script, and 2 for
a wrong option or a file that can't be read.

## Scripts
There's one command on each line. Words are quoted as in a shell, and `#` begins a comment. SOURCES
is a list of records with commas between, in which `final#2` is the second entry of `final`.

| Command | What it does |
|-|-|
| `devices DEVICE...` | Registers the devices. It comes first. |
| `apply DEVICE RECORD CANDIDATE TEXT` | Files an application, which is a fresh one if the candidate had asked to be forgotten. |
| `letter DEVICE RECORD CANDIDATE TEXT` | Files another letter under the candidate's latest application. |
| `reply DEVICE RECORD SOURCES TEXT` | Writes a reply that quotes its sources. |
| `note DEVICE RECORD SOURCES TEXT` | Writes a note. |
| `shortlist DEVICE RECORD SOURCES TEXT...` | Writes a shortlist, with SOURCES and TEXT for each entry. |
| `forget DEVICE CANDIDATE` | Takes the candidate's request to be forgotten. |
| `report DEVICE` | Prints what that device has erased, and who it's still waiting for. |
| `show DEVICE` | Prints the records and queued messages on that device's disk. |
| `offline DEVICE`, `online DEVICE` | Cuts or restores its connection. It can still be written on. |
| `crash DEVICE`, `restart DEVICE` | Stops it, or starts it again with only what's on its disk. |
| `faults delay TICKS loss % replay % crash %` | Sets the most extra delay, the chance that a packet is lost, and the chances in each tick of a replay and of each device crashing. Those left out are off. |
| `run TICKS` | Lets time pass, with those faults. |
| `settle` | Lets time pass with no new faults, until the devices have done all that they can. |
| `replay` | Delivers every packet that was ever sent again, in a random order. |

## How it works
Each passage names its sources, and carries the ids of all the candidates behind them, so a device
can judge a late one without having seen those sources (src/drafts.stet). A device saves a marker,
scrubs its store, scrubs its queues and only then confirms, and it passes on the markers and
confirmations that it hears (src/node.stet). src/cluster.stet joins the devices, and has the claims
about them all. src/simulator.stet chooses the faults.

## What's proved, and what's only tested
These are proved for any number of devices, and any order of delays, losses, replays and crashes.
"A candidate's text" means a passage that carries their id.
- An erasure is complete only if every registered device has itself confirmed it. No device then has
  the candidate's text, stored or queued, and none ever has it again.
- The devices that are given as outstanding are just those whose confirmation hasn't been heard.
- A device that has the marker adds none of the candidate's text to its store, and sends none.
- A passage is written with the ids of all of its sources, and with no text if one of them is
  erased. A shortlist entry is written with exactly one candidate's id.
- No device has a marker for someone who didn't ask. A stored passage changes only by losing its
  text, and only if it carries a marked id. A late record is stored with just those passages
  scrubbed. So other candidates' entries keep their text and place, and erased text doesn't return.

A marker's type has room only for ids. These are only tested, the first three by comparing random
faulty histories with a model that follows sources back to the letters:
- that every erasure completes, and every record arrives as it was written, once devices reconnect
- that a passage names the sources that were cited, and carries no ids but theirs
- that a fresh application is untouched by the old erasure (its id is 64 random bits)
- the simulator, reading scripts, giving out ids, and the printed reports

The tests also run 8 devices with 5,000 candidates, which takes about 2 seconds and 125 MB. Nothing
is saved between runs. NOTES.md has the open questions and the smaller rules.
