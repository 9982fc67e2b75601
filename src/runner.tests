// Plays random scripts, so that the ids are those that the command gives out, and compares what it
// prints with a model. The model has no ids, and knows people and records by their names.
import shlex
import ./cluster { Cluster }
import ./messages { Packet }

const devices: List<Text> = ["office", "ana", "ben"]
const people: List<Text> = ["ada", "bob"]

// A person's time with the firm, from an application until they ask to be forgotten.
data Spell { person: Text, number: Int }

// `heading` is what `show` prints before the text, such as `note r3 from r1,r2#1`.
data Entry { heading: Text, spells: Set<Spell>, text: Text }

type Story {
  runner: Runner,
  rng: random.Rng,
  latest: Map<Text, Spell> = Map(),
  asked: Set<Spell> = Set(),
  entries: Map<Text, Entry> = Map(),  // By the passage's name, such as `r2#1`.
}

fn Story.new(seed: u64) -> Story {
  var story = Story { runner: Runner(:devices(devices), seed), rng: random.stream(seed, 2) }
  _ = story.play("faults delay 4 loss 20 replay 50 crash 5")
  story
}

fn Story.play(edit self, line: Str) -> List<Text> {
  @runner.perform(script.parse_line(line) else panic("the line isn't blank"))
}

fn Story.pick(edit self, choices: [Text]) -> Text { choices[@rng.below(choices.size)] }

fn Story.write_letter(edit self, verb: Str, device: Str, person: Str) {
  name = "r{@entries.size}"
  text = "from-{person}-{name}"
  _ = @play("{verb} {device} {name} {person} {text}")
  @entries[name] = Entry { heading: "letter {name}", spells: Set.of([@latest[person]]), text }
}

fn Story.apply(edit self, device: Str, person: Str) {
  spell = @latest.get(person) else Spell { person, number: 0 }
  @latest[person] = if @asked.has(spell) {
    Spell { person, number: spell.number + 1 }
  } else {
    spell
  }

  @write_letter("apply", device, person)
}

// The names of the passages that have reached the device.
fn Story.passages_on(self, device: Str) -> List<Text> {
  store = @runner.simulator.cluster.nodes[@runner.names.device(device)].store
  @entries.keys().filter(name => store.records.has(@runner.names.record(name.cut('#').0)))
}

// Writes a note, or a shortlist with one entry, from two passages that may be the same one.
fn Story.write_from_sources(edit self, verb: Str, device: Str) {
  choices = @passages_on(device)
  if choices.is_empty() { return }
  (first, second) = (@pick(choices), @pick(choices))
  spells = @entries[first].spells.union(@entries[second].spells)
  record = "r{@entries.size}"
  text = "about-{record}"
  line = "{verb} {device} {record} {first},{second} {text}"
  if verb == "shortlist" and spells.size > 1 {
    expect @play(line) fails Mistake { message: "entry 1 draws on more than one candidate" }
    return
  }

  _ = @play(line)
  name = if verb == "shortlist" { "{record}#1" } else { record }
  @entries[name] = Entry { heading: "{verb} {name} from {first},{second}", spells, text }
}

// Tries to reapply with any record on the device. A copy belongs to the same spell as its letter.
fn Story.reapply(edit self, device: Str) {
  choices = @passages_on(device)
  if choices.is_empty() { return }
  passage = @pick(choices)
  (original, letter) = (@entries[passage], passage.cut('#').0)
  name = "r{@entries.size}"
  line = "reapply {device} {name} {letter}"
  before = @play("show {device}")
  if not original.heading.starts_with("letter") {
    expect @play(line) fails Mistake { message: "'{letter}' isn't a letter" }
  } else if before.has("  letter {letter}: [erased]") or @has_marker(device, original) {
    message = "'{letter}' has been erased, so there are no words to use"
    expect @play(line) fails Mistake { message: message }
  } else {
    @check_against_apply(line, device, name, original)
    expect @play(line).is_empty()
    expect @play("show {device}").has("  letter {name}: \"{original.text}\"")
    @entries[name] = Entry { ..original, heading: "letter {name}" }
  }

  expect other_copies(@play("show {device}"), name) == other_copies(before, name)
}

// A person is given one id for each spell, in order.
fn Story.has_marker(self, device: Str, letter: Entry) -> Bool {
  spell = letter.spells.key_at(0)
  node = @runner.simulator.cluster.nodes[@runner.names.device(device)]
  node.forgotten.has(@runner.names.ids_of(spell.person)[spell.number])
}

// The lines of `show` for the stored and queued copies of all but one letter.
fn other_copies(shown: [Text], letter: Str) -> List<Text> {
  shown.filter(line => line.contains(": ") and not line.contains("letter {letter}: "))
}

// Unless a request covers the letter, the devices end up just as if it had been typed in again.
fn Story.check_against_apply(self, line: Str, device: Str, name: Str, original: Entry) {
  if original.spells.has_any(@asked) { return }
  var copied = copy self, typed = copy self
  _ = copied.play(line)
  _ = typed.play("apply {device} {name} {original.spells.key_at(0).person} {original.text}")
  expect copied.runner.simulator.cluster.nodes == typed.runner.simulator.cluster.nodes
}

fn Story.forget(edit self, device: Str, person: Str) {
  _ = @play("forget {device} {person}")
  @asked.add(@latest[person])
}

fn Story.step(edit self) {
  device = @pick(devices)
  person = @pick(people)
  match @rng.below(19) {
    0..=3 => _ = @play("run {@rng.between(1, 3)}")
    4 => _ = @play("offline {device}")
    5 => _ = @play("online {device}")
    6..=8 => @apply(device, person)
    9 if @latest.has(person) => @write_letter("letter", device, person)
    10..=11 if @latest.has(person) => @forget(device, person)
    12..=13 => @write_from_sources("note", device)
    14..=15 => @write_from_sources("shortlist", device)
    16..=18 => @reapply(device)
    else => {}
  }
}

// `show` has the text of each stored and queued copy, whether or not it's due to be erased.
fn Story.check_show(edit self, device: Str) {
  shown = @play("show {device}").filter_map(line => line.cut_text(": ").1.map(text => Text(text)))
  node = @runner.simulator.cluster.nodes[@runner.names.device(device)]
  copies = ([node.store] + node.queues).flat_map(shelf => shelf.records.values())
  expect shown == copies.flat_map(record => record.passages).map(passage => {
    if passage.text is some(text) { "\"{text.own_words}\"" } else { "[erased]" }
  })
}

// Whether any device has a copy of the spell's text, stored or queued.
fn Story.can_read(edit self, spell: Spell) -> Bool {
  shown = Set.of(devices.flat_map(device => @play("show {device}")).map(line => Text(line.trim())))
  @entries.any((_, entry) => {
    entry.spells.has(spell) and shown.has("{entry.heading}: \"{entry.text}\"")
  })
}

// A request covers all that came before it. So if a report has some erasures for a person, and
// calls them all complete, then nothing is left of that many spells, counting from the first.
fn Story.check_report(edit self, device: Str) {
  report = @play("report {device}")
  for person in people {
    statuses = report.filter_map(line => line.cut_text("({person}): ").1)
    if not statuses.all(status => status.starts_with("complete")) { continue }
    for number in 0..statuses.size { expect not @can_read(Spell { person, number }) }
  }
}

// Each request has a marker, with all that was derived from that spell listed under it.
fn Story.check_final_report(edit self, device: Str) {
  var listed = List<(Text, List<Text>)>()
  for line in @play("report {device}")[1..] {
    if line.strip_prefix("    erased ") is some(label) {
      listed[listed.size - 1].1.push(label)
    } else {
      listed.push((line["  marker 0123456789abcdef ".size..], []))
    }
  }

  expected = @asked.map(spell => {
    erased = @entries.values().filter(entry => entry.spells.has(spell))
    labels = erased.map(entry => Text(entry.heading.cut_text(" from ").0))
    ("({spell.person}): complete, confirmed by every device", labels.sorted())
  })

  expect listed.map(((marker, labels)) => (marker, labels.sorted())).sorted() == expected.sorted()
}

fn Story.check_ending(edit self) {
  for device in devices { _ = @play("online {device}") }
  _ = @play("settle")
  _ = @play("replay")
  expected = @entries.map((_, entry) => {
    text = if entry.spells.has_any(@asked) { "[erased]" } else { "\"{entry.text}\"" }
    "  {entry.heading}: {text}"
  })

  for device in devices {
    expect @play("show {device}")[1..].sorted() == expected.sorted()
    @check_final_report(device)
  }
}

test "however often people apply and ask, each request erases what came before it" (seed: u64) {
  set_time_limit(120s)
  var story = Story(seed)
  for _ in 0..50 {
    story.step()
    for device in devices { story.check_show(device) }
  }

  story.check_ending()
}

test "a report never says that someone is forgotten while their words can be read" (seed: u64) {
  set_time_limit(120s)
  var story = Story(seed)
  _ = story.play("faults delay {story.rng.below(6)} loss {story.rng.between(30, 80)} crash 2")
  for person in people { story.apply(story.pick(devices), person) }
  for _ in 0..story.rng.between(2, 5) {
    person = story.pick(people)
    story.apply(story.pick(devices), person)
    story.forget(story.pick(devices), person)
  }

  for _ in 0..15 {
    _ = story.play("run 3")
    for device in devices { story.check_report(device) }
  }

  story.check_ending()
}

test "if no packet was delayed, then after settling, more time changes nothing" (seed: u64) {
  set_time_limit(120s)
  var story = Story(seed)
  _ = story.play("faults loss 20 replay 50 crash 5")
  for _ in 0..30 {
    story.step()

    // Any device may drop out at this moment. The story itself goes on from before that.
    var branch = copy story
    _ = branch.play("{story.pick(["offline", "crash", "online"])} {story.pick(devices)}")
    _ = branch.play("settle")
    settled = copy branch.runner.simulator.cluster.nodes
    _ = branch.play("faults")
    expect branch.play("run 10") == ["ran 10 ticks: 0 packets sent, 0 lost, 0 replayed, 0 crashes"]
    expect branch.runner.simulator.cluster.nodes == settled
  }
}

// Writes a few lines, out of pieces that a quotation or a shown text might be taken for.
fn Story.pick_lines(edit self) -> List<Text> {
  pieces: List<Text> = ["word", ">", "> ", " ", " / ", "#", "'", "\"", "[erased]"]
  List.filled_by(@rng.below(4), _ => @pick(pieces) + @pick(pieces))
}

test "a reply quotes all that was written for its sources, whatever that looks like" (seed: u64) {
  var story = Story(seed), written = Map<Text, List<Text>>()
  for number in 0..12 {
    verb = if written.is_empty() { "apply" } else { story.pick(["note", "shortlist", "reply"]) }
    sources: List<Text> = if verb == "apply" {
      ["ada"]
    } else {
      List.filled_by(story.rng.between(1, 3), _ => story.pick(written.keys()))
    }

    name = "r{number}"
    lines = story.pick_lines()
    _ = story.play(shlex.join([verb, "office", name, sources.join(","), lines.join("\n")]))
    written[name] = lines

    quoted = if verb == "reply" { sources.flat_map(source => written[source]) } else { [] }
    expected = quoted.map(line => "> {line}") + lines
    expect story.play("show office")[number + 1].cut_text(": ").1 == "\"{expected.join(" / ")}\""
  }
}

// Plays one story, in which a candidate with this name and these words asks to be forgotten.
fn after_forgetting(seed: u64, name: Str, words: Str) -> Cluster {
  var story = Story(seed)
  plot = """
    apply office cv {name} '{words}'
    apply office other-cv bob Hello
    reply office invite cv 'Dear {name}'
    shortlist office final other-cv Solid invite '{words}'
    settle
    offline ben
    forget ana {name}
    run 5
    reapply ben cv2 cv
    note ben late final#2 'Call {name}'
    online ben
    run 10
    settle
    replay
    """

  for line in plot.lines() { _ = story.play(line) }
  story.runner.simulator.cluster
}

// This compares whole devices and packets, so it also covers any field that's added later.
test "no marker, and no device after an erasure, depends on who it was or what they wrote" {
  seed = u64(each(1..=10))
  first = after_forgetting(seed, "ada", "I write compilers")
  second = after_forgetting(seed, "wilhelmina", "Hire me")
  expect first.nodes == second.nodes

  markers = packets_without_records(first)
  expect markers == packets_without_records(second)
  expect markers.any(packet => packet.message is :marker(_))
}

fn packets_without_records(cluster: Cluster) -> List<Packet> {
  cluster.packets.keys().filter(packet => packet.message is not :record(_, _))
}
