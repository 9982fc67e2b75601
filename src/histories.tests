// Plays random histories on the simulator, and compares the devices with a model that has one copy
// of everything and no network. The model finds what's derived from whom by following sources back
// to the letters, and never looks at the candidates that a passage carries.
import random
import ./drafts { Citation, Draft, Writing }
import ./messages { Packet }
import ./node { Node }
import ./records { Body, CandidateId, DeviceId, Record, RecordId, Source }
import ./simulator { Condition, Faults, Simulator }

const founder_count = 3
const max_devices = 6
const people = 3

// A passage as it was written.
data Written { letter_from: CandidateId?, sources: List<Source>, text: Body }

type History {
  simulator: Simulator,
  rng: random.Rng,
  current_ids: List<CandidateId>,  // For each person, the id of their latest application.
  written: Map<RecordId, List<Written>> = Map(),
  asked: Set<CandidateId> = Set(),
  completed: Set<CandidateId> = Set(),
  reported_complete: Set<(DeviceId, CandidateId)> = Set(),
  retired: Set<DeviceId> = Set(),
  wiped: Set<DeviceId> = Set(),
}

fn History.new(seed: u64) -> History {
  var rng = random.stream(seed, 0)
  var simulator = Simulator(founder_count, random.stream(seed, 1))
  simulator.faults = Faults {
    delay: [0, 3, 30][rng.below(3)],
    loss: [0, 20, 60][rng.below(3)],
    replay: [0, 100][rng.below(2)],
    crash: [0, 5, 30][rng.below(3)],
  }

  current_ids = List.filled_by(people, _ => CandidateId(rng.next()))
  History { simulator, rng, current_ids }
}

fn History.device_count(self) -> Size { @simulator.conditions.size }

fn History.candidates_behind(self, passage: Written) -> Set<CandidateId> {
  if passage.letter_from is some(candidate) { return Set.of([candidate]) }
  var candidates = Set<CandidateId>()
  for source in passage.sources {
    candidates.add_all(@candidates_behind(@written[source.record][source.position]))
  }

  candidates
}

// Cites one or two things that the device has, and says what the model expects to come of it.
fn History.pick_writing(edit self, device: DeviceId, is_reply: Bool) -> (Writing, Written) {
  own_words = "words {@rng.below(1_000_000)}"
  var citations = List<Citation>(), sources = List<Source>()
  for _ in 0..(if @rng.chance(0.25) { 2 } else { 1 }) {
    store = @simulator.cluster.nodes[device].store.records
    record = store.value_at(@rng.below(store.size))
    var positions: List<Size> = List.filled_by(record.passages.size, at => at)
    if @rng.chance(0.5) {
      positions = [@rng.below(positions.size)]
      citations.push(Citation { record: record.id, position: positions[0] })
    } else {
      if record.passages.any(passage => passage.text is not none) {
        positions.retain(at => record.passages[at].text is not none)
      }

      citations.push(Citation { record: record.id })
    }

    for position in positions { sources.push(Source { record: record.id, position }) }
  }

  quotations = sources.map(source => @written[source.record][source.position].text.own_words)
  text = if is_reply { Body { quotations, own_words } } else { Body { own_words } }
  (Writing { citations, text: own_words }, Written { letter_from: none, sources, text })
}

fn History.write(edit self, device: DeviceId, draft: Draft, take passages: List<Written>) {
  id = @simulator.write(device, draft)
  expect not @written.has(id)
  @written[id] = passages
}

fn History.write_letter(edit self, device: DeviceId, candidate: CandidateId) {
  text = "letter {@rng.below(1_000_000)}"
  written = Written { letter_from: candidate, sources: [], text: Body { own_words: text } }
  @write(device, :letter(candidate, text), [written])
}

// Tries to copy one of the letters that can be read on the device, if there is one.
fn History.copy_letter(edit self, device: DeviceId) {
  letters = @simulator.cluster.nodes[device].store.records.filter_map((id, record) => {
    if record.kind == :letter and record.passages[0].text is not none { id } else { none }
  })

  if letters.is_empty() { return }
  letter = letters[@rng.below(letters.size)]
  if @candidates_behind(@written[letter][0]).has_any(@simulator.cluster.nodes[device].forgotten) {
    expect @simulator.write(device, :copy_of(letter)) fails drafts.Refusal.erased_letter(_)
  } else {
    @write(device, :copy_of(letter), @written[letter])
  }
}

fn History.write_shortlist(edit self, device: DeviceId) {
  var entries = List<Writing>(), passages = List<Written>()
  for _ in 0..3 {
    (writing, written) = @pick_writing(device, false)
    if @candidates_behind(written).size == 1 {
      entries.push(writing)
      passages.push(written)
    } else {
      expect @simulator.write(device, :shortlist([writing])) fails drafts.Refusal.mixed_entry(0)
    }
  }

  if not entries.is_empty() { @write(device, :shortlist(entries), passages) }
}

// Each record or piece of news that gets through is answered, which shows that it was really
// delivered. But a wiped device doesn't answer a record, and this replay may wipe one at any point.
fn History.replay(edit self) {
  due = @simulator.cluster.packets.keys().filter(packet => {
    is_answered = packet.message is :record(_, _) | :marker(_) | :roster
    is_answered and @simulator.conditions[packet.to] == Condition {}
  })

  most = due.size - due.count(packet => @is_refused(packet))
  answers = @simulator.replay_everything().sent
  least = due.size - due.count(packet => @is_refused(packet))
  expect least <= answers <= most
}

fn History.is_refused(self, packet: Packet) -> Bool {
  packet.message is :record(_, _) and @simulator.cluster.nodes[packet.to].is_wiped()
}

fn History.settle(edit self) {
  _ = @simulator.settle()
  for node in @simulator.cluster.nodes {
    if node.is_wiped() { @check_passed_on(node) } else { @check_agreement(node) }
  }
}

// All that a wiped device knows has got to each unwiped one that has heard of it and can reach it.
fn History.check_passed_on(self, wiped: Node) {
  for node in @simulator.cluster.nodes {
    are_in_touch = [node.id, wiped.id].all(device => @simulator.conditions[device] == Condition {})
    if node.is_wiped() or not node.roster.knows(wiped.id) or not are_in_touch { continue }
    expect node.forgotten.has_all(wiped.known_requests)
    expect node.confirmations.has_all(wiped.confirmations)
    expect node.roster.is_up_to_date_with(wiped.roster)
  }
}

// If all the devices that this one has in service can be reached, then they agree with it.
fn History.check_agreement(self, node: Node) {
  in_service =
    node.roster.devices().filter(device => node.roster.standing_of(device) == :in_service)
  if in_service.any(device => @simulator.conditions[device] != Condition {}) { return }
  for device in in_service {
    other = @simulator.cluster.nodes[device]
    expect other.store == node.store
    expect other.forgotten == node.forgotten
    expect other.queues.all(queue => queue.records.is_empty())
    expect other.forgotten.all(candidate => other.status(candidate) is :complete | :closed(_))
  }
}

// Sets up a device or retires one, which is often lost at the same moment.
fn History.change_devices(edit self) {
  device = @rng.below(@device_count())
  if @wiped.has(device) or not @simulator.conditions[device].is_running { return }
  known = @simulator.cluster.nodes[device].roster.devices()
  other = known[@rng.below(known.size)]
  if @device_count() < max_devices and @rng.chance(0.6) {
    @simulator.join(device)
  } else if other != device {
    @retired.add(other)
    @simulator.retire(device, other)
    if @rng.chance(0.5) { @simulator.set_online(other, false) }
  }
}

fn History.step(edit self) {
  device = @rng.below(@device_count())
  person = @rng.below(people)
  condition = @simulator.conditions[device]
  has_records = not @simulator.cluster.nodes[device].store.records.is_empty()
  match @rng.below(32) {
    0..=9 => _ = @simulator.run(@rng.between(1, 3))
    10 => @settle()
    11 => @replay()
    12..=13 => @simulator.set_online(device, not condition.is_online)
    _ if not condition.is_running => @simulator.restart(device)
    14 => @simulator.crash(device)
    _ if @wiped.has(device) => {}
    15..=16 => {
      @asked.add(@current_ids[person])
      @simulator.forget(device, @current_ids[person])
    }
    17..=21 => {
      // This is either a fresh application, or a late letter under the forgotten id.
      if @asked.has(@current_ids[person]) and @rng.chance(0.7) {
        @current_ids[person] = CandidateId(@rng.next())
      }

      @write_letter(device, @current_ids[person])
    }
    22..=24 if has_records => {
      (writing, written) = @pick_writing(device, false)
      @write(device, :note(writing), [written])
    }
    25..=26 if has_records => {
      (writing, written) = @pick_writing(device, true)
      @write(device, :reply(writing), [written])
    }
    27..=29 if has_records => @write_shortlist(device)
    30..=31 => @copy_letter(device)
    else => {}
  }
}

// Text that's derived from `gone` has to be erased, and text from those who never asked to be
// intact.
fn History.check_copy(self, record: Record, gone: Set<CandidateId>) {
  expect record.passages.size == @written[record.id].size
  for position, written in @written[record.id] {
    passage = record.passages[position]
    candidates = @candidates_behind(written)
    expect passage.sources == written.sources
    if candidates.has_any(gone) { expect passage.text is none }
    if not candidates.has_any(@asked) { expect passage.text == written.text }
  }
}

fn History.check(edit self) {
  for candidate in @asked {
    for device in 0..@device_count() {
      if @simulator.cluster.status(device, candidate) is :complete {
        @completed.add(candidate)
        @reported_complete.add((device, candidate))
      } else {
        expect not @reported_complete.has((device, candidate))
      }
    }
  }

  for node in @simulator.cluster.nodes {
    if node.is_wiped() { @wiped.add(node.id) }
    for shelf in [node.store] + node.queues {
      for _, record in shelf.records { @check_copy(record, @completed) }
      if @wiped.has(node.id) { expect shelf.records.is_empty() }
    }
  }

  expect @retired.has_all(@wiped)
}

fn History.reach_only(edit self, is_reached: fn(DeviceId) -> Bool) {
  for device in 0..@device_count() {
    @simulator.set_online(device, is_reached(device))
    if not @simulator.conditions[device].is_running { @simulator.restart(device) }
  }
}

fn History.check_ending(edit self) {
  @reach_only(_ => true)
  @settle()
  @check()
  expect @wiped == @retired
  for node in @simulator.cluster.nodes {
    // A wiped device hears of later ones only from those that aren't wiped.
    expect node.roster.devices().size == @device_count() or @wiped.size == @device_count()
    expect node.queues.all(queue => queue.records.is_empty())
    if not @retired.has(node.id) {
      expect @asked.all(candidate => node.status(candidate) is :complete)
      expect @written.all((id, _) => node.store.records.has(id) or @retired.has(id.author))
    }
  }

  @replay()
  @check()
}

test "whatever goes wrong, just what's derived from those who asked is erased" (seed: u64) {
  set_time_limit(120s)
  var history = History(seed)
  for _ in 0..80 {
    history.step()
    history.check()
  }

  history.check_ending()
}

test "the same goes while devices join, are retired and are lost" (seed: u64) {
  set_time_limit(120s)
  var history = History(seed)
  for _ in 0..60 {
    if history.rng.chance(0.12) { history.change_devices() } else { history.step() }
    history.check()

    // From here, the retired devices might never be seen again.
    if history.rng.chance(0.05) {
      var branch = copy history
      branch.reach_only(device => not history.retired.has(device))
      branch.settle()
      branch.check()
    }
  }

  history.check_ending()
}

test "the devices in service agree, however little of a request left a lost laptop" (seed: u64) {
  set_time_limit(120s)
  var history = History(seed)
  history.reach_only(device => device != 1)
  for candidate in copy history.current_ids { history.write_letter(0, candidate) }
  history.settle()
  (writing, written) = history.pick_writing(0, false)
  history.write(0, :note(writing), [written])
  history.settle()

  // Device 2 has the text, and device 1 gets some of what's sent after the request.
  history.reach_only(device => device != 2)
  history.asked.add(history.current_ids[0])
  history.simulator.forget(0, history.current_ids[0])
  _ = history.simulator.run(history.rng.between(1, 6))

  history.reach_only(device => device != 0)
  history.retired.add(0)
  history.simulator.retire(history.rng.between(1, 2), 0)
  history.settle()
  history.check_ending()
}
