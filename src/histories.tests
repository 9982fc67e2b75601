// Plays random histories on the simulator, and compares the devices with a model that has one copy
// of everything and no network. The model finds what's derived from whom by following sources back
// to the letters, and never looks at the candidates that a passage carries.
import random
import ./drafts { Citation, Draft, Writing }
import ./records { Body, CandidateId, DeviceId, Record, RecordId, Source }
import ./simulator { Condition, Faults, Simulator }

const device_count = 3
const people = 3

// A passage as it was written.
data Written { letter_from: CandidateId?, sources: List<Source>, text: Body }

type History {
  simulator: Simulator,
  rng: random.Rng,
  current_ids: List<CandidateId>,  // For each person, the id of their latest application.
  written: Map<RecordId, List<Written>> = Map(),
  asked: Set<CandidateId> = Set(),
  completed: Set<CandidateId> = Set(),
}

fn History.new(seed: u64) -> History {
  var rng = random.stream(seed, 0)
  var simulator = Simulator(device_count, random.stream(seed, 1))
  simulator.faults = Faults {
    delay: [0, 3, 30][rng.below(3)],
    loss: [0, 20, 60][rng.below(3)],
    replay: [0, 100][rng.below(2)],
    crash: [0, 5, 30][rng.below(3)],
  }

  current_ids = List.filled_by(people, _ => CandidateId(rng.next()))
  History { simulator, rng, current_ids }
}

fn History.origins(self, passage: Written) -> Set<CandidateId> {
  if passage.letter_from is some(candidate) { return Set.of([candidate]) }
  var origins = Set<CandidateId>()
  for source in passage.sources {
    origins.add_all(@origins(@written[source.record][source.position]))
  }

  origins
}

// Cites one or two things that the device has, and says what the model expects to come of it.
fn History.pick_writing(edit self, device: DeviceId, is_reply: Bool) -> (Writing, Written) {
  own_words = "words {@rng.below(1_000_000)}"
  var citations = List<Citation>(), sources = List<Source>()
  for _ in 0..(if @rng.chance(0.25) { 2 } else { 1 }) {
    store = @simulator.cluster.nodes[device].store.records
    record = store.value_at(@rng.below(store.size))
    var positions: List<Size> = List.filled_by(record.passages.size, at => at)
    if @rng.chance(0.5) {
      positions = [@rng.below(positions.size)]
      citations.push(Citation { record: record.id, position: positions[0] })
    } else {
      if record.passages.any(passage => passage.text is not none) {
        positions.retain(at => record.passages[at].text is not none)
      }

      citations.push(Citation { record: record.id })
    }

    for position in positions { sources.push(Source { record: record.id, position }) }
  }

  quotations = sources.map(source => @written[source.record][source.position].text.own_words)
  text = if is_reply { Body { quotations, own_words } } else { Body { own_words } }
  (Writing { citations, text: own_words }, Written { letter_from: none, sources, text })
}

fn History.write(edit self, device: DeviceId, draft: Draft, take passages: List<Written>) {
  id = @simulator.write(device, draft)
  expect not @written.has(id)
  @written[id] = passages
}

fn History.write_letter(edit self, device: DeviceId, candidate: CandidateId) {
  text = "letter {@rng.below(1_000_000)}"
  written = Written { letter_from: candidate, sources: [], text: Body { own_words: text } }
  @write(device, :letter(candidate, text), [written])
}

fn History.write_shortlist(edit self, device: DeviceId) {
  var entries = List<Writing>(), passages = List<Written>()
  for _ in 0..3 {
    (writing, written) = @pick_writing(device, false)
    if @origins(written).size == 1 {
      entries.push(writing)
      passages.push(written)
    } else {
      expect @simulator.write(device, :shortlist([writing])) fails drafts.Refusal.mixed_entry(0)
    }
  }

  if not entries.is_empty() { @write(device, :shortlist(entries), passages) }
}

// Each record or marker that gets through is answered, which shows that it was really delivered.
fn History.replay(edit self) {
  answers_due = @simulator.cluster.packets.count(packet => {
    @simulator.conditions[packet.to] == Condition {} and packet.message is :record(_) | :marker(_)
  })

  expect @simulator.replay_everything().sent == answers_due
}

fn History.step(edit self) {
  device = @rng.below(device_count)
  person = @rng.below(people)
  condition = @simulator.conditions[device]
  has_records = not @simulator.cluster.nodes[device].store.records.is_empty()
  match @rng.below(30) {
    0..=9 => _ = @simulator.run(@rng.between(1, 3))
    10 => _ = @simulator.settle()
    11 => @replay()
    12..=13 => @simulator.set_online(device, not condition.is_online)
    _ if not condition.is_running => @simulator.restart(device)
    14 => @simulator.crash(device)
    15..=16 => {
      @asked.add(@current_ids[person])
      @simulator.forget(device, @current_ids[person])
    }
    17..=21 => {
      // This is either a fresh application, or a late letter under the forgotten id.
      if @asked.has(@current_ids[person]) and @rng.chance(0.7) {
        @current_ids[person] = CandidateId(@rng.next())
      }

      @write_letter(device, @current_ids[person])
    }
    22..=24 if has_records => {
      (writing, written) = @pick_writing(device, false)
      @write(device, :note(writing), [written])
    }
    25..=26 if has_records => {
      (writing, written) = @pick_writing(device, true)
      @write(device, :reply(writing), [written])
    }
    27..=29 if has_records => @write_shortlist(device)
    else => {}
  }
}

// Text that's derived from `gone` has to be erased, and text from those who never asked to be
// intact.
fn History.check_copy(self, record: Record, gone: Set<CandidateId>) {
  expect record.passages.size == @written[record.id].size
  for position, written in @written[record.id] {
    passage = record.passages[position]
    origins = @origins(written)
    expect passage.sources == written.sources
    if origins.has_any(gone) { expect passage.text is none }
    if not origins.has_any(@asked) { expect passage.text == written.text }
  }
}

fn History.check(edit self) {
  for candidate in @asked {
    for device in 0..device_count {
      if @simulator.cluster.status(device, candidate) is :complete { @completed.add(candidate) }
    }
  }

  for node in @simulator.cluster.nodes {
    for shelf in [node.store] + node.queues {
      for _, record in shelf.records { @check_copy(record, @completed) }
    }
  }
}

fn History.check_ending(edit self) {
  for device in 0..device_count {
    @simulator.set_online(device, true)
    if not @simulator.conditions[device].is_running { @simulator.restart(device) }
  }

  _ = @simulator.settle()
  for node in @simulator.cluster.nodes {
    expect @asked.all(candidate => node.status(candidate) is :complete)
    expect node.store.records.size == @written.size
    expect node.queues.all(queue => queue.records.is_empty())
  }

  @check()
  @replay()
  @check()
}

test "whatever goes wrong, just what's derived from those who asked is erased" (seed: u64) {
  set_time_limit(120s)
  var history = History(seed)
  for _ in 0..80 {
    history.step()
    history.check()
  }

  history.check_ending()
}
