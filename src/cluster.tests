import random
import ./drafts { Citation, Writing }
import ./records { Body }

const ada = CandidateId(1)

fn Cluster.deliver_with_answer(edit self, id: PacketId) {
  if @deliver(id) is some(answer) { expect @deliver(answer) is none }
}

// Lets these devices sweep and talk to each other until they've nothing more to say.
fn Cluster.sync(edit self, devices: [DeviceId]) {
  for _ in 0..5 {
    for from in devices {
      @sweep(from)
      for to in devices.filter(to => to != from) {
        for id in @send(from, to) { @deliver_with_answer(id) }
      }
    }
  }
}

fn Cluster.readable_texts(self) -> List<Body> {
  @nodes.flat_map(node => ([node.store] + node.queues).flat_map(shelf => {
    shelf.records.values().flat_map(record => record.passages.filter_map(passage => passage.text))
  }))
}

fn note_on(record: RecordId) -> Draft {
  :note(Writing { citations: [Citation { record }], text: "Keen" })
}

test "a note on a note is scrubbed by a device that has seen neither source" {
  var cluster = Cluster(2)
  letter = cluster.write(1, :letter(ada, "Dear firm"))
  first = cluster.write(1, note_on(letter))
  second = cluster.write(1, note_on(first))
  cluster.forget(0, ada)

  _ = cluster.deliver(cluster.send(1, 0)[2])
  expect cluster.nodes[0].store.records.keys() == [second]
  expect cluster.nodes[0].store.records[second].passages[0].text is none
}

test "packets that were held back or are replayed revive nothing after completion" {
  var cluster = Cluster(3)
  letter = cluster.write(0, :letter(ada, "Dear firm"))
  _ = cluster.write(0, note_on(letter))
  _ = cluster.send(0, 2)
  cluster.sync([0, 1])
  cluster.forget(1, ada)
  cluster.sync([0, 1])
  expect cluster.status(1, ada) == :waiting_for([2])

  cluster.sync([1, 2])
  expect cluster.status(1, ada) == :complete
  expect cluster.nodes[2].store.records.is_empty()

  for device in 0..3 { cluster.restart(device) }
  for id in 0..cluster.packets.size { cluster.deliver_with_answer(id) }
  expect cluster.nodes[2].store.records.size == 2
  expect cluster.readable_texts().is_empty()
}

test "a packet that's sent again is remembered once" {
  var cluster = Cluster(2)
  _ = cluster.write(0, :letter(ada, "Dear firm"))
  for _ in 0..2 { expect cluster.send(0, 1) == [0] }
}

// Delivers just the packets whose messages get through, as if all the others were lost.
fn Cluster.send_only(edit self, from: DeviceId, to: DeviceId, gets_through: fn(Message) -> Bool) {
  for id in @send(from, to) {
    if gets_through(@packets.key_at(id).message) { _ = @deliver(id) }
  }
}

test "a confirmation brings news of the devices that were set up before it" {
  var cluster = Cluster(2)
  _ = cluster.write(1, :letter(ada, "Dear firm"))
  cluster.join(1)
  for device in 0..2 {
    cluster.forget(device, ada)
    cluster.sync([device])
  }

  cluster.send_only(1, 0, message => message is :marker(_))
  expect cluster.status(0, ada) == :waiting_for([2])
}

test "an erasure stays complete when news of later devices comes without its marker" {
  var cluster = Cluster(2)
  cluster.forget(0, ada)
  cluster.sync([0, 1])
  cluster.join(1)
  cluster.join(2)

  [news] = cluster.send(3, 0) else panic("the erasure is no news")
  expect cluster.packets.key_at(news).message == :roster
  _ = cluster.deliver(news)
  expect cluster.nodes[0].roster.devices() == [0, 1, 2, 3]
  expect cluster.status(0, ada) == :complete
}

test "a closed erasure only opens again for a device that a retired one set up" {
  var cluster = Cluster(3)
  cluster.retire(0, 2)
  cluster.forget(0, ada)
  cluster.sync([0, 1])
  cluster.join(1)
  cluster.join(2)
  expect cluster.status(0, ada) == :closed([2])

  for (newcomer, status) in [(3, Status.closed([2])), (4, Status.waiting_for([2, 4]))] {
    cluster.send_only(newcomer, 0, message => message == :roster)
    expect cluster.nodes[0].roster.knows(newcomer) and cluster.status(0, ada) == status
  }
}

test "a wiped device passes on its markers, but is sent no more, and takes no records" {
  var cluster = Cluster(3)
  _ = cluster.write(2, :letter(ada, "Dear firm"))
  late = cluster.send(2, 1)[0]
  cluster.forget(0, ada)
  cluster.sync([0, 1])
  cluster.retire(0, 1)
  cluster.sync([0, 1])
  expect cluster.nodes[1].is_wiped() and cluster.deliver(late) is none

  cluster.sync([1, 2])
  expect cluster.status(2, ada) == :complete
  expect cluster.nodes[1].store.records.is_empty() and cluster.send(2, 1).is_empty()

  cluster.forget(2, CandidateId(2))
  expect cluster.send(2, 1).is_empty()
}

test "a wiped device's request reaches a later device, even if its sponsor only heard of the wipe" {
  var cluster = Cluster(2)
  letter = cluster.write(0, :letter(ada, "Dear firm"))
  cluster.forget(1, ada)
  cluster.retire(0, 1)
  cluster.send_only(0, 1, message => message == :roster)
  cluster.send_only(1, 0, message => message == :roster)
  expect cluster.nodes[0].roster.standing_of(1) == :wiped and cluster.nodes[0].forgotten.is_empty()

  cluster.join(0)
  cluster.sync([1, 2])
  expect cluster.nodes[2].store.records[letter].passages[0].text is none
}

// Delivers some of the records that one device has for another, and no markers. Returns those.
fn Cluster.leak(edit self, from: DeviceId, to: DeviceId, edit rng: random.Rng) -> List<Record> {
  @send(from, to).filter_map(id => {
    :record(record, _) = copy @packets.key_at(id).message else return none
    if rng.chance(0.5) { return none }
    _ = @deliver(id)
    record
  })
}

test "the requests that survive lost laptops are those that their slots stood for" (seed: u64) {
  var cluster = Cluster(3), rng = random.stream(seed, 0)
  people = List.filled_by(5, number => CandidateId(u64(number)))
  letters = people.map(person => cluster.write(0, :letter(person, "Dear firm")))
  cluster.sync([0, 1, 2])

  // Device 2 leaks to device 1, which leaks to device 0. This is what each should have heard of.
  var heard = List.filled(3, Set<CandidateId>())
  for from in [2, 1] {
    var subjects = Map<RecordId, List<CandidateId>>()
    for _ in 0..3 {
      cited = List.filled_by(rng.between(1, 4), _ => rng.below(people.size))
      citations = cited.map(at => Citation { record: letters[at] })
      note = cluster.write(from, :note(Writing { citations, text: "Hire one" }))
      subjects[note] = cited.map(at => people[at])
    }

    for person in people.filter(_ => rng.chance(0.3)) {
      cluster.forget(from, person)
      heard[from].add(person)
    }

    for record in cluster.leak(from, from - 1, edit rng) {
      if record.passages[0].text is not none { continue }
      stood_for = subjects[record.id].filter(person => heard[from].has(person))
      heard[from - 1].extend(stood_for)
    }
  }

  for lost in [1, 2] { cluster.retire(0, lost) }
  cluster.sync([0])
  for at, letter in letters {
    is_erased = cluster.nodes[0].store.records[letter].passages[0].text is none
    expect is_erased == heard[0].has(people[at])
  }
}
