import ./drafts { Citation, Writing }

const ada = CandidateId(1)

fn three_nodes() -> List<Node> { List.filled_by(3, id => Node(id, 3)) }

// Delivers everything that one node has for another, and then the acknowledgments.
fn send(edit nodes: List<Node>, from: DeviceId, to: DeviceId) {
  for message in nodes[from].messages_for(to) {
    if nodes[to].receive(from, message) is some(answer) { _ = nodes[from].receive(to, answer) }
  }
}

fn Node.text_of(self, id: RecordId) -> Text? { @store.records[id].passages[0].text?.own_words }

test "a record stays queued for each peer until that peer acknowledges it" {
  var nodes = three_nodes()
  letter = nodes[0].write(:letter(ada, "Dear firm"))
  send(edit nodes, 0, 1)
  expect nodes[1].text_of(letter) == "Dear firm"
  expect nodes[0].messages_for(1).is_empty()
  expect nodes[0].messages_for(2) == [Message.record(nodes[0].store.records[letter], [])]
}

test "a record that arrives twice is stored once, and acknowledged both times" {
  var nodes = three_nodes()
  letter = nodes[0].write(:letter(ada, "Dear firm"))
  message = nodes[0].messages_for(1)[0]
  for _ in 0..2 {
    expect nodes[1].receive(0, message) == :record_stored(letter)
  }

  expect nodes[1].store.records.size == 1
}

fn Node.finish_sweep(edit self) {
  while @is_sweeping() { @sweep() }
}

test "a device confirms only once its store and its queues are both scrubbed" {
  var node = Node(0, 2)
  letter = node.write(:letter(ada, "Dear firm"))
  node.forget(ada)
  node.sweep()
  expect node.text_of(letter) is none
  expect node.queues[1].records[letter].passages[0].text?.own_words == "Dear firm"
  expect not node.knows_confirmed(ada, 0)

  node.sweep()
  expect node.queues[1].records[letter].passages[0].text is none
  expect node.knows_confirmed(ada, 0) and not node.is_sweeping()
}

test "a crash at any point of a sweep doesn't stop it from finishing" {
  var node = Node(0, 2)
  letter = node.write(:letter(ada, "Dear firm"))
  node.forget(ada)
  for _ in 0..each(0..3) { node.sweep() }
  node.restart()
  node.finish_sweep()
  expect node.text_of(letter) is none
  expect node.queues[1].records[letter].passages[0].text is none
  expect node.knows_confirmed(ada, 0)
}

test "before the sweep, what's sent, written or received is already scrubbed" {
  var nodes = three_nodes()
  letter = nodes[0].write(:letter(ada, "Dear firm"))
  late = nodes[2].write(:letter(ada, "Me again"))
  nodes[0].forget(ada)

  note = nodes[0].write(:note(Writing { citations: [Citation { record: letter }], text: "Keen" }))
  send(edit nodes, 0, 1)
  send(edit nodes, 2, 0)
  expect nodes[1].text_of(letter) is none
  expect nodes[0].text_of(note) is none
  expect nodes[0].text_of(late) is none
}

// Lets two nodes sweep and talk until neither has anything more for the other.
fn sync(edit nodes: List<Node>, a: DeviceId, b: DeviceId) {
  for _ in 0..3 {
    for (from, to) in [(a, b), (b, a)] {
      nodes[from].finish_sweep()
      send(edit nodes, from, to)
    }
  }

  expect nodes[a].messages_for(b).is_empty() and nodes[b].messages_for(a).is_empty()
}

test "getting the marker isn't confirming it" {
  var nodes = three_nodes()
  nodes[0].forget(ada)
  expect nodes[0].messages_for(1) == [Message.marker(Marker { candidate: ada, confirmed_by: [] })]
  send(edit nodes, 0, 1)
  send(edit nodes, 0, 2)
  expect nodes[0].status(ada) == :waiting_for([0, 1, 2])
}

test "an erasure completes through a go-between, and not before the last device confirms" {
  var nodes = three_nodes()
  letter = nodes[2].write(:letter(ada, "Dear firm"))
  nodes[0].forget(ada)
  sync(edit nodes, 0, 1)
  expect nodes[0].status(ada) == :waiting_for([2])

  sync(edit nodes, 1, 2)
  expect nodes[2].text_of(letter) is none
  expect nodes[0].status(ada) == :waiting_for([2])

  sync(edit nodes, 0, 1)
  expect nodes.all(node => node.status(ada) == :complete)
}

test "an old acknowledgment doesn't stop a newer confirmation from being sent" {
  var nodes = three_nodes()
  nodes[0].forget(ada)
  old_answer = nodes[1].receive(0, nodes[0].messages_for(1)[0]) else panic("a marker is answered")
  nodes[0].finish_sweep()
  _ = nodes[0].receive(1, old_answer)
  expect nodes[0].messages_for(1) == [Message.marker(Marker { candidate: ada, confirmed_by: [0] })]
}

test "a marker that wasn't passed on before a crash is passed on after it" {
  var nodes = three_nodes()
  nodes[0].forget(ada)
  nodes[0].finish_sweep()
  nodes[0].restart()
  sync(edit nodes, 0, 1)
  expect nodes[1].status(ada) == :waiting_for([2])
}

test "a device doesn't take another's word that it has confirmed" {
  var node = Node(0, 2)
  _ = node.receive(1, :marker(Marker { candidate: ada, confirmed_by: [0, 1] }))
  expect node.status(ada) == :waiting_for([0])
}

test "an erased note is the same packet until another of its candidates asks" {
  bob = CandidateId(2)
  var node = Node(0, 2)
  citations = [ada, bob].map(candidate => Citation { record: node.write(:letter(candidate, "Hi")) })
  _ = node.write(:note(Writing { citations, text: "Hire one" }))
  node.forget(bob)
  sent = node.messages_for(1).last()
  expect sent is some(:record(_, requests)) and requests == [bob]

  node.forget(CandidateId(3))
  expect node.messages_for(1).last() == sent

  node.forget(ada)
  expect node.messages_for(1).last() is some(:record(_, requests)) and requests == [ada, bob]
}
