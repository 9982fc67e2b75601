import ./drafts { Citation, Writing }

const ada = CandidateId(1)

fn three_nodes() -> List<Node> { List.filled_by(3, id => Node(id, 3)) }

// Delivers everything that one node has for another, and then the acknowledgments.
fn send(edit nodes: List<Node>, from: DeviceId, to: DeviceId) {
  for message in nodes[from].messages_for(to) {
    if nodes[to].receive(from, message) is some(answer) { _ = nodes[from].receive(to, answer) }
  }
}

fn Node.text_of(self, id: RecordId) -> Text? { @store.records[id].passages[0].text }

test "a record stays queued for each peer until that peer acknowledges it" {
  var nodes = three_nodes()
  letter = nodes[0].write(:letter(ada, "Dear firm"))
  send(edit nodes, 0, 1)
  expect nodes[1].text_of(letter) == "Dear firm"
  expect nodes[0].messages_for(1).is_empty()
  expect nodes[0].messages_for(2) == [Message.record(nodes[0].store.records[letter])]
}

test "a record that arrives twice is stored once, and acknowledged both times" {
  var nodes = three_nodes()
  letter = nodes[0].write(:letter(ada, "Dear firm"))
  message = nodes[0].messages_for(1)[0]
  for _ in 0..2 {
    expect nodes[1].receive(0, message) == :record_stored(letter)
  }

  expect nodes[1].store.records.size == 1
}

fn Node.finish_sweep(edit self) {
  while @is_sweeping() { @sweep() }
}

test "a device confirms only once its store and its queues are both scrubbed" {
  var node = Node(0, 2)
  letter = node.write(:letter(ada, "Dear firm"))
  node.forget(ada)
  node.sweep()
  expect node.text_of(letter) is none
  expect node.queues[1].records[letter].passages[0].text == "Dear firm"
  expect not node.knows_confirmed(ada, 0)

  node.sweep()
  expect node.queues[1].records[letter].passages[0].text is none
  expect node.knows_confirmed(ada, 0) and not node.is_sweeping()
}

test "a crash at any point of a sweep doesn't stop it from finishing" {
  var node = Node(0, 2)
  letter = node.write(:letter(ada, "Dear firm"))
  node.forget(ada)
  for _ in 0..each(0..3) { node.sweep() }
  node.restart()
  node.finish_sweep()
  expect node.text_of(letter) is none
  expect node.queues[1].records[letter].passages[0].text is none
  expect node.knows_confirmed(ada, 0)
}

test "before the sweep, what's sent, written or received is already scrubbed" {
  var nodes = three_nodes()
  letter = nodes[0].write(:letter(ada, "Dear firm"))
  late = nodes[2].write(:letter(ada, "Me again"))
  nodes[0].forget(ada)

  note = nodes[0].write(:note(Writing { citations: [Citation { record: letter }], text: "Keen" }))
  send(edit nodes, 0, 1)
  send(edit nodes, 2, 0)
  expect nodes[1].text_of(letter) is none
  expect nodes[0].text_of(note) is none
  expect nodes[0].text_of(late) is none
}
