import ./records { CandidateId }

const ada = CandidateId(1)

fn three_nodes() -> List<Node> { List.filled_by(3, id => Node(id, 3)) }

// Delivers everything that one node has for another, and then the acknowledgments.
fn send(edit nodes: List<Node>, from: DeviceId, to: DeviceId) {
  for message in nodes[from].messages_for(to) {
    if nodes[to].receive(from, message) is some(answer) { _ = nodes[from].receive(to, answer) }
  }
}

fn Node.text_of(self, id: RecordId) -> Text? { @store.records[id].passages[0].text }

test "a record stays queued for each peer until that peer acknowledges it" {
  var nodes = three_nodes()
  letter = nodes[0].write(:letter(ada, "Dear firm"))
  send(edit nodes, 0, 1)
  expect nodes[1].text_of(letter) == "Dear firm"
  expect nodes[0].messages_for(1).is_empty()
  expect nodes[0].messages_for(2) == [Message.record(nodes[0].store.records[letter])]
}

test "a record that arrives twice is stored once, and acknowledged both times" {
  var nodes = three_nodes()
  letter = nodes[0].write(:letter(ada, "Dear firm"))
  message = nodes[0].messages_for(1)[0]
  for _ in 0..2 {
    expect nodes[1].receive(0, message) == :record_stored(letter)
  }

  expect nodes[1].store.records.size == 1
}
