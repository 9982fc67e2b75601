// All the devices, and every packet that they've ever sent. It has no say in what happens when, so
// its claims hold for any delay, loss, replay or crash that a caller can come up with.
import ./drafts { Draft }
import ./lineage { has_derived_text, is_true_copy }
import ./node { Confirmation, Message, Node, Status }
import ./records { CandidateId, DeviceId, Record, RecordId }
import ./roster { Roster }
import ./shelf { Shelf }

pub data Packet { from: DeviceId, to: DeviceId, roster: Frozen<Roster>, message: Message }

// A packet's position among those that were sent. One that's sent again keeps its position.
pub type PacketId = Size

pub type Cluster {
  pub readonly nodes: List<Node>,
  pub readonly packets: Set<Packet>,
  requests: ProofOnly<List<CandidateId>> = proof_only([]),  // Everyone who asked to be forgotten.
  history: ProofOnly<List<Record>> = proof_only([]),  // Each record as its author first stored it.
}
  claim every device, node in @nodes { node.id == device and node.queues.size <= @nodes.size }

  // No device or packet has a confirmation that wasn't given.
  claim every node in @nodes {
    every confirmation in node.confirmations { was_given(@nodes, confirmation) }
  }

  claim every packet in @packets { is_truthful(@nodes, packet.message) }

  // Nobody is forgotten who didn't ask to be.
  claim every node in @nodes {
    every candidate in node.forgotten { @requests.has(candidate) }
  }
  claim every packet in @packets {
    every candidate: CandidateId {
      if packet.message.marks(candidate) { @requests.has(candidate) }
    }
  }

  // No id is used for two records.
  claim every later, record in @history {
    every earlier in 0..later { @history[earlier].id != record.id }
  }

  claim every record in @history {
    record.id.author < @nodes.size and record.id.serial < @nodes[record.id.author].next_serial
  }

  // Every copy, stored, queued or sent, carries the ids of just those that it's derived from, and
  // has its text unless one of them asked to be forgotten.
  claim every node in @nodes { holds_true_copies(node, @history, @requests) }
  claim every packet in @packets {
    if packet.message is :record(record, _) { is_true_copy(record, @history, @requests) }
  }

  // A device that has confirmed holds nothing derived from the candidate, however many steps away.
  claim every node in @nodes {
    every confirmation in node.confirmations {
      if confirmation.device == node.id { is_clean(node, confirmation.candidate, @history) }
    }
  }

  // Once a device has the marker, it stores and queues no more of what's derived from the
  // candidate.
  claim every method {
    every device, before in old @nodes {
      after = @nodes[device]
      every candidate in before.forgotten {
        adds_nothing_derived(before.store, after.store, candidate, @history)
          and every peer, queue in before.queues {
            adds_nothing_derived(queue, after.queues[peer], candidate, @history)
          }
      }
    }
  }

  // Nor does it send any.
  claim every method {
    every packet in @packets {
      if not (old @packets).has(packet) and packet.message is :record(record, _) {
        @nodes.get(packet.from) is some(sender) and every candidate in sender.forgotten {
          not has_derived_text(record, candidate, @history)
        }
      }
    }
  }

  // No record is lost: it stays in its author's queue for a device until that device has stored it.
  claim every record in @history {
    every device, node in @nodes {
      node.store.records.has(record.id)
        or (device != record.id.author
          and @nodes[record.id.author].queues[device].records.has(record.id))
    }
  }

  // No news is lost: a device keeps telling a peer of an erasure until the peer knows as much.
  claim every node in @nodes {
    every peer, other in @nodes {
      every candidate in node.forgotten {
        if node.has_told(peer, candidate) { knows_as_much(other, node, candidate) }
      }
    }
  }

  // No request is lost, and no packet says more than its sender has on its disk.
  claim every candidate in @requests {
    any node in @nodes { node.forgotten.has(candidate) }
  }
  claim every packet in @packets {
    @nodes.get(packet.from) is some(sender) and sender.stands_behind(packet.message)
  }

  claim every packet in @packets {
    if packet.message is :record_stored(id) {
      @nodes.get(packet.from) is some(sender) and sender.store.records.has(id)
    }
  }

  // Only writing adds to the history, and only asking adds to the requests.
  claim every method except [write] { @history == old @history }
  claim every method except [forget] { @requests == old @requests }

  // A confirmation stays given, so an erasure that's complete stays complete.
  claim every method {
    @nodes.size >= old @nodes.size and every device, before in old @nodes {
      every confirmation in before.confirmations { @nodes[device].confirmations.has(confirmation) }
    }
  }

spec fn was_given(nodes: [Node], confirmation: Confirmation) -> Bool {
  confirmation.device < nodes.size and nodes[confirmation.device].confirmations.has(confirmation)
}

spec fn is_truthful(nodes: [Node], message: Message) -> Bool {
  every confirmation: Confirmation {
    if message.reports(confirmation) { was_given(nodes, confirmation) }
  }
}

spec fn knows_as_much(node: Node, other: Node, candidate: CandidateId) -> Bool {
  node.forgotten.has(candidate) and every confirmation in other.confirmations {
    confirmation.candidate != candidate or node.confirmations.has(confirmation)
  }
}

spec fn holds_true_copies(node: Node, history: [Record], requests: [CandidateId]) -> Bool {
  is_store_true = every _, record in node.store.records { is_true_copy(record, history, requests) }
  is_store_true and every queue in node.queues {
    every _, record in queue.records { is_true_copy(record, history, requests) }
  }
}

// Whether the device has no text that's derived from the candidate, stored or queued.
spec fn is_clean(node: Node, candidate: CandidateId, history: [Record]) -> Bool {
  is_store_clean = every _, record in node.store.records {
    not has_derived_text(record, candidate, history)
  }

  is_store_clean and every queue in node.queues {
    every _, record in queue.records { not has_derived_text(record, candidate, history) }
  }
}

proof fn clean_by_ids(
  node: Node,
  candidate: CandidateId,
  history: [Record],
  requests: [CandidateId],
) {
  about is_clean(node, candidate, history), holds_true_copies(node, history, requests)

  require holds_true_copies(node, history, requests) and not node.reveals(candidate)

  claim is_clean(node, candidate, history)
}

spec fn adds_nothing_derived(
  before: Shelf,
  after: Shelf,
  candidate: CandidateId,
  history: [Record],
) -> Bool {
  every id, record in after.records {
    before.records.has(id) or not has_derived_text(record, candidate, history)
  }
}

pub fn Cluster.new(device_count: Size) -> Cluster {
  claim result.nodes.size == device_count

  Cluster { nodes: List.filled_by(device_count, id => Node(id, device_count)), packets: Set() }
}

// Returns what one device can say of an erasure, from what it has heard.
pub fn Cluster.status(self, device: DeviceId, candidate: CandidateId) -> Status {
  claim result == @nodes[device].status(candidate)

  // It's complete only if every device has itself confirmed.
  claim if result is :complete {
    every node in @nodes {
      node.confirmations.has(Confirmation { candidate, device: node.id })
    }
  }

  // Nobody is told that they're forgotten while any device has their words, stored or queued.
  claim if result is :complete {
    every node in @nodes {
      not node.reveals(candidate) and is_clean(node, candidate, @history)
    }
  }

  @nodes[device].status(candidate)
}

// Whether no device has anything left to sweep or to send.
pub spec fn Cluster.is_idle(self) -> Bool {
  every device, node in @nodes {
    not node.is_sweeping()
      and every peer in 0..@nodes.size { peer == device or not node.has_messages_for(peer) }
  }
}

// Whether every device has every record, and knows that every request is confirmed by them all.
pub spec fn Cluster.is_finished(self) -> Bool {
  every node in @nodes {
    has_every_record = every record in @history { node.store.records.has(record.id) }
    has_every_record and every candidate in @requests {
      every device in 0..@nodes.size { node.confirmations.has(Confirmation { candidate, device }) }
    }
  }
}

// The devices never fall silent with a record or an erasure still owed.
pub proof fn idle_means_finished(cluster: Cluster) {
  require cluster.is_idle()

  claim cluster.is_finished()

  prove every candidate in cluster.requests {
    every node in cluster.nodes { node.forgotten.has(candidate) }
  }

  prove every candidate in cluster.requests {
    every device, node in cluster.nodes {
      node.confirmations.has(Confirmation { candidate, device })
    }
  }
}

pub fn Cluster.write(edit self, device: DeviceId, draft: Draft) -> RecordId {
  // The history gets the record as it was drafted, but for what its author has to forget.
  claim if succeeds {
    author = @nodes[device]
    stored = author.store.records[result]
    @history == old @history + [stored]
      and stored.is_scrubbed_from(
        drafts.compose((old @nodes)[device].store, result, draft),
        author.forgotten,
      )
  }

  claim if fails { @history == old @history }

  spec before = @nodes
  id = @nodes[device].write(draft)
  spec author = @nodes[device]
  spec record = author.store.records[id]
  proof lineage.old_copies_stay_true(@history, record, @requests)
  proof lineage.new_record_is_true(
    record,
    before[device].store,
    author.forgotten,
    @history,
    @requests,
  )
  @history = proof_only(@history + [record])
  prove every _, stored in author.store.records { is_true_copy(stored, @history, @requests) }
  prove holds_true_copies(author, @history, @requests)
  id
}

pub fn Cluster.forget(edit self, device: DeviceId, candidate: CandidateId) {
  claim @requests == old @requests + [candidate] and @nodes[device].forgotten.has(candidate)

  proof lineage.request_keeps_copies_true(@history, @requests, candidate)
  @requests = proof_only(@requests + [candidate])
  @nodes[device].forget(candidate)
}

pub fn Cluster.sweep(edit self, device: DeviceId) {
  spec before = @nodes
  @nodes[device].sweep()
  prove holds_true_copies(@nodes[device], @history, @requests)

  // A peer that counts as told has missed nothing, since a new confirmation makes it untold again.
  prove every peer, other in before {
    every candidate in @nodes[device].forgotten {
      if @nodes[device].has_told(peer, candidate) {
        knows_as_much(other, @nodes[device], candidate)
      }
    }
  }
}

pub fn Cluster.restart(edit self, device: DeviceId) { @nodes[device].restart() }

// Sets up a new device from the sponsor's disk. It gets the next id.
pub fn Cluster.join(edit self, sponsor: DeviceId) {
  claim @nodes.size == old @nodes.size + 1

  id = @nodes.size
  newcomer = @nodes[sponsor].set_up(id)
  @nodes.push(newcomer)
}

pub fn Cluster.retire(edit self, device: DeviceId, retiree: DeviceId) {
  @nodes[device].retire(retiree)
}

// Sends all that one device has for another. Nothing arrives until it's passed to `deliver`.
pub fn Cluster.send(edit self, from: DeviceId, to: DeviceId) -> List<PacketId> {
  // Even a packet that's sent again has nothing derived from anyone whose marker the sender has.
  claim every id in result {
    id < @packets.size
      and if @packets.key_at(id).message is :record(record, _) {
        every candidate in @nodes[from].forgotten {
          not has_derived_text(record, candidate, @history)
        }
      }
  }

  var sent = List<PacketId>()
  for message in take @nodes[from].messages_for(to) {
    sent.push(remember(edit @packets, Packet { from, to, roster: @nodes[from].roster, message }))
  }

  sent
}

// Hands any packet that was ever sent to its device, and returns the answer that this sends, if
// any.
pub fn Cluster.deliver(edit self, id: PacketId) -> PacketId? {
  packet = @packets.key_at(id)
  @nodes[packet.to].hear(packet.from, packet.roster)
  answer = @nodes[packet.to].receive(packet.from, packet.message)
  prove holds_true_copies(@nodes[packet.to], @history, @requests)

  // However old the packet is, its sender still knows all that it says.
  prove every candidate: CandidateId {
    if @nodes[packet.to].is_covered_by(packet.message, candidate) {
      knows_as_much(@nodes[packet.from], @nodes[packet.to], candidate)
    }
  }

  // So each peer that the receiver counts as told knows as much as it does.
  prove every peer, other in @nodes {
    every candidate in @nodes[packet.to].forgotten {
      if @nodes[packet.to].has_told(peer, candidate) {
        knows_as_much(other, @nodes[packet.to], candidate)
      }
    }
  }

  message = try answer
  roster = @nodes[packet.to].roster
  remember(edit @packets, Packet { from: packet.to, to: packet.from, roster, message })
}

fn remember(edit packets: Set<Packet>, take packet: Packet) -> PacketId {
  if packets.position(packet) is some(id) { return id }
  packets.put(packet)
  packets.size - 1
}
