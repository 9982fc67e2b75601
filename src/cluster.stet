// All the devices, and every packet that they've ever sent. It has no say in what happens when, so
// its claims hold for any delay, loss, replay or crash that a caller can come up with.
import ./drafts { Draft }
import ./node { Confirmation, Message, Node, Status }
import ./records { CandidateId, DeviceId, RecordId }

pub data Packet { from: DeviceId, to: DeviceId, message: Message }

// A packet's position among those that were sent. One that's sent again keeps its position.
pub type PacketId = Size

pub type Cluster {
  pub readonly nodes: List<Node>,
  pub readonly packets: Set<Packet>,
  requests: ProofOnly<List<CandidateId>> = proof_only([]),  // Everyone who asked to be forgotten.
}
  claim every device, node in @nodes { node.id == device and node.queues.size == @nodes.size }

  // No device or packet has a confirmation that wasn't given.
  claim every node in @nodes {
    every confirmation in node.confirmations { was_given(@nodes, confirmation) }
  }

  claim every packet in @packets { is_truthful(@nodes, packet.message) }

  // Nobody is forgotten who didn't ask to be.
  claim every node in @nodes {
    every candidate in node.forgotten { @requests.has(candidate) }
  }
  claim every packet in @packets {
    every candidate: CandidateId {
      if packet.message.marks(candidate) { @requests.has(candidate) }
    }
  }

  // A confirmation stays given, so an erasure that's complete stays complete.
  claim every method {
    @nodes.size == old @nodes.size and every device, before in old @nodes {
      every confirmation in before.confirmations { @nodes[device].confirmations.has(confirmation) }
    }
  }

spec fn was_given(nodes: [Node], confirmation: Confirmation) -> Bool {
  confirmation.device < nodes.size and nodes[confirmation.device].confirmations.has(confirmation)
}

spec fn is_truthful(nodes: [Node], message: Message) -> Bool {
  every confirmation: Confirmation {
    if message.reports(confirmation) { was_given(nodes, confirmation) }
  }
}

pub fn Cluster.new(device_count: Size) -> Cluster {
  claim result.nodes.size == device_count

  Cluster { nodes: List.filled_by(device_count, id => Node(id, device_count)), packets: Set() }
}

// Returns what one device can say of an erasure, from what it has heard.
pub fn Cluster.status(self, device: DeviceId, candidate: CandidateId) -> Status {
  claim result == @nodes[device].status(candidate)

  // It's complete only if every device has itself confirmed.
  claim if result is :complete {
    every node in @nodes {
      node.confirmations.has(Confirmation { candidate, device: node.id })
    }
  }

  // Nobody is told that they're forgotten while any device has their words, stored or queued.
  claim if result is :complete {
    every node in @nodes { not node.reveals(candidate) }
  }

  @nodes[device].status(candidate)
}

pub fn Cluster.write(edit self, device: DeviceId, draft: Draft) -> RecordId {
  @nodes[device].write(draft)
}

pub fn Cluster.forget(edit self, device: DeviceId, candidate: CandidateId) {
  @requests = proof_only(@requests + [candidate])
  @nodes[device].forget(candidate)
}

pub fn Cluster.sweep(edit self, device: DeviceId) { @nodes[device].sweep() }

pub fn Cluster.restart(edit self, device: DeviceId) { @nodes[device].restart() }

// Sends all that one device has for another. Nothing arrives until it's passed to `deliver`.
pub fn Cluster.send(edit self, from: DeviceId, to: DeviceId) -> List<PacketId> {
  var sent = List<PacketId>()
  for message in @nodes[from].messages_for(to) {
    sent.push(remember(edit @packets, Packet { from, to, message }))
  }

  sent
}

// Hands any packet that was ever sent to its device, and returns the answer that this sends, if
// any.
pub fn Cluster.deliver(edit self, id: PacketId) -> PacketId? {
  packet = @packets.key_at(id)
  message = try @nodes[packet.to].receive(packet.from, packet.message)
  remember(edit @packets, Packet { from: packet.to, to: packet.from, message })
}

fn remember(edit packets: Set<Packet>, packet: Packet) -> PacketId {
  if packets.position(packet) is some(id) { return id }
  packets.add(packet)
  packets.size - 1
}
