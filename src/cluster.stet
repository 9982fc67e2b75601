// All the devices, and every packet that they've ever sent. It has no say in what happens when, so
// its claims hold for any delay, loss, replay or crash that a caller can come up with.
part cluster/copies, cluster/silence

import ./drafts { Draft }
import ./lineage { has_derived_text, is_derived, is_true_copy }
import ./messages { Confirmation, Message, Packet }
import ./news { is_backed, knows_as_much, told_peers_know }
import ./node { Node, Status }
import ./origins { Origin, accounts_for, are_in_order, matches_origins, started_clean }
import ./records { CandidateId, DeviceId, Record, RecordId, Source }
import ./roster { Roster }

// A packet's position among those that were sent. One that's sent again keeps its position.
pub type PacketId = Size

pub type Cluster {
  pub readonly nodes: List<Node>,
  pub readonly packets: Set<Packet>,
  requests: ProofOnly<List<CandidateId>> = proof_only([]),  // Everyone who asked to be forgotten.
  history: ProofOnly<List<Record>> = proof_only([]),  // Each record as its author first stored it.
  origins: ProofOnly<List<Origin>>,  // How each device began.
  retirees: ProofOnly<List<DeviceId>> = proof_only([]),  // Each device that another has retired.
}
  claim every device, node in @nodes { node.id == device }

  // A device starts as having confirmed each erasure whose marker it was given.
  claim @origins.size == @nodes.size and are_in_order(@origins)
  claim every device, origin in @origins {
    every candidate in origin.markers { was_given(@nodes, Confirmation { candidate, device }) }
  }

  // No roster, on a device or in a packet, has a join, a retirement or a wipe that didn't happen.
  // So only a retired device is wiped.
  claim every node in @nodes { matches_origins(node.roster, @origins) }
  claim every packet in @packets { matches_origins(packet.roster, @origins) }
  claim every node in @nodes { has_true_standings(node.roster, @nodes, @retirees) }
  claim every packet in @packets { has_true_standings(packet.roster, @nodes, @retirees) }

  // A device knows those that it set up, and a confirmation never gets ahead of news of them.
  claim every device, origin in @origins {
    if origin.sponsor is some(sponsor) {
      @nodes.get(sponsor) is some(node) and node.roster.knows(device)
    }
  }

  claim every node in @nodes {
    every confirmation in node.confirmations { accounts_for(node.roster, confirmation, @origins) }
  }

  claim every packet in @packets {
    every confirmation: Confirmation {
      if packet.message.reports(confirmation) {
        accounts_for(packet.roster, confirmation, @origins)
      }
    }
  }

  // No device or packet has a confirmation that wasn't given.
  claim every node in @nodes {
    every confirmation in node.confirmations { was_given(@nodes, confirmation) }
  }

  claim every packet in @packets { is_truthful(@nodes, packet.message) }

  // Nobody is forgotten who didn't ask to be.
  claim every node in @nodes {
    every candidate in node.known_requests { @requests.has(candidate) }
  }
  claim every packet in @packets {
    every candidate: CandidateId {
      if packet.message.tells_of(candidate) { @requests.has(candidate) }
    }
  }

  // No id is used for two records.
  claim every later, record in @history {
    every earlier in 0..later { @history[earlier].id != record.id }
  }

  claim every record in @history {
    record.id.author < @nodes.size and record.id.serial < @nodes[record.id.author].next_serial
  }

  // Every copy, stored, queued or sent, carries the ids of just those that it's derived from, and
  // has its text unless one of them asked to be forgotten.
  claim every node in @nodes { holds_true_copies(node, @history, @requests) }
  claim every packet in @packets {
    if packet.message is :record(record, _) { is_true_copy(record, @history, @requests) }
  }

  // A device that has confirmed holds nothing derived from the candidate, however many steps away.
  claim every node in @nodes {
    every confirmation in node.confirmations {
      if confirmation.device == node.id { is_clean(node, confirmation.candidate, @history) }
    }
  }

  // Once a device has the marker, it stores and queues no more of what's derived from the
  // candidate.
  claim every method {
    every device, before in old @nodes { adds_nothing_derived(before, @nodes[device], @history) }
  }

  // Nor does it send any.
  claim every method {
    every packet in @packets {
      if not (old @packets).has(packet) and packet.message is :record(record, _) {
        @nodes.get(packet.from) is some(sender) and every candidate in sender.forgotten {
          not has_derived_text(record, candidate, @history)
        }
      }
    }
  }

  // No record is lost but by a wipe. Its author keeps it, and it stays queued for a device in
  // service until that device has stored it. Once its author is retired, so it does on every device
  // that has it and has heard.
  claim every record in @history { has_had(@nodes, record.id.author, record.id) }
  claim handovers_have_arrived(@nodes)

  claim every node in @nodes {
    every id, _ in node.store.records { node.roster.knows(id.author) }
  }

  // No news is lost: a device keeps telling a peer of an erasure until the peer knows as much.
  claim told_peers_know(@nodes, @origins)
  claim every packet in @packets { is_backed(packet, @nodes, @origins) }
  claim every node in @nodes {
    every peer, other in @nodes {
      if node.has_told_roster(peer) { other.roster.includes(node.roster) }
    }
  }

  // No request is lost, and no packet says more than its sender has on its disk.
  claim every candidate in @requests {
    any node in @nodes { node.forgotten.has(candidate) }
  }
  claim every packet in @packets {
    @nodes.get(packet.from) is some(sender)
      and sender.stands_behind(packet.message)
      and sender.roster.includes(packet.roster)
      and packet.roster.knows(packet.from)
  }

  claim every packet in @packets {
    match packet.message {
      :record(record, _) =>
        has_had(@nodes, packet.from, record.id) and packet.roster.knows(record.id.author)
      :record_stored(id) => has_had(@nodes, packet.from, id)
      else => true
    }
  }

  // Only writing adds to the history, only asking to the requests, and only retiring to the
  // retirees.
  claim every method except [write] { @history == old @history }
  claim every method except [forget] { @requests == old @requests }
  claim every method except [retire] { @retirees == old @retirees }

  claim every method {
    every device, before in old @nodes {
      @nodes.get(device) is some(after)
        and every candidate in before.forgotten { after.forgotten.has(candidate) }
    }
  }

  // A confirmation stays given, and a wiped device stays wiped.
  claim every method {
    @nodes.size >= old @nodes.size and every device, before in old @nodes {
      (not before.is_wiped() or @nodes[device].is_wiped())
        and every confirmation in before.confirmations {
          @nodes[device].confirmations.has(confirmation)
        }
    }
  }

  // Once an erasure is complete on a device, it stays so there, whoever joins.
  claim every method {
    every device, before in old @nodes {
      every candidate in before.forgotten {
        if before.is_complete(candidate) { @nodes[device].is_complete(candidate) }
      }
    }
  }

spec fn has_true_standings(roster: Roster, nodes: [Node], retirees: [DeviceId]) -> Bool {
  every device: DeviceId {
    (roster.standing_of(device) == :in_service or retirees.has(device))
      and if roster.standing_of(device) == :wiped {
        device < nodes.size and nodes[device].is_wiped()
      }
  }
}

spec fn was_given(nodes: [Node], confirmation: Confirmation) -> Bool {
  confirmation.device < nodes.size and nodes[confirmation.device].confirmations.has(confirmation)
}

spec fn is_truthful(nodes: [Node], message: Message) -> Bool {
  every confirmation: Confirmation {
    if message.reports(confirmation) { was_given(nodes, confirmation) }
  }
}

pub fn Cluster.new(device_count: Size) -> Cluster {
  claim result.nodes.size == device_count

  Cluster {
    nodes: List.filled_by(device_count, id => Node(id, device_count)),
    packets: Set(),
    origins: proof_only(
      range_list(0, device_count).map(_ => Origin { sponsor: none, markers: Set() })
    ),
  }
}

// Returns what one device can say of an erasure, from what it has heard.
pub fn Cluster.status(self, device: DeviceId, candidate: CandidateId) -> Status {
  require device < @nodes.size

  claim result == @nodes[device].status(candidate)

  // It's complete only if every device, heard of or not, has itself confirmed or been wiped.
  claim if result is :complete {
    every node in @nodes {
      node.is_wiped() or node.confirmations.has(Confirmation { candidate, device: node.id })
    }
  }

  // Nobody is told that they're forgotten while any device has their words, stored or queued.
  claim if result is :complete {
    every node in @nodes {
      not node.reveals(candidate) and is_clean(node, candidate, @history)
    }
  }

  spec node = @nodes[device]
  prove if node.is_complete(candidate) {
    every other in 0..@nodes.size {
      node.roster.knows(other) or @origins[other].markers.has(candidate)
    }
  } by {
    prove every other in 0..@nodes.size {
      node.roster.knows(other) or @origins[other].markers.has(candidate)
    } by {
      origins.unheard_started_clean(other, candidate, node.roster, node.confirmations, @origins)
    }
  }

  @nodes[device].status(candidate)
}

pub fn Cluster.write(edit self, device: DeviceId, draft: Draft) -> RecordId {
  // The history gets the record as it was drafted, but for what its author has to forget.
  claim if succeeds {
    author = @nodes[device]
    stored = author.store.records[result]
    @history == old @history + [stored]
      and stored.is_scrubbed_from(
        drafts.compose((old @nodes)[device].store, result, draft, author.forgotten),
        author.forgotten,
      )
  }

  claim if fails { @history == old @history }

  // No record that was already there is changed, stored or queued, on any device.
  claim every at, before in old @nodes { keeps_every_copy(before, @nodes[at]) }

  // Nobody is left thinking that they've applied with a copy that has no words.
  claim if succeeds and draft is :copy_of(_) {
    @nodes[device].store.records[result].passages is [passage] and passage.text is not none
  }

  // Copying a letter doesn't let its words escape an erasure, nor put them under anyone else's.
  claim if succeeds and draft is :copy_of(letter) {
    every candidate: CandidateId {
      is_derived(@history, Source { record: result, position: 0 }, candidate)
        == is_derived(old @history, Source { record: letter, position: 0 }, candidate)
    }
  }

  spec before = @nodes
  id = @nodes[device].write(draft)
  proof news.work_loses_no_news(before, @nodes, @origins, device)
  spec author = @nodes[device]
  spec record = author.store.records[id]
  proof lineage.old_copies_stay_true(@history, record, @requests)
  proof lineage.new_record_is_true(
    record,
    before[device].store,
    author.forgotten,
    @history,
    @requests,
  )
  @history = proof_only(@history + [record])
  prove every _, stored in author.store.records { is_true_copy(stored, @history, @requests) }
  proof change_keeps_copies_true(before[device], author, @history, @requests)
  id
}

pub fn Cluster.forget(edit self, device: DeviceId, candidate: CandidateId) {
  claim @requests == old @requests + [candidate] and @nodes[device].forgotten.has(candidate)

  proof lineage.request_keeps_copies_true(@history, @requests, candidate)
  @requests = proof_only(@requests + [candidate])
  spec before = @nodes
  @nodes[device].forget(candidate)
  proof news.work_loses_no_news(before, @nodes, @origins, device)
}

pub fn Cluster.sweep(edit self, device: DeviceId) {
  spec before = @nodes
  @nodes[device].sweep()
  proof change_keeps_copies_true(before[device], @nodes[device], @history, @requests)
  proof news.work_loses_no_news(before, @nodes, @origins, device)
  proof change_loses_no_record(before, @nodes, device)
}

pub fn Cluster.restart(edit self, device: DeviceId) {
  spec before = @nodes
  @nodes[device].restart()
  proof news.work_loses_no_news(before, @nodes, @origins, device)
}

// Sets up a new device from the sponsor's disk. It gets the next id.
pub fn Cluster.join(edit self, sponsor: DeviceId) {
  claim @nodes.size == old @nodes.size + 1

  // The newcomer has its sponsor's records, and no text derived from anyone whose marker that has.
  claim every id: RecordId {
    @nodes[old @nodes.size].store.records.has(id) == (old @nodes)[sponsor].store.records.has(id)
  }

  claim every candidate in (old @nodes)[sponsor].forgotten {
    is_clean(@nodes[old @nodes.size], candidate, @history)
      and @nodes[sponsor].knows_confirmed(candidate, old @nodes.size)
  }

  spec before = @nodes
  id = @nodes.size
  newcomer = @nodes[sponsor].set_up(id)
  proof change_keeps_copies_true(before[sponsor], @nodes[sponsor], @history, @requests)

  // The newcomer has no earlier state to compare with, but its store is a copy of its sponsor's.
  proof queues_follow_the_store(newcomer, @history, @requests)
  prove every candidate in newcomer.forgotten { is_clean(newcomer, candidate, @history) } by {
    prove newcomer.confirmations.has(Confirmation { candidate, device: id })
    clean_by_ids(newcomer, candidate, @history, @requests)
  }

  prove every candidate in @origins[sponsor].markers {
    @nodes[sponsor].confirmations.has(Confirmation { candidate, device: sponsor })
  }

  proof origins.newcomer_keeps_order(@origins, sponsor, newcomer.forgotten)
  spec old_origins = @origins
  @origins = proof_only(@origins + [Origin { sponsor, markers: newcomer.forgotten }])
  prove news.follows_sponsor(before[sponsor], @nodes[sponsor], id)
  prove news.follows_sponsor(before[sponsor], newcomer, id)
  @nodes.push(newcomer)
  prove news.is_join(before, @nodes, old_origins, @origins, sponsor)
  proof news.join_keeps_peers_told(before, @nodes, old_origins, @origins, sponsor)
  prove every packet in @packets { is_backed(packet, @nodes, @origins) } by {
    news.join_keeps_packet_backed(before, @nodes, old_origins, @origins, sponsor, packet)
  }

  // The only new confirmations are the newcomer's own.
  prove every confirmation: Confirmation {
    if was_given(before, confirmation) { was_given(@nodes, confirmation) }
  }

  prove every confirmation in @nodes[sponsor].confirmations { was_given(@nodes, confirmation) }
  prove every confirmation in @nodes[id].confirmations { was_given(@nodes, confirmation) }
}

pub fn Cluster.retire(edit self, device: DeviceId, retiree: DeviceId) {
  claim @retirees == old @retirees + [retiree]

  @retirees = proof_only(@retirees + [retiree])
  spec before = @nodes
  @nodes[device].retire(retiree)
  proof change_keeps_copies_true(before[device], @nodes[device], @history, @requests)
  proof news.work_loses_no_news(before, @nodes, @origins, device)
}

// Sends all that one device has for another. Nothing arrives until it's passed to `deliver`.
pub fn Cluster.send(edit self, from: DeviceId, to: DeviceId) -> List<PacketId> {
  // Even a packet that's sent again has nothing derived from anyone whose marker the sender has.
  claim every id in result {
    id < @packets.size
      and if @packets.key_at(id).message is :record(record, _) {
        every candidate in @nodes[from].forgotten {
          not has_derived_text(record, candidate, @history)
        }
      }
  }

  claim every id in result {
    id < @packets.size and @nodes[from].names_its_requests(@packets.key_at(id).message)
  }

  messages = @nodes[from].messages_for(to)
  prove every message in messages {
    if message is :record(record, _) {
      is_true_copy(record, @history, @requests) and every candidate in @nodes[from].forgotten {
        not has_derived_text(record, candidate, @history)
      }
    }
  }

  spec roster = @nodes[from].roster
  prove every message in messages {
    is_backed(Packet { from, to, roster, message }, @nodes, @origins)
  } by {
    news.new_packet_is_backed(Packet { from, to, roster, message }, @nodes, @origins)
  }

  var sent = List<PacketId>()
  for message in take messages {
    sent.push(remember(edit @packets, Packet { from, to, roster: @nodes[from].roster, message }))
  }

  sent
}

// Hands any packet that was ever sent to its device, and returns the answer that this sends, if
// any.
pub fn Cluster.deliver(edit self, id: PacketId) -> PacketId? {
  // A request that reaches a device is on its disk from then on, unless that device is wiped.
  claim has_taken_in(@nodes, (old @packets).key_at(id))

  // A device hears the roster before it handles the message, and every claim holds in between.
  @deliver_roster(id)
  message = try @deliver_message(id)
  @answer(id, message)
}

spec fn has_taken_in(nodes: [Node], packet: Packet) -> Bool {
  nodes.get(packet.to) is some(node) and every candidate: CandidateId {
    if packet.message.tells_of(candidate) { node.is_wiped() or node.known_requests.has(candidate) }
  }
}

fn Cluster.deliver_roster(edit self, id: PacketId) {
  claim identical(@packets, old @packets) and @nodes.size == old @nodes.size
  claim has_heard(@nodes, @packets.key_at(id))

  packet = @packets.key_at(id)
  spec nodes = @nodes
  @nodes[packet.to].hear(packet.from, packet.roster)
  spec before = nodes[packet.to]
  spec after = @nodes[packet.to]
  proof change_keeps_copies_true(before, after, @history, @requests)
  prove matches_origins(after.roster, @origins)
  proof news.hearing_loses_no_news(nodes, @nodes, @origins, packet.to)
  prove every confirmation in after.confirmations {
    before.confirmations.has(confirmation) or started_clean(confirmation, @origins)
  } by {
    origins.inherited_started_clean(
      confirmation, after.confirmations, before.confirmations, after.roster, before.roster,
      @origins,
    )
  }

  prove every confirmation in after.confirmations {
    accounts_for(after.roster, confirmation, @origins)
  } by {
    if not before.confirmations.has(confirmation) {
      origins.clean_start_is_accounted_for(confirmation, after.roster, @origins)
    }
  }

  prove every candidate in before.forgotten {
    every device: DeviceId {
      if before.is_complete(candidate) { not after.awaits(candidate, device) }
    }
  } by {
    if before.is_complete(candidate) {
      origins.newly_heard_has_confirmed(
        device, candidate, after.confirmations, before.confirmations, after.roster, before.roster,
        @origins,
      )
    }
  }
}

spec fn has_heard(nodes: [Node], packet: Packet) -> Bool {
  nodes.get(packet.to) is some(node) and node.roster.includes(packet.roster)
}

fn Cluster.deliver_message(edit self, id: PacketId) -> Message? {
  proved require id < @packets.size and has_heard(@nodes, @packets.key_at(id))

  claim identical(@packets, old @packets) and has_taken_in(@nodes, @packets.key_at(id))
  claim if result is some(answer) { is_fit_answer(@nodes, @packets.key_at(id).to, answer) }

  packet = @packets.key_at(id)
  spec before = @nodes
  answer = @nodes[packet.to].receive(packet.from, packet.message)
  prove if packet.message is :record(sent, _) { is_true_copy(sent, @history, @requests) }
  proof change_keeps_copies_true(before[packet.to], @nodes[packet.to], @history, @requests)
  proof change_loses_no_record(before, @nodes, packet.to)
  proof news.receiving_loses_no_news(before, @nodes, @origins, packet)
  answer
}

spec fn is_fit_answer(nodes: [Node], device: DeviceId, message: Message) -> Bool {
  nodes.get(device) is some(node)
    and node.stands_behind(message)
    and message is not :record(_, _)
    and if message is :record_stored(id) { node.store.records.has(id) }
}

fn Cluster.answer(edit self, id: PacketId, take message: Message) -> PacketId {
  proved require id < @packets.size and is_fit_answer(@nodes, @packets.key_at(id).to, message)

  claim identical(@nodes, old @nodes)

  (from, to) = (@packets.key_at(id).to, @packets.key_at(id).from)
  packet = Packet { from, to, roster: @nodes[from].roster, message }
  proof news.new_packet_is_backed(packet, @nodes, @origins)
  remember(edit @packets, packet)
}

fn remember(edit packets: Set<Packet>, take packet: Packet) -> PacketId {
  if packets.position(packet) is some(id) { return id }
  packets.put(packet)
  packets.size - 1
}
