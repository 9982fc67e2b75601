// All the devices, and every packet that they've ever sent. It has no say in what happens when, so
// its claims hold for any delay, loss, replay or crash that a caller can come up with.
import ./drafts { Draft }
import ./lineage { has_derived_text, is_derived, is_true_copy }
import ./messages { Confirmation, Message, Packet }
import ./news { is_backed, knows_as_much, told_peers_know }
import ./node { Node, Status }
import ./origins { Origin, accounts_for, are_in_order, matches_origins, started_clean }
import ./records { CandidateId, DeviceId, Record, RecordId, Source }
import ./roster { Roster }

// A packet's position among those that were sent. One that's sent again keeps its position.
pub type PacketId = Size

pub type Cluster {
  pub readonly nodes: List<Node>,
  pub readonly packets: Set<Packet>,
  requests: ProofOnly<List<CandidateId>> = proof_only([]),  // Everyone who asked to be forgotten.
  history: ProofOnly<List<Record>> = proof_only([]),  // Each record as its author first stored it.
  origins: ProofOnly<List<Origin>>,  // How each device began.
  retirees: ProofOnly<List<DeviceId>> = proof_only([]),  // Each device that another has retired.
}
  claim every device, node in @nodes { node.id == device }

  // A device starts as having confirmed each erasure whose marker it was given.
  claim @origins.size == @nodes.size and are_in_order(@origins)
  claim every device, origin in @origins {
    every candidate in origin.markers { was_given(@nodes, Confirmation { candidate, device }) }
  }

  // No roster, on a device or in a packet, has a join, a retirement or a wipe that didn't happen.
  // So only a retired device is wiped.
  claim every node in @nodes { matches_origins(node.roster, @origins) }
  claim every packet in @packets { matches_origins(packet.roster, @origins) }
  claim every node in @nodes { has_true_standings(node.roster, @nodes, @retirees) }
  claim every packet in @packets { has_true_standings(packet.roster, @nodes, @retirees) }

  // A device knows those that it set up, and a confirmation never gets ahead of news of them.
  claim every device, origin in @origins {
    if origin.sponsor is some(sponsor) {
      @nodes.get(sponsor) is some(node) and node.roster.knows(device)
    }
  }

  claim every node in @nodes {
    every confirmation in node.confirmations { accounts_for(node.roster, confirmation, @origins) }
  }

  claim every packet in @packets {
    every confirmation: Confirmation {
      if packet.message.reports(confirmation) {
        accounts_for(packet.roster, confirmation, @origins)
      }
    }
  }

  // No device or packet has a confirmation that wasn't given.
  claim every node in @nodes {
    every confirmation in node.confirmations { was_given(@nodes, confirmation) }
  }

  claim every packet in @packets { is_truthful(@nodes, packet.message) }

  // Nobody is forgotten who didn't ask to be.
  claim every node in @nodes {
    every candidate in node.overheard { @requests.has(candidate) }
  }
  claim every packet in @packets {
    every candidate: CandidateId {
      if packet.message.tells_of(candidate) { @requests.has(candidate) }
    }
  }

  // No id is used for two records.
  claim every later, record in @history {
    every earlier in 0..later { @history[earlier].id != record.id }
  }

  claim every record in @history {
    record.id.author < @nodes.size and record.id.serial < @nodes[record.id.author].next_serial
  }

  // Every copy, stored, queued or sent, carries the ids of just those that it's derived from, and
  // has its text unless one of them asked to be forgotten.
  claim every node in @nodes { holds_true_copies(node, @history, @requests) }
  claim every packet in @packets {
    if packet.message is :record(record, _) { is_true_copy(record, @history, @requests) }
  }

  // A device that has confirmed holds nothing derived from the candidate, however many steps away.
  claim every node in @nodes {
    every confirmation in node.confirmations {
      if confirmation.device == node.id { is_clean(node, confirmation.candidate, @history) }
    }
  }

  // Once a device has the marker, it stores and queues no more of what's derived from the
  // candidate.
  claim every method {
    every device, before in old @nodes { adds_nothing_derived(before, @nodes[device], @history) }
  }

  // Nor does it send any.
  claim every method {
    every packet in @packets {
      if not (old @packets).has(packet) and packet.message is :record(record, _) {
        @nodes.get(packet.from) is some(sender) and every candidate in sender.forgotten {
          not has_derived_text(record, candidate, @history)
        }
      }
    }
  }

  // No record is lost but by a wipe. Its author keeps it, and it stays queued for a device in
  // service until that device has stored it. Once its author is retired, so it does on every device
  // that has it and has heard.
  claim every record in @history { has_had(@nodes, record.id.author, record.id) }
  claim every node in @nodes {
    every peer: DeviceId {
      every id: RecordId {
        if node.has_handed_over(peer, id) { has_had(@nodes, peer, id) }
      }
    }
  }

  claim every node in @nodes {
    every id, _ in node.store.records { node.roster.knows(id.author) }
  }

  // No news is lost: a device keeps telling a peer of an erasure until the peer knows as much.
  claim told_peers_know(@nodes, @origins)
  claim every packet in @packets { is_backed(packet, @nodes, @origins) }
  claim every node in @nodes {
    every peer, other in @nodes {
      if node.has_told_roster(peer) { other.roster.includes(node.roster) }
    }
  }

  // No request is lost, and no packet says more than its sender has on its disk.
  claim every candidate in @requests {
    any node in @nodes { node.forgotten.has(candidate) }
  }
  claim every packet in @packets {
    @nodes.get(packet.from) is some(sender)
      and sender.stands_behind(packet.message)
      and sender.roster.includes(packet.roster)
      and packet.roster.knows(packet.from)
  }

  claim every packet in @packets {
    match packet.message {
      :record(record, _) =>
        has_had(@nodes, packet.from, record.id) and packet.roster.knows(record.id.author)
      :record_stored(id) => has_had(@nodes, packet.from, id)
      else => true
    }
  }

  // Only writing adds to the history, only asking to the requests, and only retiring to the
  // retirees.
  claim every method except [write] { @history == old @history }
  claim every method except [forget] { @requests == old @requests }
  claim every method except [retire] { @retirees == old @retirees }

  claim every method {
    every device, before in old @nodes {
      @nodes.get(device) is some(after)
        and every candidate in before.forgotten { after.forgotten.has(candidate) }
    }
  }

  // A confirmation stays given, and a wiped device stays wiped.
  claim every method {
    @nodes.size >= old @nodes.size and every device, before in old @nodes {
      (not before.is_wiped() or @nodes[device].is_wiped())
        and every confirmation in before.confirmations {
          @nodes[device].confirmations.has(confirmation)
        }
    }
  }

  // Once an erasure is complete on a device, it stays so there, whoever joins.
  claim every method {
    every device, before in old @nodes {
      every candidate in before.forgotten {
        if before.is_complete(candidate) { @nodes[device].is_complete(candidate) }
      }
    }
  }

spec fn has_true_standings(roster: Roster, nodes: [Node], retirees: [DeviceId]) -> Bool {
  every device: DeviceId {
    (roster.standing_of(device) == :in_service or retirees.has(device))
      and if roster.standing_of(device) == :wiped {
        device < nodes.size and nodes[device].is_wiped()
      }
  }
}

// Whether the device has stored the record, or has no more use for it.
spec fn has_had(nodes: [Node], device: Int, id: RecordId) -> Bool {
  nodes.get(device) is some(node) and (node.is_wiped() or node.store.records.has(id))
}

spec fn was_given(nodes: [Node], confirmation: Confirmation) -> Bool {
  confirmation.device < nodes.size and nodes[confirmation.device].confirmations.has(confirmation)
}

spec fn is_truthful(nodes: [Node], message: Message) -> Bool {
  every confirmation: Confirmation {
    if message.reports(confirmation) { was_given(nodes, confirmation) }
  }
}

spec fn holds_true_copies(node: Node, history: [Record], requests: [CandidateId]) -> Bool {
  is_store_true = every _, record in node.store.records { is_true_copy(record, history, requests) }
  is_store_true and every queue in node.queues {
    every _, record in queue.records { is_true_copy(record, history, requests) }
  }
}

proof fn queues_follow_the_store(node: Node, history: [Record], requests: [CandidateId]) {
  require every _, record in node.store.records { is_true_copy(record, history, requests) }
  require every candidate in node.forgotten { requests.has(candidate) }

  claim holds_true_copies(node, history, requests)
}

// Whether the device has no text that's derived from the candidate, stored or queued.
spec fn is_clean(node: Node, candidate: CandidateId, history: [Record]) -> Bool {
  is_store_clean = every _, record in node.store.records {
    not has_derived_text(record, candidate, history)
  }

  is_store_clean and every queue in node.queues {
    every _, record in queue.records { not has_derived_text(record, candidate, history) }
  }
}

proof fn clean_by_ids(
  node: Node,
  candidate: CandidateId,
  history: [Record],
  requests: [CandidateId],
) {
  about is_clean(node, candidate, history), holds_true_copies(node, history, requests)

  require holds_true_copies(node, history, requests) and not node.reveals(candidate)

  claim is_clean(node, candidate, history)
}

// Whether each copy that has text from someone who was already forgotten had that before, too.
spec fn adds_nothing_derived(before: Node, after: Node, history: [Record]) -> Bool {
  every candidate in before.forgotten {
    stores_nothing = every id, record in after.store.records {
      if has_derived_text(record, candidate, history) {
        before.store.records.get(id) is some(earlier)
          and has_derived_text(earlier, candidate, history)
      }
    }

    stores_nothing and every peer, queue in after.queues {
      every id, record in queue.records {
        if has_derived_text(record, candidate, history) {
          before.queues.get(peer) is some(old_queue)
            and old_queue.records.get(id) is some(earlier)
            and has_derived_text(earlier, candidate, history)
        }
      }
    }
  }
}

proof fn adds_nothing_by_ids(
  before: Node,
  after: Node,
  history: [Record],
  requests: [CandidateId],
) {
  require holds_true_copies(before, history, requests)
    and holds_true_copies(after, history, requests)
  require after.adds_no_text_to(before)

  claim adds_nothing_derived(before, after, history)
}

pub fn Cluster.new(device_count: Size) -> Cluster {
  claim result.nodes.size == device_count

  Cluster {
    nodes: List.filled_by(device_count, id => Node(id, device_count)),
    packets: Set(),
    origins: proof_only(
      range_list(0, device_count).map(_ => Origin { sponsor: none, markers: Set() })
    ),
  }
}

// Returns what one device can say of an erasure, from what it has heard.
pub fn Cluster.status(self, device: DeviceId, candidate: CandidateId) -> Status {
  require device < @nodes.size

  claim result == @nodes[device].status(candidate)

  // It's complete only if every device, heard of or not, has itself confirmed or been wiped.
  claim if result is :complete {
    every node in @nodes {
      node.is_wiped() or node.confirmations.has(Confirmation { candidate, device: node.id })
    }
  }

  // Nobody is told that they're forgotten while any device has their words, stored or queued.
  claim if result is :complete {
    every node in @nodes {
      not node.reveals(candidate) and is_clean(node, candidate, @history)
    }
  }

  spec node = @nodes[device]
  prove if node.is_complete(candidate) {
    every other in 0..@nodes.size {
      node.roster.knows(other) or @origins[other].markers.has(candidate)
    }
  } by {
    prove every other in 0..@nodes.size {
      node.roster.knows(other) or @origins[other].markers.has(candidate)
    } by {
      origins.unheard_started_clean(other, candidate, node.roster, node.confirmations, @origins)
    }
  }

  @nodes[device].status(candidate)
}

// Whether the device has nothing left to sweep, nor to send to the peer.
pub spec fn Cluster.is_quiet(self, device: DeviceId, peer: DeviceId) -> Bool {
  @nodes.get(device) is some(node)
    and not node.is_sweeping()
    and (peer == device or not node.has_messages_for(peer))
}

// Whether no device has anything left to sweep or to send.
pub spec fn Cluster.is_idle(self) -> Bool {
  every device in 0..@nodes.size {
    every peer in 0..@nodes.size { @is_quiet(device, peer) }
  }
}

// Whether every device that isn't wiped has every request's marker, and knows that they have all
// confirmed it or been wiped. And it has every record whose author isn't wiped.
pub spec fn Cluster.is_finished(self) -> Bool {
  every node in @nodes {
    has_every_record = every record in @history {
      node.store.records.has(record.id) or @nodes[record.id.author].is_wiped()
    }

    node.is_wiped()
      or (has_every_record and every candidate in @requests {
        node.forgotten.has(candidate) and node.is_complete(candidate) and every other in @nodes {
          other.is_wiped() or node.confirmations.has(Confirmation { candidate, device: other.id })
        }
      })
  }
}

// Whether the node has each of the other's markers, and all of its news of devices.
spec fn has_news_of(node: Node, other: Node) -> Bool {
  node.roster.includes(other.roster)
    and every candidate in other.forgotten { node.forgotten.has(candidate) }
}

// A device, wiped or not, only falls silent to an unwiped one once that has all that it knows.
proof fn quiet_means_passed_on(cluster: Cluster, device: DeviceId, peer: DeviceId) {
  require peer < cluster.nodes.size and cluster.is_quiet(device, peer)
  require cluster.nodes[device].roster.knows(peer)
  require cluster.nodes[device].roster.standing_of(peer) != :wiped

  spec (node, other) = (cluster.nodes[device], cluster.nodes[peer])
  claim has_news_of(other, node)
  claim every confirmation in node.confirmations { other.confirmations.has(confirmation) }

  if peer != device {
    prove other.roster.includes(node.roster)
    prove every candidate in node.forgotten {
      knows_as_much(other, node, cluster.origins, candidate)
    } by {
      prove news.counts_told(node, cluster.origins, candidate, peer)
    }

    prove every confirmation in node.confirmations { other.confirmations.has(confirmation) } by {
      prove node.roster.knows(confirmation.device) and confirmation.device < cluster.origins.size
      prove news.counts_confirmed(
        node, cluster.origins, confirmation.candidate, confirmation.device,
      )
      prove news.counts_confirmed(
        other, cluster.origins, confirmation.candidate, confirmation.device,
      )
    }
  }
}

// Whether the peer has heard of the device, and hasn't been wiped, so that it's owed all its news.
pub spec fn Cluster.is_listening(self, peer: DeviceId, device: DeviceId) -> Bool {
  @nodes.get(peer) is some(other) and not other.is_wiped() and other.roster.knows(device)
}

// Whether the peer has all that a wiped device knows, of requests, confirmations and devices.
pub spec fn Cluster.has_taken_over(self, peer: DeviceId, device: DeviceId) -> Bool {
  @nodes.get(device) is some(node)
    and @nodes.get(peer) is some(other)
    and other.roster.includes(node.roster)
    and (every candidate in node.overheard { other.forgotten.has(candidate) })
    and every confirmation in node.confirmations { other.confirmations.has(confirmation) }
}

// A wiped device passes on all that it knows, even to a device that joined after the wipe.
pub proof fn wiped_device_passes_on(cluster: Cluster, device: DeviceId, peer: DeviceId) {
  require cluster.is_quiet(device, peer) and cluster.is_quiet(peer, device)
  require cluster.nodes[device].is_wiped() and cluster.is_listening(peer, device)

  claim cluster.has_taken_over(peer, device)

  quiet_means_passed_on(cluster, device, peer)
}

// News reaches the first device that isn't wiped, by way of the wiped ones before it, since each of
// those knows the devices that it set up. `device` knows that all before `next` are wiped.
proof fn first_unwiped_hears(cluster: Cluster, first: DeviceId, device: DeviceId, next: DeviceId) {
  require cluster.is_idle() and next <= first < cluster.nodes.size and device < cluster.nodes.size
  require every earlier in 0..first { cluster.nodes[earlier].is_wiped() }
  require not cluster.nodes[first].is_wiped()
  require every earlier: DeviceId {
    if earlier < next { cluster.nodes[device].roster.standing_of(earlier) == :wiped }
  }

  decreases first - next

  claim has_news_of(cluster.nodes[first], cluster.nodes[device])

  prove cluster.nodes[device].roster.knows(next)

  if cluster.nodes[device].roster.standing_of(next) == :wiped {
    first_unwiped_hears(cluster, first, device, next + 1)
  } else {
    quiet_means_passed_on(cluster, device, next)
    if next < first { first_unwiped_hears(cluster, first, next, next + 1) }
  }
}

// And the first passes it on to every other that isn't wiped.
proof fn unwiped_hears(cluster: Cluster, device: DeviceId, other: DeviceId) {
  require cluster.is_idle() and device < cluster.nodes.size and other < cluster.nodes.size
  require not cluster.nodes[device].is_wiped()

  claim has_news_of(cluster.nodes[device], cluster.nodes[other])

  if cluster.nodes.find_where(node => not node.is_wiped()) is some(first) {
    first_unwiped_hears(cluster, first, other, 0)
    first_unwiped_hears(cluster, first, device, 0)
    quiet_means_passed_on(cluster, first, device)
  }
}

proof fn unwiped_has_caught_up(cluster: Cluster, device: DeviceId, other: DeviceId) {
  require cluster.is_idle() and device < cluster.nodes.size and other < cluster.nodes.size
  require not cluster.nodes[device].is_wiped()

  spec (node, peer) = (cluster.nodes[device], cluster.nodes[other])
  claim every candidate in cluster.requests {
    node.forgotten.has(candidate)
      and not node.awaits(candidate, other)
      and (peer.is_wiped() or node.confirmations.has(Confirmation { candidate, device: other }))
  }

  claim every record in cluster.history {
    record.id.author != other or peer.is_wiped() or node.store.records.has(record.id)
  }

  prove every at, holder in cluster.nodes { has_news_of(node, holder) } by {
    unwiped_hears(cluster, device, at)
  }

  if not peer.is_wiped() {
    unwiped_hears(cluster, other, device)
    prove cluster.is_quiet(other, device) and cluster.is_quiet(device, other)
    quiet_means_passed_on(cluster, other, device)
    prove every record in cluster.history {
      record.id.author != other or device == other or peer.has_handed_over(device, record.id)
    }
  }
}

// The devices never fall silent with a record or an erasure still owed.
pub proof fn idle_means_finished(cluster: Cluster) {
  require cluster.is_idle()

  claim cluster.is_finished()

  prove every device, node in cluster.nodes {
    every other: DeviceId {
      if other < cluster.nodes.size and not node.is_wiped() {
        every candidate in cluster.requests {
          node.forgotten.has(candidate)
            and not node.awaits(candidate, other)
            and (cluster.nodes[other].is_wiped()
              or node.confirmations.has(Confirmation { candidate, device: other }))
        }
      }
    }
  } by {
    if other < cluster.nodes.size and not node.is_wiped() {
      unwiped_has_caught_up(cluster, device, other)
    }
  }

  prove every device, node in cluster.nodes {
    every record in cluster.history {
      node.is_wiped()
        or node.store.records.has(record.id)
        or cluster.nodes[record.id.author].is_wiped()
    }
  } by {
    if not node.is_wiped() { unwiped_has_caught_up(cluster, device, record.id.author) }
  }
}

// Whether the viewer's roster shows the device as in service.
pub spec fn Cluster.shows_in_service(self, viewer: DeviceId, device: DeviceId) -> Bool {
  @nodes.get(viewer) is some(node)
    and node.roster.knows(device)
    and node.roster.standing_of(device) == :in_service
}

// Whether the peer has each of the device's records and markers, and isn't keeping it waiting.
pub spec fn Cluster.has_caught_up(self, peer: DeviceId, device: DeviceId) -> Bool {
  @nodes.get(device) is some(node)
    and @nodes.get(peer) is some(other)
    and (every id, _ in node.store.records { other.store.records.has(id) })
    and every candidate in node.forgotten {
      other.forgotten.has(candidate) and not node.awaits(candidate, peer)
    }
}

pub spec fn Cluster.is_quiet_in_service(self, viewer: DeviceId) -> Bool {
  every device: DeviceId {
    every peer: DeviceId {
      if @shows_in_service(viewer, device) and @shows_in_service(viewer, peer) {
        @is_quiet(device, peer)
      }
    }
  }
}

pub spec fn Cluster.agrees_in_service(self, viewer: DeviceId) -> Bool {
  every device: DeviceId {
    every peer: DeviceId {
      if @shows_in_service(viewer, device) and @shows_in_service(viewer, peer) {
        @has_caught_up(peer, device)
      }
    }
  }
}

// The devices that one has in service never fall silent while they differ, whatever has become of
// the retired ones.
pub proof fn quiet_means_agreed(cluster: Cluster, viewer: DeviceId) {
  require cluster.shows_in_service(viewer, viewer) and cluster.is_quiet_in_service(viewer)

  claim cluster.agrees_in_service(viewer)

  prove every device: DeviceId {
    every peer: DeviceId {
      if cluster.shows_in_service(viewer, device) and cluster.shows_in_service(viewer, peer) {
        cluster.has_caught_up(peer, device)
      }
    }
  } by {
    if cluster.shows_in_service(viewer, device) and cluster.shows_in_service(viewer, peer) {
      quiet_peer_has_caught_up(cluster, viewer, device, peer)
    }
  }
}

proof fn quiet_rosters_agree(cluster: Cluster, viewer: DeviceId, device: DeviceId) {
  require cluster.shows_in_service(viewer, viewer) and cluster.shows_in_service(viewer, device)
  require cluster.is_quiet(viewer, device) and cluster.is_quiet(device, viewer)

  claim cluster.nodes[device].roster.includes(cluster.nodes[viewer].roster)
  claim cluster.nodes[viewer].roster.includes(cluster.nodes[device].roster)
}

proof fn quiet_peer_has_caught_up(
  cluster: Cluster,
  viewer: DeviceId,
  device: DeviceId,
  peer: DeviceId,
) {
  require cluster.shows_in_service(viewer, viewer) and cluster.is_quiet_in_service(viewer)
  require cluster.shows_in_service(viewer, device) and cluster.shows_in_service(viewer, peer)

  claim cluster.has_caught_up(peer, device)

  quiet_rosters_agree(cluster, viewer, device)
  quiet_rosters_agree(cluster, viewer, peer)
  node = cluster.nodes[device]
  other = cluster.nodes[peer]
  prove node.roster.knows(peer) and other.roster.knows(device) and not other.is_wiped()
  quiet_means_passed_on(cluster, device, peer)
  quiet_means_passed_on(cluster, peer, device)
  prove every candidate in other.forgotten {
    node.confirmations.has(Confirmation { candidate, device: peer })
  }

  // A record comes from its author if that's in service, and otherwise from any that has it.
  prove every id, record in node.store.records { other.store.records.has(id) } by {
    if cluster.shows_in_service(viewer, id.author) {
      quiet_rosters_agree(cluster, viewer, id.author)
      lineage.copy_has_an_original(record, cluster.history, cluster.requests)
      prove cluster.nodes[id.author].store.records.has(id) and cluster.is_quiet(id.author, peer)
      prove peer == id.author or cluster.nodes[id.author].has_handed_over(peer, id)
    } else {
      prove peer == device or node.has_handed_over(peer, id)
    }
  }
}

spec fn keeps_every_copy(before: Node, after: Node) -> Bool {
  (every id, record in before.store.records { after.store.records.get(id) == record })
    and every peer, queue in before.queues {
      every id, record in queue.records { after.queues[peer].records.get(id) == record }
    }
}

pub fn Cluster.write(edit self, device: DeviceId, draft: Draft) -> RecordId {
  // The history gets the record as it was drafted, but for what its author has to forget.
  claim if succeeds {
    author = @nodes[device]
    stored = author.store.records[result]
    @history == old @history + [stored]
      and stored.is_scrubbed_from(
        drafts.compose((old @nodes)[device].store, result, draft),
        author.forgotten,
      )
  }

  claim if fails { @history == old @history }

  // No record that was already there is changed, stored or queued, on any device.
  claim every at, before in old @nodes { keeps_every_copy(before, @nodes[at]) }

  // Nobody is left thinking that they've applied with a copy that has no words.
  claim if succeeds and draft is :copy_of(_) {
    @nodes[device].store.records[result].passages is [passage] and passage.text is not none
  }

  // Copying a letter doesn't let its words escape an erasure, nor put them under anyone else's.
  claim if succeeds and draft is :copy_of(letter) {
    every candidate: CandidateId {
      is_derived(@history, Source { record: result, position: 0 }, candidate)
        == is_derived(old @history, Source { record: letter, position: 0 }, candidate)
    }
  }

  spec before = @nodes
  id = @nodes[device].write(draft)
  proof news.work_loses_no_news(before, @nodes, @origins, device)
  spec author = @nodes[device]
  spec record = author.store.records[id]
  proof lineage.old_copies_stay_true(@history, record, @requests)
  proof lineage.new_record_is_true(
    record,
    before[device].store,
    author.forgotten,
    @history,
    @requests,
  )
  @history = proof_only(@history + [record])
  prove every _, stored in author.store.records { is_true_copy(stored, @history, @requests) }
  prove holds_true_copies(author, @history, @requests)
  proof adds_nothing_by_ids(before[device], author, @history, @requests)
  id
}

pub fn Cluster.forget(edit self, device: DeviceId, candidate: CandidateId) {
  claim @requests == old @requests + [candidate] and @nodes[device].forgotten.has(candidate)

  proof lineage.request_keeps_copies_true(@history, @requests, candidate)
  @requests = proof_only(@requests + [candidate])
  spec before = @nodes
  @nodes[device].forget(candidate)
  proof news.work_loses_no_news(before, @nodes, @origins, device)
}

pub fn Cluster.sweep(edit self, device: DeviceId) {
  spec before = @nodes
  @nodes[device].sweep()
  proof queues_follow_the_store(@nodes[device], @history, @requests)
  proof adds_nothing_by_ids(before[device], @nodes[device], @history, @requests)
  proof news.work_loses_no_news(before, @nodes, @origins, device)

  // No device has lost a record, and nothing has left a queue.
  prove every peer: DeviceId {
    every record: RecordId {
      if has_had(before, peer, record) { has_had(@nodes, peer, record) }
    }
  }

  prove every peer: DeviceId {
    every record: RecordId {
      if @nodes[device].has_handed_over(peer, record) { has_had(before, peer, record) }
    }
  }
}

pub fn Cluster.restart(edit self, device: DeviceId) {
  spec before = @nodes
  @nodes[device].restart()
  proof news.work_loses_no_news(before, @nodes, @origins, device)
}

// Sets up a new device from the sponsor's disk. It gets the next id.
pub fn Cluster.join(edit self, sponsor: DeviceId) {
  claim @nodes.size == old @nodes.size + 1

  // The newcomer has its sponsor's records, and no text derived from anyone whose marker that has.
  claim every id: RecordId {
    @nodes[old @nodes.size].store.records.has(id) == (old @nodes)[sponsor].store.records.has(id)
  }

  claim every candidate in (old @nodes)[sponsor].forgotten {
    is_clean(@nodes[old @nodes.size], candidate, @history)
      and @nodes[sponsor].knows_confirmed(candidate, old @nodes.size)
  }

  spec before = @nodes
  id = @nodes.size
  newcomer = @nodes[sponsor].set_up(id)
  proof queues_follow_the_store(@nodes[sponsor], @history, @requests)
  proof queues_follow_the_store(newcomer, @history, @requests)
  proof adds_nothing_by_ids(before[sponsor], @nodes[sponsor], @history, @requests)
  prove every candidate in newcomer.forgotten { is_clean(newcomer, candidate, @history) } by {
    prove newcomer.confirmations.has(Confirmation { candidate, device: id })
    clean_by_ids(newcomer, candidate, @history, @requests)
  }

  prove every candidate in @origins[sponsor].markers {
    @nodes[sponsor].confirmations.has(Confirmation { candidate, device: sponsor })
  }

  proof origins.newcomer_keeps_order(@origins, sponsor, newcomer.forgotten)
  spec old_origins = @origins
  @origins = proof_only(@origins + [Origin { sponsor, markers: newcomer.forgotten }])
  prove news.follows_sponsor(before[sponsor], @nodes[sponsor], id)
  prove news.follows_sponsor(before[sponsor], newcomer, id)
  @nodes.push(newcomer)
  prove news.is_join(before, @nodes, old_origins, @origins, sponsor)
  proof news.join_keeps_peers_told(before, @nodes, old_origins, @origins, sponsor)
  prove every packet in @packets { is_backed(packet, @nodes, @origins) } by {
    news.join_keeps_packet_backed(before, @nodes, old_origins, @origins, sponsor, packet)
  }

  // The only new confirmations are the newcomer's own.
  prove every confirmation: Confirmation {
    if was_given(before, confirmation) { was_given(@nodes, confirmation) }
  }

  prove every confirmation in @nodes[sponsor].confirmations { was_given(@nodes, confirmation) }
  prove every confirmation in @nodes[id].confirmations { was_given(@nodes, confirmation) }
}

pub fn Cluster.retire(edit self, device: DeviceId, retiree: DeviceId) {
  claim @retirees == old @retirees + [retiree]

  @retirees = proof_only(@retirees + [retiree])
  spec before = @nodes
  @nodes[device].retire(retiree)
  proof queues_follow_the_store(@nodes[device], @history, @requests)
  proof adds_nothing_by_ids(before[device], @nodes[device], @history, @requests)
  proof news.work_loses_no_news(before, @nodes, @origins, device)
}

// Sends all that one device has for another. Nothing arrives until it's passed to `deliver`.
pub fn Cluster.send(edit self, from: DeviceId, to: DeviceId) -> List<PacketId> {
  // Even a packet that's sent again has nothing derived from anyone whose marker the sender has.
  claim every id in result {
    id < @packets.size
      and if @packets.key_at(id).message is :record(record, _) {
        every candidate in @nodes[from].forgotten {
          not has_derived_text(record, candidate, @history)
        }
      }
  }

  claim every id in result {
    id < @packets.size and @nodes[from].names_its_requests(@packets.key_at(id).message)
  }

  messages = @nodes[from].messages_for(to)
  prove every message in messages {
    if message is :record(record, _) {
      is_true_copy(record, @history, @requests) and every candidate in @nodes[from].forgotten {
        not has_derived_text(record, candidate, @history)
      }
    }
  }

  spec roster = @nodes[from].roster
  prove every message in messages {
    is_backed(Packet { from, to, roster, message }, @nodes, @origins)
  } by {
    news.new_packet_is_backed(Packet { from, to, roster, message }, @nodes, @origins)
  }

  var sent = List<PacketId>()
  for message in take messages {
    sent.push(remember(edit @packets, Packet { from, to, roster: @nodes[from].roster, message }))
  }

  sent
}

// Hands any packet that was ever sent to its device, and returns the answer that this sends, if
// any.
pub fn Cluster.deliver(edit self, id: PacketId) -> PacketId? {
  // A request that reaches a device is on its disk from then on, unless that device is wiped.
  claim has_taken_in(@nodes, (old @packets).key_at(id))

  // A device hears the roster before it handles the message, and every claim holds in between.
  @deliver_roster(id)
  message = try @deliver_message(id)
  @answer(id, message)
}

spec fn has_taken_in(nodes: [Node], packet: Packet) -> Bool {
  nodes.get(packet.to) is some(node) and every candidate: CandidateId {
    if packet.message.tells_of(candidate) { node.is_wiped() or node.overheard.has(candidate) }
  }
}

fn Cluster.deliver_roster(edit self, id: PacketId) {
  claim identical(@packets, old @packets) and @nodes.size == old @nodes.size
  claim has_heard(@nodes, @packets.key_at(id))

  packet = @packets.key_at(id)
  spec nodes = @nodes
  @nodes[packet.to].hear(packet.from, packet.roster)
  spec before = nodes[packet.to]
  spec after = @nodes[packet.to]
  proof queues_follow_the_store(after, @history, @requests)
  proof adds_nothing_by_ids(before, after, @history, @requests)
  prove matches_origins(after.roster, @origins)
  proof news.hearing_loses_no_news(nodes, @nodes, @origins, packet.to)
  prove every confirmation in after.confirmations {
    before.confirmations.has(confirmation) or started_clean(confirmation, @origins)
  } by {
    origins.inherited_started_clean(
      confirmation, after.confirmations, before.confirmations, after.roster, before.roster,
      @origins,
    )
  }

  prove every confirmation in after.confirmations {
    accounts_for(after.roster, confirmation, @origins)
  } by {
    if not before.confirmations.has(confirmation) {
      origins.clean_start_is_accounted_for(confirmation, after.roster, @origins)
    }
  }

  prove every candidate in before.forgotten {
    every device: DeviceId {
      if before.is_complete(candidate) { not after.awaits(candidate, device) }
    }
  } by {
    if before.is_complete(candidate) {
      origins.newly_heard_has_confirmed(
        device, candidate, after.confirmations, before.confirmations, after.roster, before.roster,
        @origins,
      )
    }
  }
}

spec fn has_heard(nodes: [Node], packet: Packet) -> Bool {
  nodes.get(packet.to) is some(node) and node.roster.includes(packet.roster)
}

fn Cluster.deliver_message(edit self, id: PacketId) -> Message? {
  proved require id < @packets.size and has_heard(@nodes, @packets.key_at(id))

  claim identical(@packets, old @packets) and has_taken_in(@nodes, @packets.key_at(id))
  claim if result is some(answer) { is_fit_answer(@nodes, @packets.key_at(id).to, answer) }

  packet = @packets.key_at(id)
  spec before = @nodes
  answer = @nodes[packet.to].receive(packet.from, packet.message)
  proof queues_follow_the_store(@nodes[packet.to], @history, @requests)
  proof adds_nothing_by_ids(before[packet.to], @nodes[packet.to], @history, @requests)

  // No device has lost a record, and the sender has had any that the receiver won't send to it.
  prove every device: DeviceId {
    every record: RecordId {
      if has_had(before, device, record) { has_had(@nodes, device, record) }
    }
  }

  prove every peer: DeviceId {
    every record: RecordId {
      if @nodes[packet.to].has_handed_over(peer, record) { has_had(before, peer, record) }
    }
  }

  proof news.receiving_loses_no_news(before, @nodes, @origins, packet)
  answer
}

spec fn is_fit_answer(nodes: [Node], device: DeviceId, message: Message) -> Bool {
  nodes.get(device) is some(node)
    and node.stands_behind(message)
    and message is not :record(_, _)
    and if message is :record_stored(id) { node.store.records.has(id) }
}

fn Cluster.answer(edit self, id: PacketId, take message: Message) -> PacketId {
  proved require id < @packets.size and is_fit_answer(@nodes, @packets.key_at(id).to, message)

  claim identical(@nodes, old @nodes)

  (from, to) = (@packets.key_at(id).to, @packets.key_at(id).from)
  packet = Packet { from, to, roster: @nodes[from].roster, message }
  proof news.new_packet_is_backed(packet, @nodes, @origins)
  remember(edit @packets, packet)
}

fn remember(edit packets: Set<Packet>, take packet: Packet) -> PacketId {
  if packets.position(packet) is some(id) { return id }
  packets.put(packet)
  packets.size - 1
}
