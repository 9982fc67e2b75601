// What it means for a device to know as much as another of an erasure, for proofs. Nobody sends
// what a new device inherits from its sponsor, so this counts what each device will work out when
// it hears of those that it's missing. The lemmas show that no news is lost that way.
import ./messages { Confirmation, Packet }
import ./node { Node, has_inherited }
import ./origins { Origin, are_in_order, matches_origins }
import ./records { CandidateId, DeviceId }
import ./roster { Roster }

// The device itself if the roster has it, and otherwise the nearest of its sponsors that it has.
pub spec fn stand_in(roster: Roster, origins: [Origin], device: DeviceId) -> DeviceId {
  decreases device

  claim result <= device and (result == device or not roster.knows(device))

  if roster.knows(device) { return device }
  origin = origins.get(device) else return device
  sponsor = origin.sponsor else return device
  if sponsor < device { stand_in(roster, origins, sponsor) } else { device }
}

// Whether the node has the device's confirmation, or will inherit it on hearing of the device.
pub spec fn counts_confirmed(
  node: Node,
  origins: [Origin],
  candidate: CandidateId,
  device: DeviceId,
) -> Bool {
  node.confirmations.has(Confirmation { candidate, device: stand_in(node.roster, origins, device) })
}

// Whether the node has told the peer, or will take it as told on hearing of it.
pub spec fn counts_told(
  node: Node,
  origins: [Origin],
  candidate: CandidateId,
  peer: DeviceId,
) -> Bool {
  node.has_told(stand_in(node.roster, origins, peer), candidate)
}

pub spec fn knows_as_much(
  node: Node,
  other: Node,
  origins: [Origin],
  candidate: CandidateId,
) -> Bool {
  node.forgotten.has(candidate) and every device: DeviceId {
    if device < origins.size and counts_confirmed(other, origins, candidate, device) {
      counts_confirmed(node, origins, candidate, device)
    }
  }
}

pub spec fn told_peers_know(nodes: [Node], origins: [Origin]) -> Bool {
  opaque

  every node in nodes {
    every peer, other in nodes {
      every candidate: CandidateId {
        if counts_told(node, origins, candidate, peer) {
          knows_as_much(other, node, origins, candidate)
        }
      }
    }
  }
}

spec fn knows_what_it_says(node: Node, packet: Packet, origins: [Origin]) -> Bool {
  every candidate: CandidateId {
    if packet.message.marks(candidate) {
      node.forgotten.has(candidate) and every device: DeviceId {
        given = Confirmation { candidate, device: stand_in(packet.roster, origins, device) }
        if device < origins.size and packet.message.reports(given) {
          counts_confirmed(node, origins, candidate, device)
        }
      }
    }
  }
}

// Whether the packet's sender still knows all that it says of an erasure, and so does each device
// that has been set up from that one since.
pub spec fn is_backed(packet: Packet, nodes: [Node], origins: [Origin]) -> Bool {
  opaque

  every device, node in nodes {
    if stand_in(packet.roster, origins, device) == packet.from {
      knows_what_it_says(node, packet, origins)
    }
  }
}

proof fn stand_ins_compose(narrow: Roster, wide: Roster, origins: [Origin], device: DeviceId) {
  require every other: DeviceId { wide.knows(other) or not narrow.knows(other) }
  decreases device

  claim stand_in(narrow, origins, stand_in(wide, origins, device))
    == stand_in(narrow, origins, device)

  if origins.get(device) is some(origin) and origin.sponsor is some(sponsor) and sponsor < device {
    stand_ins_compose(narrow, wide, origins, sponsor)
  }
}

// Later devices make no difference to an earlier one's stand-in.
proof fn stand_in_is_kept(
  before: Roster,
  after: Roster,
  old_origins: [Origin],
  origins: [Origin],
  device: DeviceId,
) {
  require device < old_origins.size <= origins.size
  require every other: DeviceId {
    if other < old_origins.size {
      before.knows(other) == after.knows(other)
        and old_origins[other].sponsor == origins[other].sponsor
    }
  }

  decreases device

  claim stand_in(after, origins, device) == stand_in(before, old_origins, device)

  if old_origins[device].sponsor is some(sponsor) and sponsor < device {
    stand_in_is_kept(before, after, old_origins, origins, sponsor)
  }
}

pub spec fn knows_its_newcomers(node: Node, origins: [Origin]) -> Bool {
  every device, origin in origins {
    if origin.sponsor == node.id { node.roster.knows(device) }
  }
}

proof fn stands_in_for_no_other(node: Node, origins: [Origin], device: DeviceId) {
  require knows_its_newcomers(node, origins)
  decreases device

  claim (stand_in(node.roster, origins, device) == node.id) == (device == node.id)

  if origins.get(device) is some(origin) and origin.sponsor is some(sponsor) and sponsor < device {
    stands_in_for_no_other(node, origins, sponsor)
  }
}

pub proof fn new_packet_is_backed(packet: Packet, nodes: [Node], origins: [Origin]) {
  require nodes.get(packet.from) is some(sender)
    and sender.id == packet.from
    and identical(sender.roster, packet.roster)
    and sender.stands_behind(packet.message)
    and knows_its_newcomers(sender, origins)

  claim is_backed(packet, nodes, origins)

  prove every device: DeviceId {
    if stand_in(packet.roster, origins, device) == packet.from { device == packet.from }
  } by {
    stands_in_for_no_other(nodes[packet.from], origins, device)
  }
}

// Whether these are the same devices, of which just one has changed.
pub spec fn changes_only(before: [Node], after: [Node], device: DeviceId) -> Bool {
  device < before.size == after.size
    and every at, node in after { at == device or identical(node, before[at]) }
}

// Whether no news has been lost between `before` and `after`, in devices or in packets.
pub spec fn loses_no_news(before: [Node], after: [Node], origins: [Origin]) -> Bool {
  told_peers_know(after, origins) and every packet: Packet {
    if is_backed(packet, before, origins) { is_backed(packet, after, origins) }
  }
}

spec fn forgets_nothing(before: Node, after: Node, origins: [Origin]) -> Bool {
  (every candidate in before.forgotten { after.forgotten.has(candidate) })
    and every candidate: CandidateId {
      every device: DeviceId {
        if device < origins.size and counts_confirmed(before, origins, candidate, device) {
          counts_confirmed(after, origins, candidate, device)
        }
      }
    }
}

// Whether the peer counted as told before, and no more confirmations count now.
spec fn has_nothing_to_add(
  before: Node,
  after: Node,
  origins: [Origin],
  candidate: CandidateId,
  peer: DeviceId,
) -> Bool {
  counts_told(before, origins, candidate, peer) and knows_as_much(before, after, origins, candidate)
}

proof fn change_loses_no_news(before: [Node], after: [Node], origins: [Origin], device: DeviceId) {
  require told_peers_know(before, origins) and changes_only(before, after, device)
  require forgets_nothing(before[device], after[device], origins)
  require every peer, other in before {
    every candidate: CandidateId {
      if counts_told(after[device], origins, candidate, peer) {
        has_nothing_to_add(before[device], after[device], origins, candidate, peer)
          or knows_as_much(other, after[device], origins, candidate)
      }
    }
  }

  claim loses_no_news(before, after, origins)

  prove told_peers_know(after, origins) by {
    unfold told_peers_know(before, origins)
    unfold told_peers_know(after, origins)
  }
}

// Whether the device has lost no marker or confirmation, and has heard of no other device.
pub spec fn meets_nobody(before: Node, after: Node) -> Bool {
  (every device: DeviceId { before.roster.knows(device) == after.roster.knows(device) })
    and (every candidate in before.forgotten { after.forgotten.has(candidate) })
    and every confirmation in before.confirmations { after.confirmations.has(confirmation) }
}

// A peer that counts as told has missed nothing, since a new confirmation makes it untold again.
pub proof fn work_loses_no_news(
  before: [Node],
  after: [Node],
  origins: [Origin],
  device: DeviceId,
) {
  require told_peers_know(before, origins) and changes_only(before, after, device)
  require origins.size == before.size and meets_nobody(before[device], after[device])
  require after[device].keeps_telling(before[device], received: none)

  claim loses_no_news(before, after, origins)

  (was, node) = (before[device], after[device])
  prove every other: DeviceId {
    if other < origins.size {
      stand_in(node.roster, origins, other) == stand_in(was.roster, origins, other)
    }
  } by {
    if other < origins.size {
      stand_in_is_kept(was.roster, node.roster, origins, origins, other)
    }
  }

  change_loses_no_news(before, after, origins, device)
}

// However old a packet is, it shows what its sender knows, and all that that has set up since.
proof fn sender_knows_as_much(
  node: Node,
  packet: Packet,
  nodes: [Node],
  origins: [Origin],
  candidate: CandidateId,
  peer: DeviceId,
) {
  require is_backed(packet, nodes, origins) and peer < nodes.size
  require node.roster.includes(packet.roster) and packet.roster.knows(packet.from)
  require every confirmation in node.confirmations { node.roster.knows(confirmation.device) }
  require every confirmation: Confirmation {
    if packet.message.reports(confirmation) { packet.roster.knows(confirmation.device) }
  }

  require stand_in(node.roster, origins, peer) == packet.from
  require node.knows_no_more_than(packet.message, candidate)

  claim knows_as_much(nodes[peer], node, origins, candidate)

  stand_ins_compose(packet.roster, node.roster, origins, peer)

  prove every device: DeviceId {
    if counts_confirmed(node, origins, candidate, device) {
      stand_in(packet.roster, origins, device) == stand_in(node.roster, origins, device)
    }
  } by {
    stand_ins_compose(packet.roster, node.roster, origins, device)
  }
}

pub proof fn receiving_loses_no_news(
  before: [Node],
  after: [Node],
  origins: [Origin],
  packet: Packet,
) {
  require told_peers_know(before, origins) and changes_only(before, after, packet.to)
  require origins.size == before.size and is_backed(packet, before, origins)
  require identical(before[packet.to].roster, after[packet.to].roster)
  require meets_nobody(before[packet.to], after[packet.to])
  require after[packet.to].roster.includes(packet.roster) and packet.roster.knows(packet.from)
  require every confirmation in after[packet.to].confirmations {
    after[packet.to].roster.knows(confirmation.device)
  }

  require every confirmation: Confirmation {
    if packet.message.reports(confirmation) { packet.roster.knows(confirmation.device) }
  }

  require after[packet.to].keeps_telling(before[packet.to], received: (packet.from, packet.message))

  claim loses_no_news(before, after, origins)

  node = after[packet.to]
  prove every peer, other in before {
    every candidate: CandidateId {
      if stand_in(node.roster, origins, peer) == packet.from
          and node.knows_no_more_than(packet.message, candidate) {
        knows_as_much(other, node, origins, candidate)
      }
    }
  } by {
    if stand_in(node.roster, origins, peer) == packet.from
        and node.knows_no_more_than(packet.message, candidate) {
      sender_knows_as_much(node, packet, before, origins, candidate, peer)
    }
  }

  change_loses_no_news(before, after, origins, packet.to)
}

// Whether the device has heard of others, and has taken on for each just what its sponsor had.
pub spec fn has_met_others(before: Node, after: Node, origins: [Origin]) -> Bool {
  are_in_order(origins)
    and matches_origins(before.roster, origins)
    and matches_origins(after.roster, origins)
    and after.roster.includes(before.roster)
    and (every confirmation in before.confirmations { before.roster.knows(confirmation.device) })
    and has_inherited(after.confirmations, before.confirmations, after.roster, before.roster)
    and after.has_no_more_to_tell(before)
}

// Hearing of a device only writes down what already counted.
proof fn hearing_changes_no_count(
  before: Node,
  after: Node,
  origins: [Origin],
  candidate: CandidateId,
  device: DeviceId,
) {
  require has_met_others(before, after, origins) and device < origins.size
  decreases device

  claim counts_confirmed(after, origins, candidate, device)
    == counts_confirmed(before, origins, candidate, device)
  claim counts_told(after, origins, candidate, device)
    == counts_told(before, origins, candidate, device)

  if origins[device].sponsor is some(sponsor) {
    hearing_changes_no_count(before, after, origins, candidate, sponsor)
  }
}

pub proof fn hearing_loses_no_news(
  before: [Node],
  after: [Node],
  origins: [Origin],
  device: DeviceId,
) {
  require told_peers_know(before, origins) and changes_only(before, after, device)
  require origins.size == before.size and has_met_others(before[device], after[device], origins)
  require every candidate in before[device].forgotten { after[device].forgotten.has(candidate) }

  claim loses_no_news(before, after, origins)

  (was, node) = (before[device], after[device])
  prove every candidate: CandidateId {
    every other: DeviceId {
      if other < origins.size {
        counts_confirmed(node, origins, candidate, other)
            == counts_confirmed(was, origins, candidate, other)
          and counts_told(node, origins, candidate, other)
            == counts_told(was, origins, candidate, other)
      }
    }
  } by {
    if other < origins.size {
      hearing_changes_no_count(was, node, origins, candidate, other)
    }
  }

  change_loses_no_news(before, after, origins, device)
}

// Before a join, the sponsor is in the newcomer's place.
spec fn earlier_self(device: DeviceId, sponsor: DeviceId, count: Int) -> DeviceId {
  if device < count { device } else { sponsor }
}

spec fn adds_newcomer(old_origins: [Origin], origins: [Origin], sponsor: DeviceId) -> Bool {
  sponsor < old_origins.size
    and origins.size == old_origins.size + 1
    and origins[old_origins.size].sponsor == sponsor
    and every device, origin in old_origins { origins[device].sponsor == origin.sponsor }
}

// To a roster that doesn't have the newcomer, it's just like its sponsor.
proof fn newcomer_has_its_sponsors_stand_in(
  roster: Roster,
  old_origins: [Origin],
  origins: [Origin],
  sponsor: DeviceId,
) {
  require adds_newcomer(old_origins, origins, sponsor) and roster.id_limit() <= old_origins.size

  claim every device: DeviceId {
    if device < origins.size {
      stand_in(roster, origins, device)
        == stand_in(roster, old_origins, earlier_self(device, sponsor, old_origins.size))
    }
  }
}

// Whether `after` is the sponsor `before` once it has set up the newcomer, or is that newcomer.
pub spec fn follows_sponsor(before: Node, after: Node, newcomer: DeviceId) -> Bool {
  (every device: DeviceId {
    after.roster.knows(device) == (before.roster.knows(device) or device == newcomer)
  })
    and (every candidate in before.forgotten { after.forgotten.has(candidate) })
    and (every confirmation: Confirmation {
      after.confirmations.has(confirmation)
        == (before.confirmations.has(confirmation)
          or (confirmation.device == newcomer and after.forgotten.has(confirmation.candidate)))
    })
    and every peer: DeviceId {
      every candidate: CandidateId {
        if after.has_told(peer, candidate) {
          peer == newcomer
            or peer == before.id
            or (before.has_told(peer, candidate) and before.knows_confirmed(candidate, before.id))
        }
      }
    }
}

// Whether all that counted for `before` counts for `after`, which is the same device after a join.
spec fn keeps_counts(
  before: Node,
  after: Node,
  old_origins: [Origin],
  origins: [Origin],
  sponsor: DeviceId,
) -> Bool {
  (every candidate in before.forgotten { after.forgotten.has(candidate) })
    and every candidate: CandidateId {
      every device: DeviceId {
        earlier = earlier_self(device, sponsor, old_origins.size)
        if device < origins.size and counts_confirmed(before, old_origins, candidate, earlier) {
          counts_confirmed(after, origins, candidate, device)
        }
      }
    }
}

// Whether the peer counted as told before the join, and no more confirmations count after it.
spec fn adds_no_counts(
  before: Node,
  after: Node,
  old_origins: [Origin],
  origins: [Origin],
  sponsor: DeviceId,
  candidate: CandidateId,
  peer: DeviceId,
) -> Bool {
  counts_told(before, old_origins, candidate, earlier_self(peer, sponsor, old_origins.size))
    and every device: DeviceId {
      earlier = earlier_self(device, sponsor, old_origins.size)
      if device < origins.size and counts_confirmed(after, origins, candidate, device) {
        counts_confirmed(before, old_origins, candidate, earlier)
      }
    }
}

proof fn sponsor_counts_the_same(
  before: Node,
  after: Node,
  old_origins: [Origin],
  origins: [Origin],
) {
  require adds_newcomer(old_origins, origins, before.id)
    and knows_its_newcomers(before, old_origins)
  require follows_sponsor(before, after, old_origins.size)

  claim keeps_counts(before, after, old_origins, origins, before.id)
  claim every candidate: CandidateId {
    every peer: DeviceId {
      if peer < old_origins.size
          and peer != before.id
          and counts_told(after, origins, candidate, peer) {
        adds_no_counts(before, after, old_origins, origins, before.id, candidate, peer)
      }
    }
  }

  prove every device: DeviceId {
    if device < old_origins.size {
      stand_in(after.roster, origins, device) == stand_in(before.roster, old_origins, device)
        and (stand_in(before.roster, old_origins, device) == before.id) == (device == before.id)
    }
  } by {
    if device < old_origins.size {
      stand_in_is_kept(before.roster, after.roster, old_origins, origins, device)
      stands_in_for_no_other(before, old_origins, device)
    }
  }
}

pub spec fn is_join(
  before: [Node],
  after: [Node],
  old_origins: [Origin],
  origins: [Origin],
  sponsor: DeviceId,
) -> Bool {
  newcomer = before.size
  old_origins.size == newcomer
    and after.size == newcomer + 1
    and adds_newcomer(old_origins, origins, sponsor)
    and before[sponsor].id == sponsor
    and knows_its_newcomers(before[sponsor], old_origins)
    and (every at, node in before {
      node.roster.id_limit() <= newcomer and (at == sponsor or identical(after[at], node))
    })
    and follows_sponsor(before[sponsor], after[sponsor], newcomer)
    and follows_sponsor(before[sponsor], after[newcomer], newcomer)
    and identical(after[sponsor].roster, after[newcomer].roster)
    and identical(after[sponsor].forgotten, after[newcomer].forgotten)
    and identical(after[sponsor].confirmations, after[newcomer].confirmations)
}

proof fn join_keeps_counts(
  before: [Node],
  after: [Node],
  old_origins: [Origin],
  origins: [Origin],
  sponsor: DeviceId,
  device: DeviceId,
) {
  require is_join(before, after, old_origins, origins, sponsor) and device < after.size

  spec was = before[earlier_self(device, sponsor, before.size)]
  claim keeps_counts(was, after[device], old_origins, origins, sponsor)
  claim every candidate: CandidateId {
    every peer: DeviceId {
      if peer < after.size and counts_told(after[device], origins, candidate, peer) {
        adds_no_counts(was, after[device], old_origins, origins, sponsor, candidate, peer)
          or knows_as_much(after[peer], after[device], origins, candidate)
      }
    }
  }

  if earlier_self(device, sponsor, before.size) == sponsor {
    sponsor_counts_the_same(was, after[device], old_origins, origins)
  } else {
    newcomer_has_its_sponsors_stand_in(was.roster, old_origins, origins, sponsor)
  }
}

proof fn join_keeps_peer_told(
  before: [Node],
  after: [Node],
  old_origins: [Origin],
  origins: [Origin],
  sponsor: DeviceId,
  device: DeviceId,
  peer: DeviceId,
  candidate: CandidateId,
) {
  require is_join(before, after, old_origins, origins, sponsor)
  require told_peers_know(before, old_origins) and device < after.size and peer < after.size
  require counts_told(after[device], origins, candidate, peer)

  claim knows_as_much(after[peer], after[device], origins, candidate)

  join_keeps_counts(before, after, old_origins, origins, sponsor, device)
  join_keeps_counts(before, after, old_origins, origins, sponsor, peer)
  was = before[earlier_self(device, sponsor, before.size)]
  earlier_peer = earlier_self(peer, sponsor, before.size)
  prove if counts_told(was, old_origins, candidate, earlier_peer) {
    knows_as_much(before[earlier_peer], was, old_origins, candidate)
  }
}

pub proof fn join_keeps_peers_told(
  before: [Node],
  after: [Node],
  old_origins: [Origin],
  origins: [Origin],
  sponsor: DeviceId,
) {
  require is_join(before, after, old_origins, origins, sponsor)
  require told_peers_know(before, old_origins)

  claim told_peers_know(after, origins)

  prove every device, node in after {
    every peer, other in after {
      every candidate: CandidateId {
        if counts_told(node, origins, candidate, peer) {
          knows_as_much(other, node, origins, candidate)
        }
      }
    }
  } by {
    if counts_told(node, origins, candidate, peer) {
      join_keeps_peer_told(before, after, old_origins, origins, sponsor, device, peer, candidate)
    }
  }
}

pub proof fn join_keeps_packet_backed(
  before: [Node],
  after: [Node],
  old_origins: [Origin],
  origins: [Origin],
  sponsor: DeviceId,
  packet: Packet,
) {
  require is_join(before, after, old_origins, origins, sponsor)
  require is_backed(packet, before, old_origins) and packet.roster.id_limit() <= before.size

  claim is_backed(packet, after, origins)

  newcomer_has_its_sponsors_stand_in(packet.roster, old_origins, origins, sponsor)
  prove every device, node in after {
    if stand_in(packet.roster, origins, device) == packet.from {
      knows_what_it_says(node, packet, origins)
    }
  } by {
    join_keeps_counts(before, after, old_origins, origins, sponsor, device)
    unfold is_backed(packet, before, old_origins)
  }

  unfold is_backed(packet, after, origins)
}
