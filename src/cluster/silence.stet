// What has to be true once devices have nothing left to sweep or to send, for proofs. This is what
// `Simulator.settle` waits for.
part of cluster

// Whether the device has nothing left to sweep, nor to send to the peer.
pub spec fn Cluster.is_quiet(self, device: DeviceId, peer: DeviceId) -> Bool {
  @nodes.get(device) is some(node)
    and not node.is_sweeping()
    and (peer == device or not node.has_messages_for(peer))
}

// Whether no device has anything left to sweep or to send.
pub spec fn Cluster.is_idle(self) -> Bool {
  every device in 0..@nodes.size {
    every peer in 0..@nodes.size { @is_quiet(device, peer) }
  }
}

// Whether every device that isn't wiped has every request's marker, and knows that they have all
// confirmed it or been wiped. And it has every record whose author isn't wiped.
pub spec fn Cluster.is_finished(self) -> Bool {
  every node in @nodes {
    has_every_record = every record in @history {
      node.store.records.has(record.id) or @nodes[record.id.author].is_wiped()
    }

    node.is_wiped()
      or (has_every_record and every candidate in @requests {
        node.forgotten.has(candidate) and node.is_complete(candidate) and every other in @nodes {
          other.is_wiped() or node.confirmations.has(Confirmation { candidate, device: other.id })
        }
      })
  }
}

// Whether the node has each of the other's markers, and all of its news of devices.
spec fn has_news_of(node: Node, other: Node) -> Bool {
  node.roster.includes(other.roster)
    and every candidate in other.forgotten { node.forgotten.has(candidate) }
}

// A device, wiped or not, only falls silent to an unwiped one once that has all that it knows.
proof fn quiet_means_passed_on(cluster: Cluster, device: DeviceId, peer: DeviceId) {
  require peer < cluster.nodes.size and cluster.is_quiet(device, peer)
  require cluster.nodes[device].roster.knows(peer)
  require cluster.nodes[device].roster.standing_of(peer) != :wiped

  spec (node, other) = (cluster.nodes[device], cluster.nodes[peer])
  claim has_news_of(other, node)
  claim every confirmation in node.confirmations { other.confirmations.has(confirmation) }

  if peer != device {
    prove other.roster.includes(node.roster)
    prove every candidate in node.forgotten {
      knows_as_much(other, node, cluster.origins, candidate)
    } by {
      prove news.counts_told(node, cluster.origins, candidate, peer)
    }

    prove every confirmation in node.confirmations { other.confirmations.has(confirmation) } by {
      prove node.roster.knows(confirmation.device) and confirmation.device < cluster.origins.size
      prove news.counts_confirmed(
        node, cluster.origins, confirmation.candidate, confirmation.device,
      )
      prove news.counts_confirmed(
        other, cluster.origins, confirmation.candidate, confirmation.device,
      )
    }
  }
}

// Whether the peer has heard of the device, and hasn't been wiped, so that it's owed all its news.
pub spec fn Cluster.is_listening(self, peer: DeviceId, device: DeviceId) -> Bool {
  @nodes.get(peer) is some(other) and not other.is_wiped() and other.roster.knows(device)
}

// Whether the peer has all that a wiped device knows, of requests, confirmations and devices.
pub spec fn Cluster.has_taken_over(self, peer: DeviceId, device: DeviceId) -> Bool {
  @nodes.get(device) is some(node)
    and @nodes.get(peer) is some(other)
    and other.roster.includes(node.roster)
    and (every candidate in node.known_requests { other.forgotten.has(candidate) })
    and every confirmation in node.confirmations { other.confirmations.has(confirmation) }
}

// A wiped device passes on all that it knows, even to a device that joined after the wipe.
pub proof fn wiped_device_passes_on(cluster: Cluster, device: DeviceId, peer: DeviceId) {
  require cluster.is_quiet(device, peer) and cluster.is_quiet(peer, device)
  require cluster.nodes[device].is_wiped() and cluster.is_listening(peer, device)

  claim cluster.has_taken_over(peer, device)

  quiet_means_passed_on(cluster, device, peer)
}

// News reaches the first device that isn't wiped, by way of the wiped ones before it, since each of
// those knows the devices that it set up. `device` knows that all before `next` are wiped.
proof fn first_unwiped_hears(cluster: Cluster, first: DeviceId, device: DeviceId, next: DeviceId) {
  require cluster.is_idle() and next <= first < cluster.nodes.size and device < cluster.nodes.size
  require every earlier in 0..first { cluster.nodes[earlier].is_wiped() }
  require not cluster.nodes[first].is_wiped()
  require every earlier: DeviceId {
    if earlier < next { cluster.nodes[device].roster.standing_of(earlier) == :wiped }
  }

  decreases first - next

  claim has_news_of(cluster.nodes[first], cluster.nodes[device])

  prove cluster.nodes[device].roster.knows(next)

  if cluster.nodes[device].roster.standing_of(next) == :wiped {
    first_unwiped_hears(cluster, first, device, next + 1)
  } else {
    quiet_means_passed_on(cluster, device, next)
    if next < first { first_unwiped_hears(cluster, first, next, next + 1) }
  }
}

// And the first passes it on to every other that isn't wiped.
proof fn unwiped_hears(cluster: Cluster, device: DeviceId, other: DeviceId) {
  require cluster.is_idle() and device < cluster.nodes.size and other < cluster.nodes.size
  require not cluster.nodes[device].is_wiped()

  claim has_news_of(cluster.nodes[device], cluster.nodes[other])

  if cluster.nodes.find_where(node => not node.is_wiped()) is some(first) {
    first_unwiped_hears(cluster, first, other, 0)
    first_unwiped_hears(cluster, first, device, 0)
    quiet_means_passed_on(cluster, first, device)
  }
}

proof fn unwiped_has_caught_up(cluster: Cluster, device: DeviceId, other: DeviceId) {
  require cluster.is_idle() and device < cluster.nodes.size and other < cluster.nodes.size
  require not cluster.nodes[device].is_wiped()

  spec (node, peer) = (cluster.nodes[device], cluster.nodes[other])
  claim every candidate in cluster.requests {
    node.forgotten.has(candidate)
      and not node.awaits(candidate, other)
      and (peer.is_wiped() or node.confirmations.has(Confirmation { candidate, device: other }))
  }

  claim every record in cluster.history {
    record.id.author != other or peer.is_wiped() or node.store.records.has(record.id)
  }

  prove every at, holder in cluster.nodes { has_news_of(node, holder) } by {
    unwiped_hears(cluster, device, at)
  }

  if not peer.is_wiped() {
    unwiped_hears(cluster, other, device)
    prove cluster.is_quiet(other, device) and cluster.is_quiet(device, other)
    quiet_means_passed_on(cluster, other, device)
    prove every record in cluster.history {
      record.id.author != other or device == other or peer.has_handed_over(device, record.id)
    }
  }
}

// The devices never fall silent with a record or an erasure still owed.
pub proof fn idle_means_finished(cluster: Cluster) {
  require cluster.is_idle()

  claim cluster.is_finished()

  prove every device, node in cluster.nodes {
    every other: DeviceId {
      if other < cluster.nodes.size and not node.is_wiped() {
        every candidate in cluster.requests {
          node.forgotten.has(candidate)
            and not node.awaits(candidate, other)
            and (cluster.nodes[other].is_wiped()
              or node.confirmations.has(Confirmation { candidate, device: other }))
        }
      }
    }
  } by {
    if other < cluster.nodes.size and not node.is_wiped() {
      unwiped_has_caught_up(cluster, device, other)
    }
  }

  prove every device, node in cluster.nodes {
    every record in cluster.history {
      node.is_wiped()
        or node.store.records.has(record.id)
        or cluster.nodes[record.id.author].is_wiped()
    }
  } by {
    if not node.is_wiped() { unwiped_has_caught_up(cluster, device, record.id.author) }
  }
}

// Whether the viewer's roster shows the device as in service.
pub spec fn Cluster.shows_in_service(self, viewer: DeviceId, device: DeviceId) -> Bool {
  @nodes.get(viewer) is some(node)
    and node.roster.knows(device)
    and node.roster.standing_of(device) == :in_service
}

// Whether the peer has each of the device's records and markers, and isn't keeping it waiting.
pub spec fn Cluster.has_caught_up(self, peer: DeviceId, device: DeviceId) -> Bool {
  @nodes.get(device) is some(node)
    and @nodes.get(peer) is some(other)
    and (every id, _ in node.store.records { other.store.records.has(id) })
    and every candidate in node.forgotten {
      other.forgotten.has(candidate) and not node.awaits(candidate, peer)
    }
}

pub spec fn Cluster.is_quiet_in_service(self, viewer: DeviceId) -> Bool {
  every device: DeviceId {
    every peer: DeviceId {
      if @shows_in_service(viewer, device) and @shows_in_service(viewer, peer) {
        @is_quiet(device, peer)
      }
    }
  }
}

pub spec fn Cluster.agrees_in_service(self, viewer: DeviceId) -> Bool {
  every device: DeviceId {
    every peer: DeviceId {
      if @shows_in_service(viewer, device) and @shows_in_service(viewer, peer) {
        @has_caught_up(peer, device)
      }
    }
  }
}

// The devices that one has in service never fall silent while they differ, whatever has become of
// the retired ones.
pub proof fn quiet_means_agreed(cluster: Cluster, viewer: DeviceId) {
  require cluster.shows_in_service(viewer, viewer) and cluster.is_quiet_in_service(viewer)

  claim cluster.agrees_in_service(viewer)

  prove every device: DeviceId {
    every peer: DeviceId {
      if cluster.shows_in_service(viewer, device) and cluster.shows_in_service(viewer, peer) {
        cluster.has_caught_up(peer, device)
      }
    }
  } by {
    if cluster.shows_in_service(viewer, device) and cluster.shows_in_service(viewer, peer) {
      quiet_peer_has_caught_up(cluster, viewer, device, peer)
    }
  }
}

proof fn quiet_rosters_agree(cluster: Cluster, viewer: DeviceId, device: DeviceId) {
  require cluster.shows_in_service(viewer, viewer) and cluster.shows_in_service(viewer, device)
  require cluster.is_quiet(viewer, device) and cluster.is_quiet(device, viewer)

  claim cluster.nodes[device].roster.includes(cluster.nodes[viewer].roster)
  claim cluster.nodes[viewer].roster.includes(cluster.nodes[device].roster)
}

proof fn quiet_peer_has_caught_up(
  cluster: Cluster,
  viewer: DeviceId,
  device: DeviceId,
  peer: DeviceId,
) {
  require cluster.shows_in_service(viewer, viewer) and cluster.is_quiet_in_service(viewer)
  require cluster.shows_in_service(viewer, device) and cluster.shows_in_service(viewer, peer)

  claim cluster.has_caught_up(peer, device)

  quiet_rosters_agree(cluster, viewer, device)
  quiet_rosters_agree(cluster, viewer, peer)
  node = cluster.nodes[device]
  other = cluster.nodes[peer]
  prove node.roster.knows(peer) and other.roster.knows(device) and not other.is_wiped()
  quiet_means_passed_on(cluster, device, peer)
  quiet_means_passed_on(cluster, peer, device)
  prove every candidate in other.forgotten {
    node.confirmations.has(Confirmation { candidate, device: peer })
  }

  // A record comes from its author if that's in service, and otherwise from any that has it.
  prove every id, record in node.store.records { other.store.records.has(id) } by {
    if cluster.shows_in_service(viewer, id.author) {
      quiet_rosters_agree(cluster, viewer, id.author)
      lineage.copy_has_an_original(record, cluster.history, cluster.requests)
      prove cluster.nodes[id.author].store.records.has(id) and cluster.is_quiet(id.author, peer)
      prove peer == id.author or cluster.nodes[id.author].has_handed_over(peer, id)
    } else {
      prove peer == device or node.has_handed_over(peer, id)
    }
  }
}
