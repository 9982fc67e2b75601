// What the cluster claims of the copies of records that its devices hold, for proofs, and the
// lemmas that carry those claims over a change to one device.
part of cluster

// Whether each stored or queued copy carries the right ids, and lacks text only for a request.
spec fn holds_true_copies(node: Node, history: [Record], requests: [CandidateId]) -> Bool {
  is_store_true = every _, record in node.store.records { is_true_copy(record, history, requests) }
  is_store_true and every queue in node.queues {
    every _, record in queue.records { is_true_copy(record, history, requests) }
  }
}

// Whether the device has no text that's derived from the candidate, stored or queued.
spec fn is_clean(node: Node, candidate: CandidateId, history: [Record]) -> Bool {
  is_store_clean = every _, record in node.store.records {
    not has_derived_text(record, candidate, history)
  }

  is_store_clean and every queue in node.queues {
    every _, record in queue.records { not has_derived_text(record, candidate, history) }
  }
}

// Whether each copy that has text from someone who was already forgotten had that before, too.
spec fn adds_nothing_derived(before: Node, after: Node, history: [Record]) -> Bool {
  every candidate in before.forgotten {
    stores_nothing = every id, record in after.store.records {
      if has_derived_text(record, candidate, history) {
        before.store.records.get(id) is some(earlier)
          and has_derived_text(earlier, candidate, history)
      }
    }

    stores_nothing and every peer, queue in after.queues {
      every id, record in queue.records {
        if has_derived_text(record, candidate, history) {
          before.queues.get(peer) is some(old_queue)
            and old_queue.records.get(id) is some(earlier)
            and has_derived_text(earlier, candidate, history)
        }
      }
    }
  }
}

spec fn keeps_every_copy(before: Node, after: Node) -> Bool {
  (every id, record in before.store.records { after.store.records.get(id) == record })
    and every peer, queue in before.queues {
      every id, record in queue.records { after.queues[peer].records.get(id) == record }
    }
}

// Each queued copy agrees with the stored one, so it's enough that the store's copies are true.
proof fn queues_follow_the_store(node: Node, history: [Record], requests: [CandidateId]) {
  require every _, record in node.store.records { is_true_copy(record, history, requests) }
  require every candidate in node.forgotten { requests.has(candidate) }

  claim holds_true_copies(node, history, requests)
}

// A device that finds no text under the candidate's id has none that's derived from them.
proof fn clean_by_ids(
  node: Node,
  candidate: CandidateId,
  history: [Record],
  requests: [CandidateId],
) {
  about is_clean(node, candidate, history), holds_true_copies(node, history, requests)

  require holds_true_copies(node, history, requests) and not node.reveals(candidate)

  claim is_clean(node, candidate, history)
}

// A node's claims are about the ids that its passages carry, and the cluster's are about what those
// passages are derived from. This gets from the one to the other, so each operation that changes a
// device's store or queues calls it.
proof fn change_keeps_copies_true(
  before: Node,
  after: Node,
  history: [Record],
  requests: [CandidateId],
) {
  require holds_true_copies(before, history, requests) and after.adds_no_text_to(before)
  require every _, record in after.store.records { is_true_copy(record, history, requests) }
  require every candidate in after.forgotten { requests.has(candidate) }

  claim holds_true_copies(after, history, requests)
  claim adds_nothing_derived(before, after, history)
}

// Whether the device has stored the record, or has no more use for it.
spec fn has_had(nodes: [Node], device: Int, id: RecordId) -> Bool {
  nodes.get(device) is some(node) and (node.is_wiped() or node.store.records.has(id))
}

// Whether each record that a device was to get to a peer, and no longer has queued, has got there.
spec fn handovers_have_arrived(nodes: [Node]) -> Bool {
  every node in nodes {
    every peer: DeviceId {
      every id: RecordId {
        if node.has_handed_over(peer, id) { has_had(nodes, peer, id) }
      }
    }
  }
}

// No record is lost if the one device that changes keeps its own, and only stops owing a peer one
// that the peer has had.
proof fn change_loses_no_record(before: [Node], after: [Node], device: DeviceId) {
  require news.changes_only(before, after, device) and handovers_have_arrived(before)
  require every id: RecordId {
    if has_had(before, device, id) { has_had(after, device, id) }
  }

  require every peer: DeviceId {
    every id: RecordId {
      if after[device].has_handed_over(peer, id) {
        before[device].has_handed_over(peer, id) or has_had(before, peer, id)
      }
    }
  }

  claim handovers_have_arrived(after)
  claim every peer: DeviceId {
    every id: RecordId {
      if has_had(before, peer, id) { has_had(after, peer, id) }
    }
  }
}
