// The rules that each device follows. Every method is one atomic write to the device's disk, and a
// message that it returns is sent only after that write. This file has what a device holds and what
// is always true of it, and each part has one of its jobs.
part node/writing, node/erasing, node/telling, node/exchanging, node/roster_changes, node/setting_up

import ./drafts { Draft }
import ./index { Index }
import ./messages { Confirmation, Marker, Message }
import ./records { CandidateId, DeviceId, Record, RecordId, Source }
import ./roster { Roster }
import ./shelf { Shelf }

pub type Node {
  // These are on the disk.
  pub readonly id: DeviceId,
  pub readonly roster: Frozen<Roster>,
  pub readonly store: Shelf,
  index: Index = Index(),  // Of the store, which has a copy of all that's queued too.
  // For each device on the roster, the records that it hasn't acknowledged. The node's own is
  // empty.
  pub readonly queues: List<Shelf>,
  pub readonly next_serial: Size = 0,
  // The markers that it has. They're kept for good, since an old packet can turn up at any time.
  pub readonly forgotten: Set<CandidateId> = Set(),
  // Every request that it has taken, or has heard of by a marker or an empty slot.
  pub readonly known_requests: Set<CandidateId> = Set(),
  pub readonly confirmations: Set<Confirmation> = Set(),
  // For each device on the roster, the erasures about which it may know less than this one does.
  // They're never sent to a wiped one.
  untold: List<Set<CandidateId>>,
  // And whether it may know less of the devices.
  is_roster_untold: List<Bool>,

  // These are in memory, and a crash loses them.
  awaiting_store_sweep: Set<CandidateId> = Set(),
  awaiting_queue_sweep: Set<CandidateId> = Set(),
}
  claim @roster.knows(@id) and @queues.size == @roster.id_limit()
  claim @untold.size == @queues.size and @is_roster_untold.size == @queues.size
  claim every candidates in @untold {
    every candidate in candidates { @forgotten.has(candidate) }
  }

  claim every confirmation in @confirmations { @forgotten.has(confirmation.candidate) }
  claim every candidate in @forgotten { @known_requests.has(candidate) }

  // Once a device knows of any retirement, it has a marker for each request that it has heard of.
  claim if @roster.has_retirements() {
    every candidate in @known_requests { @forgotten.has(candidate) }
  }

  claim every candidate in @awaiting_store_sweep { @forgotten.has(candidate) }
  claim every candidate in @awaiting_queue_sweep {
    @forgotten.has(candidate) and not @store.reveals(candidate)
  }

  // No erasure is dropped before it's confirmed, even by a crash.
  claim every candidate in @forgotten {
    @confirmations.has(Confirmation { candidate, device: @id })
      or @awaiting_store_sweep.has(candidate)
      or @awaiting_queue_sweep.has(candidate)
  }

  // A device that has confirmed an erasure holds nothing that's derived from the candidate.
  claim every confirmation in @confirmations {
    if confirmation.device == @id {
      @forgotten.has(confirmation.candidate) and not @reveals(confirmation.candidate)
    }
  }

  // The index lists each stored passage under just the ids that it carries.
  claim every _, record in @store.records { @index.lists_all_of(record) }
  claim @index.lists_only(@store)

  // A queued copy has all the text of the stored one, but for those who are forgotten.
  claim every queue in @queues {
    every _, record in queue.records { has_copy_of(@store, record, @forgotten) }
  }

  // A device that has heard that it's retired is wiped, and holds nothing.
  claim @roster.standing_of(@id) != :retired
  claim if @is_wiped() {
    @store.records.is_empty() and every queue in @queues { queue.records.is_empty() }
  }

  // Nothing is queued for a device that's known to be retired.
  claim every peer, queue in @queues { is_peer(@roster, @id, peer) or queue.records.is_empty() }

  // Nothing takes back a marker, a confirmation or news of a device.
  claim every method {
    @id == old @id
      and @queues.size >= old @queues.size
      and @roster.includes(old @roster)
      and @next_serial >= old @next_serial
      and every candidate in old @forgotten { @forgotten.has(candidate) }
      and every candidate in old @known_requests { @known_requests.has(candidate) }
      and every confirmation in old @confirmations { @confirmations.has(confirmation) }
  }

  claim every method except [hear, adopt, retire, set_up] {
    identical(@roster, old @roster) and identical(@is_roster_untold, old @is_roster_untold)
  }

  // Once a device has the marker, it stores nothing more that's derived from the candidate. Nor
  // does it queue any.
  claim every method { @adds_no_text_to(old self) }

  // Until it's wiped, everyone else's passages keep their text and their place, and erased text
  // never comes back.
  claim every method {
    @is_wiped() or every id, before in (old @store).records {
      @store.records.get(id) is some(after) and after.preserves(before, @forgotten)
    }
  }

  // The same goes for a queued copy, for as long as it's queued.
  claim every method {
    every peer, queue in old @queues {
      every id, before in queue.records {
        if @queues[peer].records.get(id) is some(after) { after.preserves(before, @forgotten) }
      }
    }
  }

  // Only an acknowledgment or a retirement takes a record out of a queue.
  claim every method except [receive] {
    @is_wiped() or every peer, before in old @queues {
      if is_peer(@roster, @id, peer) {
        every id, _ in before.records { @queues[peer].records.has(id) }
      }
    }
  }

  // A record is queued for a peer as soon as it's owed.
  claim every method except [receive, set_up] {
    every peer: DeviceId {
      every id: RecordId {
        if @has_handed_over(peer, id) { (old self).has_handed_over(peer, id) }
      }
    }
  }

  // Every peer is to be told of a new marker or confirmation. `hear` and `set_up` say which
  // confirmations of a new device need no telling.
  claim every method except [receive, learn, hear, set_up] {
    @keeps_telling(old self, received: none)
  }

  // Only news gives a peer anything more to be told, so old erasures cost no more packets.
  claim every method except [hear, set_up] {
    every peer in 0..@queues.size {
      every candidate in @forgotten {
        if @has_no_news(old self, peer, candidate) { @has_told(peer, candidate) }
      }
    }
  }

// Whether each copy that reveals someone who was already forgotten did so before, too.
pub spec fn Node.adds_no_text_to(self, before: Node) -> Bool {
  every candidate in before.forgotten {
    stores_none = every id, record in @store.records {
      if record.reveals(candidate) {
        before.store.records.get(id) is some(earlier) and earlier.reveals(candidate)
      }
    }

    stores_none and every peer, queue in @queues {
      every id, record in queue.records {
        if record.reveals(candidate) {
          before.queues.get(peer) is some(old_queue)
            and old_queue.records.get(id) is some(earlier)
            and earlier.reveals(candidate)
        }
      }
    }
  }
}

pub spec fn Node.reveals(self, candidate: CandidateId) -> Bool {
  @store.reveals(candidate) or any queue in @queues { queue.reveals(candidate) }
}

pub spec fn has_copy_of(store: Shelf, record: Record, forgotten: Set<CandidateId>) -> Bool {
  store.records.get(record.id) is some(stored) and record.agrees_with(stored, forgotten)
}

pub fn Node.new(id: DeviceId, device_count: Size) -> Node {
  require id < device_count

  claim result.roster.value == Roster(device_count)

  Node {
    id,
    roster: Frozen.of(Roster(device_count)),
    store: Shelf(),
    queues: List.filled(device_count, Shelf()),
    untold: List.filled(device_count, Set<CandidateId>()),
    is_roster_untold: List.filled(device_count, false),
  }
}

pub fn Node.is_wiped(self) -> Bool { @roster.standing_of(@id) == :wiped }
