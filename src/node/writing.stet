// How a device writes a record, and which peers it's up to it to get each record to.
part of node

// Stores a new record, and queues it for every other device in service.
pub fn Node.write(edit self, draft: Draft) -> RecordId {
  require not @is_wiped()

  claim if succeeds {
    @store.records[result].is_scrubbed_from(
      drafts.compose(old @store, result, draft, @forgotten),
      @forgotten,
    )
  }

  claim if succeeds {
    result == RecordId { author: @id, serial: old @next_serial } and @next_serial > result.serial
  }

  claim if succeeds {
    drafts.takes_ids_from_sources(@store.records[result], old @store)
      and drafts.lacks_text_for_a_reason(@store.records[result], old @store, @forgotten)
  }

  claim every id, record in @store.records {
    (succeeds and id == result) or (old @store).records.get(id) == record
  }

  claim if succeeds {
    every peer, queue in @queues {
      if is_peer(@roster, @id, peer) { queue.records.has(result) }
    }
  }

  claim every peer, before in old @queues {
    every id, record in before.records { @queues[peer].records.get(id) == record }
  }

  // Any letter can be copied until it's erased or the device has its marker.
  claim if draft is :copy_of(letter) {
    succeeds == drafts.is_usable_letter(old @store, letter, @forgotten)
  }

  claim if fails { identical(self, old self) }

  record = drafts.compose(@store, RecordId { author: @id, serial: @next_serial }, draft, @forgotten)
  if @store.records.has(record.id) { panic("a device never reuses a serial number") }
  @next_serial += 1
  @index.add(record)
  @store.add(record, @forgotten)
  for peer in 0..@queues.size {
    if is_peer(@roster, @id, peer) { @queues[peer].add(record, @forgotten) }
  }

  record.id
}

// Whether the device keeps the other supplied with records.
fn is_peer(roster: Roster, device: DeviceId, other: DeviceId) -> Bool {
  other != device and roster.knows(other) and roster.standing_of(other) == :in_service
}

// Whether it's up to the device to get the record to the other, if it has it. A record travels from
// its author, and once that's retired, from anyone.
fn owes(roster: Roster, device: DeviceId, other: DeviceId, id: RecordId) -> Bool {
  is_peer(roster, device, other)
    and (id.author == device or roster.standing_of(id.author) != :in_service)
}

// Whether it's up to the device to get the record to the peer, and it isn't queued any longer.
pub spec fn Node.has_handed_over(self, peer: DeviceId, id: RecordId) -> Bool {
  @store.records.has(id)
    and owes(@roster, @id, peer, id)
    and @queues.get(peer) is some(queue)
    and not queue.records.has(id)
}
