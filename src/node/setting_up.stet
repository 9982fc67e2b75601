// How a device sets up a new one from its own disk.
part of node

// Sets up a new device from this one's disk, and returns it.
pub fn Node.set_up(edit self, newcomer: DeviceId) -> Node {
  require not @is_wiped() and newcomer >= @roster.id_limit()

  claim identical(@roster.value, (old @roster).with_newcomer(newcomer, sponsor: @id))
  claim identical(@store, old @store)
  claim every candidate in @known_requests { (old @known_requests).has(candidate) }
  claim every peer in 0..@queues.size { not @has_told_roster(peer) }
  claim every peer: DeviceId {
    every id: RecordId {
      if @has_handed_over(peer, id) { peer == newcomer or (old self).has_handed_over(peer, id) }
    }
  }

  // The newcomer starts as having confirmed each erasure whose marker this device has.
  claim every confirmation: Confirmation {
    @confirmations.has(confirmation)
      == ((old @confirmations).has(confirmation)
        or (confirmation.device == newcomer and @forgotten.has(confirmation.candidate)))
  }

  // An erasure that this device has confirmed gives no peer anything more to be told.
  claim every peer: DeviceId {
    every candidate in @forgotten {
      @has_told(peer, candidate)
        == (peer == newcomer
          or ((old self).has_told(peer, candidate) and @knows_confirmed(candidate, @id)))
    }
  }

  claim result.id == newcomer and result.is_copy_of(self)

  @adopt(@roster.with_newcomer(newcomer, sponsor: @id))
  @queues[newcomer] = Shelf()
  confirm_all(edit @confirmations, newcomer, @forgotten)

  // Peers work out the newcomer's confirmations from this device's own, where it has given those.
  unconfirmed = @forgotten.filter(candidate => not @knows_confirmed(candidate, @id))
  tell_everyone(edit @untold, unconfirmed.keys())
  prove every candidates in @untold {
    every candidate in candidates { @forgotten.has(candidate) }
  }

  @untold[newcomer].clear()

  @copy_for(newcomer)
}

// Whether this knows all that its sponsor does, and has each of its records without the text that's
// forgotten. It has told nobody of the devices, and takes no erasure as told or record as sent that
// its sponsor doesn't.
pub spec fn Node.is_copy_of(self, sponsor: Node) -> Bool {
  identical(@roster, sponsor.roster)
    and identical(@forgotten, sponsor.forgotten)
    and identical(@known_requests, sponsor.known_requests)
    and identical(@confirmations, sponsor.confirmations)
    and (every id: RecordId { @store.records.has(id) == sponsor.store.records.has(id) })
    and (every id, record in @store.records {
      record.agrees_with(sponsor.store.records[id], @forgotten)
    })
    and every peer: DeviceId {
      not @has_told_roster(peer)
        and (every candidate in @forgotten {
          @has_told(peer, candidate) == (peer == sponsor.id or sponsor.has_told(peer, candidate))
        })
        and every id: RecordId {
          if @has_handed_over(peer, id) {
            peer == sponsor.id or id.author == @id or sponsor.has_handed_over(peer, id)
          }
        }
    }
}

fn Node.copy_for(self, newcomer: DeviceId) -> Node {
  proved require not @is_wiped() and is_peer(@roster, @id, newcomer)
  proved require @queues[newcomer].records.is_empty()
  proved require every candidate in @forgotten {
    @confirmations.has(Confirmation { candidate, device: newcomer })
  }

  claim result.id == newcomer and result.is_copy_of(self)

  // The sweep may not have reached the store yet.
  var store = @store
  store.scrub(@forgotten)

  // The newcomer has heard of the same retirements, so it passes those devices' records on too.
  queues = @queues.map(queue => queue.copy_without(@id, @forgotten))
  prove every queue in queues {
    every candidate in @forgotten { not queue.reveals(candidate) }
  }

  prove every peer, queue in queues {
    every id, record in queue.records { has_copy_of(store, record, @forgotten) }
  } by {
    prove @queues[peer].records.has(id) and @store.records.has(id)
    records.scrubbed_copies_agree(
      record,
      @queues[peer].records[id],
      store.records[id],
      @store.records[id],
      @forgotten,
    )
  }

  var untold = @untold
  untold[@id] = Set()

  Node {
    id: newcomer,
    roster: @roster,
    store,
    index: @index,
    queues,
    forgotten: @forgotten,
    known_requests: @known_requests,
    confirmations: @confirmations,
    untold,
    is_roster_untold: List.filled(@queues.size, true),
  }
}
