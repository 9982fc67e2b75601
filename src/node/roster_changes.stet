// What a device does when it retires another, or hears of a join or a retirement.
part of node

pub fn Node.retire(edit self, device: DeviceId) {
  require device != @id and @roster.knows(device)

  claim @roster.standing_of(device) != :in_service
  claim @roster.id_limit() == (old @roster).id_limit()
  claim every other: DeviceId {
    standing = @roster.standing_of(other)
    @roster.knows(other) == (old @roster).knows(other)
      and @roster.sponsor_of(other) == (old @roster).sponsor_of(other)
      and (standing == (old @roster).standing_of(other)
        or (other == device and standing == :retired))
  }

  claim every peer in 0..@queues.size {
    if @has_told_roster(peer) {
      (old self).has_told_roster(peer) and identical(@roster, old @roster)
    }
  }

  claim identical(@confirmations, old @confirmations)
  claim every id, record in @store.records { (old @store).records.get(id) == record }
  claim every candidate in @known_requests { (old @known_requests).has(candidate) }

  if @roster.standing_of(device) == :in_service { @adopt(@roster.with_standing(device, :retired)) }
}

// Takes in the roster that came with a message. So a record never comes before news of its author,
// nor a confirmation before news of the devices that were set up before it was given.
pub fn Node.hear(edit self, sender: DeviceId, heard: Roster) {
  claim @roster.id_limit() <= max((old @roster).id_limit(), heard.id_limit())
  claim @roster.includes(heard)
  claim every device: DeviceId {
    sponsor = @roster.sponsor_of(device)
    standing = @roster.standing_of(device)
    (not @roster.knows(device) or (old @roster).knows(device) or heard.knows(device))
      and (sponsor == (old @roster).sponsor_of(device) or sponsor == heard.sponsor_of(device))
      and ((old @roster).knows(device) or sponsor == heard.sponsor_of(device))
      and (standing == (old @roster).standing_of(device)
        or standing == heard.standing_of(device)
        or (device == @id and heard.standing_of(device) == :retired))
  }

  claim has_inherited(@confirmations, old @confirmations, @roster, old @roster)
  claim @has_no_more_to_tell(old self)
  claim every id, record in @store.records { (old @store).records.get(id) == record }
  claim every candidate in @known_requests { (old @known_requests).has(candidate) }

  // It only stops telling a peer of the devices once that peer has shown that it knows as much.
  claim every peer in 0..@queues.size {
    if @has_told_roster(peer) {
      ((old self).has_told_roster(peer) and (old @roster).includes(@roster))
        or (peer == sender and heard.includes(@roster))
    }
  }

  if not @roster.is_up_to_date_with(heard) {
    before = @roster
    merged = before.merged(heard)
    is_due_to_be_wiped = merged.standing_of(@id) == :retired
    @adopt(if is_due_to_be_wiped { merged.with_standing(@id, :wiped) } else { merged })
    inherit(edit @confirmations, @forgotten, @roster, before)
    inherit_untold(edit @untold, @roster, before)
  }

  if heard.is_up_to_date_with(@roster) { @is_roster_untold[sender] = false }
}

pub spec fn Node.has_told_roster(self, peer: Int) -> Bool { @is_roster_untold.get(peer) == false }

// Whether news of devices has left each peer with just what it was still to be told of erasures,
// and each newly heard one with just what its sponsor was.
pub spec fn Node.has_no_more_to_tell(self, before: Node) -> Bool {
  every peer: DeviceId {
    every candidate: CandidateId {
      if not before.roster.knows(peer) and @roster.sponsor_of(peer) is some(sponsor) {
        @has_told(peer, candidate) == @has_told(sponsor, candidate)
      } else {
        @has_told(peer, candidate) == before.has_told(peer, candidate)
      }
    }
  }
}

// Moves on to a roster that has news.
fn Node.adopt(edit self, take roster: Roster) {
  proved require roster.includes(@roster) and roster.id_limit() >= @roster.id_limit()
  proved require roster.standing_of(@id) != :retired

  claim identical(@roster.value, old roster)
  claim every peer in 0..@queues.size { not @has_told_roster(peer) }
  claim identical(@confirmations, old @confirmations)
  claim @is_wiped() or identical(@store, old @store)
  claim every candidate in @known_requests { (old @known_requests).has(candidate) }

  if roster.has_retirements() { @forget_all_requested() }
  before = replace(edit @roster, Frozen.of(roster))
  size = @roster.id_limit()
  @queues.grow_to(size, Shelf())
  @untold.grow_to(size, @forgotten)
  @is_roster_untold = List.filled(size, true)

  if @roster.standing_of(@id) == :wiped {
    @store = Shelf()
    @index = Index()
    @queues = List.filled(size, Shelf())
  } else {
    requeue(edit @queues, @id, @store, @forgotten, @roster, before)
  }
}

// Drops the queues for retired devices, and queues each record that the new roster makes owed.
fn requeue(
  edit queues: List<Shelf>,
  device: DeviceId,
  store: Shelf,
  forgotten: Set<CandidateId>,
  roster: Roster,
  old_roster: Roster,
) {
  claim queues.size == old queues.size
  claim every peer, queue in queues {
    if is_peer(roster, device, peer) {
      queue.adds_to((old queues)[peer], store, forgotten) and every id, _ in store.records {
        queue.records.has(id) or not is_newly_owed(roster, old_roster, device, peer, id)
      }
    } else {
      queue.records.is_empty()
    }
  }

  for peer, edit queue in queues {
    if is_peer(roster, device, peer) {
      ids = store.records.keys().filter(id => is_newly_owed(roster, old_roster, device, peer, id))
      queue.add_from(store, ids, forgotten)
    } else {
      queue = Shelf()
    }
  }
}

fn is_newly_owed(
  roster: Roster,
  old_roster: Roster,
  device: DeviceId,
  other: DeviceId,
  id: RecordId,
) -> Bool {
  owes(roster, device, other, id) and not owes(old_roster, device, other, id)
}

// Whether the new confirmations are just those that the newly heard devices' sponsors have.
pub spec fn has_inherited(
  confirmations: Set<Confirmation>,
  old_confirmations: Set<Confirmation>,
  roster: Roster,
  old_roster: Roster,
) -> Bool {
  opaque

  every confirmation: Confirmation {
    confirmations.has(confirmation)
      == (old_confirmations.has(confirmation)
        or is_inherited(confirmation, confirmations, roster, old_roster))
  }
}

pub spec fn is_inherited(
  confirmation: Confirmation,
  confirmations: Set<Confirmation>,
  roster: Roster,
  old_roster: Roster,
) -> Bool {
  not old_roster.knows(confirmation.device)
    and roster.sponsor_of(confirmation.device) is some(sponsor)
    and confirmations.has(Confirmation { ..confirmation, device: sponsor })
}

// If a device had been set up before its sponsor got a marker, then news of it would have come with
// the sponsor's confirmation. So one that's only heard of afterward started with the marker, and
// clean. This is what keeps a complete erasure complete. It's no news to pass on, since any peer
// that has been told of the sponsor's confirmation works it out in the same way.
fn inherit(
  edit confirmations: Set<Confirmation>,
  forgotten: Set<CandidateId>,
  roster: Roster,
  old_roster: Roster,
) {
  proved require every confirmation in confirmations { forgotten.has(confirmation.candidate) }

  claim has_inherited(confirmations, old confirmations, roster, old_roster)
  claim every earlier in old confirmations { confirmations.has(earlier) }
  claim every confirmation in confirmations {
    forgotten.has(confirmation.candidate)
      and ((old confirmations).has(confirmation) or not old_roster.knows(confirmation.device))
  }

  for device in 0..roster.id_limit() {
    invariant every confirmation: Confirmation {
      confirmations.has(confirmation)
        == ((old confirmations).has(confirmation)
          or (confirmation.device < device
            and is_inherited(confirmation, confirmations, roster, old_roster)))
    }

    invariant every confirmation in confirmations { forgotten.has(confirmation.candidate) }

    if old_roster.knows(device) { continue }
    sponsor = roster.sponsor_of(device) else continue
    confirmed = forgotten.filter(candidate => {
      confirmations.has(Confirmation { candidate, device: sponsor })
    })

    confirm_all(edit confirmations, device, confirmed)
  }
}

// In the same way, a device that's newly heard of was set up after all that its sponsor has
// acknowledged, so it started with that.
fn inherit_untold(edit untold: List<Set<CandidateId>>, roster: Roster, old_roster: Roster) {
  proved require untold.size == roster.id_limit()

  claim untold.size == old untold.size
  claim every device, candidates in untold {
    if not old_roster.knows(device) and roster.sponsor_of(device) is some(sponsor) {
      identical(candidates, untold[sponsor])
    } else {
      identical(candidates, (old untold)[device])
    }
  }

  claim every candidates in untold {
    any earlier in old untold { identical(candidates, earlier) }
  }

  for device in 0..untold.size {
    if not old_roster.knows(device) and roster.sponsor_of(device) is some(sponsor) {
      untold[device] = untold[sponsor]
    }
  }
}

fn confirm_all(
  edit confirmations: Set<Confirmation>,
  device: DeviceId,
  candidates: Set<CandidateId>,
) {
  claim every confirmation: Confirmation {
    confirmations.has(confirmation)
      == ((old confirmations).has(confirmation)
        or (confirmation.device == device and candidates.has(confirmation.candidate)))
  }

  for candidate in candidates {
    invariant every confirmation: Confirmation {
      is_done = candidates.has(confirmation.candidate) and not _rest.has(confirmation.candidate)
      confirmations.has(confirmation)
        == ((old confirmations).has(confirmation) or (confirmation.device == device and is_done))
    }

    confirmations.add(Confirmation { candidate, device })
  }
}
