// How a device passes on markers and confirmations, and keeps track of who is still to be told.
part of node

// Whether the device has the marker, and has nothing more to tell the peer about it.
pub spec fn Node.has_told(self, peer: Int, candidate: CandidateId) -> Bool {
  @forgotten.has(candidate) and @untold.get(peer) is some(untold) and not untold.has(candidate)
}

// Whether the peer had been told of the erasure before, and there's no new confirmation of it.
pub spec fn Node.has_no_news(self, before: Node, peer: Int, candidate: CandidateId) -> Bool {
  before.has_told(peer, candidate) and every confirmation in @confirmations {
    confirmation.candidate != candidate or before.confirmations.has(confirmation)
  }
}

// Whether the message shows that its sender knows all that this device does of the erasure.
pub spec fn Node.knows_no_more_than(self, message: Message, candidate: CandidateId) -> Bool {
  message.marks(candidate) and every confirmation in @confirmations {
    if confirmation.candidate == candidate and @roster.knows(confirmation.device) {
      message.reports(confirmation)
    }
  }
}

// When a peer may count as told of an erasure. Either it was told before and there's no news since,
// or the device has just `received` a message from it, which shows that it knows as much.
pub spec fn Node.keeps_telling(self, before: Node, received: (DeviceId, Message)?) -> Bool {
  every peer in 0..@queues.size {
    every candidate in @forgotten {
      if @has_told(peer, candidate) {
        @has_no_news(before, peer, candidate)
          or (received is some((sender, message))
            and peer == sender
            and @knows_no_more_than(message, candidate))
      }
    }
  }
}

// Whether all that was untold still is, and so is each erasure that has a new confirmation.
spec fn is_news_untold(
  untold: [Set<CandidateId>],
  confirmations: Set<Confirmation>,
  old_untold: [Set<CandidateId>],
  old_confirmations: Set<Confirmation>,
) -> Bool {
  untold.size == old_untold.size and every peer, candidates in untold {
    (every candidate in old_untold[peer] { candidates.has(candidate) })
      and every confirmation in confirmations {
        old_confirmations.has(confirmation) or candidates.has(confirmation.candidate)
      }
  }
}

fn tell_everyone(edit untold: List<Set<CandidateId>>, news: [CandidateId]) {
  claim untold.size == old untold.size
  claim every peer, candidates in untold {
    every other: CandidateId {
      candidates.has(other) == (news.has(other) or (old untold)[peer].has(other))
    }
  }

  for edit candidates in untold { candidates.extend(news) }
}

fn Node.marker_for(self, candidate: CandidateId) -> Marker {
  claim result.candidate == candidate
  claim every device: DeviceId {
    result.confirmed_by.has(device)
      == (@roster.knows(device) and @knows_confirmed(candidate, device))
  }

  confirmed_by = @roster.devices().filter(device => @knows_confirmed(candidate, device))
  Marker { candidate, confirmed_by }
}

// Markers and confirmations are passed on, so they get through even if their first sender is gone.
fn Node.learn(edit self, sender: DeviceId, marker: Marker) {
  claim @keeps_telling(old self, received: (sender, :marker(marker)))

  candidate = marker.candidate
  @forget(candidate)
  spec before = self
  spec var has_news = false
  for device in marker.confirmed_by {
    invariant is_news_untold(@untold, @confirmations, before.untold, before.confirmations)
    invariant every earlier in before.confirmations { @confirmations.has(earlier) }
    invariant every peer, candidates in @untold {
      every other in candidates {
        before.untold[peer].has(other) or (other == candidate and has_news)
      }
    }

    invariant not has_news or any confirmation in @confirmations {
      confirmation.candidate == candidate and not before.confirmations.has(confirmation)
    }

    // Only its own sweep can tell a device that it's clean.
    if device != @id and @confirmations.add(Confirmation { candidate, device }) {
      spec has_news = true
      tell_everyone(edit @untold, [candidate])
    }
  }

  // Devices never forget a confirmation, so even an old packet shows what its sender knows.
  if @marker_for(candidate) == marker { @untold[sender].swap_remove(candidate) }
}
