// How a device takes a request, sweeps its disk and confirms, and what it can then say of the
// erasure.
part of node

// Saves the marker, which takes effect at once for what's stored or sent from now on. What's
// already on the disk is left to `sweep`.
pub fn Node.forget(edit self, candidate: CandidateId) {
  claim every other: CandidateId {
    @forgotten.has(other) == (other == candidate or (old @forgotten).has(other))
      and @known_requests.has(other) == (other == candidate or (old @known_requests).has(other))
  }

  @known_requests.add(candidate)
  if @forgotten.add(candidate) {
    @awaiting_store_sweep.add(candidate)
    tell_everyone(edit @untold, [candidate])
  }
}

// An erased record can outrun its marker, which is sure to follow as long as no device is retired.
// After that it may never come, and this device would differ for good from those that have the
// text. So the record then counts as the marker.
fn Node.learn_requests(edit self, candidates: [CandidateId]) {
  claim every candidate in @forgotten {
    (old @forgotten).has(candidate) or candidates.has(candidate)
  }

  claim every candidate in @known_requests {
    (old @known_requests).has(candidate) or candidates.has(candidate)
  }

  claim every candidate in candidates { @known_requests.has(candidate) }

  for candidate in candidates {
    if @roster.has_retirements() { @forget(candidate) } else { @known_requests.add(candidate) }
  }
}

fn Node.forget_all_requested(edit self) {
  claim every candidate in @known_requests {
    (old @known_requests).has(candidate) and @forgotten.has(candidate)
  }

  for candidate in @known_requests.keys() { @forget(candidate) }
}

pub fn Node.is_sweeping(self) -> Bool {
  not (@awaiting_store_sweep.is_empty() and @awaiting_queue_sweep.is_empty())
}

// Takes the next step of the unfinished erasures, which is to scrub the store, or else to scrub the
// queues and confirm. A crash can come between the two.
pub fn Node.sweep(edit self) {
  // A device confirms only for itself.
  claim every confirmation in @confirmations {
    (old @confirmations).has(confirmation) or confirmation.device == @id
  }

  claim every id, record in @store.records {
    (old @store).records.get(id) is some(before) and record.agrees_with(before, @forgotten)
  }

  places = @index.places_of(@awaiting_store_sweep) + @index.places_of(@awaiting_queue_sweep)
  if not @awaiting_queue_sweep.is_empty() {
    scrub_queues(edit @queues, places, @forgotten)

    // With the store done in the step before, nothing is left of these candidates.
    prove every candidate in @awaiting_queue_sweep {
      @forgotten.has(candidate) and not @reveals(candidate)
    }

    for candidate in @awaiting_queue_sweep {
      invariant every done in @awaiting_queue_sweep {
        _rest.has(done) or @confirmations.has(Confirmation { candidate: done, device: @id })
      }

      invariant @untold.size == old @untold.size
      invariant is_news_untold(@untold, @confirmations, old @untold, old @confirmations)
      invariant every earlier in old @confirmations { @confirmations.has(earlier) }
      invariant every peer, candidates in @untold {
        every other in candidates {
          own = Confirmation { candidate: other, device: @id }
          (old @untold)[peer].has(other)
            or (@confirmations.has(own) and not (old @confirmations).has(own))
        }
      }

      if @confirmations.add(Confirmation { candidate, device: @id }) {
        tell_everyone(edit @untold, [candidate])
      }
    }

    @awaiting_queue_sweep.clear()
  } else if not @awaiting_store_sweep.is_empty() {
    @store.scrub_at(places, @forgotten)
    swap(edit @awaiting_store_sweep, edit @awaiting_queue_sweep)
  }
}

fn scrub_queues(edit queues: List<Shelf>, places: [Source], forgotten: Set<CandidateId>) {
  proved require every queue in queues { queue.reveals_only_at(places, forgotten) }

  claim queues.size == old queues.size
  claim every peer, queue in queues { queue.is_scrubbed_from((old queues)[peer], forgotten) }

  for edit queue in queues { queue.scrub_at(places, forgotten) }
}

// Starts again from what's on the disk. An erasure that isn't confirmed is swept from the top.
pub fn Node.restart(edit self) {
  // Nothing that was in memory is left: it's all worked out again from the disk.
  claim @awaiting_queue_sweep.is_empty()
  claim every candidate: CandidateId {
    @awaiting_store_sweep.has(candidate)
      == (@forgotten.has(candidate) and not @knows_confirmed(candidate, @id))
  }

  @awaiting_store_sweep = @forgotten.filter(candidate => not @knows_confirmed(candidate, @id))
  @awaiting_queue_sweep.clear()
}

pub fn Node.knows_confirmed(self, candidate: CandidateId, device: DeviceId) -> Bool {
  @confirmations.has(Confirmation { candidate, device })
}

// Being wiped counts as confirming every erasure, past and future.
pub spec fn Node.awaits(self, candidate: CandidateId, device: DeviceId) -> Bool {
  @roster.knows(device)
    and @roster.standing_of(device) != :wiped
    and not @confirmations.has(Confirmation { candidate, device })
}

pub spec fn Node.is_complete(self, candidate: CandidateId) -> Bool {
  every device: DeviceId { not @awaits(candidate, device) }
}

// An erasure is closed if only retired devices haven't confirmed it.
pub type Status = complete | waiting_for(List<DeviceId>) | closed(unconfirmed: List<DeviceId>)

pub fn Node.status(self, candidate: CandidateId) -> Status {
  claim (result is :complete) == @is_complete(candidate)
  claim (result is :waiting_for(_)) == any device: DeviceId {
    @awaits(candidate, device) and @roster.standing_of(device) == :in_service
  }

  claim if result is :waiting_for(devices) | :closed(devices) {
    every device: DeviceId { devices.has(device) == @awaits(candidate, device) }
  }

  outstanding = @roster.devices().filter(device => {
    @roster.standing_of(device) != :wiped and not @knows_confirmed(candidate, device)
  })

  if outstanding.is_empty() {
    :complete
  } else if outstanding.all(device => @roster.standing_of(device) == :retired) {
    :closed(outstanding)
  } else {
    :waiting_for(outstanding)
  }
}

// Returns the erased passages in the store that drew on the candidate.
pub fn Node.erased_passages(self, candidate: CandidateId) -> List<Source> {
  // Nothing that was erased is left out, and nothing is listed that can still be read.
  claim every source: Source {
    result.has(source)
      == (@store.passage(source) is some(passage)
        and passage.text is none
        and passage.candidates.has(candidate))
  }

  @index.places_under(candidate).filter(place => {
    @store.records[place.record].passages[place.position].text is none
  })
}
