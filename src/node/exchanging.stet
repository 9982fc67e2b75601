// What a device sends to a peer, and what it does with each message that it gets.
part of node

// How much a device has to send to a peer.
type Backlog = nothing | only_the_roster | all_unacknowledged

fn Node.backlog_for(self, peer: DeviceId) -> Backlog {
  if not @roster.knows(peer) { return :nothing }

  // A wiped device has nothing to erase. But it has to hear of new devices, since it may hold a
  // request that they lack.
  if @roster.standing_of(peer) == :wiped {
    return if @is_roster_untold[peer] and not @is_wiped() { :only_the_roster } else { :nothing }
  }

  has_news = @is_roster_untold[peer] or not @untold[peer].is_empty()
  if has_news or not @queues[peer].records.is_empty() { :all_unacknowledged } else { :nothing }
}

pub fn Node.has_messages_for(self, peer: DeviceId) -> Bool { @backlog_for(peer) != :nothing }

// Returns all that the peer hasn't acknowledged, news first. Sending it again does no harm.
pub fn Node.messages_for(self, peer: DeviceId) -> List<Message> {
  claim every message in result {
    if message is :record(record, _) {
      every candidate in @forgotten { not record.reveals(candidate) }
    }
  }

  // What's sent has all the text of the stored copy, but for those who are forgotten.
  claim every message in result {
    if message is :record(record, _) { has_copy_of(@store, record, @forgotten) }
  }

  claim every message in result {
    if message is :marker(marker) { not @has_told(peer, marker.candidate) }
  }

  // An empty slot stands for each request that its sender has heard of against an id that it draws
  // on, and for no other.
  claim every message in result { @names_its_requests(message) }

  // A retired device is sent no records.
  claim every message in result {
    if message is :record(_, _) { @roster.standing_of(peer) == :in_service }
  }

  // A wiped device is only told of the devices, and not by another wiped one.
  claim every message in result {
    if @roster.standing_of(peer) == :wiped { message == :roster and not @is_wiped() }
  }

  claim every message in result { @stands_behind(message) and message is not :record_stored(_) }

  match @backlog_for(peer) {
    :nothing => []
    :only_the_roster => [:roster]
    :all_unacknowledged => {
      var news = @untold[peer].map(candidate => Message.marker(@marker_for(candidate)))
      if @is_roster_untold[peer] { news.push(:roster) }

      // The sweep may not have reached the queue yet.
      news + @queues[peer].records.map((_, record) => @message_with(record.scrubbed(@forgotten)))
    }
  }
}

// The record may be all that gets out, so it names every request that its empty slots stand for.
fn Node.message_with(self, take record: Record) -> Message {
  claim result is :record(sent, _) and sent == record and @names_its_requests(result)

  requests = record.passages.flat_map(passage => {
    passage.candidates.filter(candidate => passage.text is none and @known_requests.has(candidate))
  })

  :record(record, requests)
}

pub spec fn Node.names_its_requests(self, message: Message) -> Bool {
  if message is :record(record, requests) {
    every candidate: CandidateId {
      requests.has(candidate)
        == (@known_requests.has(candidate) and record.has_empty_slot_of(candidate))
    }
  }
}

// Whether every marker and confirmation in the message is on this device's disk.
pub spec fn Node.stands_behind(self, message: Message) -> Bool {
  has_marker = every candidate: CandidateId {
    (not message.marks(candidate) or @forgotten.has(candidate))
      and (not message.tells_of(candidate) or @known_requests.has(candidate))
  }

  has_confirmations = every confirmation: Confirmation {
    if message.reports(confirmation) { @confirmations.has(confirmation) }
  }

  has_marker and has_confirmations
}

// Handles a message, however late or often it comes, and returns the acknowledgment if one is due.
// The device has to `hear` the roster that came with it first.
pub fn Node.receive(edit self, sender: DeviceId, message: Message) -> Message? {
  claim every confirmation in @confirmations {
    (old @confirmations).has(confirmation) or message.reports(confirmation)
  }

  claim every candidate in @forgotten {
    (old @forgotten).has(candidate) or message.tells_of(candidate)
  }

  claim every candidate in @known_requests {
    (old @known_requests).has(candidate) or message.tells_of(candidate)
  }

  // Only a wiped device can miss a request, even one that comes with a record that it already has.
  claim @is_wiped() or every candidate: CandidateId {
    if message.tells_of(candidate) { @known_requests.has(candidate) }
  }

  // A late record loses the text that's derived from a forgotten candidate, and no other.
  claim if message is :record(record, _) and not (old @store).records.has(record.id) {
    @is_wiped() or @store.records[record.id].is_scrubbed_from(record, @forgotten)
  }

  claim every id, record in @store.records {
    (old @store).records.get(id) == record
      or (message is :record(sent, _) and record.agrees_with(sent, @forgotten))
  }

  claim if result is some(:record_stored(id)) { @store.records.has(id) }
  claim every peer, before in old @queues {
    every id, _ in before.records {
      @queues[peer].records.has(id) or (peer == sender and message == :record_stored(id))
    }
  }

  claim every peer: DeviceId {
    every id: RecordId {
      if @has_handed_over(peer, id) and not (old self).has_handed_over(peer, id) {
        peer == sender
          and (message == :record_stored(id) or (message is :record(sent, _) and sent.id == id))
      }
    }
  }

  // It only stops telling a peer of an erasure once that peer has shown that it knows as much.
  claim @keeps_telling(old self, received: (sender, message))

  claim if result is some(answer) { @stands_behind(answer) and answer is not :record(_, _) }

  match message {
    :record(_, _) if @is_wiped() => none
    :record(record, requests) => {
      @learn_requests(requests)
      if not @store.records.has(record.id) {
        @index.add(record)
        @store.add(record, @forgotten)
        pass_on(edit @queues, @id, sender, record, @forgotten, @roster)
      }

      :record_stored(record.id)
    }
    :record_stored(id) => {
      @queues[sender].remove(id)
      none
    }
    :marker(marker) => {
      @learn(sender, marker)
      :marker_stored(@marker_for(marker.candidate))
    }
    :marker_stored(marker) => {
      @learn(sender, marker)
      none
    }
    :roster => :roster_stored
    :roster_stored => none
  }
}

// Queues a retired device's record for each peer but the one that sent it.
fn pass_on(
  edit queues: List<Shelf>,
  device: DeviceId,
  sender: DeviceId,
  record: Record,
  forgotten: Set<CandidateId>,
  roster: Roster,
) {
  claim queues.size == old queues.size
  claim every peer, queue in queues {
    is_owed = peer != sender and owes(roster, device, peer, record.id)
    before = (old queues)[peer]
    every id: RecordId {
      if is_owed and id == record.id and not before.records.has(id) {
        queue.records.get(id) is some(queued) and queued.is_scrubbed_from(record, forgotten)
      } else {
        queue.records.get(id) == before.records.get(id)
      }
    }
  }

  for peer, edit queue in queues {
    if peer != sender and owes(roster, device, peer, record.id) { queue.add(record, forgotten) }
  }
}
