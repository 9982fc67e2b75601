// The rules that each device follows. Every method is one atomic write to the device's disk, and a
// message that it returns is sent only after that write.
import ./drafts { Draft, Refusal }
import ./index { Index }
import ./messages { Confirmation, Marker, Message }
import ./records { CandidateId, DeviceId, Record, RecordId, Source }
import ./roster { Roster }
import ./shelf { Shelf }

// An erasure is closed if only retired devices haven't confirmed it.
pub type Status = complete | waiting_for(List<DeviceId>) | closed(unconfirmed: List<DeviceId>)

pub type Node {
  // These are on the disk.
  pub readonly id: DeviceId,
  pub readonly roster: Frozen<Roster>,
  pub readonly store: Shelf,
  index: Index = Index(),  // Of the store, which has a copy of all that's queued too.
  // For each device on the roster, the records that it hasn't acknowledged. The node's own is
  // empty.
  pub readonly queues: List<Shelf>,
  pub readonly next_serial: Size = 0,
  // These are kept for good, since an old packet can turn up at any time.
  pub readonly forgotten: Set<CandidateId> = Set(),
  // The requests that it knows of, by their markers or by the empty slots that stand for them.
  pub readonly overheard: Set<CandidateId> = Set(),
  pub readonly confirmations: Set<Confirmation> = Set(),
  // For each device on the roster, the erasures about which it may know less than this one does.
  // They're never sent to a wiped one.
  untold: List<Set<CandidateId>>,
  // And whether it may know less of the devices.
  is_roster_untold: List<Bool>,

  // These are in memory, and a crash loses them.
  awaiting_store_sweep: Set<CandidateId> = Set(),
  awaiting_queue_sweep: Set<CandidateId> = Set(),
}
  claim @roster.knows(@id) and @queues.size == @roster.id_limit()
  claim @untold.size == @queues.size and @is_roster_untold.size == @queues.size
  claim every candidates in @untold {
    every candidate in candidates { @forgotten.has(candidate) }
  }

  claim every confirmation in @confirmations { @forgotten.has(confirmation.candidate) }
  claim every candidate in @forgotten { @overheard.has(candidate) }

  // Once a device knows of any retirement, it has a marker for each request that it has heard of.
  claim if @roster.has_retirements() {
    every candidate in @overheard { @forgotten.has(candidate) }
  }

  claim every candidate in @awaiting_store_sweep { @forgotten.has(candidate) }
  claim every candidate in @awaiting_queue_sweep {
    @forgotten.has(candidate) and not @store.reveals(candidate)
  }

  // No erasure is dropped before it's confirmed, even by a crash.
  claim every candidate in @forgotten {
    @confirmations.has(Confirmation { candidate, device: @id })
      or @awaiting_store_sweep.has(candidate)
      or @awaiting_queue_sweep.has(candidate)
  }

  // A device that has confirmed an erasure holds nothing that's derived from the candidate.
  claim every confirmation in @confirmations {
    if confirmation.device == @id {
      @forgotten.has(confirmation.candidate) and not @reveals(confirmation.candidate)
    }
  }

  claim every _, record in @store.records { @index.covers(record) }

  // A queued copy has all the text of the stored one, but for those who are forgotten.
  claim every queue in @queues {
    every _, record in queue.records { has_copy_of(@store, record, @forgotten) }
  }

  // A device that has heard that it's retired is wiped, and holds nothing.
  claim @roster.standing_of(@id) != :retired
  claim if @is_wiped() {
    @store.records.is_empty() and every queue in @queues { queue.records.is_empty() }
  }

  // Nothing is queued for a device that's known to be retired.
  claim every peer, queue in @queues { is_peer(@roster, @id, peer) or queue.records.is_empty() }

  // Nothing takes back a marker, a confirmation or news of a device.
  claim every method {
    @id == old @id
      and @queues.size >= old @queues.size
      and @roster.includes(old @roster)
      and @next_serial >= old @next_serial
      and every candidate in old @forgotten { @forgotten.has(candidate) }
      and every candidate in old @overheard { @overheard.has(candidate) }
      and every confirmation in old @confirmations { @confirmations.has(confirmation) }
  }

  claim every method except [hear, adopt, retire, set_up] {
    identical(@roster, old @roster) and identical(@is_roster_untold, old @is_roster_untold)
  }

  // Once a device has the marker, it stores nothing more that's derived from the candidate. Nor
  // does it queue any.
  claim every method { @adds_no_text_to(old self) }

  // Until it's wiped, everyone else's passages keep their text and their place, and erased text
  // never comes back.
  claim every method {
    @is_wiped() or every id, before in (old @store).records {
      @store.records.get(id) is some(after) and after.preserves(before, @forgotten)
    }
  }

  // The same goes for a queued copy, for as long as it's queued.
  claim every method {
    every peer, queue in old @queues {
      every id, before in queue.records {
        if @queues[peer].records.get(id) is some(after) { after.preserves(before, @forgotten) }
      }
    }
  }

  // Only an acknowledgment or a retirement takes a record out of a queue.
  claim every method except [receive] {
    @is_wiped() or every peer, before in old @queues {
      if is_peer(@roster, @id, peer) {
        every id, _ in before.records { @queues[peer].records.has(id) }
      }
    }
  }

  // A record is queued for a peer as soon as it's owed.
  claim every method except [receive, set_up] {
    every peer: DeviceId {
      every id: RecordId {
        if @has_handed_over(peer, id) { (old self).has_handed_over(peer, id) }
      }
    }
  }

  // Every peer is to be told of a new marker or confirmation. `hear` and `set_up` say which
  // confirmations of a new device need no telling.
  claim every method except [receive, learn, hear, set_up] {
    every peer in 0..@queues.size {
      every candidate in @forgotten {
        if @has_told(peer, candidate) { @has_no_news(old self, peer, candidate) }
      }
    }
  }

  // Only news gives a peer anything more to be told, so old erasures cost no more packets.
  claim every method except [hear, set_up] {
    every peer in 0..@queues.size {
      every candidate in @forgotten {
        if @has_no_news(old self, peer, candidate) { @has_told(peer, candidate) }
      }
    }
  }

// Whether each copy that reveals someone who was already forgotten did so before, too.
pub spec fn Node.adds_no_text_to(self, before: Node) -> Bool {
  every candidate in before.forgotten {
    stores_none = every id, record in @store.records {
      if record.reveals(candidate) {
        before.store.records.get(id) is some(earlier) and earlier.reveals(candidate)
      }
    }

    stores_none and every peer, queue in @queues {
      every id, record in queue.records {
        if record.reveals(candidate) {
          before.queues.get(peer) is some(old_queue)
            and old_queue.records.get(id) is some(earlier)
            and earlier.reveals(candidate)
        }
      }
    }
  }
}

// Whether the device has the marker, and has nothing more to tell the peer about it.
pub spec fn Node.has_told(self, peer: Int, candidate: CandidateId) -> Bool {
  @forgotten.has(candidate) and @untold.get(peer) is some(untold) and not untold.has(candidate)
}

pub spec fn Node.has_told_roster(self, peer: Int) -> Bool { @is_roster_untold.get(peer) == false }

// Whether it's up to the device to get the record to the peer, and it isn't queued any longer.
pub spec fn Node.has_handed_over(self, peer: DeviceId, id: RecordId) -> Bool {
  @store.records.has(id)
    and owes(@roster, @id, peer, id)
    and @queues.get(peer) is some(queue)
    and not queue.records.has(id)
}

// Whether the peer had been told of the erasure before, and there's no new confirmation of it.
pub spec fn Node.has_no_news(self, before: Node, peer: Int, candidate: CandidateId) -> Bool {
  before.has_told(peer, candidate) and every confirmation in @confirmations {
    confirmation.candidate != candidate or before.confirmations.has(confirmation)
  }
}

// Whether the message shows that its sender knows all that this device does of the erasure.
pub spec fn Node.is_covered_by(self, message: Message, candidate: CandidateId) -> Bool {
  message.marks(candidate) and every confirmation in @confirmations {
    if confirmation.candidate == candidate and @roster.knows(confirmation.device) {
      message.reports(confirmation)
    }
  }
}

pub spec fn Node.reveals(self, candidate: CandidateId) -> Bool {
  @store.reveals(candidate) or any queue in @queues { queue.reveals(candidate) }
}

pub spec fn has_copy_of(store: Shelf, record: Record, forgotten: Set<CandidateId>) -> Bool {
  store.records.get(record.id) is some(stored) and record.agrees_with(stored, forgotten)
}

pub fn Node.new(id: DeviceId, device_count: Size) -> Node {
  require id < device_count

  claim result.roster.value == Roster(device_count)

  Node {
    id,
    roster: Frozen.of(Roster(device_count)),
    store: Shelf(),
    queues: List.filled(device_count, Shelf()),
    untold: List.filled(device_count, Set<CandidateId>()),
    is_roster_untold: List.filled(device_count, false),
  }
}

pub fn Node.is_wiped(self) -> Bool { @roster.standing_of(@id) == :wiped }

// Whether the device keeps the other supplied with records.
fn is_peer(roster: Roster, device: DeviceId, other: DeviceId) -> Bool {
  other != device and roster.knows(other) and roster.standing_of(other) == :in_service
}

// Whether it's up to the device to get the record to the other, if it has it. A record travels from
// its author, and once that's retired, from anyone.
fn owes(roster: Roster, device: DeviceId, other: DeviceId, id: RecordId) -> Bool {
  is_peer(roster, device, other)
    and (id.author == device or roster.standing_of(id.author) != :in_service)
}

// Stores a new record, and queues it for every other device in service.
pub fn Node.write(edit self, draft: Draft) -> RecordId {
  require not @is_wiped()

  claim if succeeds {
    @store.records[result].is_scrubbed_from(drafts.compose(old @store, result, draft), @forgotten)
  }

  claim if succeeds {
    result == RecordId { author: @id, serial: old @next_serial } and @next_serial > result.serial
  }

  claim if succeeds {
    drafts.takes_ids_from_sources(@store.records[result], old @store)
      and drafts.lacks_text_for_a_reason(@store.records[result], old @store, @forgotten)
  }

  claim every id, record in @store.records {
    (succeeds and id == result) or (old @store).records.get(id) == record
  }

  claim if succeeds {
    every peer, queue in @queues {
      if is_peer(@roster, @id, peer) { queue.records.has(result) }
    }
  }

  claim every peer, before in old @queues {
    every id, record in before.records { @queues[peer].records.get(id) == record }
  }

  // Any letter can be copied until it's erased or the device has its marker.
  claim if draft is :copy_of(letter) {
    succeeds
      == (drafts.is_readable_letter(old @store, letter)
        and every candidate in @forgotten { not (old @store).records[letter].reveals(candidate) })
  }

  claim if fails { identical(self, old self) }

  record = drafts.compose(@store, RecordId { author: @id, serial: @next_serial }, draft)

  // The sweep may not have reached the letter yet.
  if draft is :copy_of(letter) and record.passages[0].draws_on(@forgotten) {
    fail Refusal.erased_letter(letter)
  }

  if @store.records.has(record.id) { panic("a device never reuses a serial number") }
  @next_serial += 1
  @index.add(record)
  @store.add(record, @forgotten)
  for peer in 0..@queues.size {
    if is_peer(@roster, @id, peer) { @queues[peer].add(record, @forgotten) }
  }

  record.id
}

// Saves the marker, which takes effect at once for what's stored or sent from now on. What's
// already on the disk is left to `sweep`.
pub fn Node.forget(edit self, candidate: CandidateId) {
  claim every other: CandidateId {
    @forgotten.has(other) == (other == candidate or (old @forgotten).has(other))
      and @overheard.has(other) == (other == candidate or (old @overheard).has(other))
  }

  @overheard.add(candidate)
  if @forgotten.add(candidate) {
    @awaiting_store_sweep.add(candidate)
    tell_everyone(edit @untold, candidate)
  }
}

fn tell_everyone(edit untold: List<Set<CandidateId>>, candidate: CandidateId) {
  claim untold.size == old untold.size
  claim every peer, candidates in untold {
    every other: CandidateId {
      candidates.has(other) == (other == candidate or (old untold)[peer].has(other))
    }
  }

  for edit candidates in untold { candidates.add(candidate) }
}

fn tell_everyone_all(edit untold: List<Set<CandidateId>>, news: Set<CandidateId>) {
  claim untold.size == old untold.size
  claim every peer, candidates in untold {
    every other: CandidateId {
      candidates.has(other) == (news.has(other) or (old untold)[peer].has(other))
    }
  }

  for edit candidates in untold { candidates.add_all(news) }
}

// Whether all that was untold still is, and so is each erasure that has a new confirmation.
spec fn is_news_untold(
  untold: [Set<CandidateId>],
  confirmations: Set<Confirmation>,
  old_untold: [Set<CandidateId>],
  old_confirmations: Set<Confirmation>,
) -> Bool {
  untold.size == old_untold.size and every peer, candidates in untold {
    (every candidate in old_untold[peer] { candidates.has(candidate) })
      and every confirmation in confirmations {
        old_confirmations.has(confirmation) or candidates.has(confirmation.candidate)
      }
  }
}

pub fn Node.is_sweeping(self) -> Bool {
  not (@awaiting_store_sweep.is_empty() and @awaiting_queue_sweep.is_empty())
}

// Takes the next step of the unfinished erasures, which is to scrub the store, or else to scrub the
// queues and confirm. A crash can come between the two.
pub fn Node.sweep(edit self) {
  // A device confirms only for itself.
  claim every confirmation in @confirmations {
    (old @confirmations).has(confirmation) or confirmation.device == @id
  }

  claim every id, record in @store.records {
    (old @store).records.get(id) is some(before) and record.agrees_with(before, @forgotten)
  }

  places = @index.places_of(@awaiting_store_sweep) + @index.places_of(@awaiting_queue_sweep)
  if not @awaiting_queue_sweep.is_empty() {
    scrub_queues(edit @queues, places, @forgotten)

    // With the store done in the step before, nothing is left of these candidates.
    prove every candidate in @awaiting_queue_sweep {
      @forgotten.has(candidate) and not @reveals(candidate)
    }

    for candidate in @awaiting_queue_sweep {
      invariant every done in @awaiting_queue_sweep {
        _rest.has(done) or @confirmations.has(Confirmation { candidate: done, device: @id })
      }

      invariant @untold.size == old @untold.size
      invariant is_news_untold(@untold, @confirmations, old @untold, old @confirmations)
      invariant every earlier in old @confirmations { @confirmations.has(earlier) }
      invariant every peer, candidates in @untold {
        every other in candidates {
          own = Confirmation { candidate: other, device: @id }
          (old @untold)[peer].has(other)
            or (@confirmations.has(own) and not (old @confirmations).has(own))
        }
      }

      if @confirmations.add(Confirmation { candidate, device: @id }) {
        tell_everyone(edit @untold, candidate)
      }
    }

    @awaiting_queue_sweep.clear()
  } else if not @awaiting_store_sweep.is_empty() {
    @store.scrub_at(places, @forgotten)
    swap(edit @awaiting_store_sweep, edit @awaiting_queue_sweep)
  }
}

fn scrub_queues(edit queues: List<Shelf>, places: [Source], forgotten: Set<CandidateId>) {
  proved require every queue in queues { queue.reveals_only_at(places, forgotten) }

  claim queues.size == old queues.size
  claim every peer, queue in queues { queue.is_scrubbed_from((old queues)[peer], forgotten) }

  for edit queue in queues { queue.scrub_at(places, forgotten) }
}

// Starts again from what's on the disk. An erasure that isn't confirmed is swept from the top.
pub fn Node.restart(edit self) {
  // Nothing that was in memory is left: it's all worked out again from the disk.
  claim @awaiting_queue_sweep.is_empty()
  claim every candidate: CandidateId {
    @awaiting_store_sweep.has(candidate)
      == (@forgotten.has(candidate) and not @knows_confirmed(candidate, @id))
  }

  @awaiting_store_sweep = @forgotten.filter(candidate => not @knows_confirmed(candidate, @id))
  @awaiting_queue_sweep.clear()
}

pub fn Node.knows_confirmed(self, candidate: CandidateId, device: DeviceId) -> Bool {
  @confirmations.has(Confirmation { candidate, device })
}

// Being wiped counts as confirming every erasure, past and future.
pub spec fn Node.awaits(self, candidate: CandidateId, device: DeviceId) -> Bool {
  @roster.knows(device)
    and @roster.standing_of(device) != :wiped
    and not @confirmations.has(Confirmation { candidate, device })
}

pub spec fn Node.is_complete(self, candidate: CandidateId) -> Bool {
  every device: DeviceId { not @awaits(candidate, device) }
}

pub fn Node.status(self, candidate: CandidateId) -> Status {
  claim (result is :complete) == @is_complete(candidate)
  claim (result is :waiting_for(_)) == any device: DeviceId {
    @awaits(candidate, device) and @roster.standing_of(device) == :in_service
  }

  claim if result is :waiting_for(devices) | :closed(devices) {
    every device: DeviceId { devices.has(device) == @awaits(candidate, device) }
  }

  outstanding = @roster.devices().filter(device => {
    @roster.standing_of(device) != :wiped and not @knows_confirmed(candidate, device)
  })

  if outstanding.is_empty() {
    :complete
  } else if outstanding.all(device => @roster.standing_of(device) == :retired) {
    :closed(outstanding)
  } else {
    :waiting_for(outstanding)
  }
}

fn Node.marker_for(self, candidate: CandidateId) -> Marker {
  claim result.candidate == candidate
  claim every device: DeviceId {
    result.confirmed_by.has(device)
      == (@roster.knows(device) and @knows_confirmed(candidate, device))
  }

  confirmed_by = @roster.devices().filter(device => @knows_confirmed(candidate, device))
  Marker { candidate, confirmed_by }
}

pub fn Node.has_messages_for(self, peer: DeviceId) -> Bool {
  if not @roster.knows(peer) { return false }

  // A wiped device has nothing to erase. But it has to hear of new devices, since it may hold a
  // request that they lack.
  if @roster.standing_of(peer) == :wiped { return @is_roster_untold[peer] and not @is_wiped() }
  @is_roster_untold[peer] or not (@untold[peer].is_empty() and @queues[peer].records.is_empty())
}

// Returns all that the peer hasn't acknowledged, news first. Sending it again does no harm.
pub fn Node.messages_for(self, peer: DeviceId) -> List<Message> {
  claim every message in result {
    if message is :record(record, _) {
      every candidate in @forgotten { not record.reveals(candidate) }
    }
  }

  // What's sent has all the text of the stored copy, but for those who are forgotten.
  claim every message in result {
    if message is :record(record, _) { has_copy_of(@store, record, @forgotten) }
  }

  claim every message in result {
    if message is :marker(marker) { not @has_told(peer, marker.candidate) }
  }

  // An empty slot stands for each request that its sender has heard of against an id that it draws
  // on, and for no other.
  claim every message in result { @names_its_requests(message) }

  // A retired device is sent no records.
  claim every message in result {
    if message is :record(_, _) { @roster.standing_of(peer) == :in_service }
  }

  // A wiped device is only told of the devices, and not by another wiped one.
  claim every message in result {
    if @roster.standing_of(peer) == :wiped { message == :roster and not @is_wiped() }
  }

  claim every message in result { @stands_behind(message) and message is not :record_stored(_) }

  if not @has_messages_for(peer) { return [] }
  if @roster.standing_of(peer) == :wiped { return [:roster] }
  var news = @untold[peer].map(candidate => Message.marker(@marker_for(candidate)))
  if @is_roster_untold[peer] { news.push(:roster) }

  // The sweep may not have reached the queue yet.
  news + @queues[peer].records.map((_, record) => @message_with(record.scrubbed(@forgotten)))
}

// The record may be all that gets out, so it names every request that its empty slots stand for.
fn Node.message_with(self, take record: Record) -> Message {
  claim result is :record(sent, _) and sent == record and @names_its_requests(result)

  erased_for = record.passages.flat_map(passage => {
    passage.candidates.filter(candidate => passage.text is none and @overheard.has(candidate))
  })

  :record(record, erased_for)
}

pub spec fn Node.names_its_requests(self, message: Message) -> Bool {
  if message is :record(record, erased_for) {
    every candidate: CandidateId {
      erased_for.has(candidate)
        == (@overheard.has(candidate) and record.has_empty_slot_of(candidate))
    }
  }
}

// Whether every marker and confirmation in the message is on this device's disk.
pub spec fn Node.stands_behind(self, message: Message) -> Bool {
  has_marker = every candidate: CandidateId {
    (not message.marks(candidate) or @forgotten.has(candidate))
      and (not message.tells_of(candidate) or @overheard.has(candidate))
  }

  has_confirmations = every confirmation: Confirmation {
    if message.reports(confirmation) { @confirmations.has(confirmation) }
  }

  has_marker and has_confirmations
}

// Handles a message, however late or often it comes, and returns the acknowledgment if one is due.
// The device has to `hear` the roster that came with it first.
pub fn Node.receive(edit self, sender: DeviceId, message: Message) -> Message? {
  claim every confirmation in @confirmations {
    (old @confirmations).has(confirmation) or message.reports(confirmation)
  }

  claim every candidate in @forgotten {
    (old @forgotten).has(candidate) or message.tells_of(candidate)
  }

  claim every candidate in @overheard {
    (old @overheard).has(candidate) or message.tells_of(candidate)
  }

  // Only a wiped device can miss a request, even one that comes with a record that it already has.
  claim @is_wiped() or every candidate: CandidateId {
    if message.tells_of(candidate) { @overheard.has(candidate) }
  }

  // A late record loses the text that's derived from a forgotten candidate, and no other.
  claim if message is :record(record, _) and not (old @store).records.has(record.id) {
    @is_wiped() or @store.records[record.id].is_scrubbed_from(record, @forgotten)
  }

  claim every id, record in @store.records {
    (old @store).records.get(id) == record
      or (message is :record(sent, _) and record.agrees_with(sent, @forgotten))
  }

  claim if result is some(:record_stored(id)) { @store.records.has(id) }
  claim every peer, before in old @queues {
    every id, _ in before.records {
      @queues[peer].records.has(id) or (peer == sender and message == :record_stored(id))
    }
  }

  claim every peer: DeviceId {
    every id: RecordId {
      if @has_handed_over(peer, id) and not (old self).has_handed_over(peer, id) {
        peer == sender
          and (message == :record_stored(id) or (message is :record(sent, _) and sent.id == id))
      }
    }
  }

  // It only stops telling a peer of an erasure once that peer has shown that it knows as much.
  claim every peer in 0..@queues.size {
    every candidate in @forgotten {
      if @has_told(peer, candidate) {
        @has_no_news(old self, peer, candidate)
          or (peer == sender and @is_covered_by(message, candidate))
      }
    }
  }

  claim if result is some(answer) { @stands_behind(answer) and answer is not :record(_, _) }

  match message {
    :record(_, _) if @is_wiped() => none
    :record(record, erased_for) => {
      @overhear(erased_for)
      if not @store.records.has(record.id) {
        @index.add(record)
        @store.add(record, @forgotten)
        pass_on(edit @queues, @id, sender, record, @forgotten, @roster)
      }

      :record_stored(record.id)
    }
    :record_stored(id) => {
      @queues[sender].remove(id)
      none
    }
    :marker(marker) => {
      @learn(sender, marker)
      :marker_stored(@marker_for(marker.candidate))
    }
    :marker_stored(marker) => {
      @learn(sender, marker)
      none
    }
    :roster => :roster_stored
    :roster_stored => none
  }
}

// Queues a retired device's record for each peer but the one that sent it.
fn pass_on(
  edit queues: List<Shelf>,
  device: DeviceId,
  sender: DeviceId,
  record: Record,
  forgotten: Set<CandidateId>,
  roster: Roster,
) {
  claim queues.size == old queues.size
  claim every peer, queue in queues {
    is_owed = peer != sender and owes(roster, device, peer, record.id)
    before = (old queues)[peer]
    every id: RecordId {
      if is_owed and id == record.id and not before.records.has(id) {
        queue.records.get(id) is some(queued) and queued.is_scrubbed_from(record, forgotten)
      } else {
        queue.records.get(id) == before.records.get(id)
      }
    }
  }

  for peer, edit queue in queues {
    if peer != sender and owes(roster, device, peer, record.id) { queue.add(record, forgotten) }
  }
}

// An erased record can outrun its marker, which is sure to follow as long as no device is retired.
// After that it may never come, and this device would differ for good from those that have the
// text. So the record then counts as the marker.
fn Node.overhear(edit self, candidates: [CandidateId]) {
  claim every candidate in @forgotten {
    (old @forgotten).has(candidate) or candidates.has(candidate)
  }

  claim every candidate in @overheard {
    (old @overheard).has(candidate) or candidates.has(candidate)
  }

  claim every candidate in candidates { @overheard.has(candidate) }

  for candidate in candidates {
    if @roster.has_retirements() { @forget(candidate) } else { @overheard.add(candidate) }
  }
}

fn Node.forget_overheard(edit self) {
  claim every candidate in @overheard {
    (old @overheard).has(candidate) and @forgotten.has(candidate)
  }

  for candidate in @overheard.keys() { @forget(candidate) }
}

// Markers and confirmations are passed on, so they get through even if their first sender is gone.
fn Node.learn(edit self, sender: DeviceId, marker: Marker) {
  claim every peer in 0..@queues.size {
    every candidate in @forgotten {
      if @has_told(peer, candidate) {
        @has_no_news(old self, peer, candidate)
          or (peer == sender and @is_covered_by(:marker(marker), candidate))
      }
    }
  }

  candidate = marker.candidate
  @forget(candidate)
  spec before = self
  spec var has_news = false
  for device in marker.confirmed_by {
    invariant is_news_untold(@untold, @confirmations, before.untold, before.confirmations)
    invariant every earlier in before.confirmations { @confirmations.has(earlier) }
    invariant every peer, candidates in @untold {
      every other in candidates {
        before.untold[peer].has(other) or (other == candidate and has_news)
      }
    }

    invariant not has_news or any confirmation in @confirmations {
      confirmation.candidate == candidate and not before.confirmations.has(confirmation)
    }

    // Only its own sweep can tell a device that it's clean.
    if device != @id and @confirmations.add(Confirmation { candidate, device }) {
      spec has_news = true
      tell_everyone(edit @untold, candidate)
    }
  }

  // Devices never forget a confirmation, so even an old packet shows what its sender knows.
  if @marker_for(candidate) == marker { @untold[sender].swap_remove(candidate) }
}

// Takes in the roster that came with a message. So a record never comes before news of its author,
// nor a confirmation before news of the devices that were set up before it was given.
pub fn Node.hear(edit self, sender: DeviceId, heard: Roster) {
  claim @roster.id_limit() <= max((old @roster).id_limit(), heard.id_limit())
  claim @roster.includes(heard)
  claim every device: DeviceId {
    sponsor = @roster.sponsor_of(device)
    standing = @roster.standing_of(device)
    (not @roster.knows(device) or (old @roster).knows(device) or heard.knows(device))
      and (sponsor == (old @roster).sponsor_of(device) or sponsor == heard.sponsor_of(device))
      and ((old @roster).knows(device) or sponsor == heard.sponsor_of(device))
      and (standing == (old @roster).standing_of(device)
        or standing == heard.standing_of(device)
        or (device == @id and heard.standing_of(device) == :retired))
  }

  claim has_inherited(@confirmations, old @confirmations, @roster, old @roster)
  claim @has_no_more_to_tell(old self)
  claim every id, record in @store.records { (old @store).records.get(id) == record }
  claim every candidate in @overheard { (old @overheard).has(candidate) }

  // It only stops telling a peer of the devices once that peer has shown that it knows as much.
  claim every peer in 0..@queues.size {
    if @has_told_roster(peer) {
      ((old self).has_told_roster(peer) and (old @roster).includes(@roster))
        or (peer == sender and heard.includes(@roster))
    }
  }

  if not @roster.covers(heard) {
    before = @roster
    merged = before.merged(heard)
    is_due_to_be_wiped = merged.standing_of(@id) == :retired
    @adopt(if is_due_to_be_wiped { merged.with_standing(@id, :wiped) } else { merged })
    inherit(edit @confirmations, @forgotten, @roster, before)
    inherit_untold(edit @untold, @roster, before)
  }

  if heard.covers(@roster) { @is_roster_untold[sender] = false }
}

// Whether news of devices has left each peer with just what it was still to be told of erasures,
// and each newly heard one with just what its sponsor was.
pub spec fn Node.has_no_more_to_tell(self, before: Node) -> Bool {
  every peer: DeviceId {
    every candidate: CandidateId {
      if not before.roster.knows(peer) and @roster.sponsor_of(peer) is some(sponsor) {
        @has_told(peer, candidate) == @has_told(sponsor, candidate)
      } else {
        @has_told(peer, candidate) == before.has_told(peer, candidate)
      }
    }
  }
}

// Whether the new confirmations are just those that the newly heard devices' sponsors have.
pub spec fn has_inherited(
  confirmations: Set<Confirmation>,
  old_confirmations: Set<Confirmation>,
  roster: Roster,
  old_roster: Roster,
) -> Bool {
  opaque

  every confirmation: Confirmation {
    confirmations.has(confirmation)
      == (old_confirmations.has(confirmation)
        or is_inherited(confirmation, confirmations, roster, old_roster))
  }
}

pub spec fn is_inherited(
  confirmation: Confirmation,
  confirmations: Set<Confirmation>,
  roster: Roster,
  old_roster: Roster,
) -> Bool {
  not old_roster.knows(confirmation.device)
    and roster.sponsor_of(confirmation.device) is some(sponsor)
    and confirmations.has(Confirmation { ..confirmation, device: sponsor })
}

// If a device had been set up before its sponsor got a marker, then news of it would have come with
// the sponsor's confirmation. So one that's only heard of afterward started with the marker, and
// clean. This is what keeps a complete erasure complete. It's no news to pass on, since any peer
// that has been told of the sponsor's confirmation works it out in the same way.
fn inherit(
  edit confirmations: Set<Confirmation>,
  forgotten: Set<CandidateId>,
  roster: Roster,
  old_roster: Roster,
) {
  proved require every confirmation in confirmations { forgotten.has(confirmation.candidate) }

  claim has_inherited(confirmations, old confirmations, roster, old_roster)
  claim every earlier in old confirmations { confirmations.has(earlier) }
  claim every confirmation in confirmations {
    forgotten.has(confirmation.candidate)
      and ((old confirmations).has(confirmation) or not old_roster.knows(confirmation.device))
  }

  for device in 0..roster.id_limit() {
    invariant every confirmation: Confirmation {
      confirmations.has(confirmation)
        == ((old confirmations).has(confirmation)
          or (confirmation.device < device
            and is_inherited(confirmation, confirmations, roster, old_roster)))
    }

    invariant every confirmation in confirmations { forgotten.has(confirmation.candidate) }

    if old_roster.knows(device) { continue }
    sponsor = roster.sponsor_of(device) else continue
    confirmed = forgotten.filter(candidate => {
      confirmations.has(Confirmation { candidate, device: sponsor })
    })

    confirm_all(edit confirmations, device, confirmed)
  }
}

// In the same way, a device that's newly heard of was set up after all that its sponsor has
// acknowledged, so it started with that.
fn inherit_untold(edit untold: List<Set<CandidateId>>, roster: Roster, old_roster: Roster) {
  proved require untold.size == roster.id_limit()

  claim untold.size == old untold.size
  claim every device, candidates in untold {
    if not old_roster.knows(device) and roster.sponsor_of(device) is some(sponsor) {
      identical(candidates, untold[sponsor])
    } else {
      identical(candidates, (old untold)[device])
    }
  }

  claim every candidates in untold {
    any earlier in old untold { identical(candidates, earlier) }
  }

  for device in 0..untold.size {
    if not old_roster.knows(device) and roster.sponsor_of(device) is some(sponsor) {
      untold[device] = untold[sponsor]
    }
  }
}

fn confirm_all(
  edit confirmations: Set<Confirmation>,
  device: DeviceId,
  candidates: Set<CandidateId>,
) {
  claim every confirmation: Confirmation {
    confirmations.has(confirmation)
      == ((old confirmations).has(confirmation)
        or (confirmation.device == device and candidates.has(confirmation.candidate)))
  }

  for candidate in candidates {
    invariant every confirmation: Confirmation {
      is_done = candidates.has(confirmation.candidate) and not _rest.has(confirmation.candidate)
      confirmations.has(confirmation)
        == ((old confirmations).has(confirmation) or (confirmation.device == device and is_done))
    }

    confirmations.add(Confirmation { candidate, device })
  }
}

// Moves on to a roster that has news.
fn Node.adopt(edit self, take roster: Roster) {
  proved require roster.includes(@roster) and roster.id_limit() >= @roster.id_limit()
  proved require roster.standing_of(@id) != :retired

  claim identical(@roster.value, old roster)
  claim every peer in 0..@queues.size { not @has_told_roster(peer) }
  claim identical(@confirmations, old @confirmations)
  claim @is_wiped() or identical(@store, old @store)
  claim every candidate in @overheard { (old @overheard).has(candidate) }

  if roster.has_retirements() { @forget_overheard() }
  before = replace(edit @roster, Frozen.of(roster))
  size = @roster.id_limit()
  @queues.grow_to(size, Shelf())
  @untold.grow_to(size, @forgotten)
  @is_roster_untold = List.filled(size, true)

  if @roster.standing_of(@id) == :wiped {
    @store = Shelf()
    @index = Index()
    @queues = List.filled(size, Shelf())
  } else {
    requeue(edit @queues, @id, @store, @forgotten, @roster, before)
  }
}

// Drops the queues for retired devices, and queues each record that the new roster makes owed.
fn requeue(
  edit queues: List<Shelf>,
  device: DeviceId,
  store: Shelf,
  forgotten: Set<CandidateId>,
  roster: Roster,
  old_roster: Roster,
) {
  claim queues.size == old queues.size
  claim every peer, queue in queues {
    if is_peer(roster, device, peer) {
      queue.adds_to((old queues)[peer], store, forgotten) and every id, _ in store.records {
        queue.records.has(id) or not is_newly_owed(roster, old_roster, device, peer, id)
      }
    } else {
      queue.records.is_empty()
    }
  }

  for peer, edit queue in queues {
    if is_peer(roster, device, peer) {
      ids = store.records.keys().filter(id => is_newly_owed(roster, old_roster, device, peer, id))
      queue.add_from(store, ids, forgotten)
    } else {
      queue = Shelf()
    }
  }
}

fn is_newly_owed(
  roster: Roster,
  old_roster: Roster,
  device: DeviceId,
  other: DeviceId,
  id: RecordId,
) -> Bool {
  owes(roster, device, other, id) and not owes(old_roster, device, other, id)
}

pub fn Node.retire(edit self, device: DeviceId) {
  require device != @id and @roster.knows(device)

  claim @roster.standing_of(device) != :in_service
  claim @roster.id_limit() == (old @roster).id_limit()
  claim every other: DeviceId {
    standing = @roster.standing_of(other)
    @roster.knows(other) == (old @roster).knows(other)
      and @roster.sponsor_of(other) == (old @roster).sponsor_of(other)
      and (standing == (old @roster).standing_of(other)
        or (other == device and standing == :retired))
  }

  claim every peer in 0..@queues.size {
    if @has_told_roster(peer) {
      (old self).has_told_roster(peer) and identical(@roster, old @roster)
    }
  }

  claim identical(@confirmations, old @confirmations)
  claim every id, record in @store.records { (old @store).records.get(id) == record }
  claim every candidate in @overheard { (old @overheard).has(candidate) }

  if @roster.standing_of(device) == :in_service { @adopt(@roster.with_standing(device, :retired)) }
}

// Sets up a new device from this one's disk, and returns it.
pub fn Node.set_up(edit self, newcomer: DeviceId) -> Node {
  require not @is_wiped() and newcomer >= @roster.id_limit()

  claim identical(@roster.value, (old @roster).with_newcomer(newcomer, sponsor: @id))
  claim identical(@store, old @store)
  claim every candidate in @overheard { (old @overheard).has(candidate) }
  claim every peer in 0..@queues.size { not @has_told_roster(peer) }
  claim every peer: DeviceId {
    every id: RecordId {
      if @has_handed_over(peer, id) { peer == newcomer or (old self).has_handed_over(peer, id) }
    }
  }

  // The newcomer starts as having confirmed each erasure whose marker this device has.
  claim every confirmation: Confirmation {
    @confirmations.has(confirmation)
      == ((old @confirmations).has(confirmation)
        or (confirmation.device == newcomer and @forgotten.has(confirmation.candidate)))
  }

  // An erasure that this device has confirmed gives no peer anything more to be told.
  claim every peer: DeviceId {
    every candidate in @forgotten {
      @has_told(peer, candidate)
        == (peer == newcomer
          or ((old self).has_told(peer, candidate) and @knows_confirmed(candidate, @id)))
    }
  }

  claim result.id == newcomer and result.is_copy_of(self)

  @adopt(@roster.with_newcomer(newcomer, sponsor: @id))
  @queues[newcomer] = Shelf()
  confirm_all(edit @confirmations, newcomer, @forgotten)

  // Peers work out the newcomer's confirmations from this device's own, where it has given those.
  unconfirmed = @forgotten.filter(candidate => not @knows_confirmed(candidate, @id))
  tell_everyone_all(edit @untold, unconfirmed)
  prove every candidates in @untold {
    every candidate in candidates { @forgotten.has(candidate) }
  }

  @untold[newcomer].clear()

  @copy_for(newcomer)
}

// Whether this knows all that its sponsor does, and has each of its records without the text that's
// forgotten. It has told nobody of the devices, and takes no erasure as told or record as sent that
// its sponsor doesn't.
pub spec fn Node.is_copy_of(self, sponsor: Node) -> Bool {
  identical(@roster, sponsor.roster)
    and identical(@forgotten, sponsor.forgotten)
    and identical(@overheard, sponsor.overheard)
    and identical(@confirmations, sponsor.confirmations)
    and (every id: RecordId { @store.records.has(id) == sponsor.store.records.has(id) })
    and (every id, record in @store.records {
      record.agrees_with(sponsor.store.records[id], @forgotten)
    })
    and every peer: DeviceId {
      not @has_told_roster(peer)
        and (every candidate in @forgotten {
          @has_told(peer, candidate) == (peer == sponsor.id or sponsor.has_told(peer, candidate))
        })
        and every id: RecordId {
          if @has_handed_over(peer, id) {
            peer == sponsor.id or id.author == @id or sponsor.has_handed_over(peer, id)
          }
        }
    }
}

fn Node.copy_for(self, newcomer: DeviceId) -> Node {
  proved require not @is_wiped() and is_peer(@roster, @id, newcomer)
  proved require @queues[newcomer].records.is_empty()
  proved require every candidate in @forgotten {
    @confirmations.has(Confirmation { candidate, device: newcomer })
  }

  claim result.id == newcomer and result.is_copy_of(self)

  // The sweep may not have reached the store yet.
  var store = @store
  store.scrub(@forgotten)

  // The newcomer has heard of the same retirements, so it passes those devices' records on too.
  queues = @queues.map(queue => queue.copy_without(@id, @forgotten))
  prove every queue in queues {
    every candidate in @forgotten { not queue.reveals(candidate) }
  }

  prove every peer, queue in queues {
    every id, record in queue.records { has_copy_of(store, record, @forgotten) }
  } by {
    prove @queues[peer].records.has(id) and @store.records.has(id)
    records.scrubbed_copies_agree(
      record,
      @queues[peer].records[id],
      store.records[id],
      @store.records[id],
      @forgotten,
    )
  }

  var untold = @untold
  untold[@id] = Set()

  Node {
    id: newcomer,
    roster: @roster,
    store,
    index: @index,
    queues,
    forgotten: @forgotten,
    overheard: @overheard,
    confirmations: @confirmations,
    untold,
    is_roster_untold: List.filled(@queues.size, true),
  }
}
