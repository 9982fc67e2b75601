// Decides what happens when: it delays, loses and replays packets, and crashes devices. The same
// seed and the same calls always give the same run.
import random
import ./cluster { Cluster, PacketId }
import ./drafts { Draft }
import ./records { CandidateId, DeviceId, RecordId }

// A device sends what's unacknowledged this often, which is just longer than a clean round trip.
const ticks_between_sends = 3

pub type Percent = Int where 0 <= it <= 100

pub data Faults {
  delay: Size = 0,      // A packet takes one tick, and up to this many more.
  loss: Percent = 0,    // The chance that a packet is lost.
  replay: Percent = 0,  // The chance, in each tick, that an old packet turns up again.
  crash: Percent = 0,   // The chance, in each tick, that a device crashes and misses that tick.
}

// What happened in a stretch of time.
pub data Tally { ticks: Int = 0, sent: Int = 0, lost: Int = 0, replayed: Int = 0, crashes: Int = 0 }

// An offline device still works, but a crashed one does nothing until it's restarted.
pub data Condition { is_online: Bool = true, is_running: Bool = true }

pub data Crashed { device: DeviceId }

pub data Wiped { device: DeviceId }

data Flight { due: Int, packet: PacketId }

pub type Simulator {
  pub readonly cluster: Cluster,
  pub readonly conditions: List<Condition>,
  pub faults: Faults = Faults {},
  rng: random.Rng,
  now: Int = 0,
  flights: Heap<Flight> = Heap(),
  tally: Tally = Tally {},
}
  claim @conditions.size == @cluster.nodes.size

pub fn Simulator.new(device_count: Size, take rng: random.Rng) -> Simulator {
  conditions = List.filled(device_count, Condition {})
  Simulator { cluster: Cluster(device_count), conditions, rng }
}

pub fn Simulator.check_usable(self, device: DeviceId) {
  if @cluster.nodes[device].is_wiped() { fail Wiped { device } }
  if not @conditions[device].is_running { fail Crashed { device } }
}

pub fn Simulator.write(edit self, device: DeviceId, draft: Draft) -> RecordId {
  @check_usable(device)
  @cluster.write(device, draft)
}

pub fn Simulator.forget(edit self, device: DeviceId, candidate: CandidateId) {
  @check_usable(device)
  @cluster.forget(device, candidate)
}

pub fn Simulator.join(edit self, sponsor: DeviceId) {
  @check_usable(sponsor)
  @cluster.join(sponsor)
  @conditions.push(Condition {})
}

pub fn Simulator.retire(edit self, device: DeviceId, retiree: DeviceId) {
  @check_usable(device)
  @cluster.retire(device, retiree)
}

pub fn Simulator.set_online(edit self, device: DeviceId, is_online: Bool) {
  @conditions[device].is_online = is_online
}

pub fn Simulator.crash(edit self, device: DeviceId) { @conditions[device].is_running = false }

pub fn Simulator.restart(edit self, device: DeviceId) {
  @cluster.restart(device)
  @conditions[device].is_running = true
}

pub fn Simulator.run(edit self, ticks: Size) -> Tally {
  for _ in 0..ticks { @tick() }
  @take_tally()
}

// Runs with no new faults until no device has anything left to do, short of reaching one that's
// offline or crashed, and no packet is about to arrive. One that's delayed for longer stays on its
// way.
pub fn Simulator.settle(edit self) -> Tally {
  // If every device can be reached, it doesn't stop until every erasure is complete on every
  // unwiped one, and every record has arrived. That it does stop is only tested.
  claim if @can_reach_all() { @cluster.is_finished() }

  // And if the devices on any one's roster that are in service can be reached, they have the same
  // records and markers, and none is waiting for another.
  claim every viewer in 0..@conditions.size {
    if @can_reach_in_service(viewer) { @cluster.agrees_in_service(viewer) }
  }

  // A wiped device has passed on all that it knows to each unwiped one that has heard of it, if
  // both can be reached.
  claim every device in 0..@conditions.size {
    every peer in 0..@conditions.size {
      if @can_hand_over(device, peer) { @cluster.has_taken_over(peer, device) }
    }
  }

  faults = replace(edit @faults, Faults {})
  while @has_work() or @has_packet_due_by(@now + 1) { @tick() }
  prove if @can_reach_all() { @cluster.is_finished() } by { cluster.idle_means_finished(@cluster) }
  prove every viewer in 0..@conditions.size {
    if @can_reach_in_service(viewer) { @cluster.agrees_in_service(viewer) }
  } by {
    cluster.quiet_means_agreed(@cluster, viewer)
  }

  prove every device in 0..@conditions.size {
    every peer in 0..@conditions.size {
      if @can_hand_over(device, peer) { @cluster.has_taken_over(peer, device) }
    }
  } by {
    cluster.wiped_device_passes_on(@cluster, device, peer)
  }

  @faults = faults
  @take_tally()
}

// Delivers every packet that was ever sent once more, in a random order, and with no time passing.
pub fn Simulator.replay_everything(edit self) -> Tally {
  var packets: List<PacketId> = List.filled_by(@cluster.packets.size, id => id)
  @rng.shuffle(edit packets)
  for packet in packets { @arrive(packet) }
  @tally.replayed += packets.size
  @take_tally()
}

fn Simulator.take_tally(edit self) -> Tally { replace(edit @tally, Tally {}) }

fn Simulator.is_reachable(self, device: DeviceId) -> Bool {
  @conditions[device].is_online and @conditions[device].is_running
}

fn Simulator.can_send(self, from: DeviceId, to: DeviceId) -> Bool {
  from != to and @is_reachable(from) and @is_reachable(to)
}

spec fn Simulator.can_reach_all(self) -> Bool {
  every condition in @conditions { condition.is_online and condition.is_running }
}

// A wiped device shows no roster, so it doesn't count as a viewer.
spec fn Simulator.can_reach_in_service(self, viewer: DeviceId) -> Bool {
  @cluster.shows_in_service(viewer, viewer) and every device in 0..@conditions.size {
    if @cluster.shows_in_service(viewer, device) { @is_reachable(device) }
  }
}

spec fn Simulator.can_hand_over(self, device: DeviceId, peer: DeviceId) -> Bool {
  @cluster.nodes[device].is_wiped()
    and @cluster.is_listening(peer, device)
    and @can_send(device, peer)
}

fn Simulator.has_work(self) -> Bool {
  claim result or every device in 0..@conditions.size {
    every peer in 0..@conditions.size {
      if @is_reachable(device) and @is_reachable(peer) { @cluster.is_quiet(device, peer) }
    }
  }

  for device, node in @cluster.nodes {
    if @conditions[device].is_running and node.is_sweeping() { return true }
    for peer in 0..@conditions.size {
      if @can_send(device, peer) and node.has_messages_for(peer) { return true }
    }
  }

  false
}

fn Simulator.has_packet_due_by(self, time: Int) -> Bool {
  @flights.peek() is some(flight) and flight.due <= time
}

fn Simulator.happens(edit self, chance: Percent) -> Bool { @rng.below(100) < chance }

fn Simulator.tick(edit self) {
  @now += 1
  @tally.ticks += 1
  crashed = @crash_some()

  if not @cluster.packets.is_empty() and @happens(@faults.replay) {
    @tally.replayed += 1
    @arrive(@rng.below(@cluster.packets.size))
  }

  while @has_packet_due_by(@now) and @flights.pop(is_sooner) is some(flight) {
    @arrive(flight.packet)
  }

  for device in 0..@conditions.size {
    if @conditions[device].is_running { @cluster.sweep(device) }
    if (@now + device) % ticks_between_sends == 0 { @send_from(device) }
  }

  for device in crashed { @restart(device) }
}

fn Simulator.crash_some(edit self) -> List<DeviceId> {
  var crashed = List<DeviceId>()
  for device in 0..@conditions.size {
    if @conditions[device].is_running and @happens(@faults.crash) {
      @crash(device)
      crashed.push(device)
    }
  }

  @tally.crashes += crashed.size
  crashed
}

fn Simulator.send_from(edit self, device: DeviceId) {
  for peer in 0..@conditions.size {
    if not @can_send(device, peer) { continue }
    for packet in @cluster.send(device, peer) { @launch(packet) }
  }
}

fn Simulator.launch(edit self, packet: PacketId) {
  @tally.sent += 1
  if @happens(@faults.loss) {
    @tally.lost += 1
  } else {
    due = @now + 1 + @rng.between(0, @faults.delay)
    @flights.push(Flight { due, packet }, is_sooner)
  }
}

fn Simulator.arrive(edit self, packet: PacketId) {
  if not @is_reachable(@cluster.packets.key_at(packet).to) {
    @tally.lost += 1
  } else if @cluster.deliver(packet) is some(answer) {
    @launch(answer)
  }
}

fn is_sooner(a: Flight, b: Flight) -> Bool { (a.due, a.packet) < (b.due, b.packet) }
