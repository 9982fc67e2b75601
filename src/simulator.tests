import ./messages { Packet }

const ada = CandidateId(1)

fn three_devices(seed: Int = 1) -> Simulator { Simulator(3, random.new(seed)) }

fn Simulator.text_on(self, device: DeviceId, id: RecordId) -> Text? {
  @cluster.nodes[device].store.records[id].passages[0].text?.own_words
}

test "an offline device stays outstanding until it's back" {
  var simulator = three_devices()
  letter = simulator.write(0, :letter(ada, "Dear firm"))
  _ = simulator.settle()
  simulator.set_online(2, false)
  simulator.forget(0, ada)
  _ = simulator.settle()
  _ = simulator.replay_everything()
  expect simulator.cluster.status(0, ada) == :waiting_for([2])
  expect simulator.text_on(2, letter) == "Dear firm"

  simulator.set_online(2, true)
  _ = simulator.settle()
  expect simulator.cluster.status(0, ada) == :complete
  expect simulator.text_on(2, letter) is none
}

test "a crashed device does nothing until it's restarted, and then finishes its erasure" {
  var simulator = three_devices()
  letter = simulator.write(0, :letter(ada, "Dear firm"))
  simulator.forget(0, ada)
  simulator.crash(0)
  expect simulator.run(10) == Tally { ticks: 10 }
  expect simulator.text_on(0, letter) == "Dear firm"
  expect simulator.write(0, :letter(ada, "Me again")) fails Crashed { device: 0 }
  expect simulator.forget(0, ada) fails Crashed { device: 0 }

  simulator.restart(0)
  _ = simulator.settle()
  expect simulator.cluster.status(1, ada) == :complete
}

test "nothing gets through if every packet is lost, or if devices crash in every tick" {
  var simulator = three_devices()
  simulator.faults = each(Faults { loss: 100 }, Faults { crash: 100 })
  simulator.forget(0, ada)
  _ = simulator.run(50)
  expect simulator.cluster.nodes[1].forgotten.is_empty()

  _ = simulator.settle()
  expect simulator.cluster.status(1, ada) == :complete
}

test "a delayed letter can outlast the erasure, and is scrubbed when it comes" {
  var simulator = three_devices()
  simulator.faults = Faults { delay: 500 }
  letter = simulator.write(0, :letter(ada, "Dear firm"))
  expect simulator.run(3).sent == 2
  simulator.forget(0, ada)
  _ = simulator.settle()
  expect simulator.cluster.status(0, ada) == :complete

  expect simulator.run(500).sent == 2  // These acknowledge the two late copies.
  for device in 0..3 { expect simulator.text_on(device, letter) is none }
}

test "an erasure completes while every kind of fault goes on" {
  var simulator = three_devices(each(0..20))
  simulator.faults = Faults { delay: 10, loss: 40, replay: 50, crash: 10 }
  letter = simulator.write(0, :letter(ada, "Dear firm"))
  simulator.forget(1, ada)
  tally = simulator.run(300)
  expect tally.lost > 0 and tally.replayed > 0 and tally.crashes > 0
  for device in 0..3 {
    expect simulator.cluster.status(device, ada) == :complete
    expect simulator.text_on(device, letter) is none
  }
}

// Device 0 writes letters, sends each once to device 1, and goes offline so as not to send again.
fn after_sending_once(count: Size, faults: Faults, seed: Int = 1) -> Simulator {
  var simulator = Simulator(2, random.new(seed))
  simulator.faults = faults
  for _ in 0..count { _ = simulator.write(0, :letter(ada, "Dear firm")) }
  expect simulator.run(ticks_between_sends).sent == count
  simulator.set_online(0, false)
  simulator
}

// The serial numbers of the device's records, in the order that they reached it.
fn Simulator.arrivals(self, device: DeviceId) -> List<Int> {
  @cluster.nodes[device].store.records.map((id, _) => Int(id.serial))
}

test "replaying everything delivers each old packet, out of order, even if it was lost" {
  var simulator = after_sending_once(20, Faults { loss: 100 })
  simulator.faults = Faults {}
  _ = simulator.run(10)
  expect simulator.arrivals(1).is_empty()

  expect simulator.replay_everything() == Tally { replayed: 20, sent: 20 }
  expect simulator.arrivals(1).sorted() == List.filled_by(20, serial => serial)
  expect not simulator.arrivals(1).is_sorted()
}

test "a tick's replay delivers one old packet, which can be any of them" {
  var simulator = after_sending_once(5, Faults { loss: 100 }, each(0..5))
  simulator.faults = Faults { replay: 100 }
  expect simulator.run(1) == Tally { ticks: 1, replayed: 1, sent: 1 }
  expect simulator.arrivals(1).size == 1

  _ = simulator.run(200)
  expect simulator.arrivals(1).sorted() == [0, 1, 2, 3, 4]
}

test "a letter that first arrives as a replay, after the erasure, is stored with no text" {
  var simulator = after_sending_once(1, Faults { loss: 100 })
  simulator.forget(1, ada)
  _ = simulator.settle()
  expect simulator.cluster.status(1, ada) == :waiting_for([0])
  expect simulator.arrivals(1).is_empty()

  simulator.faults = Faults { replay: 100 }
  _ = if each(true, false) { simulator.replay_everything() } else { simulator.run(1) }
  expect simulator.text_on(1, RecordId { author: 0, serial: 0 }) is none
}

type Interruption = no_crash | scripted_crash | random_crash

fn Simulator.interrupt(edit self, interruption: Interruption) {
  match interruption {
    :no_crash => {}
    :scripted_crash => for device in 0..@conditions.size {
      @crash(device)
      @restart(device)
    }
    :random_crash => {
      @faults = Faults { crash: 100 }
      expect @run(1) == Tally { ticks: 1, crashes: @conditions.size }
      @faults = Faults {}
    }
  }
}

test "a crash loses a sweep's progress, so that it starts again from the store" {
  interruption = each(Interruption.all)
  var simulator = three_devices()
  simulator.forget(0, ada)
  _ = simulator.run(1)
  simulator.interrupt(interruption)
  _ = simulator.run(1)
  expect simulator.cluster.nodes[0].knows_confirmed(ada, 0) == (interruption == :no_crash)

  _ = simulator.run(1)
  expect simulator.cluster.nodes[0].knows_confirmed(ada, 0)
}

test "a crash loses no marker or confirmation, nor track of who has been told" {
  interruption = each(Interruption.all)
  var simulator = three_devices()
  simulator.forget(0, ada)
  _ = simulator.settle()
  simulator.interrupt(interruption)
  for device, node in simulator.cluster.nodes {
    expect node.status(ada) == :complete
    expect not node.has_messages_for((device + 1) % 3)
  }
}

test "an erasure costs no more packets under crashes, however many came before it" {
  var simulator = three_devices()
  simulator.faults = Faults { crash: 3 }
  sent = List.filled_by(100, number => {
    simulator.forget(0, CandidateId(u64(number)))
    simulator.run(100).sent
  })

  expect sent.last_items(10).sum() < 2 * sent.first_items(10).sum()
}

test "a packet takes one tick, and any number more up to the delay" {
  delay = each(0, 1, 5)
  var simulator = after_sending_once(100, Faults { delay })
  expect simulator.arrivals(1).is_empty()
  for _ in 0..=delay {
    arrived = simulator.arrivals(1).size
    _ = simulator.run(1)
    expect simulator.arrivals(1).size > arrived
  }

  expect simulator.arrivals(1).size == 100
}

test "delayed packets overtake those that were sent before them" {
  var simulator = after_sending_once(20, Faults { delay: 5 })
  _ = simulator.run(6)
  expect simulator.arrivals(1).size == 20
  expect not simulator.arrivals(1).is_sorted()
}

test "a packet is lost if its device goes offline or crashes while it's on its way" {
  var simulator = after_sending_once(1, Faults {})
  if each(true, false) { simulator.set_online(1, false) } else { simulator.crash(1) }
  expect simulator.run(1) == Tally { ticks: 1, lost: 1 }
  expect simulator.replay_everything() == Tally { replayed: 1, lost: 1 }
  expect simulator.arrivals(1).is_empty()
}

test "each fault comes as often as it's set to, also after settling" {
  var simulator = three_devices()
  simulator.faults = Faults { loss: 30, replay: 60, crash: 10 }
  simulator.forget(0, ada)
  _ = simulator.settle()
  tally = simulator.run(2000)
  expect 1100 < tally.replayed < 1300 and 500 < tally.crashes < 700

  var lossy = after_sending_once(2000, Faults { loss: 30 })
  _ = lossy.run(1)
  expect 1300 < lossy.arrivals(1).size < 1500
}

test "an acknowledgment can be lost, like any other packet" {
  var simulator = after_sending_once(1, Faults {})
  simulator.faults = Faults { loss: 100 }
  expect simulator.run(1) == Tally { ticks: 1, sent: 1, lost: 1 }
}

test "random crashes don't restart a device that the script has crashed" {
  var simulator = three_devices()
  simulator.crash(0)
  simulator.faults = Faults { crash: 100 }
  expect simulator.run(5).crashes == 10
  expect simulator.conditions.map(condition => condition.is_running) == [false, true, true]
}

// The devices that can be reached, and that nobody has retired.
fn Simulator.working(self) -> List<DeviceId> {
  devices: List<DeviceId> = List.filled_by(@conditions.size, device => device)
  devices.filter(device => {
    @is_reachable(device)
      and @cluster.nodes.all(node => node.roster.standing_of(device) == :in_service)
  })
}

// Sets up a device or two, and retires one, which is handed in or lost.
fn Simulator.replace_one(edit self, edit rng: random.Rng) {
  working = @working()
  retiree = working[rng.below(working.size)]
  for _ in 0..rng.between(1, 2) {
    sponsors = @working()
    @join(sponsors[rng.below(sponsors.size)])
  }

  if rng.chance(0.3) { @set_online(retiree, false) }
  @retire(working.first_where(device => device != retiree) else panic("two are working"), retiree)
}

fn Simulator.markers_from(self, first: PacketId) -> List<Packet> {
  @cluster.packets.keys()[first..].filter(packet => packet.message is :marker(_))
}

test "old erasures and wiped devices cost no markers, however devices are replaced" (seed: u64) {
  set_time_limit(120s)
  var simulator = Simulator(3, random.stream(seed, 0)), rng = random.stream(seed, 1)
  for round in 0..4 {
    var first = simulator.cluster.packets.size
    simulator.forget(simulator.working()[0], CandidateId(u64(round)))
    _ = simulator.settle()
    for packet in simulator.markers_from(first) {
      expect not simulator.cluster.nodes[packet.from].is_wiped()
      expect not simulator.cluster.nodes[packet.to].is_wiped()
    }

    first = simulator.cluster.packets.size
    simulator.faults = Faults { loss: rng.below(60) }
    simulator.replace_one(edit rng)
    _ = simulator.run(rng.below(6))
    _ = simulator.settle()
    expect simulator.markers_from(first).is_empty()
  }
}
