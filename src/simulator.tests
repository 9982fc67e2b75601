const ada = CandidateId(1)

fn three_devices(seed: Int = 1) -> Simulator { Simulator(3, random.new(seed)) }

fn Simulator.text_on(self, device: DeviceId, id: RecordId) -> Text? {
  @cluster.nodes[device].store.records[id].passages[0].text
}

test "an offline device stays outstanding until it's back" {
  var simulator = three_devices()
  letter = simulator.write(0, :letter(ada, "Dear firm"))
  _ = simulator.settle()
  simulator.set_online(2, false)
  simulator.forget(0, ada)
  _ = simulator.settle()
  _ = simulator.replay_everything()
  expect simulator.cluster.status(0, ada) == :waiting_for([2])
  expect simulator.text_on(2, letter) == "Dear firm"

  simulator.set_online(2, true)
  _ = simulator.settle()
  expect simulator.cluster.status(0, ada) == :complete
  expect simulator.text_on(2, letter) is none
}

test "a crashed device does nothing until it's restarted, and then finishes its erasure" {
  var simulator = three_devices()
  letter = simulator.write(0, :letter(ada, "Dear firm"))
  simulator.forget(0, ada)
  simulator.crash(0)
  expect simulator.run(10) == Tally { ticks: 10 }
  expect simulator.text_on(0, letter) == "Dear firm"
  expect simulator.write(0, :letter(ada, "Me again")) fails Crashed { device: 0 }
  expect simulator.forget(0, ada) fails Crashed { device: 0 }

  simulator.restart(0)
  _ = simulator.settle()
  expect simulator.cluster.status(1, ada) == :complete
}

test "nothing gets through if every packet is lost, or if devices crash in every tick" {
  var simulator = three_devices()
  simulator.faults = each(Faults { loss: 100 }, Faults { crash: 100 })
  simulator.forget(0, ada)
  _ = simulator.run(50)
  expect simulator.cluster.nodes[1].forgotten.is_empty()

  _ = simulator.settle()
  expect simulator.cluster.status(1, ada) == :complete
}

test "a delayed letter can outlast the erasure, and is scrubbed when it comes" {
  var simulator = three_devices()
  simulator.faults = Faults { delay: 500 }
  letter = simulator.write(0, :letter(ada, "Dear firm"))
  expect simulator.run(3).sent == 2
  simulator.forget(0, ada)
  _ = simulator.settle()
  expect simulator.cluster.status(0, ada) == :complete

  expect simulator.run(500).sent == 2  // These acknowledge the two late copies.
  for device in 0..3 { expect simulator.text_on(device, letter) is none }
}

test "an erasure completes while every kind of fault goes on" {
  var simulator = three_devices(each(0..20))
  simulator.faults = Faults { delay: 10, loss: 40, replay: 50, crash: 10 }
  letter = simulator.write(0, :letter(ada, "Dear firm"))
  simulator.forget(1, ada)
  tally = simulator.run(300)
  expect tally.lost > 0 and tally.replayed > 0 and tally.crashes > 0
  for device in 0..3 {
    expect simulator.cluster.status(device, ada) == :complete
    expect simulator.text_on(device, letter) is none
  }
}
