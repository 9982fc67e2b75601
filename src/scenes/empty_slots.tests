// The requests that survive when only an empty slot gets out of a lost device.
import server/scenarios { run_command }
import ../main { expect_output, with_tool }

test "a request survives if just an erased record left the lost laptop" with scenarios {
  script = """
    devices office ben cleo
    offline office
    apply ben cv ada Secret
    settle
    offline cleo
    online office
    forget ben ada
    faults loss 50
    run 4
    offline ben
    online cleo
    settle
    show office
    report office
    retire office ben
    settle
    show cleo
    report cleo
    """

  // With this seed, the marker is lost and the erased letter gets through.
  with_tool(() => {
    expect run_command("--seed 2", input: script).stdout.lines()[1..] == [
      `office holds 1 record`,
      `  letter cv: [erased]`,
      `office knows of 0 erasures`,
      `cleo holds 1 record`,
      `  letter cv: [erased]`,
      `cleo knows of 1 erasure`,
      `  marker 8b55c6610d34bec5 (ada): closed, but not confirmed by ben (retired)`,
      `    erased letter cv`,
    ]
  })
}

test "one empty slot keeps two people's requests alive" with scenarios {
  script = """
    devices office ben
    apply office cv ada A
    apply office cv2 bob B
    settle
    note ben n cv,cv2 N
    forget ben ada
    forget ben bob
    faults loss 50
    run 3
    offline ben
    retire office ben
    settle
    show office
    """

  // With this seed, the note's empty slot is all that leaves Ben's laptop.
  expected = """
    ran 3 ticks: 3 packets sent, 1 lost, 0 replayed, 0 crashes
    office holds 3 records
      letter cv: [erased]
      letter cv2: [erased]
      note n from cv,cv2: [erased]
    """

  expect_output(script, expected, seed: 2)
}

test "an empty slot stands for a person's old id and their fresh one" with scenarios {
  script = """
    devices office ben cleo
    apply office cv ada Old
    settle
    offline cleo
    forget cleo ada
    apply office cv2 ada New
    settle
    note ben n cv,cv2 N
    forget ben ada
    faults loss 50
    run 3
    offline ben
    retire office ben
    retire office cleo
    settle
    show office
    """

  // With this seed, the note's empty slot is all that leaves Ben's laptop.
  expected = """
    ran 3 ticks: 3 packets sent, 1 lost, 0 replayed, 0 crashes
    office holds 3 records
      letter cv: [erased]
      letter cv2: [erased]
      note n from cv,cv2: [erased]
    """

  expect_output(script, expected, seed: 1)
}

test "an empty slot stands for its own request, beside one from another slot" with scenarios {
  script = """
    devices office ben cleo
    apply office cv ada A
    apply office cv2 bob B
    settle
    offline office
    note cleo m cv M
    forget cleo ada
    faults loss 50
    run 3
    offline cleo
    settle
    note ben n cv,cv2 N
    forget ben bob
    online office
    run 3
    offline ben
    retire office ben
    retire office cleo
    settle
    show office
    """

  // With this seed, each laptop gets just one empty slot out before it's lost.
  expected = """
    ran 3 ticks: 3 packets sent, 1 lost, 0 replayed, 0 crashes
    ran 3 ticks: 3 packets sent, 2 lost, 0 replayed, 0 crashes
    office holds 3 records
      letter cv: [erased]
      letter cv2: [erased]
      note n from cv,cv2: [erased]
    """

  expect_output(script, expected, seed: 16)
}

test "an empty slot doesn't stand for someone who didn't ask" with scenarios {
  script = """
    devices office ben
    apply office cv ada A
    apply office cv2 bob B
    settle
    note ben n cv,cv2 N
    forget ben bob
    faults loss 50
    run 4
    offline ben
    report office
    retire office ben
    settle
    show office
    """

  // With this seed, the note's empty slot is all that leaves Ben's laptop.
  expected = """
    ran 4 ticks: 3 packets sent, 1 lost, 0 replayed, 0 crashes
    office knows of 0 erasures
    office holds 3 records
      letter cv: "A"
      letter cv2: [erased]
      note n from cv,cv2: [erased]
    """

  expect_output(script, expected, seed: 4)
}
