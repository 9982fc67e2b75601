// Retiring and wiping devices, and what becomes of their requests and their records.
import server/scenarios { run_command }
import ../main { expect_mistake, expect_output, first_id, second_id, with_tool }

test "an erasure is closed without a retired device, and complete once it's wiped" with scenarios {
  script = """
    devices office ben cleo
    apply office cv ada "I write compilers"
    settle
    offline ben
    offline cleo
    apply office cv2 bob "I run data centres"
    retire office ben
    forget office ada
    settle
    report office
    online cleo
    settle
    report cleo
    roster cleo
    show office
    show ben
    online ben
    settle
    report cleo
    show ben
    """

  expect_output(script, """
    office knows of 1 erasure
      marker {first_id} (ada): incomplete, waiting for ben (retired), cleo
        erased letter cv
    cleo knows of 1 erasure
      marker {first_id} (ada): closed, but not confirmed by ben (retired)
        erased letter cv
    cleo knows of 3 devices
      office: in service
      ben: retired
      cleo: in service
    office holds 2 records
      letter cv: [erased]
      letter cv2: "I run data centres"
    ben (offline) holds 1 record
      letter cv: "I write compilers"
    cleo knows of 1 erasure
      marker {first_id} (ada): complete, confirmed by every device
        erased letter cv
    ben (wiped) holds 0 records
    """)
}

test "a closed erasure names each retired device, in the order of the script" with scenarios {
  script = """
    devices office ben
    apply office cv ada Hello
    join ben dan
    join office ana
    settle
    offline dan
    offline ana
    retire office ana
    retire office dan
    forget office ada
    settle
    report office
    """

  expect_output(script, """
    office knows of 1 erasure
      marker {first_id} (ada): closed, but not confirmed by dan (retired), ana (retired)
        erased letter cv
    """)
}

test "only a device that has been heard of can be retired" with scenarios {
  expect_mistake(
    "devices office ben\njoin ben dan\nretire office dan\n",
    "line 3: office hasn't heard of dan",
  )
}

test "retiring twice is harmless, and a wiped device can't be written on" with scenarios {
  script = """
    devices office ben
    retire office ben
    retire office ben
    settle
    roster office
    apply ben cv ada "I write compilers"
    """

  expect_mistake(
    script,
    "line 6: ben has been wiped for good",
    printed: "office knows of 2 devices\n  office: in service\n  ben: wiped\n",
  )
}

test "a wiped device takes no orders, and its name stays used" with scenarios {
  start = "devices a b\napply b cv ada x\nretire a b\nsettle\nretire a b\n"
  order = each(
    "letter b l ada x",
    "reapply b cv2 cv",
    "note b n cv x",
    "forget b ada",
    "report b",
    "join b c",
    "retire b a",
    "roster b",
  )

  expect_mistake(start + order, "line 6: b has been wiped for good")
  expect_mistake("{start}crash b\n{order}", "line 7: b has crashed, and has been wiped for good")
  expect_mistake(start + "join a b", "line 6: 'b' is registered twice")
}

test "two devices that retire each other are both wiped, queues and all" with scenarios {
  script = """
    devices a b c
    offline c
    apply a cv ada Hello
    apply b cv2 bob Hello
    retire a b
    retire b a
    settle
    replay
    offline a
    show a
    show b
    offline b
    online c
    online a
    settle
    roster c
    show c
    """

  with_tool(() => {
    expect run_command("", input: script).stdout.lines()[1..] == [
      "a (wiped) holds 0 records",
      "b (wiped) holds 0 records",
      "c knows of 3 devices",
      "  a: wiped",
      "  b: wiped",
      "  c: in service",
      "c holds 0 records",
    ]
  })
}

test "a wiped device passes on its request, and news of the device that it set up" with scenarios {
  script = """
    devices office ben
    apply office cv ada "I write compilers"
    apply office cv2 bob "I run data centres"
    settle
    offline ben
    join ben dan
    offline dan
    forget ben ada
    retire office ben
    forget office bob
    settle
    report office
    online ben
    settle
    report office
    roster office
    """

  expect_output(script, """
    office knows of 1 erasure
      marker {second_id} (bob): closed, but not confirmed by ben (retired)
        erased letter cv2
    office knows of 2 erasures
      marker {second_id} (bob): incomplete, waiting for dan
        erased letter cv2
      marker {first_id} (ada): incomplete, waiting for dan
        erased letter cv
    office knows of 3 devices
      office: in service
      ben: wiped
      dan: in service
    """)
}

test "a wiped device passes on its request, even if another has it already" with scenarios {
  script = """
    devices office ben cleo
    apply office cv ada A
    apply office cv2 bob B
    settle
    offline office
    forget ben ada
    retire cleo ben
    settle
    show ben
    offline cleo
    online office
    settle
    roster office
    show office
    """

  expect_output(script, """
    ben (wiped) holds 0 records
    office knows of 3 devices
      office: in service
      ben: wiped
      cleo: in service
    office holds 2 records
      letter cv: [erased]
      letter cv2: "B"
    """)
}

test "a request doesn't reach a device by way of a wiped one" with scenarios {
  script = """
    devices office ben cleo
    apply office cv ada A
    settle
    retire office ben
    settle
    offline cleo
    forget office ada
    settle
    offline office
    online cleo
    settle
    report cleo
    show cleo
    online office
    settle
    report cleo
    """

  expect_output(script, """
    cleo knows of 0 erasures
    cleo holds 1 record
      letter cv: "A"
    cleo knows of 1 erasure
      marker {first_id} (ada): complete, confirmed by every device
        erased letter cv
    """)
}

test "a retired device's record is passed on to one that missed it" with scenarios {
  script = """
    devices office ben cleo
    offline cleo
    apply ben cv ada "I write compilers"
    settle
    retire office ben
    settle
    crash ben
    online cleo
    settle
    show cleo
    forget cleo ada
    settle
    report office
    show ben
    """

  expect_output(script, """
    cleo holds 1 record
      letter cv: "I write compilers"
    office knows of 1 erasure
      marker {first_id} (ada): complete, confirmed by every device
        erased letter cv
    ben (wiped) holds 0 records
    """)
}

test "a retired device's record is passed on even if it comes after the news" with scenarios {
  script = """
    devices office ben cleo
    offline cleo
    apply ben cv ada Hello
    run 2
    offline ben
    retire office ben
    settle
    show office
    """

  expect_output(script, """
    ran 2 ticks: 1 packet sent, 0 lost, 0 replayed, 0 crashes
    office holds 1 record
      letter cv: "Hello"
      queued for cleo:
        letter cv: "Hello"
    """)
}

test "a new device passes on a retired one's records, without forgotten text" with scenarios {
  script = """
    devices office ben cleo
    offline cleo
    apply ben cv ada Secret
    apply ben cv2 bob Hello
    settle
    retire office ben
    apply office cv3 cyd Also
    forget office ada
    join office dan
    offline office
    offline ben
    show dan
    retire dan office
    online cleo
    settle
    show cleo
    """

  expect_output(script, """
    dan holds 3 records
      letter cv: [erased]
      letter cv2: "Hello"
      letter cv3: "Also"
      queued for cleo:
        letter cv: [erased]
        letter cv2: "Hello"
    cleo holds 3 records
      letter cv: [erased]
      letter cv2: "Hello"
      letter cv3: "Also"
    """)
}

test "a device that joins later gets a wiped device's records from any other" with scenarios {
  script = """
    devices office ben cleo
    offline cleo
    apply ben cv ada Hello
    settle
    retire office ben
    settle
    join cleo dan
    settle
    show dan
    """

  // Dan passes it on in turn, to Cleo, who is still offline.
  expect_output(script, """
    dan holds 1 record
      letter cv: "Hello"
      queued for cleo:
        letter cv: "Hello"
    """)
}
