// What a request erases, and what a report says of it.
import server/scenarios
import ../main { expect_output, first_id, second_id }

test "a report names what was erased, and who is outstanding" with scenarios {
  script = """
    devices office ana ben
    apply office cv ada "I write compilers"
    apply office other-cv bob "I run data centres"
    shortlist office final other-cv Solid cv Strong
    settle
    offline ben
    crash ana
    forget office ada
    report office
    settle
    note ben late final#2 "Call Ada"
    report office
    report ben
    restart ana
    online ben
    settle
    report ana
    show ben
    """

  expect_output(script, """
    office knows of 1 erasure
      marker {first_id} (ada): incomplete, waiting for office, ana, ben
    office knows of 1 erasure
      marker {first_id} (ada): incomplete, waiting for ana, ben
        erased letter cv
        erased shortlist final#2
    ben knows of 0 erasures
    ana knows of 1 erasure
      marker {first_id} (ada): complete, confirmed by every device
        erased letter cv
        erased shortlist final#2
        erased note late
    ben holds 4 records
      letter cv: [erased]
      letter other-cv: "I run data centres"
      shortlist final#1 from other-cv: "Solid"
      shortlist final#2 from cv: [erased]
      note late from final#2: [erased]
    """)
}

test "a report has only what its own device has heard" with scenarios {
  script = """
    devices a b c d e
    apply a cv ada Hello
    settle
    offline e
    forget e ada
    forget a ada
    settle
    report a
    report e
    """

  expect_output(script, """
    a knows of 1 erasure
      marker {first_id} (ada): incomplete, waiting for e
        erased letter cv
    e knows of 1 erasure
      marker {first_id} (ada): incomplete, waiting for a, b, c, d
        erased letter cv
    """)
}

test "a note on several candidates is listed under each one who asked" with scenarios {
  script = """
    devices office
    apply office ada-cv ada A
    apply office bob-cv bob B
    apply office cyd-cv cyd C
    note office all cyd-cv,ada-cv,bob-cv "Hire one"
    forget office ada
    forget office bob
    settle
    report office
    """

  expect_output(script, """
    office knows of 2 erasures
      marker {first_id} (ada): complete, confirmed by every device
        erased letter ada-cv
        erased note all
      marker {second_id} (bob): complete, confirmed by every device
        erased letter bob-cv
        erased note all
    """)
}

test "a report lists erasures and passages in the order that they reached its device"
    with scenarios {
  script = """
    devices office ben
    apply office cv ada A
    apply office bob-cv bob B
    settle
    offline ben
    note ben both bob-cv,cv,cv N
    shortlist office final cv X bob-cv Y cv Z
    online ben
    settle
    forget office bob
    forget office ada
    settle
    join ben dan
    report office
    report dan
    """

  expect_output(script, """
    office knows of 2 erasures
      marker {second_id} (bob): complete, confirmed by every device
        erased letter bob-cv
        erased shortlist final#2
        erased note both
      marker {first_id} (ada): complete, confirmed by every device
        erased letter cv
        erased shortlist final#1
        erased shortlist final#3
        erased note both
    dan knows of 2 erasures
      marker {second_id} (bob): complete, confirmed by every device
        erased letter bob-cv
        erased note both
        erased shortlist final#2
      marker {first_id} (ada): complete, confirmed by every device
        erased letter cv
        erased note both
        erased shortlist final#1
        erased shortlist final#3
    """)
}

test "a request covers an application that the device has never seen" with scenarios {
  script = """
    devices office ben
    apply office cv ada First
    offline ben
    apply ben second-cv ada Second
    forget office ada
    online ben
    settle
    show ben
    """

  expect_output(script, """
    ben holds 2 records
      letter second-cv: [erased]
      letter cv: [erased]
    """)
}

test "show prints text that's still on the disk, until the sweep reaches it" with scenarios {
  script = """
    devices office ben
    offline office
    apply office cv ada Secret
    forget office ada
    show office
    run 1
    crash office
    show office
    restart office
    settle
    online office
    show office
    """

  expect_output(script, """
    office (offline) holds 1 record
      letter cv: "Secret"
      queued for ben:
        letter cv: "Secret"
    ran 1 tick: 0 packets sent, 0 lost, 0 replayed, 0 crashes
    office (crashed) holds 1 record
      letter cv: [erased]
      queued for ben:
        letter cv: "Secret"
    office holds 1 record
      letter cv: [erased]
      queued for ben:
        letter cv: [erased]
    """)
}

test "settling delivers a marker that left just before its sender crashed" with scenarios {
  script = """
    devices a b
    apply a cv ada Secret
    settle
    forget a ada
    run 1
    crash a
    settle
    show b
    """

  expect_output(script, """
    ran 1 tick: 1 packet sent, 0 lost, 0 replayed, 0 crashes
    b holds 1 record
      letter cv: [erased]
    """)
}

test "a crash before the sweep keeps the request, and a late note is erased at once"
    with scenarios {
  script = """
    devices office ben
    apply office cv ada A
    settle
    offline office
    forget office ada
    note office late cv N
    report office
    crash office
    settle
    show office
    restart office
    settle
    report office
    """

  expect_output(script, """
    office knows of 1 erasure
      marker {first_id} (ada): incomplete, waiting for office, ben
        erased note late
    office (crashed) holds 2 records
      letter cv: "A"
      note late from cv: [erased]
      queued for ben:
        note late from cv: [erased]
    office knows of 1 erasure
      marker {first_id} (ada): incomplete, waiting for ben
        erased letter cv
        erased note late
    """)
}
