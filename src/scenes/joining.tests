// Setting up new devices.
import server/scenarios
import ../main { expect_output, first_id }

test "a roster lists the devices in the order of the script, even offline" with scenarios {
  expect_output(
    "devices office ben ana\noffline ben\nroster ben",
    """
      ben knows of 3 devices
        office: in service
        ben: in service
        ana: in service
      """,
  )
}

test "a new device starts with its sponsor's records, and gets the rest" with scenarios {
  script = """
    devices office ben
    apply office cv ada "I write compilers"
    settle
    offline ben
    note ben call cv "Call Ada"
    join office dan
    show dan
    roster ben
    online ben
    settle
    roster ben
    show dan
    offline dan
    forget ben ada
    settle
    report office
    """

  expect_output(script, """
    dan holds 1 record
      letter cv: "I write compilers"
    ben knows of 2 devices
      office: in service
      ben: in service
    ben knows of 3 devices
      office: in service
      ben: in service
      dan: in service
    dan holds 2 records
      letter cv: "I write compilers"
      note call from cv: "Call Ada"
    office knows of 1 erasure
      marker {first_id} (ada): incomplete, waiting for dan
        erased letter cv
        erased note call
    """)
}

test "an erasure waits for a device that was set up offline" with scenarios {
  script = """
    devices office ben
    apply office cv ada "I write compilers"
    settle
    offline ben
    forget office ada
    join ben dan
    offline dan
    note dan call cv "Call Ada"
    settle
    report office
    online ben
    settle
    report office
    online dan
    settle
    report office
    show dan
    """

  expect_output(script, """
    office knows of 1 erasure
      marker {first_id} (ada): incomplete, waiting for ben
        erased letter cv
    office knows of 1 erasure
      marker {first_id} (ada): incomplete, waiting for dan
        erased letter cv
    office knows of 1 erasure
      marker {first_id} (ada): complete, confirmed by every device
        erased letter cv
        erased note call
    dan holds 2 records
      letter cv: [erased]
      note call from cv: [erased]
    """)
}

test "a device that's set up after the marker starts as having confirmed" with scenarios {
  script = """
    devices office ben
    apply office cv ada "I write compilers"
    apply office cv2 bob "I run data centres"
    shortlist office final cv "Ada: hire" cv2 "Bob: second interview"
    settle
    forget office ada
    join office dan
    show dan
    report dan
    settle
    join ben eve
    offline eve
    settle
    report office
    """

  expect_output(script, """
    dan holds 3 records
      letter cv: [erased]
      letter cv2: "I run data centres"
      shortlist final#1 from cv: [erased]
      shortlist final#2 from cv2: "Bob: second interview"
    dan knows of 1 erasure
      marker {first_id} (ada): incomplete, waiting for office, ben
        erased letter cv
        erased shortlist final#1
    office knows of 1 erasure
      marker {first_id} (ada): complete, confirmed by every device
        erased letter cv
        erased shortlist final#1
    """)
}
