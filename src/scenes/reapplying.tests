// Filing a new application with the words of an earlier letter.
import server/scenarios
import ../main { expect_mistake, expect_output, first_id }

test "a reapplication travels as a letter with no sources" with scenarios {
  script = """
    devices office ben
    apply office cv ada "I write compilers"
    reapply office cv2 cv
    settle
    show ben
    """

  expect_output(script, """
    ben holds 2 records
      letter cv: "I write compilers"
      letter cv2: "I write compilers"
    """)
}

test "any letter can be used again offline, and the copy can be quoted" with scenarios {
  script = """
    devices office ben
    apply office cv ada "I write compilers"
    letter office newer ada "I write databases too"
    settle
    offline ben
    reapply ben cv2 newer
    reapply ben cv3 cv2
    reply ben invite cv3 "Come on Monday"
    show ben
    """

  expect_output(script, """
    ben (offline) holds 5 records
      letter cv: "I write compilers"
      letter newer: "I write databases too"
      letter cv2: "I write databases too"
      letter cv3: "I write databases too"
      reply invite from cv3: "> I write databases too / Come on Monday"
      queued for office:
        letter cv2: "I write databases too"
        letter cv3: "I write databases too"
        reply invite from cv3: "> I write databases too / Come on Monday"
    """)
}

test "a reapplication is its candidate's own, and is erased with them" with scenarios {
  script = """
    devices office ben
    apply office cv ada "I write compilers"
    apply office bob-cv bob "I run data centres"
    reapply office cv2 cv
    reapply office bob-cv2 bob-cv
    shortlist office final cv,cv2 "Ada: hire" bob-cv2 "Bob: maybe"
    settle
    forget ben ada
    settle
    report office
    show office
    """

  expect_output(script, """
    office knows of 1 erasure
      marker {first_id} (ada): complete, confirmed by every device
        erased letter cv
        erased letter cv2
        erased shortlist final#1
    office holds 5 records
      letter cv: [erased]
      letter bob-cv: "I run data centres"
      letter cv2: [erased]
      letter bob-cv2: "I run data centres"
      shortlist final#1 from cv,cv2: [erased]
      shortlist final#2 from bob-cv2: "Bob: maybe"
    """)
}

test "a new device can reapply with a wiped device's letter" with scenarios {
  script = """
    devices office ben
    apply ben cv ada "I write compilers"
    settle
    retire office ben
    settle
    join office cleo
    reapply cleo cv2 cv
    settle
    show office
    """

  expect_output(script, """
    office holds 2 records
      letter cv: "I write compilers"
      letter cv2: "I write compilers"
    """)
}

test "only a letter can be used to reapply" with scenarios {
  verb = each("note", "reply", "shortlist")
  script = """
    devices office
    apply office cv ada "I write compilers"
    {verb} office thought cv "Strong"
    reapply office cv2 thought
    show office
    """

  expect_mistake(script, "line 4: 'thought' isn't a letter")
}

test "a device can't reapply with a letter that hasn't reached it" with scenarios {
  script = """
    devices office ben
    apply office cv ada "I write compilers"
    show ben
    reapply ben cv2 cv
    show ben
    """

  expect_mistake(script, "line 4: ben doesn't have 'cv'", printed: "ben holds 0 records\n")
}

test "an erased letter can't be used to reapply" with scenarios {
  script = """
    devices office
    apply office cv ada "I write compilers"
    forget office ada
    settle
    reapply office cv2 cv
    show office
    """

  expect_mistake(script, "line 5: 'cv' has been erased, so there are no words to use")
}

test "a copy that's made before the marker arrives is erased with its letter" with scenarios {
  script = """
    devices office ben
    apply office cv ada "I write compilers"
    settle
    offline ben
    forget office ada
    settle
    reapply ben cv2 cv
    reapply ben cv3 cv2
    reply ben invite cv3 "Come on Monday"
    online ben
    settle
    report office
    show ben
    """

  expect_output(script, """
    office knows of 1 erasure
      marker {first_id} (ada): complete, confirmed by every device
        erased letter cv
        erased letter cv2
        erased letter cv3
        erased reply invite
    ben holds 4 records
      letter cv: [erased]
      letter cv2: [erased]
      letter cv3: [erased]
      reply invite from cv3: [erased]
    """)
}

test "a letter can't be used to reapply between the marker and the sweep" with scenarios {
  script = """
    devices office ben
    apply office cv ada "I write compilers"
    settle
    forget office ada
    reapply office cv2 cv
    show office
    """

  expect_mistake(script, "line 5: 'cv' has been erased, so there are no words to use")
}

test "a marker stops only its own letters from being used, on a device that has it" with scenarios {
  script = """
    devices office ben
    apply office cv ada Old
    apply office bob-cv bob B
    settle
    offline ben
    forget office ada
    reapply office bob-cv2 bob-cv
    apply office fresh ada New
    reapply office fresh2 fresh
    settle
    reapply ben cv2 cv
    online ben
    settle
    show office
    """

  expect_output(script, """
    office holds 6 records
      letter cv: [erased]
      letter bob-cv: "B"
      letter bob-cv2: "B"
      letter fresh: "New"
      letter fresh2: "New"
      letter cv2: [erased]
    """)
}

test "a fresh application revives no old letter, and its own can be used again" with scenarios {
  script = """
    devices office ben
    apply office cv ada Secret
    settle
    offline ben
    forget office ada
    apply ben fresh ada "Hello again"
    reapply ben fresh2 fresh
    reapply ben cv2 cv
    letter ben more ada "And also"
    online ben
    settle
    show office
    """

  expect_output(script, """
    office holds 5 records
      letter cv: [erased]
      letter fresh: "Hello again"
      letter fresh2: "Hello again"
      letter cv2: [erased]
      letter more: "And also"
    """)
}
