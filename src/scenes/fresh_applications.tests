// The ids that candidates are given, and applying or asking again after a request.
import server/scenarios { run_command }
import ../main { expect_output, first_id, second_id, with_tool }

test "an id depends on the seed, and not on the candidate's name" with scenarios {
  name = each("ada", "bob")
  script = "devices a\napply a cv {name} x\nforget a {name}\nreport a\n"
  with_tool(() => {
    expect run_command("", input: script).stdout.contains(first_id)
    expect not run_command("--seed 2", input: script).stdout.contains(first_id)
  })
}

test "a fresh application starts clean, even while the erasure is under way" with scenarios {
  script = """
    devices office ben
    apply ben cv ada Old
    offline ben
    forget office ada
    letter ben straggler ada "Also old"
    apply ben new-cv ada New
    letter ben new-letter ada "Also new"
    note ben both cv,new-cv "She's applied before"
    online ben
    settle
    replay
    show office
    """

  expect_output(script, """
    replayed 14 old packets
    office holds 5 records
      letter cv: [erased]
      letter straggler: [erased]
      letter new-cv: "New"
      letter new-letter: "Also new"
      note both from cv,new-cv: [erased]
    """)
}

test "what's written after an erasure is kept, unless it's under the old id" with scenarios {
  script = """
    devices office
    apply office cv ada A
    apply office bob-cv bob $'One\\nTwo'
    shortlist office final cv X bob-cv Y
    forget office ada
    settle
    note office rest final N
    letter office more ada M
    apply office fresh ada F
    reply office invite bob-cv,fresh R
    show office
    """

  expect_output(script, """
    office holds 7 records
      letter cv: [erased]
      letter bob-cv: "One / Two"
      shortlist final#1 from cv: [erased]
      shortlist final#2 from bob-cv: "Y"
      note rest from final#2: "N"
      letter more: [erased]
      letter fresh: "F"
      reply invite from bob-cv,fresh: "> One / > Two / > F / R"
    """)
}

test "two applications after an erasure share one new id" with scenarios {
  script = """
    devices office
    apply office cv ada Old
    forget office ada
    apply office second-cv ada New
    apply office third-cv ada Newer
    shortlist office final second-cv,third-cv Strong
    settle
    show office
    forget office ada
    settle
    report office
    """

  expect_output(script, """
    office holds 4 records
      letter cv: [erased]
      letter second-cv: "New"
      letter third-cv: "Newer"
      shortlist final#1 from second-cv,third-cv: "Strong"
    office knows of 2 erasures
      marker {first_id} (ada): complete, confirmed by every device
        erased letter cv
      marker {second_id} (ada): complete, confirmed by every device
        erased letter second-cv
        erased letter third-cv
        erased shortlist final#1
    """)
}

test "a second request also covers the first, if that's stuck on a crashed device" with scenarios {
  script = """
    devices office ben
    apply office cv ada Old
    forget ben ada
    crash ben
    apply office new-cv ada New
    forget office ada
    settle
    report office
    """

  expect_output(script, """
    office knows of 2 erasures
      marker {first_id} (ada): incomplete, waiting for ben
        erased letter cv
      marker {second_id} (ada): incomplete, waiting for ben
        erased letter new-cv
    """)
}

test "a second request isn't reported complete while its first marker is lost" with scenarios {
  script = """
    devices office ben
    apply office cv ada Old
    settle
    forget office ada
    apply office new-cv ada New
    forget office ada
    faults loss 50
    run 12
    report ben
    show ben
    """

  // With this seed, the first marker is lost each time, and the second gets through.
  with_tool(() => {
    expect run_command("--seed 21", input: script).stdout.lines()[1..] == [
      `ben knows of 1 erasure`,
      `  marker fa985f2c2e5392bb (ada): incomplete, not yet heard of here`,
      `  marker 6f82c122789f72eb (ada): complete, confirmed by every device`,
      `    erased letter new-cv`,
      `ben holds 2 records`,
      `  letter cv: "Old"`,
      `  letter new-cv: [erased]`,
    ]
  })
}
