// These tests run the real main on a simulated machine.
import server/scenarios { CommandResult, run_command, write_file }

// With the default seed, these are the ids that the first and the second applicant are given.
const first_id = "458df629d8b843a8"
const second_id = "d14224b2094538be"

fn with_tool(scene: fn()) { scenarios.run(main, autostart: false, scene) }

fn expect_output(script: Str, expected: Str, seed: Int? = none) {
  args = if seed is some(number) { "--seed {number}" } else { "" }
  with_tool(() => {
    expect run_command(args, input: script) == CommandResult { stdout: "{expected}\n" }
  })
}

// `mistake` begins with the line's number, and `printed` is all that the script prints before it.
fn expect_mistake(script: Str, mistake: Str, printed: Str = "") {
  with_tool(() => {
    expect run_command("", input: script)
      == CommandResult { exit_code: 1, stdout: printed, stderr: "forget: {mistake}\n" }
  })
}

test "records reach the devices that are online, and stay queued for the others" with scenarios {
  script = """
    devices office ana ben
    offline ben
    apply office cv ada "I write compilers"
    run 10
    reply ana invite cv "Come on Monday"
    shortlist ana final cv,invite Strong
    show ana
    """

  expect_output(script, """
    ran 10 ticks: 2 packets sent, 0 lost, 0 replayed, 0 crashes
    ana holds 3 records
      letter cv: "I write compilers"
      reply invite from cv: "> I write compilers / Come on Monday"
      shortlist final#1 from cv,invite: "Strong"
      queued for office:
        reply invite from cv: "> I write compilers / Come on Monday"
        shortlist final#1 from cv,invite: "Strong"
      queued for ben:
        reply invite from cv: "> I write compilers / Come on Monday"
        shortlist final#1 from cv,invite: "Strong"
    """)
}

test "show prints text that's still on the disk, until the sweep reaches it" with scenarios {
  script = """
    devices office ben
    offline office
    apply office cv ada Secret
    forget office ada
    show office
    run 1
    crash office
    show office
    restart office
    settle
    online office
    show office
    """

  expect_output(script, """
    office (offline) holds 1 record
      letter cv: "Secret"
      queued for ben:
        letter cv: "Secret"
    ran 1 tick: 0 packets sent, 0 lost, 0 replayed, 0 crashes
    office (crashed) holds 1 record
      letter cv: [erased]
      queued for ben:
        letter cv: "Secret"
    office holds 1 record
      letter cv: [erased]
      queued for ben:
        letter cv: [erased]
    """)
}

test "a candidate's text can't send escape codes to the terminal" with scenarios {
  expect_output(
    "devices a\napply a cv ada $'\\x1b[2J'\nshow a",
    "a holds 1 record\n  letter cv: \"\u{fffd}[2J\"",
  )
}

table Slip        | line: Str                       | message: Str {
  devices_again   | "devices d"                     | "the devices are already registered"
  unknown_device  | "show d"                        | "there's no device named 'd'"
  unknown_record  | "note a n memo x"               | "there's no record named 'memo'"
  reused_name     | "note a cv1 cv2 x"              | "there's already a record named 'cv1'"
  stranger        | "letter a l cyd x"              | "'cyd' hasn't applied"
  not_arrived     | "note b n cv1 x"                | "b doesn't have 'cv1'"
  no_such_entry   | "note a n cv1#2 x"              | "a doesn't have 'cv1#2'"
  mixed_entry     | "shortlist a s cv1 x cv1,cv2 y" | "entry 2 draws on more than one candidate"
  crashed         | "apply c cv3 cyd x"             | "c has crashed, and needs a restart"
  crashed_report  | "report c"                      | "c has crashed, and needs a restart"
  crashed_request | "forget c ada"                  | "c has crashed, and needs a restart"
  crashed_roster  | "roster c"                      | "c has crashed, and needs a restart"
  crashed_join    | "join c d"                      | "c has crashed, and needs a restart"
  reused_device   | "join a b"                      | "'b' is registered twice"
  bad_device_name | "join a d,e"                    | "'d,e' can't be a name, which is one word with no , or #"
  crashed_retire  | "retire c a"                    | "c has crashed, and needs a restart"
  self_retirement | "retire a a"                    | "a can't retire itself"
  unknown_retiree | "retire a d"                    | "there's no device named 'd'"
  strange_request | "forget a cyd"                  | "'cyd' hasn't applied"
  unknown_letter  | "reapply a cv3 memo"            | "there's no record named 'memo'"
  two_letters     | "reapply a cv3 cv1,cv2"         | "there's no record named 'cv1,cv2'"
  reused_for_copy | "reapply a cv2 cv1"             | "there's already a record named 'cv2'"
  crashed_reapply | "reapply c cv3 cv1"             | "c has crashed, and needs a restart"
  bad_syntax      | "run"                           | "expected: run TICKS"
}

test "a mistake stops the script, and names its line" with scenarios {
  slip = each(Slip.all)
  script = "devices a b c\napply a cv1 ada x\napply a cv2 bob x\n\ncrash c\n{slip.line}\nshow a\n"
  expect_mistake(script, "line 6: {slip.message}")
}

test "a script begins by registering each device once" with scenarios {
  expect_mistake("settle", "line 1: a script begins with: devices DEVICE...")
  expect_mistake("devices a b a", "line 1: 'a' is registered twice")
}

test "a script can be a file, or empty" with scenarios {
  with_tool(() => {
    write_file("story", "devices a\nshow a\n")
    expect run_command("story") == CommandResult { stdout: "a holds 0 records\n" }
    expect run_command("", input: "") == CommandResult {}
    expect run_command("missing.txt")
      == CommandResult { exit_code: 2, stderr: "forget: \"missing.txt\": no such file or folder\n" }
  })
}

test "a report names what was erased, and who is outstanding" with scenarios {
  script = """
    devices office ana ben
    apply office cv ada "I write compilers"
    apply office other-cv bob "I run data centres"
    shortlist office final other-cv Solid cv Strong
    settle
    offline ben
    crash ana
    forget office ada
    report office
    settle
    note ben late final#2 "Call Ada"
    report office
    report ben
    restart ana
    online ben
    settle
    report ana
    show ben
    """

  expect_output(script, """
    office knows of 1 erasure
      marker {first_id} (ada): incomplete, waiting for office, ana, ben
    office knows of 1 erasure
      marker {first_id} (ada): incomplete, waiting for ana, ben
        erased letter cv
        erased shortlist final#2
    ben knows of 0 erasures
    ana knows of 1 erasure
      marker {first_id} (ada): complete, confirmed by every device
        erased letter cv
        erased shortlist final#2
        erased note late
    ben holds 4 records
      letter cv: [erased]
      letter other-cv: "I run data centres"
      shortlist final#1 from other-cv: "Solid"
      shortlist final#2 from cv: [erased]
      note late from final#2: [erased]
    """)
}

test "a report has only what its own device has heard" with scenarios {
  script = """
    devices a b c d e
    apply a cv ada Hello
    settle
    offline e
    forget e ada
    forget a ada
    settle
    report a
    report e
    """

  expect_output(script, """
    a knows of 1 erasure
      marker {first_id} (ada): incomplete, waiting for e
        erased letter cv
    e knows of 1 erasure
      marker {first_id} (ada): incomplete, waiting for a, b, c, d
        erased letter cv
    """)
}

test "settling delivers a marker that left just before its sender crashed" with scenarios {
  script = """
    devices a b
    apply a cv ada Secret
    settle
    forget a ada
    run 1
    crash a
    settle
    show b
    """

  expect_output(script, """
    ran 1 tick: 1 packet sent, 0 lost, 0 replayed, 0 crashes
    b holds 1 record
      letter cv: [erased]
    """)
}

test "a reply quotes every line of each source, and goes with any of them" with scenarios {
  script = """
    devices a
    apply a ada-cv ada $'One\\nTwo'
    apply a bob-cv bob Three
    reply a both ada-cv,bob-cv Four
    show a
    forget a bob
    settle
    show a
    """

  expect_output(script, """
    a holds 3 records
      letter ada-cv: "One / Two"
      letter bob-cv: "Three"
      reply both from ada-cv,bob-cv: "> One / > Two / > Three / Four"
    a holds 3 records
      letter ada-cv: "One / Two"
      letter bob-cv: [erased]
      reply both from ada-cv,bob-cv: [erased]
    """)
}

test "a reply quotes a source's own line that looks like a quotation" with scenarios {
  script = """
    devices a
    apply a cv ada $'I have\\n> 10 years of compilers'
    reply a offer cv "> 90k is possible"
    reply a second offer "Or not"
    show a
    """

  expect_output(script, """
    a holds 3 records
      letter cv: "I have / > 10 years of compilers"
      reply offer from cv: "> I have / > > 10 years of compilers / > 90k is possible"
      reply second from offer: "> > 90k is possible / Or not"
    """)
}

test "a note on several candidates is listed under each one who asked" with scenarios {
  script = """
    devices office
    apply office ada-cv ada A
    apply office bob-cv bob B
    apply office cyd-cv cyd C
    note office all cyd-cv,ada-cv,bob-cv "Hire one"
    forget office ada
    forget office bob
    settle
    report office
    """

  expect_output(script, """
    office knows of 2 erasures
      marker {first_id} (ada): complete, confirmed by every device
        erased letter ada-cv
        erased note all
      marker {second_id} (bob): complete, confirmed by every device
        erased letter bob-cv
        erased note all
    """)
}

test "a request covers an application that the device has never seen" with scenarios {
  script = """
    devices office ben
    apply office cv ada First
    offline ben
    apply ben second-cv ada Second
    forget office ada
    online ben
    settle
    show ben
    """

  expect_output(script, """
    ben holds 2 records
      letter second-cv: [erased]
      letter cv: [erased]
    """)
}

test "a fresh application starts clean, even while the erasure is under way" with scenarios {
  script = """
    devices office ben
    apply ben cv ada Old
    offline ben
    forget office ada
    letter ben straggler ada "Also old"
    apply ben new-cv ada New
    letter ben new-letter ada "Also new"
    note ben both cv,new-cv "She's applied before"
    online ben
    settle
    replay
    show office
    """

  expect_output(script, """
    replayed 14 old packets
    office holds 5 records
      letter cv: [erased]
      letter straggler: [erased]
      letter new-cv: "New"
      letter new-letter: "Also new"
      note both from cv,new-cv: [erased]
    """)
}

test "two applications after an erasure share one new id" with scenarios {
  script = """
    devices office
    apply office cv ada Old
    forget office ada
    apply office second-cv ada New
    apply office third-cv ada Newer
    shortlist office final second-cv,third-cv Strong
    settle
    show office
    forget office ada
    settle
    report office
    """

  expect_output(script, """
    office holds 4 records
      letter cv: [erased]
      letter second-cv: "New"
      letter third-cv: "Newer"
      shortlist final#1 from second-cv,third-cv: "Strong"
    office knows of 2 erasures
      marker {first_id} (ada): complete, confirmed by every device
        erased letter cv
      marker {second_id} (ada): complete, confirmed by every device
        erased letter second-cv
        erased letter third-cv
        erased shortlist final#1
    """)
}

test "a second request also covers the first, if that's stuck on a crashed device" with scenarios {
  script = """
    devices office ben
    apply office cv ada Old
    forget ben ada
    crash ben
    apply office new-cv ada New
    forget office ada
    settle
    report office
    """

  expect_output(script, """
    office knows of 2 erasures
      marker {first_id} (ada): incomplete, waiting for ben
        erased letter cv
      marker {second_id} (ada): incomplete, waiting for ben
        erased letter new-cv
    """)
}

test "a second request isn't reported complete while its first marker is lost" with scenarios {
  script = """
    devices office ben
    apply office cv ada Old
    settle
    forget office ada
    apply office new-cv ada New
    forget office ada
    faults loss 50
    run 12
    report ben
    show ben
    """

  // With this seed, the first marker is lost each time, and the second gets through.
  with_tool(() => {
    expect run_command("--seed 21", input: script).stdout.lines()[1..] == [
      `ben knows of 1 erasure`,
      `  marker fa985f2c2e5392bb (ada): incomplete, not yet heard of here`,
      `  marker 6f82c122789f72eb (ada): complete, confirmed by every device`,
      `    erased letter new-cv`,
      `ben holds 2 records`,
      `  letter cv: "Old"`,
      `  letter new-cv: [erased]`,
    ]
  })
}

test "an id depends on the seed, and not on the candidate's name" with scenarios {
  name = each("ada", "bob")
  script = "devices a\napply a cv {name} x\nforget a {name}\nreport a\n"
  with_tool(() => {
    expect run_command("", input: script).stdout.contains(first_id)
    expect not run_command("--seed 2", input: script).stdout.contains(first_id)
  })
}

const ada_story: [u8] = embed "../stories/ada.txt"

test "Ada's story ends the same way under any seed's faults" with scenarios {
  seed = each(1..=20)
  with_tool(() => {
    result = run_command("--seed {seed}", input: ada_story.utf8_lossy())
    expect result.exit_code == 0
    expect result.stdout.contains("(ada): incomplete, waiting for ben\n")
    expect result.stdout.contains("(ada): complete, confirmed by every device\n")

    (_, some(ending)) = result.stdout.cut_text("ben holds 7 records\n") else panic("ben is shown")
    expect ending.lines().sorted() == [
      `  letter ada-cv: [erased]`,
      `  letter bob-cv: "I run data centres"`,
      `  letter new-cv: "Now I write databases"`,
      `  note reminder from train-note: [erased]`,
      `  note train-note from invite: [erased]`,
      `  reply invite from ada-cv: [erased]`,
      `  shortlist final#1 from ada-cv: [erased]`,
      `  shortlist final#2 from bob-cv: "Bob: solid, second interview"`,
    ]
  })
}

test "the same seed gives the same run" with scenarios {
  with_tool(() => {
    script = ada_story.utf8_lossy()
    expect run_command("--seed 7", input: script) == run_command("--seed 7", input: script)
  })
}

test "a script's faults reach the network, until it turns them off" with scenarios {
  script = """
    devices a b
    apply a cv ada Hello
    faults loss 100
    run 6
    faults crash 100
    run 2
    faults replay 100
    offline a
    run 1
    faults
    run 1
    show b
    """

  expect_output(script, """
    ran 6 ticks: 2 packets sent, 2 lost, 0 replayed, 0 crashes
    ran 2 ticks: 0 packets sent, 0 lost, 0 replayed, 4 crashes
    ran 1 tick: 1 packet sent, 0 lost, 1 replayed, 0 crashes
    ran 1 tick: 0 packets sent, 1 lost, 0 replayed, 0 crashes
    b holds 1 record
      letter cv: "Hello"
    """)
}

test "another seed gives other faults" with scenarios {
  script = "devices a b\nfaults crash 50\n" + "run 100\n".repeat(10)
  with_tool(() => {
    expect run_command("--seed 7", input: script) != run_command("--seed 8", input: script)
  })
}

test "a roster lists the devices in the order of the script, even offline" with scenarios {
  expect_output(
    "devices office ben ana\noffline ben\nroster ben",
    """
      ben knows of 3 devices
        office: in service
        ben: in service
        ana: in service
      """,
  )
}

test "a new device starts with its sponsor's records, and gets the rest" with scenarios {
  script = """
    devices office ben
    apply office cv ada "I write compilers"
    settle
    offline ben
    note ben call cv "Call Ada"
    join office dan
    show dan
    roster ben
    online ben
    settle
    roster ben
    show dan
    offline dan
    forget ben ada
    settle
    report office
    """

  expect_output(script, """
    dan holds 1 record
      letter cv: "I write compilers"
    ben knows of 2 devices
      office: in service
      ben: in service
    ben knows of 3 devices
      office: in service
      ben: in service
      dan: in service
    dan holds 2 records
      letter cv: "I write compilers"
      note call from cv: "Call Ada"
    office knows of 1 erasure
      marker {first_id} (ada): incomplete, waiting for dan
        erased letter cv
        erased note call
    """)
}

test "an erasure waits for a device that was set up offline" with scenarios {
  script = """
    devices office ben
    apply office cv ada "I write compilers"
    settle
    offline ben
    forget office ada
    join ben dan
    offline dan
    note dan call cv "Call Ada"
    settle
    report office
    online ben
    settle
    report office
    online dan
    settle
    report office
    show dan
    """

  expect_output(script, """
    office knows of 1 erasure
      marker {first_id} (ada): incomplete, waiting for ben
        erased letter cv
    office knows of 1 erasure
      marker {first_id} (ada): incomplete, waiting for dan
        erased letter cv
    office knows of 1 erasure
      marker {first_id} (ada): complete, confirmed by every device
        erased letter cv
        erased note call
    dan holds 2 records
      letter cv: [erased]
      note call from cv: [erased]
    """)
}

test "a device that's set up after the marker starts as having confirmed" with scenarios {
  script = """
    devices office ben
    apply office cv ada "I write compilers"
    apply office cv2 bob "I run data centres"
    shortlist office final cv "Ada: hire" cv2 "Bob: second interview"
    settle
    forget office ada
    join office dan
    show dan
    report dan
    settle
    join ben eve
    offline eve
    settle
    report office
    """

  expect_output(script, """
    dan holds 3 records
      letter cv: [erased]
      letter cv2: "I run data centres"
      shortlist final#1 from cv: [erased]
      shortlist final#2 from cv2: "Bob: second interview"
    dan knows of 1 erasure
      marker {first_id} (ada): incomplete, waiting for office, ben
        erased letter cv
        erased shortlist final#1
    office knows of 1 erasure
      marker {first_id} (ada): complete, confirmed by every device
        erased letter cv
        erased shortlist final#1
    """)
}

test "an erasure is closed without a retired device, and complete once it's wiped" with scenarios {
  script = """
    devices office ben cleo
    apply office cv ada "I write compilers"
    settle
    offline ben
    offline cleo
    apply office cv2 bob "I run data centres"
    retire office ben
    forget office ada
    settle
    report office
    online cleo
    settle
    report cleo
    roster cleo
    show office
    show ben
    online ben
    settle
    report cleo
    show ben
    """

  expect_output(script, """
    office knows of 1 erasure
      marker {first_id} (ada): incomplete, waiting for ben (retired), cleo
        erased letter cv
    cleo knows of 1 erasure
      marker {first_id} (ada): closed, but not confirmed by ben (retired)
        erased letter cv
    cleo knows of 3 devices
      office: in service
      ben: retired
      cleo: in service
    office holds 2 records
      letter cv: [erased]
      letter cv2: "I run data centres"
    ben (offline) holds 1 record
      letter cv: "I write compilers"
    cleo knows of 1 erasure
      marker {first_id} (ada): complete, confirmed by every device
        erased letter cv
    ben (wiped) holds 0 records
    """)
}

test "a wiped device passes on its request, and news of the device that it set up" with scenarios {
  script = """
    devices office ben
    apply office cv ada "I write compilers"
    apply office cv2 bob "I run data centres"
    settle
    offline ben
    join ben dan
    offline dan
    forget ben ada
    retire office ben
    forget office bob
    settle
    report office
    online ben
    settle
    report office
    roster office
    """

  expect_output(script, """
    office knows of 1 erasure
      marker {second_id} (bob): closed, but not confirmed by ben (retired)
        erased letter cv2
    office knows of 2 erasures
      marker {second_id} (bob): incomplete, waiting for dan
        erased letter cv2
      marker {first_id} (ada): incomplete, waiting for dan
        erased letter cv
    office knows of 3 devices
      office: in service
      ben: wiped
      dan: in service
    """)
}

test "a wiped device passes on its request, even if another has it already" with scenarios {
  script = """
    devices office ben cleo
    apply office cv ada A
    apply office cv2 bob B
    settle
    offline office
    forget ben ada
    retire cleo ben
    settle
    show ben
    offline cleo
    online office
    settle
    roster office
    show office
    """

  expect_output(script, """
    ben (wiped) holds 0 records
    office knows of 3 devices
      office: in service
      ben: wiped
      cleo: in service
    office holds 2 records
      letter cv: [erased]
      letter cv2: "B"
    """)
}

test "only a device that has been heard of can be retired" with scenarios {
  expect_mistake(
    "devices office ben\njoin ben dan\nretire office dan\n",
    "line 3: office hasn't heard of dan",
  )
}

test "retiring twice is harmless, and a wiped device can't be written on" with scenarios {
  script = """
    devices office ben
    retire office ben
    retire office ben
    settle
    roster office
    apply ben cv ada "I write compilers"
    """

  expect_mistake(
    script,
    "line 6: ben has been wiped for good",
    printed: "office knows of 2 devices\n  office: in service\n  ben: wiped\n",
  )
}

test "a wiped device takes no orders, and its name stays used" with scenarios {
  start = "devices a b\napply b cv ada x\nretire a b\nsettle\nretire a b\n"
  order = each(
    "letter b l ada x",
    "reapply b cv2 cv",
    "note b n cv x",
    "forget b ada",
    "report b",
    "join b c",
    "retire b a",
    "roster b",
  )

  expect_mistake(start + order, "line 6: b has been wiped for good")
  expect_mistake("{start}crash b\n{order}", "line 7: b has crashed, and has been wiped for good")
  expect_mistake(start + "join a b", "line 6: 'b' is registered twice")
}

test "two devices that retire each other are both wiped, queues and all" with scenarios {
  script = """
    devices a b c
    offline c
    apply a cv ada Hello
    apply b cv2 bob Hello
    retire a b
    retire b a
    settle
    replay
    offline a
    show a
    show b
    offline b
    online c
    online a
    settle
    roster c
    show c
    """

  with_tool(() => {
    expect run_command("", input: script).stdout.lines()[1..] == [
      "a (wiped) holds 0 records",
      "b (wiped) holds 0 records",
      "c knows of 3 devices",
      "  a: wiped",
      "  b: wiped",
      "  c: in service",
      "c holds 0 records",
    ]
  })
}

test "a closed erasure names each retired device, in the order of the script" with scenarios {
  script = """
    devices office ben
    apply office cv ada Hello
    join ben dan
    join office ana
    settle
    offline dan
    offline ana
    retire office ana
    retire office dan
    forget office ada
    settle
    report office
    """

  expect_output(script, """
    office knows of 1 erasure
      marker {first_id} (ada): closed, but not confirmed by dan (retired), ana (retired)
        erased letter cv
    """)
}

test "a retired device's record is passed on to one that missed it" with scenarios {
  script = """
    devices office ben cleo
    offline cleo
    apply ben cv ada "I write compilers"
    settle
    retire office ben
    settle
    crash ben
    online cleo
    settle
    show cleo
    forget cleo ada
    settle
    report office
    show ben
    """

  expect_output(script, """
    cleo holds 1 record
      letter cv: "I write compilers"
    office knows of 1 erasure
      marker {first_id} (ada): complete, confirmed by every device
        erased letter cv
    ben (wiped) holds 0 records
    """)
}

test "a retired device's record is passed on even if it comes after the news" with scenarios {
  script = """
    devices office ben cleo
    offline cleo
    apply ben cv ada Hello
    run 2
    offline ben
    retire office ben
    settle
    show office
    """

  expect_output(script, """
    ran 2 ticks: 1 packet sent, 0 lost, 0 replayed, 0 crashes
    office holds 1 record
      letter cv: "Hello"
      queued for cleo:
        letter cv: "Hello"
    """)
}

test "a new device passes on a retired one's records, without forgotten text" with scenarios {
  script = """
    devices office ben cleo
    offline cleo
    apply ben cv ada Secret
    apply ben cv2 bob Hello
    settle
    retire office ben
    apply office cv3 cyd Also
    forget office ada
    join office dan
    offline office
    offline ben
    show dan
    retire dan office
    online cleo
    settle
    show cleo
    """

  expect_output(script, """
    dan holds 3 records
      letter cv: [erased]
      letter cv2: "Hello"
      letter cv3: "Also"
      queued for cleo:
        letter cv: [erased]
        letter cv2: "Hello"
    cleo holds 3 records
      letter cv: [erased]
      letter cv2: "Hello"
      letter cv3: "Also"
    """)
}

test "a device that joins later gets a wiped device's records from any other" with scenarios {
  script = """
    devices office ben cleo
    offline cleo
    apply ben cv ada Hello
    settle
    retire office ben
    settle
    join cleo dan
    settle
    show dan
    """

  // Dan passes it on in turn, to Cleo, who is still offline.
  expect_output(script, """
    dan holds 1 record
      letter cv: "Hello"
      queued for cleo:
        letter cv: "Hello"
    """)
}

test "a request survives if just an erased record left the lost laptop" with scenarios {
  script = """
    devices office ben cleo
    offline office
    apply ben cv ada Secret
    settle
    offline cleo
    online office
    forget ben ada
    faults loss 50
    run 4
    offline ben
    online cleo
    settle
    show office
    report office
    retire office ben
    settle
    show cleo
    report cleo
    """

  // With this seed, the marker is lost and the erased letter gets through.
  with_tool(() => {
    expect run_command("--seed 2", input: script).stdout.lines()[1..] == [
      `office holds 1 record`,
      `  letter cv: [erased]`,
      `office knows of 0 erasures`,
      `cleo holds 1 record`,
      `  letter cv: [erased]`,
      `cleo knows of 1 erasure`,
      `  marker 8b55c6610d34bec5 (ada): closed, but not confirmed by ben (retired)`,
      `    erased letter cv`,
    ]
  })
}

test "one empty slot keeps two people's requests alive" with scenarios {
  script = """
    devices office ben
    apply office cv ada A
    apply office cv2 bob B
    settle
    note ben n cv,cv2 N
    forget ben ada
    forget ben bob
    faults loss 50
    run 3
    offline ben
    retire office ben
    settle
    show office
    """

  // With this seed, the note's empty slot is all that leaves Ben's laptop.
  expected = """
    ran 3 ticks: 3 packets sent, 1 lost, 0 replayed, 0 crashes
    office holds 3 records
      letter cv: [erased]
      letter cv2: [erased]
      note n from cv,cv2: [erased]
    """

  expect_output(script, expected, seed: 2)
}

test "an empty slot stands for a person's old id and their fresh one" with scenarios {
  script = """
    devices office ben cleo
    apply office cv ada Old
    settle
    offline cleo
    forget cleo ada
    apply office cv2 ada New
    settle
    note ben n cv,cv2 N
    forget ben ada
    faults loss 50
    run 3
    offline ben
    retire office ben
    retire office cleo
    settle
    show office
    """

  // With this seed, the note's empty slot is all that leaves Ben's laptop.
  expected = """
    ran 3 ticks: 3 packets sent, 1 lost, 0 replayed, 0 crashes
    office holds 3 records
      letter cv: [erased]
      letter cv2: [erased]
      note n from cv,cv2: [erased]
    """

  expect_output(script, expected, seed: 1)
}

test "an empty slot stands for its own request, beside one from another slot" with scenarios {
  script = """
    devices office ben cleo
    apply office cv ada A
    apply office cv2 bob B
    settle
    offline office
    note cleo m cv M
    forget cleo ada
    faults loss 50
    run 3
    offline cleo
    settle
    note ben n cv,cv2 N
    forget ben bob
    online office
    run 3
    offline ben
    retire office ben
    retire office cleo
    settle
    show office
    """

  // With this seed, each laptop gets just one empty slot out before it's lost.
  expected = """
    ran 3 ticks: 3 packets sent, 1 lost, 0 replayed, 0 crashes
    ran 3 ticks: 3 packets sent, 2 lost, 0 replayed, 0 crashes
    office holds 3 records
      letter cv: [erased]
      letter cv2: [erased]
      note n from cv,cv2: [erased]
    """

  expect_output(script, expected, seed: 16)
}

test "an empty slot doesn't stand for someone who didn't ask" with scenarios {
  script = """
    devices office ben
    apply office cv ada A
    apply office cv2 bob B
    settle
    note ben n cv,cv2 N
    forget ben bob
    faults loss 50
    run 4
    offline ben
    report office
    retire office ben
    settle
    show office
    """

  // With this seed, the note's empty slot is all that leaves Ben's laptop.
  expected = """
    ran 4 ticks: 3 packets sent, 1 lost, 0 replayed, 0 crashes
    office knows of 0 erasures
    office holds 3 records
      letter cv: "A"
      letter cv2: [erased]
      note n from cv,cv2: [erased]
    """

  expect_output(script, expected, seed: 4)
}

test "a reapplication travels as a letter with no sources" with scenarios {
  script = """
    devices office ben
    apply office cv ada "I write compilers"
    reapply office cv2 cv
    settle
    show ben
    """

  expect_output(script, """
    ben holds 2 records
      letter cv: "I write compilers"
      letter cv2: "I write compilers"
    """)
}

test "any letter can be used again offline, and the copy can be quoted" with scenarios {
  script = """
    devices office ben
    apply office cv ada "I write compilers"
    letter office newer ada "I write databases too"
    settle
    offline ben
    reapply ben cv2 newer
    reapply ben cv3 cv2
    reply ben invite cv3 "Come on Monday"
    show ben
    """

  expect_output(script, """
    ben (offline) holds 5 records
      letter cv: "I write compilers"
      letter newer: "I write databases too"
      letter cv2: "I write databases too"
      letter cv3: "I write databases too"
      reply invite from cv3: "> I write databases too / Come on Monday"
      queued for office:
        letter cv2: "I write databases too"
        letter cv3: "I write databases too"
        reply invite from cv3: "> I write databases too / Come on Monday"
    """)
}

test "a reapplication is its candidate's own, and is erased with them" with scenarios {
  script = """
    devices office ben
    apply office cv ada "I write compilers"
    apply office bob-cv bob "I run data centres"
    reapply office cv2 cv
    reapply office bob-cv2 bob-cv
    shortlist office final cv,cv2 "Ada: hire" bob-cv2 "Bob: maybe"
    settle
    forget ben ada
    settle
    report office
    show office
    """

  expect_output(script, """
    office knows of 1 erasure
      marker {first_id} (ada): complete, confirmed by every device
        erased letter cv
        erased letter cv2
        erased shortlist final#1
    office holds 5 records
      letter cv: [erased]
      letter bob-cv: "I run data centres"
      letter cv2: [erased]
      letter bob-cv2: "I run data centres"
      shortlist final#1 from cv,cv2: [erased]
      shortlist final#2 from bob-cv2: "Bob: maybe"
    """)
}

test "a new device can reapply with a wiped device's letter" with scenarios {
  script = """
    devices office ben
    apply ben cv ada "I write compilers"
    settle
    retire office ben
    settle
    join office cleo
    reapply cleo cv2 cv
    settle
    show office
    """

  expect_output(script, """
    office holds 2 records
      letter cv: "I write compilers"
      letter cv2: "I write compilers"
    """)
}

test "only a letter can be used to reapply" with scenarios {
  verb = each("note", "reply", "shortlist")
  script = """
    devices office
    apply office cv ada "I write compilers"
    {verb} office thought cv "Strong"
    reapply office cv2 thought
    show office
    """

  expect_mistake(script, "line 4: 'thought' isn't a letter")
}

test "a device can't reapply with a letter that hasn't reached it" with scenarios {
  script = """
    devices office ben
    apply office cv ada "I write compilers"
    show ben
    reapply ben cv2 cv
    show ben
    """

  expect_mistake(script, "line 4: ben doesn't have 'cv'", printed: "ben holds 0 records\n")
}

test "an erased letter can't be used to reapply" with scenarios {
  script = """
    devices office
    apply office cv ada "I write compilers"
    forget office ada
    settle
    reapply office cv2 cv
    show office
    """

  expect_mistake(script, "line 5: 'cv' has been erased, so there are no words to use")
}

test "a copy that's made before the marker arrives is erased with its letter" with scenarios {
  script = """
    devices office ben
    apply office cv ada "I write compilers"
    settle
    offline ben
    forget office ada
    settle
    reapply ben cv2 cv
    reapply ben cv3 cv2
    reply ben invite cv3 "Come on Monday"
    online ben
    settle
    report office
    show ben
    """

  expect_output(script, """
    office knows of 1 erasure
      marker {first_id} (ada): complete, confirmed by every device
        erased letter cv
        erased letter cv2
        erased letter cv3
        erased reply invite
    ben holds 4 records
      letter cv: [erased]
      letter cv2: [erased]
      letter cv3: [erased]
      reply invite from cv3: [erased]
    """)
}

test "a letter can't be used to reapply between the marker and the sweep" with scenarios {
  script = """
    devices office ben
    apply office cv ada "I write compilers"
    settle
    forget office ada
    reapply office cv2 cv
    show office
    """

  expect_mistake(script, "line 5: 'cv' has been erased, so there are no words to use")
}

test "a marker stops only its own letters from being used, on a device that has it" with scenarios {
  script = """
    devices office ben
    apply office cv ada Old
    apply office bob-cv bob B
    settle
    offline ben
    forget office ada
    reapply office bob-cv2 bob-cv
    apply office fresh ada New
    reapply office fresh2 fresh
    settle
    reapply ben cv2 cv
    online ben
    settle
    show office
    """

  expect_output(script, """
    office holds 6 records
      letter cv: [erased]
      letter bob-cv: "B"
      letter bob-cv2: "B"
      letter fresh: "New"
      letter fresh2: "New"
      letter cv2: [erased]
    """)
}

test "a fresh application revives no old letter, and its own can be used again" with scenarios {
  script = """
    devices office ben
    apply office cv ada Secret
    settle
    offline ben
    forget office ada
    apply ben fresh ada "Hello again"
    reapply ben fresh2 fresh
    reapply ben cv2 cv
    letter ben more ada "And also"
    online ben
    settle
    show office
    """

  expect_output(script, """
    office holds 5 records
      letter cv: [erased]
      letter fresh: "Hello again"
      letter fresh2: "Hello again"
      letter cv2: [erased]
      letter more: "And also"
    """)
}

test "a report lists erasures and passages in the order that they reached its device"
    with scenarios {
  script = """
    devices office ben
    apply office cv ada A
    apply office bob-cv bob B
    settle
    offline ben
    note ben both bob-cv,cv,cv N
    shortlist office final cv X bob-cv Y cv Z
    online ben
    settle
    forget office bob
    forget office ada
    settle
    join ben dan
    report office
    report dan
    """

  expect_output(script, """
    office knows of 2 erasures
      marker {second_id} (bob): complete, confirmed by every device
        erased letter bob-cv
        erased shortlist final#2
        erased note both
      marker {first_id} (ada): complete, confirmed by every device
        erased letter cv
        erased shortlist final#1
        erased shortlist final#3
        erased note both
    dan knows of 2 erasures
      marker {second_id} (bob): complete, confirmed by every device
        erased letter bob-cv
        erased note both
        erased shortlist final#2
      marker {first_id} (ada): complete, confirmed by every device
        erased letter cv
        erased note both
        erased shortlist final#1
        erased shortlist final#3
    """)
}

test "a crash before the sweep keeps the request, and a late note is erased at once"
    with scenarios {
  script = """
    devices office ben
    apply office cv ada A
    settle
    offline office
    forget office ada
    note office late cv N
    report office
    crash office
    settle
    show office
    restart office
    settle
    report office
    """

  expect_output(script, """
    office knows of 1 erasure
      marker {first_id} (ada): incomplete, waiting for office, ben
        erased note late
    office (crashed) holds 2 records
      letter cv: "A"
      note late from cv: [erased]
      queued for ben:
        note late from cv: [erased]
    office knows of 1 erasure
      marker {first_id} (ada): incomplete, waiting for ben
        erased letter cv
        erased note late
    """)
}

test "what's written after an erasure is kept, unless it's under the old id" with scenarios {
  script = """
    devices office
    apply office cv ada A
    apply office bob-cv bob $'One\\nTwo'
    shortlist office final cv X bob-cv Y
    forget office ada
    settle
    note office rest final N
    letter office more ada M
    apply office fresh ada F
    reply office invite bob-cv,fresh R
    show office
    """

  expect_output(script, """
    office holds 7 records
      letter cv: [erased]
      letter bob-cv: "One / Two"
      shortlist final#1 from cv: [erased]
      shortlist final#2 from bob-cv: "Y"
      note rest from final#2: "N"
      letter more: [erased]
      letter fresh: "F"
      reply invite from bob-cv,fresh: "> One / > Two / > F / R"
    """)
}

test "a request doesn't reach a device by way of a wiped one" with scenarios {
  script = """
    devices office ben cleo
    apply office cv ada A
    settle
    retire office ben
    settle
    offline cleo
    forget office ada
    settle
    offline office
    online cleo
    settle
    report cleo
    show cleo
    online office
    settle
    report cleo
    """

  expect_output(script, """
    cleo knows of 0 erasures
    cleo holds 1 record
      letter cv: "A"
    cleo knows of 1 erasure
      marker {first_id} (ada): complete, confirmed by every device
        erased letter cv
    """)
}

test "a mistake stops a script in a file, and what it printed before stands" with scenarios {
  script = """
    devices office
    apply office cv ada A
    apply office bob-cv bob B
    roster office
    shortlist office final cv X cv,bob-cv Y
    show office
    """

  with_tool(() => {
    write_file("story.txt", script)
    expect run_command("story.txt") == CommandResult {
      exit_code: 1,
      stdout: "office knows of 1 device\n  office: in service\n",
      stderr: "forget: line 5: entry 2 draws on more than one candidate\n",
    }
  })
}
