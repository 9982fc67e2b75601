// These tests run the real main on a simulated machine.
import server/scenarios { CommandResult, run_command }

fn with_tool(scene: fn()) {
  scenarios.run(main, autostart: false, files: [("story", "devices a\nshow a\n")], scene)
}

fn expect_output(script: Str, expected: Str) {
  with_tool(() => {
    expect run_command("", input: script) == CommandResult { stdout: "{expected}\n" }
  })
}

test "records reach the devices that are online, and stay queued for the others" with scenarios {
  script = """
    devices office ana ben
    offline ben
    apply office cv ada "I write compilers"
    run 10
    reply ana invite cv "Come on Monday"
    shortlist ana final cv,invite Strong
    show ana
    """

  expect_output(script, """
    ran 10 ticks: 2 packets sent, 0 lost, 0 replayed, 0 crashes
    ana holds 3 records
      letter cv: "I write compilers"
      reply invite from cv: "> I write compilers / Come on Monday"
      shortlist final#1 from cv,invite: "Strong"
      queued for office:
        reply invite from cv: "> I write compilers / Come on Monday"
        shortlist final#1 from cv,invite: "Strong"
      queued for ben:
        reply invite from cv: "> I write compilers / Come on Monday"
        shortlist final#1 from cv,invite: "Strong"
    """)
}

test "a candidate's text can't send escape codes to the terminal" with scenarios {
  expect_output(
    "devices a\napply a cv ada $'\\x1b[2J'\nshow a",
    "a holds 1 record\n  letter cv: \"\u{fffd}[2J\"",
  )
}

table Slip       | line: Str                       | message: Str {
  second_roster  | "devices d"                     | "the devices are already registered"
  unknown_device | "show d"                        | "there's no device named 'd'"
  unknown_record | "note a n memo x"               | "there's no record named 'memo'"
  reused_name    | "note a cv1 cv2 x"              | "there's already a record named 'cv1'"
  stranger       | "letter a l cyd x"              | "'cyd' hasn't applied"
  not_arrived    | "note b n cv1 x"                | "b doesn't have 'cv1'"
  no_such_entry  | "note a n cv1#2 x"              | "a doesn't have 'cv1#2'"
  mixed_entry    | "shortlist a s cv1 x cv1,cv2 y" | "entry 2 draws on more than one candidate"
  crashed        | "apply c cv3 cyd x"             | "c has crashed, and needs a restart"
  bad_syntax     | "run"                           | "expected: run TICKS"
}

test "a mistake stops the script, and names its line" with scenarios {
  slip = each(Slip.all)
  script = "devices a b c\napply a cv1 ada x\napply a cv2 bob x\n\ncrash c\n{slip.line}\nshow a\n"
  with_tool(() => {
    expect run_command("", input: script)
      == CommandResult { exit_code: 1, stderr: "forget: line 6: {slip.message}\n" }
  })
}

test "a script begins by registering each device once" with scenarios {
  with_tool(() => {
    expect run_command("", input: "settle").stderr
      == "forget: line 1: a script begins with: devices DEVICE...\n"
    expect run_command("", input: "devices a b a").stderr
      == "forget: line 1: 'a' is registered twice\n"
  })
}

test "a script can be a file, or empty" with scenarios {
  with_tool(() => {
    expect run_command("story") == CommandResult { stdout: "a holds 0 records\n" }
    expect run_command("", input: "") == CommandResult {}
    expect run_command("x")
      == CommandResult { exit_code: 2, stderr: "forget: \"x\": no such file or folder\n" }
  })
}
