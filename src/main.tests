// These tests run the real main on a simulated machine. Those here are about reading a script and
// printing. Those in scenes/ are about the devices, a subject to a file, and use the same helpers.
import server/scenarios { CommandResult, run_command, write_file }

// With the default seed, these are the ids that the first and the second applicant are given.
pub const first_id = "458df629d8b843a8"
pub const second_id = "d14224b2094538be"

pub fn with_tool(scene: fn()) { scenarios.run(main, autostart: false, scene) }

pub fn expect_output(script: Str, expected: Str, seed: Int? = none) {
  args = if seed is some(number) { "--seed {number}" } else { "" }
  with_tool(() => {
    expect run_command(args, input: script) == CommandResult { stdout: "{expected}\n" }
  })
}

// `mistake` begins with the line's number, and `printed` is all that the script prints before it.
pub fn expect_mistake(script: Str, mistake: Str, printed: Str = "") {
  with_tool(() => {
    expect run_command("", input: script)
      == CommandResult { exit_code: 1, stdout: printed, stderr: "forget: {mistake}\n" }
  })
}

test "a script can be a file, or empty" with scenarios {
  with_tool(() => {
    write_file("story", "devices a\nshow a\n")
    expect run_command("story") == CommandResult { stdout: "a holds 0 records\n" }
    expect run_command("", input: "") == CommandResult {}
    expect run_command("missing.txt")
      == CommandResult { exit_code: 2, stderr: "forget: \"missing.txt\": no such file or folder\n" }
  })
}

test "a script begins by registering each device once" with scenarios {
  expect_mistake("settle", "line 1: a script begins with: devices DEVICE...")
  expect_mistake("devices a b a", "line 1: 'a' is registered twice")
}

table Slip        | line: Str                       | message: Str {
  devices_again   | "devices d"                     | "the devices are already registered"
  unknown_device  | "show d"                        | "there's no device named 'd'"
  unknown_record  | "note a n memo x"               | "there's no record named 'memo'"
  reused_name     | "note a cv1 cv2 x"              | "there's already a record named 'cv1'"
  stranger        | "letter a l cyd x"              | "'cyd' hasn't applied"
  not_arrived     | "note b n cv1 x"                | "b doesn't have 'cv1'"
  no_such_entry   | "note a n cv1#2 x"              | "a doesn't have 'cv1#2'"
  mixed_entry     | "shortlist a s cv1 x cv1,cv2 y" | "entry 2 draws on more than one candidate"
  crashed         | "apply c cv3 cyd x"             | "c has crashed, and needs a restart"
  crashed_report  | "report c"                      | "c has crashed, and needs a restart"
  crashed_request | "forget c ada"                  | "c has crashed, and needs a restart"
  crashed_roster  | "roster c"                      | "c has crashed, and needs a restart"
  crashed_join    | "join c d"                      | "c has crashed, and needs a restart"
  reused_device   | "join a b"                      | "'b' is registered twice"
  bad_device_name | "join a d,e"                    | "'d,e' can't be a name, which is one word with no , or #"
  crashed_retire  | "retire c a"                    | "c has crashed, and needs a restart"
  self_retirement | "retire a a"                    | "a can't retire itself"
  unknown_retiree | "retire a d"                    | "there's no device named 'd'"
  strange_request | "forget a cyd"                  | "'cyd' hasn't applied"
  unknown_letter  | "reapply a cv3 memo"            | "there's no record named 'memo'"
  two_letters     | "reapply a cv3 cv1,cv2"         | "there's no record named 'cv1,cv2'"
  reused_for_copy | "reapply a cv2 cv1"             | "there's already a record named 'cv2'"
  crashed_reapply | "reapply c cv3 cv1"             | "c has crashed, and needs a restart"
  bad_syntax      | "run"                           | "expected: run TICKS"
}

test "a mistake stops the script, and names its line" with scenarios {
  slip = each(Slip.all)
  script = "devices a b c\napply a cv1 ada x\napply a cv2 bob x\n\ncrash c\n{slip.line}\nshow a\n"
  expect_mistake(script, "line 6: {slip.message}")
}

test "a mistake stops a script in a file, and what it printed before stands" with scenarios {
  script = """
    devices office
    apply office cv ada A
    apply office bob-cv bob B
    roster office
    shortlist office final cv X cv,bob-cv Y
    show office
    """

  with_tool(() => {
    write_file("story.txt", script)
    expect run_command("story.txt") == CommandResult {
      exit_code: 1,
      stdout: "office knows of 1 device\n  office: in service\n",
      stderr: "forget: line 5: entry 2 draws on more than one candidate\n",
    }
  })
}

test "a candidate's text can't send escape codes to the terminal" with scenarios {
  expect_output(
    "devices a\napply a cv ada $'\\x1b[2J'\nshow a",
    "a holds 1 record\n  letter cv: \"\u{fffd}[2J\"",
  )
}
