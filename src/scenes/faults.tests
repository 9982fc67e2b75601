// The faults that a script and a seed choose, and the story in stories/ under them.
import server/scenarios { run_command }
import ../main { expect_output, with_tool }

const ada_story: [u8] = embed "../../stories/ada.txt"

test "Ada's story ends the same way under any seed's faults" with scenarios {
  seed = each(1..=20)
  with_tool(() => {
    result = run_command("--seed {seed}", input: ada_story.utf8_lossy())
    expect result.exit_code == 0
    expect result.stdout.contains("(ada): incomplete, waiting for ben\n")
    expect result.stdout.contains("(ada): complete, confirmed by every device\n")

    (_, some(ending)) = result.stdout.cut_text("ben holds 7 records\n") else panic("ben is shown")
    expect ending.lines().sorted() == [
      `  letter ada-cv: [erased]`,
      `  letter bob-cv: "I run data centres"`,
      `  letter new-cv: "Now I write databases"`,
      `  note reminder from train-note: [erased]`,
      `  note train-note from invite: [erased]`,
      `  reply invite from ada-cv: [erased]`,
      `  shortlist final#1 from ada-cv: [erased]`,
      `  shortlist final#2 from bob-cv: "Bob: solid, second interview"`,
    ]
  })
}

test "the same seed gives the same run" with scenarios {
  with_tool(() => {
    script = ada_story.utf8_lossy()
    expect run_command("--seed 7", input: script) == run_command("--seed 7", input: script)
  })
}

test "a script's faults reach the network, until it turns them off" with scenarios {
  script = """
    devices a b
    apply a cv ada Hello
    faults loss 100
    run 6
    faults crash 100
    run 2
    faults replay 100
    offline a
    run 1
    faults
    run 1
    show b
    """

  expect_output(script, """
    ran 6 ticks: 2 packets sent, 2 lost, 0 replayed, 0 crashes
    ran 2 ticks: 0 packets sent, 0 lost, 0 replayed, 4 crashes
    ran 1 tick: 1 packet sent, 0 lost, 1 replayed, 0 crashes
    ran 1 tick: 0 packets sent, 1 lost, 0 replayed, 0 crashes
    b holds 1 record
      letter cv: "Hello"
    """)
}

test "another seed gives other faults" with scenarios {
  script = "devices a b\nfaults crash 50\n" + "run 100\n".repeat(10)
  with_tool(() => {
    expect run_command("--seed 7", input: script) != run_command("--seed 8", input: script)
  })
}
