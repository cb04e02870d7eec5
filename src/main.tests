// These tests run the real main on a simulated machine.
import server/scenarios { CommandResult, run_command, write_file }

const example: [u8] = embed "../example/publishers.txt"

fn with_tool(scene: fn()) {
  scenarios.run(main, autostart: false, files: [("publishers.txt", example)], scene)
}

// Runs a command that has to succeed, and returns what it prints.
fn rounds(arguments: Str) -> Text {
  outcome = run_command(arguments)
  expect outcome.stderr == ""
  expect outcome.exit_code == 0
  outcome.stdout
}

test "the editors are listed" with scenarios {
  with_tool(() => {
    expect rounds("editors").starts_with("ann   Ann Lee     Tern Books (Harbor House)")
    expect rounds("--help").contains("usage")
  })
}

test "a publishers file that's missing or wrong is reported" with scenarios {
  with_tool(() => {
    write_file("publishers.txt", "agent: M\npublisher: P\n")
    expect run_command("editors") == CommandResult {
      exit_code: 2,
      stderr: "rounds: publishers.txt, line 2: P needs a `rule:` line next\n",
    }

    scenarios.remove_file("publishers.txt")
    expect run_command("editors")
      == CommandResult { exit_code: 2, stderr: "rounds: publishers.txt: no such file or folder\n" }
  })
}

test "a reader that goes away ends the tool with 141" with scenarios {
  with_tool(() => {
    process = scenarios.start_command("editors")
    process.close_output()
    expect process.wait_for_exit(1m) == 141
  })
}
