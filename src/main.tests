// These tests run the real main on a simulated machine. Those here are about the command and its
// files. The rest are in scenes/, with a file for each subject, and use the helpers below.
import server/scenarios { CommandResult, read_file, run_command, write_file }
import ./fixtures { day, example_file }

// Runs a scene on 2026-01-01, with the example's publishers and a book called salt.
pub fn with_tool(scene: fn()) {
  scenarios.run(main, autostart: false, files: [("publishers.txt", example_file)], () => {
    go_to_day(1)
    _ = rounds("add salt --title Salt --author Ida --genres Literary")
    scene()
  })
}

pub fn go_to_day(number: Int) {
  scenarios.move_clock(day(number).start_of_day() + 12h - Clock.now())
}

// Runs a command that has to be refused and to change nothing, and returns the reason.
pub fn refusal(arguments: Str) -> Text {
  before = read_file("records.json")
  outcome = run_command(arguments)
  expect outcome.exit_code == 1 and outcome.stdout == ""
  expect read_file("records.json") == before
  outcome.stderr.trim_prefix("rounds: ").trim_end()
}

// Runs a command that has to succeed, and returns what it prints.
pub fn rounds(arguments: Str) -> Text {
  outcome = run_command(arguments)
  expect outcome.stderr == ""
  expect outcome.exit_code == 0
  outcome.stdout
}

test "the editors are listed" with scenarios {
  with_tool(() => {
    expect rounds("editors").lines()[0]
      == "ann   Ann Lee     Tern Books (Harbor House)  usually takes 28 days"
    expect rounds("--help").contains("usage")
  })
}

test "a publishers file that's missing or wrong is reported" with scenarios {
  with_tool(() => {
    write_file("publishers.txt", "agent: M\npublisher: P\n")
    expect run_command("editors") == CommandResult {
      exit_code: 2,
      stderr: "rounds: publishers.txt, line 2: P needs a `rule:` line next\n",
    }

    scenarios.remove_file("publishers.txt")
    expect run_command("editors")
      == CommandResult { exit_code: 2, stderr: "rounds: publishers.txt: no such file or folder\n" }
  })
}

test "a reader that goes away ends the tool with 141" with scenarios {
  with_tool(() => {
    process = scenarios.start_command("editors")
    process.close_output()
    expect process.wait_for_exit(1m) == 141
  })
}

test "today is the local date" with scenarios {
  with_tool(() => {
    expect rounds("TZ=NZDT-13 revised salt") == "#1 2026-01-02 revised\n"
  })
}

test "damaged records are reported and left alone" with scenarios {
  with_tool(() => {
    _ = rounds("submit salt ann")
    _ = rounds("declined salt ann")
    saved = read_file("records.json") else panic("it was saved")
    damaged =
      each("", saved.first_bytes(90), saved.replace(`"declined": "ann"`, `"declined": "ben"`))
    write_file("records.json", damaged)
    outcome = run_command("revised salt")
    expect outcome.exit_code == 2 and outcome.stderr.starts_with("rounds: records.json is damaged")
    expect read_file("records.json") == damaged
  })
}

test "an editor who has seen a book can't vanish from the publishers file" with scenarios {
  with_tool(() => {
    _ = rounds("submit salt ann")
    write_file("publishers.txt", example_file.replace("editor: ann", "editor: annie"))
    outcome = run_command("submit salt annie")
    expect outcome.exit_code == 2 and outcome.stderr.contains("ann, who isn't in publishers.txt")
  })
}

test "nor can an editor who has declined a book vanish from it" with scenarios {
  with_tool(() => {
    _ = rounds("submit salt ann")
    _ = rounds("declined salt ann")
    write_file("publishers.txt", example_file.replace("editor: ann", "editor: annie"))
    outcome = run_command(each("run", "submit salt annie"))
    expect outcome.exit_code == 2 and outcome.stderr.contains("ann, who isn't in publishers.txt")
  })
}

test "names may have spaces and be in any script" with scenarios {
  with_tool(() => {
    _ = rounds("add 'Café noir' --title Noir --author 'علی\u{200c}رضا'")
    _ = rounds("submit 'CAFÉ NOIR' dev --on 2025-01-01")
    expect rounds("run").contains("(then: rounds sent 'café noir' NUMBER)")
  })
}
