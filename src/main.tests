// These tests run the real main on a simulated machine. Those here are about the command and its
// files. The rest are in scenes/, with a file for each subject, and use the helpers below.
import server/scenarios { CommandResult, read_file, run_command, write_file }
import ./fixtures { day, example_file }
import ./scenes/handwritten { sent_to_ann, sent_to_dev, write_history }
import ./scenes/setups { with_last_call, with_reminder_of_revision }

// Runs a scene on 2026-01-01, with the example's publishers and a book called salt.
pub fn with_tool(scene: fn()) {
  scenarios.run(main, autostart: false, files: [("publishers.txt", example_file)], () => {
    go_to_day(1)
    _ = rounds("add salt --title Salt --author Ida --genres Literary")
    scene()
  })
}

pub fn go_to_day(number: Int) {
  scenarios.move_clock(day(number).start_of_day() + 12h - Clock.now())
}

// Runs a command that has to be refused and to change nothing, and returns the reason.
pub fn refusal(arguments: Str) -> Text {
  before = read_file("records.json")
  outcome = run_command(arguments)
  expect outcome.exit_code == 1 and outcome.stdout == ""
  expect read_file("records.json") == before
  outcome.stderr.trim_prefix("rounds: ").trim_end()
}

// Runs a command that has to succeed, and returns what it prints.
pub fn rounds(arguments: Str) -> Text {
  outcome = run_command(arguments)
  expect outcome.stderr == ""
  expect outcome.exit_code == 0
  outcome.stdout
}

test "the editors are listed" with scenarios {
  with_tool(() => {
    expect rounds("editors").lines()[0]
      == "ann   Ann Lee     Tern Books (Harbor House)  usually takes 28 days"
    expect rounds("--help").contains("usage")
  })
}

test "a publishers file that's missing or wrong is reported" with scenarios {
  with_tool(() => {
    write_file("publishers.txt", "agent: M\npublisher: P\n")
    expect run_command("editors") == CommandResult {
      exit_code: 2,
      stderr: "rounds: publishers.txt, line 2: P needs a `rule:` line next\n",
    }

    scenarios.remove_file("publishers.txt")
    expect run_command("editors")
      == CommandResult { exit_code: 2, stderr: "rounds: publishers.txt: no such file or folder\n" }
  })
}

test "a reader that goes away ends the tool with 141" with scenarios {
  with_tool(() => {
    process = scenarios.start_command("editors")
    process.close_output()
    expect process.wait_for_exit(1m) == 141
  })
}

test "today is the local date" with scenarios {
  with_tool(() => {
    expect rounds("TZ=NZDT-13 revised salt") == "#1 2026-01-02 revised\n"
  })
}

test "damaged records are reported and left alone" with scenarios {
  with_tool(() => {
    _ = rounds("submit salt ann")
    _ = rounds("declined salt ann")
    saved = read_file("records.json") else panic("it was saved")
    damaged =
      each("", saved.first_bytes(90), saved.replace(`"declined": "ann"`, `"declined": "ben"`))
    write_file("records.json", damaged)
    outcome = run_command("revised salt")
    expect outcome.exit_code == 2 and outcome.stderr.starts_with("rounds: records.json is damaged")
    expect read_file("records.json") == damaged
  })
}

test "an editor who has seen a book can't vanish from the publishers file" with scenarios {
  with_tool(() => {
    _ = rounds("submit salt ann")
    write_file("publishers.txt", example_file.replace("editor: ann", "editor: annie"))
    outcome = run_command("submit salt annie")
    expect outcome.exit_code == 2 and outcome.stderr.contains("ann, who isn't in publishers.txt")
  })
}

test "nor can an editor who has declined a book vanish from it" with scenarios {
  with_tool(() => {
    _ = rounds("submit salt ann")
    _ = rounds("declined salt ann")
    write_file("publishers.txt", example_file.replace("editor: ann", "editor: annie"))
    outcome = run_command(each("run", "submit salt annie"))
    expect outcome.exit_code == 2 and outcome.stderr.contains("ann, who isn't in publishers.txt")
  })
}

test "a reminder is dated by when it was sent" with scenarios {
  with_tool(() => {
    _ = rounds("submit salt dev")
    go_to_day(12)
    _ = rounds("run")
    go_to_day(15)
    _ = rounds("sent salt 2 --on 2026-01-14")
    expect rounds("run").contains("reminded 2026-01-14")
  })
}

test "a reminder can't have been sent before its submission, even a struck one" with scenarios {
  with_tool(() => {
    _ = rounds("submit salt dev")
    go_to_day(12)
    _ = rounds("run")
    if each(false, true) { _ = rounds("strike salt 1") }
    expect refusal("sent salt 2 --on 2025-12-31")
      == "letter #2 can't have been sent before 2026-01-01"
    expect rounds("sent salt 2 --on 2026-01-01") == "#3 2026-01-01 sent letter #2\n"
  })
}

// Leaves notice #4 waiting. It was drafted on day 12, of an offer on day 10.
fn with_late_notice(scene: fn()) {
  with_tool(() => {
    _ = rounds("submit salt ann finn")
    go_to_day(12)
    _ = rounds("offered salt ann --on 2026-01-10")
    _ = rounds("run")
    scene()
  })
}

test "a notice can't have been sent before its offer, but can before its draft" with scenarios {
  with_late_notice(() => {
    expect refusal("sent salt 4 --on 2026-01-09")
      == "letter #4 can't have been sent before 2026-01-10"
    expect refusal("sent salt 4 1 --on 2026-01-09") == "#1 isn't a letter"
    expect refusal("sent salt 4 4 --on 2026-01-09") == "letter #4 has been sent already"
    expect rounds("sent salt 4 --on 2026-01-10") == "#5 2026-01-10 sent letter #4\n"
  })
}

test "a letter that was saved as sent too early still loads, and allows a strike" with scenarios {
  with_late_notice(() => {
    _ = rounds("sent salt 4 --on 2026-01-11")
    saved = read_file("records.json") else panic("it was saved")
    write_file("records.json", saved.replace("2026-01-11", "2026-01-09"))
    expect rounds("history salt").ends_with("#5 2026-01-09 sent letter #4\n")
    _ = rounds("strike salt {each(2, 3, 5)}")
  })
}

test "correcting a submission's date doesn't get its editor reminded again" with scenarios {
  with_tool(() => {
    _ = rounds("submit salt dev")
    go_to_day(20)
    _ = rounds("run")
    _ = rounds("sent salt 2")
    _ = rounds("strike salt 1")
    _ = rounds("submit salt dev --on 2026-01-02")
    output = rounds("run")
    expect not output.contains("a reminder to dev")
    expect output.contains("has had it 18 days, usually takes 10 days, reminded 2026-01-20")
  })
}

test "a letter about a struck entry is spent once she has answered what it stood for"
    with scenarios {
  with_tool(() => {
    _ = rounds("submit salt dev")
    _ = rounds("extend salt dev 2026-01-02")
    go_to_day(20)
    _ = rounds("run")
    _ = rounds("sent salt 3")
    _ = rounds("strike salt 2")
    if each(false, true) {
      _ = rounds("strike salt 1")
      _ = rounds("submit salt dev --on 2026-01-02")
    }

    _ = rounds("invited salt dev --on 2026-01-03")
    _ = rounds("submit salt dev --on 2026-01-04 --anyway")
    output = rounds("run")
    expect output.contains("a reminder to dev") and not output.contains("reminded")
  })
}

test "a resubmission that's recorded again keeps its letters, even if the reply before it is too"
    with scenarios {
  with_reminder_of_revision(() => {
    _ = rounds("strike salt 4")
    if each(false, true) {
      _ = rounds("strike salt 3")
      _ = rounds("invited salt dev --on 2026-01-06")
    }

    _ = rounds("submit salt dev --on 2026-01-11")
    output = rounds("run")
    expect output.contains(", reminded 2026-01-30\n") and not output.contains("Letters to send")

    _ = rounds("withdraw salt dev --on 2026-01-12")
    _ = rounds("submit salt dev --on 2026-01-13")
    expect not rounds("run").contains("reminded")
  })
}

test "a struck resubmission's letter is spent by a reply on or after the day that it went out"
    with scenarios {
  with_reminder_of_revision(() => {
    for number in [6, 4, 3] { _ = rounds("strike salt {number}") }
    _ = rounds("sent salt 5 --on 2026-01-22")
    (on, is_kept) = each(("2026-01-21", true), ("2026-01-22", false))
    _ = rounds("invited salt dev --on {on}")
    _ = rounds("submit salt dev --on {on} --anyway")
    expect rounds("run").contains(", reminded 2026-01-22\n") == is_kept
  })
}

test "a spent reminder doesn't limit the date of a later last call" with scenarios {
  with_reminder_of_revision(() => {
    _ = rounds("withdraw salt dev --on 2026-01-11")
    _ = rounds("submit salt dev --on 2026-01-12")
    _ = rounds("run")
    _ = rounds("sent salt 9 --on 2026-01-23")
    go_to_day(50)
    expect rounds("run").contains("  #11  a last call to dev  new, below\n")
    expect refusal("sent salt 11 --on 2026-01-22")
      == "letter #11 can't have been sent before 2026-01-23"
    _ = rounds("sent salt 11 --on 2026-01-23")
  })
}

test "of two reminders that count, her row shows the one that was sent last" with scenarios {
  with_tool(() => {
    _ = rounds("submit salt dev")
    go_to_day(30)
    _ = rounds("run --on 2026-01-12")
    _ = rounds("extend salt dev 2026-01-15 --on 2026-01-13")
    _ = rounds("run --on 2026-01-16")
    (earlier, later) = each((2, 4), (4, 2))
    _ = rounds("sent salt {later} --on 2026-01-20")
    _ = rounds("sent salt {earlier} --on 2026-01-17")
    _ = rounds("strike salt 3")
    expect rounds("run").contains("usually takes 10 days, reminded 2026-01-20\n")
  })
}

test "a last call can't be sent before its reminder, and is the last letter" with scenarios {
  with_last_call(() => {
    expect refusal("sent salt 4 --on {each("2025-12-31", "2026-01-13")}")
      == "letter #4 can't have been sent before 2026-01-14"
    _ = rounds("sent salt 4 --on 2026-01-14")
    go_to_day(900)
    output = rounds("run")
    expect output.contains("10 days, reminded 2026-01-14, last call 2026-01-14\n")
    expect not output.contains("Letters to send")
  })
}

test "correcting a date doesn't bring a second last call" with scenarios {
  with_last_call(() => {
    _ = rounds("strike salt 3")
    _ = rounds("sent salt 2 --on 2026-01-13")
    expect rounds("run").ends_with("  #4  a last call to dev  see: rounds letters salt\n")
    _ = rounds("sent salt 4 --on 2026-01-13")

    _ = rounds("strike salt 1")
    _ = rounds("submit salt dev --on 2026-01-02")
    output = rounds("run")
    expect output.contains(", last call 2026-01-13") and not output.contains("Letters to send")
  })
}

test "no reminder follows a last call that counts, even if no reminder counts" with scenarios {
  with_last_call(() => {
    _ = rounds("sent salt 4")
    for command in each(
      ["strike salt 3"],
      ["strike salt 1", "submit salt dev --on 2026-01-20"],
      ["extend salt dev 2026-01-25 --on 2026-01-20"],
    ) {
      _ = rounds(command)
    }

    output = rounds("run")
    expect output.contains("usually takes 10 days, last call 2026-02-05\n")
    expect not output.contains("Letters to send")
  })
}

test "a letter that was drafted before an extension counts only if it's sent after its last day"
    with scenarios {
  with_last_call(() => {
    (sent, counts) = each(("2026-01-25", false), ("2026-01-26", true))
    steps = ["sent salt 4 --on {sent}", "extend salt dev 2026-01-25 --on 2026-01-20"]
    for command in each(steps, [steps[1], steps[0]]) { _ = rounds(command) }
    output = rounds("run")
    expect output.contains(", last call {sent}\n") == counts
    expect output.contains("a reminder to dev") == not counts
  })
}

test "an extension's own reminder counts, even if it's marked sent by the last day" with scenarios {
  with_last_call(() => {
    _ = rounds("extend salt dev 2026-01-25 --on 2026-01-20")
    _ = rounds("run")
    _ = rounds("sent salt 6 --on 2026-01-25")
    expect rounds("run").contains("usually takes 10 days, reminded 2026-01-25\n")
  })
}

test "names may have spaces and be in any script" with scenarios {
  with_tool(() => {
    _ = rounds("add 'Café noir' --title Noir --author 'علی\u{200c}رضا'")
    _ = rounds("submit 'CAFÉ NOIR' dev --on 2025-01-01")
    expect rounds("run").contains("(then: rounds sent 'café noir' NUMBER)")
  })
}

test "one reader has two reminders that count, and another has only a last call" with scenarios {
  with_tool(() => {
    write_history(
      [
        ("2026-06-01", sent_to_ann),
        ("2026-06-01", sent_to_dev),
        ("2026-06-15", `{"drafted":{"reminder":["dev",2]}}`),
        ("2026-06-15", `{"letter_sent":3}`),
        ("2026-07-01", `{"drafted":{"reminder":["ann",1]}}`),
        ("2026-07-01", `{"drafted":{"last_call":["dev",2]}}`),
        ("2026-07-01", `{"letter_sent":5}`),
        ("2026-07-01", `{"letter_sent":6}`),
        ("2026-07-02", `{"struck":"ann has until 2026-07-10"}`),
        ("2026-07-11", `{"drafted":{"reminder":["ann",9]}}`),
        ("2026-07-12", `{"letter_sent":10}`),
        ("2026-06-20", `{"extended":["dev","2026-06-25"]}`),
      ],
      round_size: 2,
    )

    expect rounds("run salt --on 2026-07-20") == """
      salt: Salt, by Ida Frost
      Out with:
        ann  Ann Lee  has had it 49 days, usually takes 28 days, reminded 2026-07-12
      Gone quiet (to close: rounds withdraw salt EDITOR):
        dev  Dev Rao  has had it 49 days, usually takes 10 days, last call 2026-07-01
      Next round:
        cleo  Cleo Marsh  Gull (Harbor House)  hasn't seen it

      """
  })
}

test "letters about a submission that was answered or withdrawn don't count for the next"
    with scenarios {
  with_tool(() => {
    write_history([
      ("2026-03-02", sent_to_ann),
      ("2026-03-02", sent_to_dev),
      ("2026-04-01", `{"drafted":{"reminder":["ann",1]}}`),
      ("2026-04-01", `{"letter_sent":3}`),
      ("2026-07-20", `{"drafted":{"last_call":["ann",1]}}`),
      ("2026-07-20", `{"drafted":{"reminder":["dev",2]}}`),
      ("2026-05-02", `{"letter_sent":5}`),
      ("2026-04-01", `{"letter_sent":6}`),
      ("2026-05-05", `{"invited":"ann"}`),
      ("2026-05-05", `{"withdrawn":"dev"}`),
      ("2026-06-30", `"revised"`),
      ("2026-07-19", sent_to_ann),
      ("2026-07-01", sent_to_dev),
    ])

    expect rounds("run salt --on 2026-07-20") == """
      salt: Salt, by Ida Frost
      Out with:
        ann  Ann Lee  has had it 1 day, usually takes 28 days
        dev  Dev Rao  has had it 19 days, usually takes 10 days
      Next round:
        cleo  Cleo Marsh  Gull (Harbor House)  hasn't seen it
      Letters to send (then: rounds sent salt NUMBER):
        #14  a reminder to dev  new, below

      --- salt, letter #14 ---
      To: Dev Rao
      Subject: Following up on Salt

      Dear Dev Rao,

      I sent you Salt, by Ida Frost, on July 1, 2026. Have you had a chance to read it? I'd be glad to hear what you think.

      Best wishes,
      Maya Okafor

      """
  })
}

test "letters that were sent before she was given more time don't count after it" with scenarios {
  with_tool(() => {
    write_history([
      ("2026-03-02", sent_to_ann),
      ("2026-06-01", `{"struck":"sent to dev at Quill (Quill & Co)"}`),
      ("2026-07-20", `{"drafted":{"reminder":["ann",1]}}`),
      ("2026-07-10", `{"drafted":{"reminder":["dev",2]}}`),
      ("2026-04-01", `{"letter_sent":3}`),
      ("2026-07-10", `{"letter_sent":4}`),
      ("2026-07-20", `{"drafted":{"last_call":["ann",1]}}`),
      ("2026-05-01", `{"letter_sent":7}`),
      ("2026-05-02", `{"extended":["ann","2026-07-19"]}`),
      ("2026-06-02", sent_to_dev),
    ])

    expect rounds("run salt --on 2026-07-20") == """
      salt: Salt, by Ida Frost
      Out with:
        ann  Ann Lee  has had it 140 days, usually takes 28 days
        dev  Dev Rao  has had it 48 days, usually takes 10 days, reminded 2026-07-10
      Next round:
        cleo  Cleo Marsh  Gull (Harbor House)  hasn't seen it
      Letters to send (then: rounds sent salt NUMBER):
        #11  a reminder to ann  new, below

      --- salt, letter #11 ---
      To: Ann Lee
      Subject: Following up on Salt

      Dear Ann Lee,

      I sent you Salt, by Ida Frost, on March 2, 2026. Have you had a chance to read it? I'd be glad to hear what you think.

      Best wishes,
      Maya Okafor

      """
  })
}
