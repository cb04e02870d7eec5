// Which reminders and last calls count, after a correction, a resubmission or an extension.
import server/scenarios
import ../main { go_to_day, rounds, with_tool }
import ./handwritten { sent_to_ann, sent_to_dev, write_history }
import ./setups { with_last_call, with_reminder_of_revision }

test "correcting a submission's date doesn't get its editor reminded again" with scenarios {
  with_tool(() => {
    _ = rounds("submit salt dev")
    go_to_day(20)
    _ = rounds("run")
    _ = rounds("sent salt 2")
    _ = rounds("strike salt 1")
    _ = rounds("submit salt dev --on 2026-01-02")
    output = rounds("run")
    expect not output.contains("a reminder to dev")
    expect output.contains("has had it 18 days, usually takes 10 days, reminded 2026-01-20")
  })
}

test "correcting a date doesn't bring a second last call" with scenarios {
  with_last_call(() => {
    _ = rounds("strike salt 3")
    _ = rounds("sent salt 2 --on 2026-01-13")
    expect rounds("run").ends_with("  #4  a last call to dev  see: rounds letters salt\n")
    _ = rounds("sent salt 4 --on 2026-01-13")

    _ = rounds("strike salt 1")
    _ = rounds("submit salt dev --on 2026-01-02")
    output = rounds("run")
    expect output.contains(", last call 2026-01-13") and not output.contains("Letters to send")
  })
}

test "no reminder follows a last call that counts, even if no reminder counts" with scenarios {
  with_last_call(() => {
    _ = rounds("sent salt 4")
    for command in each(
      ["strike salt 3"],
      ["strike salt 1", "submit salt dev --on 2026-01-20"],
      ["extend salt dev 2026-01-25 --on 2026-01-20"],
    ) {
      _ = rounds(command)
    }

    output = rounds("run")
    expect output.contains("usually takes 10 days, last call 2026-02-05\n")
    expect not output.contains("Letters to send")
  })
}

test "of two reminders that count, her row shows the one that was sent last" with scenarios {
  with_tool(() => {
    _ = rounds("submit salt dev")
    go_to_day(30)
    _ = rounds("run --on 2026-01-12")
    _ = rounds("extend salt dev 2026-01-15 --on 2026-01-13")
    _ = rounds("run --on 2026-01-16")
    (earlier, later) = each((2, 4), (4, 2))
    _ = rounds("sent salt {later} --on 2026-01-20")
    _ = rounds("sent salt {earlier} --on 2026-01-17")
    _ = rounds("strike salt 3")
    expect rounds("run").contains("usually takes 10 days, reminded 2026-01-20\n")
  })
}

test "one reader has two reminders that count, and another has only a last call" with scenarios {
  with_tool(() => {
    write_history(
      [
        ("2026-06-01", sent_to_ann),
        ("2026-06-01", sent_to_dev),
        ("2026-06-15", `{"drafted":{"reminder":["dev",2]}}`),
        ("2026-06-15", `{"letter_sent":3}`),
        ("2026-07-01", `{"drafted":{"reminder":["ann",1]}}`),
        ("2026-07-01", `{"drafted":{"last_call":["dev",2]}}`),
        ("2026-07-01", `{"letter_sent":5}`),
        ("2026-07-01", `{"letter_sent":6}`),
        ("2026-07-02", `{"struck":"ann has until 2026-07-10"}`),
        ("2026-07-11", `{"drafted":{"reminder":["ann",9]}}`),
        ("2026-07-12", `{"letter_sent":10}`),
        ("2026-06-20", `{"extended":["dev","2026-06-25"]}`),
      ],
      round_size: 2,
    )

    expect rounds("run salt --on 2026-07-20") == """
      salt: Salt, by Ida Frost
      Out with:
        ann  Ann Lee  has had it 49 days, usually takes 28 days, reminded 2026-07-12
      Gone quiet (to close: rounds withdraw salt EDITOR):
        dev  Dev Rao  has had it 49 days, usually takes 10 days, last call 2026-07-01
      Next round:
        cleo  Cleo Marsh  Gull (Harbor House)  hasn't seen it

      """
  })
}

test "letters about a submission that was answered or withdrawn don't count for the next"
    with scenarios {
  with_tool(() => {
    write_history([
      ("2026-03-02", sent_to_ann),
      ("2026-03-02", sent_to_dev),
      ("2026-04-01", `{"drafted":{"reminder":["ann",1]}}`),
      ("2026-04-01", `{"letter_sent":3}`),
      ("2026-07-20", `{"drafted":{"last_call":["ann",1]}}`),
      ("2026-07-20", `{"drafted":{"reminder":["dev",2]}}`),
      ("2026-05-02", `{"letter_sent":5}`),
      ("2026-04-01", `{"letter_sent":6}`),
      ("2026-05-05", `{"invited":"ann"}`),
      ("2026-05-05", `{"withdrawn":"dev"}`),
      ("2026-06-30", `"revised"`),
      ("2026-07-19", sent_to_ann),
      ("2026-07-01", sent_to_dev),
    ])

    expect rounds("run salt --on 2026-07-20") == """
      salt: Salt, by Ida Frost
      Out with:
        ann  Ann Lee  has had it 1 day, usually takes 28 days
        dev  Dev Rao  has had it 19 days, usually takes 10 days
      Next round:
        cleo  Cleo Marsh  Gull (Harbor House)  hasn't seen it
      Letters to send (then: rounds sent salt NUMBER):
        #14  a reminder to dev  new, below

      --- salt, letter #14 ---
      To: Dev Rao
      Subject: Following up on Salt

      Dear Dev Rao,

      I sent you Salt, by Ida Frost, on July 1, 2026. Have you had a chance to read it? I'd be glad to hear what you think.

      Best wishes,
      Maya Okafor

      """
  })
}

test "a letter about a struck entry is spent once she has answered what it stood for"
    with scenarios {
  with_tool(() => {
    _ = rounds("submit salt dev")
    _ = rounds("extend salt dev 2026-01-02")
    go_to_day(20)
    _ = rounds("run")
    _ = rounds("sent salt 3")
    _ = rounds("strike salt 2")
    if each(false, true) {
      _ = rounds("strike salt 1")
      _ = rounds("submit salt dev --on 2026-01-02")
    }

    _ = rounds("invited salt dev --on 2026-01-03")
    _ = rounds("submit salt dev --on 2026-01-04 --anyway")
    output = rounds("run")
    expect output.contains("a reminder to dev") and not output.contains("reminded")
  })
}

test "a resubmission that's recorded again keeps its letters, even if the reply before it is too"
    with scenarios {
  with_reminder_of_revision(() => {
    _ = rounds("strike salt 4")
    if each(false, true) {
      _ = rounds("strike salt 3")
      _ = rounds("invited salt dev --on 2026-01-06")
    }

    _ = rounds("submit salt dev --on 2026-01-11")
    output = rounds("run")
    expect output.contains(", reminded 2026-01-30\n") and not output.contains("Letters to send")

    _ = rounds("withdraw salt dev --on 2026-01-12")
    _ = rounds("submit salt dev --on 2026-01-13")
    expect not rounds("run").contains("reminded")
  })
}

test "a struck resubmission's letter is spent by a reply on or after the day that it went out"
    with scenarios {
  with_reminder_of_revision(() => {
    for number in [6, 4, 3] { _ = rounds("strike salt {number}") }
    _ = rounds("sent salt 5 --on 2026-01-22")
    (on, is_kept) = each(("2026-01-21", true), ("2026-01-22", false))
    _ = rounds("invited salt dev --on {on}")
    _ = rounds("submit salt dev --on {on} --anyway")
    expect rounds("run").contains(", reminded 2026-01-22\n") == is_kept
  })
}

test "a letter that was drafted before an extension counts only if it's sent after its last day"
    with scenarios {
  with_last_call(() => {
    (sent, counts) = each(("2026-01-25", false), ("2026-01-26", true))
    steps = ["sent salt 4 --on {sent}", "extend salt dev 2026-01-25 --on 2026-01-20"]
    for command in each(steps, [steps[1], steps[0]]) { _ = rounds(command) }
    output = rounds("run")
    expect output.contains(", last call {sent}\n") == counts
    expect output.contains("a reminder to dev") == not counts
  })
}

test "an extension's own reminder counts, even if it's marked sent by the last day" with scenarios {
  with_last_call(() => {
    _ = rounds("extend salt dev 2026-01-25 --on 2026-01-20")
    _ = rounds("run")
    _ = rounds("sent salt 6 --on 2026-01-25")
    expect rounds("run").contains("usually takes 10 days, reminded 2026-01-25\n")
  })
}

test "letters that were sent before she was given more time don't count after it" with scenarios {
  with_tool(() => {
    write_history([
      ("2026-03-02", sent_to_ann),
      ("2026-06-01", `{"struck":"sent to dev at Quill (Quill & Co)"}`),
      ("2026-07-20", `{"drafted":{"reminder":["ann",1]}}`),
      ("2026-07-10", `{"drafted":{"reminder":["dev",2]}}`),
      ("2026-04-01", `{"letter_sent":3}`),
      ("2026-07-10", `{"letter_sent":4}`),
      ("2026-07-20", `{"drafted":{"last_call":["ann",1]}}`),
      ("2026-05-01", `{"letter_sent":7}`),
      ("2026-05-02", `{"extended":["ann","2026-07-19"]}`),
      ("2026-06-02", sent_to_dev),
    ])

    expect rounds("run salt --on 2026-07-20") == """
      salt: Salt, by Ida Frost
      Out with:
        ann  Ann Lee  has had it 140 days, usually takes 28 days
        dev  Dev Rao  has had it 48 days, usually takes 10 days, reminded 2026-07-10
      Next round:
        cleo  Cleo Marsh  Gull (Harbor House)  hasn't seen it
      Letters to send (then: rounds sent salt NUMBER):
        #11  a reminder to ann  new, below

      --- salt, letter #11 ---
      To: Ann Lee
      Subject: Following up on Salt

      Dear Ann Lee,

      I sent you Salt, by Ida Frost, on March 2, 2026. Have you had a chance to read it? I'd be glad to hear what you think.

      Best wishes,
      Maya Okafor

      """
  })
}

test "a struck submission is known by its saved words, and its letters pass to the next"
    with scenarios {
  with_tool(() => {
    write_history([
      ("2026-03-02", sent_to_dev),
      ("2026-03-20", `{"struck":"dev invited a revision"}`),
      ("2026-04-01", `"revised"`),
      ("2026-04-02", `{"struck":"sent to dev at Quill (Quill & Co)"}`),
      ("2026-04-20", `{"drafted":{"reminder":["dev",4]}}`),
      ("2026-04-21", `{"letter_sent":5}`),
      ("2026-03-21", `{"invited":"dev"},"note":"a shorter middle"`),
      ("2026-04-03", sent_to_dev),
    ])

    expect rounds("run salt --on 2026-05-06") == """
      salt: Salt, by Ida Frost
      Out with:
        dev  Dev Rao  has had it 33 days, usually takes 10 days, reminded 2026-04-21
      Next round:
        ann   Ann Lee     Tern (Harbor House)  hasn't seen it
        cleo  Cleo Marsh  Gull (Harbor House)  hasn't seen it
      Letters to send (then: rounds sent salt NUMBER):
        #9  a last call to dev  new, below

      --- salt, letter #9 ---
      To: Dev Rao
      Subject: Still considering Salt?

      Dear Dev Rao,

      I sent you Salt, by Ida Frost, on April 3, 2026. If you're still considering it, please let me know. Otherwise I'll assume that it isn't for you.

      Best wishes,
      Maya Okafor

      """
    expect rounds("history salt") == """
      Salt, by Ida Frost (any genre; 3 editors at a time)
      #1 2026-03-02 sent to dev at Quill (Quill & Co)
      #2 2026-03-20 [struck out: dev invited a revision]
      #3 2026-04-01 revised
      #4 2026-04-02 [struck out: sent to dev at Quill (Quill & Co)]
      #5 2026-04-20 drafted a reminder to dev
      #6 2026-04-21 sent letter #5
      #7 2026-03-21 dev invited a revision: a shorter middle
      #8 2026-04-03 sent to dev at Quill (Quill & Co)
      #9 2026-05-06 drafted a last call to dev

      """
  })
}
