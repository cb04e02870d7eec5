// Giving a reader more time. Which letters count afterward is in counted_letters.tests.
import server/scenarios
import ../main { go_to_day, refusal, rounds, with_tool }
import ./setups { with_last_call, with_quiet_reader }

test "an extension is only for a reader, and its dates have to be in order" with scenarios {
  with_tool(() => {
    _ = rounds("submit salt ann dev")
    _ = rounds("invited salt ann")
    go_to_day(9)
    expect refusal("extend salt ben 2026-01-08") == "it hasn't been sent to ben"
    expect refusal("extend salt ann 2026-01-08")
      == "that can't be recorded now: ann has invited a revision"
    expect refusal("extend salt dev {each("2025-01-08", "2026-01-08")}")
      == "that last day has passed"
    expect refusal("extend salt dev 2026-02-01 --on 2026-01-10") == "2026-01-10 is in the future"

    _ = rounds("extend salt dev 2026-01-05 --on 2026-01-05")
    for command in ["extend salt dev 2026-02-01", "declined salt dev"] {
      expect refusal("{command} --on 2026-01-04") == "that's before the entry for dev on 2026-01-05"
    }

    expect refusal("strike salt 2") == "#4 depends on #2, so strike that out first"
  })
}

test "an extension gives a quiet reader her place back, even in a full round" with scenarios {
  with_quiet_reader(() => {
    _ = rounds("submit salt ann")
    expect rounds("extend Salt DEV 2026-03-01 --note 'on leave'")
      == "#7 2026-02-27 dev has until 2026-03-01: on leave\n"
    go_to_day(60)
    expect rounds("run") == """
      salt: Salt, by Ida
      Out with:
        dev  Dev Rao  has had it 59 days, usually takes 10 days, has until 2026-03-01
        ann  Ann Lee  has had it 2 days, usually takes 28 days
      No new round: this one is full.

      """
    _ = rounds("strike salt 7")
    expect rounds("run").contains("Gone quiet")
  })
}

test "an extension holds back neither a round nor a notice, and ends with a new submission"
    with scenarios {
  with_tool(() => {
    _ = rounds("submit salt dev")
    _ = rounds("extend salt dev 2099-01-01")
    expect rounds("run").contains("Next round:")
    _ = rounds("submit salt ann")
    _ = rounds("offered salt ann")
    expect rounds("run").contains("a notice to dev")
    for command in ["withdraw salt ann", "withdraw salt dev", "submit salt dev"] {
      _ = rounds(command)
    }

    go_to_day(12)
    output = rounds("run")
    expect output.contains("a reminder to dev") and not output.contains("has until")
  })
}

test "after an extension the chase starts afresh, and its letters can't be dated before it"
    with scenarios {
  with_last_call(() => {
    _ = rounds("extend salt dev 2026-12-31")
    _ = rounds("extend salt dev 2026-02-09")
    expect rounds("letters").starts_with("No drafts are waiting.")
    go_to_day(41)
    expect rounds("run").contains("  #7  a reminder to dev  new, below\n")
    expect refusal("sent salt 7 --on 2026-02-04")
      == "letter #7 can't have been sent before 2026-02-05"
    _ = rounds("sent salt 7")
    go_to_day(63)
    expect rounds("run").contains("  #9  a last call to dev  new, below\n")
    expect refusal("sent salt 9 --on 2026-02-09")
      == "letter #9 can't have been sent before 2026-02-10"

    // The last call that was dropped goes by its own reminder.
    _ = rounds("sent salt 4 --on 2026-02-05")
    expect not rounds("run").contains(", last call")
  })
}
