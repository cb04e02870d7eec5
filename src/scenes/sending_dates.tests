// The dates on which a letter can be marked sent.
import server/scenarios { read_file, write_file }
import ../main { go_to_day, refusal, rounds, with_tool }
import ./setups { with_last_call, with_reminder_of_revision }

// Leaves notice #4 waiting. It was drafted on day 12, of an offer on day 10.
fn with_late_notice(scene: fn()) {
  with_tool(() => {
    _ = rounds("submit salt ann finn")
    go_to_day(12)
    _ = rounds("offered salt ann --on 2026-01-10")
    _ = rounds("run")
    scene()
  })
}

test "a reminder is dated by when it was sent" with scenarios {
  with_tool(() => {
    _ = rounds("submit salt dev")
    go_to_day(12)
    _ = rounds("run")
    go_to_day(15)
    _ = rounds("sent salt 2 --on 2026-01-14")
    expect rounds("run").contains("reminded 2026-01-14")
  })
}

test "a reminder can't have been sent before its submission, even a struck one" with scenarios {
  with_tool(() => {
    _ = rounds("submit salt dev")
    go_to_day(12)
    _ = rounds("run")
    if each(false, true) { _ = rounds("strike salt 1") }
    expect refusal("sent salt 2 --on 2025-12-31")
      == "letter #2 can't have been sent before 2026-01-01"
    expect rounds("sent salt 2 --on 2026-01-01") == "#3 2026-01-01 sent letter #2\n"
  })
}

test "a last call can't be sent before its reminder, and is the last letter" with scenarios {
  with_last_call(() => {
    expect refusal("sent salt 4 --on {each("2025-12-31", "2026-01-13")}")
      == "letter #4 can't have been sent before 2026-01-14"
    _ = rounds("sent salt 4 --on 2026-01-14")
    go_to_day(900)
    output = rounds("run")
    expect output.contains("10 days, reminded 2026-01-14, last call 2026-01-14\n")
    expect not output.contains("Letters to send")
  })
}

test "a spent reminder doesn't limit the date of a later last call" with scenarios {
  with_reminder_of_revision(() => {
    _ = rounds("withdraw salt dev --on 2026-01-11")
    _ = rounds("submit salt dev --on 2026-01-12")
    _ = rounds("run")
    _ = rounds("sent salt 9 --on 2026-01-23")
    go_to_day(50)
    expect rounds("run").contains("  #11  a last call to dev  new, below\n")
    expect refusal("sent salt 11 --on 2026-01-22")
      == "letter #11 can't have been sent before 2026-01-23"
    _ = rounds("sent salt 11 --on 2026-01-23")
  })
}

test "a notice can't have been sent before its offer, but can before its draft" with scenarios {
  with_late_notice(() => {
    expect refusal("sent salt 4 --on 2026-01-09")
      == "letter #4 can't have been sent before 2026-01-10"
    expect refusal("sent salt 4 1 --on 2026-01-09") == "#1 isn't a letter"
    expect refusal("sent salt 4 4 --on 2026-01-09") == "letter #4 has been sent already"
    expect rounds("sent salt 4 --on 2026-01-10") == "#5 2026-01-10 sent letter #4\n"
  })
}

test "a letter that was saved as sent too early still loads, and allows a strike" with scenarios {
  with_late_notice(() => {
    _ = rounds("sent salt 4 --on 2026-01-11")
    saved = read_file("records.json") else panic("it was saved")
    write_file("records.json", saved.replace("2026-01-11", "2026-01-09"))
    expect rounds("history salt").ends_with("#5 2026-01-09 sent letter #4\n")
    _ = rounds("strike salt {each(2, 3, 5)}")
  })
}
