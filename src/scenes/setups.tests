// Starting points, and expected letters, that the tests of several subjects share.
import ../main { go_to_day, rounds, with_tool }

// Leaves Dev's last call waiting as #4, on day 36. Her reminder was sent on day 14.
pub fn with_last_call(scene: fn()) {
  with_tool(() => {
    _ = rounds("submit salt dev")
    go_to_day(12)
    _ = rounds("run")
    go_to_day(35)
    _ = rounds("sent salt 2 --on 2026-01-14")
    expect not rounds("run").contains("last call")
    go_to_day(36)
    expect rounds("run").contains("  #4  a last call to dev  new, below\n")
    scene()
  })
}

// Dev had the round's only place, and has just gone quiet, on day 58.
pub fn with_quiet_reader(scene: fn()) {
  with_last_call(() => {
    _ = rounds("amend salt --round-size 1")
    _ = rounds("sent salt 4")
    go_to_day(57)
    expect rounds("run").ends_with("No new round: this one is full.\n")
    go_to_day(58)
    scene()
  })
}

// Dev was reminded of the revision, by #5, on day 30. She was sent it by #4, and invited it by #3.
pub fn with_reminder_of_revision(scene: fn()) {
  with_tool(() => {
    _ = rounds("submit salt dev")
    go_to_day(30)
    _ = rounds("revised salt --on 2026-01-10")
    _ = rounds("invited salt dev --on 2026-01-05")
    _ = rounds("submit salt dev --on 2026-01-10")
    _ = rounds("run")
    _ = rounds("sent salt 5")
    scene()
  })
}

// Leaves two notices due.
pub fn with_offer(scene: fn()) {
  with_tool(() => {
    _ = rounds("submit salt ann dev finn")
    _ = rounds("offered salt ann")
    scene()
  })
}

// Leaves two notices to Finn waiting: #6 of Ann's offer, and #7 of Dev's, which has a date.
pub fn with_rival_offers(scene: fn()) {
  with_offer(() => {
    _ = rounds("offered salt dev --answer-by 2099-01-15")
    _ = rounds("run")
    scene()
  })
}

pub const sale_news =
  "I'm writing to let you know that we have accepted an offer for it. Thank you for your time."

pub const bid_soon = "We have now received an offer for it. If you're interested, please let me know as soon as you can."

pub const bid_by_date = "We have now received an offer for it. If you're interested, please let me know by January 15, 2099."

// The notices to Finn with these numbers and this news, as they're printed.
pub fn notices_to_finn(title: Str, notices: [(Int, Str)]) -> Text {
  notices
    .map(((number, news)) => """
      --- {title.lower_ascii()}, letter #{number} ---
      To: Finn Doyle <finn@quill.example>
      Subject: An offer for {title}

      Dear Finn Doyle,

      I sent you {title}, by Ida, on January 1, 2026. {news}

      Best wishes,
      Maya Okafor

      """)
    .join("\n")
}
