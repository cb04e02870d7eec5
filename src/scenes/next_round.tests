// Whom a run proposes, and the reasons that it and `editors` give.
import server/scenarios
import ../main { refusal, rounds, with_tool }
import ./handwritten { sent_to_ann, sent_to_ben, write_history }

test "a run proposes the next round, and `editors` explains it" with scenarios {
  with_tool(() => {
    _ = rounds("submit salt ann dev finn")
    _ = rounds("declined salt dev")
    _ = rounds("invited salt finn")
    expect rounds("run") == """
      salt: Salt, by Ida
      Out with:
        ann  Ann Lee  has had it 0 days, usually takes 28 days
      Invited a revision:
        finn  Finn Doyle  invited 2026-01-01
      Next round:
        cleo  Cleo Marsh  Gull Press (Harbor House)  wants this genre
        eva   Eva Brandt  Polar (Northlight)         hasn't seen it

      """
    expect rounds("editors salt") == """
      Who may be sent Salt?
      ann   Ann Lee     Tern Books (Harbor House)  no: is reading it
      ben   Ben Ortiz   Tern Books (Harbor House)  no: can't have it while ann does, by a publisher's rule
      cleo  Cleo Marsh  Gull Press (Harbor House)  yes: wants this genre
      dev   Dev Rao     Aurora (Northlight)        no: has declined it, and hasn't invited a revision since
      eva   Eva Brandt  Polar (Northlight)         yes: hasn't seen it
      finn  Finn Doyle  Quill (Quill & Co)         no: is waiting for a revision
      gus   Gus Webb    Quill (Quill & Co)         yes: wants other genres
      hana  Hana Sato   former editor              no: is a former editor

      """
  })
}

test "a run says why there's no new round" with scenarios {
  with_tool(() => {
    _ = rounds("submit salt ann dev finn")
    expect rounds("run").ends_with("No new round: this one is full.\n")
    _ = rounds("submit salt cleo")
    _ = rounds("amend salt --round-size 5")
    expect rounds("run").ends_with("No new round: nobody suitable is free.\n")
    _ = rounds("exclusive salt ann 2026-01-10 --anyway")
    _ = rounds("exclusive salt dev 2026-01-20 --anyway")
    expect rounds("run").ends_with("No new round: dev has an exclusive until 2026-01-20.\n")
  })
}

test "no round is proposed while there's an offer" with scenarios {
  with_tool(() => {
    _ = rounds("submit salt ann dev")
    expect refusal("offered salt ann --answer-by 2025-12-31") == "--answer-by is before the offer"
    _ = rounds("offered salt ann")
    expect rounds("run").contains("No new round: an offer is open.")
    expect refusal("submit salt ben").starts_with("ben can't have it while ann does")

    _ = rounds("withdraw salt ann")
    expect rounds("run").contains("Next round:")

    _ = rounds("offered salt dev")
    _ = rounds("accept salt dev")
    expect rounds("run salt").contains("No new round: it's sold.")
    expect refusal("submit salt finn").starts_with("finn can't have it, since it's sold")
  })
}

test "--anyway overrules a publisher's rule, but not a decline" with scenarios {
  with_tool(() => {
    expect refusal("submit salt dev eva").ends_with("rule. To record it all the same, add --anyway")
    _ = rounds("submit salt dev eva --anyway")
    _ = rounds("declined salt dev")
    expect refusal("submit salt dev --anyway").starts_with("dev has declined it")
  })
}

test "a round leaves room for an editor who invited a revision" with scenarios {
  with_tool(() => {
    write_history([("2026-06-01", sent_to_ann), ("2026-07-01", `{"invited":"ann"}`)])
    expect rounds("run salt --on 2026-07-20") == """
      salt: Salt, by Ida Frost
      Invited a revision:
        ann  Ann Lee  invited 2026-07-01
      Next round:
        cleo  Cleo Marsh  Gull (Harbor House)  hasn't seen it
        dev   Dev Rao     Quill (Quill & Co)   hasn't seen it
        finn  Finn Doyle  Quill (Quill & Co)   hasn't seen it

      """
  })
}

test "a run says who keeps the revision from an editor who invited it" with scenarios {
  with_tool(() => {
    write_history([
      ("2026-06-01", sent_to_ann),
      ("2026-07-01", `{"invited":"ann"}`),
      ("2026-07-02", sent_to_ben),
      ("2026-07-15", `"revised"`),
    ])

    expect rounds("run salt --on 2026-07-20") == """
      salt: Salt, by Ida Frost
      Out with:
        ben  Ben Ortiz  has had it 18 days, usually takes 42 days
      Invited a revision:
        ann  Ann Lee  invited 2026-07-01, can't have it while ben does, by a publisher's rule
      Next round:
        cleo  Cleo Marsh  Gull (Harbor House)  hasn't seen it
        dev   Dev Rao     Quill (Quill & Co)   hasn't seen it

      """
  })
}
