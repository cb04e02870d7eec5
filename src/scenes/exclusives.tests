// Promising an exclusive, and what one holds back.
import server/scenarios
import ../main { go_to_day, refusal, rounds, with_tool }
import ./handwritten { write_history }

test "an exclusive holds back the next round, and can be extended" with scenarios {
  with_tool(() => {
    _ = rounds("submit salt ann --exclusive-until 2026-01-10")
    expect refusal("submit salt dev").starts_with("dev can't have it while ann has an exclusive")
    _ = rounds("exclusive salt ann 2026-01-12")
    go_to_day(12)
    expect rounds("run salt").ends_with("No new round: ann has an exclusive until 2026-01-12.\n")
    go_to_day(13)
    expect rounds("run salt").contains("Next round:")
  })
}

test "an exclusive is only promised to a sole reader" with scenarios {
  with_tool(() => {
    expect refusal("submit salt ann dev --exclusive-until 2026-01-10").starts_with("dev can't")
    expect refusal("submit salt ann --exclusive-until 2025-01-10")
      == "that's before the entry for ann on 2026-01-01"
    _ = rounds("submit salt ann dev")
    expect refusal("exclusive salt ann 2026-01-10").starts_with("it can't be exclusive while dev")
    _ = rounds("declined salt dev")
    expect refusal("exclusive salt dev 2026-01-10 --anyway")
      == "that can't be recorded now: dev has declined it"
    _ = rounds("exclusive salt ann 2026-01-10")
  })
}

test "an exclusive whose last day has passed needs --anyway" with scenarios {
  with_tool(() => {
    _ = rounds("submit salt ann --exclusive-until 2099-01-15")
    go_to_day(10)
    expect refusal("exclusive salt ann {each("2026-01-09", "2026-01-04 --on 2026-01-05")}")
      == "that last day has passed. To record it all the same, add --anyway"
    _ = rounds("exclusive salt ann 2026-01-05 --on 2026-01-05")
    _ = rounds("exclusive salt ann 2026-01-10")
    expect rounds("run").ends_with("No new round: ann has an exclusive until 2026-01-10.\n")
    _ = rounds("exclusive salt ann 2026-01-09 --anyway")
    expect rounds("run").contains("Next round:")
  })
}

test "a last day that has passed is the last reason to refuse an exclusive" with scenarios {
  with_tool(() => {
    _ = rounds("submit salt ann")
    go_to_day(10)
    expect refusal("exclusive salt ann 2025-01-09")
      == "that's before the entry for ann on 2026-01-01"
    expect refusal("exclusive salt ann 2026-01-09 --on 2026-01-11") == "2026-01-11 is in the future"
    expect refusal("exclusive salt dev 2026-01-09").starts_with("it can't be exclusive while ann")
    _ = rounds("declined salt ann")
    expect refusal("exclusive salt ann 2026-01-09")
      == "that can't be recorded now: ann has declined it"
  })
}

test "a backdated entry can't fall in another editor's exclusive, even one that's over"
    with scenarios {
  with_tool(() => {
    _ = rounds("submit salt ann --exclusive-until 2026-01-10")
    _ = rounds("invited salt ann")
    go_to_day(20)
    expect refusal("submit salt dev --on 2026-01-10").starts_with("dev can't have it while ann")
    _ = rounds("submit salt dev --on 2026-01-10 --anyway")
    expect refusal("exclusive salt dev 2026-01-30 --on 2026-01-10")
      .starts_with("it can't be exclusive while ann")
    _ = rounds("exclusive salt dev 2026-01-30 --on 2026-01-11")
  })
}

test "an exclusive that comes with a submission has its date but not its note" with scenarios {
  with_tool(() => {
    write_history([])
    expect rounds(
      `add Moss --title Moss --author 'Ida Frost' --genres 'Crime, literary' --round-size 2`
    ) == "Moss, by Ida Frost (crime, literary; 2 editors at a time)\n"
    expect rounds("submit moss ann --on 2026-06-01 --exclusive-until 2026-06-30 --note 'by post'")
      == """
        #1 2026-06-01 sent to ann at Tern (Harbor House): by post
        #2 2026-06-01 exclusive to ann until 2026-06-30

        """
    expect rounds("run moss --on 2026-06-30") == """
      moss: Moss, by Ida Frost
      Out with:
        ann  Ann Lee  has had it 29 days, usually takes 28 days
      No new round: ann has an exclusive until 2026-06-30.

      """
  })
}
