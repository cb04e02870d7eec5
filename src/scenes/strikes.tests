// Striking out a mistake, and the warnings that follow. What becomes of a struck entry's letters is
// in counted_letters.tests and notices.tests.
import server/scenarios
import ../main { refusal, rounds, with_tool }
import ./handwritten { sent_to_ann, sent_to_ben, sent_to_dev, write_history }
import ./setups { with_rival_offers }

test "a mistake can be struck out, unless a later entry depends on it" with scenarios {
  with_tool(() => {
    _ = rounds("submit salt ann dev")
    _ = rounds("declined salt ann")
    _ = rounds("invited salt ann")
    _ = rounds("submit salt ann --anyway")
    expect refusal("strike salt 4") == "#5 depends on #4, so strike that out first"
    expect rounds("strike salt 5")
      == "#5 2026-01-01 [struck out: sent to ann at Tern Books (Harbor House)]\n"
    expect refusal("strike salt 5") == "#5 is already struck out"
    _ = rounds("strike salt 4")
    expect refusal("submit salt ann").starts_with("ann has declined it")
    _ = rounds("strike salt 3")
    expect refusal("submit salt ann") == "ann is reading it"
    expect refusal("strike salt {each(0, 6, Int.min_value())}").starts_with("there's no entry")
  })
}

test "a history with two sales loads, and a strike may bring a sale back" with scenarios {
  with_rival_offers(() => {
    _ = rounds("accept salt ann")
    _ = rounds("withdraw salt ann --anyway")
    _ = rounds("accept salt dev")
    _ = rounds("strike salt 9")
    expect rounds("run").count("accepted 2026-01-01") == 2
  })
}

test "a strike that gives the book back to a reader names the colleague who has it" with scenarios {
  with_tool(() => {
    write_history([
      ("2026-06-01", sent_to_ann),
      ("2026-06-10", `{"declined":"ann"}`),
      ("2026-06-11", sent_to_ben),
    ])

    expect rounds("strike salt 2") == """
      #2 2026-06-10 [struck out: ann declined]
      ben has it too, against a publisher's rule.

      """
  })
}

test "a strike that gives the book back to a buyer names the other buyers first" with scenarios {
  with_tool(() => {
    write_history([
      ("2026-06-01", sent_to_ann),
      ("2026-06-01", sent_to_dev),
      ("2026-06-10", `{"offered":["ann",null]}`),
      ("2026-06-12", `{"accepted":"ann"}`),
      ("2026-06-20", `{"declined":"ann"}`),
      ("2026-06-21", sent_to_ben),
      ("2026-07-01", `{"offered":["dev",null]}`),
      ("2026-07-02", `{"accepted":"dev"}`),
    ])

    expect rounds("strike salt 5") == """
      #5 2026-06-20 [struck out: ann declined]
      dev has bought it too.
      ben has it too, against a publisher's rule.

      """
  })
}
