// A second sale, or undoing one, needs --anyway.
import server/scenarios
import ../main { refusal, rounds, with_tool }
import ./handwritten { sent_to_ann, sent_to_dev, write_history }
import ./setups { with_rival_offers }

test "a second sale needs --anyway, while the first stands" with scenarios {
  with_rival_offers(() => {
    _ = rounds("accept salt ann")
    expect refusal("accept salt dev")
      == "it's already sold to ann. To record it all the same, add --anyway"
    expect refusal("accept salt ann") == "that can't be recorded now: ann has bought it"
    expect refusal("accept salt finn") == "that can't be recorded now: finn is reading it"
    expect refusal("accept salt dev --on 2026-01-02") == "2026-01-02 is in the future"
    expect rounds("accept salt dev --anyway --note Canada")
      == "#9 2026-01-01 accepted the offer from dev: Canada\n"

    _ = rounds("strike salt 9")
    _ = rounds(each("strike salt 8", "withdraw salt ann --anyway"))
    _ = rounds("accept salt dev")
  })
}

test "of several buyers, the one who was first sent the book is named" with scenarios {
  with_tool(() => {
    _ = rounds("submit salt ann finn")
    _ = rounds("submit salt dev --on 2025-12-31")
    for editor in ["ann", "dev", "finn"] { _ = rounds("offered salt {editor}") }
    for editor in ["ann", "dev"] { _ = rounds("accept salt {editor} --anyway") }
    expect refusal("accept salt finn").starts_with("it's already sold to dev.")
  })
}

test "a reply or a withdrawal for the buyer needs --anyway" with scenarios {
  with_tool(() => {
    write_history([
      ("2026-06-01", sent_to_ann),
      ("2026-06-01", sent_to_dev),
      ("2026-07-01", `{"offered":["ann",null]}`),
      ("2026-07-05", `{"accepted":"ann"}`),
    ])

    (command, said) = each(
      ("withdraw", "withdrawn from ann"),
      ("declined", "ann declined"),
      ("invited", "ann invited a revision"),
    )
    expect refusal("{command} salt ann --on 2026-07-10")
      == "it's sold to ann. To record it all the same, add --anyway"
    expect rounds("{command} salt ann --on 2026-07-10 --anyway") == "#5 2026-07-10 {said}\n"
  })
}

test "undoing a sale is the last reason to refuse, and all that --anyway overrules" with scenarios {
  with_rival_offers(() => {
    _ = rounds("accept salt ann")
    _ = rounds("accept salt dev --anyway")
    command = each("declined", "invited", "withdraw")
    expect refusal("{command} salt DEV").starts_with("it's sold to dev.")
    for option in ["", "--anyway"] {
      expect refusal("{command} salt dev --on 2026-01-02 {option}") == "2026-01-02 is in the future"
      expect refusal("{command} salt dev --on 2025-12-31 {option}")
        == "that's before the entry for dev on 2026-01-01"
      expect refusal("{command} salt ben {option}") == "it hasn't been sent to ben"
    }

    expect rounds("{command} salt finn --note sorry").ends_with(": sorry\n")
  })
}
