// Striking out a mistake, and the warnings that follow. What becomes of a struck entry's letters is
// in counted_letters.tests and notices.tests.
import server/scenarios { write_file }
import ../main { refusal, rounds, with_tool }
import ./handwritten { sent_to_ann, sent_to_ben, sent_to_dev, two_publishers, write_history }
import ./setups { with_rival_offers }

test "a mistake can be struck out, unless a later entry depends on it" with scenarios {
  with_tool(() => {
    _ = rounds("submit salt ann dev")
    _ = rounds("declined salt ann")
    _ = rounds("invited salt ann")
    _ = rounds("submit salt ann --anyway")
    expect refusal("strike salt 4") == "#5 depends on #4, so strike that out first"
    expect rounds("strike salt 5")
      == "#5 2026-01-01 [struck out: sent to ann at Tern Books (Harbor House)]\n"
    expect refusal("strike salt 5") == "#5 is already struck out"
    _ = rounds("strike salt 4")
    expect refusal("submit salt ann").starts_with("ann has declined it")
    _ = rounds("strike salt 3")
    expect refusal("submit salt ann") == "ann is reading it"
    expect refusal("strike salt {each(0, 6, Int.min_value())}").starts_with("there's no entry")
  })
}

test "a history with two sales loads, and a strike may bring a sale back" with scenarios {
  with_rival_offers(() => {
    _ = rounds("accept salt ann")
    _ = rounds("withdraw salt ann --anyway")
    _ = rounds("accept salt dev")
    _ = rounds("strike salt 9")
    expect rounds("run").count("accepted 2026-01-01") == 2
  })
}

test "a strike that gives the book back to a reader names the colleague who has it" with scenarios {
  with_tool(() => {
    write_history([
      ("2026-06-01", sent_to_ann),
      ("2026-06-10", `{"declined":"ann"}`),
      ("2026-06-11", sent_to_ben),
    ])

    expect rounds("strike salt 2") == """
      #2 2026-06-10 [struck out: ann declined]
      ben has it too, against a publisher's rule.

      """
  })
}

test "a strike that gives the book back to a buyer names the other buyers first" with scenarios {
  with_tool(() => {
    write_history([
      ("2026-06-01", sent_to_ann),
      ("2026-06-01", sent_to_dev),
      ("2026-06-10", `{"offered":["ann",null]}`),
      ("2026-06-12", `{"accepted":"ann"}`),
      ("2026-06-20", `{"declined":"ann"}`),
      ("2026-06-21", sent_to_ben),
      ("2026-07-01", `{"offered":["dev",null]}`),
      ("2026-07-02", `{"accepted":"dev"}`),
    ])

    expect rounds("strike salt 5") == """
      #5 2026-06-20 [struck out: ann declined]
      dev has bought it too.
      ben has it too, against a publisher's rule.

      """
  })
}

fn sent_to_quill(editor: Str) -> Text {
  post = `{"publisher":"Quill & Co","division":"Quill","rule":"one_per_publisher"}`
  `{"submitted":["` + editor + `",` + post + "]}"
}

test "a strike names rivals by date, though `editors` names the first to be recorded"
    with scenarios {
  with_tool(() => {
    write_history([
      ("2026-05-01", sent_to_quill("gus")),
      ("2026-05-10", `{"withdrawn":"gus"}`),
      ("2026-06-10", sent_to_quill("dev")),
      ("2026-06-01", sent_to_quill("finn")),
    ])

    stricter = two_publishers.replace("no limit", "one per publisher")
    write_file("publishers.txt", "{stricter}editor: gus\nname: Gus Webb\n")
    expect rounds("editors salt") == """
      Who may be sent Salt?
      ann   Ann Lee     Tern (Harbor House)  yes: hasn't seen it
      ben   Ben Ortiz   Tern (Harbor House)  yes: hasn't seen it
      cleo  Cleo Marsh  Gull (Harbor House)  yes: hasn't seen it
      dev   Dev Rao     Quill (Quill & Co)   no: is reading it
      finn  Finn Doyle  Quill (Quill & Co)   no: is reading it
      gus   Gus Webb    Quill (Quill & Co)   no: can't have it while dev does, by a publisher's rule

      """
    expect rounds("strike salt 2") == """
      #2 2026-05-10 [struck out: withdrawn from gus]
      finn has it too, against a publisher's rule.
      dev has it too, against a publisher's rule.

      """
  })
}

test "striking out a follow gives no warning, even if it leaves a breach" with scenarios {
  with_tool(() => {
    write_history([
      ("2026-06-01", sent_to_ann),
      (
        "2026-06-10",
        `{"followed":["ann",{"publisher":"Oak","division":"Acorn","rule":"no_limit"}]}`,
      ),
      ("2026-06-11", sent_to_ben),
    ])

    expect rounds("strike salt 2") == "#2 2026-06-10 [struck out: followed ann to Acorn (Oak)]\n"
  })
}
