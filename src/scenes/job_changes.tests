// Readers who change jobs, and following them.
import server/scenarios { read_file, write_file }
import ../fixtures { example_file }
import ../main { go_to_day, refusal, rounds, with_tool }
import ./handwritten { sent_to_ann, write_history }

// Rewrites the publishers file so that it has only Ann, below these lines.
fn move_ann(headings: Str) {
  write_file("publishers.txt", "agent: Maya\n{headings}\neditor: ann\nname: Ann Lee\n")
}

// Rewrites the example so that Finn works at Polar, beside Eva.
fn move_finn_to_polar() {
  others = example_file.utf8_lossy().replace("editor: finn", "editor: fay").replace("Finn", "Fay")
  write_file("publishers.txt", others.replace("Polar", "Polar\neditor: finn\nname: Finn Doyle"))
}

test "a change of job is pointed out until it's settled" with scenarios {
  with_tool(() => {
    _ = rounds("submit salt ann")
    move_ann("former editors:")
    expect rounds("run").contains("Ann Lee has left Tern Books (Harbor House), and gets no letters")
    expect refusal("follow salt ann") == "ann is a former editor"

    move_ann("publisher: Oak\nrule: no limit\ndivision: Acorn")
    expect rounds("run").contains("""
      Changed jobs:
        Ann Lee has left Tern Books (Harbor House) for Acorn (Oak).
          If the book went too: rounds follow salt ann
          If not: rounds withdraw salt ann
      """)
    expect rounds("follow salt ann") == "#2 2026-01-01 followed ann to Acorn (Oak)\n"
    expect not rounds("run").contains("Changed jobs")
  })
}

test "a follow can't be dated before her exclusive, but one that was saved so still loads"
    with scenarios {
  with_tool(() => {
    _ = rounds("submit salt ann")
    go_to_day(5)
    _ = rounds("exclusive salt ann 2026-01-30")
    go_to_day(9)
    move_ann("publisher: Oak\nrule: no limit\ndivision: Acorn")
    expect refusal("follow salt ann --on 2026-01-04")
      == "that's before the entry for ann on 2026-01-05"

    _ = rounds("follow salt ann")
    saved = read_file("records.json") else panic("it was saved")
    write_file("records.json", saved.replace("2026-01-09", "2026-01-04"))
    expect rounds("history salt").ends_with("#3 2026-01-04 followed ann to Acorn (Oak)\n")
  })
}

test "following her within a publisher doesn't lift the rule that she was sent it under"
    with scenarios {
  with_tool(() => {
    _ = rounds("submit salt dev")
    write_file(
      "publishers.txt",
      example_file.replace("rule: one per publisher", "rule: no limit").replace("Aurora", "Dawn"),
    )
    _ = rounds("follow salt dev")
    expect refusal("submit salt eva").starts_with("eva can't have it while dev does")
  })
}

test "a follow into a publisher's rule is recorded, and names the others who have the book"
    with scenarios {
  with_tool(() => {
    _ = rounds("submit salt finn ann dev")
    _ = rounds("submit salt eva --anyway --on 2025-12-31")
    _ = rounds("offered salt dev")
    move_finn_to_polar()
    expect rounds("follow salt finn") == """
      #6 2026-01-01 followed finn to Polar (Northlight)
      eva has it too, against a publisher's rule.
      dev has it too, against a publisher's rule.

      """
  })
}

test "a follow warns by the rule at her new job, and not the one that she was sent it under"
    with scenarios {
  with_tool(() => {
    _ = rounds("submit salt dev")
    write_file("publishers.txt", example_file.replace("rule: one per publisher", "rule: no limit"))
    _ = rounds("submit salt eva --anyway")
    expect rounds("follow salt dev") == "#3 2026-01-01 followed dev to Aurora (Northlight)\n"
    expect rounds("follow salt eva").ends_with("\ndev has it too, against a publisher's rule.\n")
  })
}

test "a decline goes with her to a new job, even after a revision and with --anyway"
    with scenarios {
  with_tool(() => {
    write_history([
      ("2026-03-02", sent_to_ann),
      ("2026-04-01", `{"declined":"ann"}`),
      ("2026-06-01", `"revised"`),
    ])

    move_ann("publisher: Quill & Co\nrule: no limit\ndivision: Quill")
    expect refusal("submit salt ann --on 2026-07-01 --anyway")
      == "ann has declined it, and hasn't invited a revision since"
  })
}
