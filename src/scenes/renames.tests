// Publishers and divisions whose names change while a book is being read there.
import server/scenarios { write_file }
import ../fixtures { example_file }
import ../main { go_to_day, refusal, rounds, with_tool }

// Ann's and Dev's divisions have new names here.
fn rename_divisions() {
  write_file("publishers.txt", example_file.replace("Tern Books", "Auk").replace("Aurora", "Dawn"))
}

test "a publisher keeps its rule when the capitals in its name change" with scenarios {
  with_tool(() => {
    _ = rounds("submit salt dev")
    write_file(
      "publishers.txt",
      """
        agent: Maya
        publisher: NorthLight
        rule: one per publisher
        division: Aurora
        division: Polar
        editor: eva
        name: Eva Brandt
        former editors:
        editor: dev
        name: Dev Rao
        """,
    )
    expect rounds("run").ends_with("No new round: nobody suitable is free.\n")
    expect refusal("submit salt eva").starts_with("eva can't have it while dev does")
  })
}

test "a change of capitals isn't a change of job" with scenarios {
  with_tool(() => {
    _ = rounds("submit salt dev")
    name = each("Northlight", "Aurora")
    write_file("publishers.txt", example_file.replace(name, name.upper_ascii()))
    go_to_day(12)
    output = rounds("run")
    expect output.contains("a reminder to dev") and not output.contains("Changed jobs")
  })
}

test "a publisher's new name doesn't lift its rule, after its reader has left" with scenarios {
  with_tool(() => {
    _ = rounds("amend salt --round-size 4")
    _ = rounds("submit salt ann dev")
    write_file(
      "publishers.txt",
      """
        agent: Maya Okafor
        publisher: HARBOR HOUSE
        rule: one per division
        division: Tern Books
        editor: ann
        name: Ann Lee
        editor: ben
        name: Ben Ortiz
        division: Gull
        editor: cleo
        name: Cleo Marsh
        publisher: Northlight Group
        rule: one per publisher
        division: Aurora
        division: Polar
        editor: eva
        name: Eva Brandt
        former editors:
        editor: dev
        name: Dev Rao
        """,
    )
    expect rounds("run").ends_with("No new round: Aurora (Northlight) isn't in publishers.txt.\n")

    reason = "can't have it while dev has it at Aurora (Northlight), which isn't in publishers.txt"
    expect rounds("editors salt") == """
      Who may be sent Salt?
      ann   Ann Lee     Tern Books (HARBOR HOUSE)  no: is reading it
      ben   Ben Ortiz   Tern Books (HARBOR HOUSE)  no: can't have it while ann does, by a publisher's rule
      cleo  Cleo Marsh  Gull (HARBOR HOUSE)        no: {reason}
      eva   Eva Brandt  Polar (Northlight Group)   no: {reason}
      dev   Dev Rao     former editor              no: is a former editor

      """
    expect refusal("submit salt eva") == "eva {reason}. To record it all the same, add --anyway"
    _ = rounds("submit salt eva --anyway")
  })
}

test "of the readers at unlisted places, the one who was first sent the book is named"
    with scenarios {
  with_tool(() => {
    go_to_day(5)
    for editors in each(["dev", "ann"], ["ann", "dev --on 2026-01-04"]) {
      _ = rounds("submit salt {editors}")
    }

    _ = rounds("withdraw salt dev")
    _ = rounds("submit salt dev")
    rename_divisions()
    expect refusal("submit salt finn").starts_with("finn can't have it while dev has it at Aurora")
    expect rounds("run").ends_with("No new round: Aurora (Northlight) isn't in publishers.txt.\n")

    _ = rounds("follow salt dev")
    expect rounds("run").ends_with("round: Tern Books (Harbor House) isn't in publishers.txt.\n")
    _ = rounds("follow salt ann")
    expect rounds("run").contains("Next round:")
  })
}

test "an unlisted place is the last reason that a run gives" with scenarios {
  with_tool(() => {
    _ = rounds("submit salt dev")
    rename_divisions()
    (command, reason) = each(
      ("amend salt --round-size 1", "this one is full"),
      ("amend salt --round-size 0", "it's shelved"),
      ("exclusive salt dev 2026-01-10", "dev has an exclusive until 2026-01-10"),
    )
    _ = rounds(command)
    expect rounds("run").ends_with("No new round: {reason}.\n")
  })
}
