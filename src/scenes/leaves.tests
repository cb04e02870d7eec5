// Editors who are away.
import server/scenarios { CommandResult, run_command, write_file }
import ../fixtures { day, example_file }
import ../main { go_to_day, rounds, with_tool }
import ./handwritten { sent_to_ann, sent_to_dev, two_publishers, write_history }
import ./setups { bid_soon, notices_to_finn, with_last_call, with_quiet_reader }

// Rewrites the example so that this editor is away through this day.
fn send_away(editor: Str, until: Int) {
  heading = "editor: {editor}\n"
  write_file("publishers.txt", example_file.replace(heading, "{heading}away until: {day(until)}\n"))
}

// Rewrites `two_publishers` so that the editor with each of these surnames is away until that date.
fn write_leaves(leaves: [(Str, Str)]) {
  var text: Text = two_publishers
  for (name, until) in leaves { text = text.replace(name, "{name}\naway until: {until}") }
  write_file("publishers.txt", text)
}

// Ann and Dev are reading, and a reminder to Dev is waiting as #3.
const two_readers: [(Str, Str)] = [
  ("2026-06-01", sent_to_ann),
  ("2026-06-01", sent_to_dev),
  ("2026-06-15", `{"drafted":{"reminder":["dev",2]}}`),
]

test "an editor isn't proposed through her last day away, and keeps no colleague out"
    with scenarios {
  with_tool(() => {
    usual = rounds("run")
    send_away("ann", 10)
    go_to_day(10)
    away = rounds("run")
    expect away == """
      salt: Salt, by Ida
      Next round:
        cleo  Cleo Marsh  Gull Press (Harbor House)  wants this genre
        ben   Ben Ortiz   Tern Books (Harbor House)  hasn't seen it
        dev   Dev Rao     Aurora (Northlight)        hasn't seen it

      """
    go_to_day(11)
    expect rounds("run") == usual
    expect rounds("run --on 2026-01-10") == away
  })
}

test "an editor who's away can still be sent a book by hand" with scenarios {
  with_tool(() => {
    _ = rounds("submit salt ann cleo dev")
    _ = rounds("amend salt --round-size 4")
    send_away("finn", 10)
    expect rounds("run").ends_with("No new round: nobody suitable is free.\n")
    expect rounds("editors salt").contains(" yes: hasn't seen it, but away until 2026-01-10\ngus ")
    _ = rounds("submit salt finn")
    expect not rounds("editors salt").contains("away")
  })
}

test "a last call waits in every book until she's back, and keeps its number" with scenarios {
  with_last_call(() => {
    _ = rounds("add moss --title Moss --author Ida")
    _ = rounds("submit moss dev --on 2026-01-01")
    send_away("dev", 40)
    go_to_day(40)
    output = rounds("run")
    expect output.count(", away until 2026-02-09\n") == 2 and not output.contains("Letters to send")
    expect rounds("letters").starts_with("No drafts are waiting.")

    go_to_day(41)
    back = rounds("run")
    expect back.contains("  #4  a last call to dev  see: rounds letters salt\n")
    expect back.contains("  #2  a reminder to dev  new, below\n") and not back.contains("away")
  })
}

test "a reader goes quiet while she's away, and her row says last that she's away" with scenarios {
  with_quiet_reader(() => {
    send_away("dev", 70)
    expect rounds("run").contains("EDITOR):\n  dev  Dev Rao  has had it 57 days")
    expect rounds("run").contains(", last call 2026-02-05, away until 2026-03-11\nNext round:")
    _ = rounds("extend salt dev 2026-03-01")
    expect rounds("run").contains(", has until 2026-03-01, away until 2026-03-11\nNo new round:")
  })
}

test "a reader who's away gets her one notice of an offer without waiting" with scenarios {
  with_tool(() => {
    _ = rounds("submit salt ann finn")
    _ = rounds("offered salt ann")
    send_away("finn", 10)
    letter = notices_to_finn("Salt", [(4, bid_soon)])
    expect rounds("run").ends_with("  #4  a notice to finn of offer #3  new, below\n\n{letter}")
    expect rounds("letters") == letter
    _ = rounds("sent salt 4")
    go_to_day(11)
    expect not rounds("run").contains("notice")
  })
}

test "editors who are away are left in peace until the day after" with scenarios {
  with_tool(() => {
    write_history(two_readers)
    write_leaves([("Lee", "2026-08-01"), ("Marsh", "2026-07-20"), ("Rao", "2026-08-01")])
    expect rounds("run salt --on 2026-07-20") == """
      salt: Salt, by Ida Frost
      Out with:
        ann  Ann Lee  has had it 49 days, usually takes 28 days, away until 2026-08-01
        dev  Dev Rao  has had it 49 days, usually takes 10 days, away until 2026-08-01
      Next round:
        finn  Finn Doyle  Quill (Quill & Co)  hasn't seen it

      """
    expect rounds("run salt --on 2026-08-01") == """
      salt: Salt, by Ida Frost
      Out with:
        ann  Ann Lee  has had it 61 days, usually takes 28 days, away until 2026-08-01
        dev  Dev Rao  has had it 61 days, usually takes 10 days, away until 2026-08-01
      Next round:
        cleo  Cleo Marsh  Gull (Harbor House)  hasn't seen it

      """
    expect rounds("run salt --on 2026-08-02") == """
      salt: Salt, by Ida Frost
      Out with:
        ann  Ann Lee  has had it 62 days, usually takes 28 days
        dev  Dev Rao  has had it 62 days, usually takes 10 days
      Next round:
        cleo  Cleo Marsh  Gull (Harbor House)  hasn't seen it
      Letters to send (then: rounds sent salt NUMBER):
        #4  a reminder to ann  new, below
        #3  a reminder to dev  see: rounds letters salt

      --- salt, letter #4 ---
      To: Ann Lee
      Subject: Following up on Salt

      Dear Ann Lee,

      I sent you Salt, by Ida Frost, on June 1, 2026. Have you had a chance to read it? I'd be glad to hear what you think.

      Best wishes,
      Maya Okafor

      """
  })
}

test "`editors` says who's away, `letters` hides her draft, and `submit` takes her" with scenarios {
  with_tool(() => {
    write_history(two_readers)
    write_leaves([("Ortiz", "2099-03-01"), ("Marsh", "2099-03-01"), ("Rao", "2099-03-01")])
    expect rounds("editors salt") == """
      Who may be sent Salt?
      ann   Ann Lee     Tern (Harbor House)  no: is reading it
      ben   Ben Ortiz   Tern (Harbor House)  no: can't have it while ann does, by a publisher's rule
      cleo  Cleo Marsh  Gull (Harbor House)  yes: hasn't seen it, but away until 2099-03-01
      dev   Dev Rao     Quill (Quill & Co)   no: is reading it
      finn  Finn Doyle  Quill (Quill & Co)   yes: hasn't seen it

      """
    expect rounds("letters salt")
      == "No drafts are waiting. `rounds run` drafts any that are due.\n"
    expect rounds("submit salt cleo --on 2026-08-03")
      == "#4 2026-08-03 sent to cleo at Gull (Harbor House)\n"
  })
}

test "a leave that ends on no real day stops the command" with scenarios {
  with_tool(() => {
    write_leaves([("Lee", "2026-02-30")])
    expect run_command("editors") == CommandResult {
      exit_code: 2,
      stderr: "rounds: publishers.txt, line 8: expected a date such as `2026-08-01`\n",
    }
  })
}
