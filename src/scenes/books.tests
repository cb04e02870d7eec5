// A book's details, and when a run sets it aside as finished.
import server/scenarios
import ../main { refusal, rounds, with_tool }

test "a book's details can be changed" with scenarios {
  with_tool(() => {
    expect rounds("amend salt --title Brine --genres Cookery, --round-size 1")
      == "Brine, by Ida (cookery; 1 editor at a time)\n"
    expect rounds("run")
      .ends_with("Next round:\n  gus  Gus Webb  Quill (Quill & Co)  wants this genre\n")
    _ = rounds("add two --title Two --author Ida")
    expect refusal("amend two --title brine") == "that book is already here, as salt"
    expect rounds("amend two --title brine --author Jo")
      == "brine, by Jo (any genre; 3 editors at a time)\n"
  })
}

test "a shelved book leaves the run once nobody is reading it" with scenarios {
  with_tool(() => {
    _ = rounds("submit salt dev")
    _ = rounds("amend salt --round-size 0")
    expect rounds("run").ends_with("No new round: it's shelved.\n")
    _ = rounds("withdraw salt dev")
    expect rounds("run") == "Sold or shelved: salt\n"
  })
}

test "a sold book stays in the run while others are reading it" with scenarios {
  with_tool(() => {
    _ = rounds("submit salt ann dev")
    _ = rounds("offered salt ann")
    _ = rounds("accept salt ann")
    expect rounds("run").contains("a notice to dev")
    _ = rounds("withdraw salt dev")
    expect rounds("run") == "Sold or shelved: salt\n"
  })
}

test "a sold book stays in the run while another offer is open" with scenarios {
  with_tool(() => {
    _ = rounds("submit salt ann dev")
    _ = rounds("offered salt ann")
    _ = rounds("offered salt dev")
    _ = rounds("accept salt ann")
    expect rounds("run") == """
      salt: Salt, by Ida
      Offers:
        ann  Ann Lee  accepted 2026-01-01
        dev  Dev Rao  offered 2026-01-01
      No new round: it's sold.

      """
  })
}
