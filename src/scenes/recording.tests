// What commands record, and what they refuse.
import server/scenarios { run_command }
import ../main { go_to_day, refusal, rounds, with_tool }

test "submissions, replies and revisions are remembered" with scenarios {
  with_tool(() => {
    _ = rounds("submit Salt ANN dev")
    go_to_day(9)
    expect rounds("declined salt ann --on 2026-01-05 --note 'too quiet'")
      == "#3 2026-01-05 ann declined: too quiet\n"
    _ = rounds("invited salt dev")
    _ = rounds("revised salt")
    _ = rounds("submit salt dev")
    _ = rounds("withdraw salt dev")
    expect rounds("history salt") == """
      Salt, by Ida (literary; 3 editors at a time)
      #1 2026-01-01 sent to ann at Tern Books (Harbor House)
      #2 2026-01-01 sent to dev at Aurora (Northlight)
      #3 2026-01-05 ann declined: too quiet
      #4 2026-01-09 dev invited a revision
      #5 2026-01-09 revised
      #6 2026-01-09 sent to dev at Aurora (Northlight)
      #7 2026-01-09 withdrawn from dev

      """
  })
}

test "submissions, exclusives and offers keep their dates and notes" with scenarios {
  with_tool(() => {
    go_to_day(9)
    _ = rounds("submit salt ann --on 2026-01-02 --note 'by post'")
    _ = rounds("exclusive salt ann 2026-01-04 --on 2026-01-03 --note 'at lunch'")
    _ = rounds("offered salt ann --on 2026-01-04 --answer-by 2026-01-06 --note 'two books'")
    expect rounds("history salt").lines()[1..] == [
      "#1 2026-01-02 sent to ann at Tern Books (Harbor House): by post",
      "#2 2026-01-03 exclusive to ann until 2026-01-04: at lunch",
      "#3 2026-01-04 ann made an offer, and others have until 2026-01-06: two books",
    ]
  })
}

test "a refused command records nothing" with scenarios {
  with_tool(() => {
    _ = rounds("submit salt ann")
    _ = rounds("declined salt ann")
    expect refusal("submit salt dev ann")
      == "ann has declined it, and hasn't invited a revision since"
    expect refusal("submit salt hana") == "hana is a former editor"
    expect refusal("submit salt zed") == "there's no editor called zed in publishers.txt"
    expect refusal("submit pepper dev") == "there's no book called pepper"
    expect refusal("submit salt dev --on 2026-01-02") == "2026-01-02 is in the future"
    expect refusal("declined salt dev") == "it hasn't been sent to dev"
    expect refusal("add SALT --title T --author A") == "there's already a book called salt"
    expect refusal("add two --title salt --author IDA") == "that book is already here, as salt"
    expect run_command("add two --title ' ' --author A").exit_code == 2
    expect run_command("add two --title T --author A --round-size -1").exit_code == 2
  })
}
