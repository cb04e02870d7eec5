// `run --on`, for entering old history.
import server/scenarios
import ../main { go_to_day, refusal, rounds, with_tool }

test "a run on a past day works as if that were today, and dates its drafts then" with scenarios {
  with_tool(() => {
    _ = rounds("submit salt dev")
    go_to_day(40)
    expect not rounds("run salt --on 2026-01-11").contains("a reminder")
    expect rounds("run {each("", "salt")} --on 2026-01-12").contains("has had it 11 days")
    expect rounds("history salt").ends_with("#2 2026-01-12 drafted a reminder to dev\n")
    expect refusal("run --on 2026-01-11") == "there's a later entry, on 2026-01-12"
    expect refusal("run --on 2026-02-10") == "2026-02-10 is in the future"
    expect refusal("run pepper --on 2026-01-12") == "there's no book called pepper"
  })
}

test "a run can't be before an unstruck entry of its book, or of any if none is named"
    with scenarios {
  with_tool(() => {
    go_to_day(20)
    _ = rounds("add moss --title Moss --author Ida --round-size 0")
    _ = rounds("revised moss --on 2026-01-15")
    for date in ["2026-01-10", "2026-01-05"] { _ = rounds("revised salt --on {date}") }
    expect refusal("run salt --on 2026-01-04") == "there's a later entry, on 2026-01-10"
    expect refusal("run --on 2026-01-04") == "there's a later entry, on 2026-01-15"
    _ = rounds("run salt --on 2026-01-10")
    _ = rounds("strike salt 1")
    _ = rounds("run salt --on 2026-01-05")

    // A clock that's been set back doesn't stop a plain run.
    _ = rounds("TZ=NZDT-13 revised salt")
    _ = rounds("run")
  })
}
