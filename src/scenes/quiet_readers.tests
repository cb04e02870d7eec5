// Readers who leave a last call unanswered.
import server/scenarios
import ../fixtures { day }
import ../main { go_to_day, refusal, rounds, with_tool }
import ./handwritten { sent_to_ann, sent_to_dev, write_history }
import ./setups { with_last_call, with_quiet_reader }

test "a quiet reader gives up her place, and nothing is recorded" with scenarios {
  with_quiet_reader(() => {
    before = rounds("history salt")
    expect rounds("run") == """
      salt: Salt, by Ida
      Gone quiet (to close: rounds withdraw salt EDITOR):
        dev  Dev Rao  has had it 57 days, usually takes 10 days, reminded 2026-01-14, last call 2026-02-05
      Next round:
        ann  Ann Lee  Tern Books (Harbor House)  wants this genre

      """
    expect rounds("history salt") == before

    _ = rounds("submit salt ann finn")
    _ = rounds("invited salt finn")
    expect rounds("run").lines().filter(line => not line.starts_with(" "))[1..] == [
      "Out with:",
      "Gone quiet (to close: rounds withdraw salt EDITOR):",
      "Invited a revision:",
      "No new round: this one is full.",
    ]
  })
}

test "a last call that's never sent costs nobody her place" with scenarios {
  with_last_call(() => {
    go_to_day(900)
    expect not rounds("run").contains("Gone quiet")
  })
}

test "a reader isn't quiet during her exclusive" with scenarios {
  with_quiet_reader(() => {
    _ = rounds("exclusive salt dev {day(58)}")
    expect not rounds("run").contains("Gone quiet")
    go_to_day(59)
    expect rounds("run").contains("Gone quiet")
  })
}

test "a quiet editor keeps her colleagues out, is told of an offer and may reply" with scenarios {
  with_quiet_reader(() => {
    expect refusal("submit salt eva").starts_with("eva can't have it while dev does")
    expect refusal("submit salt dev") == "dev is reading it"
    _ = rounds("submit salt ann")
    expect refusal("exclusive salt ann 2099-01-01").starts_with("it can't be exclusive while dev")
    _ = rounds("offered salt ann")
    _ = rounds("accept salt ann")
    expect rounds("run").contains("  #9  a notice to dev of offer #7  new, below\n")
    expect not rounds("run").contains("Dear")
    _ = rounds("declined salt dev")
    expect rounds("run") == "Sold or shelved: salt\n"
  })
}

test "one reader goes quiet while another is given more time" with scenarios {
  with_tool(() => {
    write_history(
      [
        ("2026-06-01", sent_to_ann),
        ("2026-06-01", sent_to_dev),
        ("2026-07-01", `{"drafted":{"reminder":["ann",1]}}`),
        ("2026-07-01", `{"drafted":{"reminder":["dev",2]}}`),
        ("2026-07-01", `{"letter_sent":3}`),
        ("2026-07-02", `{"letter_sent":4}`),
      ],
      round_size: 2,
    )

    expect rounds("run salt --on 2026-07-16") == """
      salt: Salt, by Ida Frost
      Out with:
        ann  Ann Lee  has had it 45 days, usually takes 28 days, reminded 2026-07-01
        dev  Dev Rao  has had it 45 days, usually takes 10 days, reminded 2026-07-02
      No new round: this one is full.
      Letters to send (then: rounds sent salt NUMBER):
        #7  a last call to ann  new, below

      --- salt, letter #7 ---
      To: Ann Lee
      Subject: Still considering Salt?

      Dear Ann Lee,

      I sent you Salt, by Ida Frost, on June 1, 2026. If you're still considering it, please let me know. Otherwise I'll assume that it isn't for you.

      Best wishes,
      Maya Okafor

      """
    expect rounds("sent salt 7 --on 2026-07-17") == "#8 2026-07-17 sent letter #7\n"
    expect rounds("extend salt dev 2026-08-01 --on 2026-07-20")
      == "#9 2026-07-20 dev has until 2026-08-01\n"
    expect rounds("run salt --on 2026-08-01") == """
      salt: Salt, by Ida Frost
      Out with:
        dev  Dev Rao  has had it 61 days, usually takes 10 days, has until 2026-08-01
      Gone quiet (to close: rounds withdraw salt EDITOR):
        ann  Ann Lee  has had it 61 days, usually takes 28 days, reminded 2026-07-01, last call 2026-07-17
      Next round:
        cleo  Cleo Marsh  Gull (Harbor House)  hasn't seen it

      """
    expect rounds("run --on 2026-08-02") == """
      salt: Salt, by Ida Frost
      Out with:
        dev  Dev Rao  has had it 62 days, usually takes 10 days
      Gone quiet (to close: rounds withdraw salt EDITOR):
        ann  Ann Lee  has had it 62 days, usually takes 28 days, reminded 2026-07-01, last call 2026-07-17
      Next round:
        cleo  Cleo Marsh  Gull (Harbor House)  hasn't seen it
      Letters to send (then: rounds sent salt NUMBER):
        #10  a reminder to dev  new, below

      --- salt, letter #10 ---
      To: Dev Rao
      Subject: Following up on Salt

      Dear Dev Rao,

      I sent you Salt, by Ida Frost, on June 1, 2026. Have you had a chance to read it? I'd be glad to hear what you think.

      Best wishes,
      Maya Okafor

      """
    expect rounds("offered salt dev --on 2026-08-03")
      == "#11 2026-08-03 dev made an offer\n`rounds run` will draft a notice for each editor who is still reading.\n"
    expect rounds("run salt --on 2026-08-03") == """
      salt: Salt, by Ida Frost
      Offers:
        dev  Dev Rao  offered 2026-08-03
      Gone quiet (to close: rounds withdraw salt EDITOR):
        ann  Ann Lee  has had it 63 days, usually takes 28 days, reminded 2026-07-01, last call 2026-07-17
      No new round: an offer is open.
      Letters to send (then: rounds sent salt NUMBER):
        #12  a notice to ann of offer #11  new, below

      --- salt, letter #12 ---
      To: Ann Lee
      Subject: An offer for Salt

      Dear Ann Lee,

      I sent you Salt, by Ida Frost, on June 1, 2026. We have now received an offer for it. If you're interested, please let me know as soon as you can.

      Best wishes,
      Maya Okafor

      """
  })
}
