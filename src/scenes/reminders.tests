// When a reminder and a last call are due.
import server/scenarios { write_file }
import ../fixtures { example_file }
import ../main { go_to_day, refusal, rounds, with_tool }
import ./handwritten { sent_to_ann, sent_to_cleo, sent_to_dev, two_publishers, write_history }
import ./setups { with_last_call }

test "a reminder is printed once, and listed until it's sent" with scenarios {
  with_tool(() => {
    _ = rounds("submit salt dev")
    go_to_day(12)
    letter = """
      --- salt, letter #2 ---
      To: Dev Rao <dev@northlight.example>
      Subject: Following up on Salt

      Dear Dev Rao,

      I sent you Salt, by Ida, on January 1, 2026. Have you had a chance to read it? I'd be glad to hear what you think.

      Best wishes,
      Maya Okafor

      """
    expect rounds("run").ends_with("  #2  a reminder to dev  new, below\n\n{letter}")
    expect rounds("run").ends_with("  #2  a reminder to dev  see: rounds letters salt\n")
    expect rounds("letters") == letter

    expect refusal("sent salt 2 1") == "#1 isn't a letter"
    _ = rounds("sent salt 2")
    expect refusal("sent salt 2") == "letter #2 has been sent already"
    expect rounds("letters salt").starts_with("No drafts are waiting.")
    later = rounds("run")
    expect later.contains("has had it 11 days, usually takes 10 days, reminded 2026-01-12")
    expect not later.contains("Letters to send")
  })
}

test "a reminder that her reply has overtaken is dropped" with scenarios {
  with_tool(() => {
    _ = rounds("submit salt dev")
    go_to_day(12)
    _ = rounds("run")
    _ = rounds("declined salt dev")
    expect rounds("letters").starts_with("No drafts are waiting.")
  })
}

test "with no patience in the file, a last call comes 22 days after a reminder is sent"
    with scenarios {
  with_tool(() => {
    write_history([
      ("2026-06-01", sent_to_ann),
      ("2026-06-01", sent_to_cleo),
      ("2026-06-01", sent_to_dev),
      ("2026-07-15", `{"drafted":{"reminder":["ann",1]}}`),
      ("2026-07-15", `{"drafted":{"reminder":["cleo",2]}}`),
      ("2026-07-15", `{"drafted":{"reminder":["dev",3]}}`),
      ("2026-08-10", `{"letter_sent":6}`),
      ("2026-08-11", `{"letter_sent":5}`),
    ])

    write_file("publishers.txt", two_publishers.replace("patience: 2 weeks\n", ""))
    expect rounds("run salt --on 2026-09-01") == """
      salt: Salt, by Ida Frost
      Out with:
        ann   Ann Lee     has had it 92 days, usually takes 28 days
        cleo  Cleo Marsh  has had it 92 days, usually takes 42 days, reminded 2026-08-11
        dev   Dev Rao     has had it 92 days, usually takes 10 days, reminded 2026-08-10
      No new round: this one is full.
      Letters to send (then: rounds sent salt NUMBER):
        #4  a reminder to ann   see: rounds letters salt
        #9  a last call to dev  new, below

      --- salt, letter #9 ---
      To: Dev Rao
      Subject: Still considering Salt?

      Dear Dev Rao,

      I sent you Salt, by Ida Frost, on June 1, 2026. If you're still considering it, please let me know. Otherwise I'll assume that it isn't for you.

      Best wishes,
      Maya Okafor

      """
  })
}

test "whatever holds back a reminder holds back a last call" with scenarios {
  with_last_call(() => {
    for command in each(
      ["declined salt dev"],
      ["withdraw salt dev"],
      ["exclusive salt dev 2026-02-05"],
      ["submit salt ann", "offered salt ann"],
    ) {
      _ = rounds(command)
    }

    expect not rounds("run").contains("last call")
  })
}

test "a last call is held back by a move, or by a longer usual time" with scenarios {
  with_last_call(() => {
    (was, now) = each(("Aurora", "Dawn"), ("10 days", "5 weeks"))
    write_file("publishers.txt", example_file.replace(was, now))
    expect not rounds("run").contains("last call")
  })
}
