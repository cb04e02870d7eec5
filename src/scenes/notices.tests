// Notices of offers, and what they say as sales come and go.
import server/scenarios { write_file }
import ../fixtures { example_file }
import ../main { go_to_day, refusal, rounds, with_tool }
import ./setups { bid_by_date, bid_soon, notices_to_finn, sale_news, with_offer, with_rival_offers }

test "an offer notice gives the facts as they are when it's shown" with scenarios {
  with_tool(() => {
    _ = rounds("submit salt ann dev")
    _ = rounds("offered salt ann --answer-by 2026-01-15 --note 'a secret sum'")
    expect rounds("run").ends_with("""
      Letters to send (then: rounds sent salt NUMBER):
        #4  a notice to dev of offer #3  new, below

      --- salt, letter #4 ---
      To: Dev Rao <dev@northlight.example>
      Subject: An offer for Salt

      Dear Dev Rao,

      I sent you Salt, by Ida, on January 1, 2026. We have now received an offer for it. If you're interested, please let me know by January 15, 2026.

      Best wishes,
      Maya Okafor

      """)
    expect not rounds("run").contains("Dear")

    go_to_day(16)
    write_file("publishers.txt", example_file.replace("dev@northlight", "dev@elsewhere"))
    expect rounds("letters").contains("<dev@elsewhere.example>")
    expect rounds("letters").contains("let me know as soon as you can.")
    _ = rounds("accept salt ann")
    expect rounds("letters").contains("we have accepted an offer for it.")
  })
}

test "striking out other entries never gets a notice drafted again" with scenarios {
  with_tool(() => {
    _ = rounds("submit salt ann dev")
    _ = rounds("offered salt ann")
    _ = rounds("run")
    _ = rounds("sent salt 4")
    expect refusal("strike salt 4") == "a draft can't be struck out"

    _ = rounds("strike salt 2")
    _ = rounds("submit salt dev")
    expect not rounds("run").contains("notice")

    _ = rounds("strike salt 5")
    expect rounds("run").ends_with("#4  a notice to dev of offer #3  see: rounds letters salt\n")

    expect rounds("strike salt 3").contains("Notices of it were drafted.")
    expect not rounds("run").contains("notice")
  })
}

test "a notice of a losing offer that's drafted after the sale doesn't ask for a bid"
    with scenarios {
  with_offer(() => {
    _ = rounds("run")
    _ = rounds("sent salt 5 6")
    _ = rounds("offered salt dev")
    _ = rounds("accept salt ann")
    letter = notices_to_finn("Salt", [(11, sale_news)])
    expect rounds("run").ends_with("  #11  a notice to finn of offer #9  new, below\n\n{letter}")
    expect rounds("letters salt") == letter
  })
}

test "waiting notices tell of a sale until it falls through" with scenarios {
  with_rival_offers(() => {
    expect rounds("accept salt ann") == "#8 2026-01-01 accepted the offer from ann\n"
    expect rounds("letters salt") == notices_to_finn("Salt", [(6, sale_news), (7, sale_news)])
    _ = rounds("{each("withdraw", "declined", "invited")} salt ann --anyway")
    expect rounds("letters salt") == notices_to_finn("Salt", [(7, bid_by_date)])
  })
}

test "waiting notices ask for interest again once no sale stands" with scenarios {
  with_rival_offers(() => {
    _ = rounds("accept salt dev")
    _ = rounds("accept salt ann --anyway")
    _ = rounds("strike salt 9")
    expect rounds("letters salt") == notices_to_finn("Salt", [(6, sale_news), (7, sale_news)])
    expect rounds("strike salt 8") == "#8 2026-01-01 [struck out: accepted the offer from dev]\n"
    expect rounds("letters salt") == notices_to_finn("Salt", [(6, bid_soon), (7, bid_by_date)])
  })
}

test "a sale shows in the notice of a later offer, and in no other book's" with scenarios {
  with_rival_offers(() => {
    _ = rounds("add moss --title Moss --author Ida")
    _ = rounds("submit moss ann dev finn")
    _ = rounds("offered moss ann")
    _ = rounds("accept moss ann")
    _ = rounds("offered moss dev --answer-by 2099-01-15")
    _ = rounds("run")
    salt = notices_to_finn("Salt", [(6, bid_soon), (7, bid_by_date)])
    moss = notices_to_finn("Moss", [(7, sale_news), (8, sale_news)])
    expect rounds("letters") == "{salt}\n{moss}"
    expect rounds("letters moss") == moss
  })
}
