// Nothing is lost or done twice, through crashes and commands that run at the same time.
import server/scenarios { check_all_or_nothing, check_concurrent }
import ../main { rounds, with_tool }
import ./setups { with_offer, with_rival_offers }

table Concurrent | arguments: Str {
  run            | "run"
  decline        | "declined salt dev"
  submit         | "submit salt cleo"
  strike         | "strike salt 4"
  letters        | "letters"
}

test "two commands at once act as if one ran after the other" (
  first: Concurrent,
  second: Concurrent,
) with scenarios {
  set_time_limit(120s)
  with_offer(() => check_concurrent(first.arguments, second.arguments))
}

test "a sale can't be undone by a withdrawal that's recorded at the same time" with scenarios {
  set_time_limit(120s)
  with_offer(() => check_concurrent("accept salt ann", "withdraw salt ann"))
}

test "of two offers that are accepted at once, just one is sold" with scenarios {
  set_time_limit(120s)
  with_rival_offers(() => check_concurrent("accept salt ann", "accept salt dev"))
}

test "whatever fails, a run drafts all of its notices or none, and only once" with scenarios {
  set_time_limit(120s)
  with_offer(() => check_all_or_nothing("run", reads: ["history salt", "letters"]))
}

test "whatever fails, a round is recorded whole or not at all" with scenarios {
  set_time_limit(120s)
  with_tool(() => check_all_or_nothing("submit salt ann dev", reads: ["history salt"]))
}

test "a notice isn't lost with the output of the run that drafted it" with scenarios {
  with_offer(() => {
    process = scenarios.start_command("run")
    process.close_output()
    expect process.wait_for_exit(1m) == 141
    expect rounds("run").count("see: rounds letters salt") == 2
    expect rounds("letters").count("Subject: An offer") == 2
  })
}
