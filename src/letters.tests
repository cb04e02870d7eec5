import ./book { Event }
import ./fixtures { book_with, day, example, example_after_move, to }
import ./records { Records }

fn on_day(number: Int, editors: Directory = example()) -> Context {
  Context { directory: editors, times: ReplyTimes(Records {}), today: day(number) }
}

test "a reminder is drafted once, on the day after her usual time is up" {
  var novel = book_with([(1, to("ann")), (1, to("dev"))])
  expect draft_due(edit novel, on_day(11)).is_empty()
  expect draft_due(edit novel, on_day(12)) == [:reminder("dev", 2)]
  expect draft_due(edit novel, on_day(29)).is_empty()
  expect draft_due(edit novel, on_day(900)) == [:reminder("ann", 1)]
  expect draft_due(edit novel, on_day(900)).is_empty()
}

test "a resubmission gets a reminder of its own" {
  var novel = book_with([(1, to("dev"))])
  _ = draft_due(edit novel, on_day(12))
  for event in [Event.invited("dev"), :revised, to("dev")] {
    novel.record(Entry { on: day(20), event })
  }

  expect unsent(novel, on_day(40)).is_empty()
  expect draft_due(edit novel, on_day(30)).is_empty()
  expect draft_due(edit novel, on_day(31)) == [:reminder("dev", 5)]
}

test "nobody is reminded during her exclusive, or after changing jobs" {
  novel = book_with([(1, to("dev")), (1, :exclusive("dev", day(30)))])
  expect called_for(novel, on_day(30)).is_empty()
  expect called_for(novel, on_day(31)) == [:reminder("dev", 1)]
  expect called_for(novel, on_day(31, example_after_move("dev", each("eva", "hana")))).is_empty()
}

test "an offer is announced once to each other reader, and to nobody else" {
  var novel = book_with([
    (1, to("ann")),
    (1, to("ben")),
    (1, to("cleo")),
    (1, to("dev")),
    (1, to("eva")),
    (1, to("finn")),
    (2, :declined("ben")),
    (2, :invited("cleo")),
    (2, :withdrawn("eva")),
    (3, :offered("ann", none)),
  ])
  expect draft_due(edit novel, on_day(3)) == [:notice("dev", 10), :notice("finn", 10)]
  expect draft_due(edit novel, on_day(300)).is_empty()

  // A latecomer is told too, but not a reader whose submission was only renewed.
  for event in [to("gus"), :withdrawn("dev"), to("dev")] {
    novel.record(Entry { on: day(4), event })
  }

  expect draft_due(edit novel, on_day(4)) == [:notice("gus", 10)]
}

test "each offer has its own notices" {
  var novel = book_with([
    (1, to("ann")),
    (1, to("dev")),
    (1, to("finn")),
    (2, :offered("ann", none)),
    (2, :offered("dev", none)),
  ])
  expect draft_due(edit novel, on_day(2)) == [:notice("finn", 4), :notice("finn", 5)]

  novel.record(Entry { on: day(3), event: :withdrawn("ann") })
  expect unsent(novel, on_day(3)) == [:notice("finn", 5)]
}

test "a reader who has moved is told of an offer, and one with no job isn't" {
  novel = book_with([(1, to("ann")), (1, to("dev")), (2, :offered("ann", none))])
  expect called_for(novel, on_day(2, example_after_move("dev", "finn"))) == [:notice("dev", 3)]
  expect called_for(novel, on_day(2, example_after_move("dev", "hana"))).is_empty()
}
