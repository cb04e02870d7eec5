import ./fixtures { book_with, day, to }

test "a decline stands until the same editor invites a revision" {
  var novel = book_with([(1, to("ann")), (1, to("dev")), (2, :declined("ann")), (3, :revised)])
  novel.record(Entry { on: day(3), event: :invited("dev") })
  expect novel.record(Entry { on: day(4), event: to("ann") }) fails :has_declined("ann")

  novel.record(Entry { on: day(5), event: :invited("ann") })
  novel.record(Entry { on: day(6), event: to("ann") })
  expect novel.submissions["ann"].status == :reading

  // One invitation doesn't cover a later decline.
  novel.record(Entry { on: day(7), event: :declined("ann") })
  expect novel.record(Entry { on: day(8), event: to("ann") }) fails :has_declined("ann")
}

test "a decline that comes after a withdrawal is remembered" {
  novel = book_with([(1, to("ann")), (2, :withdrawn("ann")), (3, :declined("ann"))])
  expect novel.is_declined_by("ann")
}

test "an entry has to fit the history" {
  expect book_with([(1, :declined("ann"))]) fails :never_sent("ann")
  expect book_with([(1, to("ann")), (2, to("ann"))]) fails :wrong_status("ann", :reading)
  expect book_with([(2, to("ann")), (1, :declined("ann"))]) fails Refusal.too_early(_, _)
  expect book_with([
    (1, to("ann")),
    (1, :declined("ann")),
    (1, :withdrawn("ann")),
  ]) fails :wrong_status("ann", :declined)
}

fn is_revised_for_ann(events: [(Int, Event)]) -> Bool {
  novel = book_with(events)
  novel.is_revised_since(novel.submissions["ann"].changed)
}

test "a revision counts by its date, and within a day by the order of the entries" {
  expect is_revised_for_ann([(9, :revised), (1, to("ann")), (2, :invited("ann"))])
  expect not is_revised_for_ann([(1, to("ann")), (5, :invited("ann")), (4, :revised)])
  expect is_revised_for_ann([(1, to("ann")), (1, :invited("ann")), (1, :revised)])
  expect not is_revised_for_ann([(1, :revised), (1, to("ann")), (1, :invited("ann"))])
}

test "an offer is accepted only while it stands" {
  var novel = book_with([(1, to("ann"))])
  expect novel.record(Entry { on: day(2), event: :accepted("ann") }) fails :wrong_status(
    "ann",
    :reading,
  )

  novel.record(Entry { on: day(2), event: :offered("ann", none) })
  again = each(to("ann"), Event.offered("ann", none))
  expect novel.record(Entry { on: day(2), event: again }) fails :wrong_status("ann", :offered)

  novel.record(Entry { on: day(3), event: :accepted("ann") })
  expect novel.is_sold() and novel.submissions["ann"].offer == Offer { number: 2, answer_by: none }
}

test "an offer ends when either side takes it back" {
  ending = each(Event.withdrawn("ann"), Event.declined("ann"), Event.invited("ann"))
  expect not book_with([(1, to("ann")), (2, :offered("ann", none)), (3, ending)]).has_offer()
}

test "a backdated entry can't cut short an exclusive that was promised later" {
  earlier = each(Event.exclusive("ann", day(4)), Event.withdrawn("ann"))
  expect book_with([
    (1, to("ann")),
    (5, :exclusive("ann", day(30))),
    (2, earlier),
  ]) fails Refusal.too_early(_, _)
}
