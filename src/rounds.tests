import ./book { Event }
import ./directory { Rule }
import ./fixtures { book_with, day, example, example_after_move, to }

fn round_after(events: [(Int, Event)], editors: Directory = example()) -> List<Text> {
  next_round(book_with(events), editors, day(10)).map(editor => editor.id)
}

fn has_round_on(number: Int, events: [(Int, Event)]) -> Bool {
  not next_round(book_with(events), example(), day(number)).is_empty()
}

// The example, with another rule for one publisher.
fn with_rule(publisher: Str, rule: Rule) -> Directory {
  var changed = example()
  changed.rules[name_key(publisher)] = rule
  for id, editor in example().editors {
    if editor.post is some(post) and post.publisher == publisher {
      changed.editors[id].post = Post { ..post, rule }
    }
  }

  changed
}

test "a first round starts with those who want the genre, and keeps each kind of rule" {
  expect round_after([]) == ["ann", "cleo", "dev"]
  expect round_after([], with_rule("Harbor House", :no_limit)) == ["ann", "cleo", "ben"]
  expect round_after([], with_rule("Harbor House", :one_per_publisher)) == ["ann", "dev", "finn"]
  expect round_after([], with_rule("Harbor House", :exclusive_only)) == ["ann"]
  expect round_after([], with_rule("Northlight", :exclusive_only)) == ["ann", "cleo", "finn"]
}

test "those who are reading fill places in the round, and keep their colleagues out" {
  expect round_after([(1, to("ben")), (1, to("eva"))]) == ["cleo"]
  expect round_after([(1, to("ben")), (1, to("eva")), (1, to("cleo")), (1, to("gus"))]).is_empty()
}

test "a decline or a withdrawal makes room for a colleague, and not for the same editor" {
  ending = each(Event.declined("ann"), Event.withdrawn("ann"))
  expect round_after([(1, to("ann")), (2, ending), (3, :revised)]) == ["cleo", "ben", "dev"]
}

test "an editor who invited a revision comes first, once there is one" {
  expect round_after([(1, to("finn")), (2, :invited("finn"))]) == ["ann", "cleo", "dev"]
  expect round_after([(1, to("finn")), (2, :invited("finn")), (3, :revised)])
    == ["finn", "ann", "cleo"]
}

test "an exclusive period includes its last day" {
  events = [(5, to("ann")), (5, :exclusive("ann", day(20)))]
  expect not has_round_on(each(1, 5, 20), events)
  expect has_round_on(21, events)
}

test "an exclusive ends early if its holder declines or has the book withdrawn" {
  ending = each(Event.declined("ann"), Event.withdrawn("ann"))
  expect has_round_on(2, [(1, to("ann")), (1, :exclusive("ann", day(20))), (2, ending)])
}

test "an exclusive outlasts an invitation, a resubmission and another editor's decline" {
  var events: List<(Int, Event)> = [(1, to("dev")), (1, to("ann")), (1, :exclusive("ann", day(20)))]
  for event in [Event.declined("dev"), :invited("ann"), :revised, to("ann")] {
    events.push((2, event))
    expect not has_round_on(10, events)
  }
}

test "a decline goes with an editor to her new job" {
  expect round_after([(1, to("ann")), (2, :declined("ann"))], example_after_move("ann", "finn"))
    == ["cleo", "ben", "dev"]
}

test "a reader who has moved holds both places, until the book follows her" {
  moved = example_after_move("ann", "dev")
  expect round_after([(1, to("ann"))], moved) == ["cleo", "finn"]

  post = moved.editors["ann"].post else panic("she has a job")
  expect round_after([(1, to("ann")), (2, :followed("ann", post))], moved) == ["cleo", "ben"]
}

test "a publisher's new rule holds for a book that's there, after its reader has left" {
  var changed = with_rule("Harbor House", :exclusive_only)
  changed.editors["ann"].post = example().editors[each("finn", "hana")].post
  expect round_after([(1, to("ann"))], changed).is_empty()
}
