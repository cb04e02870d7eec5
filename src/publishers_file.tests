const example: [u8] = embed "../example/publishers.txt"
const start = "agent: M\npublisher: P\nrule: no limit\ndivision: D\n"

fn mistake_in(text: Str) -> Text {
  _ = parse(text) catch e { return "{e.line}: {e.message}" }
  "no mistake"
}

test "the example is read" {
  found = parse(example.utf8_lossy())
  expect found.agent == "Maya Okafor"
  expect found.editors.keys() == ["ann", "ben", "cleo", "dev", "eva", "finn", "gus", "hana"]
  expect found.editors["ann"] == Editor {
    id: "ann",
    name: "Ann Lee",
    post: Post { publisher: "Harbor House", division: "Tern Books", rule: :one_per_division },
    email: "ann@tern.example",
    genres: ["literary", "crime"],
    reply_days: 28,
  }

  expect found.editors["eva"].post
    == Post { publisher: "Northlight", division: "Polar", rule: :one_per_publisher }
  expect found.editors["hana"].post is none
}

test "a publisher's rule is kept even if it has no editors" {
  expect parse(start).rules == Map.of_pairs([("p", Rule.no_limit)])
}

test "a division is listed under its own publisher, even if it has no editors" {
  expect parse("{start}publisher: Q\nrule: no limit\ndivision: E").divisions
    == Set.of([("p", "d"), ("q", "e")])
}

test "case, a byte-order mark and Windows line endings don't matter" {
  found = parse("\u{feff}Agent: M\r\nFormer Editors:\r\nEditor: ZOË\r\nName: Zoë: Jr\r\n")
  expect found.editors["zoë"].name == "Zoë: Jr"
}

test "a mistake is reported with its line" {
  expect mistake_in("") == "1: add `agent: YOUR NAME`, which signs the letters"
  expect mistake_in("agent: M\nagent: N") == "2: the agent is named twice"
  expect mistake_in("\nagent") == "2: expected a line such as `division: Tern Books`"
  expect mistake_in("publisher: P" + each("", "\ndivision: D", "\neditor: a"))
    == "1: P needs a `rule:` line next"
  expect mistake_in("publisher: P\nrule: some").starts_with("2: a rule is one of: no limit, one")
  expect mistake_in("division: D") == "1: a division goes below a publisher"
  expect mistake_in("editor: a") == "1: an editor goes below a division, or below `former editors:`"
  expect mistake_in("former editors: a") == "1: list former editors on the lines below"
  expect mistake_in("{start}rule: no limit") == "5: a rule goes right below its publisher"
  expect mistake_in("{start}name: A") == "5: `name:` goes below an editor"
  expect mistake_in("{start}edtor: a") == "5: `edtor:` isn't a known kind of line"
  expect mistake_in("{start}editor: a") == "5: a needs a `name:` line"
  expect mistake_in("{start}editor: a\nname: A\nname: B") == "7: a has two `name:` lines"
}

test "a reply time or a patience is a positive number of days or weeks" {
  time = each("0 days", "-1 weeks", "6", "2 months", "9223372036854775807 weeks")
  expect mistake_in("{start}editor: a\nname: A\nreplies in: {time}")
    == "7: expected a time such as `10 days` or `6 weeks`"
  expect mistake_in("{start}patience: {time}")
    == "5: expected a time such as `10 days` or `6 weeks`"
}

test "the patience is 21 days, unless one line gives it where the agent's may go" {
  expect parse(start).patience == 21
  line = "Patience: 2 Weeks\n"
  expect parse(each(line + start, start + line, "{start}editor: a\nname: A\n{line}")).patience == 14
  expect mistake_in("{line}{start}{line}") == "6: the patience is given twice"
  expect mistake_in("publisher: P\n{line}") == "1: P needs a `rule:` line next"
}

test "an editor may have one `away until` line, among her others" {
  line = "Away Until: 2026-08-01\n"
  heading = "{start}{each("", "former editors:\n")}editor: a\n"
  found = parse(heading + each("{line}name: A\n", "name: A\n{line}") + "editor: b\nname: B")
  expect found.editors.values().map(editor => editor.away_until) == [Date.of(2026, 8, 1), none]
  expect mistake_in("{start}{line}") == "5: `away until:` goes below an editor"
  expect mistake_in("{start}editor: a\nname: A\n{line}{line}") == "8: a has two `away until:` lines"
}

test "an `away until` line needs a real date" {
  date = each("2026-02-30", "2026-8-1", "August", "2026-08-01 or so", "2 weeks")
  expect mistake_in("{start}editor: a\nname: A\naway until: {date}")
    == "7: expected a date such as `2026-08-01`"
}

test "nothing can be listed twice, however it's capitalized" {
  expect mistake_in("{start}publisher: p") == "5: p is listed twice"
  expect mistake_in("{start}division: d") == "5: d is listed twice"
  expect mistake_in("{start}publisher: Q\nrule: no limit\ndivision: D") == "no mistake"
  again = each("editor: A\nname: Other", "editor: b\nname: ANN")
  expect mistake_in("{start}editor: a\nname: Ann\n{again}").contains("repeats an id or a name")
}

test "a damaged file is read or refused, without a panic" (position: u16, new_byte: u8?) {
  var input = copy example
  index = Int(position) % input.size
  if new_byte is some(byte) { input[index] = byte } else { input.truncate(index) }
  _ = mistake_in(input.utf8_lossy())
}
