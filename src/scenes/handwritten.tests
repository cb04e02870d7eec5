// Helpers that write both files by hand, for tests that start from a saved history.
import server/scenarios { write_file }
import ../main { go_to_day }

pub const two_publishers = """
  agent: Maya Okafor
  patience: 2 weeks
  publisher: Harbor House
  rule: one per division
  division: Tern
  editor: ann
  name: Ann Lee
  replies in: 4 weeks
  editor: ben
  name: Ben Ortiz
  division: Gull
  editor: cleo
  name: Cleo Marsh
  publisher: Quill & Co
  rule: no limit
  division: Quill
  editor: dev
  name: Dev Rao
  replies in: 10 days
  editor: finn
  name: Finn Doyle

  """

pub const sent_to_ann =
  `{"submitted":["ann",{"publisher":"Harbor House","division":"Tern","rule":"one_per_division"}]}`

pub const sent_to_ben =
  `{"submitted":["ben",{"publisher":"Harbor House","division":"Tern","rule":"one_per_division"}]}`

pub const sent_to_cleo =
  `{"submitted":["cleo",{"publisher":"Harbor House","division":"Gull","rule":"one_per_division"}]}`

pub const sent_to_dev =
  `{"submitted":["dev",{"publisher":"Quill & Co","division":"Quill","rule":"no_limit"}]}`

// Writes those publishers, and records of salt with these dates and events, and goes to a day after
// them all. The JSON is written by hand, so that these tests also check the saved layout.
pub fn write_history(events: [(Str, Str)], round_size: Int = 3) {
  details = `{"title":"Salt","author":"Ida Frost","genres":[],"round_size":` + "{round_size}}"
  entries = events.map(((on, event)) => `{"on":"` + on + `","event":` + event + "}")
  book = `{"details":` + details + `,"entries":[` + entries.join(",") + "]}"
  write_file("records.json", `{"books":{"salt":` + book + "}}")
  write_file("publishers.txt", two_publishers)
  go_to_day(365)
}
