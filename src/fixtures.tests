// Helpers that the tests share.
import time { Date }
import ./book { Book, Details, Entry, Event }
import ./directory { Directory }
import ./publishers_file

pub const example_file: [u8] = embed "../example/publishers.txt"

pub fn example() -> Directory { publishers_file.parse(example_file.utf8_lossy()) }

// Day 1 is 2026-01-01.
pub fn day(number: Int) -> Date {
  Date { year: 2025, month: 12, day: 31 }.plus_days(number) else panic("the day is in range")
}

// A submission to where the example has her working.
pub fn to(editor: Str) -> Event {
  :submitted(editor, example().editors[editor].post else panic("she has a job"))
}

// A literary novel with these events, each on its numbered day.
pub fn book_with(events: [(Int, Event)]) -> Book {
  var novel = Book(Details { title: "Salt", author: "Ida", genres: ["literary"], round_size: 3 })
  for (number, event) in events { novel.record(Entry { on: day(number), event }) }
  novel
}

// The example, after one editor has moved to another's division. Hana has none.
pub fn example_after_move(editor: Str, joins: Str) -> Directory {
  var changed = example()
  changed.editors[editor].post = example().editors[joins].post
  changed
}
