// All the books, and how they're saved. Only each book's details and entries are written, and
// loading replays them, so a file that breaks a book's rules is refused.
import json { Json }
import unicode
import ./book { Book, Details, Entry }

// The books are keyed by their short names, in the order in which they were added.
pub data Records { books: Map<Text, Book> = Map() }

pub data UnknownBook { name: Text }

pub fn Records.book(self, name: Str) -> edit Book fails UnknownBook {
  @books.get(unicode.name_key(name)) else fail UnknownBook { name }
}

data SavedBook { details: Details, entries: List<Entry> }
data SavedRecords { books: Map<Text, SavedBook> }
SavedRecords is Json { is_saved = true }

pub data Damaged { message: Text }

pub fn Records.encode(self) -> Text {
  var books = Map<Text, SavedBook>()
  for id, book in @books {
    books[id] = SavedBook { details: book.details, entries: book.entries }
  }

  json.pretty(json.encode(SavedRecords { books })) + "\n"
}

pub fn decode(contents: [u8]) -> Records {
  saved = json.decode_saved<SavedRecords>(contents) catch e { fail Damaged { message: "{e}" } }
  var records = Records {}
  for id, history in saved.books {
    records.books[id] = Book.replay(history.details, history.entries) catch bad {
      fail Damaged { message: "entry {bad.number} of {id}: {bad.refusal.message()}" }
    }
  }

  records
}
