// What each command does to the records. A command that fails may have changed them partway, so
// the caller mustn't save them.
import time { Date }
import unicode
import ./agenda
import ./book { Book, Details, Entry, Event }
import ./commands { Command, NewBook, Occasion, Sending }
import ./directory { Directory, Editor }
import ./publishers_file
import ./records { Records }
import ./reports
import ./rounds

pub data Refused { message: Text }

// Returns what to print.
pub fn perform(edit records: Records, directory: Directory, today: Date, command: Command) -> Text {
  match command {
    :run(name) => {
      ids = if name is some(given) { [unicode.name_key(given)] } else { records.books.keys() }
      if ids.is_empty() { return "There are no books yet. Start with `rounds add`.\n" }
      ids.map(id => agenda.report(id, records.book(id), directory)).join("\n")
    }
    :add(name, details) => add(edit records, name, details)
    :submit(name, editors, sending) => {
      var output = ""
      for editor in editors {
        output += submit(edit records.book(name), directory.editor(editor), sending, today)
      }

      output
    }
    :declined(name, editor, occasion) =>
      record(edit records.book(name), :declined(directory.editor(editor).id), occasion, today)
    :invited(name, editor, occasion) =>
      record(edit records.book(name), :invited(directory.editor(editor).id), occasion, today)
    :revised(name, occasion) => record(edit records.book(name), :revised, occasion, today)
    :withdraw(name, editor, occasion) =>
      record(edit records.book(name), :withdrawn(directory.editor(editor).id), occasion, today)
    :history(name) => reports.history(records.book(name))
    :editors(none) => reports.editors(directory)
    :editors(some(name)) => reports.editors_for(records.book(name), directory)
  }
}

fn add(edit records: Records, name: Str, given: NewBook) -> Text {
  id = unicode.name_key(name)
  if records.books.has(id) {
    fail Refused { message: "there's already a book called {id}" }
  }

  // A second copy of a book would know nothing of who has declined the first.
  for other, book in records.books {
    if unicode.name_key(book.details.title) == unicode.name_key(given.title)
        and unicode.name_key(book.details.author) == unicode.name_key(given.author) {
      fail Refused { message: "that book is already here, as {other}" }
    }
  }

  genres = publishers_file.parse_genres(given.genres else "")
  details = Details {
    title: given.title,
    author: given.author,
    genres,
    round_size: given.round_size,
  }

  records.books[id] = Book(details)
  "Added {reports.heading(details)}.\n"
}

fn submit(edit book: Book, editor: Editor, sending: Sending, today: Date) -> Text {
  post = editor.post else fail Refused { message: "{editor.id} is a former editor" }
  if not sending.anyway and rounds.obstacle(book, editor) is some(obstacle) {
    advice = if obstacle.can_be_overruled() {
      ". To record it all the same, add --anyway"
    } else {
      ""
    }

    fail Refused { message: "{editor.id} {obstacle.reason()}{advice}" }
  }

  occasion = Occasion { on: sending.on, note: sending.note }
  record(edit book, :submitted(editor.id, post), occasion, today)
}

fn record(edit book: Book, event: Event, occasion: Occasion, today: Date) -> Text {
  on = occasion.on else today
  if on > today { fail Refused { message: "{on} is in the future" } }
  entry = Entry { on, event, note: occasion.note }
  book.record(entry) catch refusal { fail Refused { message: refusal.message() } }
  reports.entry_line(book.entries.size, entry)
}
