// The command line. The comments on these types are its help.
import cli
import time { Date }
import unicode
import ./book { RoundSize }

// Keeps track of which editors have seen each book. Run it in the folder that has publishers.txt.
pub data Options { command: Command }

pub Options is cli.Cli { command as "COMMAND" }

pub type Command =
  | run(book: Text?, RunDay)  // propose the next round, and draft the letters due
  | letters(book: Text?)  // show the drafts that you have yet to send
  | sent(book: Text, letters: Numbers, EntryOptions)  // record that you sent these letters
  | add(book: Phrase, NewBook)  // add a book, under a short name
  | amend(book: Text, Amendment)  // change its details, or shelve it
  | submit(book: Text, editors: Editors, Sending)  // record that you sent it to these editors
  | declined(book: Text, editor: Text, Closing)  // record that an editor declined it
  | invited(book: Text, editor: Text, Closing)  // record that she'd like to see a revision
  | offered(book: Text, editor: Text, Terms)  // record her offer
  | accept(book: Text, editor: Text, Sale)  // record that you accepted her offer
  | revised(book: Text, EntryOptions)  // record that the author has revised it
  | withdraw(book: Text, editor: Text, Closing)  // take it back from her, or turn down her offer
  // promise her an exclusive, or move its end
  | exclusive(book: Text, editor: Text, until: Date, Promise)
  // record that she asked for more time
  | extend(book: Text, editor: Text, until: Date, EntryOptions)
  | follow(book: Text, editor: Text, EntryOptions)  // record that she took it to her new job
  | history(book: Text)  // list all that's recorded about a book
  | strike(book: Text, entry: Int)  // strike out a mistake, by its number in the history
  | editors(book: Text?)  // list the editors, and who may be sent a book

pub type Editors = List<Text> where it.size > 0

pub type Numbers = List<Int> where it.size > 0

pub type Phrase = Text where is_phrase(it), "has to be one line of text"

fn is_phrase(text: Str) -> Bool {
  not unicode.trim(text).is_empty() and not text.char_list().any(c => c.is_unsafe_to_print())
}

pub data RunDay {
  on: Date?,  // a past day to run it as of, as YYYY-MM-DD, for entering old history
}

pub RunDay is cli.Cli { on as "--on DATE" }

pub data NewBook {
  title: Phrase,
  author: Phrase,
  genres: Phrase?,            // such as "literary, crime", to match what editors want
  round_size: RoundSize = 3,  // how many editors should be reading it at a time
}

pub NewBook is cli.Cli

pub data Amendment {
  title: Phrase?,
  author: Phrase?,
  genres: Phrase?,         // these replace the old ones
  round_size: RoundSize?,  // 0 shelves the book
}

pub Amendment is cli.Cli

pub data EntryOptions {
  on: Date?,      // when it happened, as YYYY-MM-DD, if that wasn't today
  note: Phrase?,  // anything to keep in the history
}

pub EntryOptions is cli.Cli { on as "--on DATE" }

pub data Sending {
  on: Date?,               // when you sent it, as YYYY-MM-DD, if that wasn't today
  note: Phrase?,           // anything to keep in the history
  exclusive_until: Date?,  // the last day on which nobody else may be sent it
  anyway: Bool,            // record it even though it breaks a rule, unless she has declined it
}

pub Sending is cli.Cli {
  on as "--on DATE", exclusive_until as "--exclusive-until DATE"
}

pub data Closing {
  on: Date?,      // when it happened, as YYYY-MM-DD, if that wasn't today
  note: Phrase?,  // anything to keep in the history
  anyway: Bool,   // record it even though she has bought the book, which undoes the sale
}

pub Closing is cli.Cli { on as "--on DATE" }

pub data Promise {
  on: Date?,      // when you promised it, as YYYY-MM-DD, if that wasn't today
  note: Phrase?,  // anything to keep in the history
  anyway: Bool,   // record it even though someone else has the book, or its last day has passed
}

pub Promise is cli.Cli { on as "--on DATE" }

pub data Terms {
  on: Date?,         // when she made it, as YYYY-MM-DD, if that wasn't today
  note: Phrase?,     // anything to keep in the history, which no letter repeats
  answer_by: Date?,  // when you need to hear from the other editors
}

pub Terms is cli.Cli { on as "--on DATE", answer_by as "--answer-by DATE" }

pub data Sale {
  on: Date?,      // when it happened, as YYYY-MM-DD, if that wasn't today
  note: Phrase?,  // anything to keep in the history
  anyway: Bool,   // record it even though the book is sold, as for a separate territory
}

pub Sale is cli.Cli { on as "--on DATE" }

// An entry's date and note. It can't be recorded if that date is after today.
pub data Occasion { on: Date, note: Text?, today: Date }

// The records above each have their own `on` and `note` only so that each has its own help. This is
// the one place that reads them.
pub fn Command.occasion(self, today: Date) -> Occasion {
  // What's proved about the dates of these entries is about --on, or else today.
  claim result.today == today and match self {
    :sent(_, _, given) => result.on == (given.on else today)
    :submit(_, _, given) => result.on == (given.on else today)
    :accept(_, _, given) => result.on == (given.on else today)
    :exclusive(_, _, _, given) => result.on == (given.on else today)
    else => true
  }

  (on, note): (Date?, Text?) = match self {
    :sent(_, _, given) | :revised(_, given) | :extend(_, _, _, given) | :follow(_, _, given) =>
      (given.on, given.note)
    :declined(_, _, given) | :invited(_, _, given) | :withdraw(_, _, given) =>
      (given.on, given.note)
    :submit(_, _, given) => (given.on, given.note)
    :offered(_, _, given) => (given.on, given.note)
    :accept(_, _, given) => (given.on, given.note)
    :exclusive(_, _, _, given) => (given.on, given.note)
    :run(_, day) => (day.on, none)
    :letters(_) | :add(_, _) | :amend(_, _) | :history(_) | :strike(_, _) | :editors(_) =>
      (none, none)
  }

  Occasion { on: on else today, note, today }
}
