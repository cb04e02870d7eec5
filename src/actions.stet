// What each command does to the records. A command that fails may have changed them partway, so
// the caller mustn't save them.
//
// A rule that saved histories may break is checked here, since `Book.record` also has to load them.
// One that's checked after its entry is recorded gives way to every other reason for a refusal.
import time { Date }
import unicode
import ./agenda
import ./book { Book, Details, Entry, Event, Refusal }
import ./chases { Sent }
import ./commands { Amendment, Command, NewBook, Occasion }
import ./directory { Directory, Editor, Post }
import ./history {
  cause_date, extends, follows_reminder, has_exclusive, keeps_buyers, sale_stands, status_of,
}
import ./letters { Context }
import ./publisher_rules
import ./publishers_file
import ./records { Records }
import ./reply_times { ReplyTimes }
import ./reports
import ./rounds
import ./wording

pub data Refused { message: Text }

const anyway_advice = ". To record it all the same, add --anyway"

// Returns what to print.
pub fn perform(edit records: Records, directory: Directory, today: Date, command: Command) -> Text {
  // Nothing that's recorded is lost. `strike` changes one entry, and other commands only add.
  claim if succeeds {
    if command is :strike(name, number) {
      every id, before in (old records).books {
        records.books.get(id) is some(after)
          and if id == unicode.name_key(name) {
            is_struck(after.entries, before.entries, number)
          } else {
            after.entries == before.entries
          }
      }
    } else {
      keeps_all(records, old records)
    }
  }

  // No slip undoes a sale. That takes a `strike`, or a reply or a withdrawal with --anyway.
  claim if succeeds and not may_undo_sale(command) { keeps_sales(records, old records) }

  occasion = command.occasion(today)
  match command {
    :run(name, day) => {
      if day.on is not none { check_run_day(records, name, occasion) }
      context = Context { directory, times: ReplyTimes(records), today: occasion.on }
      run(edit records, context, name)
    }
    :letters(name) =>
      unsent_letters(records, Context { directory, times: ReplyTimes(records), today }, name)
    :sent(name, numbers, _) => mark_sent(edit records.book(name), numbers, occasion)
    :add(name, details) => add(edit records, name, details)
    :amend(name, changes) => amend(edit records, name, changes)
    :submit(name, editors, sending) => {
      until = sending.exclusive_until
      var output = ""
      for id in editors {
        output += submit(edit records.book(name), directory, id, until, occasion, sending.anyway)
      }

      output
    }
    :declined(name, id, closing) =>
      close(edit records.book(name), :declined(directory.editor(id).id), occasion, closing.anyway)
    :invited(name, id, closing) =>
      close(edit records.book(name), :invited(directory.editor(id).id), occasion, closing.anyway)
    :offered(name, id, terms) =>
      record_offer(edit records.book(name), directory.editor(id).id, terms.answer_by, occasion)
    :accept(name, id, sale) =>
      accept(edit records.book(name), directory.editor(id).id, occasion, sale.anyway)
    :revised(name, _) => record(edit records.book(name), :revised, occasion)
    :withdraw(name, id, closing) =>
      close(edit records.book(name), :withdrawn(directory.editor(id).id), occasion, closing.anyway)
    :exclusive(name, id, until, promise) => grant_exclusive(
      edit records.book(name),
      directory.editor(id).id,
      until,
      occasion,
      promise.anyway,
    )
    :extend(name, id, until, _) =>
      record(edit records.book(name), :extended(directory.editor(id).id, until), occasion)
    :follow(name, id, _) =>
      follow(edit records.book(name), directory, directory.editor(id), occasion)
    :strike(name, number) => strike(edit records.book(name), directory, number)
    :history(name) => reports.history(records.book(name))
    :editors(none) => reports.editors(directory, ReplyTimes(records))
    :editors(some(name)) => reports.editors_for(records.book(name), directory, today)
  }
}

spec fn keeps_all(records: Records, earlier: Records) -> Bool {
  every id, before in earlier.books {
    records.books.get(id) is some(after) and extends(after.entries, before.entries)
  }
}

spec fn may_undo_sale(command: Command) -> Bool {
  match command {
    :strike(_, _) => true
    :declined(_, _, closing) | :invited(_, _, closing) | :withdraw(_, _, closing) => closing.anyway
    else => false
  }
}

spec fn keeps_sales(records: Records, earlier: Records) -> Bool {
  every id, before in earlier.books {
    records.books.get(id) is some(after) and keeps_buyers(after.entries, before.entries)
  }
}

// Just this entry is struck out. It keeps its date and note, and wasn't a draft.
spec fn is_struck(entries: [Entry], earlier: [Entry], number: Int) -> Bool {
  entries.size == earlier.size and 1 <= number <= entries.size and every at, was in earlier {
    if at + 1 == number {
      entries[at].event is :struck(_)
        and entries[at].on == was.on
        and entries[at].note == was.note
        and was.event is not :drafted(_)
    } else {
      entries[at] == was
    }
  }
}

// The book that was named, or else all of them.
fn chosen_books(records: Records, name: Text?) -> List<Text> {
  if name is some(given) { [unicode.name_key(given)] } else { records.books.keys() }
}

// A run decides by all of a book's entries, so it can't be for a day before one of them.
fn check_run_day(records: Records, name: Text?, occasion: Occasion) {
  dates = chosen_books(records, name).filter_map(id => records.book(id).latest_date())
  refuse_future(occasion)
  if dates.max() is some(latest) and occasion.on < latest {
    fail Refused { message: "there's a later entry, on {latest}" }
  }
}

fn run(edit records: Records, context: Context, name: Text?) -> Text {
  claim if succeeds {
    keeps_all(records, old records) and keeps_sales(records, old records)
  }

  var sections = List<Text>(), finished = List<Text>()
  for id in chosen_books(records, name) {
    invariant keeps_all(records, old records) and keeps_sales(records, old records)

    edit book = records.book(id)
    if name is none and book.is_finished() {
      finished.push(id)
      continue
    }

    drafted = letters.draft_due(edit book, context)
    sections.push(agenda.report(id, book, context, drafted))
  }

  if not finished.is_empty() { sections.push("Sold or shelved: {finished.join(", ")}\n") }
  if sections.is_empty() {
    "There are no books yet. Start with `rounds add`.\n"
  } else {
    sections.join("\n")
  }
}

fn unsent_letters(records: Records, context: Context, name: Text?) -> Text {
  var sections = List<Text>()
  for id in chosen_books(records, name) {
    book = records.book(id)
    for letter in letters.unsent(book, context) {
      sections.push(wording.text(id, book, context, letter))
    }
  }

  if sections.is_empty() {
    "No drafts are waiting. `rounds run` drafts any that are due.\n"
  } else {
    sections.join("\n")
  }
}

fn mark_sent(edit book: Book, numbers: [Int], occasion: Occasion) -> Text {
  // No letter is marked sent before the submission, extension or offer that it's about.
  claim if succeeds {
    every number in numbers {
      if cause_date(book.entries, number) is some(cause) { cause <= occasion.on }
    }
  }

  // Nor is a last call marked sent before its reminder was.
  claim if succeeds {
    every number in numbers {
      every reminder: Sent {
        if follows_reminder(book.entries, number, reminder) { reminder.on <= occasion.on }
      }
    }
  }

  claim if succeeds { keeps_buyers(book.entries, (old book).entries) }

  var output = ""
  for number in numbers { output += record(edit book, :letter_sent(number), occasion) }

  for number in numbers {
    if chases.earliest_sending(book, number) is some(earliest) and occasion.on < earliest {
      fail Refused { message: "letter #{number} can't have been sent before {earliest}" }
    }
  }

  output
}

fn add(edit records: Records, name: Str, given: NewBook) -> Text {
  id = unicode.name_key(name)
  if records.books.has(id) {
    fail Refused { message: "there's already a book called {id}" }
  }

  genres = publishers_file.parse_genres(given.genres else "")
  details = Details {
    title: given.title,
    author: given.author,
    genres,
    round_size: given.round_size,
  }

  refuse_duplicate(records, id, details)
  records.books[id] = Book(details)
  reports.particulars(details)
}

fn amend(edit records: Records, name: Str, changes: Amendment) -> Text {
  var details = records.book(name).details
  if changes.title is some(title) { details.title = title }
  if changes.author is some(author) { details.author = author }
  if changes.genres is some(genres) { details.genres = publishers_file.parse_genres(genres) }
  if changes.round_size is some(size) { details.round_size = size }
  refuse_duplicate(records, unicode.name_key(name), details)
  records.book(name).details = details
  reports.particulars(details)
}

// A second copy of a book would know nothing of who has declined the first.
fn refuse_duplicate(records: Records, id: Str, details: Details) {
  title = unicode.name_key(details.title)
  author = unicode.name_key(details.author)
  for other, book in records.books {
    if other != id
        and unicode.name_key(book.details.title) == title
        and unicode.name_key(book.details.author) == author {
      fail Refused { message: "that book is already here, as {other}" }
    }
  }
}

fn submit(
  edit book: Book,
  directory: Directory,
  id: Str,
  exclusive_until: Date?,
  occasion: Occasion,
  anyway: Bool,
) -> Text {
  spec on = occasion.on
  spec named = directory.editors.get(unicode.name_key(id))

  // Without --anyway, it's refused during another editor's exclusive, or if any other rule forbids
  // it.
  claim every holder: Text {
    if not anyway and holder != named?.id and has_exclusive((old book).entries, holder, on) {
      fails
    }
  }

  claim if succeeds and not anyway {
    named is some(editor) and rounds.may_approach(old book, directory, editor, on)
  }

  // A submission that no rule forbids is recorded, unless its date is out of order.
  claim if named is some(editor)
      and rounds.may_approach(old book, directory, editor, on)
      and exclusive_until is none
      and on <= occasion.today
      and (every entry in (old book).entries { entry.on <= on }) {
    succeeds and status_of(book.entries, editor.id) == :reading
  }

  claim if succeeds { keeps_buyers(book.entries, (old book).entries) }

  editor = directory.editor(id)
  post = current_post(editor)
  if not anyway and rounds.obstacle(book, directory, editor, occasion.on) is some(obstacle) {
    advice = if obstacle.can_be_overruled() { anyway_advice } else { "" }
    fail Refused { message: "{editor.id} {obstacle.reason()}{advice}" }
  }

  output = record(edit book, :submitted(editor.id, post), occasion)
  until = exclusive_until else return output
  output + grant_exclusive(edit book, editor.id, until, Occasion { ..occasion, note: none }, anyway)
}

fn follow(edit book: Book, directory: Directory, editor: Editor, occasion: Occasion) -> Text {
  var post = current_post(editor)
  rivals = publisher_rules.rivals(book, directory, editor.id, post)
  if book.submissions.get(editor.id) is some(submission) and submission.status == :reading {
    // `Book.record` can't refuse this, since earlier versions saved such entries and they must
    // load.
    if occasion.on < submission.latest { fail Refusal.too_early(editor.id, submission.latest) }

    // A move within a publisher doesn't lift the rule under which the book was sent there.
    if post.shares_publisher(submission.post) { post.rule = submission.post.rule }
  }

  record(edit book, :followed(editor.id, post), occasion) + reports.breaches(rivals)
}

fn current_post(editor: Editor) -> Post {
  editor.post else fail Refused { message: "{editor.id} is a former editor" }
}

fn grant_exclusive(
  edit book: Book,
  editor: Text,
  until: Date,
  occasion: Occasion,
  anyway: Bool,
) -> Text {
  // Without --anyway, a promise never leaves her with no exclusive on the day that it's made.
  claim if succeeds and not anyway { has_exclusive(book.entries, editor, occasion.on) }

  if not anyway and rounds.other_holder(book, editor, occasion.on) is some(other) {
    fail Refused { message: "it can't be exclusive while {other} has it{anyway_advice}" }
  }

  output = record(edit book, :exclusive(editor, until), occasion)
  if not anyway and until < occasion.on {
    fail Refused { message: "that last day has passed{anyway_advice}" }
  }

  output
}

fn record_offer(edit book: Book, editor: Text, answer_by: Date?, occasion: Occasion) -> Text {
  if answer_by is some(deadline) and deadline < occasion.on {
    fail Refused { message: "--answer-by is before the offer" }
  }

  record(edit book, :offered(editor, answer_by), occasion)
    + "`rounds run` will draft a notice for each editor who is still reading.\n"
}

fn accept(edit book: Book, editor: Text, occasion: Occasion, anyway: Bool) -> Text {
  // Without --anyway, it never leaves the book with a second buyer.
  claim if succeeds and not anyway {
    every other: Text {
      (status_of(book.entries, other) == :accepted) == (other == editor)
    }
  }

  // Nothing else keeps a standing offer from being accepted, unless its date is out of order.
  claim if status_of((old book).entries, editor) == :offered
      and (anyway or not sale_stands((old book).entries))
      and occasion.on <= occasion.today
      and (every entry in (old book).entries { entry.on <= occasion.on }) {
    succeeds
  }

  buyers = book.buyers()
  output = record(edit book, :accepted(editor), occasion)
  if not anyway and buyers.first() is some(buyer) {
    fail Refused { message: "it's already sold to {buyer}{anyway_advice}" }
  }

  output
}

// Records a decline, an invitation or a withdrawal.
fn close(edit book: Book, event: Event, occasion: Occasion, anyway: Bool) -> Text {
  claim if succeeds and not anyway { keeps_buyers(book.entries, (old book).entries) }

  losing = losing_buyer(book, event)
  output = record(edit book, event, occasion)
  if not anyway and losing is some(buyer) {
    fail Refused { message: "it's sold to {buyer}{anyway_advice}" }
  }

  output
}

// The buyer whose sale this event would undo.
fn losing_buyer(book: Book, event: Event) -> Text? {
  (:declined(editor) | :invited(editor) | :withdrawn(editor)) = event else return none
  if book.is_bought_by(editor) { editor } else { none }
}

fn strike(edit book: Book, directory: Directory, number: Int) -> Text {
  claim if succeeds { is_struck(book.entries, (old book).entries, number) }

  if not (1 <= number <= book.entries.size) {
    fail Refused { message: "there's no entry #{number}" }
  }

  mistake = book.entries[number - 1]
  if mistake.event is :struck(_) { fail Refused { message: "#{number} is already struck out" } }

  // The draft may have been sent, and forgetting it would get it drafted again.
  if mistake.event is :drafted(_) { fail Refused { message: "a draft can't be struck out" } }

  had_it = Set.of(book.holders())
  var entries = copy book.entries
  entries[number - 1].event = :struck(reports.describe(mistake.event))
  book = Book.replay(copy book.details, entries) catch bad {
    fail Refused { message: "#{bad.number} depends on #{number}, so strike that out first" }
  }

  var output = reports.entry_line(number, entries[number - 1])
  if book.drafts.any((letter, _) => letter is :notice(_, offer) and offer == number) {
    output += "Notices of it were drafted. If you record it again, it will get new ones.\n"
  }

  for editor in book.holders() {
    if not had_it.has(editor) { output += reports.conflicts(book, directory, editor) }
  }

  output
}

fn record(edit book: Book, event: Event, occasion: Occasion) -> Text {
  claim if succeeds and event is not :declined(_) | :invited(_) | :withdrawn(_) {
    keeps_buyers(book.entries, (old book).entries)
  }

  refuse_future(occasion)
  entry = Entry { on: occasion.on, event, note: occasion.note }
  book.record(entry)
  reports.entry_line(book.entries.size, entry)
}

fn refuse_future(occasion: Occasion) {
  if occasion.on > occasion.today { fail Refused { message: "{occasion.on} is in the future" } }
}
