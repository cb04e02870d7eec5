// What a run prints about one book.
import shlex
import time { Date }
import unicode
import ./book { Book, Letter, Submission }
import ./chases
import ./directory { Directory, Editor }
import ./letters { Context }
import ./publisher_rules
import ./quiet_readers
import ./reports
import ./rounds
import ./wording

// The letters that this run has drafted are printed in full.
pub fn report(id: Str, book: Book, context: Context, drafted: [Letter]) -> Text {
  "{id}: {reports.heading(book.details)}\n"
    + standing(id, book, context)
    + job_changes(id, book, context.directory)
    + next_round(book, context.directory, context.today)
    + letters_to_send(id, book, context, drafted)
    + drafted.map(letter => "\n" + wording.text(id, book, context, letter)).join("")
}

fn standing(book_id: Str, book: Book, context: Context) -> Text {
  var offers = List<List<Text>>(), out = List<List<Text>>(), waiting = List<List<Text>>()
  var quiet = List<List<Text>>()
  for id, submission in book.submissions {
    editor = context.directory.editors[id]
    since = submission.changed.on
    match submission.status {
      :reading if quiet_readers.is_quiet(book, context.directory, id, context.today) =>
        quiet.push([id, editor.name, progress(book, context, editor, submission)])
      :reading => out.push([id, editor.name, progress(book, context, editor, submission)])
      :offered => offers.push([id, editor.name, "offered {since}"])
      :accepted => offers.push([id, editor.name, "accepted {since}"])
      :invited =>
        waiting.push([id, editor.name, "invited {since}{kept_out(book, context, editor)}"])
      :declined | :withdrawn => {}
    }
  }

  section("Offers", offers)
    + section("Out with", out)
    + section("Gone quiet (to close: rounds withdraw {shlex.quote(book_id)} EDITOR)", quiet)
    + section("Invited a revision", waiting)
}

fn progress(book: Book, context: Context, editor: Editor, submission: Submission) -> Text {
  waited = time.days_between(submission.sent.on, context.today).with_noun("day", "days")
  chase = chases.current(book, submission)
  var row = "has had it {waited}, {reports.usual_time(editor, context.times)}"
  if chases.last_nudged(book, :reminder, editor.id, chase) is some(on) { row += ", reminded {on}" }
  if chases.last_nudged(book, :last_call, editor.id, chase) is some(on) {
    row += ", last call {on}"
  }

  if submission.has_until(context.today) is some(until) { row += ", has until {until}" }
  if editor.leave_on(context.today) is some(until) { row += ", away until {until}" }
  row
}

// How her row ends, if it's a publisher's rule that keeps the revision from her.
fn kept_out(book: Book, context: Context, editor: Editor) -> Text {
  obstacle = rounds.obstacle(book, context.directory, editor, context.today) else return ""
  if obstacle is :publisher_rule(_) { ", {obstacle.reason()}" } else { "" }
}

// Older drafts are listed until they're sent, so that none is lost with the output of a run.
fn letters_to_send(id: Str, book: Book, context: Context, drafted: [Letter]) -> Text {
  section(
    "Letters to send (then: rounds sent {shlex.quote(id)} NUMBER)",
    letters.unsent(book, context).map(letter => [
      "#{book.drafts[letter].number}",
      reports.describe_letter(letter),
      if drafted.has(letter) { "new, below" } else { "see: rounds letters {shlex.quote(id)}" },
    ]),
  )
}

fn job_changes(id: Str, book: Book, directory: Directory) -> Text {
  var rows = List<List<Text>>()
  for editor_id, submission in book.submissions {
    editor = directory.editors[editor_id]
    if submission.status != :reading or editor.works_at(submission.post) { continue }
    operands = shlex.join([id, editor_id])
    left = "{editor.name} has left {submission.post.label()}"
    if editor.post is some(post) {
      rows.push(["{left} for {post.label()}."])
      rows.push(["  If the book went too: rounds follow {operands}"])
      rows.push(["  If not: rounds withdraw {operands}"])
    } else {
      rows.push(["{left}, and gets no letters. Ask who has the book now."])
      rows.push(["  To free the place: rounds withdraw {operands}"])
    }
  }

  section("Changed jobs", rows)
}

fn next_round(book: Book, directory: Directory, today: Date) -> Text {
  round = rounds.next_round(book, directory, today)
  if round.is_empty() {
    return "No new round: {why_no_round(book, directory, today)}.\n"
  }

  section("Next round", round.map(editor => [
    editor.id,
    editor.name,
    reports.workplace(editor),
    rounds.fit(book, editor).words,
  ]))
}

fn why_no_round(book: Book, directory: Directory, today: Date) -> Text {
  if book.is_sold() { return "it's sold" }
  if book.details.round_size == 0 { return "it's shelved" }
  if book.has_offer() { return "an offer is open" }
  if book.exclusives_on(today).max_by(period => period.until) is some(period) {
    return "{period.editor} has an exclusive until {period.until}"
  }

  if rounds.places_taken(book, directory, today) >= book.details.round_size {
    "this one is full"
  } else if publisher_rules.find_unlisted(book, directory) is some(reader) {
    "{reader.post.label()} isn't in publishers.txt"
  } else {
    "nobody suitable is free"
  }
}

// A section with no rows is left out.
fn section(title: Str, rows: [List<Text>]) -> Text {
  if rows.is_empty() { return "" }
  "{title}:\n" + unicode.format_table(rows, []).lines().map(line => "  {line}\n").join("")
}
