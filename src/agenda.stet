// What a run prints about one book.
import time { Date }
import unicode
import ./book { Book }
import ./directory { Directory }
import ./reports
import ./rounds

pub fn report(id: Str, book: Book, directory: Directory, today: Date) -> Text {
  var offers = List<List<Text>>(), out = List<List<Text>>(), waiting = List<List<Text>>()
  for editor, submission in book.submissions {
    name = directory.editor(editor).name
    match submission.status {
      :reading => out.push([editor, name, "sent {submission.sent.on}"])
      :offered => offers.push([editor, name, "offered {submission.changed.on}"])
      :accepted => offers.push([editor, name, "accepted {submission.changed.on}"])
      :invited => waiting.push([editor, name, "invited {submission.changed.on}"])
      :declined | :withdrawn => {}
    }
  }

  "{id}: {reports.heading(book.details)}\n"
    + section("Offers", offers)
    + section("Out with", out)
    + section("Waiting for a revision", waiting)
    + job_changes(id, book, directory)
    + next_round(book, directory, today)
}

fn job_changes(id: Str, book: Book, directory: Directory) -> Text {
  var rows = List<List<Text>>()
  for editor_id, submission in book.submissions {
    editor = directory.editor(editor_id)
    if submission.status != :reading or editor.works_at(submission.post) { continue }
    left = "{editor.name} has left {submission.post.label()}"
    if editor.post is some(post) {
      rows.push(["{left} for {post.label()}."])
      rows.push(["  If the book went too: rounds follow {id} {editor_id}"])
      rows.push(["  If not: rounds withdraw {id} {editor_id}"])
    } else {
      rows.push(["{left}, and gets no letters. Ask who has the book now."])
      rows.push(["  To free the place: rounds withdraw {id} {editor_id}"])
    }
  }

  section("Changed jobs", rows)
}

fn next_round(book: Book, directory: Directory, today: Date) -> Text {
  round = rounds.next_round(book, directory, today)
  if round.is_empty() { return "No new round: {why_no_round(book, today)}.\n" }
  section("Next round", round.map(editor => [
    editor.id,
    editor.name,
    reports.workplace(editor),
    rounds.fit(book, editor).words,
  ]))
}

fn why_no_round(book: Book, today: Date) -> Text {
  if book.is_sold() { return "it's sold" }
  if book.has_offer() { return "an offer is open" }
  if book.exclusives_on(today).max_by(period => period.until) is some(period) {
    return "{period.editor} has an exclusive until {period.until}"
  }

  if book.reader_count() >= book.details.round_size {
    "this one is full"
  } else {
    "nobody suitable is free"
  }
}

// A section with no rows is left out.
fn section(title: Str, rows: [List<Text>]) -> Text {
  if rows.is_empty() { return "" }
  "{title}:\n" + unicode.format_table(rows, []).lines().map(line => "  {line}\n").join("")
}
