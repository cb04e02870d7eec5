// What a run prints about one book.
import unicode
import ./book { Book }
import ./directory { Directory }
import ./reports
import ./rounds

pub fn report(id: Str, book: Book, directory: Directory) -> Text {
  var out = List<List<Text>>(), waiting = List<List<Text>>()
  for editor, submission in book.submissions {
    name = directory.editor(editor).name
    match submission.status {
      :reading => out.push([editor, name, "sent {submission.sent.on}"])
      :invited => waiting.push([editor, name, "invited {submission.changed.on}"])
      :declined | :withdrawn => {}
    }
  }

  "{id}: {reports.heading(book.details)}\n"
    + section("Out with", out)
    + section("Waiting for a revision", waiting)
    + next_round(book, directory)
}

fn next_round(book: Book, directory: Directory) -> Text {
  round = rounds.next_round(book, directory)
  if round.is_empty() {
    is_full = book.reader_count() >= book.details.round_size
    return "No new round: {if is_full { "this one is full" } else { "nobody suitable is free" }}.\n"
  }

  section("Next round", round.map(editor => [
    editor.id,
    editor.name,
    reports.workplace(editor),
    rounds.fit(book, editor).words,
  ]))
}

// A section with no rows is left out.
fn section(title: Str, rows: [List<Text>]) -> Text {
  if rows.is_empty() { return "" }
  "{title}:\n" + unicode.format_table(rows, []).lines().map(line => "  {line}\n").join("")
}
