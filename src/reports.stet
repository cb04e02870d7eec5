// What the commands print.
import time { Date }
import unicode
import ./book { Book, Details, Entry, Event, Letter, submission_words }
import ./directory { Directory, Editor }
import ./publisher_rules
import ./reply_times { ReplyTimes }
import ./rounds

pub fn workplace(editor: Editor) -> Text {
  editor.post.map(post => post.label()) else "former editor"
}

pub fn usual_time(editor: Editor, times: ReplyTimes) -> Text {
  "usually takes {times.usual_days(editor).with_noun("day", "days")}"
}

pub fn editors(directory: Directory, times: ReplyTimes) -> Text {
  rows: List<List<Text>> = directory.editors.map((id, editor) => [
    id,
    editor.name,
    workplace(editor),
    usual_time(editor, times),
  ])
  unicode.format_table(rows, [])
}

pub fn editors_for(book: Book, directory: Directory, today: Date) -> Text {
  rows: List<List<Text>> = directory.editors.map((id, editor) => {
    verdict = match rounds.obstacle(book, directory, editor, today) {
      some(obstacle) => "no: {obstacle.reason()}"
      none => "yes: {rounds.fit(book, editor).words}"
        + (editor.leave_on(today).map(until => ", but away until {until}") else "")
    }

    [id, editor.name, workplace(editor), verdict]
  })

  "Who may be sent {book.details.title}?\n{unicode.format_table(rows, [])}"
}

pub fn breaches(rivals: [Text]) -> Text {
  rivals.map(rival => "{rival} has it too, against a publisher's rule.\n").join("")
}

// What the agent has to be told when this editor turns out to have the book after all.
pub fn conflicts(book: Book, directory: Directory, editor: Text) -> Text {
  var output = ""
  if book.is_bought_by(editor) {
    for buyer in book.buyers() {
      if buyer != editor { output += "{buyer} has bought it too.\n" }
    }
  }

  output + breaches(publisher_rules.rivals_of_holder(book, directory, editor))
}

pub fn heading(details: Details) -> Text { "{details.title}, by {details.author}" }

pub fn particulars(details: Details) -> Text {
  genres = if details.genres.is_empty() { "any genre" } else { details.genres.join(", ") }
  pace = if details.round_size == 0 {
    "shelved"
  } else {
    "{details.round_size.with_noun("editor", "editors")} at a time"
  }

  "{heading(details)} ({genres}; {pace})\n"
}

pub fn describe_letter(letter: Letter) -> Text {
  match letter {
    :reminder(editor, _) => "a reminder to {editor}"
    :last_call(editor, _) => "a last call to {editor}"
    :notice(editor, offer) => "a notice to {editor} of offer #{offer}"
  }
}

// `strike` saves these words in place of the event, and `Event.is_struck_submission` reads them
// back. So a submission's have to begin with `submission_words`, and an extension's mustn't.
pub fn describe(event: Event) -> Text {
  match event {
    :submitted(editor, post) => "{submission_words}{editor} at {post.label()}"
    :declined(editor) => "{editor} declined"
    :invited(editor) => "{editor} invited a revision"
    :offered(editor, none) => "{editor} made an offer"
    :offered(editor, some(deadline)) => "{editor} made an offer, and others have until {deadline}"
    :accepted(editor) => "accepted the offer from {editor}"
    :withdrawn(editor) => "withdrawn from {editor}"
    :exclusive(editor, until) => "exclusive to {editor} until {until}"
    :extended(editor, until) => "{editor} has until {until}"
    :followed(editor, post) => "followed {editor} to {post.label()}"
    :revised => "revised"
    :struck(said) => "[struck out: {said}]"
    :drafted(letter) => "drafted {describe_letter(letter)}"
    :letter_sent(number) => "sent letter #{number}"
  }
}

pub fn entry_line(number: Int, entry: Entry) -> Text {
  note = entry.note.map(text => ": {text}") else ""
  "#{number} {entry.on} {describe(entry.event)}{note}\n"
}

pub fn history(book: Book) -> Text {
  var output = particulars(book.details)
  for at, entry in book.entries { output += entry_line(at + 1, entry) }
  output
}
