// Which letters are called for, and drafting each of them once.
import time { Date }
import ./book { Book, Entry, Letter, Submission }
import ./directory { Directory }
import ./reply_times { ReplyTimes }

// What the rules about letters depend on, besides the book.
pub data Context { directory: Directory, times: ReplyTimes, today: Date }

// Every letter that the agent has reason to send today, whether or not it has been drafted.
pub fn called_for(book: Book, context: Context) -> List<Letter> {
  claim every letter: Letter { result.has(letter) == is_called_for(book, context, letter) }

  // Nobody is chased while there's an offer.
  if book.has_offer() { return [] }

  var letters = List<Letter>()
  for editor, submission in book.submissions {
    invariant every letter: Letter {
      letters.has(letter)
        == (is_called_for(book, context, letter) and not _rest.has(letter.editor()))
    }

    if is_late(book, context, editor, submission) {
      letters.push(:reminder(editor, submission.sent.number))
    }
  }

  letters
}

fn is_late(book: Book, context: Context, id: Text, submission: Submission) -> Bool {
  editor = context.directory.editors.get(id) else return false
  if submission.status != :reading or not editor.works_at(submission.post) { return false }
  if book.exclusives.get(id) is some(until) and context.today <= until { return false }
  time.days_between(submission.sent.on, context.today) > context.times.usual_days(editor)
}

spec fn is_called_for(book: Book, context: Context, letter: Letter) -> Bool {
  match letter {
    :reminder(id, number) => book.submissions.get(id) is some(submission)
      and submission.sent.number == number
      and submission.status == :reading
      and context.directory.editors.get(id) is some(editor)
      and editor.works_at(submission.post)
      and context.today.day_number()
        > submission.sent.on.day_number() + context.times.usual_days(editor)
      and not (book.exclusives.get(id) is some(until) and context.today <= until)
      and not book.has_offer()
  }
}

// Records a draft of each letter that's newly due, and returns those letters.
pub fn draft_due(edit book: Book, context: Context) -> List<Letter> {
  claim succeeds

  var drafted = List<Letter>()
  for letter in called_for(book, context) {
    if book.drafts.has(letter) { continue }
    book.record(Entry { on: context.today, event: :drafted(letter) })
    drafted.push(letter)
  }

  drafted
}

// The drafts that still have to be sent. One that events have overtaken is left out.
pub fn unsent(book: Book, context: Context) -> List<Letter> {
  called_for(book, context)
    .filter(letter => book.drafts.get(letter) is some(draft) and draft.sent is none)
}
