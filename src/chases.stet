// Which of the reminders and last calls that a reader was sent count against her now.
import time { Date }
import ./book { Book, Letter, Submission }
import ./history

// The letters that chase a silent reader.
pub type Nudge = reminder | last_call

fn nudge_in(letter: Letter) -> Nudge? {
  match letter {
    :reminder(_, _) => :reminder
    :last_call(_, _) => :last_call
    :notice(_, _) => none
  }
}

// The number of a letter's draft, and the day on which it went out.
pub data Sent { number: Int, on: Date }

// The wait for a reader's answer, which starts from her submission and afresh from each extension.
// A nudge that's marked sent counts in it if:
// 1. It was drafted later than `after`.
// 2. It also went out later than that, if it was drafted before the extension was recorded.
// 3. The submission that it's about wasn't answered or withdrawn before this chase began.
//
// It needn't be about this chase's own entry, since a submission is corrected by striking it out
// and recording it again.
pub data Chase {
  cause: Int,   // the number of the entry that it starts from
  after: Date,  // the submission's date, or the extension's last day
  is_extension: Bool,
}

// The chase that starts from this entry. If that's struck out, only its date is left to go by.
fn starting_from(book: Book, cause: Int) -> Chase {
  start = book.entries[cause - 1]
  match start.event {
    :extended(_, until) => Chase { cause, after: until, is_extension: true }
    else => Chase { cause, after: start.on, is_extension: false }
  }
}

// The chase that the reader of this submission is in now.
pub fn current(book: Book, submission: Submission) -> Chase {
  claim every editor: Text {
    if book.submissions.get(editor) == submission {
      history.chase_of(book.entries, editor) == result
    }
  }

  starting_from(book, submission.extension?.number else submission.sent.number)
}

// The nudges of this kind to her that count in this chase, in the order of their drafts.
fn counted(book: Book, nudge: Nudge, editor: Text, chase: Chase) -> List<Sent> {
  claim every sent: Sent {
    result.has(sent) == history.counts(book.entries, nudge, editor, chase, sent)
  }

  claim result.is_empty() == not history.is_nudged(book.entries, nudge, editor, chase)

  var found = List<Sent>()
  for letter, draft in book.drafts {
    invariant every sent: Sent {
      found.has(sent)
        == (history.counts(book.entries, nudge, editor, chase, sent)
          and book.entries[sent.number - 1].event is :drafted(seen)
          and not _rest.has(seen))
    }

    on = draft.sent else continue
    if nudge_in(letter) != nudge or letter.editor() != editor { continue }
    if book.entries[draft.number - 1].on <= chase.after { continue }

    // A letter can be marked sent before its draft, so an older one has to pass by both its dates.
    if chase.is_extension and draft.number < chase.cause and on <= chase.after { continue }
    if not is_spent(book, editor, letter.cause(), on, chase) {
      found.push(Sent { number: draft.number, on })
    }
  }

  found
}

// Whether the submission that a letter is about was answered or withdrawn before this chase began.
fn is_spent(book: Book, editor: Text, cause: Int, sent: Date, chase: Chase) -> Bool {
  claim result == history.is_spent(book.entries, editor, cause, sent, chase)

  // A struck submission's letters pass to the next one. Until that's recorded, a reply that's dated
  // before the letter went out is to an earlier submission.
  var is_pending =
    1 <= cause <= book.entries.size and book.entries[cause - 1].event.is_struck_submission()
  for at, entry in book.entries {
    invariant is_pending == history.awaits_correction(book.entries, editor, cause, at)

    if at + 1 < cause { continue }
    if at + 1 >= chase.cause { break }
    match entry.event {
      :submitted(who, _) if who == editor => is_pending = false
      :declined(who) | :invited(who) | :offered(who, _) | :withdrawn(who) => {
        is_earlier = is_pending and entry.on < sent
        if who == editor and not is_earlier { return true }
      }
      else => {}
    }
  }

  false
}

// When the latest nudge of this kind that counts was sent.
pub fn last_nudged(book: Book, nudge: Nudge, editor: Text, chase: Chase) -> Date? {
  claim (result is not none) == history.is_nudged(book.entries, nudge, editor, chase)
  claim if result is some(on) {
    (any sent: Sent {
      history.counts(book.entries, nudge, editor, chase, sent) and sent.on == on
    })
      and every sent: Sent {
        if history.counts(book.entries, nudge, editor, chase, sent) { sent.on <= on }
      }
  }

  counted(book, nudge, editor, chase).map(sent => sent.on).max()
}

// The first day on which this letter can have been sent. That's the date of the entry that it's
// about, but a last call also has to follow the reminders that count for that entry.
pub fn earliest_sending(book: Book, number: Int) -> Date? {
  claim (result is none) == (history.cause_date(book.entries, number) is none)
  claim if result is some(earliest)
      and history.cause_date(book.entries, number) is some(caused_on) {
    caused_on <= earliest
  }

  claim every reminder: Sent {
    if history.follows_reminder(book.entries, number, reminder) {
      result is some(earliest) and reminder.on <= earliest
    }
  }

  caused_on = try cause_date(book, number)
  some(:last_call(editor, cause)) = book.letter_numbered(number) else return caused_on
  reminders = counted(book, :reminder, editor, starting_from(book, cause))
    .filter(sent => sent.number < number)
  (reminders.map(sent => sent.on) + [caused_on]).max()
}

// The date of the entry that this letter is about, even if that has been struck out.
fn cause_date(book: Book, number: Int) -> Date? {
  claim result == history.cause_date(book.entries, number)

  cause = (try book.letter_numbered(number)).cause()
  if 1 <= cause <= book.entries.size { book.entries[cause - 1].on } else { none }
}
