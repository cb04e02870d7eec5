// When a silent reader has gone quiet, and so loses her place in the round.
import time { Date }
import ./book { Book }
import ./chases
import ./directory { Directory }
import ./history {
  chase_of, extension_of, has_exclusive, has_more_time, is_answered, is_last_word, is_spent,
  is_unanswered, is_waited_out, status_of,
}

// Whether she's reading the book, but has left her last call unanswered for too long.
pub fn is_quiet(book: Book, directory: Directory, editor: Text, today: Date) -> Bool {
  claim result == has_gone_quiet(book, directory, editor, today)

  // Nobody loses her place before a last call has gone out to her and been waited for, or during
  // the time that she was given. A last call that she has answered won't do.
  claim if result {
    any entry in book.entries {
      entry.event is :letter_sent(number)
        and book.entries.get(number - 1)?.event is some(:drafted(:last_call(who, cause)))
        and who == editor
        and not is_answered(book.entries, editor, cause)
        and today.day_number() - entry.on.day_number() > directory.patience
    }
  }

  claim every at, entry in book.entries {
    if entry.event is :extended(who, until) and who == editor and today <= until {
      not (result and is_last_word(book.entries, editor, at))
    }
  }

  // After more time, it takes a new last call, or one that went out once that time was up.
  claim if result and extension_of(book.entries, editor) is some(extension) {
    any entry in book.entries {
      entry.event is :letter_sent(number)
        and book.entries.get(number - 1)?.event is some(:drafted(:last_call(who, _)))
        and who == editor
        and (number > extension.number or entry.on > extension.until)
    }
  }

  submission = book.submissions.get(editor) else return false
  if submission.status != :reading or submission.has_until(today) is not none { return false }
  if book.is_exclusive_to(editor, today) { return false }
  chase = chases.current(book, submission)
  called = chases.last_nudged(book, :last_call, editor, chase) else return false

  // These steps are for the claim that she hasn't answered her last call. The submission that she
  // has now is unanswered, so any answer came before this chase began, and spent its letters.
  prove is_unanswered(book.entries, editor, submission.sent.number)
  prove every cause: Int, sent: Date {
    if is_answered(book.entries, editor, cause) {
      is_spent(book.entries, editor, cause, sent, chase)
    }
  }

  time.days_between(called, today) > directory.patience
}

pub spec fn has_gone_quiet(book: Book, directory: Directory, editor: Text, today: Date) -> Bool {
  status_of(book.entries, editor) == :reading
    and chase_of(book.entries, editor) is some(chase)
    and is_waited_out(book.entries, :last_call, editor, chase, directory.patience, today)
    and not has_exclusive(book.entries, editor, today)
    and not has_more_time(book.entries, editor, today)
}
