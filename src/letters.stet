// Which letters are called for, and drafting each of them once.
import time { Date }
import unicode { name_key }
import ./book { Book, Entry, Letter, Submission }
import ./chases
import ./directory { Directory, Editor, is_away }
import ./history {
  any_offer_stands, chase_of, extends, has_more_time, is_answered, is_last_word, is_live_offer,
  is_marked_sent, is_nudged, is_unanswered, is_waited_out, keeps_buyers, last_sent, offer_stands,
  post_of, promised_until, status_of, times_drafted,
}
import ./reply_times { ReplyTimes }

// What the rules about letters depend on, besides the book.
pub data Context { directory: Directory, times: ReplyTimes, today: Date }

// Every letter that the agent has reason to send today, whether or not it has been drafted.
pub fn called_for(book: Book, context: Context) -> List<Letter> {
  claim every letter: Letter { result.has(letter) == is_called_for(book, context, letter) }

  // Nobody is chased or asked to bid after she has answered, or told of an offer that isn't there.
  claim every letter in result {
    last_sent(book.entries, letter.editor()) is some(sent)
      and is_unanswered(book.entries, letter.editor(), sent.number)
      and if letter is :notice(id, offer) {
        any bidder: Text { bidder != id and is_live_offer(book.entries, bidder, offer) }
      }
  }

  // Nobody gets a second reminder, or is chased after her last call, however her submission or
  // extension came to be recorded.
  claim every letter in result {
    chase_of(book.entries, letter.editor()) is some(chase) and match letter {
      :reminder(id, cause) => cause == chase.cause
        and not is_nudged(book.entries, :reminder, id, chase)
        and not is_nudged(book.entries, :last_call, id, chase)
      :last_call(id, cause) =>
        cause == chase.cause and not is_nudged(book.entries, :last_call, id, chase)
      :notice(_, _) => true
    }
  }

  // Nobody gets a last call for ignoring a reminder that she has answered.
  claim every letter in result {
    if letter is :last_call(id, _) {
      any entry in book.entries {
        entry.event is :letter_sent(number)
          and book.entries.get(number - 1)?.event is some(:drafted(:reminder(who, cause)))
          and who == id
          and not is_answered(book.entries, id, cause)
      }
    }
  }

  // Nobody is chased during the time that she was given.
  claim every at, entry in book.entries {
    if entry.event is :extended(id, until)
        and is_last_word(book.entries, id, at)
        and context.today <= until {
      every letter in result { letter.editor() != id or letter is :notice(_, _) }
    }
  }

  // Nor at an empty desk.
  claim every letter in result {
    if context.directory.editors.get(letter.editor())?.away_until is some(until) {
      until < context.today or letter is :notice(_, _)
    }
  }

  // Nobody with a job is left reading in ignorance of an offer. That goes for one who's away too,
  // since the offer may be gone by the time that she's back.
  claim every id: Text, number: Int, bidder: Text, offer: Int {
    if is_unanswered(book.entries, id, number)
        and is_live_offer(book.entries, bidder, offer)
        and context.directory.editors.get(id)?.post is not none {
      result.has(:notice(id, offer))
    }
  }

  // Nobody is chased while there's an offer, since its notice does that job.
  if book.has_offer() { due_notices(book, context.directory) } else { due_nudges(book, context) }
}

pub spec fn is_called_for(book: Book, context: Context, letter: Letter) -> Bool {
  match letter {
    :notice(id, offer) =>
      is_still_reading(book, context.directory, id) and offer_stands(book.entries, offer)
    :reminder(_, _) | :last_call(_, _) =>
      is_next_nudge(book, context, letter) and not any_offer_stands(book.entries)
  }
}

// Once she's back, the same letters are due with her `away until` line as without it.
pub proof fn past_leave_is_ignored(book: Book, context: Context, without: Context, back: Text) {
  require context.directory.editors.get(back)?.away_until is some(until) and until < context.today
  require without.today == context.today and identical(without.times, context.times)
  require without.directory.patience == context.directory.patience
  require every id: Text {
    without.directory.editors.get(id)
      == context.directory.editors.get(id)
        .map(editor => if id == back { Editor { ..editor, away_until: none } } else { editor })
  }

  claim every letter: Letter {
    is_called_for(book, context, letter) == is_called_for(book, without, letter)
  }
}

fn due_notices(book: Book, directory: Directory) -> List<Letter> {
  claim every letter: Letter {
    result.has(letter)
      == (letter is :notice(id, offer)
        and is_still_reading(book, directory, id)
        and offer_stands(book.entries, offer))
  }

  offers = book.submissions.values().filter_map(submission => submission.offer?.number)
  var letters = List<Letter>()
  for editor, submission in book.submissions {
    invariant every letter: Letter {
      letters.has(letter)
        == (letter is :notice(id, offer)
          and not _rest.has(id)
          and is_still_reading(book, directory, id)
          and offers.has(offer))
    }

    if submission.status == :reading and directory.editors.get(editor)?.post is not none {
      letters += offers.map(offer => Letter.notice(editor, offer))
    }
  }

  letters
}

spec fn is_still_reading(book: Book, directory: Directory, id: Text) -> Bool {
  status_of(book.entries, id) == :reading and directory.editors.get(id)?.post is not none
}

fn due_nudges(book: Book, context: Context) -> List<Letter> {
  claim every letter: Letter { result.has(letter) == is_next_nudge(book, context, letter) }

  var letters = List<Letter>()
  for editor, submission in book.submissions {
    invariant every letter: Letter {
      letters.has(letter)
        == (not _rest.has(letter.editor()) and is_next_nudge(book, context, letter))
    }

    if next_nudge(book, context, editor, submission) is some(letter) { letters.push(letter) }
  }

  letters
}

// A late reader gets a reminder, then a last call when the agent's patience runs out, and no more.
fn next_nudge(book: Book, context: Context, id: Text, submission: Submission) -> Letter? {
  if not is_late(book, context, id, submission) { return none }
  chase = chases.current(book, submission)
  if chases.last_nudged(book, :last_call, id, chase) is not none { return none }
  reminded = chases.last_nudged(book, :reminder, id, chase) else return :reminder(id, chase.cause)
  if time.days_between(reminded, context.today) <= context.directory.patience { return none }
  :last_call(id, chase.cause)
}

spec fn is_next_nudge(book: Book, context: Context, letter: Letter) -> Bool {
  chase = chase_of(book.entries, letter.editor()) else return false
  if is_nudged(book.entries, :last_call, letter.editor(), chase) { return false }
  patience = context.directory.patience
  is_overdue(book, context, letter.editor()) and match letter {
    :reminder(id, cause) =>
      cause == chase.cause and not is_nudged(book.entries, :reminder, id, chase)
    :last_call(id, cause) => cause == chase.cause
      and is_waited_out(book.entries, :reminder, id, chase, patience, context.today)
    :notice(_, _) => false
  }
}

fn is_late(book: Book, context: Context, id: Text, submission: Submission) -> Bool {
  editor = context.directory.editors.get(id) else return false
  if submission.status != :reading or not editor.works_at(submission.post) { return false }
  if book.is_exclusive_to(id, context.today) { return false }
  if submission.has_until(context.today) is not none { return false }
  if editor.leave_on(context.today) is not none { return false }
  time.days_between(submission.sent.on, context.today) > context.times.usual_days(editor)
}

spec fn is_overdue(book: Book, context: Context, id: Text) -> Bool {
  last_sent(book.entries, id) is some(sent)
    and status_of(book.entries, id) == :reading
    and context.directory.editors.get(id) is some(editor)
    and post_of(book.entries, id) is some(post)
    and editor.post is some(now)
    and name_key(now.publisher) == name_key(post.publisher)
    and name_key(now.division) == name_key(post.division)
    and context.today.day_number() > sent.on.day_number() + context.times.usual_days(editor)
    and not (promised_until(book.entries, id) is some(until) and context.today <= until)
    and not has_more_time(book.entries, id, context.today)
    and not is_away(editor, context.today)
}

// Records a draft of each letter that's newly due, and returns those letters.
pub fn draft_due(edit book: Book, context: Context) -> List<Letter> {
  claim succeeds
  claim extends(book.entries, (old book).entries)
  claim keeps_buyers(book.entries, (old book).entries)
  claim every letter: Letter {
    book.drafts.has(letter)
      == ((old book).drafts.has(letter) or is_called_for(old book, context, letter))
  }

  // Each letter that it drafts is returned for printing, once.
  claim succeeds and every letter: Letter {
    result.count(other => other == letter)
      == times_drafted(book.entries, letter) - times_drafted((old book).entries, letter)
  }

  // An offer produces exactly one notice for every other editor still reading.
  claim every id: Text, offer: Int {
    if offer_stands((old book).entries, offer)
        and is_still_reading(old book, context.directory, id) {
      times_drafted(book.entries, :notice(id, offer)) == 1
    }
  }

  due = called_for(book, context)
  var drafted = List<Letter>()
  for at, letter in due {
    invariant every other: Letter {
      book.drafts.has(other) == ((old book).drafts.has(other) or due[..at].has(other))
    }

    if book.drafts.has(letter) { continue }
    book.record(Entry { on: context.today, event: :drafted(letter) })
    drafted.push(letter)
  }

  drafted
}

// The drafts that still have to be sent. One that events have overtaken is left out.
pub fn unsent(book: Book, context: Context) -> List<Letter> {
  // No letter goes missing: while there's reason to send a draft, it waits until it's marked sent.
  claim every letter: Letter {
    result.has(letter)
      == (is_called_for(book, context, letter)
        and times_drafted(book.entries, letter) > 0
        and not is_marked_sent(book.entries, letter))
  }

  called_for(book, context)
    .filter(letter => book.drafts.get(letter) is some(draft) and draft.sent is none)
}
