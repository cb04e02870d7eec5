// What a book's history says, in the terms that the claims use. Each of these reads the entries
// alone. `Book` claims that what it keeps for speed agrees with them.
import time { Date }
import ./book { Entry, Event, Extension, Letter, Offer, Stamp, Status }
import ./chases { Chase, Nudge, Sent }
import ./directory { Post }

// The status that an event gives this editor, if it gives her one.
pub spec fn status_from(event: Event, editor: Text) -> Status? {
  match event {
    :submitted(who, _) if who == editor => :reading
    :declined(who) if who == editor => :declined
    :invited(who) if who == editor => :invited
    :offered(who, _) if who == editor => :offered
    :accepted(who) if who == editor => :accepted
    :withdrawn(who) if who == editor => :withdrawn
    else => none
  }
}

// Her status is the last one that she was given, and is none if she was never sent the book.
pub spec fn status_of(entries: [Entry], editor: Text) -> Status? {
  last = entries.last() else return none
  status_from(last.event, editor) else status_of(entries[..entries.size - 1], editor)
}

pub spec fn has_it(entries: [Entry], editor: Text) -> Bool {
  status_of(entries, editor) is some(:reading | :offered | :accepted)
}

// The latest submission to her.
pub spec fn last_sent(entries: [Entry], editor: Text) -> Stamp? {
  claim if result is some(sent) { sent.number <= entries.size }

  last = entries.last() else return none
  if last.event is :submitted(who, _) and who == editor { return stamp_of_last(entries, last) }
  last_sent(entries[..entries.size - 1], editor)
}

// Her latest extension, unless she has been sent the book again since.
pub spec fn extension_of(entries: [Entry], editor: Text) -> Extension? {
  claim if result is some(extension) {
    extension.number <= entries.size
      and if last_sent(entries, editor) is some(sent) { sent.number < extension.number }
  }

  last = entries.last() else return none
  match last.event {
    :extended(who, until) if who == editor => Extension { number: entries.size, until }
    :submitted(who, _) if who == editor => none
    else => extension_of(entries[..entries.size - 1], editor)
  }
}

pub spec fn has_more_time(entries: [Entry], editor: Text, day: Date) -> Bool {
  extension_of(entries, editor) is some(extension) and day <= extension.until
}

// The chase starts afresh after an extension's last day, and otherwise with her submission.
pub spec fn chase_of(entries: [Entry], editor: Text) -> Chase? {
  sent = last_sent(entries, editor) else return none
  extension = extension_of(entries, editor)
  Chase {
    cause: extension?.number else sent.number,
    after: extension?.until else sent.on,
    is_extension: extension is not none,
  }
}

// The entry that gave her the status that she has.
pub spec fn last_change(entries: [Entry], editor: Text) -> Stamp? {
  last = entries.last() else return none
  if status_from(last.event, editor) is not none { return stamp_of_last(entries, last) }
  last_change(entries[..entries.size - 1], editor)
}

spec fn stamp_of_last(entries: [Entry], last: Entry) -> Stamp {
  Stamp { on: last.on, number: entries.size }
}

// Where it was last sent to her, or followed her.
pub spec fn post_of(entries: [Entry], editor: Text) -> Post? {
  last = entries.last() else return none
  if last.event is :submitted(who, post) | :followed(who, post) and who == editor { return post }
  post_of(entries[..entries.size - 1], editor)
}

// The number of her offer, unless she has taken it back or it was turned down. A sale keeps it.
pub spec fn offer_of(entries: [Entry], editor: Text) -> Int? {
  last = entries.last() else return none
  match status_from(last.event, editor) {
    some(:offered) => entries.size
    some(:accepted) | none => offer_of(entries[..entries.size - 1], editor)
    some(:reading | :declined | :invited | :withdrawn) => none
  }
}

pub spec fn offer_stands(entries: [Entry], number: Int) -> Bool {
  any editor: Text { offer_of(entries, editor) == number }
}

pub spec fn any_offer_stands(entries: [Entry]) -> Bool {
  any editor: Text { offer_of(entries, editor) is not none }
}

pub spec fn sale_stands(entries: [Entry]) -> Bool {
  any editor: Text { status_of(entries, editor) == :accepted }
}

// These four point at an entry and look only at what came after it. They share nothing with the
// definitions above, so the claims that use them check those too.

// This entry sent her the book, and she hasn't replied or had it withdrawn since.
pub spec fn is_unanswered(entries: [Entry], editor: Text, number: Int) -> Bool {
  1 <= number <= entries.size
    and entries[number - 1].event is :submitted(sent_to, _)
    and sent_to == editor
    and every later in number..entries.size {
      not (entries[later].event is :declined(who)
          | :invited(who)
          | :offered(who, _)
          | :withdrawn(who)
        and who == editor)
    }
}

// This entry sent her the book or gave her more time, and she has replied or had it withdrawn
// since.
pub spec fn is_answered(entries: [Entry], editor: Text, number: Int) -> Bool {
  1 <= number <= entries.size
    and entries[number - 1].event is :submitted(reader, _) | :extended(reader, _)
    and reader == editor
    and any later in number..entries.size {
      entries[later].event is :declined(who) | :invited(who) | :offered(who, _) | :withdrawn(who)
        and who == editor
    }
}

// This entry is her offer, and neither side has taken it back since.
pub spec fn is_live_offer(entries: [Entry], editor: Text, number: Int) -> Bool {
  1 <= number <= entries.size
    and entries[number - 1].event is :offered(bidder, _)
    and bidder == editor
    and every later in number..entries.size {
      not (entries[later].event is :declined(who) | :invited(who) | :withdrawn(who)
        and who == editor)
    }
}

// No extension or submission has been recorded for her since the entry at this index.
pub spec fn is_last_word(entries: [Entry], editor: Text, at: Int) -> Bool {
  every later, entry in entries {
    not (later > at and entry.event is :extended(who, _) | :submitted(who, _) and who == editor)
  }
}

// Whether there's a revision on a later day, or on the same day in a later entry.
pub spec fn revised_since(entries: [Entry], stamp: Stamp) -> Bool {
  any at, entry in entries {
    entry.event == :revised
      and (entry.on > stamp.on or (entry.on == stamp.on and at + 1 > stamp.number))
  }
}

pub spec fn times_drafted(entries: [Entry], letter: Letter) -> Int {
  entries.count(entry => entry.event == :drafted(letter))
}

pub spec fn is_marked_sent(entries: [Entry], letter: Letter) -> Bool {
  any entry in entries {
    entry.event is :letter_sent(number) and entries.get(number - 1)?.event == :drafted(letter)
  }
}

// The date of the entry that the letter with this number is about.
pub spec fn cause_date(entries: [Entry], number: Int) -> Date? {
  match entries.get(number - 1)?.event {
    some(:drafted(:reminder(_, cause) | :notice(_, cause) | :last_call(_, cause))) =>
      entries.get(cause - 1)?.on
    else => none
  }
}

spec fn is_such_letter(letter: Letter, nudge: Nudge, editor: Text) -> Bool {
  match letter {
    :reminder(who, _) => nudge == :reminder and who == editor
    :last_call(who, _) => nudge == :last_call and who == editor
    :notice(_, _) => false
  }
}

// Whether the submission that a letter with this cause is about was answered or withdrawn before
// this chase began. If it's struck out, that goes by the next one to be recorded, or by an answer
// that came once the letter was sent.
pub spec fn is_spent(entries: [Entry], editor: Text, cause: Int, sent: Date, chase: Chase) -> Bool {
  any end, entry in entries {
    cause <= end + 1 < chase.cause
      and entry.event is :declined(who) | :invited(who) | :offered(who, _) | :withdrawn(who)
      and who == editor
      and (sent <= entry.on or not awaits_correction(entries, editor, cause, end))
  }
}

// Whether this entry is a struck submission, and she wasn't sent the book again before this index.
pub spec fn awaits_correction(entries: [Entry], editor: Text, number: Int, end: Int) -> Bool {
  entries.get(number - 1) is some(struck)
    and struck.event.is_struck_submission()
    and every at, entry in entries {
      not (number <= at < end and entry.event is :submitted(who, _) and who == editor)
    }
}

// Whether she was sent such a letter that counts in this chase.
pub spec fn is_nudged(entries: [Entry], nudge: Nudge, editor: Text, chase: Chase) -> Bool {
  any sent: Sent { counts(entries, nudge, editor, chase, sent) }
}

// Whether this is one of those letters, with the date on which it's marked sent.
pub spec fn counts(entries: [Entry], nudge: Nudge, editor: Text, chase: Chase, sent: Sent) -> Bool {
  entries.get(sent.number - 1) is some(draft)
    and draft.event is :drafted(letter)
    and is_such_letter(letter, nudge, editor)
    and draft.on > chase.after
    and (if chase.is_extension and sent.number < chase.cause { sent.on > chase.after })
    and not is_spent(entries, editor, letter.cause(), sent.on, chase)
    and any entry in entries {
      entry.event == :letter_sent(sent.number) and entry.on == sent.on
    }
}

// Whether the letter with this number is a last call, and was drafted after this reminder, which
// counts for what the last call is about.
pub spec fn follows_reminder(entries: [Entry], number: Int, reminder: Sent) -> Bool {
  entries.get(number - 1)?.event is some(:drafted(:last_call(editor, cause)))
    and entries.get(cause - 1) is some(start)
    and reminder.number < number
    and counts(entries, :reminder, editor, chase_from(start, cause), reminder)
}

spec fn chase_from(start: Entry, cause: Int) -> Chase {
  after = if start.event is :extended(_, until) { until } else { start.on }
  Chase { cause, after, is_extension: start.event is :extended(_, _) }
}

// Whether she was sent such a letter, and more than this many days have passed since each one.
pub spec fn is_waited_out(
  entries: [Entry],
  nudge: Nudge,
  editor: Text,
  chase: Chase,
  days: Int,
  today: Date,
) -> Bool {
  is_nudged(entries, nudge, editor, chase) and every sent: Sent {
    if counts(entries, nudge, editor, chase, sent) {
      today.day_number() > sent.on.day_number() + days
    }
  }
}

// The last day of the exclusive period that she was promised, unless she has declined the book or
// had it withdrawn since.
pub spec fn promised_until(entries: [Entry], editor: Text) -> Date? {
  last = entries.last() else return none
  if last.event is :exclusive(who, until) and who == editor { return until }
  if last.event == :declined(editor) or last.event == :withdrawn(editor) { return none }
  promised_until(entries[..entries.size - 1], editor)
}

pub spec fn has_exclusive(entries: [Entry], editor: Text, day: Date) -> Bool {
  promised_until(entries, editor) is some(until) and day <= until
}

pub spec fn decline_stands(entries: [Entry], editor: Text) -> Bool {
  any at in 0..entries.size {
    entries[at].event == :declined(editor)
      and every later in at + 1..entries.size { entries[later].event != :invited(editor) }
  }
}

// Whether a history has all of an earlier one's entries, unchanged and under the same numbers.
pub spec fn extends(entries: [Entry], earlier: [Entry]) -> Bool {
  earlier.size <= entries.size and every at, entry in earlier { entries[at] == entry }
}

// Whether each buyer in an earlier history is still one.
pub spec fn keeps_buyers(entries: [Entry], earlier: [Entry]) -> Bool {
  every editor: Text {
    if status_of(earlier, editor) == :accepted { status_of(entries, editor) == :accepted }
  }
}
