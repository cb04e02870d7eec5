// A book's history, and what follows from it. Every change is an event that `Book.record` accepts,
// so replaying the entries rebuilds the rest.
import time { Date }
import ./directory { Post }
import ./history

// A book whose round size is 0 is shelved.
pub type RoundSize = Int where it >= 0

pub data Details { title: Text, author: Text, genres: List<Text>, round_size: RoundSize }

// A letter is known by its editor and its cause, which is the number of an entry. For a reminder or
// a last call, that's a submission or an extension.
pub type Letter =
  | reminder(editor: Text, cause: Int)
  | notice(editor: Text, offer: Int)
  | last_call(editor: Text, cause: Int)

pub fn Letter.editor(self) -> Text {
  match self {
    :reminder(editor, _) | :notice(editor, _) | :last_call(editor, _) => editor
  }
}

pub fn Letter.cause(self) -> Int {
  match self {
    :reminder(_, number) | :notice(_, number) | :last_call(_, number) => number
  }
}

// Editors are named by their ids.
pub type Event =
  | submitted(editor: Text, post: Post)
  | declined(editor: Text)
  | invited(editor: Text)  // She passed on this version, and asked to see a revision.
  | offered(editor: Text, answer_by: Date?)
  | accepted(editor: Text)
  | withdrawn(editor: Text)               // This also turns down her offer.
  | exclusive(editor: Text, until: Date)  // This replaces any earlier promise to her.
  | followed(editor: Text, post: Post)    // She took the book to her new job.
  | revised
  | drafted(Letter)
  | letter_sent(draft: Int)
  | struck(said: Text)  // This stands in for a mistake, so that later entries keep their numbers.
  | extended(editor: Text, until: Date)  // She asked for more time.

// How the description of a submission begins. Don't reword it: a struck entry is saved with only
// its description, and this is all that tells a struck submission from a struck extension.
pub const submission_words = "sent to "

pub fn Event.is_struck_submission(self) -> Bool {
  self is :struck(said) and said.starts_with(submission_words)
}

pub data Entry { on: Date, event: Event, note: Text? = none }

// When something happened. Entries are numbered from 1, and the number orders those of one day.
pub data Stamp { on: Date, number: Int }

fn Stamp.is_after(self, other: Stamp) -> Bool {
  @on > other.on or (@on == other.on and @number > other.number)
}

// While a submission is open, it counts against its publisher's rule.
pub table Status | is_open: Bool | words: Str {
  reading        | true          | "is reading it"
  offered        | true          | "has made an offer"
  accepted       | true          | "has bought it"
  declined       | false         | "has declined it"
  invited        | false         | "has invited a revision"
  withdrawn      | false         | "has had it withdrawn"
}

// An offer is known by the number of the entry that recorded it.
pub data Offer { number: Int, answer_by: Date? }

// The more time that a reader was given, with the number of the entry that recorded it.
pub data Extension { number: Int, until: Date }

pub data Submission {
  post: Post,  // where it was sent, or where it has followed her since
  sent: Stamp,
  first_sent: Date,  // when she was first sent the book, which a resubmission doesn't change
  status: Status,
  changed: Stamp,  // when it got that status
  latest: Date,  // when its status, its exclusive period or its extension last changed
  offer: Offer? = none,  // hers, while it stands or once it's accepted
  extension: Extension? = none,  // the latest, which may be over
}

// The last day of her extension, unless that's over by this day.
pub fn Submission.has_until(self, day: Date) -> Date? {
  until = (try @extension).until
  if day <= until { until } else { none }
}

// How long an editor took to give her first answer to a submission.
pub data Reply { editor: Text, days: Int }

pub data Draft { number: Int, sent: Date? = none }

pub type Refusal =
  | never_sent(editor: Text)
  | has_declined(editor: Text)
  | wrong_status(editor: Text, status: Status)
  | too_early(editor: Text, earliest: Date)
  | last_day_passed
  | drafted_twice
  | not_a_letter(number: Int)
  | already_sent(number: Int)

pub fn Refusal.message(self) -> Text {
  match self {
    :never_sent(editor) => "it hasn't been sent to {editor}"
    :has_declined(editor) => "{editor} has declined it, and hasn't invited a revision since"
    :wrong_status(editor, status) => "that can't be recorded now: {editor} {status.words}"
    :too_early(editor, earliest) => "that's before the entry for {editor} on {earliest}"
    :last_day_passed => "that last day has passed"
    :drafted_twice => "that letter has been drafted already"
    :not_a_letter(number) => "#{number} isn't a letter"
    :already_sent(number) => "letter #{number} has been sent already"
  }
}

pub type Book {
  pub details: Details,
  pub readonly entries: List<Entry> = [],
  pub readonly submissions: Map<Text, Submission> = Map(),  // the latest one to each editor
  pub readonly exclusives: Map<Text, Date> = Map(),  // each one's last day, which may have passed
  pub readonly drafts: Map<Letter, Draft> = Map(),
  pub readonly replies: List<Reply> = [],
  revisions: List<Stamp> = [],
}
  // A book never goes back to an editor who declined it, unless she has invited a revision since.
  claim every at, entry in @entries {
    if entry.event is :submitted(editor, _) { not history.decline_stands(@entries[..at], editor) }
  }

  // Each editor's standing is just what the history says.
  claim every editor: Text {
    @submissions.get(editor)?.status == history.status_of(@entries, editor)
  }
  claim every editor: Text {
    @submissions.get(editor)?.sent == history.last_sent(@entries, editor)
  }
  claim every editor: Text {
    @submissions.get(editor)?.changed == history.last_change(@entries, editor)
  }
  claim every editor: Text {
    @submissions.get(editor)?.post == history.post_of(@entries, editor)
  }
  claim every editor: Text {
    @submissions.get(editor)?.offer?.number == history.offer_of(@entries, editor)
  }
  claim every editor: Text {
    @submissions.get(editor)?.extension == history.extension_of(@entries, editor)
  }
  claim every editor: Text {
    @exclusives.get(editor) == history.promised_until(@entries, editor)
  }

  // She's reading just while a submission is unanswered, and has an offer just while one is live.
  claim every editor: Text, number: Int {
    history.is_unanswered(@entries, editor, number)
      == (@submissions.get(editor) is some(submission)
        and submission.status == :reading
        and submission.sent.number == number)
  }
  claim every editor: Text, number: Int {
    history.is_live_offer(@entries, editor, number)
      == (@submissions.get(editor)?.offer?.number == number)
  }

  // She has all the time that she was last given, and that never ends before it was given.
  claim every at, entry in @entries {
    if entry.event is :extended(editor, until) {
      entry.on <= until
        and if history.is_last_word(@entries, editor, at) {
          @submissions.get(editor)?.extension?.until == until
        }
    }
  }

  // The revisions are just those in the history.
  claim every at, entry in @entries {
    if entry.event == :revised { @revisions.has(Stamp { on: entry.on, number: at + 1 }) }
  }
  claim every stamp in @revisions {
    @entries.get(stamp.number - 1) is some(entry)
      and entry.event == :revised
      and entry.on == stamp.on
  }

  // No editor's entries are held back by a date that isn't in the history.
  claim every _, submission in @submissions {
    any entry in @entries { entry.on == submission.latest }
  }

  // A sale keeps its offer, so a sold book always has one.
  claim every _, submission in @submissions {
    (submission.status is :offered | :accepted) == (submission.offer is not none)
  }

  // No letter is drafted twice.
  claim every letter: Letter {
    history.times_drafted(@entries, letter) == if @drafts.has(letter) { 1 } else { 0 }
  }

  // A draft has its entry's number, and counts as sent just if a later entry says so.
  claim every letter, draft in @drafts { @entries.get(draft.number - 1)?.event == :drafted(letter) }
  claim every at, entry in @entries {
    if entry.event is :letter_sent(number) { 1 <= number <= at }
  }
  claim every at, entry in @entries {
    if entry.event is :drafted(letter) { @drafts.get(letter)?.number == at + 1 }
  }
  claim every letter, draft in @drafts {
    (draft.sent is not none) == history.is_marked_sent(@entries, letter)
  }

  // It was sent on the date of that entry.
  claim every entry in @entries {
    if entry.event is :letter_sent(number) {
      @entries.get(number - 1)?.event is some(:drafted(letter))
        and @drafts.get(letter)?.sent == entry.on
    }
  }

pub fn Book.new(take details: Details) -> Book { Book { details } }

pub data BadEntry { number: Int, refusal: Refusal }

pub fn Book.replay(take details: Details, entries: [Entry]) -> Book {
  claim if succeeds { result.entries == entries }

  var book = Book(details)
  for at, entry in entries {
    book.record(entry) catch refusal { fail BadEntry { number: at + 1, refusal } }
  }

  book
}

// Whether she has declined the book, and hasn't invited a revision since.
pub fn Book.is_declined_by(self, editor: Text) -> Bool {
  claim result == history.decline_stands(@entries, editor)

  for entry in reverse @entries {
    if entry.event is :declined(who) and who == editor { return true }
    if entry.event is :invited(who) and who == editor { return false }
  }

  false
}

pub fn Book.is_revised_since(self, stamp: Stamp) -> Bool {
  claim result == history.revised_since(@entries, stamp)

  @revisions.any(revision => revision.is_after(stamp))
}

// The editors whose submissions are open, in the order in which they were first sent the book. That
// goes by the date, and within a day by the order of the entries.
pub fn Book.holders(self) -> List<Text> {
  claim every editor: Text {
    result.has(editor)
      == (history.status_of(@entries, editor) is some(:reading | :offered | :accepted))
  }

  var editors = @submissions.filter((_, submission) => submission.status.is_open).keys()
  editors.sort_by(editor => @submissions[editor].first_sent)
  editors
}

// Those of them who have bought it, in the same order.
pub fn Book.buyers(self) -> List<Text> {
  claim every editor: Text {
    result.has(editor) == (history.status_of(@entries, editor) == :accepted)
  }

  @holders().filter(holder => @is_bought_by(holder))
}

pub fn Book.is_bought_by(self, editor: Text) -> Bool {
  claim result == (history.status_of(@entries, editor) == :accepted)

  @submissions.get(editor)?.status == :accepted
}

pub data Exclusive { editor: Text, until: Date }

// The exclusive periods that aren't over by this day. A period's start isn't looked at, so a clock
// that's been set back can't lift one.
pub fn Book.exclusives_on(self, day: Date) -> List<Exclusive> {
  @exclusives.filter_map((editor, until) => if day <= until {
    Exclusive { editor, until }
  } else {
    none
  })
}

// Whether her own is one of those.
pub fn Book.is_exclusive_to(self, editor: Text, day: Date) -> Bool {
  claim result == history.has_exclusive(@entries, editor, day)

  @exclusives.get(editor) is some(until) and day <= until
}

pub fn Book.has_offer(self) -> Bool {
  claim result == history.any_offer_stands(@entries)

  @submissions.any((_, submission) => submission.offer is not none)
}

pub fn Book.is_sold(self) -> Bool {
  claim result == history.sale_stands(@entries)

  @submissions.any((_, submission) => submission.status == :accepted)
}

// Whether it's sold or shelved, and no reader or offer is left to deal with.
pub fn Book.is_finished(self) -> Bool {
  // A run of all books skips a finished one, so it mustn't have anyone who could be owed a letter.
  claim if result {
    every editor: Text { history.status_of(@entries, editor) != :reading }
  }

  (@is_sold() or @details.round_size == 0)
    and not @submissions.any((_, submission) => submission.status is :reading | :offered)
}

// The latest date of an entry that isn't struck out.
pub fn Book.latest_date(self) -> Date? {
  @entries.filter_map(entry => if entry.event is :struck(_) { none } else { entry.on }).max()
}

// Adds an entry, or refuses one that can't follow the others and leaves the book as it was.
pub fn Book.record(edit self, take entry: Entry) {
  claim if succeeds { @entries == old @entries + [old entry] } else { identical(self, old self) }

  stamp = Stamp { on: entry.on, number: @entries.size + 1 }
  reply = @first_reply(entry)
  match entry.event {
    :submitted(editor, post) => {
      if @is_declined_by(editor) { fail Refusal.has_declined(editor) }
      if @submissions.get(editor) is some(previous) { previous.check_move(editor, :reading, stamp) }
      @submissions[editor] = Submission {
        post,
        sent: stamp,
        first_sent: @submissions.get(editor)?.first_sent else stamp.on,
        status: :reading,
        changed: stamp,
        latest: stamp.on,
      }
    }
    :declined(editor) => {
      @submissions[editor] = @moved_to(editor, :declined, stamp)
      _ = @exclusives.swap_remove(editor)
    }
    :invited(editor) => @submissions[editor] = @moved_to(editor, :invited, stamp)
    :offered(editor, answer_by) => {
      offer = Offer { number: stamp.number, answer_by }
      @submissions[editor] = Submission { ..@moved_to(editor, :offered, stamp), offer }
    }
    :accepted(editor) => @submissions[editor] = @moved_to(editor, :accepted, stamp)
    :withdrawn(editor) => {
      @submissions[editor] = @moved_to(editor, :withdrawn, stamp)
      _ = @exclusives.swap_remove(editor)
    }
    :exclusive(editor, until) => {
      submission = @submission_to(editor)
      if submission.status is :declined | :withdrawn {
        fail Refusal.wrong_status(editor, submission.status)
      }

      if until < submission.sent.on { fail Refusal.too_early(editor, submission.sent.on) }
      submission.check_date(editor, stamp)
      @submissions[editor].latest = stamp.on

      @exclusives[editor] = until
    }
    :extended(editor, until) => {
      submission = @submission_to(editor)
      if submission.status != :reading { fail Refusal.wrong_status(editor, submission.status) }
      submission.check_date(editor, stamp)
      if until < stamp.on { fail Refusal.last_day_passed }
      extension = Extension { number: stamp.number, until }
      @submissions[editor] = Submission { ..submission, latest: stamp.on, extension }
    }
    :followed(editor, post) => {
      submission = @submission_to(editor)
      if submission.status != :reading { fail Refusal.wrong_status(editor, submission.status) }
      if stamp.on < submission.sent.on { fail Refusal.too_early(editor, submission.sent.on) }
      @submissions[editor].post = post
    }
    :revised => @revisions.push(stamp)
    :struck(_) => {}
    :drafted(letter) => {
      if @drafts.has(letter) { fail Refusal.drafted_twice }
      @drafts[letter] = Draft { number: stamp.number }
    }
    :letter_sent(number) => {
      letter = @letter_numbered(number) else fail Refusal.not_a_letter(number)
      if @drafts[letter].sent is not none { fail Refusal.already_sent(number) }
      @drafts[letter].sent = stamp.on
    }
  }

  if reply is some(first) { @replies.push(first) }
  @entries.push(entry)
}

pub fn Book.letter_numbered(self, number: Int) -> Letter? {
  for letter, draft in @drafts {
    if draft.number == number { return letter }
  }

  none
}

fn Book.first_reply(self, entry: Entry) -> Reply? {
  editor = match entry.event {
    :declined(who) | :invited(who) | :offered(who, _) => who
    else => return none
  }

  submission = try @submissions.get(editor)
  if submission.status != :reading { return none }
  Reply { editor, days: time.days_between(submission.sent.on, entry.on) }
}

// Editors answer late and change their minds, so a reply can follow almost anything but itself.
table can_follow(was: Status, now: Status) -> Bool {
  :offered                          | :accepted  => true
  _                                 | :accepted  => false
  :reading or :offered or :accepted | :reading   => false
  :offered or :accepted             | :offered   => false
  :declined                         | :declined  => false
  :invited                          | :invited   => false
  :declined or :withdrawn           | :withdrawn => false
  _                                 | _          => true
}

fn Submission.check_move(self, editor: Text, status: Status, stamp: Stamp) {
  if not can_follow(@status, status) { fail Refusal.wrong_status(editor, @status) }
  @check_date(editor, stamp)
}

// Each editor's entries have to be in the order in which they happened, or a backdated one could
// undo a later decline or promise.
fn Submission.check_date(self, editor: Text, stamp: Stamp) {
  if stamp.on < @latest { fail Refusal.too_early(editor, @latest) }
}

fn Book.submission_to(self, editor: Text) -> read Submission fails Refusal {
  @submissions.get(editor) else fail Refusal.never_sent(editor)
}

// Returns her submission as it would be with a new status.
fn Book.moved_to(self, editor: Text, status: Status, stamp: Stamp) -> Submission {
  submission = @submission_to(editor)
  submission.check_move(editor, status, stamp)
  offer = if status == :accepted { submission.offer } else { none }
  Submission { ..submission, status, changed: stamp, latest: stamp.on, offer }
}
