// Whom the agent may approach with a book, and whom to propose next.
import time { Date }
import unicode { name_key }
import ./book { Book, Exclusive, Status }
import ./directory { Directory, Editor, Post, is_away }
import ./history {
  any_offer_stands, decline_stands, has_exclusive, has_it, is_unanswered, last_change, post_of,
  promised_until, revised_since, sale_stands, status_of,
}
import ./publisher_rules {
  Reader, allows, can_share, clash, find_unlisted, first_recorded_rival, has_room, is_listed,
  reads_unlisted,
}
import ./quiet_readers { has_gone_quiet, is_quiet }

pub type Obstacle =
  | former_editor
  | declined
  | has_it(Status)
  | sold
  | awaits_revision
  | exclusive(Exclusive)
  | publisher_rule(rival: Text)
  | unlisted(Reader)

pub fn Obstacle.reason(self) -> Text {
  match self {
    :former_editor => "is a former editor"
    :declined => "has declined it, and hasn't invited a revision since"
    :has_it(status) => status.words
    :sold => "can't have it, since it's sold"
    :awaits_revision => "is waiting for a revision"
    :exclusive(period) =>
      "can't have it while {period.editor} has an exclusive, until {period.until}"
    :publisher_rule(rival) => "can't have it while {rival} does, by a publisher's rule"
    :unlisted(reader) => "can't have it while {reader.editor} has it at {reader.post.label()}, "
      + "which isn't in publishers.txt"
  }
}

// A submission that was a mistake still has to be remembered. The book itself refuses the others.
pub fn Obstacle.can_be_overruled(self) -> Bool {
  match self {
    :former_editor | :declined | :has_it(_) => false
    :sold | :awaits_revision | :exclusive(_) | :publisher_rule(_) | :unlisted(_) => true
  }
}

// Returns why she mustn't be approached, or none if she may be.
pub fn obstacle(book: Book, directory: Directory, editor: Editor, day: Date) -> Obstacle? {
  claim (result is none) == may_approach(book, directory, editor, day)

  post = editor.post else return :former_editor
  if book.submissions.get(editor.id) is some(submission) {
    if submission.status.is_open { return :has_it(submission.status) }
    if submission.status == :invited and not book.is_revised_since(submission.changed) {
      return :awaits_revision
    }
  }

  if book.is_declined_by(editor.id) { return :declined }
  if book.is_sold() { return :sold }
  for period in book.exclusives_on(day) {
    if period.editor != editor.id { return :exclusive(period) }
  }

  if first_recorded_rival(book, directory, post) is some(rival) { return :publisher_rule(rival) }
  if find_unlisted(book, directory) is some(reader) { return :unlisted(reader) }
  none
}

pub spec fn may_approach(book: Book, directory: Directory, editor: Editor, day: Date) -> Bool {
  not decline_stands(book.entries, editor.id)
    and not has_it(book.entries, editor.id)
    and not awaits_revision(book, editor.id)
    and not sale_stands(book.entries)
    and (every holder: Text {
      holder == editor.id or not has_exclusive(book.entries, holder, day)
    })
    and editor.post is some(post)
    and has_room(book, directory, post)
    and every reader: Text { not reads_unlisted(book, directory, reader) }
}

spec fn awaits_revision(book: Book, editor: Text) -> Bool {
  status_of(book.entries, editor) == :invited
    and last_change(book.entries, editor) is some(invitation)
    and not revised_since(book.entries, invitation)
}

// Finds someone else who has the book or a promise of it, so that this editor can't have it alone.
pub fn other_holder(book: Book, editor: Text, day: Date) -> Text? {
  claim (result is none) == every other: Text {
    other == editor or not (has_it(book.entries, other) or has_exclusive(book.entries, other, day))
  }

  for other, submission in book.submissions {
    if other != editor and submission.status.is_open { return other }
  }

  book.exclusives_on(day).first_where(period => period.editor != editor)?.editor
}

// How well an editor suits a book, with the best first.
pub table Fit  | is_proposed: Bool | words: Str {
  invited      | true              | "invited a revision"
  wants_genre  | true              | "wants this genre"
  open_to_it   | true              | "hasn't seen it"
  other_genres | false             | "wants other genres"
  seen         | false             | "has seen it before"
}

pub fn fit(book: Book, editor: Editor) -> Fit {
  claim result.is_proposed == is_suited(book, editor)

  if book.submissions.get(editor.id) is some(submission) {
    return if submission.status == :invited { :invited } else { :seen }
  }

  genres = book.details.genres
  if genres.is_empty() or editor.genres.is_empty() { return :open_to_it }
  if genres.any(genre => editor.genres.has(genre)) { :wants_genre } else { :other_genres }
}

// She has invited a revision, or else she's new to the book and doesn't want only other genres.
spec fn is_suited(book: Book, editor: Editor) -> Bool {
  genres = book.details.genres
  match status_of(book.entries, editor.id) {
    some(status) => status == :invited
    none => genres.size == 0
      or editor.genres.size == 0
      or any genre in genres { editor.genres.has(genre) }
  }
}

// How many readers have a place in the round.
pub fn places_taken(book: Book, directory: Directory, today: Date) -> Size {
  claim result == book.submissions.count((editor, _) => {
    status_of(book.entries, editor) == :reading
      and not has_gone_quiet(book, directory, editor, today)
  })

  var taken = 0
  for editor, submission in book.submissions {
    if submission.status == :reading and not is_quiet(book, directory, editor, today) { taken += 1 }
  }

  taken
}

// Whether she's passed over for a colleague who has invited a revision.
fn must_give_way(book: Book, directory: Directory, editor: Text, post: Post) -> Bool {
  claim result == gives_way(book, directory, editor, post)

  book.submissions.get(editor)?.status != :invited and book.submissions.any((other, submission) => {
    submission.status == :invited
      and directory.editors.get(other)?.post is some(hers)
      and post.shares_publisher(hers)
      and clash(post, hers)
  })
}

spec fn gives_way(book: Book, directory: Directory, editor: Text, post: Post) -> Bool {
  status_of(book.entries, editor) != :invited and any other: Text {
    status_of(book.entries, other) == :invited
      and directory.editors.get(other)?.post is some(hers)
      and name_key(post.publisher) == name_key(hers.publisher)
      and not can_share(post, hers)
  }
}

// Proposes editors to fill the places in the book's round.
pub fn next_round(book: Book, directory: Directory, today: Date) -> List<Editor> {
  // No new submission is proposed during an exclusive period.
  claim every holder: Text {
    if promised_until(book.entries, holder) is some(until) and today <= until { result.is_empty() }
  }

  // Nor while a submission is unanswered at a place that isn't listed, since any editor might work
  // there under its new name.
  claim every reader: Text, number: Int {
    if is_unanswered(book.entries, reader, number)
        and post_of(book.entries, reader) is some(post)
        and not is_listed(directory, post) {
      result.is_empty()
    }
  }

  claim if any_offer_stands(book.entries) or sale_stands(book.entries) { result.is_empty() }
  claim every editor in result {
    is_suited(book, editor) and is_available(book, directory, editor, today)
  }

  // Nobody is proposed before she's back at her desk.
  claim every editor in result {
    if editor.away_until is some(until) { until < today }
  }

  // A newcomer never takes the place of a colleague who has invited a revision.
  claim every editor in result {
    every keen: Text {
      if status_of(book.entries, keen) == :invited
          and directory.editors.get(keen)?.post is some(hers)
          and editor.post is some(post)
          and name_key(post.publisher) == name_key(hers.publisher) {
        can_share(post, hers) or status_of(book.entries, editor.id) == :invited
      }
    }
  }

  // No place is wasted on an editor who's in it already, or isn't in the directory.
  claim every editor: Editor {
    result.count(other => other == editor)
      <= directory.editors.values().count(other => other == editor)
  }

  claim can_read_together(result)
  claim result.is_empty()
    or result.size + places_taken(book, directory, today) <= book.details.round_size

  // If places are left, each suitable editor who's available is in the round or barred by someone
  // who is. So the round is never empty while there's room for such an editor.
  claim if not is_on_hold(book, today)
      and result.size + places_taken(book, directory, today) < book.details.round_size {
    every _, editor in directory.editors {
      if is_suited(book, editor) and is_available(book, directory, editor, today) {
        is_in_or_barred(result, editor)
      }
    }
  }

  if book.has_offer() or not book.exclusives_on(today).is_empty() { return [] }
  if find_unlisted(book, directory) is not none { return [] }

  vacancies = book.details.round_size - places_taken(book, directory, today)
  var round = List<Editor>()
  suited = candidates(book, directory)
  for at, editor in suited {
    invariant every earlier in suited[..at] {
      if is_available(book, directory, earlier, today) { is_in_or_barred(round, earlier) }
    }

    invariant every chosen: Editor {
      round.count(other => other == chosen) <= suited[..at].count(other => other == chosen)
    }

    if round.size >= vacancies { break }
    if editor.leave_on(today) is not none { continue }
    post = editor.post else continue
    if must_give_way(book, directory, editor.id, post) { continue }
    if round.any(other => other.post is some(taken) and clash(post, taken)) { continue }
    if obstacle(book, directory, editor, today) is none { round.push(editor) }
  }

  round
}

// Being away or giving way isn't an obstacle, since a submission to her can still be recorded.
spec fn is_available(book: Book, directory: Directory, editor: Editor, today: Date) -> Bool {
  may_approach(book, directory, editor, today)
    and not is_away(editor, today)
    and not (editor.post is some(post) and gives_way(book, directory, editor.id, post))
}

spec fn is_on_hold(book: Book, today: Date) -> Bool {
  any_offer_stands(book.entries) or any holder: Text { has_exclusive(book.entries, holder, today) }
}

spec fn is_in_or_barred(round: [Editor], editor: Editor) -> Bool {
  any other in round {
    other == editor or (editor.post is some(a) and other.post is some(b) and not can_share(a, b))
  }
}

spec fn can_read_together(round: [Editor]) -> Bool {
  every i in 0..round.size {
    every j in 0..round.size {
      if i != j and round[i].post is some(a) and round[j].post is some(b) { allows(a, b) }
    }
  }
}

// The sort is stable, so editors who fit equally well stay in the file's order.
fn candidates(book: Book, directory: Directory) -> List<Editor> {
  claim every editor in result { is_suited(book, editor) }
  claim every _, editor in directory.editors {
    if is_suited(book, editor) { result.has(editor) }
  }

  claim every editor: Editor {
    result.count(other => other == editor)
      <= directory.editors.values().count(other => other == editor)
  }

  var suited = directory.editors.values().filter(editor => fit(book, editor).is_proposed)
  suited.sort_by_int(editor => Int(fit(book, editor)))
  suited
}
