// Publishers' rules about who may have a book at once, and whom they keep it from.
import unicode { name_key }
import ./book { Book }
import ./directory { Directory, Post }
import ./history { has_it, post_of, status_of }

// Whether a rule forbids editors in these two posts to have a book at once. Two posts at one
// publisher differ in their rule if it has changed since a submission, and then both rules hold.
pub fn clash(a: Post, b: Post) -> Bool {
  claim result == not can_share(a, b)

  forbids(a, b) or forbids(b, a)
}

fn forbids(post: Post, other: Post) -> Bool {
  match post.rule {
    :no_limit => false
    :one_per_division => post.shares_division(other)
    :one_per_publisher => post.shares_publisher(other)
    :exclusive_only => true
  }
}

pub spec fn can_share(a: Post, b: Post) -> Bool { allows(a, b) and allows(b, a) }

// A rule binds its publisher however the name was capitalized at the time.
pub spec fn allows(post: Post, other: Post) -> Bool {
  post.rule != :exclusive_only
    and if name_key(post.publisher) == name_key(other.publisher) {
      post.rule == :no_limit
        or (post.rule == :one_per_division and name_key(post.division) != name_key(other.division))
    } else {
      true
    }
}

// Finds someone who has the book now, and keeps it from an editor in this post. Of several, it's
// the one whose submission was recorded first. `rivals` goes by their dates instead, so this
// needn't be the first of those. It also sorts nothing, which matters since it's asked about every
// candidate.
pub fn first_recorded_rival(book: Book, directory: Directory, post: Post) -> Text? {
  claim (result is none) == has_room(book, directory, post)

  for editor, submission in book.submissions {
    if submission.status.is_open and bars(directory, editor, submission.post, post) {
      return editor
    }
  }

  none
}

// All the others who would keep it from her in this post, by the date on which each was first sent
// it.
pub fn rivals(book: Book, directory: Directory, editor: Text, post: Post) -> List<Text> {
  claim every other: Text {
    result.has(other) == (other != editor and not leaves_room(book, directory, other, post))
  }

  book.holders()
    .filter(other => other != editor and bars(directory, other, book.submissions[other].post, post))
}

// The same for one who has the book, at the place where it was sent or followed her.
pub fn rivals_of_holder(book: Book, directory: Directory, editor: Text) -> List<Text> {
  claim every other: Text {
    result.has(other)
      == (other != editor
        and post_of(book.entries, editor) is some(sent_to)
        and not (leaves_room(book, directory, other, sent_to)
          and if directory.rules.get(name_key(sent_to.publisher)) is some(rule) {
            leaves_room(book, directory, other, Post { ..sent_to, rule })
          }))
  }

  sent_to = book.submissions.get(editor)?.post else return []
  book.holders().filter(other => {
    theirs = book.submissions[other].post
    other != editor
      and under_either_rule(directory, sent_to, post => bars(directory, other, theirs, post))
  })
}

// If the holder has changed jobs, the book may be at either place, so it counts at both.
fn bars(directory: Directory, holder: Text, sent_to: Post, post: Post) -> Bool {
  under_either_rule(directory, sent_to, held => clash(post, held))
    or (directory.editors.get(holder)?.post is some(now) and clash(post, now))
}

// Where a book was sent, both the rule of that time and today's hold, whether or not its editor is
// still there.
fn under_either_rule(directory: Directory, sent_to: Post, is_breach: fn(Post) -> Bool) -> Bool {
  is_breach(sent_to)
    or (directory.rules.get(name_key(sent_to.publisher)) is some(rule)
      and is_breach(Post { ..sent_to, rule }))
}

pub spec fn has_room(book: Book, directory: Directory, post: Post) -> Bool {
  every holder: Text { leaves_room(book, directory, holder, post) }
}

spec fn leaves_room(book: Book, directory: Directory, holder: Text, post: Post) -> Bool {
  if has_it(book.entries, holder) and post_of(book.entries, holder) is some(sent_to) {
    can_share(post, sent_to)
      and (if directory.rules.get(name_key(sent_to.publisher)) is some(rule) {
        can_share(post, Post { ..sent_to, rule })
      })
      and (if directory.editors.get(holder)?.post is some(now) { can_share(post, now) })
  }
}

pub data Reader { editor: Text, post: Post }

// Finds the first reader whose place isn't listed. If it was renamed, there's no telling which
// editors its rule binds now.
pub fn find_unlisted(book: Book, directory: Directory) -> Reader? {
  claim (result is none) == every reader: Text { not reads_unlisted(book, directory, reader) }

  for editor in book.holders() {
    submission = book.submissions[editor]
    if submission.status == :reading and not directory.divisions.has(submission.post.key()) {
      return Reader { editor, post: submission.post }
    }
  }

  none
}

// She's reading it at a division that isn't in the directory under that publisher.
pub spec fn reads_unlisted(book: Book, directory: Directory, reader: Text) -> Bool {
  status_of(book.entries, reader) == :reading
    and post_of(book.entries, reader) is some(post)
    and not is_listed(directory, post)
}

pub spec fn is_listed(directory: Directory, post: Post) -> Bool {
  directory.divisions.has((name_key(post.publisher), name_key(post.division)))
}
