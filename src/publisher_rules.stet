// Publishers' rules about who may have a book at once, and whom they keep it from.
import unicode { name_key }
import ./book { Book }
import ./directory { Directory, Post }
import ./history { has_it, post_of, status_of }

// Whether a rule forbids editors in these two posts to have a book at once. Two posts at one
// publisher differ in their rule if it has changed since a submission, and then both rules hold.
pub fn clash(a: Post, b: Post) -> Bool {
  claim result == not can_share(a, b)

  forbids(a, b) or forbids(b, a)
}

fn forbids(post: Post, other: Post) -> Bool {
  match post.rule {
    :no_limit => false
    :one_per_division => post.shares_division(other)
    :one_per_publisher => post.shares_publisher(other)
    :exclusive_only => true
  }
}

pub spec fn can_share(a: Post, b: Post) -> Bool { allows(a, b) and allows(b, a) }

// A rule binds its publisher however the name was capitalized at the time.
pub spec fn allows(post: Post, other: Post) -> Bool {
  post.rule != :exclusive_only
    and if name_key(post.publisher) == name_key(other.publisher) {
      post.rule == :no_limit
        or (post.rule == :one_per_division and name_key(post.division) != name_key(other.division))
    } else {
      true
    }
}

// Finds someone who has the book now, and keeps it from an editor in this post.
pub fn find_rival(book: Book, directory: Directory, post: Post) -> Text? {
  claim (result is none) == has_room(book, directory, post)

  for editor, submission in book.submissions {
    if submission.status.is_open and bars(directory, editor, submission.post, post) {
      return editor
    }
  }

  none
}

// All the others who would keep it from her in this post, starting with the first to be sent it.
pub fn rivals(book: Book, directory: Directory, editor: Text, post: Post) -> List<Text> {
  claim every other: Text {
    result.has(other) == (other != editor and not leaves_room(book, directory, other, post))
  }

  book.holders()
    .filter(other => other != editor and bars(directory, other, book.submissions[other].post, post))
}

// The same for one who has the book, at the place where it was sent or followed her. Both the old
// rule and today's hold there.
pub fn rivals_of_holder(book: Book, directory: Directory, editor: Text) -> List<Text> {
  claim every other: Text {
    result.has(other)
      == (other != editor
        and post_of(book.entries, editor) is some(sent_to)
        and not (leaves_room(book, directory, other, sent_to)
          and if directory.rules.get(name_key(sent_to.publisher)) is some(rule) {
            leaves_room(book, directory, other, Post { ..sent_to, rule })
          }))
  }

  post = book.submissions.get(editor)?.post else return []
  var found = rivals(book, directory, editor, post)
  if directory.rules.get(name_key(post.publisher)) is some(rule) {
    found += rivals(book, directory, editor, Post { ..post, rule })
  }

  book.holders().filter(other => found.has(other))
}

// If the holder has changed jobs, the book may be at either place, so it counts at both. Where it
// was sent, both the old rule and today's hold, whether or not she's still there.
fn bars(directory: Directory, holder: Text, sent_to: Post, post: Post) -> Bool {
  clash(post, sent_to)
    or (directory.rules.get(name_key(sent_to.publisher)) is some(rule)
      and clash(post, Post { ..sent_to, rule }))
    or (directory.editors.get(holder)?.post is some(now) and clash(post, now))
}

pub spec fn has_room(book: Book, directory: Directory, post: Post) -> Bool {
  every holder: Text { leaves_room(book, directory, holder, post) }
}

spec fn leaves_room(book: Book, directory: Directory, holder: Text, post: Post) -> Bool {
  if has_it(book.entries, holder) and post_of(book.entries, holder) is some(sent_to) {
    can_share(post, sent_to)
      and (if directory.rules.get(name_key(sent_to.publisher)) is some(rule) {
        can_share(post, Post { ..sent_to, rule })
      })
      and (if directory.editors.get(holder)?.post is some(now) { can_share(post, now) })
  }
}

pub data Reader { editor: Text, post: Post }

// Finds the first reader whose place isn't listed. If it was renamed, there's no telling which
// editors its rule binds now.
pub fn find_unlisted(book: Book, directory: Directory) -> Reader? {
  claim (result is none) == every reader: Text { not reads_unlisted(book, directory, reader) }

  for editor in book.holders() {
    submission = book.submissions[editor]
    if submission.status == :reading and not directory.divisions.has(submission.post.key()) {
      return Reader { editor, post: submission.post }
    }
  }

  none
}

// She's reading it at a division that isn't in the directory under that publisher.
pub spec fn reads_unlisted(book: Book, directory: Directory, reader: Text) -> Bool {
  status_of(book.entries, reader) == :reading
    and post_of(book.entries, reader) is some(post)
    and not is_listed(directory, post)
}

pub spec fn is_listed(directory: Directory, post: Post) -> Bool {
  directory.divisions.has((name_key(post.publisher), name_key(post.division)))
}
