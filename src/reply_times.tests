import ./book { Event }
import ./fixtures { book_with, day, example, to }

// Her usual time, after one book for each wait, which ends with this event.
fn usual_after(editor: Str, waits: [Int], ending: Event) -> Int {
  var all = Records {}
  for at, wait in waits {
    all.books["{at}"] = book_with([(1, to(editor)), (1 + wait, ending)])
  }

  ReplyTimes(all).usual_days(example().editors[editor])
}

test "the usual time is the median of three replies or more" {
  reply = each(Event.declined("ben"), Event.invited("ben"), Event.offered("ben", none))
  expect usual_after("ben", [10, 11], reply) == 42
  expect usual_after("ben", [300, 10, 20], reply) == 20
  expect usual_after("ben", [40, 10, 30, 20], reply) == 30
  expect usual_after("ben", [0, 0, 0], reply) == 7
}

test "a withdrawal isn't a reply" {
  expect usual_after("ben", [9, 9, 9], :withdrawn("ben")) == 42
}

test "a stated time is kept" { expect usual_after("ann", [9, 9, 9], :declined("ann")) == 28 }

test "only the first reply to a submission counts" {
  novel = book_with([(1, to("ben")), (3, :declined("ben")), (9, :invited("ben"))])
  expect novel.replies.map(reply => reply.days) == [2]
}

test "a reply is timed from the submission, and not from a later exclusive" {
  novel = book_with([(1, to("ben")), (4, :exclusive("ben", day(30))), (9, :declined("ben"))])
  expect novel.replies.map(reply => reply.days) == [8]
}
