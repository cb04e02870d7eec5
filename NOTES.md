# Notes

## Open questions about the spec
- **Which submission corrects a struck one?** Here it's the next one that's recorded for that
  editor, and it takes over the struck one's letters, except those that had gone out by the date of
  a reply or a withdrawal that's recorded in between. So if you strike out a reply and the
  resubmission after it, and record both again, she keeps her reminder. If you strike out the first
  submission as well, or the reminder was about an extension, she gets a new one, since the records
  can't tell that from a letter that she answered, and rule 16 comes first.
- **Should striking out a `follow` warn of a breach?** Here it doesn't, since the ticket asks for a
  warning only if she didn't have the book before. It can put the book back beside a colleague's.

## Rules that must always hold
1. No new submission is proposed during an exclusive period.
2. An editor who declined a book never sees it again without having invited a revision, wherever
   she works now.
3. An offer produces exactly one notice for every other editor still reading.
4. A proposed round never breaks a publisher's rule about simultaneous approaches.
5. Nobody is reminded before her usual reply time is up, or after she has answered. For each
   submission or extension she gets at most one reminder and one last call.
6. Nothing that I've recorded is lost, and no letter goes missing, even if the computer stops or two
   commands run at once.
7. No letter about a sold book asks an editor to read it, answer or bid.
8. No letter says that I've accepted an offer unless that book is sold.
9. No round is proposed for a book while it's being read at a place that publishers.txt doesn't
   list.
10. Without `--anyway`, `accept` never records a second sale.
11. Records that an earlier version could open still open, and their entries can be struck out as
    before.
12. A reader loses her place in a round only once a last call was marked sent, my patience has run
    out since, and any time I gave her is over.
13. A quiet editor still counts against publishers' rules, and still gets exactly one notice of each
    offer.
14. An editor is never proposed while she's away.
15. Once she's back, a run gives the same answer with her `away until` line as without it.
16. A letter about a submission that was answered or withdrawn never counts for a later one.
17. Without `--anyway`, no reply or withdrawal undoes a sale.

## Other rules
Rounds
- A round tops the readers up to the book's round size. It doesn't wait for the last round to end.
  A reader who has no job keeps her place until the book is withdrawn from her, or she goes quiet.
- A reader has gone quiet once more than my patience has passed since her last call was sent, unless
  an exclusive or an extension of hers is running. She takes no place in the round, and is listed
  apart. In every other way she's still reading, and nothing is recorded for her.
- First come editors whose invited revision is ready, then those who want one of the book's genres,
  then those who name none. Ties go by the file's order. One who wants only other genres, or who had
  the book withdrawn, isn't proposed, but may be sent it by hand.
- A revision answers an invitation only if it came after it. A withdrawal ends the wait for an
  invited revision. A decline binds that editor alone.
- While an editor is listed under "Invited a revision", even if she's away or the revision isn't
  ready, nobody at her present publisher is proposed whom its present rule wouldn't let read beside
  her, unless he's listed there too. He's still free, so `editors` says yes and `submit` takes him.
  If only he is free, a run says that nobody suitable is.
- Her row there ends with the reason that `editors` gives her, if that's a publisher's rule. So it
  doesn't while she's still waiting for the revision.
- An exclusive runs through its last day, but ends when its editor declines or has the book
  withdrawn.
- Nothing is proposed while there's an offer, or after a sale.
- A reader, an offer and a sale count against a publisher's rule, and an invitation doesn't. If the
  rule has changed since a submission, both the old and the new one hold, even if the editor has
  left. Only a `follow` to another publisher, or the end of the submission, lifts them.
- While anyone, even with no job, is reading a book at a division that publishers.txt doesn't list
  under that publisher, nobody else is free for it. That's the place where it was sent, or where it
  followed her, and a division with no editors is still listed. A `follow`, a withdrawal, her reply
  or listing the name again ends it, and an offer is a reply. It's given as the reason only if no
  other applies, but comes before "nobody suitable is free". Of several such readers, the one first
  sent the book is named.
- Who was first sent a book goes by the date of each editor's first submission that isn't struck
  out, and within a day by the order of the entries.
- A run of all books only names one that's sold or shelved and has no reader or open offer left.
- `run --on` works as if that day were today, and dates its drafts then. The day can't be in the
  future, or before an unstruck entry, even a draft, of that book, or of any book if none is named.
  Usual times are still learned from all the replies that are recorded, even later ones.

Changes of job
- A reader who has moved still gets notices, and one with no job gets no letters.
- A reader who has moved counts at both places, and gets no reminder, until `follow` or `withdraw`.
  Renaming a publisher or a division looks like a move, unless only its capitals change.
- A `follow` into a breach of a publisher's rule is still recorded. It names each other editor who
  would, by such a rule, bar a submission to her at her new job, in the order in which they were
  first sent the book.
- Every command stops if an editor who has been sent a book is missing from publishers.txt.
- No two editors may have the same name, and no two books the same title and author.

Editors who are away
- An editor is away on every day through her `away until` date, which has no first day. So she's
  also away for a `run --on` of any earlier day. A former editor may have the line too.
- She isn't proposed, and keeps no colleague out of the round unless she has invited a revision. If
  only she is free, a run says that nobody suitable is. `editors BOOK` still says yes to her, and
  adds that she's away.
- Her reminders and last calls aren't drafted, listed or shown until the next day, and a draft keeps
  its number. Her usual time and my patience keep running, so she may go quiet while she's away.
- If she's reading, even quietly, her row ends by saying until when she's away.
- Being away stops nothing from being recorded, even a submission or that a waiting draft was sent.

Letters
- An editor's usual time is what the file says, or else the median of her first replies to three
  submissions or more (at least 7 days), or else 6 weeks. Of two middle times the longer counts, and
  a reply after a withdrawal doesn't count.
- A last call is due once more than my patience has passed since her latest reminder was sent, going
  by the dates of sending. Whatever else holds back or overtakes a reminder does the same to it,
  including a usual time that has grown.
- Once a last call that counts is marked sent, no reminder is due to her, even if none counts.
- If two sent reminders count, her row shows the latest date of sending.
- A reminder or a last call that has been sent counts for a submission to her that's dated before it
  was drafted, as when one is struck out and recorded again. One that's waiting is drafted anew.
- Once she answers a submission or has it withdrawn, its letters, and those of its extensions, count
  for no later one and don't show in its row, whatever the dates.
- Through an extension's last day she has her place, even if that overfills the round, and gets no
  reminder or last call. A waiting one is dropped, and a sent one counts, or shows in her row, only
  if it was drafted after that day. One that was drafted before the extension was recorded also has
  to have been sent after that day. A new reminder is due once that day and her usual time, counted
  from the submission, have both passed.
- A later extension replaces an earlier one, even if it's shorter, and a new submission ends it. It
  isn't a reply or an exclusive, and delays no notice.
- An editor who has offered, or awaits a revision, isn't still reading, so she gets no notice.
- Each offer has its own notices, which don't name its editor or its terms. Someone who's sent the
  book while an offer stands, or after a sale, gets one too.
- A draft is worded from the facts of the day on which it's shown. It leaves the list if events
  overtake it, as when the editor replies or the offer is turned down.
- While a book is sold, each of its notices says that an offer has been accepted, whichever offer
  it's about, even if two then read alike. Once no sale stands, a waiting notice of an offer that
  still stands asks for interest again, by its `--answer-by` date if that hasn't passed.

Recording
- Dates are local. An entry can be backdated, but not to before that editor's latest submission,
  reply, withdrawal, exclusive or extension for the book, and it can't be in the future. A revision
  can have any past date.
- A letter can be marked sent before its draft, but not before the entry that it's about, even a
  struck one. That's the submission or the extension for a reminder or a last call, and the offer
  for a notice. Nor can a last call be sent before a reminder that it follows, by the date on which
  that now stands as sent.
- A backdated submission is judged by who has the book now. It's held back by any exclusive that
  hasn't been ended and whose last day is on or after its date, even one that was promised later.
  It may be dated before the revision that it answers, or within an exclusive that has been ended.
- `--anyway` records a submission that breaks a publisher's rule or an exclusive, or that comes
  before an invited revision, after a sale, or while the book is read at an unlisted place. Nothing
  overrules a decline.
- A reply can be recorded after a withdrawal or a different reply. Declining, or inviting a
  revision, takes back that editor's offer. For a buyer, either of those or a withdrawal undoes the
  sale, and needs `--anyway`, which overrules nothing else there.
- Only a standing offer can be accepted, and only a reader with a job can be followed. An editor who
  has declined, or had the book withdrawn, can't have it withdrawn or be promised an exclusive.
- An exclusive needs `--anyway` while another editor has the book, or an exclusive of her own.
  So does one whose last day is before the day of the promise, which is how to end one early.
- Only a reader can be given an extension, though she needn't have a job, and its last day can't be
  before its date.
- While a sale stands, accepting another offer needs `--anyway`, as for separate territories. Of
  several buyers, the refusal names the one who was first sent the book.
- A second sale, undoing a sale, a last day that has passed or a letter that's sent too early is
  given as the reason for a refusal only if there's no other.
- A struck-out entry stays in the history and has no effect. A draft can't be struck out, nor can an
  entry that a later one needs. An offer that's struck out and recorded again counts as a new one.
  Striking out the entry that ended a sale brings that sale back, even beside another.
- A strike that gives the book back to a reader, a bidder or a buyer is still recorded. If she's a
  buyer, it names the other buyers. It then names each editor whom a publisher's rule counts against
  her where the book was sent or followed her, by the old rule or today's. Both lists go by who was
  first sent the book.
- Ids, short names, genres, publishers and divisions ignore case.
