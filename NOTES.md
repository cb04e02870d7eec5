# Notes

## Rules that must always hold
1. No new submission is proposed during an exclusive period.
2. An editor who declined a book never sees it again without having invited a revision, wherever
   she works now.
3. An offer produces exactly one notice for every other editor still reading, even a quiet one.
4. A proposed round never breaks a publisher's rule about simultaneous approaches, even beside a
   quiet reader. So none is proposed while the book is read at a place that publishers.txt doesn't
   list.
5. Nobody is reminded before her usual reply time is up, or after she has answered. For each
   submission or extension she gets at most one reminder and one last call, and a letter about a
   submission that was answered or withdrawn never counts for a later one.
6. A reader loses her place in a round only once a last call was marked sent, my patience has run
   out since, and any time I gave her is over.
7. An editor is never proposed while she's away. Once she's back, a run gives the same answer with
   her `away until` line as without it.
8. No letter about a sold book asks an editor to read it, answer or bid, and no letter about an
   unsold one says that I've accepted an offer.
9. Without `--anyway`, `accept` never records a second sale, and no reply or withdrawal undoes one.
10. Nothing that I've recorded is lost, and no letter goes missing, even if the computer stops or
    two commands run at once.
11. Records that an earlier version could open still open, and no newer rule keeps their entries
    from being struck out.

## Other rules
These add to SPEC.md and README.md, and use the README's words.

Rounds
- First come editors whose invited revision is ready, then those who want one of the book's genres,
  then those who name none. Ties go by the file's order. One who wants only other genres, or who had
  the book withdrawn, isn't proposed, but may be sent it by hand.
- A reader who has no job keeps her place until the book is withdrawn from her, or she goes quiet.
- A revision answers an invitation only if it came after it. A withdrawal ends the wait for an
  invited revision. A decline binds that editor alone.
- A colleague gives way to an editor even if she's away or her revision isn't ready. If a
  publisher's rule is the reason that `editors` gives her, her row under "Invited a revision" ends
  with it. So it doesn't while she's still waiting for the revision.
- `editors BOOK` says yes to an editor who's away, adding until when, and to one who gives way. If
  only such editors are free, a run says that nobody suitable is.
- A run of all books only names one that's sold or shelved and has no reader or open offer left.
- The day of a `run --on` can't be in the future, or before an unstruck entry of that book, or of
  any book if none is named. Its drafts are dated that day. Usual times are still learned from all
  the replies that are recorded, even later ones.

Publishers' rules and changes of job
- A reader, an offer and a sale count against a publisher's rule, and an invitation doesn't. The old
  rule and today's hold where the book was sent even if its editor has left. Only a `follow` to
  another publisher, or the end of the submission, lifts them.
- A reader who has moved counts at both places, and isn't chased, until `follow` or `withdraw`.
  Renaming a publisher or a division looks like a move, unless only its capitals change.
- A reader's place is where the book was sent, or where it followed her, even if she has no job. A
  division with no editors is still listed, and an offer is a reply that ends the hold of an
  unlisted one. An unlisted place is given as the reason only if no other applies, but comes before
  "nobody suitable is free".
- Of several buyers, or several readers at unlisted places, the one who was first sent the book is
  named, and the warnings of `follow` and `strike` are in that order too. It goes by the date of
  each editor's first submission that isn't struck out, and within a day by the order of the
  entries. But in "can't have it while dev does", the editor is the one whose first such submission
  was recorded first, whatever its date.
- A `follow` into a breach of a publisher's rule is still recorded, with its warnings.
- No two editors may have the same name, and no two books the same title and author.

Editors who are away
- A leave has no first day, so she's also away for a `run --on` of any earlier day. A former editor
  may have the line too.
- She keeps no colleague out of the round unless she has invited a revision.
- A draft that waits for her keeps its number. Her usual time and my patience keep running, so she
  may go quiet while she's away.
- If she's reading, even quietly, her row ends by saying until when she's away.

Letters
- An editor's usual time is what the file says, or else the median of her first replies to three
  submissions or more (at least 7 days), or else 6 weeks. Of two middle times the longer counts, and
  a reply after a withdrawal doesn't count.
- **Which letters count.** A chase starts from her submission, or from its extension if it has one.
  A reminder or a last call that's marked sent counts in it if all of these hold:
  1. It was drafted after the submission's date, or after the extension's last day.
  2. If it was drafted before the extension was recorded, it was also sent after that last day.
  3. It isn't spent. Answering or withdrawing a submission spends its letters, and those of its
     extensions, whatever the dates. The next submission that's recorded for her corrects a struck
     one and takes over its letters, except those that had gone out by the date of a reply or a
     withdrawal that's recorded in between.

  So if a reply and the resubmission after it are struck out and recorded again, she keeps her
  reminder. If the first submission is struck out too, or the reminder was about an extension, she
  gets a new one. Her row shows the latest sending of each kind that counts.
- Through an extension's last day she has her place, even if that overfills the round. Her usual
  time still runs from the submission. A later extension replaces an earlier one, even if it's
  shorter, and a new submission ends it. It's neither a reply nor an exclusive.
- A draft is worded from the facts of the day on which it's shown. It leaves the list if events
  overtake it, as when the editor replies, her usual time grows or the offer is turned down. A
  waiting reminder or last call is dropped by an extension or a corrected submission, and is drafted
  anew when it's due.
- A notice doesn't name the offer's editor or its terms. Someone who's sent the book while an offer
  stands, or after a sale, gets one too.
- While a book is sold, each of its notices says that an offer has been accepted, whichever offer
  it's about, even if two then read alike. Once no sale stands, a waiting notice of an offer that
  still stands asks for interest again, by its `--answer-by` date if that hasn't passed.

Recording
- Dates are local. An entry can be backdated, but not to before that editor's latest submission,
  reply, withdrawal, exclusive or extension for the book, and it can't be in the future. A revision
  can have any past date.
- A letter can be marked sent before its draft. The entry that it's about limits that date even if
  it's struck out, and a reminder limits its last call by the date on which it now stands as sent.
- A backdated submission is judged by who has the book now. It's held back by any exclusive that
  hasn't been ended and whose last day is on or after its date, even one that was promised later.
  It may be dated before the revision that it answers.
- `--anyway` records a submission that breaks a publisher's rule or an exclusive, or that comes
  before an invited revision, after a sale, or while the book is read at an unlisted place.
- A reply can be recorded after a withdrawal or a different reply. Declining, or inviting a
  revision, takes back that editor's offer. For a reply or a withdrawal, `--anyway` overrules
  nothing but a sale.
- Only a standing offer can be accepted, only a reader with a job can be followed, and only a reader
  can be given an extension, though she needn't have a job. An editor who has declined, or had the
  book withdrawn, can't have it withdrawn or be promised an exclusive.
- An exclusive needs `--anyway` while another editor has the book, or an exclusive of her own. To
  end one early, promise a last day that has passed, with `--anyway`.
- A second sale, undoing a sale, a last day that has passed or a letter that's sent too early is
  given as the reason for a refusal only if there's no other.
- A struck-out entry stays in the history and has no effect. An entry that a later one needs can't
  be struck out.
- A strike that gives the book back to a reader, a bidder or a buyer is still recorded. It names the
  other buyers only if she's a buyer, and names them before those whom a publisher's rule counts
  against her. Striking out a `follow` gives no warning, even if it leaves a breach.
- Ids, short names, genres, publishers and divisions ignore case.
