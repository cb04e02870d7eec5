# rounds

A command for a literary agent. It remembers which editors have seen each book, proposes whom to
approach next, and drafts the reminders, last calls and offer notices that are newly due. It sends
nothing.

## Running it
Build it with `stet release -o out/rounds`, and put out/ on your PATH. Run it in a folder that has
your `publishers.txt`. It keeps `records.json` there, so back up both.

    mkdir desk && cp example/publishers.txt desk && cd desk
    rounds add salt --title "The Salt Road" --author "Ida Frost" --genres literary
    rounds run                                        # proposes ann, cleo and dev
    rounds submit salt ann cleo dev --on 2026-11-02
    rounds declined salt cleo --note "too quiet"
    rounds run                                        # proposes finn, and drafts reminders 5 and 6
    rounds sent salt 5 6
    rounds offered salt ann
    rounds run                                        # drafts a notice to dev
    rounds editors salt                               # who may be sent it, and why not
    rounds history salt

A draft is printed once, and every run lists it until you record that it's `sent`. `rounds letters`
prints the waiting ones again. `rounds --help` lists the other commands, for revisions, exclusives,
withdrawals, sales and mistakes. The exit code is 1 if a command is refused, 2 for a bad command
line or file, and 3 if the output couldn't be written.

If a reader stays silent after her reminder is sent, she gets one last call. If she stays silent
after that's sent, she has gone quiet, and a run may propose someone in her place. She still counts
against publishers' rules, and is told of offers, until she replies or you `withdraw` the book.
If she asks for more time, `rounds extend salt dev 2027-08-01` keeps her place through that day, and
the chase then starts afresh.

If an editor is on leave, give her an `away until` line in publishers.txt. Through that day she
isn't proposed for any book, and her reminders and last calls wait: none is drafted, listed or
shown. Notices of offers don't wait, since the offer may be gone before she's back. You can still
record anything about her, even a submission.

To enter old history, record it in order with `--on DATE`. `rounds run salt --on DATE` drafts the
letters that were due on that day.

## publishers.txt
You edit this file by hand. [The example](example/publishers.txt) has every kind of line.

    agent: Maya Okafor
    patience: 3 weeks

    publisher: Harbor House
    rule: one per division
      division: Tern Books
        editor: ann
          name: Ann Lee
          email: ann@tern.example
          wants: literary, crime
          replies in: 4 weeks
          away until: 2026-08-01

- A `rule` says how many editors may have a book at once: `no limit`, `one per division`,
  `one per publisher`, or `exclusive only` for a publisher that won't read beside anyone else.
- `email`, `wants`, `replies in` and `away until` are optional. Without `replies in`, an editor's
  usual time is learned from her replies. `away until` has no effect after its day, so it can stay.
- `patience` is how long you wait after a reminder, and again after a last call. Without it, that's
  21 days.
- A line that starts with `#` is a comment. Later in a line, `#` is just part of the text.
- When an editor changes jobs, move her lines and keep her id, which is `ann` here. If she has no
  new job, move them below `former editors:`.
- If you rename or remove a publisher or a division where a book is being read, nobody else is free
  for that book until you `follow` or `withdraw` it, its reader replies, or you list the name again.
  A rename goes unnoticed if the old name stays in the file.

## What's proved
These hold for every history and every set of publishers. Who's reading, where and since when, and
which offers, sales, exclusives, extensions and revisions stand, are all proved to be what the
history says.

Rounds and submissions
- No round is proposed while an offer or a sale stands, or during a recorded exclusive period,
  unless its editor has since declined the book or had it withdrawn.
- An editor who declined a book, and hasn't invited a revision since, is never proposed for it, and
  no submission to her can be recorded.
- No proposed editor breaks a publisher's rule, with another who's proposed or with one who has the
  book. That covers her old job and her new one, and both the recorded rule and today's. Publishers
  and divisions are known by name, so one that's renamed, beyond its capitals, counts as another.
- While a book is being read at a division that publishers.txt doesn't list under that publisher, no
  round is proposed for it, and nobody is free for it.
- An editor is never proposed while she's away. That doesn't keep her from being free for a
  submission by hand.
- A round has only editors who are free, aren't away and suit the book, each just once, and doesn't
  take the readers who have a place past the round size. If places are left, and no offer or
  exclusive holds it back, each such editor is in it, or a publisher's rule bars her beside someone
  who is. So it isn't empty while there's one.
- A reader goes quiet, and so loses her place, just when a last call that counts is marked sent,
  more than your patience has passed since, and no exclusive or extension of hers is running. Here
  and below, a letter counts if it was drafted after her extension's last day, or if she has none,
  after the date of her submission. Wherever else this section speaks of a reader, it includes a
  quiet one.
- Without `--anyway`, a submission is refused during another editor's exclusive, and whenever else
  its editor isn't free. A plain one to a free editor is accepted, if its date is neither in the
  future nor before another entry's.

Sales, exclusives, extensions and changes of job
- Without `--anyway`, an `accept` that succeeds leaves the book with that one buyer. A standing
  offer is accepted unless that would be a second sale without `--anyway`, if its date is neither in
  the future nor before another entry's.
- Without `--anyway`, an exclusive that's recorded isn't over on the day of its promise. An
  extension is never over on the day that it's given.
- The editors that a `follow` warns of are just the others who would, by a publisher's rule, bar a
  submission to her.

Letters
- Once a book's letters have been drafted, its history has exactly one notice of each standing offer
  for each editor who's still reading it and has a job, even if she's away. No other notice is
  added. An offer that's struck out and recorded again is a new one, with notices of its own.
- A reminder is due just when an editor is still reading, at the same job, not away, past her usual
  time and any exclusive or extension of hers, the book has no offer, and no reminder or last call
  that counts is marked sent.
- A last call is due on the same terms, except that a reminder that counts is marked sent, more than
  your patience has passed since each that is, and no last call that counts is marked sent.
- Each is drafted just once for a submission or an extension. One that's sent still counts after
  that entry is struck out and recorded again, if its draft is late enough.
- Once an editor is back, the same letters are due with her `away until` line as without it. That
  the rest of a run is the same is only tested.
- No letter is due to an editor who has answered her latest submission, or had it withdrawn.
- A draft that's still due is waiting just until it's marked sent. A book that has a reader never
  counts as finished.
- `sent` never dates a letter before the entry that it's about, or a last call before a sent
  reminder that was drafted ahead of it and counts for that entry.
- While a book is sold, a letter that's due has just one thing to say after its opening sentence:
  that an offer has been accepted, with thanks. No letter about an unsold book has that wording.

Records
- No command drops a book or an entry from the records that it loaded. Only `strike` changes an
  entry: just the one that's named, never a draft, and not its date or note.
- A command updates records.json at most once, and prints only errors or help until that's done.

## What's only tested
The proofs stop at the functions that decide. These are compared with a separate model, on generated
histories of two books with backdated and struck-out entries, sent letters, genres, and changes of
job, of rule, of name, of capitals, of patience and of who's away:
- That each command passes the right book, editor and date to those functions, and records the right
  entry, including which publisher's rule goes with a submission or a `follow`.
- Beyond what's proved above, whether a reply, sale, withdrawal, follow, exclusive, extension,
  `sent` or `strike` is accepted, and a submission that has `--anyway` or `--exclusive-until`.
- Whether a `run --on` is accepted, and that it works as if that day were today.
- That a round breaks no rule of a publisher that has been renamed, and that a `follow` prints its
  warnings, for her new job and in order.
- That a round has the best of the free editors who aren't away, in order.
- That once an editor is back, a run prints and saves the same with her line as without it.
- Each editor's usual reply time, which the proofs about reminders and last calls take as given.
- Which books a run covers, that `run`, `letters` and `editors` show what was decided, each
  reader's row and its section, and the words of the letters, including that an unsold book's never
  mention a sale.
- That the records read back as they were saved.

These have tests of their own:
- Reading publishers.txt, including your patience, who's away and which divisions it lists.
- All else that's printed, including which reason, reader or buyer a message names.
- That records still load if they have two sales, or a letter that was sent too early.
- That a command is saved whole or not at all, through crashes, power cuts and other commands that
  run at the same time.
- Size: a run over 500 books, 30,000 submissions and 3,000 editors. It takes under a second, though
  the test only prints the time.

## What's checked as it runs
Each command replays the saved histories. It stops if an entry doesn't fit those before it, or if a
book was sent to an editor who isn't in publishers.txt.
