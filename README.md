# rounds

A command for a literary agent. It remembers which editors have seen each book, proposes whom to
approach next, and drafts the reminders, last calls and offer notices that are newly due. It sends
nothing.

## Running it
Build it with `stet release -o out/rounds`, and put out/ on your PATH. Run it in a folder that has
your `publishers.txt`. It keeps `records.json` there, so back up both.

    mkdir desk && cp example/publishers.txt desk && cd desk
    rounds add salt --title "The Salt Road" --author "Ida Frost" --genres literary
    rounds run                                        # proposes ann, cleo and dev
    rounds submit salt ann cleo dev --on 2026-11-02
    rounds declined salt cleo --note "too quiet"
    rounds run                                        # proposes finn, and drafts reminders 5 and 6
    rounds sent salt 5 6
    rounds offered salt ann
    rounds run                                        # drafts a notice to dev
    rounds editors salt                               # who may be sent it, and why not
    rounds history salt

A draft is printed once, and every run lists it until you record that it's `sent`. `rounds letters`
prints the waiting ones again. `rounds --help` lists the other commands, for revisions, exclusives,
withdrawals, sales and mistakes. The exit code is 1 if a command is refused, 2 for a bad command
line or file, and 3 if the output couldn't be written.

If a reader stays silent after her reminder is sent, she gets one last call. If she stays silent
after that's sent, she has gone quiet, and a run may propose someone in her place. She still counts
against publishers' rules, and is told of offers, until she replies or you `withdraw` the book.
If she asks for more time, `rounds extend salt dev 2027-08-01` keeps her place through that day, and
the chase then starts afresh. So it does when you send her the book again, after a reply or a
withdrawal.

While an editor is listed under "Invited a revision", a run proposes no colleague whom their
publisher's rule wouldn't let read beside her. You can still `submit` the book to him. If that then
keeps the revision from her, her row says so.

`declined`, `invited` and `withdraw` undo a sale, so for a buyer they need `--anyway`. If a `strike`
gives the book back to an editor, it names any other buyer beside her, and anyone whom a publisher's
rule counts against her.

If an editor is on leave, give her an `away until` line in publishers.txt. Through that day she
isn't proposed for any book, and her reminders and last calls wait: none is drafted, listed or
shown. Notices of offers don't wait, since the offer may be gone before she's back. You can still
record anything about her, even a submission.

To enter old history, record it in order with `--on DATE`. `rounds run salt --on DATE` drafts the
letters that were due on that day.

## publishers.txt
You edit this file by hand. [The example](example/publishers.txt) has every kind of line.

    agent: Maya Okafor
    patience: 3 weeks

    publisher: Harbor House
    rule: one per division
      division: Tern Books
        editor: ann
          name: Ann Lee
          email: ann@tern.example
          wants: literary, crime
          replies in: 4 weeks
          away until: 2026-08-01

- A `rule` says how many editors may have a book at once: `no limit`, `one per division`,
  `one per publisher`, or `exclusive only` for a publisher that won't read beside anyone else.
- `email`, `wants`, `replies in` and `away until` are optional. Without `replies in`, an editor's
  usual time is learned from her replies. `away until` has no effect after its day, so it can stay.
- `patience` is how long you wait after a reminder, and again after a last call. Without it, that's
  21 days.
- A line that starts with `#` is a comment. Later in a line, `#` is just part of the text.
- When an editor changes jobs, move her lines and keep her id, which is `ann` here. If she has no
  new job, move them below `former editors:`.
- If you rename or remove a publisher or a division where a book is being read, nobody else is free
  for that book until you `follow` or `withdraw` it, its reader replies, or you list the name again.
  A rename goes unnoticed if the old name stays in the file.

## What's proved
These rules hold for every history and every set of publishers. It's also proved that the program
goes by what the history says: who's reading, where and since when, and which offers, sales,
exclusives, extensions and revisions stand.

The rules share two limits:
- The proofs cover what the program decides. Reading your files and commands, working out usual
  reply times, and printing and saving the answers are only tested.
- An editor is known by her id, and a publisher or a division by its name, in any capitals. Under a
  new id or name, each counts as another.

Some words have a set meaning here:
- A *reader* has been sent the book, and hasn't answered or had it withdrawn. She may be quiet.
- An *exclusive* runs through the last day that you most recently promised. It's gone once its
  editor declines or has the book withdrawn, even for a submission that's backdated into it.
- An editor is *free* for a book if she has a job, doesn't have the book, and isn't waiting for a
  revision, and no decline, sale, publisher's rule, unlisted division or other editor's exclusive
  bars her. She can be free while she's away, or while she gives way.
- An editor *gives way* to a colleague who's listed under "Invited a revision", if their present
  publisher's rule wouldn't let both read and she isn't listed there herself.
- A reminder or a last call *counts* if it was drafted after the date of her submission, or after
  her extension's last day if she has one. If it was drafted before that extension was recorded, it
  has to have been sent after that day too. It never counts if it's about an earlier submission that
  was answered or withdrawn. A struck submission's letters belong to the next one that's recorded,
  unless a reply or a withdrawal in between is dated on or after their sending. Telling a struck
  submission from a struck extension is only tested.

Rounds and submissions
- No round is proposed during an exclusive, or while an offer or a sale stands.
- An editor who declined a book, and hasn't invited a revision since, is never proposed for it, and
  no submission to her can be recorded.
- An editor is never proposed while she's away, or while she gives way.
- No proposed editor breaks a publisher's rule, beside another who's proposed or one who has the
  book. If one who has it has moved, she counts at both jobs. If the rule has changed since she was
  sent it, both rules hold.
- While a book is being read at a division that publishers.txt doesn't list under that publisher, no
  round is proposed for it, and nobody is free for it.
- A round has only editors who are free and suit the book, each just once. It fills no more places
  than are left in the round size.
- A place stays empty only if an offer or an exclusive holds the round back, or if every other
  editor who's free and suits the book is away, gives way, or is barred by someone in the round.
- A reader goes quiet, and loses her place, just when a last call that counts is marked sent, more
  than your patience has passed since, and no exclusive or extension of hers is running.
- Without `--anyway`, a submission to an editor who isn't free is refused. One to a free editor is
  accepted, if it promises no exclusive and its date is neither in the future nor before another
  entry's.

Sales, exclusives, extensions and changes of job
- Without `--anyway`, an `accept` that succeeds leaves the book with that one buyer. That doesn't
  cover `strike`, which can bring an earlier sale back beside it.
- No command undoes a sale, except `strike`, or `declined`, `invited` or `withdraw` with `--anyway`.
- A standing offer can always be accepted on a date that's neither in the future nor before another
  entry's, though a second sale needs `--anyway`.
- An extension can't end before the day on which it's given. Without `--anyway`, nor can an
  exclusive.
- The editors that a `follow` warns of are just the others who would, by a publisher's rule, bar a
  submission to her.
- The editors that a `strike` names for a publisher's rule are just the others whom one counts
  against her, where the book was sent or followed her. When it names them is only tested.

Letters
- Once a run has drafted a book's letters, each reader who has a job has exactly one notice of each
  standing offer, even if she's away. No other notice is added. An offer that's struck out and
  recorded again is a new one, with notices of its own.
- A reader is chased only if she's at the same job, isn't away, is past her usual time and any
  exclusive or extension of hers, and the book has no offer. Then, of the letters that count:
  - If none is marked sent, a reminder is due.
  - If only reminders are, a last call is due once more than your patience has passed since the
    latest.
  - If a last call is, nothing more is due.
- A reminder and a last call are each drafted just once for a submission or an extension. If that
  entry is struck out and recorded again, a sent letter that still counts isn't repeated.
- Once an editor is back, the same letters are due with her `away until` line as without it. That
  the rest of a run is the same is only tested.
- No letter is due to an editor who has answered her latest submission, or had it withdrawn.
- While a draft is still due, it stays on the list to send until it's marked sent.
- A sold or shelved book isn't set aside as finished while it has a reader.
- `sent` never dates a letter before the entry that it's about, or a last call before the sending of
  a reminder that it follows.
- Every letter that's due for a sold book gets the wording for a sale, and no other letter does.
  That this wording thanks her and asks for nothing is only tested.

Records
- No command drops a book or an entry from the records that it loaded. Only `strike` changes an
  entry: just the one that's named, never a draft, and not its date or note.
- A command updates records.json at most once, and prints only errors or help until that's done.

## What's only tested
These are compared with a separate model, on generated histories of two books with backdated and
struck-out entries, sent letters, genres, and changes of job, of rule, of name, of capitals, of
patience and of who's away:
- That each command passes the right book, editor and date to the proved code, and records the right
  entry, including which publisher's rule goes with a submission or a `follow`.
- Beyond what's proved above, whether a reply, sale, withdrawal, follow, exclusive, extension,
  `sent` or `strike` is accepted, and a submission that has `--anyway` or `--exclusive-until`.
- Whether a `run --on` is accepted, and that it works as if that day were today.
- That a round breaks no rule of a publisher that has been renamed, and that a `follow` prints its
  warnings, for her new job and in order.
- That a `strike` warns just when it gives the book back to an editor, of which other buyers, and in
  order.
- That a round has the best of the free editors who aren't away and don't give way, in order.
- That once an editor is back, a run prints and saves the same with her line as without it.
- Each editor's usual reply time, which the proofs about reminders and last calls take as given.
- Which books a run covers, that `run`, `letters` and `editors` show what was decided, each
  reader's row and its section, the rows of those who invited a revision, and the words of the
  letters, including that an unsold book's never mention a sale.
- That the records read back as they were saved.

These have tests of their own:
- Reading publishers.txt, including your patience, who's away and which divisions it lists.
- All else that's printed, including which reason, reader or buyer a message names.
- That records still load if they have two sales, or a letter that was sent too early.
- That a command is saved whole or not at all, through crashes, power cuts and other commands that
  run at the same time.
- Size: a run over 500 books, 30,000 submissions and 3,000 editors. It takes under a second, though
  the test only prints the time.

## What's checked as it runs
Each command replays the saved histories. It stops if an entry doesn't fit those before it, or if a
book was sent to an editor who isn't in publishers.txt.
