# rounds

`rounds` is a command for a literary agent who sends each book to a few editors at a time. It
remembers who has seen each book and what they said. From that, it proposes whom to approach next,
and drafts the reminders, last calls and notices of offers that are due. It sends nothing itself.

## A first round
Build the program, and make a folder for your work. The folder needs a `publishers.txt`, so start
with the example. The program keeps `records.json` beside it, and you should back up both files.

```sh
stet release -o out/rounds
export PATH="$PWD/out:$PATH"
mkdir ~/desk && cp example/publishers.txt ~/desk && cd ~/desk
```

Add a book under a short name, and ask whom to send it to.

```console
$ rounds add salt --title "The Salt Road" --author "Ida Frost" --genres literary
The Salt Road, by Ida Frost (literary; 3 editors at a time)
$ rounds run
salt: The Salt Road, by Ida Frost
Next round:
  ann   Ann Lee     Tern Books (Harbor House)  wants this genre
  cleo  Cleo Marsh  Gull Press (Harbor House)  wants this genre
  dev   Dev Rao     Aurora (Northlight)        hasn't seen it
```

Record what you send and what you hear back. The commands here have `--on` so that you'll see the
same output. Leave it out to mean today.

```console
$ rounds submit salt ann cleo dev --on 2026-11-02
#1 2026-11-02 sent to ann at Tern Books (Harbor House)
#2 2026-11-02 sent to cleo at Gull Press (Harbor House)
#3 2026-11-02 sent to dev at Aurora (Northlight)
$ rounds declined salt cleo --on 2026-11-10 --note "too quiet"
#4 2026-11-10 cleo declined: too quiet
```

Two weeks after the book went out, a run proposes someone for Cleo's place, and drafts a reminder
to Dev. Send the letter yourself, and then record that you did.

```console
$ rounds run --on 2026-11-16
salt: The Salt Road, by Ida Frost
Out with:
  ann  Ann Lee  has had it 14 days, usually takes 28 days
  dev  Dev Rao  has had it 14 days, usually takes 10 days
Next round:
  finn  Finn Doyle  Quill (Quill & Co)  hasn't seen it
Letters to send (then: rounds sent salt NUMBER):
  #5  a reminder to dev  new, below

--- salt, letter #5 ---
To: Dev Rao <dev@northlight.example>
Subject: Following up on The Salt Road

Dear Dev Rao,

I sent you The Salt Road, by Ida Frost, on November 2, 2026. Have you had a chance to read it? I'd be glad to hear what you think.

Best wishes,
Maya Okafor
$ rounds sent salt 5 --on 2026-11-16
#6 2026-11-16 sent letter #5
```

A draft is printed once, and each run lists it until it's marked sent or is no longer due.
`rounds letters` prints the waiting drafts again. `rounds history salt` lists all that's recorded,
`rounds editors salt` says who may be sent the book and why the others may not, and `rounds --help`
lists every command. The exit code is 1 if a command is refused, 2 for a bad command line or file,
and 3 if the output couldn't be written.

## What happens next
**An editor stays silent.** She gets a reminder once her usual time is up, and one last call if
that goes unanswered. If she ignores that too, a run lists her apart as gone quiet, and may propose
someone in her place. Nothing is recorded for that, and she's still a reader until she replies or
you `withdraw` the book. If she asks for more time, `extend` keeps her place through the day that
you give, and the chase then starts afresh, as it does when you send her the book again.

**An editor invites a revision.** Record that with `invited`, and the new version with `revised`.
Meanwhile a run proposes no colleague who couldn't read beside her, though you can still `submit`
the book to him.

**An editor makes an offer.** Record it with `offered`, and the next run drafts a notice for each
editor who's still reading. Record a sale with `accept`. A second sale needs `--anyway`, and so does
a `declined`, `invited` or `withdraw` for the buyer, since it undoes her sale.

**You record a mistake.** `strike` cancels an entry by its number. If that gives the book back to an
editor, it warns of a second sale or a breach of a publisher's rule.

## publishers.txt
You edit this file by hand. [The example](example/publishers.txt) has every kind of line.

    agent: Maya Okafor
    patience: 3 weeks

    publisher: Harbor House
    rule: one per division
      division: Tern Books
        editor: ann
          name: Ann Lee
          email: ann@tern.example
          wants: literary, crime
          replies in: 4 weeks
          away until: 2026-08-01

- A `rule` says how many editors may have a book at once. It's `no limit`, `one per division`,
  `one per publisher`, or `exclusive only` for a publisher that won't read beside anyone else.
- `patience` is how long you wait after a reminder, and again after a last call. Without it, you
  wait 21 days.
- `email`, `wants`, `replies in` and `away until` are optional. Without `replies in`, an editor's
  usual time is learned from her replies.
- Through her `away until` day, an editor isn't proposed, and no reminder or last call to her is
  drafted, listed or shown. Notices of offers don't wait, and you can still record anything about
  her. The line has no effect after that day, so it can stay.
- When an editor changes jobs, move her lines and keep her id, which is `ann` here. If she took a
  book with her, record that with `follow`. If she has no new job, move her lines below
  `former editors:`, and she'll get no letters.
- A line that starts with `#` is a comment. Later in a line, `#` is just part of the text.

## Limits
- An editor is known by her id, and a publisher or a division by its name, in any capitals. Under a
  new id or name, each counts as another.
- A title that differs in spacing or punctuation is another book, which knows nothing of the first
  one's declines.
- If you rename or remove a publisher or a division where a book is being read, nobody else is free
  for that book until you `follow` or `withdraw` it, its reader replies, or you list the name again.
  A rename goes unnoticed if the old name stays in the file.
- Once a plain `run` drafts a letter, `run --on` an earlier day is refused for that book, so enter
  old history first. Record it in order with `--on DATE`, and use `rounds run BOOK --on DATE` to
  draft the letters that were due on that day.
- If you repeat an option, only the last one counts.
- A reader whose notice of an offer was already sent gets no further letter when that offer is
  accepted or falls through.

[NOTES.md](NOTES.md) has the finer rules.

## What's proved
The compiler proves the rules in this section for every history and every set of publishers. It also
proves that the program goes by what the history says: who's reading, where and since when, and
which offers, sales, exclusives, extensions and revisions stand. The proofs cover what the program
decides. Reading your files and commands, working out usual reply times, and printing and saving
the answers are only tested.

Some words have a set meaning here.
- A *reader* has been sent the book, and hasn't declined it, invited a revision, made an offer or
  had it withdrawn. She may be quiet.
- An *exclusive* runs through the last day that you most recently promised. It's gone once its
  editor declines or has the book withdrawn, even for a submission that's backdated into it.
- An editor is *free* for a book if she has a job, doesn't have the book, and isn't waiting for a
  revision, and no decline, sale, publisher's rule, unlisted division or other editor's exclusive
  bars her. She can be free while she's away, or while she gives way.
- An editor *gives way* to a colleague who's listed under "Invited a revision", if their present
  publisher's rule wouldn't let both read and she isn't listed there herself.
- A reminder or a last call *counts*, roughly, if it has been sent since her submission or the end
  of her extension, and she hasn't answered it. The proofs use the exact rule in NOTES.md, but
  telling a struck submission from a struck extension is only tested.

### Rounds and submissions
- No round is proposed during an exclusive, or while an offer or a sale stands.
- An editor who declined a book, and hasn't invited a revision since, is never proposed for it, and
  no submission to her can be recorded.
- No proposed editor breaks a publisher's rule, beside another who's proposed or one who has the
  book. If one who has it has moved, she counts at both jobs. If the rule has changed since she was
  sent it, both rules hold.
- While a book is being read at a division that publishers.txt doesn't list under that publisher, no
  round is proposed for it, and nobody is free for it.
- A round has only editors who are free, suit the book, aren't away and don't give way, each just
  once. It fills no more places than the readers have left in the book's round size.
- A place stays empty only if an offer or an exclusive holds the round back, or if every other such
  editor is barred by someone in the round.
- A reader goes quiet, and loses her place, just when a last call counts, more than your patience
  has passed since it was sent, and no exclusive or extension of hers is running.
- Without `--anyway`, a submission to an editor who isn't free is refused. One to a free editor is
  accepted, if it promises no exclusive and its date is neither in the future nor before another
  entry's.

### Letters
- Once a run has drafted a book's letters, each reader who has a job has exactly one notice of each
  standing offer, even if she's away. No other notice is added. An offer that's struck out and
  recorded again is a new one, with notices of its own.
- A reader is chased only if she's at the same job, isn't away, is past her usual time and any
  exclusive or extension of hers, and the book has no offer. If no letter counts, a reminder is then
  due. If only reminders do, a last call is due once more than your patience has passed since the
  latest was sent. If a last call does, nothing more is due.
- A reminder and a last call are each drafted just once for a submission or an extension. If that
  entry is struck out and recorded again, a letter that still counts isn't repeated.
- No letter is due to an editor who has answered her latest submission, or had it withdrawn.
- Once an editor is back, the same letters are due with her `away until` line as without it.
- While a draft is still due, it stays on the list to send until it's marked sent. A sold or shelved
  book isn't set aside as finished while it has a reader.
- `sent` never dates a letter before the entry that it's about, or a last call before the sending of
  a reminder that it follows.
- Every letter that's due for a sold book gets the wording for a sale, and no other letter does.
  That this wording thanks her and asks for nothing is only tested.

### Sales, promises and warnings
- Without `--anyway`, an `accept` that succeeds leaves the book with that one buyer. That doesn't
  cover `strike`, which can bring an earlier sale back beside it.
- No command undoes a sale, except `strike`, or `declined`, `invited` or `withdraw` with `--anyway`.
- A standing offer can always be accepted on a date that's neither in the future nor before another
  entry's, though a second sale needs `--anyway`.
- An extension can't end before the day on which it's given. Without `--anyway`, nor can an
  exclusive.
- A `follow` warns of just the others who would, by a publisher's rule, bar a submission to her.
- The editors that a `strike` names for a publisher's rule are just the others whom one counts
  against her, where the book was sent or followed her. When it names them is only tested.

### Records
- No command drops a book or an entry from the records that it loaded. Only `strike` changes an
  entry. It changes just the one that's named, never a draft, and keeps its date and note.
- A command updates records.json at most once, and prints only errors or help until that's done.

## What's only tested
The commands are compared with a separate model of the rules, on generated histories of two books.
These have backdated and struck-out entries, sent letters, leaves, and changes of job, rule, name,
capitals, genre and patience. The comparison checks these things:
- Each command passes the right book, editor, date and options to the proved code, and records the
  right entry, with the right publisher's rule. The records read back as they were saved.
- Where the proofs don't say whether a command is accepted, it's accepted just when it should be. A
  `run --on` works as if that day were today.
- A round has the best of the editors that it could have, in order, and breaks no rule of a
  publisher that has been renamed.
- A `follow` warns for her new job, and a `strike` warns just when it gives the book back to an
  editor. Both name the right editors and buyers, in order.
- Once an editor is back, a whole run prints and saves the same with her line as without it.
- Each editor's usual reply time is right, which the proofs about letters take as given.
- A run covers the right books, and `run`, `letters` and `editors` show what was decided, with the
  right rows in the right sections. The letters have the right words, and an unsold book's never
  mention a sale.

Other tests check these things:
- publishers.txt is read correctly, including your patience, who's away and which divisions it
  lists.
- The rest of the output is right, including which reason, reader or buyer a message names, and the
  example above.
- Records still load if they have two sales, or a letter that was sent too early.
- A command is saved whole or not at all, through crashes, power cuts and other commands that run at
  the same time.
- A run copes with 500 books, 30,000 submissions and 3,000 editors. It takes under a second, though
  the test only prints the time.

## What's checked as it runs
Each command replays the saved histories. It stops if an entry doesn't fit those before it, or if a
book was sent to an editor who isn't in publishers.txt.

## Changing the program
Run `stet prove` for the proofs, and `stet test --scripts` for the tests. src/actions.stet says what
each command does, and leads to a module for each rule. The claims are written in the terms of
src/history.stet, the model is in src/model.tests, and src/scenes/ has the end-to-end tests, with a
file for each subject.
