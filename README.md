# rounds

A command for a literary agent. It remembers which editors have seen each book, proposes whom to
approach next, and drafts the reminders and offer notices that are newly due. It sends nothing.

## Running it
Build it with `stet release -o out/rounds`, and put out/ on your PATH. Run it in a folder that has
your `publishers.txt`. It keeps `records.json` there, so back up both.

    mkdir desk && cp example/publishers.txt desk && cd desk
    rounds add salt --title "The Salt Road" --author "Ida Frost" --genres literary
    rounds run                                        # proposes ann, cleo and dev
    rounds submit salt ann cleo dev --on 2026-11-02
    rounds declined salt cleo --note "too quiet"
    rounds run                                        # proposes finn, and drafts reminders 5 and 6
    rounds sent salt 5 6
    rounds offered salt ann
    rounds run                                        # drafts a notice to dev
    rounds editors salt                               # who may be sent it, and why not
    rounds history salt

A draft is printed once, and every run lists it until you record that it's `sent`. `rounds letters`
prints the waiting ones again. `rounds --help` lists the other commands, for revisions, exclusives,
withdrawals, sales and mistakes. The exit code is 1 if a command is refused, 2 for a bad command
line or file, and 3 if the output couldn't be written.

## publishers.txt
You edit this file by hand. [The example](example/publishers.txt) has every kind of line.

    agent: Maya Okafor

    publisher: Harbor House
    rule: one per division
      division: Tern Books
        editor: ann
          name: Ann Lee
          email: ann@tern.example
          wants: literary, crime
          replies in: 4 weeks

- A `rule` says how many editors may have a book at once: `no limit`, `one per division`,
  `one per publisher`, or `exclusive only` for a publisher that won't read beside anyone else.
- `email`, `wants` and `replies in` are optional. Without `replies in`, an editor's usual time is
  learned from her replies.
- When an editor changes jobs, move her lines and keep her id, which is `ann` here. If she has no
  new job, move them below `former editors:`.

## What's proved
These hold for every history and every set of publishers:
- No round is proposed during a recorded exclusive period, unless its editor has since declined the
  book or had it withdrawn.
- An editor who declined a book, and hasn't invited a revision since, is never proposed for it, and
  no submission to her can be recorded.
- No proposed editor breaks a publisher's rule, with another who's proposed or with one who has the
  book, at either her old job or her new one.
- Once a book's letters have been drafted, its history has exactly one notice of each standing offer
  for each editor who's still reading it and has a job. No other notice is added.
- A reminder is drafted just when an editor is still reading, at the same job, past her usual time
  and any exclusive of hers, and the book has no offer. No letter is drafted twice.
- While a book is sold, a letter that's due has just one thing to say after its opening sentence:
  that an offer has been accepted, with thanks. No letter about an unsold book has that wording.

## What's only tested
- Working out from the history who's reading and which offers and sales stand, which the last four
  proofs start from, and that a round has the best editors who are free. Both are compared with a
  separate model on generated histories.
- That `run` and `letters` show only letters that are due, and the words that they print, including
  that an unsold book's never mention a sale. These are compared with the same model.
- Reading publishers.txt, learning reply times, striking out entries, which books a run covers, and
  all else that's printed.
- That a command is saved whole or not at all, through crashes, power cuts and other commands that
  run at the same time.
- Size: a run over 500 books, 30,000 submissions and 3,000 editors takes under a second.
