# Reviews

## 2027-01-07, at e82e55e
**No bug found.**

### What I tried
All of it was on the built program.
- The 24 examples, the ticket's 8 cases and the README's first round.
- 200 random histories, with moves, leaves, backdating and strikes. Each of their 11,320 runs was
  checked by a separate script against SPEC.md's three rules, the publishers' rules and the ticket's
  two. No command panicked, and no refused one changed the records.
- Dates from 0000 to 9999, the largest numbers, time zones, and names in several scripts.
- Records that were empty, cut short or behind a link, a publishers file that was doubled or in
  CR LF or UTF-16, a full disk for the output, 60 commands at once and 200 under a kill timer.
- 500 books with 15 readers each, and 3,000 editors. A run took 4 s.

### For the owner to decide
README.md or NOTES.md allows each of these, but each could hurt. They use example/publishers.txt.

1. **An editor who's away still gets notices of offers.** Give dev `away until: 2027-03-01`, then
   `submit salt ann dev`, `offered salt ann` and `run`. It drafts a notice to dev. The ticket says
   that her letters wait, and makes no exception, but SPEC.md says that every reader gets a notice.
   This is the open question in NOTES.md.
2. **A reader who was asked to bid never hears of the sale.** Once dev's notice is marked sent,
   `accept salt ann` brings no letter to dev. Nor does the offer falling through.
3. **One offer can bring two notices, or none.** To move an `--answer-by` date you have to strike
   the offer and record it again, and dev then gets a second notice, though `strike` warns of that.
   There's none if the offer is turned down before the next run, or if the reader has no job.
4. **Two offers and a sale can bring the same letter twice.** If ann and cleo both offer, and you
   accept ann's before a run, dev gets two drafts with the same words.
5. **Striking out an entry can leave a breach, with no warning.** Ann buys the book and then
   declines it, and dev buys it. Strike her decline, and it's sold twice, while `run` says only
   "Sold or shelved". Striking a decline can also leave ann and ben both reading at Tern Books.
6. **A `declined` for the buyer undoes a sale, with no warning.** It needs no `--anyway`, so a slip
   in the editor's id is enough, and the next run proposes a new round.
7. **A renamed publisher can escape its rule.** Dev has the book, becomes a former editor, and
   Northlight becomes Southlight. If the old names stay in the file, `run` proposes eva, against
   `one per publisher`. If dev had offered, `submit salt eva` is accepted even once they're gone.
8. **A decline goes with an id, and not with a person.** Dev declines, and is then listed as `devk`,
   Dev Kumar. Commands stop until `dev` is back in the file. Put that under `former editors:`, and
   `run` proposes `devk`.
9. **An editor can lose her place while she's away,** if her last call was sent before you noted the
   leave. The ticket asks for this, but she may never have seen that letter.
10. **A backdated submission can fall inside an exclusive.** Ann has one from October 1 and declines
    on November 15. `submit salt dev --on 2026-10-15` is accepted without `--anyway`.

## 2027-01-07, a second review, at 75cdc0b
**One bug found.** The commands here were run on 2027-01-07, with example/publishers.txt, after
`add salt --title "The Salt Road" --author "Ida Frost" --genres literary`.

### Bug: a letter about the old version counts against an editor who's reading the revision
The agent is catching up. Ann answered a last call in November, and was sent the revision yesterday.

    rounds submit salt ann --on 2026-09-01
    rounds run --on 2026-10-01
    rounds sent salt 2 --on 2026-10-01
    rounds run                              # drafts the last call, which she had written by hand
    rounds sent salt 4 --on 2026-11-02
    rounds invited salt ann --on 2026-11-05
    rounds revised salt --on 2027-01-04
    rounds submit salt ann --on 2027-01-06
    rounds run

**The right answer:** Ann is under "Out with" and has a place, so only cleo and dev are proposed.
She has had the revision for a day, and answered that last call two months before she was sent
it. That's what the run says if the last `submit` has no `--on`.

**What it did:** It advises withdrawing the book from her, and proposes cleo, dev and finn, which
would make four readers in a round of three.

    Gone quiet (to close: rounds withdraw salt EDITOR):
      ann  Ann Lee  has had it 1 day, usually takes 28 days, last call 2026-11-02

The same happens if the book was withdrawn and sent again. With only an old reminder, the first
letter about the revision is a last call: `submit salt dev --on 2026-06-01`, `run`,
`sent salt 2 --on 2026-07-01`, `invited salt dev --on 2026-09-01`, `revised salt --on 2026-12-20`,
`submit salt dev --on 2026-12-21`, `run`. That should draft a reminder.

NOTES.md's words allow this ("counts for any submission to her that's dated before it was drafted"),
and so does README.md's meaning of "counts". I call it a bug all the same, since no owner would
want it. The ticket on last calls asked for that rule for a *corrected* submission, and this is a
new one, with nothing struck out. The owner has also said that she sometimes writes before she runs.

### What else I tried
All of it was on the built program, and showed no bug.
- Rule 11: 200 random histories written by five earlier versions. Each opened with the same
  `history`, and all 6,021 tries of `strike` gave the same answer in the old version and this one.
- records.json as a private file, a folder, a hard link and a dangling link, with a repeated or
  unknown key, doubled, replaced during a command, and with no room to save it. Also 60 commands at
  once from two folders that share it through a link.
- Names that look like commands or options, repeated options, bytes that aren't UTF-8, and comments,
  commented-out lines, escapes and bare CRs in publishers.txt.
- Invitations, revisions, exclusives and sales together, in and out of order.
- One book with 300 readers, 20 offers and thousands of letters. No command took much over a second.

### For the owner to decide
These follow on from the ten above.

11. **One plain `run` shuts off `run --on` for the past.** `submit salt dev --on 2026-06-01` and
    `run` draft a reminder today, which can't be struck out. `run salt --on 2026-07-01` is then
    refused for good, so the rest of the chase can only be entered in the way that leads to the bug.
12. **A backdated extension can end with no fresh chase.** Ann was sent it on 2026-06-01. Her
    reminder and last call are drafted today, and marked sent on July 1 and August 1. After
    `extend salt ann 2027-01-06 --on 2026-08-02`, she has gone quiet on the day after her time is
    up, with no new reminder. The ticket asked to go by the date of the draft here.
13. **A colleague can shut out an editor who invited a revision.** With a round size of 6, ann
    invites one, and `run` proposes ben, also of Tern Books. Once he has it and the revision is
    ready, ann isn't proposed, and `run` doesn't say why.
14. **A book can be added twice, and forget its declines.** A doubled space in the title is enough,
    or a curly apostrophe for a straight one. `run` then proposes ann, who declined the first copy.
15. **Some slips silently change who's proposed.** `wants: literary # mostly` makes ann want "other
    genres" than literary. Commenting out ben's lines, but not his `away until`, gives that leave to
    ann. Of two `--genres` options, only the last is kept.
