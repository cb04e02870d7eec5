# Reviews

## 2027-01-07, at e82e55e
**No bug found.**

### What I tried
All of it was on the built program.
- The 24 examples, the ticket's 8 cases and the README's first round.
- 200 random histories, with moves, leaves, backdating and strikes. Each of their 11,320 runs was
  checked by a separate script against SPEC.md's three rules, the publishers' rules and the ticket's
  two. No command panicked, and no refused one changed the records.
- Dates from 0000 to 9999, the largest numbers, time zones, and names in several scripts.
- Records that were empty, cut short or behind a link, a publishers file that was doubled or in
  CR LF or UTF-16, a full disk for the output, 60 commands at once and 200 under a kill timer.
- 500 books with 15 readers each, and 3,000 editors. A run took 4 s.

### For the owner to decide
README.md or NOTES.md allows each of these, but each could hurt. They use example/publishers.txt.

1. **An editor who's away still gets notices of offers.** Give dev `away until: 2027-03-01`, then
   `submit salt ann dev`, `offered salt ann` and `run`. It drafts a notice to dev. The ticket says
   that her letters wait, and makes no exception, but SPEC.md says that every reader gets a notice.
   This is the open question in NOTES.md.
2. **A reader who was asked to bid never hears of the sale.** Once dev's notice is marked sent,
   `accept salt ann` brings no letter to dev. Nor does the offer falling through.
3. **One offer can bring two notices, or none.** To move an `--answer-by` date you have to strike
   the offer and record it again, and dev then gets a second notice, though `strike` warns of that.
   There's none if the offer is turned down before the next run, or if the reader has no job.
4. **Two offers and a sale can bring the same letter twice.** If ann and cleo both offer, and you
   accept ann's before a run, dev gets two drafts with the same words.
5. **Striking out an entry can leave a breach, with no warning.** Ann buys the book and then
   declines it, and dev buys it. Strike her decline, and it's sold twice, while `run` says only
   "Sold or shelved". Striking a decline can also leave ann and ben both reading at Tern Books.
6. **A `declined` for the buyer undoes a sale, with no warning.** It needs no `--anyway`, so a slip
   in the editor's id is enough, and the next run proposes a new round.
7. **A renamed publisher can escape its rule.** Dev has the book, becomes a former editor, and
   Northlight becomes Southlight. If the old names stay in the file, `run` proposes eva, against
   `one per publisher`. If dev had offered, `submit salt eva` is accepted even once they're gone.
8. **A decline goes with an id, and not with a person.** Dev declines, and is then listed as `devk`,
   Dev Kumar. Commands stop until `dev` is back in the file. Put that under `former editors:`, and
   `run` proposes `devk`.
9. **An editor can lose her place while she's away,** if her last call was sent before you noted the
   leave. The ticket asks for this, but she may never have seen that letter.
10. **A backdated submission can fall inside an exclusive.** Ann has one from October 1 and declines
    on November 15. `submit salt dev --on 2026-10-15` is accepted without `--anyway`.
