# Notes

## Open questions about the spec
- **Does an exclusive period outlast a decline?** Here it ends when that editor declines or the book
  is withdrawn from her. Otherwise it runs through its last day.
- **Is an editor who has changed jobs still reading?** Here she is, until the agent records
  otherwise, since a missed offer notice costs more than a needless one. An editor who has no job
  isn't.
- **Is an editor who has made an offer, or is waiting for a revision, still reading?** Here she
  isn't, so she gets no notice of someone else's offer.

## Rules that must always hold
1. No new submission is proposed during an exclusive period.
2. An editor who declined a book never sees it again without having invited a revision, wherever
   she works now.
3. An offer produces exactly one notice for every other editor still reading.
4. A proposed round never breaks a publisher's rule about simultaneous approaches.
5. Nobody is reminded before her usual reply time is up, after she has answered, or twice about one
   submission.
6. Nothing that I've recorded is lost, and no letter goes missing, even if the computer stops or two
   commands run at once.
