# Notes

## Open questions
- **Whose clock says that a reading is fresh?** The spec calls the transactions scripted, so the
  script moves the clock and the machine's is never read. A feed of live readings has to send the
  time with them.
- **Which set wins if several have the same oldest reading?** The one with the newest reading of
  every sensor. There is always exactly one such set.
- **What follows a failed check at commit?** The transaction searches again, until its timeout.

## Rules that must always hold
1. No decision commits on an expired reading.
2. No decision commits on readings that were taken too far apart.
3. Among compatible sets, the engine picks one whose oldest reading is newest. It waits only if
   there is none.
4. Cleanup never removes a reading that a stored decision cites.
5. A decision that I was told about is never lost or changed, and nor is its evidence, even if the
   power fails.
6. A script takes effect completely or not at all.
