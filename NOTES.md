# Notes

## Open questions
None.

## Rules that must always hold
1. No decision commits on an expired reading.
2. No decision commits on readings that were taken too far apart.
3. Among compatible sets, the engine picks one whose oldest reading is newest. It waits only if
   there is none.
4. Cleanup, in either form, never removes a reading that a stored decision cites.
5. A decision that I was told about is never lost or changed, and nor is its evidence, even if the
   power fails.
6. A script takes effect completely or not at all.
7. A run never changes or removes a file that doesn't have one of the store's own names.
8. A script that's cut off in the middle of a line changes nothing, wherever in the line the cut
   falls.
9. An action is never replaced before its hold has passed, whether by a decision, a fallback, a
   later run or a restarted watch.
10. Every switch comes from a decision committed at that instant, or from a fallback that's due,
    and one that I was told about is never lost or changed.
11. Splitting a good script into several runs, between its steps, changes no answer.
12. No decision commits on a reading that has been removed, in this run or a later one, unless I
    store it again.
13. A cleanup of a range never removes another sensor's reading, or one that was taken outside the
    range.
14. A run never changes a store other than the one that it read.
15. No transaction goes on working on a set that's sure to expire, once a new reading has given it
    one that would last.
16. No `at`, in either form, moves the clock back, or forward by more than 90 days once it's past
    1970.

## Other rules
- The script moves the clock, and the machine's clock is never read. So a feed of live readings has
  to send the time with them.
- A new store's clock is at the start of 1970. It never goes back, and neither it, a deadline nor
  a watch's next round can pass the year 9999.
- The 90 days are 2160 hours, and exactly that is allowed. The limit is for each `at`, and starts
  once the clock reaches 1971 in UTC. So a new store's first date isn't checked.
- Times count in microseconds, and are printed in UTC. Anything finer is dropped from a time, and
  ages and distances are judged on the times as stored. In a duration it's a mistake, unless it's
  under a nanosecond. Leap seconds aren't counted, and 23:59:60 is read as the second after it.
- Both limits are inclusive: a reading that's exactly as old as allowed is fresh.
- Among sets with the same oldest reading, the one with the newest reading of every sensor wins.
  There is always exactly one such set.
- A set is the best one when it's picked, even if it can't last through the work. A newer reading
  never replaces one that will last.
- Whether a set lasts is judged at the end of the work, even if the deadline comes first. So a
  transaction may start again with too little time left.
- A transaction that an earlier version left on a set that's sure to expire, with a lasting one
  already stored, starts again at the next reading that it could use in a lasting set, or else when
  its work ends.
- After a failed check at commit, the transaction searches again until its timeout.
- What's due at a time happens before the script's lines at that time, in the order in which the
  transactions began. So a reading that arrives at a deadline is too late, though work that ends at
  the deadline commits.
- A waiting transaction picks as soon as one reading completes a set, even if the next line has
  another for the same instant. All that it wakes or restarts pick in the order in which they began,
  and before any of them commits.
- A `decide` can't need a sensor twice, or test a sensor before its `need` line.
- A `takes` that's too long is reported at the block's `end`. A block that an earlier version stored
  with a `takes` above one of its `within` limits carries on, and never commits.
- A name can't be used while it's open or once it has committed. A timeout is printed but not
  stored, and frees the name.
- A `watch` follows a `decide`'s rules, and its own lines may go anywhere among the others. `every`
  comes exactly once, and is above zero and no less than the timeout. `fallback` comes at most once,
  with a count from 1 to 1000 in plain digits.
- `hold` comes at most once for each action, and only for one that an `if`, the `otherwise` or the
  `fallback` names. That's checked at the block's `end`. An action with no `hold` isn't held.
- A later round begins as a `decide` would, after the commits and timeouts that are due at that time
  and before the script's lines. Watches that are due together go in the order in which they were
  last started, and a round that takes no time ends before the next watch's begins.
- A line is a mistake if it would begin over 100000 rounds of one watch.
- A round that times out calls for the fallback if that makes at least its count of timeouts in a
  row. Only a commit starts the count again, even one whose action is held off. A fallback isn't a
  decision.
- An action is held from its switch, and can be replaced once exactly its hold has passed. Calling
  for it again prints nothing and doesn't renew the hold. Only a round's end switches it, so a call
  that was held off isn't remembered. The decision keeps the action that its rules gave.
- After `unwatch`, an open round runs to its end, but never calls for anything or counts as a
  timeout, even if the name is watched again. A restarted watch may have any lines. Its round
  numbers go on, the action in force stays with the hold that it was given, and timeouts count from
  zero.
- Watching a name that's running, or unwatching one that isn't, is a mistake. A watch and a `decide`
  may share a name.
- `switches` prints nothing, and succeeds, for a name that was watched but never switched.
- A reading can't be taken after the clock's time. Repeating a stored one does nothing, and giving
  it another value is a mistake.
- A value has up to 6 decimal places and is within about 9.2e12 of 0. It's never rounded.
- A name is one word, with no `#` and no control characters. A `#` that follows a word with no space
  between is a mistake, and so is a line that ends in CR alone.
- A last line with no line ending isn't read at all, so it's reported as cut off whatever it holds.
  A mistake on an earlier line is reported instead. But what's only checked at a block's `end`, such
  as whether its name is free, isn't checked if that `end` is the line that's cut off.
- A cleanup by age keeps a reading that's fresh enough for an open transaction, or for a running
  watch, even if it will have expired by the next round. It doesn't keep a sensor's last reading for
  its own sake, or an expired one that a transaction is still working on, since that set can't
  commit. Decisions and switches are kept forever.
- A range's two times may be equal, or later than the clock. A `from` that's later than its `to` is
  a mistake. Like all times, they lose what's finer than a microsecond before they're compared.
- A cleanup of a range restarts a transaction only if that very cleanup removes a reading of its
  set, even one that has expired. So one carries on if its reading stays as a decision's evidence,
  or had already gone in a cleanup by age. Those that restart print `picked` or `waiting` right
  after the cleanup's line, in the order in which they began, and no `expired`.
- Every count and line number is printed in plain digits, with no commas. `1 reading` is singular.
- `run` makes a missing folder, even if its script then fails. An empty folder is an empty store.
- The store's files are `manifest`, `decisions`, `readings-0` and `readings-1`. A store whose log
  already has a higher number uses that number's pair instead, such as 6 and 7. A folder with no
  manifest is taken for a damaged store if it has `decisions`, or `readings-` and any number.
- A log may be a symbolic link, if it leads straight to a file in or below the folder, with no `..`
  and no other link on the way. The manifest may not.
- If something else changes the manifest between a run's load and its save, as putting a backup's
  files in the folder does, the run exits with 2 and saves nothing. Files that are put there during
  the save itself aren't noticed, so restore a backup by replacing the whole folder.
- A damaged store is refused by every command, and isn't repaired. One whose checksums are right is
  damaged too if it fails a check that README.md lists.
- A load doesn't repeat a waiting transaction's search. No run saves one that has a set. One that's
  forged may time out needlessly, but can't commit on bad readings.
- If an old log can't be removed after a cleanup, the run warns and succeeds, and the next one
  removes it.
- It's for one household, so three costs may grow with the square of a script: those of many
  cleanups, of many transactions or watches at once, and of many long searches that find nothing.
