# Notes

## Open questions
None.

## Rules that must always hold
1. No decision commits on a reading that has expired, on readings that were taken too far apart, or
   on a reading that has been removed and not stored again.
2. Among compatible sets, a transaction picks one whose oldest reading is newest. It waits only if
   there is none, and it never goes on with a set that's sure to expire once a new reading has given
   it one that would last.
3. No cleanup removes a reading that a stored decision cites, and a cleanup of a range removes none
   from another sensor or from outside the range.
4. A decision or a switch that was printed is never lost or changed, and nor is a decision's
   evidence, even if the power fails.
5. A script takes effect completely or not at all. One that's cut off anywhere in the middle of a
   line changes nothing.
6. Splitting a good script into several runs, between its steps, changes no answer.
7. A run changes only the store that it read, and there only files that have the store's own names.
8. An action is never replaced before its hold has passed, whether by a decision, a fallback, a
   later run or a restarted watch.
9. Every switch comes from a decision committed at that instant, or from a fallback that's due.
10. The clock never goes back. Once it's past 1970, no `at` or `at least` moves it forward by more
    than 90 days.

## Other rules

### Scripts
- A name is one word, with no `#` and no control characters. A `#` that follows a word with no space
  between is a mistake, and so is a line that ends in CR alone.
- A value has up to 6 decimal places and is within about 9.2e12 of 0. It's never rounded.
- A reading can't be taken after the clock's time. Repeating a stored one does nothing, and giving
  it another value is a mistake.
- A block can't need a sensor twice, or test a sensor before its `need` line. A `takes` that's too
  long, or a `hold` for an action that the watch never gives, is reported at the block's `end`.
- A last line with no line ending is reported as cut off whatever it holds, unless an earlier line
  has a mistake. If that line is a block's `end`, what's checked there isn't reported, such as
  whether the name is free.
- Counts and line numbers are printed in plain digits, with no commas. `1 reading` is singular.

### Time
- Neither the clock, a deadline nor a watch's next round can pass the year 9999.
- Every limit is inclusive. A reading that's exactly as old as allowed is fresh, and each `at` may
  move the clock by exactly 90 days, or 2160 hours. That limit starts with 1971 in UTC.
- Times are printed in UTC. A duration that's finer than a microsecond is a mistake, unless the
  excess is under a nanosecond.
- Leap seconds aren't counted. 23:59:60 is read, as the second after it, only at the end of June or
  December in UTC. On any other day it's a mistake.
- At each instant, the commits and timeouts come first, in the order in which their transactions
  began. Then rounds begin, in the order in which their watches were last started, and one that
  takes no time ends before the next begins. The script's lines come last. So work that ends at its
  deadline commits, but a reading that arrives then is too late.

### Transactions
- Among sets with the same oldest reading, the one with the newest reading of every sensor wins.
  There is always exactly one such set.
- The best set is picked even if it can't last through the work, and a newer reading never replaces
  one that will. Lasting is judged at the end of the work, even if the deadline comes first, so a
  transaction may start again with too little time left.
- A waiting transaction picks as soon as one reading completes a set, even if the next line has
  another for the same instant.
- Those that one reading or one cleanup wakes or restarts go in the order in which they began, and
  before any of them commits. After a cleanup, they print `picked` or `waiting`, and no `expired`.
- A name can't be used while it's open or once it has committed. A timeout is printed but not
  stored, and frees the name. A watch and a `decide` may share a name.

### Watches
- A watch's own lines may go anywhere in its block. `every` comes exactly once, and is above zero
  and no less than the timeout. `fallback` comes at most once, with a count from 1 to 1000 in plain
  digits. `hold` comes at most once for each action that an `if`, the `otherwise` or the `fallback`
  names.
- Watching a name that's running, or unwatching one that isn't, is a mistake. So is a line that
  would begin over 100000 rounds of one watch.
- A round that times out calls for the fallback if that makes at least its count of timeouts in a
  row. Only a commit starts the count again, even one whose action is held off. A fallback isn't
  stored as a decision.
- An action can be replaced once exactly its hold has passed since its switch. Calling for it again
  prints nothing and doesn't renew the hold. A call that's held off isn't remembered, though its
  decision is stored with the action that its rules gave.
- After `unwatch`, an open round runs to its end, but never calls for anything or counts as a
  timeout, even if the name is watched again. A restarted watch may have any lines. Its round
  numbers go on, the action in force keeps the hold that it was given, and timeouts count from zero.
- `switches` prints nothing, and succeeds, for a name that was watched but never switched.

### Cleanups
- A cleanup by age keeps a reading that's fresh enough for an open transaction, or for a running
  watch, even if it will have expired by the next round. It doesn't keep a sensor's last reading for
  its own sake, or an expired one that a transaction is still working on. Decisions and switches are
  kept forever.
- A range's two times may be equal, or later than the clock. A `from` that's later than its `to`,
  once both have lost what's finer than a microsecond, is a mistake.
- A cleanup of a range restarts a transaction only if that very cleanup removes a reading of its
  set, even one that has expired. So one carries on if its reading stays as a decision's evidence,
  or had already gone in a cleanup by age.

### Stores
- `run` makes a missing folder, even if its script then fails. An empty folder is an empty store.
- The store's files are `manifest`, `decisions`, `readings-0` and `readings-1`. A store whose log
  already has a higher number uses that number's pair instead, such as 6 and 7. A folder with no
  manifest is taken for a damaged store if it has `decisions`, or `readings-` and any number.
- A log may be a relative symbolic link that leads straight to a file in or below the folder, with
  no `..` and no other link on the way. Any other link is refused with 2, even one whose full path
  leads into the folder. The manifest can't be a link at all.
- A damaged store is refused by every command, and isn't repaired. One whose checksums are right is
  damaged too if it fails a check that README.md lists.
- If an old log can't be removed after a cleanup, the run warns and succeeds, and the next one
  removes it.
- A load accepts three things that no run saves today. A block whose `takes` is above one of its
  `within` limits carries on, and never commits. A transaction whose set is sure to expire, with a
  lasting one already stored, starts again at the next reading that it could use in a lasting set,
  or else when its work ends. One that waits although it has a set may time out needlessly.
- It's for one household, so three costs may grow with the square of a script: those of many
  cleanups, of many transactions or watches at once, and of many long searches that find nothing.
