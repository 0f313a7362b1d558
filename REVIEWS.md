# Reviews

## 2027-01-07, of eda9d91

One bug, and five gaps for the owner to decide.

### What I tried
- 13,000 made-up stores, 160,000 runs in all, against a model of my own that follows README.md and
  NOTES.md. They had ties, late readings, watches, holds, fallbacks, both cleanups, mistakes, and
  names that look like keywords. Every line that a run printed agreed, and so did the final lists
  of readings, switches and decisions' actions.
- The edges of times, durations and values, odd names and line endings, and a year of a watch.
- Each file cut short, links, a store inside another, the program piped into itself, a closed or
  full output, a write that fails halfway, signals, 40 runs at once, and 100 kills at random times.
- Replacing a store while a run is using it, which found the bug.

### Bug: a run overwrites another store that takes its folder's name, and succeeds
In an empty folder:

    d='reading grid 0\ndecide %s\nneed grid within 1s\ntimeout 1s\notherwise run\nend\n'
    { printf "$d" first; yes "$(printf 'wait 1s\nreading load 1')" | head -n 4000000; } > long.txt

    fresh run home long.txt &              # takes about a second
    sleep 0.3
    mv home archive                        # put the store away, and start a new one
    printf "$d" mine | fresh run home      # prints "mine committed run", and exits with 0
    wait $!                                # prints "first committed run", and exits with 0
    fresh decisions home mine

**Right answer:** the decision `mine`, with its evidence. By rule 5 in NOTES.md, a decision that I
was told about is never lost, and README.md says that runs on one store take turns. The long run may
save its work in the store that it began on, or fail and change nothing. It mustn't write over a
store that it never read.

**What it did:** `fresh: no decision is named mine`. Neither run warned. `home` has only the long
run's work, and `archive` is empty.

Two other ways to replace it, at the same point in the run:
- `home` is a link to a folder, and `ln -sfn other home` points it at another store. The decision
  in `other` is lost in the same way (3 times out of 3).
- `home` already has one decision, and `mv home archive; mv other home` brings in a store with two,
  as when a backup is put back. The run prints its commit and exits with 0. Then `home` is refused
  as damaged, its second decision has been written over, and `archive` doesn't have the new one.

The script is long only to make the timing easy. On a store with a year of a watch, the load alone
makes every run last over a second.

### Gaps for the owner to decide
1. **A false reading that a watch has already used can't be cleaned up, and goes on deciding.**
   NOTES.md asks about this, and it's the usual case when a watch is running. Mine had `every 1m`
   and `need battery within 5m`, and `gen#2` committed `run` on a false 0. A range over that reading
   printed `removed 0 readings, kept 2`, with no word of why. Then `gen#3` and `gen#4` committed
   `run` on the same 0, and the right value was refused. Should a cleanup say what it kept as
   evidence, and should new decisions pass over such a reading?
2. **Replaying a feed that cleans up as it goes takes minutes.** NOTES.md allows the cost of many
   cleanups to grow with the square of a script, but one household can reach it. A month of one
   watch, with a round and four readings each minute, ran in 0.2 s with no cleanup. It took 7 s
   with `cleanup 1h` each hour, and 7 minutes with it each minute (15 s for a week).
3. **Commands that only read can keep a run waiting for as long as they overlap.** With three loops
   of `fresh status` on a year's store, a run of `wait 1s` took 25 s, and got its turn only when
   they stopped. It did say that it was waiting. No readings can be stored meanwhile.
4. **A run in a copy that's made of hard links damages the original.** After `cp -al home copy`, I
   stored a reading in `home` and then another in `copy`. Both runs succeeded, and `home` was then
   refused as damaged. Some backup tools make such copies, and README.md doesn't warn of it.
5. **A file of mine that has one of the store's names is lost without warning,** even if the store
   has never had a file of that name. Rule 7 allows this. In a store with no decision yet, a text
   that I saved as `home/decisions` was written over by the first commit. And
   `fresh run home home/readings-1` removed that script.
