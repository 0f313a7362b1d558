# Reviews

## 2027-01-07, of eda9d91

One bug, and five gaps for the owner to decide.

### What I tried
- 13,000 made-up stores, 160,000 runs in all, against a model of my own that follows README.md and
  NOTES.md. They had ties, late readings, watches, holds, fallbacks, both cleanups, mistakes, and
  names that look like keywords. Every line that a run printed agreed, and so did the final lists
  of readings, switches and decisions' actions.
- The edges of times, durations and values, odd names and line endings, and a year of a watch.
- Each file cut short, links, a store inside another, the program piped into itself, a closed or
  full output, a write that fails halfway, signals, 40 runs at once, and 100 kills at random times.
- Replacing a store while a run is using it, which found the bug.

### Bug: a run overwrites another store that takes its folder's name, and succeeds
In an empty folder:

    d='reading grid 0\ndecide %s\nneed grid within 1s\ntimeout 1s\notherwise run\nend\n'
    { printf "$d" first; yes "$(printf 'wait 1s\nreading load 1')" | head -n 4000000; } > long.txt

    fresh run home long.txt &              # takes about a second
    sleep 0.3
    mv home archive                        # put the store away, and start a new one
    printf "$d" mine | fresh run home      # prints "mine committed run", and exits with 0
    wait $!                                # prints "first committed run", and exits with 0
    fresh decisions home mine

**Right answer:** the decision `mine`, with its evidence. By rule 5 in NOTES.md, a decision that I
was told about is never lost, and README.md says that runs on one store take turns. The long run may
save its work in the store that it began on, or fail and change nothing. It mustn't write over a
store that it never read.

**What it did:** `fresh: no decision is named mine`. Neither run warned. `home` has only the long
run's work, and `archive` is empty.

Two other ways to replace it, at the same point in the run:
- `home` is a link to a folder, and `ln -sfn other home` points it at another store. The decision
  in `other` is lost in the same way (3 times out of 3).
- `home` already has one decision, and `mv home archive; mv other home` brings in a store with two,
  as when a backup is put back. The run prints its commit and exits with 0. Then `home` is refused
  as damaged, its second decision has been written over, and `archive` doesn't have the new one.

The script is long only to make the timing easy. On a store with a year of a watch, the load alone
makes every run last over a second.

### Gaps for the owner to decide
1. **A false reading that a watch has already used can't be cleaned up, and goes on deciding.**
   NOTES.md asks about this, and it's the usual case when a watch is running. Mine had `every 1m`
   and `need battery within 5m`, and `gen#2` committed `run` on a false 0. A range over that reading
   printed `removed 0 readings, kept 2`, with no word of why. Then `gen#3` and `gen#4` committed
   `run` on the same 0, and the right value was refused. Should a cleanup say what it kept as
   evidence, and should new decisions pass over such a reading?
2. **Replaying a feed that cleans up as it goes takes minutes.** NOTES.md allows the cost of many
   cleanups to grow with the square of a script, but one household can reach it. A month of one
   watch, with a round and four readings each minute, ran in 0.2 s with no cleanup. It took 7 s
   with `cleanup 1h` each hour, and 7 minutes with it each minute (15 s for a week).
3. **Commands that only read can keep a run waiting for as long as they overlap.** With three loops
   of `fresh status` on a year's store, a run of `wait 1s` took 25 s, and got its turn only when
   they stopped. It did say that it was waiting. No readings can be stored meanwhile.
4. **A run in a copy that's made of hard links damages the original.** After `cp -al home copy`, I
   stored a reading in `home` and then another in `copy`. Both runs succeeded, and `home` was then
   refused as damaged. Some backup tools make such copies, and README.md doesn't warn of it.
5. **A file of mine that has one of the store's names is lost without warning,** even if the store
   has never had a file of that name. Rule 7 allows this. In a store with no decision yet, a text
   that I saved as `home/decisions` was written over by the first commit. And
   `fresh run home home/readings-1` removed that script.

## 2027-01-07, of f0848ff

No new bug, and six more gaps for the owner to decide. The code hasn't changed since the review
above, so its bug and its gaps are still open.

### What I tried
- 4,000 made-up stores, each begun by one of four earlier versions of the program and carried on by
  this one. They gave the same answers as stores that this one had from the start.
- For those stores, all the text of `decisions` and `status`, against what I worked out from the
  scripts and the lines that the runs printed.
- An error or a kill at each file system call of four kinds of run, 3,100 in all. Each script took
  effect completely or not at all, nothing printed was lost, and the next run carried on.
- A live feed of 20,000 runs, which left the same answers as one script and loaded about as fast.
  Three feeds at once, and copying a store while it's in use.
- A log of 4.5 GB, 300,000 sensors, 100,000 watch names, and a watch with 1,000 sensors. A month of
  rounds that each search an hour's readings and find nothing took 35 s, which NOTES.md allows.
- Odd paths, names that look like options, scripts from pipes, and links or pipes in place of the
  store's files. Spellings that could be misread, such as `1M`, `P1M`, `1,650` or a time with no
  zone, are all refused. So is `23:59:60` on 7 January, though NOTES.md says that it's read. It's
  accepted at the end of June or December.

### Gaps for the owner to decide
1. **A watch can time out in every round while its sensor is healthy.** It picks a reading that's
   sure to expire before the work ends, and misses the newer one that arrives meanwhile. Here the
   grid is down, and the meter says so every 6 s for an hour:

       { printf 'at 2027-01-07T19:00:00Z\nreading grid 0\nwait 5s\nwatch gen\n'
         printf 'need grid within 10s\ntakes 6s\ntimeout 50s\nif grid < 180 then run\n'
         printf 'otherwise rest\nevery 1m\nfallback rest after 3\nend\nwait 1s\n'
         yes "$(printf 'reading grid 0\nwait 6s')" | head -n 1200; } | fresh run home

   All 60 rounds time out, and the only switch is `gen switched to rest on fallback`. Started a
   second earlier, all 60 commit `run`. That follows the rules in NOTES.md. Should a transaction
   wait when its best set can't last through its work? A block whose `takes` is longer than a
   `within` is accepted too, though it can never commit.
2. **One wrong date ends a store's use.** With no watch running, `at 2072-01-07T19:01:00Z` in place
   of 2027 succeeded without a word. An `at` with the right time is then refused, no reading that's
   taken at the right time is fresh, and the next `cleanup 30d` removed all those of 2027. Nothing
   puts the clock back. Should a large jump have to be asked for?
3. **A mistyped hold can't be seen or lifted.** I wrote `hold run 15h` for `15m`, and restarted the
   watch with the right one. With the grid back, it printed `gen holds run`, as rule 9 says it must
   for the 15 hours. No command shows that hold: `status` says only `run since`, and `switches` and
   `decisions` leave it out. Should `status` say when a hold ends?
4. **Meters that each send their own readings lose some.** Each has to send `at` with its time, and
   if a later one gets its turn first, the whole script fails with `can't go back`. Three feeds on a
   month's store, each sending about twice a second, had 5 of 180 readings refused. Using `taken`
   in place of `at` fails whenever the clock is behind, so no one script works in both orders.
5. **Nothing can be read from a store with one bad file, and README.md doesn't say how to back one
   up.** With one byte of `readings-0` changed, `decisions` and `switches` were refused too, though
   their own files were whole. A copy is refused as damaged if a decision commits between the
   copying of `decisions` and of `manifest`. Copies made under `flock -s home` all opened. And
   putting back an older `manifest` alone hid the decision made since, with no warning.
6. **A cleanup undoes the permissions of the readings.** After `chmod 600 home/*` and a cleanup that
   removed a reading, `manifest` and `decisions` still had mode 600, but the new `readings-1` had
   644. So the machine's other users could read the household's readings again.
