# Reviews

## 2027-01-07, at 60069f2
One bug was found. It needs a file to be damaged or replaced while a change is running.

### Bug: a change that's waiting its turn writes to a damaged logbook, and hides the damage
In an empty folder:

```sh
flyrail book install 1 --rating 1000 --capacity 30 --brick 25 --tolerance 15
cp -R book backup
flyrail book hang 1 wall 400 --add 16
flyrail book hang 1 border 500
# A slow plan holds the logbook for a few seconds. Its last line is refused, so it writes nothing.
{ seq 40000 | sed 's/^/opening show/'; echo 'release 1'; } > slow.txt
flyrail book plan slow.txt & sleep 1.5
flyrail book bricks 1 --add 1 & sleep 0.5
cp backup/rail.0 book/rail.0
flyrail book out
wait
flyrail book fit 700
flyrail book audit
```

The slow plan is only there to keep `bricks` waiting, which any change does for up to 20 s.

**The right answer:** `bricks` exits with 3 and changes nothing, and so do `fit` and `audit`. By the
time that `bricks` gets its turn, the logbook has 1 entry and its tally says 3. Rule 9 in NOTES.md
says that such a logbook is never answered from or written to, and README.md that every command says
so and changes nothing.

**What it did,** in 3 runs of 3: `out` rightly says `it ends at entry 1, but entry 3 was confirmed`.
Then `bricks` confirms a second `entry 2`, and the tally goes down from 3 to 2. From then on nothing
warns that two confirmed entries are gone. The audit passes, and `fit` says
`set 1 can take 700 lb: add 27 bricks` of a 1,000 lb batten that has 900 lb on it, against rule 7.

Cutting rail.0 short inside its last entry, in place of the second `cp`, ends the same way: `bricks`
confirms a second `entry 3`, the border is gone, and the audit passes. There, `bricks` does say that
it's removing 32 bytes.

### For the owner to decide
Each of these was seen. README.md or NOTES.md names the first five.
1. **A real overload can't be logged.** On a 500 lb batten with a 400 lb wall and 16 bricks,
   `weigh 1 wall 520` is refused. `out` then says that no set is out of weight, `fit 100` offers the
   set, and hanging 100 lb more is accepted. This is the open question in NOTES.md. The same goes for
   a batten that's found to be weaker: `rerate` to less than its load is refused, and the old rating
   stays on record. Should both be recorded, and the set reported as overloaded?
2. **A lockout outlasts its show.** Lock an even set out for Hamlet, up to 200 lb pipe-heavy, open
   Lear, and hang 190 lb with no bricks. `out` says `no set is out of weight`, though `status` shows the
   lockout. Should `out` mention the sets that only a lockout excuses?
3. **An old backup passes for the season.** After one is copied over the whole folder, `fit` offers a
   set that's really loaded, and the audit passes, with no warning.
4. **An entry that the tally missed can be lost unnoticed.** If saving the tally fails, which is
   warned of, and the log later loses that confirmed entry, `out` and `audit` say nothing.
5. **One change ends the warning about a missing tally.** With no tally and a log that's cut short,
   commands warn until any change is logged. After that, nothing shows that entries were lost.
6. **Restoring a backup during a change spoils the restored folder.** If the folder is swapped for a
   backup while a change is being synced, the change is confirmed into the old folder, and its tally
   lands in the new one, which is then refused as damaged. This was seen with the sync slowed down.
7. **A show can open twice under names that look the same.** `Lear` followed by a zero-width space
   (U+200B) isn't alike to `Lear`, so it opens, and `changes` then counts from it.
8. **A plan can lose steps unnoticed.** A lone CR doesn't end a line, so in
   `# Lear<CR>hang 1 a 100<LF>hang 1 b 5` the first `hang` is part of the comment, and only the second
   is logged. And a file that's cut short, as from `--add 16` to `--add 1`, is logged as it stands.

### Tried, with nothing else wrong
- Odd weights, counts, names and options, on the command line and in plans, and weighings at the
  rating and just over it.
- Plans from a pipe, through a link and from the program's own output. A logbook through a link, inside
  another, with linked files, and with closed, full or slow output.
- 19,500 plans of `hang`, `weigh` and `move`, from three writers beside two readers, a third of which
  were ended by a signal. None was seen in part, and none that was confirmed was lost.
- 2,772 runs with a disk error or a kill at each file call in turn, in a weighing, a first plan, two
  checkpoints and the first change after a kill. The exit code never misled, and the next change worked.
- 900 logbooks with one file cut, zeroed or changed between commands. Each was whole, or was refused
  and left as it was. README.md's way to recover with no backup works if the lost file was the idle one,
  and is refused otherwise.
- Plans of 10,000 steps took under a second. One of 100 MB took 2 s, and one of a million steps 23 s.

## 2027-01-07, a second look, at 6719553
No new bug was found. The code hasn't changed since the review above, so its bug and its gaps stand.

### For the owner to decide
Each of these was seen.
1. **Another logbook's file passes for this one's.** Install a set that's rated for 1,000 lb, and copy
   the folder. Hang 900 lb in the original and 20 lb in the copy, and put the copy's rail.0 in the
   original. With no warning, the audit passes, `out` lists nothing, and `fit 700` offers the set. A
   file with more entries, such as last season's, only gets `a restart may lose what follows entry 2`,
   and the next change ends that. README.md says that the tally is a count, but also that with any one
   file "changed" the season is all there or is refused. Should such a file be refused?
2. **With no backup, one bad bit shuts the crew out of the whole season.** In a logbook of 100 entries,
   flip a bit in entry 98. `audit` says only `the journal is damaged`, and README.md's way to recover
   ends the same way. Nothing shows the 97 sound entries. Should there be a way to read them?
3. **In a plan, the wrong kind of quotes makes a new name.** With `wall` hung and `Lear` open, the steps
   `hang 1 'wall' 400` and `opening “Lear”` are both logged, with their quotes. The wall counts twice,
   and `changes` counts from the second opening. A shell would have dropped the first pair, and an
   editor may put in the second. Should a word in such quotes be refused?
4. **After exit 4, `status` doesn't warn that a missing entry may come back.** If an entry's sync
   fails, and so does the sync of its removal, `status` shows the rail without it, and no warning. A
   power cut could still bring it back, though that wasn't tried. README.md says to look again after a
   restart only if `status` shows the entry. Should it say so either way?

### Tried, with nothing wrong
- 2,466 runs that stopped an audit, a change or a first `install` at each file call in turn, while other
  commands logged entries, made up to three checkpoints, failed or were killed. No confirmed entry was
  lost, and no audit saw part of a plan or waited for a change.
- 5,511 runs of changes and questions with nine kinds of error at each file call, some of which lasted
  for the rest of the command. The exit code never misled, and no question changed a file. A disk with
  no locks is refused, and a change behind a stalled one gave up after 19 s.
- 800 folders that mixed rail.0, rail.1 and rail.tally from seven moments of one season, or lacked some.
  None was used with fewer entries than its tally, or with more and no warning.
- Logbooks of some 460 entries from builds of b8b4890, e961da9, c2b2862 and 5eda509, some with names
  alike. Each answered as before, and passed its audit (rule 13). After a weighing, each old build
  refused its logbook and left it as it was.
- Some 11,700 pairs of names, against Python's Unicode tables. They agreed on which are alike.
- Odd folder names, misplaced and misspelled options, a plan's byte order marks and stray bytes, and
  the largest weights and counts.
- A season of 900,000 entries, with 200,000 pieces on one pipe and 100,000 sets. Each question took
  about a second or less.
