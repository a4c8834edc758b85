# Notes

## Open questions
None.

## Rules that must always hold
1. All that a command records, whether it's a pipe's and its arbor's change, a move or a plan, is in
   the logbook whole or not at all, whenever a crash comes. No question ever sees part of it, and no
   other command's entry comes between its entries.
2. An arbor's count of bricks is never below zero, or above what it can hold.
3. The load on record for a pipe is never more than its batten is rated for. A weighing that finds
   more is refused, and says what the pipe really carries.
4. A set whose pipe and arbor differ by more than its tolerance is always reported out of weight,
   unless a lockout on record covers that difference.
5. After a restart, the rail and its history are exactly what was confirmed before it. An entry that a
   restart could lose is never shown without a warning.
6. An audit sees the whole season, and changes nothing.
7. The chief is never told that a set can take a piece that it can't.
8. The crew is never told that nothing was recorded when the entry may be in the logbook.
9. A logbook that doesn't begin with the very entries that were tallied is never answered from, written
   to or made to look sound. A change goes by the logbook as it is at its turn.
10. A sound logbook is never called damaged, whenever a crash or another command comes.
11. A logbook that passed its audit under an earlier version still does. So a stricter rule is for new
    entries only.
12. A command that gives an option twice records nothing.
13. No new entry opens a show again, or hangs a piece on its pipe again, under a name alike.
14. A recorded plan leaves the same rail and entries as its steps would, given one by one. `plan --try`
    foretells exactly that, and changes no file.
15. A plan is never logged without a step that an editor shows on a line of its own. A name in it only
    begins with a single or curly quote if it's inside double quotes.
16. Once a weighing is confirmed, the set's load counts that piece just once, at its new weight. No
    other piece and no earlier entry changes.

## Other rules
### The rail
- Sets are numbered from 1. A set stays on the rail for the season, and a new season is a new folder.
- No entry is ever edited or removed. A mistake is put right by another entry.
- Loads and bricks are counted above the bare pipe and the bricks that balance it. A pound on the arbor
  balances a pound on the pipe, so a double-purchase set has to be installed with half its bricks'
  real weight.
- A lockout stays on record even if its set comes back into weight.
- A set has one lockout at a time, which has to be released before another is logged. A locked-out set
  can still be changed.
- `rerate` is refused if the arbor has more bricks than its new capacity.
- A move is judged as its `strike` and then its `hang`, and a refusal gives the first reason.
- A weighing is judged by how it leaves the set. A refusal gives the first reason, of the piece, the
  rating and the bricks.
- `changes` goes by the order of the entries, and not by their times, which are the machine's clock in
  UTC. It exits with 3 if an entry before the opening breaks the rules, as only happens in a logbook
  that fails its audit.

### Names
- A new name is one line of text, with no space of any kind at either end.
- `Lear` is alike to a name on record that ends in a no-break space, since they look the same. Only a
  logbook from an earlier version can have such a name.
- If several names on record are alike, a refusal gives the one that was typed, or else the first in
  byte order.

### Plans
- A plan that's logged twice is recorded twice, if the rules allow its steps again.
- All the entries of a plan or a move have the same time.
- A quote or a `#` inside an unquoted word is an ordinary character, and a comment can't follow a step.
- Quoting an option doesn't make it a name, but putting it after `--` does. A name that begins with a
  single or curly quote needs its double quotes even there.
- Lines are counted by LF, also when one is refused for another kind of line break.
- The file is checked before the logbook is read, so a bad file exits with 2 even if there's no
  logbook. With no logbook, a plan that doesn't begin with `install` exits with 3, also with `--try`.

### The folder
- A lone empty rail.0 or rail.1 with no tally is no logbook, and isn't called damaged, since that's
  what a crash in the first `install` leaves.
- If an entry is saved and its tally can't be, the change is confirmed, with a warning.
- A change waits some 20 s for another that's being written, and then gives up. A question doesn't
  wait, so it may show a whole change that's still being saved, with a warning.
