# Notes

## Open questions
None.

## Rules that must always hold
1. A change to a pipe and its arbor is in the logbook whole or not at all, whenever a crash comes.
2. An arbor never has fewer than no bricks, or more than it can hold.
3. A pipe never carries more than its batten is rated for.
4. A set whose pipe and arbor differ by more than its tolerance is always reported out of weight,
   unless a lockout on record covers that difference.
5. After a restart, the rail and its history are exactly what was confirmed before it.
6. An audit sees the whole season, and changes nothing.
7. The chief is never told that a set can take a piece that it can't.
8. The crew is never told that nothing was recorded when the entry may be in the logbook.
9. A logbook that doesn't begin with the very entries that were tallied is never answered from, or
   written to. A tally from an earlier version only says how many there were.
10. An entry that a restart could lose is never shown without a warning.
11. A command that gives an option twice records nothing.
12. No new entry opens a show again, or hangs a piece on its pipe again, under a name alike.
13. A logbook that passed its audit under an earlier version still does. So a stricter rule is for
    new entries only.
14. A plan or a move is in the logbook whole or not at all, whenever a crash comes, and no question
    ever sees part of one. No other command's entry comes between its entries.
15. A recorded plan leaves the same rail and entries as its steps would, given one by one.
16. `plan --try` changes no file, and foretells exactly what the plan would do to that rail.
17. Once a weighing is confirmed, the set's load counts that piece just once, at its new weight.
18. A weighing changes no other piece, and no earlier entry.
19. A change never makes a logbook that has lost confirmed entries look sound. It goes by the logbook
    as it is at its turn.
20. A sound logbook is never called damaged, whenever a crash or another command comes.
21. A weighing that finds a pipe over its rating is refused, and says what the pipe really carries.
22. A plan is never logged without a step that an editor shows on a line of its own.
23. In a plan, a name only begins with a single or curly quote if it's inside double quotes.

## Other rules
- Sets are numbered from 1. A set stays on the rail for the season, and a new season is a new folder.
- No entry is ever edited or removed. A mistake is put right by another entry.
- A new name is one line of text, with no space of any kind at either end.
- `Lear` is alike to a name on record that ends in a no-break space, since they look the same. Only a
  logbook from an earlier version can have such a name, and `move` keeps it as it is.
- If several names on record are alike, a refusal gives the one that was typed, or else the first in
  byte order.
- Loads and bricks are counted above the bare pipe and the bricks that balance it. A pound on the arbor
  balances a pound on the pipe, so a double-purchase set has to be installed with half its bricks'
  real weight.
- A difference of exactly the tolerance is in weight.
- A change that leaves a set out of weight isn't refused. It's recorded, and the set is reported.
- A lockout names the heavy side and a weight, and covers any difference on that side up to that
  weight. It never covers the other side. It stays on record until it's released, even if the set
  comes back into weight.
- A set has one lockout at a time, which has to be released before another is logged. A locked-out set
  can still be changed.
- `rerate` is refused if the set carries more than its new limits allow.
- A show opens once. A revival needs a name of its own.
- Opening night is the latest opening on record, unless the chief names a show.
- `changes` is refused until an opening night is on record. It goes by the order of the entries, and
  not by their times, which are the machine's clock in UTC. It exits with 3 if an entry before the
  opening breaks the rules, as only happens in a logbook that fails its audit.
- The rail can take a new piece when one set can carry all of it within its batten's rating, and some
  count of bricks that fits its arbor leaves it in weight. A locked-out set isn't offered.
- `fit` advises the count of bricks that's nearest to even, and the smaller count in a tie.
- A move is judged as its `strike` and then its `hang`, and a refusal gives the first reason. As a
  command it has no file, so its refusal gives no line.
- A weighing is judged by how it leaves the set. A refusal gives the first reason, of the piece, the
  rating and the bricks.
- A plan that's logged twice is recorded twice, if the rules allow its steps again.
- All the entries of a plan or a move have the same time.
- In a plan, a quote or a `#` inside an unquoted word is an ordinary character, and a comment can't
  follow a step. Quoting an option doesn't make it a name, but putting it after `--` does.
- A name on record that begins with a single or curly quote goes inside double quotes in a plan, as in
  `strike 1 "'border'"`, even after `--`.
- A plan's lines are counted by LF, also when one is refused for another kind of line break.
- A plan's file is checked before the logbook is read, so a bad file exits with 2 even if there's no
  logbook. With no logbook, a plan that doesn't begin with `install` exits with 3, also with `--try`.
- A refused plan starts no logbook, and makes no folder.
- A logbook that lacks rail.0 or rail.1 is refused as damaged, even if the other seems to have the
  whole season. But a lone empty file with no tally is no logbook, since that's what a crash in the
  first `install` leaves.
- A logbook with no rail.tally, as from an earlier version, is used with a warning, and its audit can
  pass.
- If an entry is saved and its tally can't be, the change is confirmed, with a warning.
- A change waits some 20 s for another that's being written, and then gives up. A question doesn't
  wait, so it may show a whole change that's still being saved, with a warning.
