# Notes

## Open questions
SPEC.md is silent on these. Each has the answer that the program goes by for now.

- **What does a lockout cover?** It names the heavy side and a weight, and covers any difference on
  that side up to that weight. It never covers the other side. It stays on record until it's
  released, even if the set comes back into weight.
- **Is a change that leaves a set out of weight refused?** No. The logbook says what's on the rail,
  so the change is recorded and the set is reported.
- **Which night is opening night, in a season of several shows?** The crew logs each show's opening.
  The latest one counts, unless the chief names a show.
- **When can the rail take a new piece?** When one set can carry all of it within its batten's rating,
  and some count of bricks that fits its arbor leaves it in weight. A locked-out set isn't offered.
- **What about the bare pipe, and double-purchase sets?** Loads and bricks are counted above the bare
  pipe and the bricks that balance it. A pound on the arbor balances a pound on the pipe, so a
  double-purchase set has to be installed with half its bricks' real weight.

## Rules that must always hold
1. A change to a pipe and its arbor is in the logbook whole or not at all, whenever a crash comes.
2. An arbor never has fewer than no bricks, or more than it can hold.
3. A pipe never carries more than its batten is rated for.
4. A set whose pipe and arbor differ by more than its tolerance is always reported out of weight,
   unless a lockout on record covers that difference.
5. After a restart, the rail and its history are exactly what was confirmed before it.
6. An audit sees the whole season, and changes nothing.
7. The chief is never told that a set can take a piece that it can't.
