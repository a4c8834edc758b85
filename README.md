# flyrail

flyrail is a logbook for a theater's fly rail, which is where the stage crew raises and lowers scenery
and lights. The crew logs each change through a season, and flyrail says which parts of the rail are
out of balance, what has changed since opening night, and where a new piece could hang. A change is
kept whole or not at all, even if the machine crashes.

It uses the crew's words:

- A **pipe**, or batten, is a bar above the stage. The scenery and lights that hang on it are its
  **pieces**, and its **rating** is the most that it may carry.
- An **arbor** is the frame of counterweights that's roped to a pipe. A **brick** is one of those
  weights, and the arbor's **capacity** is how many it holds.
- A **set**, or lineset, is one pipe with its arbor. Its **tolerance** is how far their weights may
  differ.
- A set is **out of weight** when they differ by more than that, so that the heavy side could run away.
- A **lockout** records that a set is out of balance on purpose, for a show. It names the heavy side
  and a weight, and excuses any difference on that side up to that weight, but none on the other side.
- An **entry** is one numbered line of the logbook, such as a piece that was hung or **struck** (taken
  down), or a show that opened.

## Running it
Run this from the project's top. It builds the program, puts it on your PATH, and goes to an empty
folder for the examples below.

```sh
stet build -o tmp/flyrail
export PATH="$PWD/tmp:$PATH"
cd "$(mktemp -d)"
```

Each command begins with the logbook's folder, which the first `install` creates. Weights are in
pounds, to a tenth. `--add` and `--pull` count the bricks that go on the arbor or come off it.

```sh
# The crew logs every change.
flyrail book install 1 --rating 1000 --capacity 30 --brick 25 --tolerance 15
flyrail book install 2 --rating 600 --capacity 20 --brick 12.5 --tolerance 10
flyrail book hang 1 "Act 2 drop" 200 --add 8
flyrail book hang 2 leko 17.5 --add 1
flyrail book weigh 2 leko 18
flyrail book opening Hamlet
flyrail book lockout 1 Hamlet --heavy pipe --up-to 50
flyrail book bricks 1 --pull 2
flyrail book strike 2 leko --pull 1
flyrail book release 1
flyrail book rerate 2 --rating 500 --capacity 20 --brick 12.5 --tolerance 10

# An inspector checks the season, and the rail chief asks questions.
flyrail book audit
flyrail book status
flyrail book changes 1
flyrail book fit 300
flyrail book out
```

The lockout on set 1 was released before its two bricks went back on, so `out` prints:

```
set    pipe   rating  bricks  difference        state
  1  200 lb  1000 lb    6/30  50 lb pipe-heavy  OUT OF WEIGHT
```

`flyrail --help` lists every command. These five only read the logbook:

- `status` shows the whole rail. With a set's number, it shows that set and its pieces.
- `out` lists the sets that are out of weight.
- `changes` shows what has happened to a set since the latest opening on record, or since the one that
  `--show` names. It's refused if there's no such opening.
- `fit` lists the sets that can take a piece of that weight, and the bricks that each would need.
- `audit` is for a rigging inspector. It replays the season from a bare rail, and checks the result
  against the rail on record.

### Correcting a weight
`weigh SET PIECE WEIGHT` replaces the weight on record of a piece that's on that pipe, in one entry.
WEIGHT is the piece's whole weight, and `--add` or `--pull` logs bricks that are shifted at the same
time. A later `strike` or `move` goes by the new weight.

### Changing over to another show
`move FROM PIECE TO` strikes a piece and hangs it on another set, with its weight on record. `--pull`
takes bricks off FROM, and `--add` puts bricks on TO.

A plan is a file of steps that are logged all together or not at all. A step is any change, including
a `move`, and is written as it would be after the logbook's folder. With `--try`, flyrail shows what a
plan would do, and writes nothing.

```sh
cat > lear.txt <<'END'
# Hamlet to Lear
move 1 "Act 2 drop" 2 --pull 6 --add 16
hang 1 "6"" fresnel" 62.5
opening Lear
END
flyrail book plan lear.txt --try
```

That prints:

```
line 2: set 1: struck Act 2 drop, pulled 6 bricks
line 2: set 2: hung Act 2 drop (200 lb), added 16 bricks
line 3: set 1: hung 6" fresnel (62.5 lb)
line 4: Lear opened
set 1: pipe 62.5 lb, 0 bricks, 62.5 lb pipe-heavy, OUT OF WEIGHT
  to put it in weight, add 2 bricks
set 2: pipe 200 lb, 16 bricks, even, in weight
tried only: nothing was recorded
```

Without `--try`, the steps become ordinary entries. If one is wrong or refused, the message gives its
line. A set that's left out of weight with no lockout gets advice, which is never recorded. A plan that
begins with `install` can start a logbook, but only if it's accepted.

The file is UTF-8, with a step on each line. Blank lines and lines that begin with `#` are skipped.
Lines end in LF or CRLF, and any other line break (a lone CR, VT, FF, U+0085, U+2028 or U+2029) is
refused, even in a comment. A word in straight double quotes may have spaces, and `""` in it stands for
one quote. A word that begins with `'`, `‘`, `’`, `“` or `”` is refused, so write `"'Tis Pity"`.

### Names
A show can't open twice under names that are alike, so a revival needs a name of its own. Nor can a
piece be hung on a pipe that has one with a name alike. The refusal gives the spelling on record, which
is the one that `strike`, `weigh` and `--show` take. Names are kept and printed as they were typed.

Two names are alike if they differ only in capitals, or in whether an accented letter was typed as one
character or two. Accents and inner spaces count, so `Cafe` and `Café` aren't alike. Capitals go by
Unicode's default rules, and not by a language's own: `Straße` and `STRASSE` are alike, but the Turkish
`Işık` and `IŞIK` aren't.

### Exit codes
| Exit code | Meaning |
|-|-|
| 0 | It's done, even if a set is out of weight. |
| 1 | The rules refused it, and nothing was recorded. |
| 2 | The command line is wrong, as when it gives an option twice, or a plan's file is unreadable, has no steps or has a line that isn't one. Nothing was recorded. |
| 3 | The logbook is missing, busy, damaged or can't be written, or the audit failed. Nothing was recorded. |
| 4 | The disk failed, and the change may or may not have been recorded. |
| 5 | It's done, but its output couldn't be written. |
| 141 | It's done, but whatever was reading its output had gone, as with `head`. |

A change is confirmed, and on disk, by the time that its `entry N` line is printed. If a crash or exit
4 comes before that, look at `status` before you repeat the change, since it may have been kept. If
`status` shows it with a warning, a restart may still lose it. The next change that's confirmed makes
it safe.

### Backups and damage
The folder's files are readable only by whoever created them. To back the logbook up, or to hand it to
an inspector, copy the whole folder between commands.

The entries are in the **log**, which moves between two files, rail.0 and rail.1. The **tally**, in
rail.tally, has a count and a digest of the confirmed entries. If either of the log's files is missing,
or the log doesn't begin with the very entries that were tallied, or the tally can't be read, every
command says so and changes nothing. A change that has to wait for another checks all that again at its
turn. It's also refused if the whole folder was replaced while it waited, by one that lacks entries
that had been confirmed.

If the tally is missing, commands carry on with a warning, and an audit can pass, until a change starts
a new one. A copy that gives that warning may have been cut short.

With no backup to restore, there's a last resort. Copy the folder, remove the copy's rail.tally, put an
empty file in the place of a missing rail.0 or rail.1, and audit the copy. If it passes, log again
whatever the crew did after its last entry.

## Limits
### What the logbook doesn't tell you
- A lockout outlasts its show until it's released, and `out` doesn't mention the sets that it excuses.
  `status` shows every lockout.
- A weighing that puts a pipe over its rating is refused, and the refusal says what the pipe carries
  and how far over that is. The pipe is really overloaded while the logbook keeps the old weight, so
  don't go by `out` or `fit` for that set. Take load off it, log that, and weigh again.
- A `rerate` to less than the load is refused, so the old rating stays on record, though that pipe may
  really be overloaded.
- An invisible character, such as a zero-width space, makes a different name.
- A plan's file that's cut short is logged as it stands, if it still reads as steps.

### Disks and files
- After exit 4, look again after a restart, whether or not `status` shows the entry.
- With no backup, one bad bit in the middle of the log makes the whole season unreadable, even by the
  last resort.
- Replace or restore files only while no command is running. If one is replaced between a change's last
  check and its end, which can be seconds for a long plan, that change may be confirmed and yet be lost
  with the file. Later commands then refuse the logbook. A backup that's restored at that moment can be
  spoiled too, and has to be restored again.
- Nothing detects a whole folder that's out of date, or the loss of an entry that a crash or a failing
  disk kept out of the tally.
- Entries after the last one tallied are only warned of, even if they're from a copy of the folder that
  was carried on separately.

### Speed
Every command reads the whole season. With 8,000 entries, an audit takes about 20 ms. A plan of 10,000
steps takes under half a second, unless it's mostly openings, each of which looks through the season.
After 40,000 entries, 10,000 openings take about 3 s, and so does each later command until the log next
makes a checkpoint, which is a copy of the whole season so far.

## Earlier versions
A logbook from an earlier version still works, and still passes its audit, even if it has two names
alike. It may have no tally, or one with only a count. Then another logbook's file can pass for its
own, until the next change writes a full tally.

An earlier version can't always read a logbook that this one has written to, so give the inspector this
version too.

- A version whose tally had only a count refuses the logbook after any change by this one.
- A version from before `weigh` refuses it once a weighing has been logged.
- A version from before there were plans may refuse it once a plan or a move has been logged.

## What's proved
`stet prove` shows that what follows holds for every input, except where a part is said to be only
tested. The proofs are about the figures on record, which may not be the real rail's (see Limits). They
start once a command line or a plan has been read, and stop short of the bytes on disk and the words on
the screen. They don't rule out a panic, such as from running out of memory.

### Changes
- An arbor's bricks are between none and its capacity. A pipe's load is the sum of its pieces, and is
  within its batten's rating.
- A change is accepted exactly when it's possible, keeps those limits and repeats no name. It then
  moves both the pipe and the arbor by just what it says, and touches no other set. A refused change
  moves nothing.
- A weighing is accepted exactly when the piece could be struck and hung again at its new weight, and
  leaves the same set. So the load counts that piece once, at its new weight. It adds one entry, and
  changes no other piece and no earlier entry.
- No new entry opens a show again, or hangs a piece on its pipe again, under a name alike. Which names
  are alike, and the spelling that the refusal gives, are only tested.
- A `hang`, a `strike`, a `weigh` or a `move` is recorded with just the sets, piece, weight and bricks
  that were read from its command line, and a plan with just the steps that were read from its file.

### Plans
- A plan is accepted exactly when each step would be in its turn, and otherwise stops at the first
  that's refused. An accepted plan leaves the same rail and entries as its steps would, given one by
  one at that time. No plan makes a sound season fail its audit.
- A move is a strike, and then a hang of the same name and weight.
- `--try` works out a plan's steps in the same way as recording them does. That it starts from the
  same season, and prints the same report, is only tested.
- The advised count of bricks fits the arbor, is the nearest to even, is the smaller in a tie, and
  would put the set in weight. No count is advised only if none would do. Choosing the sets that get
  advice is only tested.

### Keeping the season
The log holds records, each of which is one command's entries or a checkpoint.

- A change is confirmed only once the log has accepted it. A pipe's change and its arbor's go into one
  record, and so do all of a plan's or a move's entries.
- A command never exits with 1, 2 or 3 if the log accepted its change. If the log can't say whether it
  did, the command exits with 4. The proof takes the log's word for what happened.
- After any run of changes and checkpoints, replaying their records gives the rail and the history
  that were confirmed, and that season passes an audit. A checkpoint includes the change that was just
  saved. Handing a checkpoint to the log is only tested.
- When a command first reads the logbook, it stops unless the season begins with as many entries as the
  tally has, with the same digest, and warns if there are more. Once a change holds the log, it reads
  the tally again, and checks the season that it would add to against that count and digest. That
  other entries give another digest is only tested.
- The tally is made from all of the season's entries, and only once the log has accepted the last.
  Making it, and reading and writing its file, are only tested.
- `audit`, `status`, `out`, `changes`, `fit` and `plan --try` never open the logbook for writing.

### Questions and the audit
- A set is judged out of weight exactly when it's past its tolerance and no lockout covers the
  difference. `out` picks exactly those sets.
- `fit` judges that a set can take a piece exactly when it has no lockout, its batten can carry the
  piece, and some count of bricks would leave it in weight. Hanging the piece with the advised bricks
  is then accepted, if no name alike is on that pipe, and leaves the set in weight. That `fit` lists
  just those sets is only tested.
- `changes` picks exactly the set's entries since the opening that was asked for, in order. Its `then`
  is the set as the entries before that opening left it. It's refused only if there's no such set or
  opening, and otherwise always answers if the entries keep the rules.
- An audit passes exactly when each entry kept the rules in its turn, and the rail on record is just
  what the entries add up to. Otherwise it never exits with 0. Names alike don't count against it, and
  nor does a set that's out of weight. One that passes has gone through every entry that was read,
  once and in order.
- On a rail of any size, `out` has a row for every set that's out of weight, and `status` and the
  audit's closing table have one for every set. `status SET` has a line for every piece, and `changes`
  has one for every entry that it picked. A plan's closing list has every set that its entries name, in
  order. What each line says, including `OUT OF WEIGHT`, is only tested, as is printing it.

## What's only tested
`stet test --thorough --scripts` tries what follows, but nothing proves it.

- The files keep each confirmed record, and never part of one, and a restart replays them all in order.
  Every kind of entry, and a first and a second checkpoint, are tried under simulated kills, power cuts
  and disk failures. So are generated runs of entries and checkpoints, under the last two. Some changes
  and a checkpoint are also tried beside other commands.
- A plan or a move is there whole or not at all under those faults, no question sees part of a plan,
  and a refused plan makes no folder. test/plans.py runs the costliest plans of 10,000 steps through
  the built program, and kills and watches others.
- An entry really is absent after exit 3, and a restart keeps whatever a question showed with no
  warning.
- With any one file cut, zeroed, changed, missing or out of date between commands, the season is either
  all there or is refused and left as it is. A copy that was cut short is refused or warned of, unless
  it has the whole season.
- With any one file from another logbook, the confirmed entries are all there or the logbook is
  refused.
- If a file is damaged while a change waits its turn, so that a question is refused, the change is
  refused too, and leaves the files as they are. A change hides no loss if rail.0 is damaged at any of
  its file operations.
- The command line and a plan's file are read correctly. An option that's given twice, the wrong quotes
  and odd line breaks are refused, with the right line. `install`, `rerate`, `bricks`, `lockout`,
  `release` and `opening` become the right entries.
- A refused weighing gives the pipe's real load. That's tried with generated weights, up to the largest.
- The rest of each report is right, such as `fit`'s list, the audit's list of entries, and which entry a
  failed audit names. Reports are tried with 120 sets, and with 60 pieces on one set.
- The answers of `plan`, `status`, `out`, `changes`, `fit` and `audit` agree with a plain model's.
  test/season.py logs a season on some 80 sets through the built program, and kills it along the way.

The ranges of numbers, the form of names and the log's checksums are checked at run time, as they're
read.

## The code
- src/rigging has the rules, and can't reach the outside world. Its ledger.stet says what entries add
  up to, for the claims to compare the code with.
- src/journal keeps the season in its folder, and only it may change files. A question goes through
  reading.stet, and a change through logbook.stet.
- src/crew has the command's arguments, reports and messages. Its plans.stet reads a plan's file.
- src/scenes has the tests that run the whole program on a simulated machine, with a file for each
  subject. A module's own tests are beside it, and the scripts in test/ run the built program.

NOTES.md has the rules that must always hold, and the smaller ones that this page leaves out.
