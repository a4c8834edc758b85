// A season that's kept in a folder, as a write-ahead log.
pub module

import backoff
import error
import io
import rigging/changeover { RefusedStep, Step }
import rigging/season { Season }
import server/wal
import ./records
import ./tally { Tally }

const log_name = "rail"
const first_file: Text = "{log_name}.0"
const second_file: Text = "{log_name}.1"

// This is a few hundred entries. A season is too short to reach the log's own default.
const checkpoint_bytes = 16 * 1024

const longest_wait = 20s

pub type Trouble =
  | no_logbook
  | missing_file(name: Text)
  | lost_entries(found: Size, confirmed: Size)
  | other_entries(confirmed: Size)
  // It lacks entries that were confirmed when a change began to wait, as does its tally.
  | replaced
  | busy
  | unreadable(error.Error)
  | not_saved(error.Error)
  | maybe_saved(error.Error)  // The disk failed, and the entry couldn't be taken back out.

// While one is open, no other process can write to its folder's log.
pub unique type Logbook {
  pub readonly season: Season,
  folder: Path,
  log: wal.BlockingLog,
  turn: io.Lock?,
}

// If the steps that it's wanted for would be refused, it starts no logbook.
pub fn open_or_create(folder: Path, steps: [Step] = []) -> Logbook fails RefusedStep | Trouble {
  claim before open_log(_) { whole_season returned _ }

  season = whole_season(folder)
  if season.entries.is_empty() { _ = changeover.outcome(season, steps, Clock.now()) }
  open_log(folder)
}

pub fn open(folder: Path) -> Logbook fails Trouble {
  claim before open_log(_) { whole_season returned _ }

  _ = read(folder)
  book = open_log(folder)

  // The read may have seen a first entry that a failing disk has lost since.
  if book.season.entries.is_empty() { fail Trouble.no_logbook }
  book
}

// This makes any file that's missing, cuts off a broken end, and empties the file that seems older.
// So read the logbook first, or a mistyped folder would get a log of its own, and a damaged one
// would be written over.
fn open_log(folder: Path) -> Logbook fails Trouble {
  // The season that will be written to has all that was tallied by the time that the log was held.
  claim if succeeds { wal.open_blocking returned _ }
  claim if succeeds {
    after wal.open_blocking returned _ {
      any tally.load returned tallied { has_all(result.season, tallied) }
    }
  }

  turn = take_turn(folder)
  (season, log) = when_free(() => {
    var replayed = Season.new()
    var opened = wal.open_blocking(folder, log_name, saved => records.replay(edit replayed, saved))
    opened.set_checkpoint_size(checkpoint_bytes)
    (replayed, opened)
  })

  check_against(load_tally(folder), season)
  Logbook { season, folder, log, turn }
}

// The log has a lock of its own, but can't be waited for without being opened. So changes wait for
// the folder's, and one that had to wait reads the logbook again. It's none if there's no folder
// yet.
fn take_turn(folder: Path) -> io.Lock? fails Trouble {
  lock(folder, 0s) catch :busy {
    earlier = load_tally(folder)
    turn = lock(folder, longest_wait)
    (season, tallied) = checked_season(folder)
    check_against(earlier, season) catch _ { fail Trouble.replaced }
    if tallied is none and earlier is not none { tally.warn_of_none() }
    turn
  }
}

fn lock(folder: Path, wait: Duration) -> io.Lock? fails Trouble {
  io.Folder.open_to_edit(folder).lock(wait) catch e {
    if e.reason is :missing { return none }
    fail if e.reason is :busy { Trouble.busy } else { Trouble.unreadable(error.other("{e}")) }
  }
}

// Returns once all of the steps' entries are on disk, as one record.
pub fn Logbook.record(edit self, steps: [Step], at: Moment) fails RefusedStep | Trouble {
  claim if fails RefusedStep(refused) { changeover.stops_at(old @season, steps, at, refused.index) }
  claim if not (fails RefusedStep(_)) { wal.BlockingLog.append called }
  claim if succeeds { changeover.leads_to(old @season, steps, at, @season) }
  claim if fails { identical(@season, old @season) }
  claim if succeeds { wal.BlockingLog.append returned _ }
  claim if fails { wal.BlockingLog.append never returned _ }
  claim wal.BlockingLog.append.calls.size <= 1
  claim before wal.BlockingLog.append(_, saved) {
    any changeover.outcome returned now {
      changeover.leads_to(old @season, steps, at, now)
        and saved == records.encode_entries(now.entries[(old @season).entries.size..])
    }
  }

  claim every wal.BlockingLog.append failed e {
    if e.had_no_effect() { fails Trouble.not_saved(_) } else { fails Trouble.maybe_saved(_) }
  }

  // A checkpoint replaces every record before it, so it has to hold what was just saved.
  claim before records.encode_checkpoint(saved) {
    wal.BlockingLog.append returned _ and changeover.leads_to(old @season, steps, at, saved)
  }

  // A tally that ran ahead of the log would make a sound logbook look damaged.
  claim if succeeds { tally.save called }
  claim before tally.save(_, entries) {
    wal.BlockingLog.append returned _
      and any changeover.outcome returned now { entries == now.entries }
  }

  pending = changeover.begin(@season, steps, at)
  @log.append(records.encode_entries(pending.entries())) catch e {
    pending.cancel()
    fail if e.had_no_effect() { Trouble.not_saved(e) } else { Trouble.maybe_saved(e) }
  }

  pending.commit(edit @season)
  tally.save(@folder, @season.entries)

  // This comes after the commit, or the checkpoint would leave the entries out.
  @log.checkpoint_if_due(put => put(records.encode_checkpoint(@season)))
}

// Rebuilds the season without writing or locking anything.
pub fn read(folder: Path) -> Season fails Trouble {
  claim never uses files except [files.read]
  claim if succeeds { whole_season returned result }

  season = whole_season(folder)

  // A crash during the very first entry can leave a log with nothing in it.
  if season.entries.is_empty() { fail Trouble.no_logbook }
  season
}

// Reads as `read` does, but the season has no entries if there's no log.
pub fn whole_season(folder: Path) -> Season fails Trouble {
  claim if succeeds {
    any tally.load returned tallied { has_all(result, tallied) }
  }

  claim if succeeds and Log.line never called {
    any tally.load returned tallied { result.entries.size == (tallied?.entries else 0) }
  }

  (season, tallied) = checked_season(folder)
  found = season.entries.size
  match tallied?.entries {
    // A command was interrupted, or is still at work, so its entry may be only in memory.
    some(confirmed) => if found > confirmed { tally.warn_of_later_entries(confirmed) }

    // It isn't refused, since a logbook from before there were tallies has none, and nor has one
    // whose first entry was followed by a crash.
    none => if found > 0 { tally.warn_of_none() }
  }

  season
}

// Returns the season with its tally, and warns of nothing.
fn checked_season(folder: Path) -> (Season, Tally?) fails Trouble {
  // In the opposite order, an entry that's saved between the two would seem to have been lost.
  claim before wal.read(_, _, _) { tally.load returned _ }

  check_no_file_is_lost(folder)
  tallied = load_tally(folder)
  season = when_free(() => {
    var replayed = Season.new()
    wal.read(folder, log_name, saved => records.replay(edit replayed, saved))
    replayed
  }) catch :no_logbook {
    Season.new()
  }

  check_against(tallied, season)
  (season, tallied)
}

fn load_tally(folder: Path) -> Tally? fails Trouble {
  tally.load(folder) catch e { fail Trouble.unreadable(e) }
}

fn check_against(tallied: Tally?, season: Season) fails Trouble {
  claim succeeds == has_all(season, tallied)

  Tally { entries: confirmed, digest } = tallied else return
  found = season.entries.size
  if found < confirmed { fail Trouble.lost_entries(found, confirmed) }
  if digest is some(expected) and tally.digest(season.entries[..confirmed]) != expected {
    fail Trouble.other_entries(confirmed)
  }
}

// The season begins with the entries that were tallied, as far as the tally can tell.
spec fn has_all(season: Season, tallied: Tally?) -> Bool {
  Tally { entries, digest } = tallied else return true
  entries <= season.entries.size
    and (digest is none or digest == tally.digest(season.entries[..entries]))
}

// The log makes both of its files before it writes to either, and never removes one. Left to
// itself, it would read a lone file as no log at all, and yet write on after it.
fn check_no_file_is_lost(folder: Path) fails Trouble {
  for (file, other) in [(first_file, second_file), (second_file, first_file)] {
    // In the opposite order, a log that's started between the two looks would seem to lack a file.
    if size_of(folder, file) is some(size) and size > 0 and size_of(folder, other) is none {
      fail Trouble.missing_file(other)
    }
  }
}

// It's none if the file is missing.
fn size_of(folder: Path, file: Str) -> Int? fails Trouble {
  stat = io.stat("{folder}/{file}") catch e { fail Trouble.unreadable(error.other("{e}")) }
  stat?.size
}

// Another command holds the log for a few milliseconds, so this waits for a turn, for some 20 s.
fn when_free<T>(attempt: fn() -> T fails error.Error) -> T fails Trouble {
  backoff.retry(
    attempt,
    e => e.cause is :busy,
    max_attempts: 500,
    first_delay: 2ms,
    max_delay: 50ms,
  ) catch e {
    fail match e.cause {
      :missing => Trouble.no_logbook
      :busy => Trouble.busy
      else => Trouble.unreadable(e)
    }
  }
}
