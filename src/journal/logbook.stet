// A season that's kept in a folder, as a write-ahead log.
pub module

import backoff
import error
import io
import rigging/season { Entry, Refusal, Season }
import server/wal
import ./records

const log_name = "rail"
const first_file: Text = "{log_name}.0"
const second_file: Text = "{log_name}.1"

// This is a few hundred entries. A season is too short to reach the log's own default.
const checkpoint_bytes = 16 * 1024

pub type Trouble =
  | no_logbook
  | missing_file(name: Text)
  | busy
  | unreadable(error.Error)
  | not_saved(error.Error)
  | maybe_saved(error.Error)  // The disk failed, and the entry couldn't be taken back out.

// While one is open, no other process can write to its folder's log.
pub unique type Logbook { pub readonly season: Season, log: wal.BlockingLog }

pub fn open_or_create(folder: Path) -> Logbook fails Trouble {
  check_no_file_is_lost(folder)
  when_free(() => {
    var season = Season.new()
    var log = wal.open_blocking(folder, log_name, saved => records.replay(edit season, saved))
    log.set_checkpoint_size(checkpoint_bytes)
    Logbook { season, log }
  })
}

// This looks before it opens, so that a mistyped folder doesn't get a log of its own.
pub fn open(folder: Path) -> Logbook fails Trouble {
  if size_of(folder, first_file) is none and size_of(folder, second_file) is none {
    fail Trouble.no_logbook
  }

  book = open_or_create(folder)
  if book.season.entries.is_empty() { fail Trouble.no_logbook }
  book
}

// Returns once the entry is on disk.
pub fn Logbook.record(edit self, entry: Entry) fails Refusal | Trouble {
  claim if succeeds { season.follows(old @season, entry, @season) }
  claim if fails { identical(@season, old @season) }
  claim if succeeds { wal.BlockingLog.append returned _ }
  claim if fails { wal.BlockingLog.append never returned _ }
  claim wal.BlockingLog.append.calls.size <= 1
  claim before wal.BlockingLog.append(_, saved) {
    (old @season).allows(entry.event) and saved == records.encode_entry(entry)
  }

  claim every wal.BlockingLog.append failed e {
    if e.had_no_effect() { fails Trouble.not_saved(_) } else { fails Trouble.maybe_saved(_) }
  }

  // A checkpoint replaces every record before it, so it has to hold the entry that was just saved.
  claim before records.encode_checkpoint(saved) {
    wal.BlockingLog.append returned _ and season.follows(old @season, entry, saved)
  }

  pending = @season.begin(entry)
  @log.append(records.encode_entry(pending.entry)) catch e {
    pending.cancel()
    fail if e.had_no_effect() { Trouble.not_saved(e) } else { Trouble.maybe_saved(e) }
  }

  @season.commit(take pending)

  // This comes after the commit, or the checkpoint would leave the entry out.
  @log.checkpoint_if_due(put => put(records.encode_checkpoint(@season)))
}

// Rebuilds the season without writing or locking anything.
pub fn read(folder: Path) -> Season fails Trouble {
  claim never uses files except [files.read]

  check_no_file_is_lost(folder)
  season = when_free(() => {
    var replayed = Season.new()
    wal.read(folder, log_name, saved => records.replay(edit replayed, saved))
    replayed
  })

  // A crash during the very first entry can leave a log with nothing in it.
  if season.entries.is_empty() { fail Trouble.no_logbook }
  season
}

// The log makes both of its files before it writes to either, and never removes one. Left to
// itself, it would read a lone file as no log at all, and yet write on after it.
fn check_no_file_is_lost(folder: Path) fails Trouble {
  for (file, other) in [(first_file, second_file), (second_file, first_file)] {
    // In the opposite order, a log that's started between the two looks would seem to lack a file.
    if size_of(folder, file) is some(size) and size > 0 and size_of(folder, other) is none {
      fail Trouble.missing_file(other)
    }
  }
}

// It's none if the file is missing.
fn size_of(folder: Path, file: Str) -> Int? fails Trouble {
  stat = io.stat("{folder}/{file}") catch e { fail Trouble.unreadable(error.other("{e}")) }
  stat?.size
}

// Another command holds the log for a few milliseconds, so this waits for a turn, for some 20 s.
fn when_free<T>(attempt: fn() -> T fails error.Error) -> T fails Trouble {
  backoff.retry(
    attempt,
    e => e.cause is :busy,
    max_attempts: 500,
    first_delay: 2ms,
    max_delay: 50ms,
  ) catch e {
    fail match e.cause {
      :missing => Trouble.no_logbook
      :busy => Trouble.busy
      else => Trouble.unreadable(e)
    }
  }
}
