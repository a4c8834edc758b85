// Opening a logbook for a change, and recording the change in its write-ahead log.
pub module

import io
import rigging/changeover { RefusedStep, Step }
import rigging/season { Season }
import server/wal
import ./checks { check_against, has_all, load_tally }
import ./reading
import ./records { log_name }
import ./tally
import ./trouble { Trouble }
import ./waiting

// This is a few hundred entries. A season is too short to reach the log's own default.
const checkpoint_bytes = 16 * 1024

// While one is open, no other process can write to its folder's log.
pub unique type Logbook {
  pub readonly season: Season,
  folder: Path,
  log: wal.BlockingLog,
  // Nothing reads this, but dropping it would unlock the folder, and let the next change begin.
  turn: io.Lock?,
}

// If the steps that it's wanted for would be refused, it starts no logbook.
pub fn open_or_create(folder: Path, steps: [Step]) -> Logbook fails RefusedStep | Trouble {
  claim before open_log(_) { reading.season_or_empty returned _ }

  season = reading.season_or_empty(folder)
  if season.entries.is_empty() { _ = changeover.outcome(season, steps, Clock.now()) }
  open_log(folder)
}

pub fn open(folder: Path) -> Logbook fails Trouble {
  claim before open_log(_) { reading.season_or_empty returned _ }

  _ = reading.existing_season(folder)
  book = open_log(folder)

  // The read may have seen a first entry that a failing disk has lost since.
  if book.season.entries.is_empty() { fail Trouble.no_logbook }
  book
}

// This makes any file that's missing, cuts off a broken end, and empties the file that seems older.
// So read the logbook first, or a mistyped folder would get a log of its own, and a damaged one
// would be written over.
fn open_log(folder: Path) -> Logbook fails Trouble {
  // The season that will be written to has all that was tallied by the time that the log was held.
  claim if succeeds { wal.open_blocking returned _ }
  claim if succeeds {
    after wal.open_blocking returned _ {
      any tally.load returned tallied { has_all(result.season, tallied) }
    }
  }

  turn = take_turn(folder)
  (season, log) = waiting.retry_while_busy(() => {
    var replayed = Season.new()
    var opened = wal.open_blocking(folder, log_name, saved => records.replay(edit replayed, saved))
    opened.set_checkpoint_size(checkpoint_bytes)
    (replayed, opened)
  })

  check_against(load_tally(folder), season)
  Logbook { season, folder, log, turn }
}

// The log has a lock of its own, but can't be waited for without being opened. So changes wait for
// the folder's, and one that had to wait reads the logbook again. It's none if there's no folder
// yet.
fn take_turn(folder: Path) -> io.Lock? fails Trouble {
  waiting.lock_folder(folder, 0s) catch :busy {
    earlier = load_tally(folder)
    turn = waiting.lock_folder(folder, waiting.longest_wait)
    (season, tallied) = reading.season_without_warnings(folder)
    check_against(earlier, season) catch _ { fail Trouble.replaced_while_waiting }
    if tallied is none and earlier is not none { tally.warn_of_none() }
    turn
  }
}

// Returns once all of the steps' entries are on disk, as one record.
pub fn Logbook.record(edit self, steps: [Step], at: Moment) fails RefusedStep | Trouble {
  claim if fails RefusedStep(refused) { changeover.stops_at(old @season, steps, at, refused.index) }
  claim if not (fails RefusedStep(_)) { wal.BlockingLog.append called }
  claim if succeeds { changeover.leads_to(old @season, steps, at, @season) }
  claim if fails { identical(@season, old @season) }
  claim if succeeds { wal.BlockingLog.append returned _ }
  claim if fails { wal.BlockingLog.append never returned _ }
  claim wal.BlockingLog.append.calls.size <= 1
  claim before wal.BlockingLog.append(_, saved) {
    any changeover.outcome returned now {
      changeover.leads_to(old @season, steps, at, now)
        and saved == records.encode_entries(now.entries[(old @season).entries.size..])
    }
  }

  claim every wal.BlockingLog.append failed e {
    if e.had_no_effect() { fails Trouble.not_saved(_) } else { fails Trouble.maybe_saved(_) }
  }

  // A checkpoint replaces every record before it, so it has to hold what was just saved.
  claim before records.encode_checkpoint(saved) {
    wal.BlockingLog.append returned _ and changeover.leads_to(old @season, steps, at, saved)
  }

  // A tally that ran ahead of the log would make a sound logbook look damaged.
  claim if succeeds { tally.save called }
  claim before tally.save(_, entries) {
    wal.BlockingLog.append returned _
      and any changeover.outcome returned now { entries == now.entries }
  }

  pending = changeover.begin(@season, steps, at)
  @log.append(records.encode_entries(pending.entries())) catch e {
    pending.cancel()
    fail if e.had_no_effect() { Trouble.not_saved(e) } else { Trouble.maybe_saved(e) }
  }

  pending.commit(edit @season)
  tally.save(@folder, @season.entries)

  // This comes after the commit, or the checkpoint would leave the entries out.
  @log.checkpoint_if_due(put => put(records.encode_checkpoint(@season)))
}
