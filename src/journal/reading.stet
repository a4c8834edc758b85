// Reading a logbook's season, without writing or locking anything. Each function here returns the
// whole season, checked against its tally. They differ in what they do if there's no logbook, and
// in whether they warn.
pub module

import rigging/season { Season }
import server/wal
import ./checks { check_against, check_no_file_is_lost, has_all, load_tally }
import ./records { log_name }
import ./tally { Tally }
import ./trouble { Trouble }
import ./waiting

// Fails if there's no logbook.
pub fn existing_season(folder: Path) -> Season fails Trouble {
  claim never uses files except [files.read]
  claim if succeeds { season_or_empty returned result }

  season = season_or_empty(folder)

  // A crash during the very first entry can leave a log with nothing in it.
  if season.entries.is_empty() { fail Trouble.no_logbook }
  season
}

// The season has no entries if there's no logbook. Warns if the tally is missing, or is behind.
pub fn season_or_empty(folder: Path) -> Season fails Trouble {
  claim if succeeds {
    any tally.load returned tallied { has_all(result, tallied) }
  }

  claim if succeeds and Log.line never called {
    any tally.load returned tallied { result.entries.size == (tallied?.entry_count else 0) }
  }

  (season, tallied) = season_without_warnings(folder)
  found = season.entries.size
  match tallied?.entry_count {
    // A command was interrupted, or is still at work, so its entry may be only in memory.
    some(confirmed) => if found > confirmed { tally.warn_of_later_entries(confirmed) }

    // It isn't refused, since a logbook from before there were tallies has none, and nor has one
    // whose first entry was followed by a crash.
    none => if found > 0 { tally.warn_of_none() }
  }

  season
}

// This is for a command that has read the logbook once already, and mustn't repeat its warnings.
// The season has no entries if there's no logbook.
internal fn season_without_warnings(folder: Path) -> (Season, Tally?) fails Trouble {
  // In the opposite order, an entry that's saved between the two would seem to have been lost.
  claim before wal.read(_, _, _) { tally.load returned _ }

  check_no_file_is_lost(folder)
  tallied = load_tally(folder)
  season = waiting.retry_while_busy(() => {
    var replayed = Season.new()
    wal.read(folder, log_name, saved => records.replay(edit replayed, saved))
    replayed
  }) catch :no_logbook {
    Season.new()
  }

  check_against(tallied, season)
  (season, tallied)
}
