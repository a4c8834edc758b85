// The checks that a logbook still has its files, and all of its confirmed entries.
import error
import io
import rigging/season { Season }
import ./records { log_name }
import ./tally { Tally }
import ./trouble { Trouble }

const first_file: Text = "{log_name}.0"
const second_file: Text = "{log_name}.1"

internal fn load_tally(folder: Path) -> Tally? fails Trouble {
  tally.load(folder) catch e { fail Trouble.unreadable(e) }
}

internal fn check_against(tallied: Tally?, season: Season) fails Trouble {
  claim succeeds == has_all(season, tallied)

  Tally { entry_count: confirmed, digest } = tallied else return
  found = season.entries.size
  if found < confirmed { fail Trouble.lost_entries(found, confirmed) }
  if digest is some(expected) and tally.digest(season.entries[..confirmed]) != expected {
    fail Trouble.other_entries(confirmed)
  }
}

// The season begins with the entries that were tallied, as far as the tally can tell.
internal spec fn has_all(season: Season, tallied: Tally?) -> Bool {
  Tally { entry_count, digest } = tallied else return true
  entry_count <= season.entries.size
    and (digest is none or digest == tally.digest(season.entries[..entry_count]))
}

// The log makes both of its files before it writes to either, and never removes one. Left to
// itself, it would read a lone file as no log at all, and yet write on after it.
internal fn check_no_file_is_lost(folder: Path) fails Trouble {
  for (file, other) in [(first_file, second_file), (second_file, first_file)] {
    // In the opposite order, a log that's started between the two looks would seem to lack a file.
    if size_of(folder, file) is some(size) and size > 0 and size_of(folder, other) is none {
      fail Trouble.missing_file(other)
    }
  }
}

// It's none if the file is missing.
fn size_of(folder: Path, file: Str) -> Int? fails Trouble {
  stat = io.stat("{folder}/{file}") catch e { fail Trouble.unreadable(error.other("{e}")) }
  stat?.size
}
