// How many entries have been confirmed, kept in a file beside the log. The log can't tell that it
// has lost its end, since that looks just like a write that a crash cut short.
//
// The tally is saved after the entry, so it may be behind the log, but is never ahead of it.
import error
import io
import json { Json }

const file_name = "rail.tally"

data Tally { entries: Size }

Tally is Json { is_saved = true }

// It's none if the logbook has no tally.
internal fn load(folder: Path) -> Size? fails error.Error {
  saved = io.read("{folder}/{file_name}") catch e {
    if e.reason is :missing { return none }
    fail error.other("{e}")
  }

  tally = json.decode_saved<Tally>(saved) catch _ { fail error.other("{file_name} is damaged") }
  tally.entries
}

// The entries are on disk by now, and stay recorded whatever happens here. So a failure is only
// logged, and the next entry's tally makes up for it.
internal fn save(folder: Path, entries: Size) {
  io.save_private("{folder}/{file_name}", json.encode(Tally { entries })) catch e {
    Log.line("flyrail: the entry is recorded, but the logbook's tally may not be: {e}")
  }
}

internal fn warn_of_later_entries(tallied: Size) {
  Log.line("flyrail: a restart may lose what follows entry {tallied}, until a change is confirmed")
}

internal fn warn_of_none() {
  Log.line("flyrail: {file_name} is missing, so check that this logbook has its latest entries")
}
