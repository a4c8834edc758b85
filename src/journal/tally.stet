// Which entries have been confirmed, kept in a file beside the log. The log can't tell that it has
// lost its end, since that looks just like a write that a crash cut short. Nor can it tell another
// logbook's file from its own.
//
// The tally is saved after the entry, so it may be behind the log, but is never ahead of it.
import bytes
import codec
import error
import io
import json { Json }
import sha256
import rigging/season { Entry }

const file_name = "rail.tally"

// A tally from an earlier version has no digest.
internal data Tally { entry_count: Size, digest: Text? }

Tally is Json {
  is_saved = true
  entry_count as "entries"
}

// This is of the entries and not of the log's files, so a checkpoint doesn't change it. It must
// never change for entries that have been logged, or their logbook would be called damaged.
internal fn digest(entries: [Entry]) -> Text {
  var hash = sha256.Sha256.new(), encoded = List<u8>()
  for entry in entries {
    encoded.clear()
    bytes.encode_to(entry, edit encoded)
    hash.add(encoded)
  }

  codec.hex(hash.digest())
}

// It's none if the logbook has no tally.
internal fn load(folder: Path) -> Tally? fails error.Error {
  saved = io.read("{folder}/{file_name}") catch e {
    if e.reason is :missing { return none }
    fail error.other("{e}")
  }

  json.decode_saved<Tally>(saved) catch _ { fail error.other("{file_name} is damaged") }
}

// The entries are on disk by now, and stay recorded whatever happens here. So a failure is only
// logged, and the next entry's tally makes up for it.
internal fn save(folder: Path, entries: [Entry]) {
  tally = Tally { entry_count: entries.size, digest: digest(entries) }
  io.save_private("{folder}/{file_name}", json.encode(tally)) catch e {
    Log.line("flyrail: the entry is recorded, but the logbook's tally may not be: {e}")
  }
}

internal fn warn_of_later_entries(tallied: Size) {
  Log.line("flyrail: a restart may lose what follows entry {tallied}, until a change is confirmed")
}

internal fn warn_of_none() {
  Log.line("flyrail: {file_name} is missing, so check that this logbook has its latest entries")
}
