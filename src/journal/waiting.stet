// Waiting for another command to finish with the logbook. Changes take turns by a lock on its
// folder, and any command tries again if it finds the log itself busy.
import backoff
import error
import io
import ./trouble { Trouble }

// After about this long, either wait gives up.
internal const longest_wait = 20s

// Each pause between two tries is shortened at random, by up to half.
const longest_pause = 50ms
const typical_pause = 40ms

// It's none if there's no folder yet.
internal fn lock_folder(folder: Path, wait: Duration) -> io.Lock? fails Trouble {
  io.Folder.open_to_edit(folder).lock(wait) catch e {
    if e.reason is :missing { return none }
    fail if e.reason is :busy { Trouble.busy } else { Trouble.unreadable(error.other("{e}")) }
  }
}

// The folder's lock doesn't rule out a busy log. A reader takes no lock, and has to start again if
// a checkpoint changes what it's reading. And a first `install`, or an earlier version, may hold
// the log without having locked the folder.
internal fn retry_while_busy<T>(attempt: fn() -> T fails error.Error) -> T fails Trouble {
  backoff.retry(
    attempt,
    e => e.cause is :busy,
    max_attempts: longest_wait.ms() / typical_pause.ms(),
    first_delay: 2ms,
    max_delay: longest_pause,
  ) catch e {
    fail match e.cause {
      :missing => Trouble.no_logbook
      :busy => Trouble.busy
      else => Trouble.unreadable(e)
    }
  }
}
