// Waiting for another command to finish with the logbook.
import backoff
import error
import io
import ./trouble { Trouble }

internal const longest_wait = 20s

internal fn lock(folder: Path, wait: Duration) -> io.Lock? fails Trouble {
  io.Folder.open_to_edit(folder).lock(wait) catch e {
    if e.reason is :missing { return none }
    fail if e.reason is :busy { Trouble.busy } else { Trouble.unreadable(error.other("{e}")) }
  }
}

// Another command holds the log for a few milliseconds, so this waits for a turn, for some 20 s.
internal fn when_free<T>(attempt: fn() -> T fails error.Error) -> T fails Trouble {
  backoff.retry(
    attempt,
    e => e.cause is :busy,
    max_attempts: 500,
    first_delay: 2ms,
    max_delay: 50ms,
  ) catch e {
    fail match e.cause {
      :missing => Trouble.no_logbook
      :busy => Trouble.busy
      else => Trouble.unreadable(e)
    }
  }
}
