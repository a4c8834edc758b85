// The ways that reading a logbook, or recording in it, can fail.
pub module

import error

pub type Trouble =
  | no_logbook
  | missing_file(name: Text)
  | lost_entries(found: Size, confirmed: Size)
  | other_entries(confirmed: Size)
  // Entries that had been confirmed when a change began to wait are gone. The logbook looks sound
  // by itself, since its tally was replaced or removed too, as happens when a backup is restored.
  | replaced_while_waiting
  | busy
  | unreadable(error.Error)
  | not_saved(error.Error)
  | maybe_saved(error.Error)  // The disk failed, and the entry couldn't be taken back out.
