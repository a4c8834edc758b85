// The ways that reading a logbook, or recording in it, can fail.
pub module

import error

pub type Trouble =
  | no_logbook
  | missing_file(name: Text)
  | lost_entries(found: Size, confirmed: Size)
  | other_entries(confirmed: Size)
  // It lacks entries that were confirmed when a change began to wait, as does its tally.
  | replaced
  | busy
  | unreadable(error.Error)
  | not_saved(error.Error)
  | maybe_saved(error.Error)  // The disk failed, and the entry couldn't be taken back out.
