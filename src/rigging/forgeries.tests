// Seasons that no run of the program could write, for tests of the audit.
pub module

import bytes { Bytes }
import ./lineset { Lineset }
import ./measures { SetNumber }
import ./season { Entry, Event, Season }

// This is saved just as a Season is, but its linesets needn't follow from its entries.
data Forgery { sets: Map<SetNumber, Lineset>, entries: List<Entry> }

Forgery is Bytes

pub fn forged(sets: [(SetNumber, Lineset)], events: [Event]) -> Season {
  entries = events.map(each => Entry { at: Moment.epoch(), event: each })
  forgery = Forgery { sets: Map.of_pairs(sets), entries }
  bytes.try_decode<Season>(bytes.encode(forgery)) else panic("it's well formed")
}
