import bytes { Bytes }
import ./measures { Limits }
import ./season { Event }

// This is saved just as a Season is, but its linesets needn't follow from its entries.
data Forgery { sets: Map<SetNumber, Lineset>, entries: List<Entry> }

Forgery is Bytes

const limits = Limits { rating: 500, capacity: 10, brick: 25, tolerance: 15 }

// A season whose one set has two bricks, and whose history is an install and then this event.
fn forged(event: Event) -> Season {
  sets: Map<SetNumber, Lineset> = Map.of_pairs([(1, Lineset.new(limits).after(:reweight(2)))])
  events: List<Event> = [:install(1, limits), event]
  entries = events.map(each => Entry { at: Moment.epoch(), event: each })
  bytes.try_decode<Season>(bytes.encode(Forgery { sets, entries })) else panic("it's well formed")
}

test "an audit passes only if the entries lead to the rail on record" {
  audit(forged(:change(1, :reweight(2))), _ => {})
  expect audit(forged(:change(1, :reweight(3))), _ => {}) fails Discrepancy { position: none }
  expect audit(forged(:change(1, :reweight(-1))), _ => {}) fails Discrepancy { position: some(1) }
}
