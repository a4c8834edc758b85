import ./forgeries { forged }
import ./lineset { Change, Lockout }
import ./measures { Limits }
import ./samples { limits }

// A season whose one set has two bricks, and whose history is an install and then this event.
fn with_two_bricks(event: Event) -> Season {
  forged([(1, Lineset.new(limits).after(:shift_bricks(2)))], [:install(1, limits), event])
}

test "an audit passes only if the entries lead to the rail on record" {
  audit(with_two_bricks(:change(1, :shift_bricks(2))), _ => {})
  expect audit(with_two_bricks(:change(1, :shift_bricks(3))), _ => {}) fails Discrepancy {
    position: none,
  }

  expect audit(with_two_bricks(:change(1, :shift_bricks(-1))), _ => {}) fails Discrepancy {
    position: some(1),
  }
}

test "an audit fails if a piece, a limit or a lockout differs, though the bricks agree" {
  unlogged = each(
    Change.hang("leko", 10, 0),
    :strike("drop", 0),
    :weigh("drop", 101, 0),
    :rerate(Limits { ..limits, tolerance: 16 }),
    :lock_out(Lockout { show: "Hamlet", heavy: :pipe, up_to: 50 }),
  )
  hang = Change.hang("drop", 100, 4)
  events: List<Event> = [:install(1, limits), :change(1, hang)]
  logged = Lineset.new(limits).after(hang)
  audit(forged([(1, logged)], events), _ => {})
  expect audit(forged([(1, logged.after(unlogged))], events), _ => {}) fails Discrepancy {
    position: none,
  }
}

test "an audit fails if a set is missing, extra or under another number" {
  bare = Lineset.new(limits)
  numbers = each(List<SetNumber>(), [1, 2], [2])
  season = forged(numbers.map(number => (number, bare)), [:install(1, limits)])
  expect audit(season, _ => {}) fails Discrepancy { position: none }
}
