import ./lineset { Lockout }
import ./samples

// The tolerance is half a brick, so that a tie is still in weight.
const limits = Limits { ..samples.limits, tolerance: 12.5 }

test "the advice is the nearest count of bricks, and the smaller in a tie" {
  empty = Lineset.new(limits)
  expect bricks_for(empty, 112.4) == 4
  expect bricks_for(empty, 112.5) == 4
  expect bricks_for(empty, 112.6) == 5
  expect bricks_for(empty.after(:shift_bricks(6)), 100) == -2
}

test "the rating, the arbor, the tolerance and a lockout can each rule a set out" {
  expect bricks_for(Lineset.new(Limits { ..limits, rating: 100 }), 100) == 4
  expect bricks_for(Lineset.new(Limits { ..limits, rating: 100 }), 100.1) is none
  expect bricks_for(Lineset.new(limits), 262.5) == 10
  expect bricks_for(Lineset.new(limits), 262.6) is none
  expect bricks_for(Lineset.new(Limits { ..limits, tolerance: 5 }), 110) is none

  lockout = Lockout { show: "Hamlet", heavy: :pipe, up_to: 50 }
  expect bricks_for(Lineset.new(limits).after(:lock_out(lockout)), 100) is none
}
