import ./samples { limits }

fn with_drop() -> Lineset { Lineset.new(limits).after(:hang("drop", 100, 4)) }

test "a paired change moves the pipe and the arbor" {
  hung = with_drop().after(:hang("leko", 17.5, 1))
  expect (hung.load, hung.bricks) == (117.5, 5)

  struck = hung.after(:strike("drop", -4))
  expect (struck.load, struck.bricks) == (17.5, 1)
  expect struck.pieces.keys() == ["leko"]
}

test "a pair is refused if either half is" {
  expect with_drop().after(:hang("wall", 400.1, 1)) fails :over_rating(100, 500)
  expect with_drop().after(:hang("wall", 200, 7)) fails :over_capacity(4, 10)
  expect with_drop().after(:hang("drop", 10, 1)) fails :already_hung("drop")
  expect with_drop().after(:strike("drop", -5)) fails :too_few_bricks(4)
  expect with_drop().after(:strike("wall", -1)) fails :not_hung("wall")
}

test "a set can be loaded right up to its limits, and emptied" {
  full = with_drop().after(:hang("wall", 400, 6))
  expect (full.load, full.bricks) == (500, 10)
  expect full.after(:shift_bricks(-10)).bricks == 0
}

test "a weighing replaces one piece's weight, whether it's more, less or the same" {
  weight: PositiveWeight = each(0.1, 100, 482.5)
  weighed = with_drop().after(:hang("leko", 17.5, 1)).after(:weigh("drop", weight, -2))
  expect (weighed.load, weighed.bricks) == (weight + 17.5, 3)
  expect (weighed.pieces.size, weighed.pieces["drop"], weighed.pieces["leko"]) == (2, weight, 17.5)
  expect weighed.after(:strike("drop", 0)).load == 17.5
}

test "a weighing is refused for its piece, then the rating, then its bricks" {
  set = with_drop().after(:hang("leko", 17.5, 0))
  expect set.after(:weigh("Drop", 600, 7)) fails :not_hung("Drop")
  expect set.after(:weigh("drop", 482.6, 7)) fails :overloaded("drop", 482.6, 0.1, 500)
  expect set.after(:weigh("drop", 482.5, 7)) fails :over_capacity(4, 10)
  expect set.after(:weigh("drop", 50, -5)) fails :too_few_bricks(4)
}

test "huge numbers are refused, and don't overflow" {
  heaviest: PositiveWeight = 922_337_203_685_477_580.7
  expect with_drop().after(:hang("wall", heaviest, 0)) fails :over_rating(_, _)
  expect with_drop().after(:weigh("drop", heaviest, 0)) fails :overloaded(_, _, _, _)
  expect with_drop().after(:shift_bricks(Int.max_value())) fails :over_capacity(_, _)
  expect with_drop().after(:shift_bricks(Int.min_value())) fails :too_few_bricks(_)
}

test "a set can't be rerated below what it carries" {
  expect with_drop().after(:rerate(Limits { ..limits, rating: 99.9 })) fails :over_rating(100, 99.9)
  expect with_drop().after(:rerate(Limits { ..limits, capacity: 3 })) fails :over_capacity(4, 3)
  expect with_drop().after(:rerate(Limits { ..limits, rating: 100 })).limits.rating == 100
}

test "a set has one lockout at a time" {
  lockout = Lockout { show: "Hamlet", heavy: :pipe, up_to: 50 }
  locked = with_drop().after(:lock_out(lockout))
  expect locked.after(:shift_bricks(-1)).lockout == lockout
  expect locked.after(:lock_out(lockout)) fails :already_locked_out("Hamlet")
  expect locked.after(:release) == with_drop()
  expect with_drop().after(:release) fails :not_locked_out
}
