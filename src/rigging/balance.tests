import ./lineset { Side }
import ./measures { PositiveWeight }
import ./samples { limits }

// A set with 100 lb of bricks on its arbor, and a tolerance of 15 lb.
fn carrying(weight: PositiveWeight) -> Lineset {
  Lineset.new(limits).after(:hang("drop", weight, 4))
}

fn locked(weight: PositiveWeight, heavy: Side, up_to: PositiveWeight) -> Balance {
  balance(carrying(weight).after(:lock_out(Lockout { show: "Hamlet", heavy, up_to })))
}

test "a difference of exactly the tolerance is in weight, on either side" {
  expect balance(carrying(115)) == :in_weight
  expect balance(carrying(115.1)) == :out_of_weight
  expect balance(carrying(85)) == :in_weight
  expect balance(carrying(84.9)) == :out_of_weight
}

test "a lockout covers its own side, up to its weight" {
  expect locked(150, :pipe, 50) == :locked_out
  expect locked(120, :pipe, 50) == :locked_out
  expect locked(150.1, :pipe, 50) == :out_of_weight
  expect locked(50, :arbor, 50) == :locked_out
  expect locked(49.9, :arbor, 50) == :out_of_weight
}

test "a lockout never covers the other side" {
  expect locked(80, :pipe, 50) == :out_of_weight
  expect locked(120, :arbor, 50) == :out_of_weight
}

test "a lockout doesn't narrow the tolerance" { expect locked(110, :pipe, 5) == :in_weight }
