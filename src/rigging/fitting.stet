// Where a new piece could hang.
pub module

import ./balance
import ./lineset { Lineset }
import ./measures { BrickCount, Limits, Name, PositiveWeight, Weight }

// The bricks to add with a piece of this weight, or to pull if it's negative, that leave the set
// nearest to even. It's none if the set can't take the piece and be in weight.
pub fn bricks_for(set: Lineset, weight: PositiveWeight) -> Int? {
  claim if result is some(added) { can_take(set, weight, set.bricks + added) }
  claim if result is none {
    every bricks: Int { not can_take(set, weight, bricks) }
  }

  if set.lockout is not none or weight > set.limits.rating - set.load { return none }
  load: Weight = set.load + weight
  bricks = nearest_count(set.limits, load)
  if (load - set.limits.brick * bricks).abs() > set.limits.tolerance { return none }
  bricks - set.bricks
}

// A tie goes to the smaller count.
fn nearest_count(limits: Limits, load: Weight) -> BrickCount {
  claim result <= limits.capacity
  claim every other: Int {
    if 0 <= other <= limits.capacity {
      gap(limits, load.units, result) <= gap(limits, load.units, other)
    }
  }

  whole = load.units / limits.brick.units
  if whole >= limits.capacity { return limits.capacity }
  rest = load.units % limits.brick.units
  if rest > limits.brick.units - rest { whole + 1 } else { whole }
}

spec fn can_take(set: Lineset, weight: PositiveWeight, bricks: Int) -> Bool {
  load = set.load.units + weight.units
  set.lockout is none
    and load <= set.limits.rating.units
    and 0 <= bricks <= set.limits.capacity
    and gap(set.limits, load, bricks) <= set.limits.tolerance.units
}

// In tenths of a pound.
spec fn gap(limits: Limits, load: Int, bricks: Int) -> Int {
  max(load - bricks * limits.brick.units, bricks * limits.brick.units - load)
}

// A crew that does as it was advised is never refused, and leaves the set in weight.
pub fn advice_is_safe(set: Lineset, piece: Name, weight: PositiveWeight) -> Bool {
  require not set.pieces.has(piece)
  claim result

  added = bricks_for(set, weight) else return true
  hung = set.after(:hang(piece, weight, added)) catch _ { return false }
  balance.balance(hung) is :in_weight
}
