// Where a new piece could hang, and how many bricks a set needs.
pub module

import ./balance
import ./lineset { Lineset }
import ./measures { BrickCount, Limits, Name, PositiveWeight, Weight }

// The bricks to add with a piece of this weight, or to pull if it's negative, that leave the set
// nearest to even. It's none if the set can't take the piece and be in weight.
pub fn bricks_for(set: Lineset, weight: PositiveWeight) -> Int? {
  claim if result is some(added) { can_take(set, weight, set.bricks + added) }
  claim if result is none {
    every bricks: Int { not can_take(set, weight, bricks) }
  }

  if set.lockout is not none or weight > set.limits.rating - set.load { return none }
  bricks_to_balance(set, set.load + weight)
}

// The bricks to add, or to pull if it's negative, that leave the set nearest to even under this
// load. It's none if no count that fits the arbor would be in weight.
pub fn bricks_to_balance(set: Lineset, load: Weight) -> Int? {
  claim if result is some(added) {
    balances(set.limits, load.units, set.bricks + added)
      and is_nearest(set.limits, load.units, set.bricks + added)
  }

  claim if result is none {
    every bricks: Int { not balances(set.limits, load.units, bricks) }
  }

  bricks = nearest_count(set.limits, load)
  if (load - set.limits.brick * bricks).abs() > set.limits.tolerance { return none }
  bricks - set.bricks
}

fn nearest_count(limits: Limits, load: Weight) -> BrickCount {
  claim result <= limits.capacity
  claim is_nearest(limits, load.units, result)

  whole = load.units / limits.brick.units
  if whole >= limits.capacity { return limits.capacity }
  rest = load.units % limits.brick.units
  if rest > limits.brick.units - rest { whole + 1 } else { whole }
}

spec fn can_take(set: Lineset, weight: PositiveWeight, bricks: Int) -> Bool {
  load = set.load.units + weight.units
  set.lockout is none and load <= set.limits.rating.units and balances(set.limits, load, bricks)
}

spec fn balances(limits: Limits, load: Int, bricks: Int) -> Bool {
  0 <= bricks <= limits.capacity and gap(limits, load, bricks) <= limits.tolerance.units
}

// A tie goes to the smaller count.
spec fn is_nearest(limits: Limits, load: Int, bricks: Int) -> Bool {
  every other: Int {
    if 0 <= other <= limits.capacity {
      gap(limits, load, bricks) < gap(limits, load, other)
        or (gap(limits, load, bricks) == gap(limits, load, other) and bricks <= other)
    }
  }
}

// In tenths of a pound.
spec fn gap(limits: Limits, load: Int, bricks: Int) -> Int {
  max(load - bricks * limits.brick.units, bricks * limits.brick.units - load)
}

// A crew that does as it was advised is never refused, and leaves the set in weight.
pub fn advice_is_safe(set: Lineset, piece: Name, weight: PositiveWeight) -> Bool {
  require not set.pieces.has(piece)
  claim result

  added = bricks_for(set, weight) else return true
  hung = set.after(:hang(piece, weight, added)) catch _ { return false }
  balance.balance(hung) is :in_weight
}

// The same goes for a set as it stands.
pub fn rebalancing_is_safe(set: Lineset) -> Bool {
  claim result

  added = bricks_to_balance(set, set.load) else return true
  rebalanced = set.after(:shift_bricks(added)) catch _ { return false }
  balance.balance(rebalanced) is :in_weight
}
