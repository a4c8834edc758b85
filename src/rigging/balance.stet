// Whether a lineset is in weight.
pub module

import ./lineset { Lineset, Lockout }
import ./measures { Pounds, SetNumber }
import ./season { Season }

// A set is `locked_out` only while it's past its tolerance, and its lockout covers the difference.
pub type Balance = in_weight | locked_out | out_of_weight

pub fn arbor_weight(set: Lineset) -> Pounds { set.limits.brick * set.bricks }

// How much heavier the pipe is than the arbor. It's negative if the arbor is the heavier.
pub fn difference(set: Lineset) -> Pounds {
  claim result.units == pipe_over_arbor(set)

  set.load - arbor_weight(set)
}

pub fn balance(set: Lineset) -> Balance {
  claim (result is :in_weight) == is_within_tolerance(set)
  claim (result is :out_of_weight) == must_be_reported(set)

  // No lockout excuses a set that would run away in the direction that the crew wasn't told of.
  claim if result is :locked_out {
    set.lockout is some(lockout) and (lockout.heavy is :pipe) == (pipe_over_arbor(set) > 0)
  }

  gap = difference(set)
  if gap.abs() <= set.limits.tolerance { return :in_weight }
  if set.lockout is some(lockout) and covers(lockout, gap) { :locked_out } else { :out_of_weight }
}

pub fn sets_out_of_weight(season: Season) -> List<SetNumber> {
  claim every number, set in season.sets { result.has(number) == must_be_reported(set) }
  claim every number in result { season.sets.has(number) }

  var numbers = List<SetNumber>()
  for number, set in season.sets {
    if balance(set) is :out_of_weight { numbers.push(number) }
  }

  numbers
}

fn covers(lockout: Lockout, gap: Pounds) -> Bool {
  excess = if lockout.heavy is :pipe { gap } else { -gap }
  0 < excess <= lockout.up_to
}

// The rule as SPEC.md words it, in tenths of a pound, and from the pieces themselves.
pub spec fn must_be_reported(set: Lineset) -> Bool {
  is_covered = match set.lockout {
    some(Lockout { heavy: :pipe, up_to, .. }) => 0 <= pipe_over_arbor(set) <= up_to.units
    some(Lockout { heavy: :arbor, up_to, .. }) => -up_to.units <= pipe_over_arbor(set) <= 0
    none => false
  }

  not is_within_tolerance(set) and not is_covered
}

spec fn is_within_tolerance(set: Lineset) -> Bool {
  -set.limits.tolerance.units <= pipe_over_arbor(set) <= set.limits.tolerance.units
}

spec fn pipe_over_arbor(set: Lineset) -> Int {
  set.pieces.values().sum().units - set.bricks * set.limits.brick.units
}
