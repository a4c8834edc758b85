// One lineset: a pipe with pieces hung on it, and an arbor with bricks on it.
pub module

import bytes { Bytes }
import ./measures { BrickCount, Limits, Name, PositiveWeight, Weight }

pub type Lineset {
  pub readonly limits: Limits,
  pub readonly pieces: Map<Name, PositiveWeight> = Map(),
  pub readonly load: Weight = 0,
  pub readonly bricks: BrickCount = 0,
  pub readonly lockout: Lockout? = none,
}
  claim 0 <= @bricks <= @limits.capacity
  claim @load <= @limits.rating
  claim @load == @pieces.values().sum()

pub Lineset is Bytes

pub type Side = pipe | arbor

// Leave for a set to be heavy on one side, by up to a stated weight, for a show.
pub data Lockout { show: Name, heavy: Side, up_to: PositiveWeight }

// What the crew can do to a lineset. `bricks` go on the arbor, or come off it if it's negative. A
// pipe's change and its arbor's are one value, so that nothing can store or apply half of a pair.
pub type Change =
  | hang(piece: Name, weight: PositiveWeight, bricks: Int)
  | strike(piece: Name, bricks: Int)
  | shift_bricks(bricks: Int)
  | rerate(Limits)
  | lock_out(Lockout)
  | release
  | weigh(piece: Name, weight: PositiveWeight, bricks: Int)

// Logbooks have this case under its first name.
pub Change is Bytes { shift_bricks as "reweight" }

pub type Refusal =
  | over_rating(load: Weight, rating: Weight)
  // A weighing has found that the pipe already carries `excess` more than its rating.
  | overloaded(piece: Name, weight: PositiveWeight, excess: PositiveWeight, rating: Weight)
  | over_capacity(bricks: BrickCount, capacity: BrickCount)
  | too_few_bricks(bricks: BrickCount)
  | already_hung(piece: Name)
  | not_hung(piece: Name)
  | already_locked_out(show: Name)
  | not_locked_out

pub fn Lineset.new(limits: Limits) -> Lineset {
  claim result.limits == limits and result.pieces.is_empty() and result.bricks == 0
  claim result.lockout is none

  Lineset { limits }
}

// Returns the set as the whole change leaves it, or fails with a Refusal.
pub fn Lineset.after(self, change: Change) -> Lineset fails Refusal {
  claim succeeds == @allows(change)
  claim if succeeds { is_whole(change, self, result) }

  var set = copy self
  set.apply(change)
  set
}

// Makes the whole change or none of it. It's made in place, since a plan may bring thousands.
pub fn Lineset.apply(edit self, change: Change) fails Refusal {
  claim succeeds == (old self).allows(change)
  claim if succeeds { is_whole(change, old self, self) } else { identical(self, old self) }

  match change {
    :hang(piece, weight, bricks) => @hang(piece, weight, bricks)
    :strike(piece, bricks) => @strike(piece, bricks)
    :shift_bricks(bricks) => @bricks = @bricks_after(bricks)
    :rerate(limits) => @rerate(limits)
    :lock_out(lockout) => @lock_out(lockout)
    :release => @release()
    :weigh(piece, weight, bricks) => @weigh(piece, weight, bricks)
  }
}

fn Lineset.hang(edit self, piece: Name, weight: PositiveWeight, bricks: Int) {
  if @pieces.has(piece) { fail Refusal.already_hung(piece) }
  if weight > @limits.rating - @load { fail Refusal.over_rating(@load, @limits.rating) }
  @bricks = @bricks_after(bricks)
  @pieces[piece] = weight
  @load += weight
}

fn Lineset.strike(edit self, piece: Name, bricks: Int) {
  weight = @pieces.get(piece) else fail Refusal.not_hung(piece)
  @bricks = @bricks_after(bricks)
  @load -= weight
  _ = @pieces.swap_remove(piece)
}

fn Lineset.weigh(edit self, piece: Name, weight: PositiveWeight, bricks: Int) {
  on_record = @pieces.get(piece) else fail Refusal.not_hung(piece)
  other_load = @load - on_record
  room = @limits.rating - other_load
  if weight > room {
    fail Refusal.overloaded(piece, weight, weight - room, @limits.rating)
  }

  @bricks = @bricks_after(bricks)
  @pieces[piece] = weight
  @load = other_load + weight
}

fn Lineset.rerate(edit self, limits: Limits) {
  if @load > limits.rating { fail Refusal.over_rating(@load, limits.rating) }
  if @bricks > limits.capacity { fail Refusal.over_capacity(@bricks, limits.capacity) }
  @limits = limits
}

fn Lineset.lock_out(edit self, lockout: Lockout) {
  if @lockout is some(standing) { fail Refusal.already_locked_out(standing.show) }
  @lockout = lockout
}

fn Lineset.release(edit self) {
  if @lockout is none { fail Refusal.not_locked_out }
  @lockout = none
}

fn Lineset.bricks_after(self, added: Int) -> BrickCount {
  if added < -@bricks { fail Refusal.too_few_bricks(@bricks) }
  if added > @limits.capacity - @bricks { fail Refusal.over_capacity(@bricks, @limits.capacity) }
  @bricks + added
}

// The old weight leaves no trace: a weighing is accepted just when striking the piece and hanging
// it at its new weight would be, and leaves the same set.
pub fn weighing_matches_rehanging(
  set: Lineset,
  piece: Name,
  weight: PositiveWeight,
  bricks: Int,
) -> Bool {
  claim result

  weighed: Lineset? = set.after(:weigh(piece, weight, bricks)) catch _ { none }
  rehung: Lineset? = set.after(:strike(piece, 0)).after(:hang(piece, weight, bricks)) catch _ {
    none
  }

  weighed == rehung
}

// A change is refused only for one of these reasons.
pub spec fn Lineset.allows(self, change: Change) -> Bool {
  match change {
    :hang(piece, weight, bricks) => not @pieces.has(piece)
      and @load.units + weight.units <= @limits.rating.units
      and 0 <= @bricks + bricks <= @limits.capacity
    :strike(piece, bricks) => @pieces.has(piece) and 0 <= @bricks + bricks <= @limits.capacity
    :shift_bricks(bricks) => 0 <= @bricks + bricks <= @limits.capacity
    :rerate(limits) => @load <= limits.rating and @bricks <= limits.capacity
    :lock_out(_) => @lockout is none
    :release => @lockout is not none
    :weigh(piece, weight, bricks) => @pieces.get(piece) is some(on_record)
      and @load.units - on_record.units + weight.units <= @limits.rating.units
      and 0 <= @bricks + bricks <= @limits.capacity
  }
}

// All of the change was made, to both the pipe and the arbor, and nothing else was.
pub spec fn is_whole(change: Change, was: Lineset, now: Lineset) -> Bool {
  pipe_is_right = match change {
    :hang(piece, weight, _) => now.pieces.get(piece) == weight
      and same_but(piece, was, now)
      and now.load.units == was.load.units + weight.units
    :strike(piece, _) => not now.pieces.has(piece)
      and same_but(piece, was, now)
      and was.pieces.get(piece) is some(weight)
      and now.load.units == was.load.units - weight.units
    :weigh(piece, weight, _) => now.pieces.get(piece) == weight
      and same_but(piece, was, now)
      and was.pieces.get(piece) is some(on_record)
      and now.load.units == was.load.units - on_record.units + weight.units
    else => identical(now.pieces, was.pieces) and now.load == was.load
  }

  added = match change {
    :hang(_, _, bricks) | :strike(_, bricks) | :shift_bricks(bricks) | :weigh(_, _, bricks) =>
      bricks
    else => 0
  }

  lockout_is_right = match change {
    :lock_out(lockout) => now.lockout == lockout
    :release => now.lockout is none
    else => now.lockout == was.lockout
  }

  limits = if change is :rerate(new_limits) { new_limits } else { was.limits }
  pipe_is_right and lockout_is_right and now.bricks == was.bricks + added and now.limits == limits
}

spec fn same_but(piece: Name, was: Lineset, now: Lineset) -> Bool {
  every other: Name {
    other == piece or now.pieces.get(other) == was.pieces.get(other)
  }
}
