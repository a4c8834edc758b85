// What a season's entries add up to, worked out from the entries alone. Only claims use this. It
// checks the code that replays a season, so it must never call that code.
pub module

import ./changeover { Step }
import ./lineset { Change, Lineset, Lockout }
import ./measures { Limits, Name, PositiveWeight, SetNumber, are_alike }
import ./season { Entry, Event, Season }

// One set's account. The load is in tenths of a pound.
pub spec data Account {
  limits: Limits,
  pieces: SpecMap<Name, PositiveWeight>,
  load: Int,
  bricks: Int,
  lockout: Lockout?,
}

// It's none if the entries never install the set.
pub spec fn account(entries: [Entry], number: SetNumber) -> Account? {
  last = entries.last() else return none
  before = account(entries[..entries.size - 1], number)
  match last.event {
    :install(set, limits) if set == number => Account {
      limits,
      pieces: SpecMap<Name, PositiveWeight>(),
      load: 0,
      bricks: 0,
      lockout: none,
    }
    :change(set, change) if set == number => changed(try before, change)
    else => before
  }
}

spec fn changed(was: Account, change: Change) -> Account {
  match change {
    :hang(piece, weight, bricks) => Account {
      ..was,
      pieces: was.pieces.with_entry(piece, weight),
      load: was.load + weight.units,
      bricks: was.bricks + bricks,
    }
    :strike(piece, bricks) => Account {
      ..was,
      pieces: was.pieces.without(piece),
      load: was.load - (was.pieces.get(piece)?.units else 0),
      bricks: was.bricks + bricks,
    }
    :shift_bricks(bricks) => Account { ..was, bricks: was.bricks + bricks }
    :rerate(limits) => Account { ..was, limits }
    :lock_out(lockout) => Account { ..was, lockout }
    :release => Account { ..was, lockout: none }
    :weigh(piece, weight, bricks) => Account {
      ..was,
      pieces: was.pieces.with_entry(piece, weight),
      load: was.load - (was.pieces.get(piece)?.units else 0) + weight.units,
      bricks: was.bricks + bricks,
    }
  }
}

// Each entry kept the rules in its turn.
pub spec fn is_lawful(entries: [Entry]) -> Bool {
  last = entries.last() else return true
  earlier = entries[..entries.size - 1]
  is_lawful(earlier) and may_follow(earlier, last.event)
}

spec fn may_follow(earlier: [Entry], event: Event) -> Bool {
  match event {
    :install(number, _) => account(earlier, number) is none
    :change(number, change) => account(earlier, number) is some(was)
      and is_possible(was, change)
      and is_within_limits(changed(was, change))
    :opening(show) => every past in earlier { past.event != :opening(show) }
  }
}

spec fn is_possible(was: Account, change: Change) -> Bool {
  match change {
    :hang(piece, _, _) => not was.pieces.has(piece)
    :strike(piece, _) | :weigh(piece, _, _) => was.pieces.has(piece)
    :shift_bricks(_) | :rerate(_) => true
    :lock_out(_) => was.lockout is none
    :release => was.lockout is not none
  }
}

spec fn is_within_limits(set: Account) -> Bool {
  0 <= set.bricks <= set.limits.capacity and set.load <= set.limits.rating.units
}

// The entries that there are once the steps have been given one by one, or none if one is refused.
pub spec fn after_steps(entries: [Entry], steps: [Step], at: Moment) -> [Entry]? {
  last = steps.last() else return entries
  after_step(try after_steps(entries, steps[..steps.size - 1], at), last, at)
}

pub spec fn after_step(entries: [Entry], step: Step, at: Moment) -> [Entry]? {
  match step {
    :log(event) => after_entry(entries, Entry { at, event })
    :move(move) => {
      weight = try (try account(entries, move.from)).pieces.get(move.piece)
      strike = Entry { at, event: :change(move.from, :strike(move.piece, -move.pulled)) }
      hang = Entry { at, event: :change(move.to, :hang(move.piece, weight, move.added)) }
      after_entry(try after_entry(entries, strike), hang)
    }
  }
}

pub spec fn after_entry(entries: [Entry], entry: Entry) -> [Entry]? {
  if not may_follow(entries, entry.event) or repeats_a_name(entries, entry.event) { return none }
  entries + [entry]
}

spec fn repeats_a_name(earlier: [Entry], event: Event) -> Bool {
  match event {
    :opening(show) => any past in earlier {
      past.event is :opening(opened) and are_alike(opened, show)
    }
    :change(number, :hang(piece, _, _)) => account(earlier, number) is some(was)
      and any hung: Name { was.pieces.has(hung) and are_alike(hung, piece) }
    else => false
  }
}

// The set is just as its account has it, or else there's neither.
pub spec fn matches(set: Lineset?, expected: Account?) -> Bool {
  some(due) = expected else return set is none
  set is some(actual)
    and actual.limits == due.limits
    and actual.load.units == due.load
    and actual.bricks == due.bricks
    and actual.lockout == due.lockout
    and every piece: Name { actual.pieces.get(piece) == due.pieces.get(piece) }
}

// The season's entries are lawful, and its rail is just what they add up to.
pub spec fn adds_up(season: Season) -> Bool {
  is_lawful(season.entries) and every number: SetNumber {
    matches(season.sets.get(number), account(season.entries, number))
  }
}

// The rules accept just the entries that are lawful.
pub proof fn accepts_what_is_lawful(season: Season, entry: Entry) {
  require adds_up(season)
  claim season.allows(entry.event) == is_lawful(season.entries + [entry])
}

// A new entry also has to keep the rule against names alike.
pub proof fn accepts_what_is_new(season: Season, entry: Entry) {
  require adds_up(season)
  claim (season.allows(entry.event) and not season.would_repeat_a_name(entry.event))
    == (after_entry(season.entries, entry) is not none)

  accepts_what_is_lawful(season, entry)
  prove season.would_repeat_a_name(entry.event) == repeats_a_name(season.entries, entry.event)
}

// No accepted entry makes a season fail its audit.
pub proof fn still_adds_up(was: Season, entry: Entry, now: Season) {
  require adds_up(was), was.allows(entry.event), season.follows(was, entry, now)
  claim adds_up(now)

  accepts_what_is_lawful(was, entry)
}

pub proof fn start_is_lawful(entries: [Entry], count: Int) {
  require 0 <= count <= entries.size
  claim if is_lawful(entries) { is_lawful(entries[..count]) }
}

pub proof fn start_is_accepted(entries: [Entry], steps: [Step], at: Moment, count: Int) {
  require 0 <= count <= steps.size
  claim if after_steps(entries, steps, at) is not none {
    after_steps(entries, steps[..count], at) is not none
  }
}

pub proof fn only_one_rail_adds_up(known: Season, other: Season) {
  require adds_up(known), other.entries == known.entries
  claim adds_up(other) == (other.sets == known.sets)
}
