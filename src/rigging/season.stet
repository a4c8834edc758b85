// The whole rail through a season: every lineset as it stands, and the entries that led there.
pub module

import bytes { Bytes }
import ./lineset { Change, Lineset, is_whole }
import ./measures { Limits, Name, SetNumber, are_alike }

pub type Event =
  | install(set: SetNumber, limits: Limits)
  | change(set: SetNumber, change: Change)
  | opening(show: Name)

// The set that the event is about.
pub fn Event.set(self) -> SetNumber? {
  match self {
    :install(number, _) | :change(number, _) => number
    :opening(_) => none
  }
}

// The time is only for people to read. An entry's place in the season is what orders it.
pub data Entry { at: Moment, event: Event }

pub type Season {
  pub readonly sets: Map<SetNumber, Lineset> = Map(),
  pub readonly entries: List<Entry> = [],
}

pub Season is Bytes

pub type Refusal =
  | no_such_set(SetNumber)
  | already_installed(SetNumber)
  | by_set(SetNumber, lineset.Refusal)
  | already_opened(Name)
  | no_opening(Name?)

pub fn Season.new() -> Season { Season {} }

pub fn Season.set(self, number: SetNumber) -> read Lineset fails Refusal {
  @sets.get(number) else fail Refusal.no_such_set(number)
}

pub fn Season.has_opened(self, show: Name) -> Bool {
  @entries.any(past => past.event == :opening(show))
}

// Checks the entry against the rules, and makes all of its change or none.
pub fn Season.apply(edit self, entry: Entry) fails Refusal {
  claim succeeds == (old self).allows(entry.event)
  claim if succeeds { follows(old self, entry, self) } else { identical(self, old self) }

  match entry.event {
    :install(number, limits) => {
      if @sets.has(number) { fail Refusal.already_installed(number) }
      @sets[number] = Lineset.new(limits)
    }
    :change(number, change) => {
      edit set = @sets.get(number) else fail Refusal.no_such_set(number)
      set.apply(change) catch reason { fail Refusal.by_set(number, reason) }
    }

    // A second opening would hide all that had changed since the first.
    :opening(show) => if @has_opened(show) { fail Refusal.already_opened(show) }
  }

  @entries.push(entry)
}

pub spec fn Season.allows(self, event: Event) -> Bool {
  match event {
    :install(number, _) => not @sets.has(number)
    :change(number, change) => @sets.get(number) is some(set) and set.allows(change)
    :opening(show) => every past in @entries { past.event != :opening(show) }
  }
}

// The event would open a show again, or hang a piece on its pipe again, under a name alike.
pub spec fn Season.would_repeat_a_name(self, event: Event) -> Bool {
  match event {
    :opening(show) => any past in @entries {
      past.event is :opening(opened) and are_alike(opened, show)
    }
    :change(number, :hang(piece, _, _)) => @sets.get(number) is some(set)
      and any hung, _ in set.pieces { are_alike(hung, piece) }
    else => false
  }
}

// The entry was added to the history and applied whole, and no other set was touched.
pub spec fn follows(was: Season, entry: Entry, now: Season) -> Bool {
  is_applied = match entry.event {
    :install(number, limits) => same_but(number, was, now)
      and now.sets.get(number) is some(set)
      and set.limits == limits
      and set.pieces.is_empty()
      and set.bricks == 0
      and set.lockout is none
    :change(number, change) => same_but(number, was, now)
      and was.sets.get(number) is some(before)
      and now.sets.get(number) is some(after)
      and is_whole(change, before, after)
    :opening(_) => identical(now.sets, was.sets)
  }

  is_applied and now.entries == was.entries + [entry]
}

spec fn same_but(number: SetNumber, was: Season, now: Season) -> Bool {
  every other: SetNumber {
    other == number or identical(now.sets.get(other), was.sets.get(other))
  }
}
