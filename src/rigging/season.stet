// The whole rail through a season: every lineset as it stands, and the entries that led there.
pub module

import bytes { Bytes }
import ./ledger
import ./lineset { Change, Lineset, is_whole }
import ./measures { Limits, Name, SetNumber, are_alike }

pub type Event =
  | install(set: SetNumber, limits: Limits)
  | change(set: SetNumber, change: Change)
  | opening(show: Name)

// The set that the event is about.
pub fn Event.set(self) -> SetNumber? {
  match self {
    :install(number, _) | :change(number, _) => number
    :opening(_) => none
  }
}

// The time is only for people to read. An entry's place in the season is what orders it.
pub data Entry { at: Moment, event: Event }

pub Entry is Bytes

pub type Season {
  pub readonly sets: Map<SetNumber, Lineset> = Map(),
  pub readonly entries: List<Entry> = [],
}

pub Season is Bytes

pub type Refusal =
  | no_such_set(SetNumber)
  | already_installed(SetNumber)
  | by_set(SetNumber, lineset.Refusal)
  | already_opened(Name)
  | no_opening(Name?)

pub fn Season.new() -> Season { Season {} }

pub fn Season.set(self, number: SetNumber) -> read Lineset fails Refusal {
  @sets.get(number) else fail Refusal.no_such_set(number)
}

pub fn Season.has_opened(self, show: Name) -> Bool {
  @entries.any(past => past.event is :opening(opened) and opened == show)
}

// Checks the entry against the rules, and makes all of its change or none.
pub fn Season.apply(edit self, entry: Entry) fails Refusal {
  claim succeeds == (old self).allows(entry.event)
  claim if succeeds { follows(old self, entry, self) } else { identical(self, old self) }

  match entry.event {
    :install(number, limits) => {
      if @sets.has(number) { fail Refusal.already_installed(number) }
      @sets[number] = Lineset.new(limits)
    }
    :change(number, change) => {
      edit set = @sets.get(number) else fail Refusal.no_such_set(number)
      set.apply(change) catch reason { fail Refusal.by_set(number, reason) }
    }

    // A second opening would hide all that had changed since the first.
    :opening(show) => if @has_opened(show) { fail Refusal.already_opened(show) }
  }

  @entries.push(entry)
}

// Applies entries that are read back from the journal. If one is refused, those before it stay.
pub fn Season.apply_all(edit self, entries: [Entry]) fails Refusal {
  claim if replayed(old self, entries) is some(now) { succeeds and identical(self, now) }
  claim if ledger.adds_up(old self) {
    succeeds == ledger.is_lawful(old @entries + entries)
      and if succeeds { ledger.adds_up(self) and @entries == old @entries + entries }
  }

  spec start = self
  for position, entry in entries {
    invariant identical(replayed(start, entries[..position]), some(self))
    invariant @entries == start.entries + entries[..position]
    invariant if ledger.adds_up(start) { ledger.adds_up(self) }

    proof start_is_replayed(start, entries, position + 1)
    proof ledger.start_is_lawful(start.entries + entries, start.entries.size + position + 1)
    prove @entries + [entry] == (start.entries + entries)[..start.entries.size + position + 1]
    spec was = self
    proof if ledger.adds_up(start) { ledger.accepts_what_is_lawful(was, entry) }
    @apply(entry)
    proof if ledger.adds_up(start) { ledger.still_adds_up(was, entry, self) }
  }
}

// The very season that applying each entry gives, or none if one is refused.
pub spec fn replayed(was: Season, entries: [Entry]) -> Season? {
  last = entries.last() else return was
  (try replayed(was, entries[..entries.size - 1])).with_entry(last)
}

// A claim can call this, as it can't `apply`.
pub fn Season.with_entry(self, entry: Entry) -> Season? {
  var season = copy self
  season.apply(entry) catch _ { return none }
  season
}

proof fn start_is_replayed(was: Season, entries: [Entry], count: Int) {
  require 0 <= count <= entries.size
  claim if replayed(was, entries) is not none { replayed(was, entries[..count]) is not none }
}

pub spec fn Season.allows(self, event: Event) -> Bool {
  match event {
    :install(number, _) => not @sets.has(number)
    :change(number, change) => @sets.get(number) is some(set) and set.allows(change)
    :opening(show) => every past in @entries { past.event != :opening(show) }
  }
}

// The event would open a show again, or hang a piece on its pipe again, under a name alike.
pub spec fn Season.would_repeat_a_name(self, event: Event) -> Bool {
  match event {
    :opening(show) => any past in @entries {
      past.event is :opening(opened) and are_alike(opened, show)
    }
    :change(number, :hang(piece, _, _)) => @sets.get(number) is some(set)
      and any hung, _ in set.pieces { are_alike(hung, piece) }
    else => false
  }
}

// The entry was added to the history and applied whole, and no other set was touched.
pub spec fn follows(was: Season, entry: Entry, now: Season) -> Bool {
  is_applied = match entry.event {
    :install(number, limits) => same_but(number, was, now)
      and now.sets.get(number) is some(set)
      and set.limits == limits
      and set.pieces.is_empty()
      and set.bricks == 0
      and set.lockout is none
    :change(number, change) => same_but(number, was, now)
      and was.sets.get(number) is some(before)
      and now.sets.get(number) is some(after)
      and is_whole(change, before, after)
    :opening(_) => identical(now.sets, was.sets)
  }

  is_applied and now.entries == was.entries + [entry]
}

spec fn same_but(number: SetNumber, was: Season, now: Season) -> Bool {
  every other: SetNumber {
    other == number or identical(now.sets.get(other), was.sets.get(other))
  }
}
