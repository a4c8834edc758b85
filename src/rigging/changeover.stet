// Steps that join the season together or not at all. Most commands are a changeover of one step.
pub module

import ./ledger
import ./measures { BrickCount, Name, SetNumber }
import ./names
import ./season { Entry, Event, Refusal, Season }

pub type Step = log(Event) | move(Move)

// A piece is struck from one set, whose arbor loses `pulled` bricks, and is hung on another.
pub data Move { from: SetNumber, piece: Name, to: SetNumber, pulled: BrickCount, added: BrickCount }
  where from != to

pub fn Step.entry_count(self) -> Size {
  if self is :move(_) { 2 } else { 1 }
}

// The first step that the rules refuse, by its index.
pub data RefusedStep { index: Size, refusal: Refusal }

// The season as the steps would leave it.
pub fn outcome(season: Season, steps: [Step], at: Moment) -> Season fails RefusedStep {
  claim if succeeds { leads_to(season, steps, at, result) }
  claim if succeeds {
    result.entries.size == season.entries.size + steps.sum(step => step.entry_count())
  }

  claim if succeeds { is_replay_of(season, result) }

  // The outcome follows from the entries alone, and no changeover makes a season fail its audit.
  claim if ledger.adds_up(season) {
    match ledger.after_steps(season.entries, steps, at) {
      some(entries) => succeeds and result.entries == entries and ledger.adds_up(result)
      none => fails
    }
  }

  claim if fails RefusedStep(refused) { stops_at(season, steps, at, refused.index) }

  var draft = Draft { season, names: names.Index.new() }
  for index, step in steps {
    invariant leads_to(season, steps[..index], at, draft.season)
    invariant is_replay_of(season, draft.season)
    invariant if ledger.adds_up(season) {
      ledger.adds_up(draft.season)
        and ledger.after_steps(season.entries, steps[..index], at) == draft.season.entries
    }

    invariant draft.season.entries.size
      == season.entries.size + steps[..index].sum(done => done.entry_count())

    proof ledger.start_is_accepted(season.entries, steps, at, index + 1)
    draft.take_step(step, at) catch refusal { fail RefusedStep { index, refusal } }
  }

  take draft.season
}

type Draft { season: Season, names: names.Index }
  claim @names.covers(@season)

fn Draft.take_step(edit self, step: Step, at: Moment) fails Refusal {
  claim succeeds == accepts(old @season, step)
  claim if succeeds { is_taken(old @season, step, at, @season) }
  claim if ledger.adds_up(old @season) {
    match ledger.after_step((old @season).entries, step, at) {
      some(entries) => succeeds and @season.entries == entries and ledger.adds_up(@season)
      none => fails
    }
  }

  claim every start: Season {
    if succeeds and is_replay_of(start, old @season) { is_replay_of(start, @season) }
  }

  match step {
    :log(event) => @add(Entry { at, event })
    :move(Move { from, piece, to, pulled, added }) => {
      weight = @season.set(from).pieces.get(piece) else fail Refusal.by_set(from, :not_hung(piece))
      @add(Entry { at, event: :change(from, :strike(piece, -pulled)) })
      @add(Entry { at, event: :change(to, :hang(piece, weight, added)) })
    }
  }
}

fn Draft.add(edit self, entry: Entry) fails Refusal {
  claim succeeds == is_acceptable(old @season, entry.event)
  claim if succeeds { season.follows(old @season, entry, @season) }
  claim if ledger.adds_up(old @season) {
    match ledger.after_entry((old @season).entries, entry) {
      some(entries) => succeeds and @season.entries == entries and ledger.adds_up(@season)
      none => fails
    }
  }

  claim every start: Season {
    if succeeds and is_replay_of(start, old @season) { is_replay_of(start, @season) }
  }

  spec was = @season
  proof if ledger.adds_up(was) { ledger.accepts_what_is_new(was, entry) }
  @names.reserve(@season, entry.event)
  @season.apply(entry)
  proof if ledger.adds_up(was) { ledger.still_adds_up(was, entry, @season) }
  prove every start: Season {
    if is_replay_of(start, was) { is_replay_of(start, @season) }
  } by {
    still_a_replay(start, was, entry, @season)
  }
}

// Steps that the rules have accepted, and that the season doesn't show yet. Whoever holds one has
// to commit it or cancel it, on every path.
pub unique type Pending { pub readonly position: Size, pub readonly outcome: Season } must finish

pub fn begin(season: Season, steps: [Step], at: Moment) -> Pending fails RefusedStep {
  Pending { position: season.entries.size, outcome: outcome(season, steps, at) }
}

// The entries that the steps make.
pub fn Pending.entries(self) -> [Entry] { @outcome.entries[@position..] }

// This can't fail, so entries that have reached the journal always reach the season too.
pub fn Pending.commit(take self, edit season: Season) {
  // Otherwise it was worked out from an older state, and would undo what has been committed since.
  proved require @position == season.entries.size

  Pending { position: _, outcome: committed } = take self
  season = committed
}

pub fn Pending.cancel(take self) { Pending { position: _, outcome: _ } = take self }

// Given one by one, each step is accepted in its turn, and together they turn `was` into `now`.
pub spec fn leads_to(was: Season, steps: [Step], at: Moment, now: Season) -> Bool {
  last = steps.last() else return identical(now, was)
  any before: Season {
    leads_to(was, steps[..steps.size - 1], at, before)
      and accepts(before, last)
      and is_taken(before, last, at, now)
  }
}

// The steps before this one are accepted, and it isn't.
pub spec fn stops_at(was: Season, steps: [Step], at: Moment, index: Int) -> Bool {
  0 <= index < steps.size and any before: Season {
    leads_to(was, steps[..index], at, before) and not accepts(before, steps[index])
  }
}

// Replaying the entries that `now` has beyond those of `was` gives that very season.
pub spec fn is_replay_of(was: Season, now: Season) -> Bool {
  opaque
  was.entries.is_prefix_of(now.entries)
    and identical(season.replayed(was, now.entries[was.entries.size..]), some(now))
}

proof fn still_a_replay(start: Season, was: Season, entry: Entry, now: Season) {
  require is_replay_of(start, was), identical(was.with_entry(entry), some(now))
  require now.entries == was.entries + [entry]
  claim is_replay_of(start, now)

  prove now.entries[start.entries.size..] == was.entries[start.entries.size..] + [entry]
}

spec fn accepts(season: Season, step: Step) -> Bool {
  match step {
    :log(event) => is_acceptable(season, event)
    :move(move) => halves(season, move) is some((strike, hang))
      and is_acceptable(season, strike)
      and is_acceptable(season, hang)
  }
}

spec fn is_acceptable(season: Season, event: Event) -> Bool {
  season.allows(event) and not season.would_repeat_a_name(event)
}

// It's none if the piece isn't there to move.
spec fn halves(season: Season, move: Move) -> (Event, Event)? {
  weight = try (try season.sets.get(move.from)).pieces.get(move.piece)
  (
    :change(move.from, :strike(move.piece, -move.pulled)),
    :change(move.to, :hang(move.piece, weight, move.added)),
  )
}

spec fn is_taken(was: Season, step: Step, at: Moment, now: Season) -> Bool {
  match step {
    :log(event) => season.follows(was, Entry { at, event }, now)
    :move(move) => halves(was, move) is some((strike, hang)) and any between: Season {
      season.follows(was, Entry { at, event: strike }, between)
        and season.follows(between, Entry { at, event: hang }, now)
    }
  }
}
