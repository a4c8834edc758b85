// Steps that join the season together or not at all. Most commands are a changeover of one step.
pub module

import ./measures { BrickCount, Name, SetNumber }
import ./names
import ./season { Entry, Event, Refusal, Season }

pub type Step = log(Event) | move(Move)

// A piece is struck from one set, whose arbor loses `pulled` bricks, and is hung on another.
pub data Move { from: SetNumber, piece: Name, to: SetNumber, pulled: BrickCount, added: BrickCount }
  where from != to

pub fn Step.entry_count(self) -> Size {
  if self is :move(_) { 2 } else { 1 }
}

// The first step that the rules refuse, by its index.
pub data RefusedStep { index: Size, refusal: Refusal }

// The season as the steps would leave it.
pub fn outcome(season: Season, steps: [Step], at: Moment) -> Season fails RefusedStep {
  claim if succeeds { leads_to(season, steps, at, result) }
  claim if succeeds {
    result.entries.size == season.entries.size + steps.sum(step => step.entry_count())
  }

  claim if fails RefusedStep(refused) { stops_at(season, steps, at, refused.index) }

  var draft = Draft { season, names: names.Index.new() }
  for index, step in steps {
    draft.take_step(step, at) catch refusal { fail RefusedStep { index, refusal } }
  }

  take draft.season
}

type Draft { season: Season, names: names.Index }

fn Draft.take_step(edit self, step: Step, at: Moment) fails Refusal {
  match step {
    :log(event) => @add(Entry { at, event })
    :move(Move { from, piece, to, pulled, added }) => {
      weight = @season.set(from).pieces.get(piece) else fail Refusal.by_set(from, :not_hung(piece))
      @add(Entry { at, event: :change(from, :strike(piece, -pulled)) })
      @add(Entry { at, event: :change(to, :hang(piece, weight, added)) })
    }
  }
}

fn Draft.add(edit self, entry: Entry) fails Refusal {
  @names.reserve(@season, entry.event)
  @season.apply(entry)
}

// Steps that the rules have accepted, and that the season doesn't show yet. Whoever holds one has
// to commit it or cancel it, on every path.
pub unique type Pending { pub readonly position: Size, pub readonly outcome: Season } must finish

pub fn begin(season: Season, steps: [Step], at: Moment) -> Pending fails RefusedStep {
  Pending { position: season.entries.size, outcome: outcome(season, steps, at) }
}

// The entries that the steps make.
pub fn Pending.entries(self) -> [Entry] { @outcome.entries[@position..] }

// This can't fail, so entries that have reached the journal always reach the season too.
pub fn Pending.commit(take self, edit season: Season) {
  // Otherwise it was worked out from an older state, and would undo what has been committed since.
  proved require @position == season.entries.size

  Pending { position: _, outcome: committed } = take self
  season = committed
}

pub fn Pending.cancel(take self) { Pending { position: _, outcome: _ } = take self }

// Given one by one, each step is accepted in its turn, and together they turn `was` into `now`.
pub spec fn leads_to(was: Season, steps: [Step], at: Moment, now: Season) -> Bool {
  last = steps.last() else return identical(now, was)
  any before: Season {
    leads_to(was, steps[..steps.size - 1], at, before)
      and accepts(before, last)
      and is_taken(before, last, at, now)
  }
}

// The steps before this one are accepted, and it isn't.
pub spec fn stops_at(was: Season, steps: [Step], at: Moment, index: Int) -> Bool {
  0 <= index < steps.size and any before: Season {
    leads_to(was, steps[..index], at, before) and not accepts(before, steps[index])
  }
}

spec fn accepts(season: Season, step: Step) -> Bool {
  match step {
    :log(event) => is_acceptable(season, event)
    :move(move) => halves(season, move) is some((strike, hang))
      and is_acceptable(season, strike)
      and is_acceptable(season, hang)
  }
}

spec fn is_acceptable(season: Season, event: Event) -> Bool {
  season.allows(event) and not season.would_repeat_a_name(event)
}

// It's none if the piece isn't there to move.
spec fn halves(season: Season, move: Move) -> (Event, Event)? {
  weight = try (try season.sets.get(move.from)).pieces.get(move.piece)
  (
    :change(move.from, :strike(move.piece, -move.pulled)),
    :change(move.to, :hang(move.piece, weight, move.added)),
  )
}

spec fn is_taken(was: Season, step: Step, at: Moment, now: Season) -> Bool {
  match step {
    :log(event) => season.follows(was, Entry { at, event }, now)
    :move(move) => halves(was, move) is some((strike, hang)) and any between: Season {
      season.follows(was, Entry { at, event: strike }, between)
        and season.follows(between, Entry { at, event: hang }, now)
    }
  }
}
