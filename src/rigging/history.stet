// Questions about how the rail got to where it is.
pub module

import ./ledger
import ./lineset { Lineset }
import ./measures { Name, SetNumber }
import ./season { Entry, Event, Refusal, Season }

// A position is an index into the season's entries.
pub data SinceOpening {
  show: Name,
  opened: Size,
  was: Lineset?,  // It's none if the set was installed later.
  positions: List<Size>,
}

// An entry before the opening breaks the rules, so there's no telling how the set stood that night.
pub data BrokenHistory {}

// What has happened to a set since the named show opened, or since the latest opening.
pub fn since_opening(season: Season, number: SetNumber, show: Name?) -> SinceOpening
    fails Refusal | BrokenHistory {
  spec has_answer = season.sets.has(number)
    and any entry in season.entries { is_opening(entry.event, show) }
  claim (fails Refusal(_)) == not has_answer
  claim if has_answer and ledger.is_lawful(season.entries) { succeeds }

  claim if succeeds {
    is_latest_opening(season.entries, result.opened, show)
      and season.entries[result.opened].event == :opening(result.show)
  }

  claim if succeeds {
    ledger.matches(result.was, ledger.account(season.entries[..result.opened], number))
  }

  claim if succeeds {
    result.positions == range_list(result.opened + 1, season.entries.size)
      .filter(position => is_about(season.entries[position].event, number))
  }

  _ = season.set(number)
  (opened, opened_show) = find_opening(season.entries, show) else fail Refusal.no_opening(show)
  proof ledger.start_is_lawful(season.entries, opened)
  then = replayed(season.entries[..opened], _ => {}) catch _ { fail BrokenHistory {} }
  SinceOpening {
    show: opened_show,
    opened,
    was: then.sets.get(number),
    positions: positions_after(season.entries, opened, number),
  }
}

// The position of the first entry that the rules refuse, or none if they accept them all and the
// linesets still come out differently.
pub data Discrepancy { position: Size? }

// Replays every entry on a bare rail, and passes `visit` the season as it stood after each. A
// checkpoint's linesets are taken on trust everywhere else, so this is what checks them.
pub fn audit(season: Season, visit: fn(Season)) fails Discrepancy {
  claim succeeds == ledger.adds_up(season)

  // The inspector sees every entry once and in order, with the rail as that entry left it.
  claim if succeeds { call_visit.calls.size == season.entries.size }
  claim before call_visit(so_far, _) {
    so_far.entries.size == call_visit.calls.size + 1
      and so_far.entries.is_prefix_of(season.entries)
      and ledger.adds_up(so_far)
  }

  replay = replayed(season.entries, visit)
  proof ledger.only_one_rail_adds_up(replay, season)
  if replay.sets != season.sets { fail Discrepancy { position: none } }
}

fn replayed(entries: [Entry], visit: fn(Season)) -> Season fails Discrepancy {
  claim succeeds == ledger.is_lawful(entries)
  claim if succeeds { result.entries == entries and ledger.adds_up(result) }
  claim if succeeds { call_visit.calls.size == entries.size }

  var replay = Season.new()
  for position, entry in entries {
    invariant replay.entries == entries[..position] and ledger.adds_up(replay)
    invariant call_visit.calls.size == position

    spec was = replay
    proof ledger.accepts_what_is_lawful(was, entry)
    proof ledger.start_is_lawful(entries, position + 1)
    prove was.entries + [entry] == entries[..position + 1]
    replay.apply(entry) catch _ { fail Discrepancy { position } }
    proof ledger.still_adds_up(was, entry, replay)
    call_visit(replay, visit)
  }

  replay
}

// A claim can count the calls of this, as it can't those of `visit`.
fn call_visit(so_far: Season, visit: fn(Season)) { visit(so_far) }

fn find_opening(entries: [Entry], wanted: Name?) -> (Size, Name)? {
  for position, entry in reverse entries {
    if entry.event is :opening(show) and (wanted is none or wanted == show) {
      return (position, show)
    }
  }

  none
}

fn positions_after(entries: [Entry], opened: Size, number: SetNumber) -> List<Size> {
  var positions = List<Size>()
  for position in opened + 1..entries.size {
    if entries[position].event.set() == number { positions.push(position) }
  }

  positions
}

spec fn is_opening(event: Event, wanted: Name?) -> Bool {
  match wanted {
    some(show) => event == :opening(show)
    none => event is :opening(_)
  }
}

spec fn is_latest_opening(entries: [Entry], position: Int, wanted: Name?) -> Bool {
  0 <= position < entries.size
    and is_opening(entries[position].event, wanted)
    and every later in position + 1..entries.size { not is_opening(entries[later].event, wanted) }
}

// This doesn't call Event.set, so that a slip there would be caught.
spec fn is_about(event: Event, number: SetNumber) -> Bool {
  match event {
    :install(set, _) | :change(set, _) => set == number
    :opening(_) => false
  }
}
