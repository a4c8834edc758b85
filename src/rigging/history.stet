// Questions about how the rail got to where it is.
pub module

import ./ledger
import ./lineset { Lineset }
import ./measures { Name, SetNumber }
import ./season { Entry, Refusal, Season }

// A position is an index into the season's entries.
pub data SinceOpening {
  show: Name,
  opened: Size,
  was: Lineset?,  // It's none if the set was installed later.
  positions: List<Size>,
}

// What has happened to a set since the named show opened, or since the latest opening.
pub fn since_opening(season: Season, number: SetNumber, show: Name?) -> SinceOpening fails Refusal {
  _ = season.set(number)
  (opened, opened_show) = find_opening(season.entries, show) else fail Refusal.no_opening(show)
  then = replayed(season.entries[..opened]) catch _ { panic("each entry was accepted in its turn") }
  SinceOpening {
    show: opened_show,
    opened,
    was: then.sets.get(number),
    positions: positions_after(season.entries, opened, number),
  }
}

// The position of the first entry that the rules refuse, or none if they accept them all and the
// linesets still come out differently.
pub data Discrepancy { position: Size? }

// Replays every entry on a bare rail, and passes `visit` the season as it stood after each. A
// checkpoint's linesets are taken on trust everywhere else, so this is what checks them.
pub fn audit(season: Season, visit: fn(Season)) fails Discrepancy {
  claim succeeds == ledger.adds_up(season)

  // The inspector sees every entry once and in order, with the rail as that entry left it.
  claim if succeeds { show_inspector.calls.size == season.entries.size }
  claim before show_inspector(so_far, _) {
    so_far.entries.size == show_inspector.calls.size + 1
      and so_far.entries.is_prefix_of(season.entries)
      and ledger.adds_up(so_far)
  }

  var replay = Season.new()
  for position, entry in season.entries {
    invariant replay.entries == season.entries[..position] and ledger.adds_up(replay)
    invariant show_inspector.calls.size == position

    spec was = replay
    proof ledger.accepts_what_is_lawful(was, entry)
    proof ledger.start_is_lawful(season.entries, position + 1)
    prove was.entries + [entry] == season.entries[..position + 1]
    replay.apply(entry) catch _ { fail Discrepancy { position } }
    proof ledger.still_adds_up(was, entry, replay)
    show_inspector(replay, visit)
  }

  proof ledger.only_one_rail_adds_up(replay, season)
  if replay.sets != season.sets { fail Discrepancy { position: none } }
}

// A claim can count the calls of this, as it can't those of `visit`.
fn show_inspector(so_far: Season, visit: fn(Season)) { visit(so_far) }

fn find_opening(entries: [Entry], wanted: Name?) -> (Size, Name)? {
  for position, entry in reverse entries {
    if entry.event is :opening(show) and (wanted is none or wanted == show) {
      return (position, show)
    }
  }

  none
}

fn positions_after(entries: [Entry], opened: Size, number: SetNumber) -> List<Size> {
  var positions = List<Size>()
  for position in opened + 1..entries.size {
    if entries[position].event.set() == number { positions.push(position) }
  }

  positions
}

fn replayed(entries: [Entry]) -> Season {
  var season = Season.new()
  for entry in entries { season.apply(entry) }
  season
}
