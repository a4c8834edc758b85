// The rule against names alike. It's for new entries only, and isn't part of Season.apply, since a
// logbook may already have two names alike, and still has to replay and audit.
import unicode
import ./measures { Name, SetNumber, are_alike }
import ./season { Event, Refusal, Season }

// Where no two names may be alike.
internal type Place = shows | pipe(SetNumber)

// The spellings that each place has had, by their key, so that a long plan folds each name only
// once. A place is listed when it's first asked about, and a struck piece stays listed.
internal type Index { places: Set<Place>, spellings: Map<(Place, Text), List<Name>> }
  claim every key, names in @spellings {
    every name in names { unicode.name_key(name) == key.1 }
  }

internal fn Index.new() -> Index { Index { places: Set(), spellings: Map() } }

// Lists the event's new name, and then refuses the event if a name alike is in use. A refused name
// stays listed, as a struck one does, which is harmless since each is checked against the season.
internal fn Index.reserve(edit self, season: Season, event: Event) fails Refusal {
  proved require @covers(season)
  claim fails == season.would_repeat_a_name(event)
  claim @covers(season)
  claim if succeeds and new_name(event) is some((place, name)) { @lists(place, name) }

  (place, typed) = new_name(event) else return
  @list_place(season, place)
  @list(place, typed)
  prove if place is :shows {
    every past in season.entries {
      if past.event is :opening(opened) { is_in_use(season, place, opened) }
    }
  }

  prove if place is :pipe(number) and season.sets.get(number) is some(set) {
    every hung, _ in set.pieces { is_in_use(season, place, hung) }
  }

  taken = @spelling_in_use(season, place, typed) else return
  fail match place {
    :shows => Refusal.already_opened(taken)
    :pipe(number) => Refusal.by_set(number, :already_hung(taken))
  }
}

fn Index.list_place(edit self, season: Season, place: Place) {
  proved require @covers(season)
  claim @covers(season) and @places.has(place)

  if @places.has(place) { return }
  names = names_in_use(season, place)
  for position, name in names {
    invariant @covers(season) and every done in names[..position] { @lists(place, done) }

    @list(place, name)
  }

  _ = @places.add(place)
}

// If several names are alike, it's the one that was typed, or else the first in a sorted list.
fn Index.spelling_in_use(self, season: Season, place: Place, typed: Name) -> Name? {
  proved require @covers(season) and @places.has(place)
  claim if result is some(name) { is_in_use(season, place, name) and are_alike(name, typed) }
  claim if result is none {
    every name: Name {
      not (is_in_use(season, place, name) and are_alike(name, typed))
    }
  }

  listed = try @spellings.get((place, unicode.name_key(typed)))
  alike = listed.filter(name => is_in_use(season, place, name))
  if alike.has(typed) { typed } else { alike.min() }
}

fn Index.list(edit self, place: Place, name: Name) {
  claim @lists(place, name) and identical(@places, old @places)
  claim every other: Place {
    every known: Name {
      if (old self).lists(other, known) { @lists(other, known) }
    }
  }

  _ = @spellings.get_or_insert((place, unicode.name_key(name)), []).push_unique(name)
}

internal fn new_name(event: Event) -> (Place, Name)? {
  match event {
    :opening(show) => (:shows, show)
    :change(number, :hang(piece, _, _)) => (:pipe(number), piece)
    else => none
  }
}

fn names_in_use(season: Season, place: Place) -> List<Name> {
  claim every name: Name {
    if is_in_use(season, place, name) { result.has(name) }
  }

  match place {
    :shows =>
      season.entries.filter_map(entry => if entry.event is :opening(show) { show } else { none })
    :pipe(number) => if season.sets.get(number) is some(set) { set.pieces.keys() } else { [] }
  }
}

fn is_in_use(season: Season, place: Place, name: Name) -> Bool {
  match place {
    :shows => season.has_opened(name)
    :pipe(number) => season.sets.get(number) is some(set) and set.pieces.has(name)
  }
}

// Every name that's in use, in a place that's listed, is listed under its key.
internal spec fn Index.covers(self, season: Season) -> Bool {
  every place in @places {
    every name: Name {
      if is_in_use(season, place, name) { @lists(place, name) }
    }
  }
}

internal spec fn Index.lists(self, place: Place, name: Name) -> Bool {
  @spellings.get((place, unicode.name_key(name))) is some(names) and names.has(name)
}
