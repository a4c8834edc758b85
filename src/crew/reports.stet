// What each command prints.
import unicode
import rigging/balance
import rigging/fitting
import rigging/history
import rigging/lineset { Lineset }
import rigging/measures { Name, PositiveWeight, SetNumber }
import rigging/season { Entry, Event, Season }
import ./words

// Confirms the season's latest event, and says how it left its set.
internal fn confirmation(season: Season, event: Event) -> Text {
  recorded = "entry {season.entries.size}: {words.event(event)}\n"
  number = event.set() else return recorded
  recorded + "set {number}: {words.state(season.set(number))}\n"
}

// Confirms the entries from `first` on, and says how they left their sets.
internal fn changeover(season: Season, first: Size) -> Text {
  entries_and_sets(season, first, index => "entry {first + index + 1}")
}

// The same for entries that are only tried, each of which comes from one of `lines`.
internal fn trial(season: Season, first: Size, lines: [Int]) -> Text {
  report = entries_and_sets(season, first, index => "line {lines[index]}")
  report + "tried only: nothing was recorded\n"
}

fn entries_and_sets(season: Season, first: Size, label: fn(Size) -> Text) -> Text {
  made = season.entries[first..]
  var report = ""
  for index, entry in made { report += "{label(index)}: {words.event(entry.event)}\n" }
  report + final_states(season, made)
}

fn final_states(season: Season, made: [Entry]) -> Text {
  claim any sets_named(entries) returned numbers {
    entries == made
      and result == numbers.map(number => state_with_advice(number, season.sets[number])).join("")
  }

  sets_named(made).map(number => state_with_advice(number, season.sets[number])).join("")
}

fn sets_named(entries: [Entry]) -> List<SetNumber> {
  claim result.is_sorted()
  claim every entry in entries {
    if entry.event is :install(number, _) | :change(number, _) { result.has(number) }
  }

  Set.of(entries.filter_map(entry => entry.event.set())).keys().sorted()
}

fn state_with_advice(number: SetNumber, set: Lineset) -> Text {
  state = "set {number}: {words.state(set)}\n"
  if set.lockout is not none or balance.balance(set) is :in_weight { return state }
  match fitting.bricks_to_balance(set, set.load) {
    some(added) => state + "  to put it in weight, {words.advice(added)}\n"
    none => state + "  no count of bricks would put it in weight\n"
  }
}

internal fn rail(season: Season) -> Text {
  claim any table_of(_, listed) returned text {
    text == result and every number, _ in season.sets { listed.has(number) }
  }

  table_of(season, season.sets.keys())
}

internal fn out_of_weight(season: Season) -> Text {
  claim every number, set in season.sets {
    if balance.must_be_reported(set) {
      any table_of(_, listed) returned text { text == result and listed.has(number) }
    }
  }

  numbers = balance.sets_out_of_weight(season)
  if numbers.is_empty() { "no set is out of weight\n" } else { table_of(season, numbers) }
}

internal fn one_set(season: Season, number: SetNumber) -> Text {
  claim if succeeds {
    pieces = season.sets[number].pieces
    result.ends_with(pieces.keys().sorted().map(piece => piece_line(piece, pieces[piece])).join(""))
  }

  set = season.set(number)
  var report = "set {number}: {words.state(set)}\n{words.limits(set.limits)}\n"
  if set.lockout is some(lockout) { report += "lockout for {words.lockout(lockout)}\n" }
  report + set.pieces.keys().sorted().map(piece => piece_line(piece, set.pieces[piece])).join("")
}

internal fn changes(season: Season, number: SetNumber, show: Name?) -> Text {
  claim if succeeds {
    any history.since_opening(_, asked_set, asked_show) returned since {
      lines = since.positions.map(position => entry_line(position, season.entries[position]))
      (asked_set, asked_show) == (number, show)
        and (lines.is_empty()
          or result.ends_with("{lines.join("")}now: {words.state(season.sets[number])}\n"))
    }
  }

  since = history.since_opening(season, number, show)
  then = if since.was is some(set) { words.state(set) } else { "not installed" }
  var report =
    "set {number} since {since.show} opened, {words.time(season.entries[since.opened].at)}\n"
  report += "then: {then}\n"
  report += since.positions.map(position => entry_line(position, season.entries[position])).join("")
  if since.positions.is_empty() { report += "no changes\n" }
  report + "now: {words.state(season.set(number))}\n"
}

internal fn fit(season: Season, weight: PositiveWeight) -> Text {
  var offers = ""
  for number in season.sets.keys().sorted() {
    added = fitting.bricks_for(season.sets[number], weight) else continue
    offers += "set {number} can take {words.pounds(weight)}: {words.advice(added)}\n"
  }

  if offers.is_empty() { "no set can take {words.pounds(weight)}\n" } else { offers }
}

internal fn audit(season: Season) -> Text {
  claim if succeeds { result.ends_with(rail(season)) }

  var report = ""
  history.audit(season, so_far => {
    position = so_far.entries.size - 1
    entry = so_far.entries[position]
    report += entry_line(position, entry)
    if entry.event.set() is some(number) { report += "  {words.state(so_far.sets[number])}\n" }
  })

  entries = season.entries.size.with_noun("entry", "entries")
  report + "\nreplayed {entries}, and the result matches the rail on record:\n{rail(season)}"
}

fn piece_line(piece: Name, weight: PositiveWeight) -> Text {
  "  {piece} ({words.pounds(weight)})\n"
}

fn entry_line(position: Size, entry: Entry) -> Text {
  "entry {position + 1}, {words.time(entry.at)}: {words.event(entry.event)}\n"
}

fn table_of(season: Season, numbers: [SetNumber]) -> Text {
  claim any unicode.format_table(rows, _) returned text {
    text == result
      and rows[1..] == numbers.sorted().map(number => row_of(number, season.sets[number]))
  }

  var rows: List<List<Text>> = [["set", "pipe", "rating", "bricks", "difference", "state"]]
  for number in numbers.sorted() { rows.push(row_of(number, season.sets[number])) }
  unicode.format_table(rows, [:right, :right, :right, :right])
}

fn row_of(number: SetNumber, set: Lineset) -> List<Text> {
  [
    "{number}",
    words.pounds(set.load),
    words.pounds(set.limits.rating),
    "{set.bricks}/{set.limits.capacity}",
    words.difference(set),
    words.verdict(set) + lockout_note(set),
  ]
}

// This is shown even if the set is in weight, so that a forgotten lockout gets noticed.
fn lockout_note(set: Lineset) -> Text {
  if set.lockout is some(lockout) { " (lockout for {words.lockout(lockout)})" } else { "" }
}
