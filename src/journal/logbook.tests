import error
import sim
import system { FakeDisk }
import tasks
import rigging/lineset { Lockout }
import rigging/measures { Limits, Name }
import rigging/samples { FewSets, Namings, limits }
import rigging/season { Entry, Event, Refusal }
import ./reading { existing_season }

with Fs, Disk, FileInfo, FileControl = FakeDisk.new()

fn logged(event: Event) -> Entry { Entry { at: Clock.now(), event } }

fn Logbook.record_one(edit self, entry: Entry) fails Refusal | Trouble {
  @record([:log(entry.event)], entry.at) catch RefusedStep(refused) { fail refused.refusal }
}

test "a restart gives the season that was confirmed" {
  var book = open_or_create("book", [])
  book.record_one(logged(:install(1, limits)))
  book.record_one(logged(:change(1, :hang("drop", 100, 4))))
  expect book.record_one(logged(:change(1, :hang("wall", 100, 7)))) fails Refusal.by_set(1, _)
  expect book.season.entries.size == 2

  wal.ended(book.log)
  Disk.restart(0)
  expect existing_season("book") == book.season
  expect open("book").season == book.season
}

test "several steps are one record, and none is kept if one is refused" {
  var book = open_or_create("book", [])
  steps: List<Step> = [:log(:install(1, limits)), :log(:change(1, :hang("drop", 100, 4)))]
  expect book.record(steps + steps, Clock.now()) fails RefusedStep { index: 2, .. }
  expect existing_season("book") fails Trouble.no_logbook
  book.record(steps, Clock.now())

  wal.ended(book.log)
  Disk.restart(0)
  expect book.season.entries.size == 2 and existing_season("book") == book.season
  expect count_records() == 1 and tally.load("book")?.entry_count == 2
}

fn count_records() -> Int {
  var count = 0
  wal.read("book", log_name, _ => {
    count += 1
    true
  })

  count
}

test "a logbook gives the rules' refusals, and reads any spelling back as typed" (
  namings: Namings,
) {
  var book = open_or_create("book", [])
  for set in [1, 2] { book.record_one(logged(:install(set, limits))) }
  for (naming, name) in namings {
    entry = logged(naming.event(name))
    var by_rules: Refusal? = none, by_logbook: Refusal? = none
    _ = changeover.outcome(book.season, [:log(entry.event)], entry.at) catch e {
      by_rules = e.refusal
    }

    book.record_one(entry) catch Refusal(given) { by_logbook = given }
    expect by_logbook == by_rules
  }

  expect existing_season("book") == book.season
}

test "a folder with no logbook is left as it was" {
  expect existing_season("book") fails Trouble.no_logbook
  expect open("book") fails Trouble.no_logbook
  expect not io.exists("book")
}

test "a record that breaks the rules is damage, and isn't skipped" {
  var book = open_or_create("book", [])
  book.record_one(logged(:install(1, limits)))
  book.log.append(records.encode_entries([logged(:change(1, :shift_bricks(-1)))]))
  expect existing_season("book") fails Trouble.unreadable(error.Error { cause: :damaged, .. })
}

test "checkpoints keep the linesets and the whole history, across restarts" {
  var expected = Season.new()
  for round in 0..6 {
    var book = open_or_create("book", [])
    expect book.season == expected
    book.record_one(logged(:install(round + 1, limits)))
    for _ in 0..100 {
      book.record_one(logged(:change(1, :hang("drop", 100, 4))))
      book.record_one(logged(:change(1, :strike("drop", -4))))
    }

    expected = book.season
    wal.ended(book.log)
    Disk.restart(0)
  }

  expect expected.entries.size == 1206 and existing_season("book") == expected
  expect count_records() < 800
}

test "a checkpoint that follows other records is damage" {
  var book = open_or_create("book", [])
  book.record_one(logged(:install(1, limits)))
  book.log.append(records.encode_checkpoint(Season.new()))
  expect existing_season("book") fails Trouble.unreadable(error.Error { cause: :damaged, .. })
}

// There are few names, so that one step often meets what another did.
table Word | text: Name {
  drop     | "drop"
  leko     | "leko"
}

type Act =
  | install
  | hang(Word)
  | strike(Word)
  | weigh(Word)
  | add_brick
  | rerate
  | lock_out
  | release
  | opening(Word)

type Passing = Int where 0 <= it <= 12
type Fault = no_fault | disk_fails_after(Passing) | power_fails_after(Passing)
type ActsWithFaults = List<(FewSets, Act, Fault)> where it.size <= 40

fn event_for(set: FewSets, act: Act) -> Event {
  match act {
    :install => :install(set, limits)
    :hang(piece) => :change(set, :hang(piece.text, 100, 4))
    :strike(piece) => :change(set, :strike(piece.text, -4))
    :weigh(piece) => :change(set, :weigh(piece.text, 125, 1))
    :add_brick => :change(set, :shift_bricks(1))
    :rerate => :change(set, :rerate(Limits { ..limits, capacity: 8 }))
    :lock_out => :change(set, :lock_out(Lockout { show: "Hamlet", heavy: :pipe, up_to: 50 }))
    :release => :change(set, :release)
    :opening(show) => :opening(show.text)
  }
}

// If a change to a saved type breaks this, the old entries have to go on being digested as they
// were.
test "the digest of every kind of entry is the one that logbooks already have" {
  acts: List<Act> = [
    :install,
    :hang(:drop),
    :weigh(:drop),
    :strike(:drop),
    :add_brick,
    :rerate,
    :lock_out,
    :release,
    :opening(:leko),
  ]
  entries =
    acts.map(act => Entry { at: Moment.from_ms(1_800_000_000_123), event: event_for(1, act) })
  expect tally.digest(entries) == "6e09f438a2550e1a50156c223279c12f56c6ff269a40eb02c4d860d480ad9301"
}

type Outcome = confirmed | refused | denied | unknown

// Records an entry as one command would, but with a checkpoint every few entries.
fn record_and_exit(entry: Entry) -> Outcome {
  var book = open_or_create("book", []) catch _ { return :denied }
  book.log.set_checkpoint_size(1)
  outcome: Outcome = {
    book.record_one(entry)
    :confirmed
  } catch e {
    match e {
      Refusal(_) => :refused
      Trouble(trouble) => if trouble is :maybe_saved(_) { :unknown } else { :denied }
    }
  }

  wal.ended(book.log)
  outcome
}

test "through any run of entries, checkpoints and faults, just what was confirmed is kept" (
  acts: ActsWithFaults,
) {
  var expected = Season.new()
  first = logged(:install(1, limits))
  expected.apply(first)
  expect record_and_exit(first) == :confirmed

  for (set, act, fault) in acts {
    entry = logged(event_for(set, act))
    var with_entry = copy expected
    with_entry.apply(entry) catch _ {}
    match fault {
      :no_fault => {}
      :disk_fails_after(passing) => Disk.failing_changes = [passing]
      :power_fails_after(passing) => Disk.power_loss_after = passing
    }

    outcome = record_and_exit(entry)
    Disk.failing_changes = []
    if fault is not :no_fault { Disk.restart(Sim.below(10)) }

    found = existing_season("book")
    if fault is :no_fault {
      expect outcome == if with_entry == expected { :refused } else { :confirmed }
    }

    match outcome {
      :confirmed => expect found == with_entry
      :refused | :denied => expect found == expected
      :unknown => expect found == with_entry or found == expected
    }

    expected = found
  }
}

// Once the disk fails, it goes on failing, so that a record can't be taken back out.
data Try { set: FewSets, act: Act, fails_after: Passing?, restarts: Bool }
type Tries = List<Try> where it.size <= 20

test "whatever a question shows with no warning is still there after a restart" (tries: Tries) {
  expect record_and_exit(logged(:install(1, limits))) == :confirmed
  for Try { set, act, fails_after, restarts } in tries {
    if fails_after is some(passing) { Disk.failing_changes = [passing] + List.filled(99, 0) }
    outcome = record_and_exit(logged(event_for(set, act)))
    Disk.failing_changes = []
    lines_before = Log.line.calls.size
    shown = existing_season("book")
    has_warned = Log.line.calls.size > lines_before
    if fails_after is none and outcome is :confirmed { expect not has_warned }

    if restarts {
      Disk.restart(Sim.below(10))
      expect has_warned or existing_season("book") == shown
    }
  }
}

type Acts = List<(FewSets, Act)> where it.size <= 12

// Logs a season, and returns it with the folder's files as each command left them. Only the first
// `checkpointed` acts may make a checkpoint, so that a run of plain entries can follow one.
fn log_season(acts: Acts, checkpointed: Size) -> (Season, List<Map<Text, List<u8>>>) {
  var confirmed = Season.new(), versions = List<Map<Text, List<u8>>>()
  first: Acts = [(1, :install)]
  for position, (set, act) in first + acts {
    var book = open_or_create("book", [])
    if position < checkpointed { book.log.set_checkpoint_size(1) }
    book.record_one(logged(event_for(set, act))) catch Refusal(_) {}
    confirmed = book.season
    wal.ended(book.log)
    versions.push(Fs.files)
  }

  (confirmed, versions)
}

// A distance is counted back from the end of what's written, which is where the latest entries are.
type Distance = Int where 0 <= it <= 400

type Damage = cut(Distance) | zeroed(Distance) | flipped(Distance) | removed | older(Size)

fn damage_file(path: Str, damage: Damage, versions: [Map<Text, List<u8>>]) {
  whole = copy Fs.files[path]
  end = whole.find_last_where(byte => byte != 0) else 0
  left: List<u8>? = match damage {
    :cut(back) => copy whole[..max(end - back, 0)]
    :zeroed(back) => List.filled_by(whole.size, at => if at < end - back { whole[at] } else { 0 })
    :flipped(back) =>
      List.filled_by(whole.size, at => if at == end - back { whole[at] ^ 1 } else { whole[at] })
    :removed => none
    :older(version) => versions[version % versions.size].get(path)
  }

  if left is some(contents) {
    Fs.write_file(path, contents)
  } else {
    _ = Fs.files.swap_remove(path)
  }
}

test "whatever becomes of one file, the season is all there, or is refused and left as it is" (
  acts: Acts,
  checkpointed: Size,
  back: Distance,
  version: Size,
) {
  (confirmed, versions) = log_season(acts, checkpointed % 8)
  expect existing_season("book") == confirmed
  damage = each(Damage.cut(back), :zeroed(back), :flipped(back), :removed, :older(version))
  damage_file(each(Fs.files.keys().sorted()), damage, versions)
  left = copy Fs.files

  found = existing_season("book") catch trouble {
    expect trouble is not :no_logbook
    expect open("book") fails
    expect open_or_create("book", []) fails
    expect Fs.files == left
    return
  }

  expect found == confirmed and open("book").season == confirmed
}

type FewActs = List<(FewSets, Act)> where it.size <= 4

// The two logbooks may differ only in the middle, or only in when their entries were made.
test "with any one file from another logbook, the confirmed entries are read, or none are" (
  start: FewActs,
  ours: FewActs,
  theirs: FewActs,
  end: FewActs,
  checkpointed: [Size; 2],
  is_later: Bool,
) {
  sim.set_max_delay(0ms)  // So that every entry has the same time.
  _ = log_season(start + theirs + end, checkpointed[0] % 8)
  other_files = copy Fs.files
  io.remove_tree("book")
  if is_later { _ = tasks.sleep(1ms) }

  (confirmed, _) = log_season(start + ours + end, checkpointed[1] % 8)
  path = each(Fs.files.keys().sorted())
  Fs.write_file(path, other_files[path])
  left = copy Fs.files

  found = existing_season("book") catch _ {
    expect open("book") fails
    expect open_or_create("book", []) fails
    expect Fs.files == left
    return
  }

  expect found.entries.first_items(confirmed.entries.size) == confirmed.entries
  expect open("book").season == found
}

test "a copy that was cut short never passes for the whole season without a word" (
  acts: Acts,
  checkpointed: Size,
  back: Distance,
  is_copied: [Bool; 4],
) {
  (confirmed, versions) = log_season(acts, checkpointed % 8)
  paths = Fs.files.keys().sorted()
  interrupted = each(paths)
  damage_file(interrupted, :cut(back), versions)
  for position, path in paths {
    if path != interrupted and not is_copied[position] { _ = Fs.files.swap_remove(path) }
  }

  lines_before = Log.line.calls.size
  found = existing_season("book") catch _ { return }
  expect found == confirmed or Log.line.calls.size > lines_before
}
