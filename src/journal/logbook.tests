import sim
import system { FakeDisk }
import rigging/measures { Limits }
import rigging/season { Event }

with Fs, Disk, FileInfo, FileControl = FakeDisk.new()

const limits = Limits { rating: 500, capacity: 10, brick: 25, tolerance: 15 }

fn logged(event: Event) -> Entry { Entry { at: Clock.now(), event } }

test "a restart gives the season that was confirmed" {
  var book = open_or_create("book")
  book.record(logged(:install(1, limits)))
  book.record(logged(:change(1, :hang("drop", 100, 4))))
  expect book.record(logged(:change(1, :hang("wall", 100, 7)))) fails Refusal.by_set(1, _)
  expect book.season.entries.size == 2

  wal.ended(book.log)
  Disk.restart(0)
  expect read("book") == book.season
  expect open("book").season == book.season
}

test "a folder with no logbook is left as it was" {
  expect read("book") fails Trouble.no_logbook
  expect open("book") fails Trouble.no_logbook
  expect not io.exists("book")
}

test "a record that breaks the rules is damage, and isn't skipped" {
  var book = open_or_create("book")
  book.record(logged(:install(1, limits)))
  book.log.append(records.encode_entry(logged(:change(1, :reweight(-1)))))
  expect read("book") fails Trouble.unreadable(error.Error { cause: :damaged, .. })
}

test "checkpoints keep the linesets and the whole history, across restarts" {
  var expected = Season.new()
  for round in 0..6 {
    var book = open_or_create("book")
    expect book.season == expected
    book.record(logged(:install(round + 1, limits)))
    for _ in 0..100 {
      book.record(logged(:change(1, :hang("drop", 100, 4))))
      book.record(logged(:change(1, :strike("drop", -4))))
    }

    expected = book.season
    wal.ended(book.log)
    Disk.restart(0)
  }

  expect expected.entries.size == 1206 and read("book") == expected

  var record_count = 0
  wal.read("book", log_name, _ => {
    record_count += 1
    true
  })

  expect record_count < 800
}

test "a checkpoint that follows other records is damage" {
  var book = open_or_create("book")
  book.record(logged(:install(1, limits)))
  book.log.append(records.encode_checkpoint(Season.new()))
  expect read("book") fails Trouble.unreadable(error.Error { cause: :damaged, .. })
}
