// Which names of pieces and shows are refused, and which old ones still work.
import journal/logbook
import rigging/samples { limits }
import rigging/season { Entry, Event, Season }
import server/scenarios { main_host, run_command }
import ./forged_books { ForgedRecord, with_forged_book, with_records }
import ./helpers { expect_refused, hardware, log, printed, saved_files, with_rail }

test "a name that ends in a no-break space can't open a show a second time" with scenarios {
  with_rail(() => {
    log(["opening Hamlet", "bricks 1 --pull 1"])
    expect run_command("book opening 'Hamlet\u{a0}'").exit_code == 2
    expect printed("changes 1")[2].ends_with("pulled 1 brick")
  })
}

test "no new name has any kind of space at either end" with scenarios {
  space = each(" ", "\u{a0}", "\u{2009}", "\u{202f}", "\u{3000}")
  with_rail(() => {
    for (name, exit_code) in [(space, 2), ("{space}a", 2), ("a{space}", 2), ("a{space}b", 0)] {
      for command in [
        "hang 1 '{name}' 5",
        "lockout 1 '{name}' --heavy pipe --up-to 5",
        "opening '{name}'",
      ] {
        expect run_command("book {command}").exit_code == exit_code
      }
    }
  })
}

test "a show can't open again under a name alike" with scenarios {
  with_rail(() => {
    log(["opening Hamlet", "bricks 1 --pull 2"])
    expect_refused("opening hamlet", "Hamlet has already opened")
    expect printed("changes 1")[2].ends_with("pulled 2 bricks")
    expect_refused("changes 1 --show hamlet", "no opening night is on record for hamlet")

    show = "Caf\u{e9} M\u{fc}ller"
    expect printed("opening '{show}'") == ["entry 6: {show} opened"]
    expect_refused("opening 'CAFE\u{301} MU\u{308}LLER'", "{show} has already opened")
    expect printed("opening 'Cafe Muller'") == ["entry 7: Cafe Muller opened"]
    expect_refused("opening HAMLET", "Hamlet has already opened")
  })
}

test "a piece can't be hung beside one with a name alike, until that's struck" with scenarios {
  with_rail(() => {
    files = saved_files()
    expect_refused("hang 1 Drop 125 --add 5", "set 1: drop is already on the pipe")
    expect_refused("hang 1 Drop 500 --add 20", "set 1: drop is already on the pipe")
    expect_refused("strike 1 Drop", "set 1: Drop isn't on the pipe")
    expect saved_files() == files

    log(["hang 2 DROP 5", "strike 1 drop", "hang 1 Drop 125"])
    expect printed("status 1")[2..] == ["  Drop (125 lb)"]
    expect_refused("hang 1 drop 125", "set 1: Drop is already on the pipe")
  })
}

test "a name on record that ends in a no-break space can still be used" with scenarios {
  events: List<Event> = [:change(1, :shift_bricks(2)), :opening("Lear\u{a0}")]
  with_forged_book(events, () => {
    main_host().run_function(() => {
      var book = logbook.open("book")
      book.record([:log(:change(1, :hang("drop\u{a0}", 50, 0)))], Clock.now())
    })

    expect_refused("opening Lear", "Lear\u{a0} has already opened")
    log(["install 2 {hardware}", "move 1 'drop\u{a0}' 2", "move 2 'drop\u{a0}' 1"])
    log(["weigh 1 'drop\u{a0}' 60"])
    log(["strike 1 'drop\u{a0}'", "changes 1 --show 'Lear\u{a0}'", "audit"])
  })
}

test "a logbook that already has names alike answers as before, and passes its audit"
    with scenarios {
  events: List<Event> = [
    :install(1, limits),
    :opening("Hamlet"),
    :change(1, :hang("drop", 50, 2)),
    :change(1, :hang("Drop", 25, 1)),
    :opening("hamlet"),
  ]
  entries = events.map(event => Entry { at: Moment.epoch(), event })
  var saved = Season.new()
  for entry in entries { saved.apply(entry) }
  records = each(entries.map(entry => ForgedRecord.entry(entry)), [:checkpoint(saved)])
  with_records(records, entries.size, () => {
    expect printed("status 1")[2..] == ["  Drop (25 lb)", "  drop (50 lb)"]
    expect printed("changes 1")[2] == "no changes"
    expect printed("changes 1 --show Hamlet")[3].ends_with("hung Drop (25 lb), added 1 brick")
    expect printed("audit").has("replayed 5 entries, and the result matches the rail on record:")

    expect_refused("opening hamlet", "hamlet has already opened")
    expect_refused("opening HAMLET", "Hamlet has already opened")
    expect_refused("hang 1 drop 5", "set 1: drop is already on the pipe")
    expect_refused("hang 1 DROP 5", "set 1: Drop is already on the pipe")

    log(["weigh 1 Drop 30"])
    expect printed("status 1")[2..] == ["  Drop (30 lb)", "  drop (50 lb)"]

    expect printed("strike 1 Drop")[1].starts_with("set 1: pipe 50 lb")
    expect_refused("hang 1 Drop 5", "set 1: drop is already on the pipe")
    log(["strike 1 drop", "hang 1 DROP 5", "audit"])
  })
}
