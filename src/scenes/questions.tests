// The rail chief's questions: status, out, changes and fit.
import sim
import server/scenarios { move_clock }
import ../main { with_machine }
import ./helpers {
  big_hardware, expect_refused, hardware, hardware_in_words, log, printed, start_time, with_rail,
}

test "status shows the rail in order, or one set's pieces" with scenarios {
  with_rail(() => {
    log(["hang 1 border 20"])
    expect printed("status") == [
      "set    pipe  rating  bricks  difference        state",
      "  1  120 lb  500 lb    4/10  20 lb pipe-heavy  OUT OF WEIGHT",
      "  2    0 lb  500 lb    0/10  even              in weight",
    ]
    expect printed("status 1") == [
      "set 1: pipe 120 lb, 4 bricks, 20 lb pipe-heavy, OUT OF WEIGHT",
      "rated for 500 lb, holds 10 bricks of 25 lb, tolerance 15 lb",
      "  border (20 lb)",
      "  drop (100 lb)",
    ]
  })
}

test "a set is listed as out of weight unless a lockout covers its difference" with scenarios {
  with_rail(() => {
    expect printed("out") == ["no set is out of weight"]

    log(["bricks 1 --pull 2", "bricks 2 --add 1"])
    expect printed("out") == [
      "set    pipe  rating  bricks  difference         state",
      "  1  100 lb  500 lb    2/10  50 lb pipe-heavy   OUT OF WEIGHT",
      "  2    0 lb  500 lb    1/10  25 lb arbor-heavy  OUT OF WEIGHT",
    ]

    log(["bricks 2 --pull 1"])
    expect printed("lockout 1 Hamlet --heavy pipe --up-to 50") == [
      "entry 7: set 1: locked out for Hamlet, up to 50 lb pipe-heavy",
      "set 1: pipe 100 lb, 2 bricks, 50 lb pipe-heavy, locked out",
    ]
    expect printed("out") == ["no set is out of weight"]
    expect printed("status 1")[2] == "lockout for Hamlet, up to 50 lb pipe-heavy"
    expect_refused(
      "lockout 1 Lear --heavy pipe --up-to 90",
      "set 1: it's already locked out for Hamlet",
    )

    log(["hang 1 clamp 0.1"])
    expect printed("out")[1].ends_with("OUT OF WEIGHT (lockout for Hamlet, up to 50 lb pipe-heavy)")

    log(["strike 1 clamp", "release 1"])
    expect printed("out")[1].ends_with("50 lb pipe-heavy  OUT OF WEIGHT")
    expect_refused("release 1", "set 1: it isn't locked out")
  })
}

test "changes lists what happened to one set since an opening night" with scenarios {
  with_rail(() => {
    expect_refused("changes 1", "no opening night is on record")
    expect printed("opening Hamlet") == ["entry 4: Hamlet opened"]
    expect_refused("opening Hamlet", "Hamlet has already opened")
    expect_refused("changes 1 --show Lear", "no opening night is on record for Lear")
    expect_refused("changes 3", "there's no set 3")

    move_clock(24h)
    log(["hang 1 leko 25 --add 1", "bricks 2 --add 1", "opening Lear", "install 3 {hardware}"])
    expect printed("changes 1")[1..] == [
      "then: pipe 125 lb, 5 bricks, even, in weight",
      "no changes",
      "now: pipe 125 lb, 5 bricks, even, in weight",
    ]
    expect printed("changes 3")[1] == "then: not installed"

    // The order of the entries decides what came after the opening, whatever the clock said.
    move_clock(-48h)
    log(["strike 1 drop"])
    expect printed("changes 1 --show Hamlet") == [
      "set 1 since Hamlet opened, {start_time}",
      "then: pipe 100 lb, 4 bricks, even, in weight",
      "entry 5, 2027-03-02 09:00:00 UTC: set 1: hung leko (25 lb), added 1 brick",
      "entry 9, 2027-02-28 09:00:00 UTC: set 1: struck drop",
      "now: pipe 25 lb, 5 bricks, 100 lb arbor-heavy, OUT OF WEIGHT",
    ]
  })
}

test "changes lists every kind of entry, and the set as it stood that night" with scenarios {
  with_rail(() => {
    log([
      "opening Hamlet",
      "install 3 {hardware}",
      "rerate 1 --rating 400 --capacity 8 --brick 20 --tolerance 5",
      "hang 1 leko 20 --add 1",
      "lockout 1 Hamlet --heavy pipe --up-to 50",
      "opening Lear",
      "bricks 1 --pull 1",
      "strike 1 leko",
      "release 1",
    ])
    since_lear: List<Text> = [
      "entry 10, {start_time}: set 1: pulled 1 brick",
      "entry 11, {start_time}: set 1: struck leko",
      "entry 12, {start_time}: set 1: lockout released",
      "now: pipe 100 lb, 4 bricks, 20 lb pipe-heavy, OUT OF WEIGHT",
    ]
    expect printed("changes 1 --show Hamlet")[1..]
      == [
        "then: pipe 100 lb, 4 bricks, even, in weight",
        "entry 6, {start_time}: set 1: now rated for 400 lb, holds 8 bricks of 20 lb, "
          + "tolerance 5 lb",
        "entry 7, {start_time}: set 1: hung leko (20 lb), added 1 brick",
        "entry 8, {start_time}: set 1: locked out for Hamlet, up to 50 lb pipe-heavy",
      ] + since_lear
    expect printed("changes 1")[1] == "then: pipe 120 lb, 5 bricks, 20 lb pipe-heavy, locked out"
    expect printed("changes 1")[2..] == since_lear
    expect printed("changes 3 --show Hamlet")[1..] == [
      "then: not installed",
      "entry 5, {start_time}: set 3: installed, {hardware_in_words}",
      "now: pipe 0 lb, 0 bricks, even, in weight",
    ]
  })
}

test "fit lists the sets that can take a piece, and the bricks for it" with scenarios {
  with_rail(() => {
    expect printed("fit 150")
      == ["set 1 can take 150 lb: add 6 bricks", "set 2 can take 150 lb: add 6 bricks"]
    expect printed("fit 200") == ["set 2 can take 200 lb: add 8 bricks"]
    expect printed("fit 300") == ["no set can take 300 lb"]

    log(["bricks 2 --add 3"])
    expect printed("fit 5")
      == ["set 1 can take 5 lb: leave the bricks as they are", "set 2 can take 5 lb: pull 3 bricks"]
  })
}

test "out, status, the audit and fit each list all of 120 sets" with scenarios {
  with_machine(() => {
    var rows: List<Text> = ["set  pipe  rating  bricks  difference         state"]
    var offers = List<Text>()
    for set in 1..=120 {
      log(["install {set} {hardware}", "bricks {set} --add 1"])
      rows.push("{"{set}".pad_start(3)}  0 lb  500 lb    1/10  25 lb arbor-heavy  OUT OF WEIGHT")
      offers.push("set {set} can take 50 lb: add 1 brick")
    }

    expect printed("out") == rows
    expect printed("status") == rows
    expect printed("fit 50") == offers

    // Each entry takes two lines.
    expect printed("audit")[480..]
      == ["", "replayed 240 entries, and the result matches the rail on record:"] + rows
  })
}

test "changes and status each list all of 60 pieces, in order" with scenarios {
  sim.set_max_delay(0ms)  // So that every entry has the same time.
  with_machine(() => {
    log(["install 1 {big_hardware}", "opening Hamlet"])
    var entries = List<Text>(), pieces = List<Text>()
    for count in 1..=60 {
      // The names run backward, since entries are listed by their turn, and pieces by their names.
      piece = "leko{(61 - count).zero_pad(2)}"
      log(["hang 1 {piece} 10"])
      entries.push("entry {count + 2}, {start_time}: set 1: hung {piece} (10 lb)")
      pieces.push("  {piece} (10 lb)")
    }

    now = "now: pipe 600 lb, 0 bricks, 600 lb pipe-heavy, OUT OF WEIGHT"
    expect printed("changes 1")[2..] == entries + [now]
    expect printed("status 1")[2..] == pieces.reversed()
  })
}
