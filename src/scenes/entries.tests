// Logging one change or one move: what is confirmed, and what is refused.
import server/scenarios { CommandResult, run_command }
import ./helpers { expect_refused, hardware, log, printed, saved_files, with_rail }

test "each change is confirmed, with how it left the set" with scenarios {
  with_rail(() => {
    expect printed("hang 1 'house left leko' 17.5") == [
      "entry 4: set 1: hung house left leko (17.5 lb)",
      "set 1: pipe 117.5 lb, 4 bricks, 17.5 lb pipe-heavy, OUT OF WEIGHT",
    ]
    expect printed("bricks 1 --add 1") == [
      "entry 5: set 1: added 1 brick",
      "set 1: pipe 117.5 lb, 5 bricks, 7.5 lb arbor-heavy, in weight",
    ]
    expect printed("strike 1 drop --pull 4") == [
      "entry 6: set 1: struck drop, pulled 4 bricks",
      "set 1: pipe 17.5 lb, 1 brick, 7.5 lb arbor-heavy, in weight",
    ]
    expect printed("rerate 1 --rating 400 --capacity 8 --brick 12.5 --tolerance 4") == [
      "entry 7: set 1: now rated for 400 lb, holds 8 bricks of 12.5 lb, tolerance 4 lb",
      "set 1: pipe 17.5 lb, 1 brick, 5 lb pipe-heavy, OUT OF WEIGHT",
    ]
  })
}

test "a refusal says why, and changes nothing" with scenarios {
  with_rail(() => {
    before = printed("status")
    expect_refused(
      "hang 1 wall 400.1 --add 1",
      "set 1: the pipe would be over a rating of 500 lb (it has 100 lb)",
    )
    expect_refused(
      "hang 1 wall 200 --add 7",
      "set 1: the arbor would be over a capacity of 10 bricks (it has 4)",
    )
    expect_refused("strike 1 drop --pull 5", "set 1: the arbor has only 4 bricks")
    expect_refused("hang 1 drop 5", "set 1: drop is already on the pipe")
    expect_refused("strike 2 drop", "set 2: drop isn't on the pipe")
    expect_refused("bricks 3 --add 1", "there's no set 3")
    expect_refused("status 3", "there's no set 3")
    expect_refused("install 1 {hardware}", "set 1 is already installed")
    expect printed("status") == before
  })
}

test "only installing a set starts a logbook" with scenarios {
  with_rail(() => {
    message = "flyrail: there's no logbook in boko. Installing a set starts one\n"
    expect run_command("boko bricks 1 --add 1") == CommandResult { exit_code: 3, stderr: message }
    expect run_command("boko status") == CommandResult { exit_code: 3, stderr: message }
  })
}

test "a move strikes a piece and hangs it, with its weight on record" with scenarios {
  with_rail(() => {
    expect printed("move 1 drop 2 --pull 4 --add 4") == [
      "entry 4: set 1: struck drop, pulled 4 bricks",
      "entry 5: set 2: hung drop (100 lb), added 4 bricks",
      "set 1: pipe 0 lb, 0 bricks, even, in weight",
      "set 2: pipe 100 lb, 4 bricks, even, in weight",
    ]
    expect printed("move 2 drop 1") == [
      "entry 6: set 2: struck drop",
      "entry 7: set 1: hung drop (100 lb)",
      "set 1: pipe 100 lb, 0 bricks, 100 lb pipe-heavy, OUT OF WEIGHT",
      "  to put it in weight, add 4 bricks",
      "set 2: pipe 0 lb, 4 bricks, 100 lb arbor-heavy, OUT OF WEIGHT",
      "  to put it in weight, pull 4 bricks",
    ]
  })
}

test "a move is refused whole if either half is" with scenarios {
  with_rail(() => {
    log(["hang 1 wall 300", "hang 1 leko 5", "hang 2 Leko 250"])
    files = saved_files()
    expect_refused("move 3 drop 2", "there's no set 3")
    expect_refused("move 1 drop 3", "there's no set 3")
    expect_refused("move 1 Drop 2", "set 1: Drop isn't on the pipe")
    expect_refused("move 1 drop 2 --pull 5 --add 11", "set 1: the arbor has only 4 bricks")
    expect_refused("move 1 leko 2", "set 2: Leko is already on the pipe")
    expect_refused(
      "move 1 wall 2",
      "set 2: the pipe would be over a rating of 500 lb (it has 250 lb)",
    )
    expect_refused(
      "move 1 drop 2 --pull 4 --add 11",
      "set 2: the arbor would be over a capacity of 10 bricks (it has 0)",
    )
    expect saved_files() == files
  })
}

test "advice aims at the nearest count that fits, and a lockout silences it" with scenarios {
  (before, expected) = each(
    ("hang 2 wall 12.5", "  to put it in weight, add 4 bricks"),
    ("hang 2 wall 12.6", "  to put it in weight, add 5 bricks"),
    ("bricks 2 --add 5", "  to put it in weight, pull 1 brick"),
    ("hang 2 wall 165", "  to put it in weight, add 10 bricks"),
    ("hang 2 wall 165.1", "  no count of bricks would put it in weight"),
    ("rerate 2 --rating 500 --capacity 9 --brick 40 --tolerance 19.9", "  no count of bricks"),
    ("hang 2 wall 15 --add 4", "set 2: pipe 115 lb, 4 bricks, 15 lb pipe-heavy, in weight"),
    (
      "lockout 2 Lear --heavy arbor --up-to 5",
      "set 2: pipe 100 lb, 0 bricks, 100 lb pipe-heavy, OUT",
    ),
  )
  with_rail(() => {
    log([before])
    expect printed("move 1 drop 2").last() is some(line) and line.starts_with(expected)
  })
}
