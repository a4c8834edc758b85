// Kills, power cuts and failing disks, at each file operation of a change.
import server/scenarios { check_all_or_nothing, main_host, power_loss, run_command, write_file }
import ../main { with_machine }
import ./helpers {
  changeover_plan, hardware, has_tallied, is_checkpointed, log, long_name, printed, tally_file,
  with_rail,
}

const reads: List<Text> = ["book status", "book audit"]

// A fault may leave the tally behind the log. If it were ahead or torn, the reads would fail.
const may_lag: List<Text> = [tally_file]

table Interrupted | command: Text {
  hang            | "book hang 1 wall 150 --add 6"
  strike          | "book strike 1 drop --pull 4"
  weigh           | "book weigh 1 drop 150 --add 2"
  bricks          | "book bricks 2 --add 3"
  lockout         | "book lockout 1 Hamlet --heavy pipe --up-to 50"
  rerate          | "book rerate 1 --rating 400 --capacity 8 --brick 20 --tolerance 5"
  release         | "book release 2"
  opening         | "book opening Hamlet"
  install         | "book install 3 {hardware}"
  move            | "book move 1 drop 2 --pull 4 --add 4"
}

test "whatever fails, a change is there whole or not at all" with scenarios {
  set_time_limit(120s)
  change = each(Interrupted.all)
  with_rail(() => {
    log(["lockout 2 Lear --heavy arbor --up-to 75"])
    check_all_or_nothing(change.command, reads: reads, ignored_files: may_lag)
  })
}

test "whatever fails, the first entry is there whole or there's no logbook" with scenarios {
  with_machine(() => {
    check_all_or_nothing("book install 1 {hardware}", reads: reads, ignored_files: may_lag)
  })
}

test "whatever fails, a plan is there whole or not at all" with scenarios {
  set_time_limit(120s)

  // The longer one spans many blocks of the disk, and makes a checkpoint due.
  (more, replaced): (Text, List<Text>) =
    each(("", []), ("hang 1 {long_name} 5\nbricks 2 --add 1", ["book/rail.0"]))
  with_rail(() => {
    write_file("plan.txt", changeover_plan + more)
    check_all_or_nothing("book plan plan.txt", reads: reads, ignored_files: may_lag + replaced)
  })
}

test "whatever fails, a first plan is there whole or there's no logbook" with scenarios {
  set_time_limit(120s)
  with_machine(() => {
    write_file("plan.txt", "install 1 {hardware}\nhang 1 drop 100 --add 4\nopening Lear")
    check_all_or_nothing("book plan plan.txt", reads: reads, ignored_files: may_lag)
  })
}

const may_be_lost =
  "flyrail: a restart may lose what follows entry 3, until a change is confirmed\n"

// Adds a brick to set 2, on a disk that lets some changes through and then fails some in a row.
// Checks that the exit code is true to the logbook, now and after a power cut, and returns it.
fn add_brick_on_failing_disk(passing: Int, failing: Size) -> Int {
  before = printed("audit")
  main_host().edit_disk(disk => {
    disk.failing_changes = [passing] + List.filled(failing - 1, 0)
  })

  result = run_command("book bricks 2 --add 1")
  main_host().edit_disk(disk => { disk.failing_changes = [] })

  for has_power_failed in [false, true] {
    if has_power_failed { power_loss() }
    look = run_command("book status 2")
    is_kept = look.stdout.contains("1 brick,")
    is_unconfirmed = is_kept and not has_tallied(4)
    expect (look.exit_code, look.stderr) == (0, if is_unconfirmed { may_be_lost } else { "" })
    if not is_kept { expect printed("audit") == before }
    match result.exit_code {
      0 => expect is_kept and result.stdout.starts_with("entry 4: ")
      3 => expect not is_kept and result.stdout == ""
      else => {
        expect (result.exit_code, result.stdout) == (4, "")
        expect result.stderr.contains("the entry may have been recorded")
      }
    }
  }

  result.exit_code
}

test "on a failing disk, exit 0 means recorded, 3 not recorded, and 4 unknown" with scenarios {
  var exit_codes = Set<Int>()
  for passing in 0..16 {
    for failing in [1, 2, 100] {
      with_rail(() => {
        _ = exit_codes.add(add_brick_on_failing_disk(passing, failing))
      })
    }
  }

  expect exit_codes == Set.of([0, 3, 4])
}

test "after exit 4, status warns that a restart may lose the entry that it shows" with scenarios {
  with_rail(() => {
    // The entry is written, but can be neither synced nor taken back out.
    main_host().edit_disk(disk => { disk.failing_changes = [6] + List.filled(99, 0) })
    expect run_command("book bricks 2 --add 1").exit_code == 4
    main_host().edit_disk(disk => { disk.failing_changes = [] })

    look = run_command("book status 2")
    power_loss()
    expect look.stdout.contains("1 brick,") and printed("status 2")[0].contains("0 bricks,")
    expect look.stderr == may_be_lost
  })
}

test "whatever fails during a checkpoint, the season is kept" with scenarios {
  set_time_limit(120s)
  command = "hang 1 {long_name} 150 --add 6"
  with_rail(() => {
    expect not is_checkpointed()
    log([command])
    expect is_checkpointed()
  })

  // If the disk won't empty the file that the checkpoint replaced, its old bytes stay there unread.
  with_rail(() => {
    check_all_or_nothing("book {command}", reads: reads, ignored_files: may_lag + ["book/rail.0"])
  })
}

test "whatever fails after a checkpoint, or during the next one, the season is kept"
    with scenarios {
  set_time_limit(120s)

  // A checkpoint is due once the log has grown by the size of the last one.
  (command, is_due) =
    each(("strike 1 drop --pull 4", false), ("opening {long_name.repeat(3)}", true))
  earlier: List<Text> = ["opening {long_name}", "bricks 2 --add 1"]
  with_rail(() => {
    log(earlier)
    expect is_checkpointed()
    log([command])
    expect is_checkpointed() != is_due
  })

  with_rail(() => {
    log(earlier)
    replaced: List<Text> = if is_due { ["book/rail.1"] } else { [] }
    check_all_or_nothing("book {command}", reads: reads, ignored_files: may_lag + replaced)
  })
}
