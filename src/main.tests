// These tests run the real main on a simulated machine.
import sim
import tasks
import rigging/measures { Name }
import server/scenarios {
  CommandResult, check_concurrent, remove_file, run_command, start_command, write_file,
}
import ./scenes/helpers {
  changeover_plan, contents, copy_folder, damaged, expect_failed_plan, hardware, log, log_files,
  long_name, printed, run_after_wait, saved_files, tally_file, with_copy, with_rail,
}

// Runs a scene on a machine that has no logbook yet.
pub fn with_machine(scene: fn()) { scenarios.run(main, autostart: false, scene) }

test "a value that's out of range is a wrong command line" with scenarios {
  with_rail(() => {
    for command in [
      "hang 1 wall 0",
      "hang 1 wall -5",
      "hang 1 wall 1.25",
      "hang 1 '' 5",
      "hang 0 wall 5",
      "hang 1 wall 5 --add 1 --pull 1",
      "weigh 1 drop",
      "weigh 1 drop 0",
      "weigh 1 drop -5",
      "weigh 1 drop 1.25",
      "weigh 1 drop 5 --add 1 --pull 1",
      "move 1 drop 1",
      "move 1 drop 0",
      "move 1 drop 2 --pull -1",
      "bricks 1",
      "bricks 1 --add -1",
      "bricks 1 --add 1 --pull 2",
      "install 3 --rating 5 --capacity 1 --brick 0 --tolerance 1",
      "install 3 --rating 5 --capacity 9223372036854775807 --brick 1 --tolerance 1",
    ] {
      expect run_command("book {command}").exit_code == 2
    }
  })
}

fn expect_given_twice(command: Str, option: Str) {
  files = saved_files()
  result = run_command("book {command}")
  expect (result.exit_code, result.stdout) == (2, "")
  expect result.stderr.contains("{option} was given twice")
  expect saved_files() == files
  if not command.starts_with("changes") {
    expect_failed_plan(command, 2, "line 1: {option} was given twice")
  }
}

test "a second --add or --rating doesn't take the place of the first" with scenarios {
  with_rail(() => {
    expect_given_twice("hang 2 drop 125 --add 2 --add 3", "--add")
    expect_given_twice("install 3 {hardware} --rating 6000", "--rating")
    expect_given_twice("rerate 1 {hardware} --rating=500", "--rating")
  })
}

test "no command takes an option twice, even with the same value" with scenarios {
  (command, options) = each(
    ("install 3", hardware),
    ("rerate 1", hardware),
    ("hang 1 wall 50", "--add 2"),
    ("hang 1 wall 50", "--pull 2"),
    ("strike 1 drop", "--add 2"),
    ("strike 1 drop", "--pull 2"),
    ("weigh 1 drop 50", "--add 2"),
    ("weigh 1 drop 50", "--pull 2"),
    ("bricks 1", "--add 2"),
    ("bricks 1", "--pull 2"),
    ("move 1 drop 2", "--pull 2 --add 2"),
    ("lockout 1 Hamlet", "--heavy pipe --up-to 50"),
    ("changes 1", "--show Hamlet"),
  )
  with_rail(() => {
    log(["opening Hamlet"])
    for pair in options.words().list().chunks(2) {
      for again in [pair.join(" "), pair.join("=")] {
        expect_given_twice("{command} {options} {again}", pair[0])
        expect_given_twice("{command} {again} {options}", pair[0])
      }
    }

    log(["{command} {options}"])
  })
}

test "a change that waits its turn is refused if entries have been lost meanwhile" with scenarios {
  with_copy(() => {
    log(["hang 1 wall 400", "hang 1 border 500"])
    whole = contents("book/rail.0")
    cut = copy whole[..whole.find_bytes("border") else panic("it was logged")]
    (left, last) = each((contents("copy/rail.0"), 1), (cut, 2))

    refusal = damaged("it ends at entry {last}, but entry 3 was confirmed")
    result = run_after_wait("bricks 1 --add 1", _ => {
      write_file("book/rail.0", left)
      expect run_command("book out") == refusal
    })

    expect result == refusal
    expect contents("book/rail.0") == left
    for command in ["audit", "fit 700", "bricks 1 --add 1"] {
      expect run_command("book {command}") == refusal
    }
  })
}

test "a waiting change is refused if the tally has gone back with the entries" with scenarios {
  has_tally = each(true, false)
  with_copy(() => {
    log(["hang 1 wall 400"])
    var left = saved_files()
    result = run_after_wait("bricks 1 --add 1", _ => {
      copy_folder("copy", "book")
      if not has_tally { remove_file(tally_file) }
      left = saved_files()
    })

    stderr = "flyrail: the logbook in book was restored or damaged while this change waited. "
      + "Check that it has its latest entries\n"
    expect result == CommandResult { exit_code: 3, stderr } and saved_files() == left

    // What's there now is a backup, or a logbook that's being recovered with none.
    expect run_command("book hang 1 wall 400").stdout.starts_with("entry 2: ")
  })
}

test "a change warns of a tally that went missing while it waited, before it starts a new one"
    with scenarios {
  with_copy(() => {
    stderr = "flyrail: rail.tally is missing, so check that this logbook has its latest entries\n"
    expect run_after_wait("opening Lear", _ => remove_file(tally_file))
      == CommandResult { stdout: "entry 2: Lear opened\n", stderr }
  })
}

test "a change gives up if it hasn't had its turn in 20 s" with scenarios {
  with_copy(() => {
    result = run_after_wait("bricks 1 --add 1", _ => { _ = tasks.sleep(20s) })
    stderr = "flyrail: the logbook in book is busy with another command. Try again\n"
    expect result == CommandResult { exit_code: 3, stderr }
  })
}

// A change makes fewer file operations than this.
const last_operation = 120

type Mishap = older | halved | emptied | removed

// The folder "copy" has the older files.
fn spoil(name: Str, mishap: Mishap) {
  path = "book/{name}"
  whole = contents(path)
  end = whole.find_last_where(byte => byte != 0) else 0
  match mishap {
    :older => write_file(path, contents("copy/{name}"))
    :halved => write_file(path, whole[..end / 2])
    :emptied => write_file(path, [])
    :removed => remove_file(path)
  }
}

test "whatever becomes of a file while a change waits, it's refused just if a question is"
    with scenarios {
  set_time_limit(120s)
  command = each("bricks 1 --add 1", "install 2 {hardware}")
  piece = each(Text("wall"), long_name)
  (name, mishap) = (each(log_files + ["rail.tally"]), each(Mishap.all))
  with_copy(() => {
    var answer = CommandResult {}, left = saved_files()
    result = run_after_wait(command, (edit book) => {
      // This entry is confirmed after the waiting change has first read the logbook.
      book.record([:log(:change(1, :hang(Name(piece), 900, 0)))], Clock.now())
      spoil(name, mishap)
      (answer, left) = (run_command("book out"), saved_files())
    })

    if answer.exit_code == 0 {
      expect result.exit_code == 0 and result.stdout.starts_with("entry 3: ")
    } else {
      expect result == answer and saved_files() == left
    }
  })
}

test "whenever a change meets a spoiled file, the season is all there or stays refused"
    with scenarios {
  set_time_limit(120s)
  (operation, mishap) = (each(1..=last_operation), each(Mishap.all))
  with_copy(() => {
    log(["hang 1 wall 400", "hang 1 border 500"])
    (change, spoiled) = sim.pause_at_file_operation(
      operation,
      1m,
      () => run_command("book bricks 1 --add 1"),
      _ => spoil("rail.0", mishap),
    )

    if operation == last_operation { expect spoiled is none }  // So no operation was left out.
    look = run_command("book status 1")
    if look.exit_code == 0 {
      expect change.exit_code == 0 and look.stdout.starts_with("set 1: pipe 900 lb, 1 brick,")
    } else {
      expect look.exit_code == 3 and run_command("book bricks 1 --add 1").exit_code == 3
    }
  })
}

// The first two can't both fit on set 1's arbor.
table Concurrent | command: Text {
  hang           | "book hang 1 wall 150 --add 6"
  bricks         | "book bricks 1 --add 1"
  checkpoint     | "book hang 2 {long_name} 50 --add 2"
  status         | "book status"
}

test "two commands at once act as if one ran after the other" with scenarios {
  set_time_limit(120s)
  first = each(Concurrent.all)
  second = each(Concurrent.all)

  // A command gives up if the other stays paused with the log open for the whole of its wait.
  with_rail(() => {
    check_concurrent(first.command, second.command, reads: ["book status"], busy: ["is busy"])
  })
}

test "a weighing and another command on its pipe act as if one ran after the other" with scenarios {
  set_time_limit(120s)
  weigh = "book weigh 1 drop 300 --add 2"
  other = each("book weigh 1 drop 50", "book move 1 drop 2", "book hang 1 wall 300")
  (first, second) = each((weigh, other), (other, weigh))
  with_rail(() => {
    check_concurrent(first, second, reads: ["book status"], busy: ["is busy"])
  })
}

test "no question sees part of a plan, and no entry comes between its own" with scenarios {
  set_time_limit(120s)
  sim.set_max_delay(0ms)  // So that every entry has the same time.
  plan = "book plan plan.txt"
  other =
    each("book audit", "book plan plan.txt --try", "book move 1 drop 2", "book opening Hamlet")
  (first, second) = each((plan, other), (other, plan))
  with_rail(() => {
    write_file("plan.txt", changeover_plan)
    check_concurrent(first, second, reads: ["book changes 1 --show Lear"], busy: ["is busy"])
  })
}

test "a logbook that's being started is never taken for one that has lost a file" with scenarios {
  set_time_limit(120s)
  (first, second) = each(
    ("status", "install 1 {hardware}"),
    ("install 1 {hardware}", "status"),
    ("install 1 {hardware}", "install 2 {hardware}"),
  )
  with_machine(() => {
    check_concurrent("book {first}", "book {second}", reads: ["book status"], busy: ["is busy"])
  })
}

test "commands that overlap wait their turn, and together can't overfill an arbor" with scenarios {
  with_rail(() => {
    exit_codes = tasks.map([1, 2, 3, 4, 5], piece => {
      run_command("book hang 1 piece{piece} 50 --add 2").exit_code
    })

    expect exit_codes.sorted() == [0, 0, 0, 1, 1]
    expect printed("status 1")[0] == "set 1: pipe 250 lb, 10 bricks, even, in weight"
  })
}

test "of commands that overlap with names alike, just one is recorded" with scenarios {
  (command, weight) = each(("opening", ""), ("hang 2", "5"))
  with_rail(() => {
    exit_codes = tasks.map(["lear", "Lear", "LEAR"], name => {
      run_command("book {command} {name} {weight}").exit_code
    })

    expect exit_codes.sorted() == [0, 1, 1]
  })
}

test "a reader that goes away ends the command quietly" with scenarios {
  with_rail(() => {
    process = start_command("book audit")
    process.close_output()
    expect process.wait_for_exit(1m) == 141
    expect process.stderr() == ""
  })
}
