// Changes that wait their turn, and files that are spoiled meanwhile.
import sim
import tasks
import rigging/measures { Name }
import server/scenarios {
  CommandResult, main_host, remove_file, run_command, start_command, write_file,
}
import server/wal
import ./helpers {
  contents, copy_folder, damaged, hardware, log, log_files, long_name, run_after_wait, saved_files,
  tally_file, with_copy,
}

test "a change that waits its turn is refused if entries have been lost meanwhile" with scenarios {
  with_copy(() => {
    log(["hang 1 wall 400", "hang 1 border 500"])
    whole = contents("book/rail.0")
    cut = copy whole[..whole.find_bytes("border") else panic("it was logged")]
    (left, last) = each((contents("copy/rail.0"), 1), (cut, 2))

    refusal = damaged("it ends at entry {last}, but entry 3 was confirmed")
    result = run_after_wait("bricks 1 --add 1", _ => {
      write_file("book/rail.0", left)
      expect run_command("book out") == refusal
    })

    expect result == refusal
    expect contents("book/rail.0") == left
    for command in ["audit", "fit 700", "bricks 1 --add 1"] {
      expect run_command("book {command}") == refusal
    }
  })
}

test "a waiting change is refused if the tally has gone back with the entries" with scenarios {
  has_tally = each(true, false)
  with_copy(() => {
    log(["hang 1 wall 400"])
    var left = saved_files()
    result = run_after_wait("bricks 1 --add 1", _ => {
      copy_folder("copy", "book")
      if not has_tally { remove_file(tally_file) }
      left = saved_files()
    })

    stderr = "flyrail: the logbook in book was restored or damaged while this change waited. "
      + "Check that it has its latest entries\n"
    expect result == CommandResult { exit_code: 3, stderr } and saved_files() == left

    // What's there now is a backup, or a logbook that's being recovered with none.
    expect run_command("book hang 1 wall 400").stdout.starts_with("entry 2: ")
  })
}

test "a change warns of a tally that went missing while it waited, before it starts a new one"
    with scenarios {
  with_copy(() => {
    stderr = "flyrail: rail.tally is missing, so check that this logbook has its latest entries\n"
    expect run_after_wait("opening Lear", _ => remove_file(tally_file))
      == CommandResult { stdout: "entry 2: Lear opened\n", stderr }
  })
}

test "a change gives up if it hasn't had its turn in 20 s" with scenarios {
  with_copy(() => {
    result = run_after_wait("bricks 1 --add 1", _ => { _ = tasks.sleep(20s) })
    stderr = "flyrail: the logbook in book is busy with another command. Try again\n"
    expect result == CommandResult { exit_code: 3, stderr }
  })
}

test "a change waits about as long for an earlier version, which locks only the log"
    with scenarios {
  with_copy(() => {
    main_host().run_function(() => {
      held = wal.open_blocking("book", "rail", _ => true)
      change = start_command("book bricks 1 --add 1")
      expect change.wait_for_exit(17s) is none
      expect change.wait_for_exit(6s) == 3 and change.stderr().contains("is busy")
      wal.ended(held)
    })
  })
}

type Mishap = older | halved | emptied | removed

// The folder "copy" has the older files.
fn spoil(name: Str, mishap: Mishap) {
  path = "book/{name}"
  whole = contents(path)
  end = whole.find_last_where(byte => byte != 0) else 0
  match mishap {
    :older => write_file(path, contents("copy/{name}"))
    :halved => write_file(path, whole[..end / 2])
    :emptied => write_file(path, [])
    :removed => remove_file(path)
  }
}

test "whatever becomes of a file while a change waits, it's refused just if a question is"
    with scenarios {
  set_time_limit(120s)
  command = each("bricks 1 --add 1", "install 2 {hardware}")
  piece = each(Text("wall"), long_name)
  (name, mishap) = (each(log_files + ["rail.tally"]), each(Mishap.all))
  with_copy(() => {
    var answer = CommandResult {}, left = saved_files()
    result = run_after_wait(command, (edit book) => {
      // This entry is confirmed after the waiting change has first read the logbook.
      book.record([:log(:change(1, :hang(Name(piece), 900, 0)))], Clock.now())
      spoil(name, mishap)
      (answer, left) = (run_command("book out"), saved_files())
    })

    if answer.exit_code == 0 {
      expect result.exit_code == 0 and result.stdout.starts_with("entry 3: ")
    } else {
      expect result == answer and saved_files() == left
    }
  })
}

// A change makes fewer file operations than this.
const last_operation = 120

test "whenever a change meets a spoiled file, the season is all there or stays refused"
    with scenarios {
  set_time_limit(120s)
  (operation, mishap) = (each(1..=last_operation), each(Mishap.all))
  with_copy(() => {
    log(["hang 1 wall 400", "hang 1 border 500"])
    (change, spoiled) = sim.pause_at_file_operation(
      operation,
      1m,
      () => run_command("book bricks 1 --add 1"),
      _ => spoil("rail.0", mishap),
    )

    if operation == last_operation { expect spoiled is none }  // So no operation was left out.
    look = run_command("book status 1")
    if look.exit_code == 0 {
      expect change.exit_code == 0 and look.stdout.starts_with("set 1: pipe 900 lb, 1 brick,")
    } else {
      expect look.exit_code == 3 and run_command("book bricks 1 --add 1").exit_code == 3
    }
  })
}
