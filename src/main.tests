// The command line and the output. The other tests that run the real main are in scenes/, by
// subject.
import server/scenarios { CommandResult, run_command, start_command }
import ./scenes/helpers { expect_failed_plan, hardware, log, printed, saved_files, with_rail }

// Runs a scene on a machine that has no logbook yet.
pub fn with_machine(scene: fn()) { scenarios.run(main, autostart: false, scene) }

test "a value that's out of range is a wrong command line" with scenarios {
  with_rail(() => {
    for command in [
      "hang 1 wall 0",
      "hang 1 wall -5",
      "hang 1 wall 1.25",
      "hang 1 '' 5",
      "hang 0 wall 5",
      "hang 1 wall 5 --add 1 --pull 1",
      "weigh 1 drop",
      "weigh 1 drop 0",
      "weigh 1 drop -5",
      "weigh 1 drop 1.25",
      "weigh 1 drop 5 --add 1 --pull 1",
      "move 1 drop 1",
      "move 1 drop 0",
      "move 1 drop 2 --pull -1",
      "bricks 1",
      "bricks 1 --add -1",
      "bricks 1 --add 1 --pull 2",
      "install 3 --rating 5 --capacity 1 --brick 0 --tolerance 1",
      "install 3 --rating 5 --capacity 9223372036854775807 --brick 1 --tolerance 1",
    ] {
      expect run_command("book {command}").exit_code == 2
    }
  })
}

fn expect_given_twice(command: Str, option: Str) {
  files = saved_files()
  result = run_command("book {command}")
  expect (result.exit_code, result.stdout) == (2, "")
  expect result.stderr.contains("{option} was given twice")
  expect saved_files() == files
  if not command.starts_with("changes") {
    expect_failed_plan(command, 2, "line 1: {option} was given twice")
  }
}

test "a second --add or --rating doesn't take the place of the first" with scenarios {
  with_rail(() => {
    expect_given_twice("hang 2 drop 125 --add 2 --add 3", "--add")
    expect_given_twice("install 3 {hardware} --rating 6000", "--rating")
    expect_given_twice("rerate 1 {hardware} --rating=500", "--rating")
  })
}

test "no command takes an option twice, even with the same value" with scenarios {
  (command, options) = each(
    ("install 3", hardware),
    ("rerate 1", hardware),
    ("hang 1 wall 50", "--add 2"),
    ("hang 1 wall 50", "--pull 2"),
    ("strike 1 drop", "--add 2"),
    ("strike 1 drop", "--pull 2"),
    ("weigh 1 drop 50", "--add 2"),
    ("weigh 1 drop 50", "--pull 2"),
    ("bricks 1", "--add 2"),
    ("bricks 1", "--pull 2"),
    ("move 1 drop 2", "--pull 2 --add 2"),
    ("lockout 1 Hamlet", "--heavy pipe --up-to 50"),
    ("changes 1", "--show Hamlet"),
  )
  with_rail(() => {
    log(["opening Hamlet"])
    for pair in options.words().list().chunks(2) {
      for again in [pair.join(" "), pair.join("=")] {
        expect_given_twice("{command} {options} {again}", pair[0])
        expect_given_twice("{command} {again} {options}", pair[0])
      }
    }

    log(["{command} {options}"])
  })
}

test "of a repeat and another mistake, the one that's met first is reported" with scenarios {
  (command, message) = each(
    ("bricks 1 --add 1 --add x", "--add was given twice"),
    ("bricks --add 1 --add=2 --help", "--add was given twice"),
    ("out --all --all", "unknown option --all"),
    ("plan --try --try", "too few arguments for FILE: expected 1"),
  )
  with_machine(() => {
    expect run_command("book {command}")
      == CommandResult { exit_code: 2, stderr: "flyrail: {message} (see --help)\n" }
  })
}

test "the help for install explains each limit" with scenarios {
  with_machine(() => {
    expect printed("install --help") == [
      "usage: flyrail LOGBOOK install [options] SET",
      "add an empty lineset",
      "  --rating LB        the most that the batten may carry (required)",
      "  --capacity BRICKS  the most bricks that the arbor holds (required)",
      "  --brick LB         the weight of one brick (required)",
      "  --tolerance LB     how far the pipe and the arbor may differ (required)",
      "  -h, --help",
    ]
  })
}

test "a reader that goes away ends the command quietly" with scenarios {
  with_rail(() => {
    process = start_command("book audit")
    process.close_output()
    expect process.wait_for_exit(1m) == 141
    expect process.stderr() == ""
  })
}
