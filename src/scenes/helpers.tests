// What the scenes in this folder share. A scene runs the real main on a simulated machine, with its
// logbook in the folder "book".
import journal/logbook
import server/scenarios {
  CommandResult, main_host, read_file, read_file_bytes, run_command, start_command, write_file,
}
import ../main { with_machine }

pub const hardware = "--rating 500 --capacity 10 --brick 25 --tolerance 15"
pub const hardware_in_words = "rated for 500 lb, holds 10 bricks of 25 lb, tolerance 15 lb"
pub const big_hardware = "--rating 1000 --capacity 30 --brick 25 --tolerance 15"

// What the simulated clock says when a scene begins.
pub const start_time = "2027-03-01 09:00:00 UTC"

// One entry with this name is large enough to make a checkpoint due.
pub const long_name: Text = "x".repeat(17_000)

// This plan suits the rail of `with_rail`.
pub const changeover_plan = "install 3 {hardware}\nmove 1 drop 3 --pull 4 --add 4\nopening Lear\n"

// Runs a scene on a rail with two sets. Set 1 carries a drop, in weight, and set 2 is empty.
pub fn with_rail(scene: fn()) {
  with_machine(() => {
    log(["install 2 {hardware}", "install 1 {hardware}", "hang 1 drop 100 --add 4"])
    scene()
  })
}

// Runs a scene on a logbook with one empty set, and a copy of it in the folder "copy".
pub fn with_copy(scene: fn()) {
  with_machine(() => {
    log(["install 1 {big_hardware}"])
    copy_folder("book", "copy")
    scene()
  })
}

// Runs a scene on a logbook that this plan has started, once the plan has printed this report.
pub fn with_plan(plan: [Text], report: [Text], scene: fn()) {
  with_machine(() => {
    write_file("rail.txt", plan.join("\n") + "\n")
    result = run_command("book plan rail.txt")
    expect result.exit_code == 0
    expect result.stdout.lines().map(line => Text(line)) == report
    scene()
  })
}

pub fn log(commands: [Text]) {
  for command in commands { expect run_command("book {command}").exit_code == 0 }
}

pub fn printed(command: Str) -> List<Text> {
  result = run_command("book {command}")
  expect (result.exit_code, result.stderr) == (0, "")
  result.stdout.lines().map(line => Text(line))
}

// Runs a command that has to wait its turn, behind one that has the logbook open until `meanwhile`
// returns.
pub fn run_after_wait(command: Str, meanwhile: fn(edit logbook.Logbook)) -> CommandResult {
  waiting = main_host().run_function(() => {
    var book = logbook.open("book")
    started = start_command("book {command}")
    expect started.wait_for_exit(1s) is none
    meanwhile(edit book)
    started
  })

  exit_code = waiting.wait_for_exit(1m) else panic("it has had its turn")
  CommandResult { exit_code, stdout: waiting.stdout(), stderr: waiting.stderr() }
}

pub fn expect_refused(command: Str, reason: Str) {
  expect run_command("book {command}")
    == CommandResult { exit_code: 1, stderr: "flyrail: refused: {reason}\n" }
}

pub fn expect_failed_plan(plan: [u8], exit_code: Int, message: Str) {
  write_file("plan.txt", plan)
  (files, audit) = (saved_files(), run_command("book audit"))
  failure = CommandResult { exit_code, stderr: "flyrail: {message}\n" }
  expect run_command("book plan plan.txt --try") == failure
  expect saved_files() == files
  expect run_command("book plan plan.txt") == failure
  expect run_command("book audit") == audit

  // The rules are checked with the log open, and opening it may trim its padding.
  if exit_code != 1 { expect saved_files() == files }
}

// What a command gives when it refuses a logbook as damaged.
pub fn damaged(reason: Str) -> CommandResult {
  stderr = "flyrail: the logbook in book is damaged: {reason}. Restore a backup\n"
  CommandResult { exit_code: 3, stderr }
}

pub const log_files: List<Text> = ["rail.0", "rail.1"]
pub const tally_file = "book/rail.tally"

pub fn saved_files() -> List<List<u8>?> {
  log_files.map(name => read_file_bytes("book/{name}")) + [read_file_bytes(tally_file)]
}

pub fn contents(path: Str) -> List<u8> { read_file_bytes(path) else panic("it has been written") }

pub fn copy_folder(from: Str, to: Str) {
  for name in log_files + ["rail.tally"] { write_file("{to}/{name}", contents("{from}/{name}")) }
}

pub fn has_tallied(count: Size) -> Bool {
  read_file(tally_file) is some(saved) and saved.starts_with("\{\"entries\":{count},\"digest\":\"")
}

// The log moves to its other file at each checkpoint.
pub fn is_checkpointed() -> Bool {
  read_file_bytes("book/rail.1") is some(saved) and saved.contains("drop")
}
