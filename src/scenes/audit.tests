// The inspector's audit, and logbooks that fail it.
import server/scenarios { CommandResult, read_file_bytes, run_command }
import ./forged_books { with_forged_book }
import ./helpers { hardware_in_words, log, printed, saved_files, start_time, with_rail }

test "an audit shows each entry and how it left its set, and changes no file" with scenarios {
  with_rail(() => {
    log(["opening Hamlet", "strike 1 drop", "lockout 1 Hamlet --heavy arbor --up-to 100"])
    files = (read_file_bytes("book/rail.0"), read_file_bytes("book/rail.1"))
    expect printed("audit")
      == [
        "entry 1, {start_time}: set 2: installed, {hardware_in_words}",
        "  pipe 0 lb, 0 bricks, even, in weight",
        "entry 2, {start_time}: set 1: installed, {hardware_in_words}",
        "  pipe 0 lb, 0 bricks, even, in weight",
        "entry 3, {start_time}: set 1: hung drop (100 lb), added 4 bricks",
        "  pipe 100 lb, 4 bricks, even, in weight",
        "entry 4, {start_time}: Hamlet opened",
        "entry 5, {start_time}: set 1: struck drop",
        "  pipe 0 lb, 4 bricks, 100 lb arbor-heavy, OUT OF WEIGHT",
        "entry 6, {start_time}: set 1: locked out for Hamlet, up to 100 lb arbor-heavy",
        "  pipe 0 lb, 4 bricks, 100 lb arbor-heavy, locked out",
        "",
        "replayed 6 entries, and the result matches the rail on record:",
      ] + printed("status")
    expect files.0 is not none
    expect (read_file_bytes("book/rail.0"), read_file_bytes("book/rail.1")) == files
  })
}

fn expect_failed_audit(reason: Str) {
  files = saved_files()
  expect run_command("book audit")
    == CommandResult { exit_code: 3, stderr: "flyrail: the audit failed: {reason}\n" }
  expect saved_files() == files
}

test "a failed audit says why, exits with 3 and changes no file" with scenarios {
  with_forged_book([:change(1, :shift_bricks(2))], () => {
    expect printed("audit").has("replayed 2 entries, and the result matches the rail on record:")
  })

  with_forged_book([:change(1, :shift_bricks(3))], () => {
    expect_failed_audit("the entries don't add up to the rail on record")
    log(["bricks 1 --add 1"])
    expect_failed_audit("the entries don't add up to the rail on record")
  })

  with_forged_book([:change(1, :shift_bricks(-1)), :change(1, :shift_bricks(3))], () => {
    expect_failed_audit("entry 2 breaks the rules")
  })
}

test "changes says so if it can't replay the season up to the opening" with scenarios {
  with_forged_book([:change(1, :shift_bricks(-1)), :opening("Hamlet")], () => {
    reason = "an entry breaks the rules. An audit says which"
    expect run_command("book changes 1") == CommandResult {
      exit_code: 3,
      stderr: "flyrail: can't open the logbook in book: {reason}\n",
    }
  })
}
