// Carries out one command.
pub module

import error
import journal/logbook { Trouble }
import rigging/changeover { RefusedStep }
import rigging/history { Discrepancy }
import rigging/lineset { Lockout }
import rigging/season { Event, Refusal }
import ./arguments { Bricks, Command }
import ./reports

// Returns what to print. The logbook is closed by then, so a slow reader holds nobody up.
pub fn run(folder: Path, command: Command) -> Text fails Refusal | Trouble | Discrepancy {
  // A question never opens the logbook for writing.
  claim if command is :audit | :status(_) | :out | :changes(_, _) | :fit(_) {
    logbook.open never called and logbook.open_or_create never called
  }

  // A change is confirmed only once it has been recorded.
  claim if succeeds and command is not :audit | :status(_) | :out | :changes(_, _) | :fit(_) {
    logbook.Logbook.record returned _
  }

  // Neither half of a pair is dropped or altered on its way from the command to the logbook.
  claim before logbook.Logbook.record(_, steps, _) {
    match command {
      :hang(set, piece, weight, Bricks { add, pull }) =>
        steps == [:log(:change(set, :hang(piece, weight, (add else 0) - (pull else 0))))]
      :strike(set, piece, Bricks { add, pull }) =>
        steps == [:log(:change(set, :strike(piece, (add else 0) - (pull else 0))))]
      else => true
    }
  }

  claim never uses files except [
    files.read,
    logbook.open,
    logbook.open_or_create,
    logbook.Logbook.record,
  ]

  match command {
    :install(set, hardware) => record(folder, :install(set, hardware.limits()))
    :rerate(set, hardware) => record(folder, :change(set, :rerate(hardware.limits())))
    :hang(set, piece, weight, bricks) =>
      record(folder, :change(set, :hang(piece, weight, bricks.added())))
    :strike(set, piece, bricks) => record(folder, :change(set, :strike(piece, bricks.added())))
    :bricks(set, bricks) => record(folder, :change(set, :reweight(bricks.added())))
    :lockout(set, show, allowance) => {
      lockout = Lockout { show, heavy: allowance.heavy, up_to: allowance.up_to }
      record(folder, :change(set, :lock_out(lockout)))
    }
    :release(set) => record(folder, :change(set, :release))
    :opening(show) => record(folder, :opening(show))
    :status(none) => reports.rail(logbook.read(folder))
    :status(some(set)) => reports.one_set(logbook.read(folder), set)
    :out => reports.out_of_weight(logbook.read(folder))
    :changes(set, since) => reports.changes(
      logbook.read(folder),
      set,
      since.show,
    ) catch Discrepancy(_) {
      fail Trouble.unreadable(error.other("an entry breaks the rules. An audit says which"))
    }
    :fit(weight) => reports.fit(logbook.read(folder), weight)
    :audit => reports.audit(logbook.read(folder))
  }
}

fn record(folder: Path, event: Event) -> Text {
  var book = if event is :install(_, _) {
    logbook.open_or_create(folder)
  } else {
    logbook.open(folder)
  }

  book.record([:log(event)], Clock.now()) catch RefusedStep(refused) { fail refused.refusal }
  reports.confirmation(book.season, event)
}
