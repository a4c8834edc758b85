// flyrail LOGBOOK COMMAND
import cli
import io
import crew/arguments { Arguments }
import crew/commands { RefusedLine }
import crew/failures
import crew/plans { BadPlan }
import journal/reading
import journal/trouble { Trouble }
import rigging/history { BrokenHistory, Discrepancy }
import rigging/ledger
import rigging/season { Refusal }
import server/wal

fn main() -> u8 {
  claim if commands.run failed _ {
    if plans.read failed _ { result == 2 } else { result is 1 | 3 | 4 }
  }

  // A crew that's told that nothing was recorded will log the change again.
  claim if result is 1 | 2 | 3 {
    wal.BlockingLog.append never returned _
      and every wal.BlockingLog.append failed e { e.had_no_effect() }
  }

  claim every wal.BlockingLog.append failed e {
    result == if e.had_no_effect() { 3 } else { 4 }
  }

  // No command spreads a change over two records, which a crash could part.
  claim wal.BlockingLog.append.calls.size <= 1

  // An audit exits with 0 only if the season that it read adds up.
  claim if history.audit failed _ { result == 3 }
  claim result != 0
    or every cli.read<Arguments> returned asked { asked.command is not :audit }
    or any reading.existing_season returned on_record { ledger.adds_up(on_record) }

  given = arguments.read() catch wrong { return failures.report_wrong_arguments(wrong) }
  answer = commands.run(given.logbook.path(), given.command) catch e {
    return match e {
      Refusal(refusal) => failures.report_refusal(refusal)
      RefusedLine(refused) => failures.report_refused_line(refused.line, refused.refusal)
      BadPlan(bad) => failures.report_bad_plan(bad)
      Trouble(trouble) => failures.report_trouble(given.logbook.text(), trouble)
      BrokenHistory(_) => failures.report_broken_history(given.logbook.text())
      Discrepancy(found) => failures.report_discrepancy(found)
    }
  }

  io.write_stdout(answer) catch e { return failures.report_lost_output(e) }
  0
}
