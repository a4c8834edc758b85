// flyrail LOGBOOK COMMAND
import cli
import io
import crew/arguments { Arguments }
import crew/commands
import crew/failures
import journal/logbook { Trouble }
import rigging/history { Discrepancy }
import rigging/season { Refusal }

fn main() -> u8 {
  given = cli.read<Arguments>("flyrail") catch e { return cli.report(e) }
  answer = commands.run(given.logbook.path(), given.command) catch e {
    return match e {
      Refusal(refusal) => failures.report_refusal(refusal)
      Trouble(trouble) => failures.report_trouble(given.logbook.text(), trouble)
      Discrepancy(found) => failures.report_discrepancy(found)
    }
  }

  io.write_stdout(answer) catch e { return failures.report_lost_output(e) }
  0
}
