// Logbooks that today's commands wouldn't write, for scenes of the audit and of earlier versions.
import bytes { Bytes }
import rigging/forgeries { forged }
import rigging/lineset { Lineset }
import rigging/samples { limits }
import rigging/season { Entry, Event, Season }
import server/scenarios { main_host, write_file }
import server/wal
import ../main { with_machine }
import ./helpers { tally_file }

// This is saved just as the journal's own records are.
pub type ForgedRecord = entry(Entry) | checkpoint(Season)

ForgedRecord is Bytes

// Runs a scene on a logbook that has just these records, which needn't keep the rules.
pub fn with_records(records: [ForgedRecord], tallied: Size, scene: fn()) {
  with_machine(() => {
    main_host().run_function(() => {
      var journal = wal.open_blocking("book", "rail", _ => true)
      for record in records { journal.append(bytes.encode(record)) }
      wal.ended(journal)
    })

    write_file(tally_file, "\{\"entries\":{tallied}}")
    scene()
  })
}

// Runs a scene on a logbook that has set 1 with two bricks, and these events after its install.
pub fn with_forged_book(events: [Event], scene: fn()) {
  var history: List<Event> = [:install(1, limits)]
  history.extend(events)
  forgery = forged([(1, Lineset.new(limits).after(:shift_bricks(2)))], history)
  with_records([:checkpoint(forgery)], history.size, scene)
}
