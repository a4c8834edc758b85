// What the journal holds, and how a season is rebuilt from it.
import bytes { Bytes }
import rigging/ledger
import rigging/season { Entry, Season }

// An entry is one record, however much it changes. The log keeps a record whole or drops it.
//
// A checkpoint takes the place of all the records before it. So besides the linesets as they stand,
// it carries every entry so far, or an audit would lose the start of the season.
type Record = entry(Entry) | checkpoint(Season)

Record is Bytes { is_saved = true }

// Returns false if the record can't be read, or breaks the rules.
internal fn replay(edit season: Season, saved: [u8]) -> Bool {
  record = bytes.try_decode<Record>(saved) else return false
  match record {
    :entry(entry) => season.apply(entry) catch _ { return false }
    :checkpoint(restored) => {
      if not season.entries.is_empty() { return false }
      season = restored
    }
  }

  true
}

internal fn encode_entry(entry: Entry) -> List<u8> { bytes.encode(Record.entry(entry)) }

internal fn encode_checkpoint(season: Season) -> List<u8> {
  bytes.encode(Record.checkpoint(season))
}

// Replaying an entry's record gives the very season that committing the entry gave.
pub fn replay_matches_commit(before: Season, entry: Entry) -> ProofOnly<Bool> {
  claim result

  var confirmed = copy before, restarted = copy before
  pending = confirmed.begin(entry) catch _ { return proof_only(true) }
  confirmed.commit(take pending)
  is_replayed = replay(edit restarted, encode_entry(entry))
  proof_only(is_replayed and identical(restarted, confirmed))
}

// Replaying a checkpoint gives the season that it was made from. That leaves out the order inside
// its Maps, which no report shows.
pub fn checkpoint_restores(confirmed: Season) -> ProofOnly<Bool> {
  claim result

  var restarted = Season.new()
  is_replayed = replay(edit restarted, encode_checkpoint(confirmed))
  proof_only(is_replayed and restarted == confirmed)
}

pub type Step = log(Entry) | checkpoint

// Takes a new logbook through any run of entries and checkpoints. `confirmed` is the season of a
// program that never stops. `restarted` has only seen the journal's records, and each checkpoint is
// made from it, as it is by a command that has just started. They refuse the same entries, and
// agree after every step.
pub fn restarts_lose_nothing(steps: [Step]) -> ProofOnly<Bool> {
  claim result

  var confirmed = Season.new(), restarted = Season.new()
  for step in steps {
    invariant restarted == confirmed and ledger.adds_up(confirmed) and ledger.adds_up(restarted)

    match step {
      :log(entry) => {
        spec was_confirmed = confirmed
        spec was_restarted = restarted
        proof ledger.accepts_what_is_lawful(confirmed, entry)
        proof ledger.accepts_what_is_lawful(restarted, entry)
        is_replayed = replay(edit restarted, encode_entry(entry))
        pending = confirmed.begin(entry) catch _ {
          if is_replayed { return proof_only(false) }
          continue
        }

        confirmed.commit(take pending)
        if not is_replayed { return proof_only(false) }
        proof ledger.still_adds_up(was_confirmed, entry, confirmed)
        proof ledger.still_adds_up(was_restarted, entry, restarted)
      }
      :checkpoint => {
        saved = encode_checkpoint(restarted)
        restarted = Season.new()
        if not replay(edit restarted, saved) { return proof_only(false) }
      }
    }

    proof ledger.only_one_rail_adds_up(confirmed, restarted)
  }

  proof_only(restarted == confirmed and ledger.adds_up(restarted))
}
