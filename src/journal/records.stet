// What the journal holds, and how a season is rebuilt from it.
import bytes { Bytes }
import rigging/season { Entry, Season }

// An entry is one record, however much it changes. The log keeps a record whole or drops it.
//
// A checkpoint takes the place of all the records before it. So besides the linesets as they stand,
// it carries every entry so far, or an audit would lose the start of the season.
type Record = entry(Entry) | checkpoint(Season)

Record is Bytes { is_saved = true }

// Returns false if the record can't be read, or breaks the rules.
internal fn replay(edit season: Season, saved: [u8]) -> Bool {
  record = bytes.try_decode<Record>(saved) else return false
  match record {
    :entry(entry) => season.apply(entry) catch _ { return false }
    :checkpoint(restored) => {
      if not season.entries.is_empty() { return false }
      season = restored
    }
  }

  true
}

internal fn encode_entry(entry: Entry) -> List<u8> { bytes.encode(Record.entry(entry)) }

internal fn encode_checkpoint(season: Season) -> List<u8> {
  bytes.encode(Record.checkpoint(season))
}

// Replaying an entry's record gives the very season that committing the entry gave.
pub fn replay_matches_commit(before: Season, entry: Entry) -> ProofOnly<Bool> {
  claim result

  var confirmed = copy before, restarted = copy before
  pending = confirmed.begin(entry) catch _ { return proof_only(true) }
  confirmed.commit(take pending)
  is_replayed = replay(edit restarted, encode_entry(entry))
  proof_only(is_replayed and identical(restarted, confirmed))
}

// Replaying a checkpoint gives the season that it was made from. That leaves out the order inside
// its Maps, which no report shows.
pub fn checkpoint_restores(confirmed: Season) -> ProofOnly<Bool> {
  claim result

  var restarted = Season.new()
  is_replayed = replay(edit restarted, encode_checkpoint(confirmed))
  proof_only(is_replayed and restarted == confirmed)
}
