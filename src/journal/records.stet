// What the journal holds, and how a season is rebuilt from it.
import bytes { Bytes }
import rigging/changeover { Step }
import rigging/ledger
import rigging/season { Entry, Season }

internal const log_name = "rail"

// A command's entries are one record, however many. The log keeps a record whole or drops it.
//
// A checkpoint takes the place of all the records before it. So besides the linesets as they stand,
// it carries every entry so far, or an audit would lose the start of the season.
type Record = entry(Entry) | checkpoint(Season) | entries(List<Entry>)

Record is Bytes { is_saved = true }

// Returns false if the record can't be read, or breaks the rules.
internal fn replay(edit season: Season, saved: [u8]) -> Bool {
  record = bytes.try_decode<Record>(saved) else return false
  match record {
    :entry(entry) => season.apply_all([entry]) catch _ { return false }
    :entries(entries) => season.apply_all(entries) catch _ { return false }
    :checkpoint(restored) => {
      if not season.entries.is_empty() { return false }
      season = restored
    }
  }

  true
}

// A lone entry keeps the form that earlier versions can read.
internal fn encode_entries(entries: [Entry]) -> List<u8> {
  bytes.encode(if entries is [entry] { Record.entry(entry) } else { Record.entries(entries) })
}

internal fn encode_checkpoint(season: Season) -> List<u8> {
  bytes.encode(Record.checkpoint(season))
}

// Replaying a changeover's record gives the very season that committing it gave.
pub fn replay_matches_commit(before: Season, steps: [Step], at: Moment) -> ProofOnly<Bool> {
  claim result

  var confirmed = copy before, restarted = copy before
  pending = changeover.begin(confirmed, steps, at) catch _ { return proof_only(true) }
  saved = encode_entries(pending.entries())
  pending.commit(edit confirmed)
  is_replayed = replay(edit restarted, saved)
  proof_only(is_replayed and identical(restarted, confirmed))
}

// A record is replayed just if its entries keep the rules, whichever version wrote it. So names
// alike don't count against it.
pub fn replay_keeps_the_rules(before: Season, entries: [Entry]) -> ProofOnly<Bool> {
  claim if ledger.adds_up(before) { result }

  var restarted = copy before
  if not replay(edit restarted, encode_entries(entries)) {
    return proof_only(not ledger.is_lawful(before.entries + entries))
  }

  proof_only(restarted.entries == before.entries + entries and ledger.adds_up(restarted))
}

// Replaying a checkpoint gives the season that it was made from. That leaves out the order inside
// its Maps, which no report shows.
pub fn checkpoint_restores(confirmed: Season) -> ProofOnly<Bool> {
  claim result

  var restarted = Season.new()
  is_replayed = replay(edit restarted, encode_checkpoint(confirmed))
  proof_only(is_replayed and restarted == confirmed)
}

pub type Write = log(steps: List<Step>, at: Moment) | checkpoint

// Takes a new logbook through any run of changeovers and checkpoints. `confirmed` is the season of
// a program that never stops. `restarted` has only seen the journal's records, and each checkpoint
// is made from it, as it is by a command that has just started. They refuse the same changeovers,
// and agree after every write.
pub fn restarts_lose_nothing(writes: [Write]) -> ProofOnly<Bool> {
  claim result

  var confirmed = Season.new(), restarted = Season.new()
  for write in writes {
    invariant restarted == confirmed and ledger.adds_up(confirmed) and ledger.adds_up(restarted)

    match write {
      :log(steps, at) => {
        pending = changeover.begin(confirmed, steps, at) catch _ {
          _ = changeover.outcome(restarted, steps, at) catch _ { continue }
          return proof_only(false)
        }

        prove confirmed.entries + pending.entries() == pending.outcome.entries
        saved = encode_entries(pending.entries())
        pending.commit(edit confirmed)
        if not replay(edit restarted, saved) { return proof_only(false) }
      }
      :checkpoint => {
        saved = encode_checkpoint(restarted)
        restarted = Season.new()
        if not replay(edit restarted, saved) { return proof_only(false) }
      }
    }

    proof ledger.only_one_rail_adds_up(confirmed, restarted)
  }

  proof_only(restarted == confirmed and ledger.adds_up(restarted))
}
