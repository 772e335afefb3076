// What the log's records hold, and how they're replayed into alerts.
import alerts { Alerts }
import bytes { Bytes }
import alerts/changes { Change }
import alerts/guarantees
import alerts/model

// All that one command changed. It's one record, so a power cut keeps all of it or none. The log is
// never checkpointed, since the alerts' histories hold as much as it does.
pub data Record { changes: List<Change> = [] }

pub Record is Bytes { is_saved = true }

// So no pass, however odd, can leave the log unreadable.
claim every record: Record { bytes.try_decode<Record>(bytes.encode(record)) == record }

// The alerts that a log's records lead to, as it hands them over one by one.
pub type Replay {
  pub readonly alerts: Alerts = Alerts.new(),
  pub readonly is_intact: Bool = true,
  pub readonly count: Size = 0,
  pub readonly records: ProofOnly<List<List<u8>>> = proof_only([]),
}
  claim @is_intact == can_replay(@records) and @count == @records.size
  claim if @is_intact { @alerts.changes == changes_in(@records) }

pub fn Replay.new() -> Replay { Replay {} }

// Returns false if this record or an earlier one can't be read, or would break a rule.
pub fn Replay.add(edit self, saved: [u8]) -> Bool {
  claim @records == old @records + [saved] and result == @is_intact

  proof model.stays_refused(changes_in(@records), changes_of(saved))
  @is_intact = @is_intact and apply_record(edit @alerts, saved)
  @records = proof_only(@records + [saved])
  @count += 1
  @is_intact
}

fn apply_record(edit replayed: Alerts, saved: [u8]) -> Bool {
  claim result
    == (decoded(saved) is not none and model.are_allowed(old replayed.changes + changes_of(saved)))
  claim if result { replayed.changes == old replayed.changes + changes_of(saved) }

  record = bytes.try_decode<Record>(saved) else return false
  for index, change in record.changes {
    invariant replayed.changes == old replayed.changes + record.changes[..index]

    if not replayed.allows(change) {
      proof model.stays_refused(replayed.changes + [change], record.changes[index + 1..])
      return false
    }

    replayed.apply(change)
  }

  true
}

// Any real record passes the test of its size, but a proof's lists have no limit.
spec fn decoded(saved: [u8]) -> Record? {
  if saved.size <= Size.max_items() { bytes.try_decode<Record>(saved) } else { none }
}

spec fn changes_of(saved: [u8]) -> [Change] {
  record = decoded(saved) else return []
  record.changes
}

spec fn changes_in(records: [[u8]]) -> [Change] {
  last = records.last() else return []
  changes_in(records[..records.size - 1]) + changes_of(last)
}

pub spec fn can_replay(records: [[u8]]) -> Bool {
  (every saved in records { decoded(saved) is not none }) and model.are_allowed(changes_in(records))
}

// These alerts are all that the records say, and nothing more.
pub spec fn is_replay_of(stored: Alerts, records: [[u8]]) -> Bool {
  (every saved in records { decoded(saved) is not none }) and stored.changes == changes_in(records)
}

pub proof fn a_record_adds_its_changes(records: [[u8]], saved: [u8], record: Record) {
  require decoded(saved) == record
  claim changes_in(records + [saved]) == changes_in(records) + record.changes
}

// A restart that's handed the same records accepts them, and has every alert exactly as it was.
pub proof fn alerts_come_back(stored: Alerts, restarted: Replay) {
  require is_replay_of(stored, restarted.records)
  claim restarted.is_intact and restarted.alerts.all == stored.all

  // Both have had the records' changes, and no others.
  guarantees.same_changes_give_the_same_alerts(stored, restarted.alerts)
}

// Whatever has been logged since, no alert has lost a pass, a settlement or the record of a
// closure.
pub proof fn alerts_last(stored: Alerts, records: [[u8]], since: [[u8]], restarted: Replay) {
  require is_replay_of(stored, records)
  require restarted.records == records + since and restarted.is_intact
  claim alerts.are_kept(stored.all, restarted.alerts.all)

  changes_add_up(records, since)
  guarantees.later_changes_keep_the_alerts(stored, changes_in(since), restarted.alerts)
}

proof fn changes_add_up(records: [[u8]], since: [[u8]]) {
  claim changes_in(records + since) == changes_in(records) + changes_in(since)

  if not since.is_empty() { changes_add_up(records, since[..since.size - 1]) }
}
