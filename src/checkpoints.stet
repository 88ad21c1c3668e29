// The log's background work, which is to sync it and to write its checkpoints.
import server/wal
import ./catalog { Snapshot }
import ./records
import ./relay { Relay }

// Syncs the log and makes its checkpoints, until it's canceled.
pub fn run_log() {
  wal.run_writer(write_checkpoint, saved => records.decode(saved) is not none)
}

// The log adds whatever is stored from now on, so nothing may wait before the snapshot is taken.
fn write_checkpoint(checkpoint: wal.Checkpoint) -> Bool {
  // A checkpoint that's kept has a record of each run and set in one snapshot, in the same order.
  claim Relay.snapshot.calls.size <= 1
  claim before wal.Checkpoint.put(_, record) {
    last Relay.snapshot returned snapshot
      and entry_at(snapshot, wal.Checkpoint.put.calls.size) is some(entry)
      and records.is_record_of(record, entry)
  }

  claim if result {
    last Relay.snapshot returned snapshot
      and wal.Checkpoint.put.calls.size == snapshot.runs.size + snapshot.changes.size
  }

  claim before Relay.snapshot() { wal.Checkpoint.yield_now never called }
  claim never uses tasks except [wal.Checkpoint.yield_now]

  Snapshot { runs, changes } = Relay.snapshot()
  for run in runs { checkpoint.put(records.encode(:run(run))) }
  for at, change in changes {
    checkpoint.put(records.encode(:change(change)))
    if at % 1_000 == 0 and not checkpoint.yield_now() { return false }
  }

  true
}

spec fn entry_at(snapshot: Snapshot, at: Int) -> records.Entry? {
  if snapshot.runs.get(at) is some(run) { return :run(run) }
  :change(try snapshot.changes.get(at - snapshot.runs.size))
}
