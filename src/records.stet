// What the log holds: one record for each set that was stored, and one for each run before the
// first of its sets. A checkpoint is the same records, without the sets that have been replaced, so
// both are replayed in the same way.
import bytes { Bytes }
import ./catalog { Catalog, Change, Position, Run, RunId, Snapshot }
import ./element_set { Satellite }

// The lines are parsed again when they're read, so `element_set.parse` has to go on accepting
// whatever it has accepted before.
type Event = stored(line_1: Text, line_2: Text) | began(RunId)

data Record { position: Position, event: Event }

Record is Bytes {
  is_saved = true
  version = 2

  fn upgrade(take old: RecordV1) -> Record {
    Record { position: old.position, event: :stored(old.line_1, old.line_2) }
  }
}

// From before runs were saved.
data RecordV1 { position: Position, line_1: Text, line_2: Text }

RecordV1 is Bytes { position as "point" }

// What a record says.
pub type Entry = change(Change) | run(Run)

pub spec fn is_record_of(saved: [u8], entry: Entry) -> Bool {
  bytes.spells(saved, match entry {
    :change(change) => Record {
      position: change.position,
      event: :stored(change.set.line_1, change.set.line_2),
    }
    :run(run) => Record { position: run.first, event: :began(run.id) }
  })
}

pub fn encode(entry: Entry) -> List<u8> {
  claim is_record_of(result, entry)

  bytes.encode(match entry {
    :change(change) => Record {
      position: change.position,
      event: :stored(change.set.line_1, change.set.line_2),
    }
    :run(run) => Record { position: run.first, event: :began(run.id) }
  })
}

pub fn decode(saved: [u8]) -> Entry? {
  // Whatever was stored is read back as it was.
  claim every entry: Entry {
    if is_record_of(saved, entry) { result == entry }
  }

  Record { position, event } = try bytes.try_decode<Record>(saved)
  match event {
    :stored(line_1, line_2) => {
      set = element_set.parse(line_1, line_2) catch _ { return none }
      :change(Change { position, set: Frozen.of(set) })
    }
    :began(id) => :run(Run { id, first: position })
  }
}

// Returns false for a record that the relay can't have written next, which means that the log is
// damaged.
pub fn replay(edit catalog: Catalog, saved: [u8]) -> Bool {
  claim every change: Change {
    if is_record_of(saved, :change(change)) {
      result == (old catalog).may_store(change)
        and (not result or catalog.is_after(old catalog, change))
    }
  }

  claim every run: Run {
    if is_record_of(saved, :run(run)) { result and catalog.has_begun(old catalog, run) }
  }

  claim result or identical(catalog, old catalog)

  match take (decode(saved) else return false) {
    :change(change) => {
      if not catalog.can_replay(change) { return false }
      catalog.store(change)
    }
    :run(run) => catalog.begin(run)
  }

  true
}

// Nothing calls this, but its claim is proved for every catalog and every list of later entries.
// The log holds a checkpoint and then a record of each entry since, and a restart
// replays those into a new catalog.
pub fn restart_brings_back_the_same_sets(take running: Catalog, later: [Entry]) -> Bool {
  claim result

  var restarted = Catalog.new()
  Snapshot { runs, changes: checkpoint } = running.snapshot()
  for at, run in runs {
    invariant restarted.runs == runs[..at] and restarted.latest == 0 and restarted.held.is_empty()

    if not replay(edit restarted, encode(:run(run))) { return false }
  }

  for at, change in checkpoint {
    // The runs are all back, and the sets come back one at a time.
    invariant restarted.runs == runs
    invariant restarted.latest == if at == 0 { 0 } else { checkpoint[at - 1].position }
    invariant every i in 0..at {
      restarted.held.get(checkpoint[i].set.satellite) == checkpoint[i]
    }

    invariant every satellite, held in restarted.held { running.held.get(satellite) == held }

    if not replay(edit restarted, encode(:change(change))) { return false }
  }

  for entry in later {
    invariant restarted.latest == running.latest and restarted.runs == running.runs
    invariant every satellite: Satellite {
      restarted.held.get(satellite) == running.held.get(satellite)
    }

    match entry {
      :change(change) => {
        if not running.can_replay(change) { continue }
        running.store(change)
      }
      :run(run) => running.begin(run)
    }

    if not replay(edit restarted, encode(entry)) { return false }
  }

  restarted.held == running.held
    and restarted.latest == running.latest
    and restarted.runs == running.runs
}
