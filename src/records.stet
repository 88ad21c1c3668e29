// What the log holds: one record for each set that was stored. A checkpoint is the same records,
// without those that have been replaced, so both are replayed in the same way.
import bytes { Bytes }
import ./catalog { Catalog, Change, Position }
import ./element_set { Satellite }

// The lines are parsed again when they're read, so `element_set.parse` has to go on accepting
// whatever it has accepted before.
data Record { position: Position, line_1: Text, line_2: Text }

Record is Bytes { position as "point" }

pub spec fn is_record_of(saved: [u8], change: Change) -> Bool {
  bytes.spells(saved, Record {
    position: change.position,
    line_1: change.set.line_1,
    line_2: change.set.line_2,
  })
}

pub fn encode(change: Change) -> List<u8> {
  claim is_record_of(result, change)

  bytes.encode(Record {
    position: change.position,
    line_1: change.set.line_1,
    line_2: change.set.line_2,
  })
}

pub fn decode(saved: [u8]) -> Change? {
  // Whatever was stored is read back as it was.
  claim every change: Change {
    if is_record_of(saved, change) { result == change }
  }

  record = try bytes.try_decode<Record>(saved)
  set = element_set.parse(record.line_1, record.line_2) catch _ { return none }
  Change { position: record.position, set: Frozen.of(set) }
}

// Returns false for a record that the relay can't have written next, which means that the log is
// damaged.
pub fn replay(edit catalog: Catalog, saved: [u8]) -> Bool {
  claim every change: Change {
    if is_record_of(saved, change) {
      result == (old catalog).may_store(change)
        and (not result or catalog.is_after(old catalog, change))
    }
  }

  claim result or identical(catalog, old catalog)

  change = decode(saved) else return false
  if change.position <= catalog.latest or catalog.staleness(change.set) is not none { return false }
  catalog.store(change)
  true
}

// Nothing calls this, but its claim is proved for every catalog and every list of later changes.
// The log holds a checkpoint and then a record of each change that was stored since, and a restart
// replays those into a new catalog.
pub fn restart_brings_back_the_same_sets(take running: Catalog, later: [Change]) -> Bool {
  claim result

  var restarted = Catalog.new()
  checkpoint = running.snapshot()
  for at, change in checkpoint {
    invariant restarted.latest == if at == 0 { 0 } else { checkpoint[at - 1].position }
    invariant every i in 0..at {
      restarted.held.get(checkpoint[i].set.satellite) == checkpoint[i]
    }

    invariant every satellite, held in restarted.held { running.held.get(satellite) == held }

    if not replay(edit restarted, encode(change)) { return false }
  }

  for change in later {
    invariant restarted.latest == running.latest
    invariant every satellite: Satellite {
      restarted.held.get(satellite) == running.held.get(satellite)
    }

    if change.position <= running.latest or running.staleness(change.set) is not none { continue }
    running.store(change)
    if not replay(edit restarted, encode(change)) { return false }
  }

  restarted.held == running.held and restarted.latest == running.latest
}
