// What the log holds: one record for each set that was stored. A checkpoint is the same records,
// without those that have been replaced, so both are replayed in the same way.
import bytes { Bytes }
import ./catalog { Catalog, Change, Point }
import ./element_set

// The lines are parsed again when they're read, so `element_set.parse` has to go on accepting
// whatever it has accepted before.
data Record is Bytes { point: Point, line_1: Text, line_2: Text }

pub fn encode(change: Change) -> List<u8> {
  bytes.encode(Record { point: change.point, line_1: change.set.line_1, line_2: change.set.line_2 })
}

pub fn decode(saved: [u8]) -> Change? {
  record = try bytes.try_decode<Record>(saved)
  set = element_set.parse(record.line_1, record.line_2) catch _ { return none }
  Change { point: record.point, set: Frozen.of(set) }
}

// Returns false for a record that the relay can't have written next, which means that the log is
// damaged.
pub fn replay(edit catalog: Catalog, saved: [u8]) -> Bool {
  change = decode(saved) else return false
  if change.point <= catalog.latest or catalog.staleness(change.set) is not none { return false }
  catalog.store(change)
  true
}
