// Holds replies until all that they could show is safe on disk.
import logging
import server/wal
import ./mark
import ./relay { Relay }

// Whether the log was found to be on disk, up to what was then its end.
pub spec fn has_synced() -> Bool {
  any wal.last_seq() returned n { wal.wait_synced(n) returned true }
}

// Waits until all that the relay holds is on disk, along with the mark that says it has sets.
// Returns false if the disk fails.
pub fn make_safe() -> Bool {
  claim if result { has_synced() } else { (wal.wait_synced returned false) or (mark.save failed _) }

  // So a crash during the first push can't leave a mark beside a log with no set.
  claim before mark.save() {
    (Relay.has_sets returned true) and after Relay.has_sets returned _ { has_synced() }
  }

  has_sets = Relay.has_sets()
  if not wal.wait_synced(wal.last_seq()) { return false }
  if not has_sets { return true }
  mark.save() catch reason {
    logging.error("can't mark the data as having sets", [("reason", "{reason}")])
    return false
  }

  true
}

// Holds a reply back until all that it could have seen is safe, and returns none if the disk fails.
// Pulls and refusals wait too. Otherwise a power failure could take back a set that a station
// already has, and with it the point that the station was given.
pub fn once_saved(take reply: Text) -> Text? {
  claim if result is some(saved) {
    saved == old reply and has_synced()
  } else {
    make_safe returned false
  }

  if make_safe() { reply } else { none }
}
