// `wal.open` takes a log whose two files are missing, or nearly empty, for a new one. No set is
// ever dropped, so a mark in the folder tells the two apart.
import error
import io
import logging

const shortest_set = "1 1 2027-01-01T00:00:00Z 0 7\n2 1 x 3"

fn mark_in(folder: Path) -> Path { "{folder}/has-sets" }

pub fn mark_as_having_sets(folder: Path) {
  {
    if not io.exists(mark_in(folder)) { io.save(mark_in(folder), "") }
  } catch reason {
    logging.warn("can't mark the data as having sets", [("reason", "{reason}")])
  }
}

// Call this before `wal.open`, which would make new files.
pub fn refuse_if_emptied(folder: Path) {
  if not io.exists(mark_in(folder)) { return }
  for name in ["sets.0", "sets.1"] {
    if io.stat("{folder}/{name}") is some(file) and file.size >= shortest_set.size { return }
  }

  reason: error.Sentence =
    "sets.0 and sets.1 have lost their sets. Restore a backup, or empty the folder to start again"
  fail error.failed(reason, :damaged, :app)
}
