// The mark is the empty file has-sets in the data folder, which says that the log has held a set.
//
// `wal.open` takes a log whose two files are missing, or nearly empty, for a new one, so a relay
// that had lost its log would start with no sets. No set is ever dropped, so the mark tells the two
// apart. It has two uses, and is never removed:
// - Each start calls `refuse_if_log_is_lost` before it opens the log.
// - `syncing.make_safe` calls `save` once the relay has a set on disk. That's before any reply, and
//   before a start begins to listen.
import error
import io

fn path_in(folder: Path) -> Path { "{folder}/has-sets" }

// A record has its set's lines in full, so a file that's shorter than these can't have a set. It
// wouldn't do to look only for empty files, since a few bytes that are left also pass for a new
// log.
const shortest_set = "1 1 2027-01-01T00:00:00Z 0 7\n2 1 x 3"

// Call this before `wal.open`, which would make new files. That judges any log that's long enough.
pub fn refuse_if_log_is_lost(folder: Path) {
  if not io.exists(path_in(folder)) { return }
  for name in ["sets.0", "sets.1"] {
    if io.stat("{folder}/{name}") is some(file) and file.size >= shortest_set.size { return }
  }

  reason: error.Sentence =
    "sets.0 and sets.1 have lost their sets. Restore a backup, or empty the folder to start again"
  fail error.failed(reason, :damaged, :app)
}

pub shared port Mark = MarkState { path_if_unsaved, note_saved }

// Remembers whether this run has saved the mark, so that only one reply pays for it. Each run saves
// it again, since the one that made it may have been killed before the sync.
pub type MarkState { folder: Path, is_saved: Bool = false }

pub fn MarkState.new(take folder: Path) -> MarkState { MarkState { folder } }

pub fn MarkState.path_if_unsaved(self) -> Path? {
  if @is_saved { none } else { path_in(@folder) }
}

pub fn MarkState.note_saved(edit self) { @is_saved = true }

// Call this only once a set is on disk. The mark is empty, so that a full disk can still take it.
pub fn save() {
  claim if succeeds {
    (Mark.path_if_unsaved returned none) or (io.File.sync returned _)
  }

  claim before Mark.note_saved() { io.File.sync returned _ }

  io.open_to_write(Mark.path_if_unsaved() else return).sync()
  Mark.note_saved()
}
