// Opens the log, unless the folder has lost its sets or has more than the relay has memory for.
import error
import io
import server/config
import server/wal
import ./catalog { Catalog }
import ./memory
import ./records

// Replays the log into the catalog. That stops at the first satellite too many, which keeps within
// the memory limit and leaves the folder as it was.
pub fn open_log(folder: Path, edit catalog: Catalog, max_satellites: Size) -> wal.Writer {
  refuse_if_emptied(folder)
  wal.open(folder, "sets", saved => {
    records.replay(edit catalog, saved) and catalog.held.size <= max_satellites
  }) catch reason {
    if catalog.held.size <= max_satellites { fail reason }
    count = count_saved_satellites(folder)
    needed = memory.megabytes_for(count)
    fail config.exit_error(
      5,
      "too little memory for the {count} satellites that are saved. Start with STET_MEMORY={needed}M or more",
    )
  }
}

// A container's limit is enforced by killing the process, so this keeps only about four bytes for
// each satellite, where a Set would take several times that.
fn count_saved_satellites(folder: Path) -> Size {
  var satellites = List<u32>(), counted = 0
  wal.read(folder, "sets", saved => {
    entry = records.decode(saved) else return false
    if entry is :change(change) { satellites.push(u32(change.set.satellite)) }
    if satellites.size > counted + 100_000 { counted = count_distinct(edit satellites) }
    true
  })

  count_distinct(edit satellites)
}

// Drops the repeats as it does so.
fn count_distinct(edit satellites: List<u32>) -> Size {
  satellites.sort()
  satellites.dedup()
  satellites.size
}

const shortest_set = "1 1 2027-01-01T00:00:00Z 0 7\n2 1 x 3"

// `wal.open` takes a log whose two files are missing, or nearly empty, for a new one. No set is
// ever dropped, so a mark in the folder tells the two apart.
fn mark_in(folder: Path) -> Path { "{folder}/has-sets" }

pub shared port Mark = MarkState { path_if_unsaved, note_saved }

// Each run saves the mark again, since the one that made it may have been killed before the sync.
pub type MarkState { folder: Path, is_saved: Bool = false }

pub fn MarkState.new(take folder: Path) -> MarkState { MarkState { folder } }

pub fn MarkState.path_if_unsaved(self) -> Path? {
  if @is_saved { none } else { mark_in(@folder) }
}

pub fn MarkState.note_saved(edit self) { @is_saved = true }

// Call this only once a set is on disk. The mark is empty, so that a full disk can still take it.
pub fn mark_as_having_sets() {
  claim if succeeds {
    (Mark.path_if_unsaved returned none) or (io.File.sync returned _)
  }

  claim before Mark.note_saved() { io.File.sync returned _ }

  io.open_to_write(Mark.path_if_unsaved() else return).sync()
  Mark.note_saved()
}

// Call this before `wal.open`, which would make new files.
fn refuse_if_emptied(folder: Path) {
  if not io.exists(mark_in(folder)) { return }
  for name in ["sets.0", "sets.1"] {
    if io.stat("{folder}/{name}") is some(file) and file.size >= shortest_set.size { return }
  }

  reason: error.Sentence =
    "sets.0 and sets.1 have lost their sets. Restore a backup, or empty the folder to start again"
  fail error.failed(reason, :damaged, :app)
}
