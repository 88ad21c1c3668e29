// Opens the data folder, unless it has lost its sets or has more than the relay has memory for.
//
// The files sets.* are the log, which `wal` looks after, and whose records are in records.stet. The
// empty file has-sets tells a lost log from a new one, as mark.stet describes.
import server/config
import server/wal
import ./catalog { Catalog }
import ./mark
import ./memory
import ./records

// Replays the log into the catalog. That stops at the first satellite too many, which keeps within
// the memory limit and leaves the folder as it was.
pub fn open_log(folder: Path, edit catalog: Catalog, max_satellites: Size) -> wal.Writer {
  mark.refuse_if_log_is_lost(folder)
  wal.open(folder, "sets", saved => {
    records.replay(edit catalog, saved) and catalog.held.size <= max_satellites
  }) catch reason {
    if catalog.held.size <= max_satellites { fail reason }
    count = count_saved_satellites(folder)
    needed = memory.megabytes_for(count)
    fail config.exit_error(
      5,
      "too little memory for the {count} satellites that are saved. Start with STET_MEMORY={needed}M or more",
    )
  }
}

// A container's limit is enforced by killing the process, so this keeps only about four bytes for
// each satellite, where a Set would take several times that.
fn count_saved_satellites(folder: Path) -> Size {
  var satellites = List<u32>(), counted = 0
  wal.read(folder, "sets", saved => {
    entry = records.decode(saved) else return false
    if entry is :change(change) { satellites.push(u32(change.set.satellite)) }
    if satellites.size > counted + 100_000 { counted = count_distinct(edit satellites) }
    true
  })

  count_distinct(edit satellites)
}

// Drops the repeats as it does so.
fn count_distinct(edit satellites: List<u32>) -> Size {
  satellites.sort()
  satellites.dedup()
  satellites.size
}
