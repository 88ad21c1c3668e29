import system { FakeDisk }
import ./samples { sample }

with Fs, Disk, FileInfo, FileControl = FakeDisk.new()

fn push_sample(edit state: State, satellite: Int, version: Int) -> Refusal? {
  set = sample(satellite, version, version)
  state.push(element_set.parse(set.line_1(), set.line_2()))
}

test "a full relay refuses new satellites, and still updates the ones that it has" {
  var log = wal.open("data", "sets", _ => true)
  var state = State.new(Catalog.new(), max_satellites: 2, run_id: 7)
  with wal.Wal = edit log {
    expect push_sample(edit state, 5, 1) is none
    expect push_sample(edit state, 6, 1) is none
    expect push_sample(edit state, 7, 1) == :no_room
    expect push_sample(edit state, 5, 2) is none
    expect state.pull([5, 6, 7]).map(set => set?.number) == [2, 1, none]
  }
}

test satellites_that_fit {
  16 << 20 => 5_461
  1 << 30  => 349_525
  3 << 30  => 1_000_000
  1 << 40  => 1_000_000
  none     => 1_000_000
}
