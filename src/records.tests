import ./samples { Sample, sample }

type Few = Int where 1 <= it <= 4

fn record(position: Position, set: Sample) -> List<u8> {
  bytes.encode(Record { position, event: :stored(set.line_1(), set.line_2()) })
}

fn rebuilt_from_checkpoint(catalog: Catalog) -> Catalog {
  var rebuilt = Catalog.new()
  snapshot = catalog.snapshot()
  for run in snapshot.runs { expect replay(edit rebuilt, encode(:run(run))) }
  for change in snapshot.changes { expect replay(edit rebuilt, encode(:change(change))) }
  rebuilt
}

test "a checkpoint rebuilds the same sets and runs, at the same positions" (
  sets: List<(Few, Few, Few, RunId?)>,
) {
  var catalog = Catalog.new()
  for (satellite, day, number, new_run) in sets {
    if new_run is some(id) { catalog.begin(Run { id, first: catalog.latest + 1 }) }
    _ = replay(edit catalog, record(catalog.latest + 1, sample(satellite, day, number)))
  }

  rebuilt = rebuilt_from_checkpoint(catalog)
  expect rebuilt.held == catalog.held and rebuilt.latest == catalog.latest
  expect rebuilt.runs == catalog.runs
}

test "a checkpoint of many sets leaves nothing out" {
  var catalog = Catalog.new()
  for satellite in 1..=2_001 {
    expect replay(edit catalog, record(satellite, sample(satellite, 1, 1)))
  }

  expect rebuilt_from_checkpoint(catalog).held == catalog.held
}

test "a record that breaks a rule isn't replayed" {
  var catalog = Catalog.new()
  expect replay(edit catalog, record(7, sample(5, 2, 2)))

  next = sample(5, 3, 3)
  wrong_digit = Record { position: 8, event: :stored(next.line_1(), "2 5 x 0") }
  expect not replay(edit catalog, bytes.encode(wrong_digit))
  expect not replay(edit catalog, record(7, next))
  expect not replay(edit catalog, record(8, sample(5, 2, 3)))
  expect not replay(edit catalog, "not a record")
  expect replay(edit catalog, record(8, next))
}
