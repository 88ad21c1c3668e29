import ./samples { Sample, sample }

type Few = Int where 1 <= it <= 4

fn record(position: Position, set: Sample) -> List<u8> {
  bytes.encode(Record { position, line_1: set.line_1(), line_2: set.line_2() })
}

fn rebuilt_from_checkpoint(catalog: Catalog) -> Catalog {
  var rebuilt = Catalog.new()
  for change in catalog.snapshot() { expect replay(edit rebuilt, encode(change)) }
  rebuilt
}

test "a checkpoint rebuilds the same sets, at the same positions" (sets: List<(Few, Few, Few)>) {
  var catalog = Catalog.new()
  for (satellite, day, number) in sets {
    _ = replay(edit catalog, record(catalog.latest + 1, sample(satellite, day, number)))
  }

  rebuilt = rebuilt_from_checkpoint(catalog)
  expect rebuilt.held == catalog.held and rebuilt.latest == catalog.latest
}

test "a checkpoint of many sets leaves nothing out" {
  var catalog = Catalog.new()
  for satellite in 1..=2_001 {
    expect replay(edit catalog, record(satellite, sample(satellite, 1, 1)))
  }

  expect rebuilt_from_checkpoint(catalog).held == catalog.held
}

test "a record that breaks a rule isn't replayed" {
  var catalog = Catalog.new()
  expect replay(edit catalog, record(7, sample(5, 2, 2)))

  next = sample(5, 3, 3)
  wrong_digit = Record { position: 8, line_1: next.line_1(), line_2: "2 5 x 0" }
  expect not replay(edit catalog, bytes.encode(wrong_digit))
  expect not replay(edit catalog, record(7, next))
  expect not replay(edit catalog, record(8, sample(5, 2, 3)))
  expect not replay(edit catalog, "not a record")
  expect replay(edit catalog, record(8, next))
}
