import ./samples { Sample, sample, with_check_digit }

type Few = Int where 1 <= it <= 4

fn record(position: Position, set: Sample) -> List<u8> {
  bytes.encode(Record { position, event: :stored(set.line_1(), set.line_2()) })
}

fn rebuilt_from_checkpoint(catalog: Catalog) -> Catalog {
  var rebuilt = Catalog.new()
  snapshot = catalog.snapshot()
  for run in snapshot.runs { expect replay(edit rebuilt, encode(:run(run))) }
  for change in snapshot.changes { expect replay(edit rebuilt, encode(:change(change))) }
  rebuilt
}

test "a checkpoint rebuilds the same sets and runs, at the same positions" (
  sets: List<(Few, Few, Few, RunId?)>,
) {
  var catalog = Catalog.new()
  for (satellite, day, number, new_run) in sets {
    if new_run is some(id) { catalog.begin(Run { id, first: catalog.latest + 1 }) }
    _ = replay(edit catalog, record(catalog.latest + 1, sample(satellite, day, number)))
  }

  rebuilt = rebuilt_from_checkpoint(catalog)
  expect rebuilt.held == catalog.held and rebuilt.latest == catalog.latest
  expect rebuilt.runs == catalog.runs
}

test "a checkpoint of many sets leaves nothing out" {
  var catalog = Catalog.new()
  for satellite in 1..=2_001 {
    expect replay(edit catalog, record(satellite, sample(satellite, 1, 1)))
  }

  expect rebuilt_from_checkpoint(catalog).held == catalog.held
}

test "a record that breaks a rule isn't replayed" {
  var catalog = Catalog.new()
  expect replay(edit catalog, record(7, sample(5, 2, 2)))

  next = sample(5, 3, 3)
  wrong_digit = Record { position: 8, event: :stored(next.line_1(), "2 5 x 0") }
  expect not replay(edit catalog, bytes.encode(wrong_digit))
  expect not replay(edit catalog, record(7, next))
  expect not replay(edit catalog, record(8, sample(5, 2, 3)))
  expect not replay(edit catalog, "not a record")
  expect replay(edit catalog, record(8, next))
}

// Times around a leap second, with their order on a clock, and if it's taken for the next second.
table Time    | spelling: Str               | on_clock: Int | without_leap: Int {
  before      | "2016-12-31T23:59:59.9Z"    | 0             | 0
  leap_begins | "2016-12-31T23:59:60Z"      | 1             | 1
  in_leap     | "2016-12-31T15:59:60.5-08"  | 2             | 3
  leap_ends   | "2016-12-31T23:59:60.9999Z" | 3             | 4
  midnight    | "2017-01-01T00:00:00Z"      | 4             | 1
  just_after  | "2017-01-01T00:00:00.2Z"    | 5             | 2
  half_past   | "2017-01-01T01:00:00.5+01"  | 6             | 3
  next_second | "2017-01-01T00:00:01Z"      | 7             | 5
}

type OneOrTwo = Int where 1 <= it <= 2

data Saved { satellite: OneOrTwo, time: Time, number: Few }

fn Saved.line_1(self) -> Text {
  with_check_digit("1 {@satellite} {@time.spelling} {@number}")
}

// Before runs were saved, some builds used one order and some the other.
test "a record is replayed exactly if some build could have stored it there" (
  without_a_run: List<Saved>,
  in_a_run: List<Saved>,
) {
  var catalog = Catalog.new(), held = List<Saved>()
  for i, set in without_a_run + in_a_run {
    is_before_runs = i < without_a_run.size
    if i == without_a_run.size {
      expect replay(edit catalog, encode(:run(Run { id: 7, first: 1 })))
    }

    could_be_stored = held.all(
      was => was.satellite != set.satellite
        or (set.number > was.number
          and (set.time.on_clock > was.time.on_clock
            or (is_before_runs and set.time.without_leap > was.time.without_leap)))
    )
    (position, line_1, line_2) = (i + 1, set.line_1(), with_check_digit("2 {set.satellite} x"))
    saved = if is_before_runs {
      bytes.encode(RecordV1 { position, line_1, line_2 })
    } else {
      bytes.encode(Record { position, event: :stored(line_1, line_2) })
    }

    expect replay(edit catalog, saved) == could_be_stored
    if could_be_stored {
      held = held.filter(was => was.satellite != set.satellite) + [set]
    }
  }

  for each_start in [catalog, rebuilt_from_checkpoint(catalog)] {
    expect each_start.snapshot().changes.map(change => copy change.set.line_1)
      == held.map(set => set.line_1())
  }
}
