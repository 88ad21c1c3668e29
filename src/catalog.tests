import ./samples { Sample, sample }

// With so few values, generated steps often name the same satellite, or tie.
type Few = Int where 1 <= it <= 4
type Step = push(satellite: Few, day: Few, number: Few) | ask(max_changes: Few)

fn Sample.parsed(self) -> ElementSet {
  element_set.parse(@line_1(), @line_2()) catch _ { panic("a sample is a valid set") }
}

test "a station that asks for changes between pushes ends up with the catalog's sets" (
  steps: List<Step>,
) {
  var catalog = Catalog.new(), station = Map<Satellite, ElementSet>(), point: Point = 0
  for step in steps + [:ask(4)] {
    match step {
      :push(satellite, day, number) => {
        set = sample(satellite, day, number).parsed()
        if catalog.staleness(set) is none {
          catalog.store(Change { point: catalog.latest + 1, set: Frozen.of(set) })
        }
      }
      :ask(max_changes) => {
        page = catalog.changes_after(point, max_changes)
        expect page.changes.size <= max_changes
        for change in page.changes {
          set = change.set.value
          expect station.put(set.satellite, set) != set  // No set comes twice.
        }

        point = page.until
      }
    }
  }

  expect point == catalog.latest
  for satellite in 1..=4 { expect station.get(satellite) == catalog.freshest(satellite) }
}
