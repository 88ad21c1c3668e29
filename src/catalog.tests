import ./samples { Sample, sample, with_check_digit }

// With so few values, generated steps often name the same satellite, or tie.
type Few = Int where 1 <= it <= 4
type Step = push(satellite: Few, day: Few, number: Few) | ask(max_changes: Few)

fn Sample.parsed(self) -> ElementSet {
  element_set.parse(@line_1(), @line_2()) catch _ { panic("a sample is a valid set") }
}

test "a station that asks for changes between pushes ends up with the catalog's sets" (
  steps: List<Step>,
) {
  var catalog = Catalog.new(), station = Map<Satellite, ElementSet>(), position: Position = 0
  for step in steps + [:ask(4)] {
    match step {
      :push(satellite, day, number) => {
        set = sample(satellite, day, number).parsed()
        if catalog.staleness(set) is none {
          catalog.store(Change { position: catalog.latest + 1, set: Frozen.of(set) })
        }
      }
      :ask(max_changes) => {
        page = catalog.changes_after(position, max_changes)
        expect page.changes.size <= max_changes
        for change in page.changes {
          set = change.set.value
          expect station.put(set.satellite, set) != set  // No set comes twice.
        }

        position = page.until
      }
    }
  }

  expect position == catalog.latest
  for satellite in 1..=4 { expect station.get(satellite) == catalog.freshest(satellite) }
}

test "a list's changes are those of its satellites among all the changes, in the same order" (
  pushed: List<Few>,
  listed: List<Few>,
) {
  var catalog = Catalog.new()
  for i, satellite in pushed.first_items(31) {
    set = sample(satellite, i + 1, i + 1).parsed()
    catalog.store(Change { position: catalog.latest + 1, set: Frozen.of(set) })
  }

  for since in 0..=catalog.latest {
    all = catalog.changes_after(since, 4)
    expect catalog.listed_changes_after(since, listed.map(each => Satellite(each)))
      == Page { ..all, changes: all.changes.filter(change => listed.has(change.set.satellite)) }
  }
}

// The minutes on either side of a leap second, in order, as written in three time zones.
const minutes: List<List<Text>> = [
  ["2016-12-31T23:59", "2017-01-01T05:29", "2016-12-31T15:59"],
  ["2017-01-01T00:00", "2017-01-01T05:30", "2016-12-31T16:00"],
]

const zones: List<Text> = ["Z", "+05:30", "-08"]

table Second  | minute: Size | digits: Str {
  before_last | 0            | "58"
  last        | 0            | "59"
  leap        | 0            | "60"
  first       | 1            | "00"
  after_first | 1            | "01"
}

type Micros = Int where 0 <= it <= 999_999
type Zone = Int where 0 <= it <= 2

fn set_at(second: Second, micros: Micros, zone: Zone, number: Int) -> ElementSet {
  epoch = "{minutes[second.minute][zone]}:{second.digits}.{micros.zero_pad(6)}{zones[zone]}"
  line_1 = with_check_digit("1 5 {epoch} {number}")
  element_set.parse(line_1, with_check_digit("2 5 x")) catch _ { panic("the set is valid") }
}

// The claims take the order of epochs from `time`, as the code does. This takes it from the clock.
test "an epoch advances exactly when a UTC clock shows it later" (
  micros: (Micros, Micros),
  written_in: (Zone, Zone),
) {
  (held, offered) = (each(Second.all), each(Second.all))
  var catalog = Catalog.new()
  catalog.store(Change { position: 1, set: Frozen.of(set_at(held, micros.0, written_in.0, 1)) })

  is_later = (Int(offered), micros.1) > (Int(held), micros.0)
  staleness = catalog.staleness(set_at(offered, micros.1, written_in.1, 2))
  expect staleness == if is_later { none } else { some(Stale.epoch) }
}
