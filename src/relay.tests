import clock { FakeClock }
import system { FakeDisk }
import time
import ./samples { sample, with_check_digit }

with Fs, Disk, FileInfo, FileControl = FakeDisk.new()

fn push_sample(edit state: State, satellite: Int, version: Int) -> Refusal? {
  set = sample(satellite, version, version)
  state.push(element_set.parse(set.line_1(), set.line_2()))
}

test "a full relay refuses new satellites, and still updates the ones that it has" {
  var log = wal.open("data", "sets", _ => true)
  var state = State.new(Catalog.new(), max_satellites: 2, run_id: 7)
  with wal.Wal = edit log {
    expect push_sample(edit state, 5, 1) is none
    expect push_sample(edit state, 6, 1) is none
    expect push_sample(edit state, 7, 1) == :no_room
    mistyped =
      element_set.parse(with_check_digit("1 7 9027-01-01T00:00:00Z 1"), with_check_digit("2 7 x"))
    expect state.push(mistyped) == :too_far_ahead  // That's told before the lack of room.
    expect push_sample(edit state, 5, 2) is none
    expect state.pull([5, 6, 7]).map(set => set?.number) == [2, 1, none]
  }
}

// What becomes of a first set while the clock is held, which a scene's clock can't be.
fn refusal_at(clock: Str, epoch: Str) -> Refusal? {
  now = time.parse(clock) else panic("{clock} isn't a time")
  set = element_set.parse(with_check_digit("1 5 {epoch} 1"), with_check_digit("2 5 x"))
  var log = wal.open("data", "sets", _ => true)
  var state = State.new(Catalog.new(), max_satellites: 2, run_id: 7)
  with Clock = FakeClock { ms: now.ms(), frozen: true }, wal.Wal = edit log {
    refusal = state.push(set)
    expect (state.pull([5])[0] is none) == (refusal is not none)
    refusal
  }
}

test refusal_at {
  "2027-01-07T12:00:00Z", "2027-01-21T12:00:00Z"          => none
  "2027-01-07T12:00:00Z", "2027-01-21T13:00:00+01:00"     => none
  "2027-01-07T12:00:00Z", "2027-01-21T12:00:00.000001Z"   => :too_far_ahead
  "2027-01-07T12:00:00Z", "2027-01-21T12:00:00-00:01"     => :too_far_ahead
  "2026-12-17T23:59:59.999Z", "2026-12-31T23:59:60Z"      => :too_far_ahead
  "2026-12-18T00:00:00Z", "2026-12-31T23:59:60.7Z"        => none
  "1969-12-01T00:00:00.5Z", "1969-12-15T00:00:00.5Z"      => none
  "1969-12-01T00:00:00.5Z", "1969-12-15T00:00:00.500001Z" => :too_far_ahead
}

// ## Pages, while sets are lost

type Few = Int where 1 <= it <= 3
type Event = pushed(Few) | asked(max_changes: Few) | backed_up | restored
type Events = List<Event> where it.size <= 8

// A relay's sets, and the event that stored each, which tells it from one that's pushed again.
data Folder { catalog: Catalog, history: List<Int> }

data Station {
  point: Point = :start,
  stored_then: List<Int> = [],  // the relay's history when it gave that point
  sets: Map<Satellite, ElementSet> = Map(),
}

fn Station.ask(edit self, state: State, history: [Int], max_changes: Few) {
  found = state.news_since(@point, :everything, max_changes)
  expect (found is none) == not history.starts_with(@stored_then)
  News { page, next } = found else {
    self = Station {}
    return
  }

  for change in page.changes { @sets[change.set.satellite] = change.set.value }
  @point = next
  @stored_then = copy history
  if not page.has_more {
    expect state.pull([1, 2, 3]) == [copy @sets.get(1), copy @sets.get(2), copy @sets.get(3)]
  }
}

// Small pages put most of these losses between two of them.
test "whenever sets are lost, a station is told so exactly if one was stored before its point" (
  events: (Events, Events, Events),
) {
  var log = wal.open("data", "sets", _ => true)
  var state = State.new(Catalog.new(), max_satellites: 3, run_id: 0), history = List<Int>()
  var backup = Folder { catalog: Catalog.new(), history }, station = Station {}
  drawn = events.0 + [:backed_up] + events.1 + [:asked(1), :restored] + events.2
  with wal.Wal = edit log {
    for i, event in drawn + [:asked(3), :asked(3)] {
      match event {
        :pushed(satellite) => {
          history.push(i)
          expect push_sample(edit state, satellite, history.size) is none
        }
        :asked(max_changes) => station.ask(state, history, max_changes)
        :backed_up => backup = Folder { catalog: state.catalog, history }
        :restored => {
          state = State.new(backup.catalog, max_satellites: 3, run_id: i)
          history = backup.history
        }
      }
    }
  }
}
