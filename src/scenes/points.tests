// Asking what has changed, and which points the relay knows. lists.tests has the points of lists.
import server/scenarios { checkpoint, kill, move_clock, send_sigterm, start, wait }
import ../main { with_relay, with_relay_in_january }
import ../model
import ../samples { from_to, lines_of, Sample, sample, sets_for }
import ./helpers/clients { call, push, since, store, store_one_by_one }
import ./helpers/folder {
  back_up, damage, empty_the_folder, record_of, restore, stop_and_back_up, stop_and_restore,
}
import ./helpers/machine { restart, Stop }

with scenarios

// ## Pages

test "a relay with no sets gives the point 0, even after a refused push" {
  with_relay_in_january(() => {
    for answer in [since("0"), since("00"), since("0 7", :tle)] {
      expect answer.text == "END\n" and answer.point() == "0"
    }

    expect call("tracker", "PUSH 1\n1 7 2026-01-01T00:00:00Z 1 4\n2 7 x 9\n")
      == "REFUSED 7 check-digit-1 invalid\n"
    answer = since("0")
    expect answer.text == "END\n" and answer.point() == "0"
  })
}

test "a station is given the freshest of each set that changed after its point" {
  with_relay(() => {
    expect since("0").text == "END\n"
    at_first = since("0").point()
    (older, other, newer) = (sample(5, 1, 1), sample(6, 1, 1), sample(5, 2, 2))
    _ = push([older, other])
    expect since("0").text == "{lines_of([older, other])}END\n"
    after_two = since("0").point()

    _ = push([other, newer])  // A refused set isn't a change.
    expect since("0").text == "{lines_of([other, newer])}END\n"
    expect since(at_first).text == since("0").text
    expect since(after_two).text == "{newer.lines()}END\n"
    after_three = since(after_two).point()
    expect since(after_three).text == "END\n"
    expect since("4").text == "UNKNOWN-POINT\n"
    expect since(after_three).point() == after_three
  })
}

test "changes come 1,000 at a time, and one that's made between two pages isn't missed" {
  with_relay(() => {
    first_page = sets_for(from_to(1, 1_000))
    _ = push(first_page)
    expect since("0").text == "{lines_of(first_page)}END\n"

    _ = push([sample(2_000, 1, 1)])
    expect since("0").text == "{lines_of(first_page)}MORE\n"
    second_page = since("0").point()
    _ = push([sample(1, 2, 2)])
    expect since(second_page).text == "{lines_of([sample(2_000, 1, 1), sample(1, 2, 2)])}END\n"
  })
}

// ## Points last

test "after a restart the relay has the same sets at the same points, and goes on from them" {
  with_relay(() => {
    (other, newer, newest) = (sample(6, 1, 1), sample(5, 2, 2), sample(5, 3, 3))
    _ = push([sample(5, 1, 1), other])
    after_two = since("0").point()
    _ = push([newer, sample(6, 1, 9)])
    after_three = since("0").point()
    restart(each(Stop.all))
    expect since("0").point() == after_three
    expect since("0").text == "{lines_of([other, newer])}END\n"
    expect since(after_two).text == "{newer.lines()}END\n"
    expect push([sample(5, 2, 3), newest]) == "REFUSED 5 epoch not-advanced\nSTORED 5\n"
    expect since(after_three).text == "{newest.lines()}END\n"
  })
}

test "a point from between two pages lasts, though its set is replaced" {
  with_relay(() => {
    sets = sets_for(from_to(1, 1_500))
    store(sets)
    second_page = since("0").point()
    restart(:killed)
    updates = [sample(1_000, 2, 2), sample(7, 2, 2)]
    store_one_by_one(updates)
    wait(2h)
    expect scenarios.count_files_containing(sample(7, 1, 1).line_1()) == 0

    restart(:terminated)
    expect since(second_page).text == "{lines_of(sets[1_000..])}{lines_of(updates)}END\n"
    last_page = since(second_page).point()
    restart(:killed)
    expect since(last_page).text == "END\n"
  })
}

test "a point lasts through a checkpoint, though every set from its run has been replaced" {
  with_relay(() => {
    var points = List<Text>()
    for version in 1..=4 {
      store_one_by_one([sample(5, version, version)])
      points.push(since("0").point())
      wait(2h, jumps: 4)
      restart(:terminated)
    }

    for point in points[..3] { expect since(point).text == "{sample(5, 4, 4).lines()}END\n" }
  })
}

// ## After sets have been lost

test "after a backup is restored, a point from before it works and a later one is unknown" {
  with_relay(() => {
    store_one_by_one(sets_for([1]))
    earlier = since("0").point()
    send_sigterm()
    backup = back_up()
    start([])
    store_one_by_one(sets_for([2, 3]))
    later = since(earlier).point()

    send_sigterm()
    restore(backup)
    start([])
    expect since(later).text == "UNKNOWN-POINT\n"
    store_one_by_one(sets_for([4, 5, 6]))
    expect since(later).text == "UNKNOWN-POINT\n"
    restart(each(Stop.all))
    expect since(later).text == "UNKNOWN-POINT\n"
    expect since(earlier).text == "{lines_of(sets_for([4, 5, 6]))}END\n"
    expect since("0").text == "{lines_of(sets_for([1, 4, 5, 6]))}END\n"
  })
}

test "a point is unknown once the log has lost its end, and to a relay with the same sets" {
  with_relay(() => {
    store_one_by_one(sets_for([1]))
    _ = push(sets_for([2, 3]))
    point = since("0").point()
    kill()
    damage(record_of(sample(3, 1, 1)), :cut_off)
    before = checkpoint()
    start([])
    expect not before.was_logged("sets.torn")
    store_one_by_one(sets_for([4, 5]))
    expect since(point).text == "UNKNOWN-POINT\n"
    expect since("0").text == "{lines_of(sets_for([1, 2, 4, 5]))}END\n"

    send_sigterm()
    start(["--listen", "127.0.0.1:8090", "--data", "other"])
    store_one_by_one(sets_for([1, 2, 3, 4, 5]))
    expect since(point).text == "UNKNOWN-POINT\n"
  })
}

// A copy that's made while the relay runs is what a log comes to when a crash loses its end.
type Event =
  | pushed(model.Satellite)
  | restarted(Stop)
  | checkpointed
  | copied(while_running: Bool)
  | restored
  | emptied

type Events = List<Event> where it.size <= 10

// The event that stored a set tells it from the same set pushed again after a loss.
data Stored { event: Int, set: Sample }

// What a station has to be told, if it was given its point when the relay had stored `seen`.
fn due_to_station(seen: [Stored], history: [Stored], followed: [Int]) -> Text {
  if history.first_items(seen.size) != seen { return "UNKNOWN-POINT\n" }
  later = history[seen.size..].map(each => each.set).filter(set => followed.has(set.satellite))
  freshest = later.filter(set => later.last_where(each => each.satellite == set.satellite) == set)
  "{lines_of(freshest)}END\n"
}

test "a point is unknown exactly when a change up to it is lost, and otherwise misses nothing" (
  events: (Events, Events),
) {
  with_relay(() => {
    var history = List<Stored>(), stations = List<(Text, List<Stored>)>()
    var followers_of_2 = List<(Text, List<Stored>)>()
    var backup = back_up(), backed_up = List<Stored>()
    for i, event in events.0 + [:pushed(1), :restored] + events.1 + [:pushed(2)] {
      match event {
        :pushed(satellite) => {
          set = sample(satellite, history.size + 1, history.size + 1)
          store_one_by_one([set])
          history.push(Stored { event: i, set })
        }
        :restarted(how) => restart(how)
        :checkpointed => wait(2h, jumps: 4)
        :copied(while_running) => {
          if not while_running { send_sigterm() }
          backup = back_up()
          backed_up = history
          if not while_running { start([]) }
        }
        :restored | :emptied => {
          send_sigterm()
          if event is :restored { restore(backup) } else { empty_the_folder() }
          history = if event is :restored { backed_up } else { [] }
          move_clock(-1h)
          start([])
        }
      }

      stations.push_unique((since("0").point(), history))
      for (point, seen) in stations {
        expect since(point).text == due_to_station(seen, history, [1, 2])
      }

      followers_of_2.push_unique((since("0 2").point(), history))
      for (point, seen) in followers_of_2 {
        expect since("{point} 2").text == due_to_station(seen, history, [2])
      }
    }
  })
}

// ## When sets are lost between two pages

// Follows SINCE until END, expects these sets in full pages, and returns the point.
fn expect_pages(first_point: Str, sets: [Sample]) -> Text {
  var point: Text = first_point
  for page in sets.chunks(1_000) {
    answer = since(point)
    expect answer.text
      == lines_of(page) + if page.last() == sets.last() { "END\n" } else { "MORE\n" }
    point = answer.point()
  }

  point
}

// Expects the point to be unknown however it's sent, and a new start from 0 to get the first page.
fn expect_unknown(point: Str) {
  for answer in [since(point), since(point, :tle), since("{point} 1")] {
    expect answer.text == "UNKNOWN-POINT\n"
  }

  expect since("0").text == "{lines_of(sets_for(from_to(1, 1_000)))}MORE\n"
}

test "a MORE point is unknown once a set that was due on a later page is lost" {
  with_relay_in_january(() => {
    store(sets_for(from_to(1, 1_001)))
    backup = if each(true, false) { some(stop_and_back_up()) } else { none }
    store(sets_for([1], 2))
    first = since("0")
    expect first.text == "{lines_of(sets_for(from_to(2, 1_001)))}MORE\n"
    if backup is some(files) {
      stop_and_restore(files)
    } else {
      kill()
      damage(record_of(sample(1, 2, 2)), :cut_off)
      start([])
    }

    expect_unknown(first.point())
    store(sets_for([2_001, 2_002]))
    expect_unknown(first.point())
    restart(:terminated)
    expect_unknown(first.point())
  })
}

test "a restore between two pages doesn't leave a station with stale orbits" {
  with_relay_in_january(() => {
    all = from_to(1, 3_000)
    store(sets_for(all))
    a = expect_pages("0", sets_for(all))
    store(sets_for(all, 2))
    backup = stop_and_back_up()
    store(sets_for(from_to(1, 500), 3))
    between = since(a)
    expect between.text == "{lines_of(sets_for(from_to(501, 1_500), 2))}MORE\n"
    b = between.point()

    stop_and_restore(backup)
    expect since(b).text == "UNKNOWN-POINT\n"
    _ = expect_pages(a, sets_for(all, 2))
  })
}

test "a MORE point lasts if only sets that were stored after it was given are lost" {
  with_relay_in_january(() => {
    // Before MORE points had a `+`, the first page ended with this same word, whatever was left.
    (first_page, rest) = (sets_for(from_to(1, 1_000)), sets_for(from_to(1_001, 1_500)))
    store(first_page)
    without_plus = since("0").point()
    store(rest)
    first = since("0")
    expect first.text == "{lines_of(first_page)}MORE\n"
    point = each(first.point(), without_plus)
    backup = stop_and_back_up()

    store(sets_for([7], 2))
    second_page = "{lines_of(rest)}{sample(7, 2, 2).lines()}END\n"
    expect since(point).text == second_page

    wait(2h, jumps: 4)
    expect scenarios.count_files_containing(sample(7, 1, 1).line_1()) == 0
    restart(:terminated)
    expect since(point).text == second_page
    restart(:killed)
    expect since(point).text == second_page

    stop_and_restore(backup)
    expect since(point).text == "{lines_of(rest)}END\n"
    expect since("{point} 7 1500").text == "{sample(1_500, 1, 1).lines()}END\n"
  })
}
