// Starting on folders that earlier builds wrote. lost_log.tests has those without has-sets.
import server/scenarios { set_disk_fault, start, wait }
import ../main { with_relay, with_relay_in_january }
import ../samples { b_in_own_form, from_to, lines_of, sample, set_a, set_b, sets_for }
import ./helpers/clients { call, pull, push_standard, send, since, store_one_by_one }
import ./helpers/folder {
  old_999_sets, old_leap_second, old_mistyped_year, point_after_999, start_on, stop_and_put,
  three_old_sets,
}
import ./helpers/machine { restart, Stop }

with scenarios

// ## From before runs were saved

test "data from before runs opens with its sets in the same order, and goes on from them" {
  with_relay(() => {
    start_on(three_old_sets)
    expect since("0").text == "{lines_of(sets_for([1, 2, 3]))}END\n"
    point = since("0").point()
    if each(false, true) { restart(:power_cut) }
    store_one_by_one([sample(2, 2, 2)])
    if each(false, true) { wait(2h) }

    restart(each(Stop.all))
    expect since(point).text == "{sample(2, 2, 2).lines()}END\n"
    expect since("0").text == "{lines_of(sets_for([1, 3]))}{sample(2, 2, 2).lines()}END\n"
  })
}

test "data from before runs opens with a set that would now be too far ahead" {
  with_relay(() => {
    start_on(old_mistyped_year)
    expect pull("25544") == "1 25544 2072-01-06T00:00:00Z 10 2\n2 25544 51.64 8\nEND\n"
  })
}

// The build at 47245b9 wrote `old_leap_second`. It took a leap second for the second after it, so
// it stored all three of these.
const after_midnight = "1 7 2017-01-01T00:00:00.2Z 1 5\n2 7 x 9\n"

const leap_and_other =
  "1 7 2016-12-31T23:59:60.5Z 2 8\n2 7 x 9\n1 8 2026-01-01T00:00:00Z 1 4\n2 8 x 0\n"

fn expect_leap_second_is_served() {
  expect pull("7 8") == "{leap_and_other}END\n" and since("0").text == "{leap_and_other}END\n"
}

test "data from before runs opens with a set from a leap second that replaced one from the next second" {
  with_relay_in_january(() => {
    expect call("tracker", "PUSH 3\n{after_midnight}{leap_and_other}")
      == "STORED 7\nREFUSED 7 epoch not-advanced\nSTORED 8\n"

    stop_and_put(old_leap_second)
    if each(false, true) { scenarios.remove_file("data/sets.end") }  // as a kill leaves it
    start([])
    expect_leap_second_is_served()
    restart(:killed)
    expect_leap_second_is_served()
    wait(2h, jumps: 4)
    restart(:terminated)
    expect_leap_second_is_served()

    expect call("tracker", "PUSH 1\n1 7 2016-12-31T23:59:60.4Z 3 8\n2 7 x 9\n")
      == "REFUSED 7 epoch not-advanced\n"
    newest = "1 7 2017-01-01T00:00:00.2Z 3 7\n2 7 x 9\n"
    expect call("tracker", "PUSH 1\n{newest}") == "STORED 7\n"
    expect call("tracker", "PUSH 1\n1 7 2016-12-31T23:59:60.5Z 4 0\n2 7 x 9\n")
      == "REFUSED 7 epoch not-advanced\n"
    restart(:killed)
    expect pull("7") == "{newest}END\n"
  })
}

test "a number that was once a point is unknown, like any other word, and the connection goes on" {
  with_relay(() => {
    start_on(three_old_sets)
    for word in [
      "2",
      "3",
      "nonsense",
      "-1",
      "0-0",
      "0-3",
      "1-",
      "0-3-",
      "0-3-7",
      "0-3+",
      "0-3+2",
      "9".repeat(65),
      "é",
    ] {
      expect send("station", "SINCE {word}\n") == "UNKNOWN-POINT\n"
    }

    expect since("000").text == "{lines_of(sets_for([1, 2, 3]))}END\n"
  })
}

test "two relays that began with data from before runs don't share their points" {
  with_relay(() => {
    start_on(three_old_sets)
    point = since("0").point()
    start_on(three_old_sets)
    expect since(point).text == "UNKNOWN-POINT\n"
  })
}

test "on data from before runs and a full disk, pulls are served, and points wait until they can last" {
  with_relay(() => {
    stop_and_put(three_old_sets)
    set_disk_fault(:full)
    start([])
    expect pull("1") == "{sample(1, 1, 1).lines()}END\n"
    expect since("0").text == "ERROR unavailable\n"
    expect pull("1", :tle) == "NO-TLE 1\nEND\n"
    expect since("0", :tle).text == "ERROR unavailable\n"
    expect since("0 1").text == "ERROR unavailable\n"
    expect since("0 x").text == "ERROR bad-request\n"

    set_disk_fault(:ok)
    wait(1m)
    point = since("0").point()
    restart(:power_cut)
    expect since(point).text == "END\n"
  })
}

test "whatever fails at the first start on data from before runs, a point that's given goes on working" {
  with_relay(() => {
    stop_and_put(three_old_sets)
    answer = simulate(() => {
      start([])
      since("0")
    })

    wait(1m)
    restart(:power_cut)
    expect since("0").text == "{lines_of(sets_for([1, 2, 3]))}END\n"
    if answer.given is some(point) { expect since(point).text == "END\n" }
  })
}

// ## From before standard sets and lists

test "data from before standard sets opens with its points, and NO-TLE counts toward a page" {
  with_relay_in_january(() => {
    start_on(old_999_sets)
    satellites = from_to(1, 999)
    expect since("0").text == "{lines_of(sets_for(satellites))}END\n"
    expect push_standard([set_a]) + push_standard([set_b]) == "STORED 25544\nSTORED 182345\n"
    expect since(point_after_999, :tle).text == "{set_a.lines()}{set_b.lines()}END\n"

    first = since("0", :tle)
    expect first.text == "{satellites.map(each => "NO-TLE {each}\n").join("")}{set_a.lines()}MORE\n"
    expect since(first.point()).text == "{b_in_own_form}END\n"
  })
}

test "a point from before there were lists works with one, and still works without" {
  with_relay_in_january(() => {
    start_on(old_999_sets)
    (five, seven) = (sample(5, 2, 2), sample(7, 2, 2))
    store_one_by_one([five, seven])
    expect since("{point_after_999} 7 9").text == "{seven.lines()}END\n"
    expect since(point_after_999).text == "{lines_of([five, seven])}END\n"
  })
}
