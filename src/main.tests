// These tests run the real main on a simulated network, disk and clock.
import concurrency_check
import tasks
import server/scenarios { checkpoint, send_sigterm, set_disk_fault, start, wait, write_bytes }
import ./model { Model, offer, Offers, Orbit, Request, Sent }
import ./samples {
  a_in_own_form, b_in_own_form, from_to, lines_of, push_request, Sample, sample, set_a, set_b,
  sets_for, split_point,
}
import ./scenes/helpers/clients {
  call, Form, pull, push, push_standard, send, since, store, store_one_by_one,
}
import ./scenes/helpers/folder {
  back_up, old_999_sets, old_leap_second, old_mistyped_year, point_after_999, start_on,
  stop_and_put, three_old_sets,
}
import ./scenes/helpers/machine { restart, set_clock, Stop }

with scenarios

pub fn with_relay(scenario: fn()) {
  scenarios.run(main, settings: ["--listen", "127.0.0.1:8090", "--data", "data"], scenario)
}

// Otherwise a scene's clock begins on 1 March 2027.
pub fn with_relay_in_january(scenario: fn()) {
  with_relay(() => {
    set_clock("2027-01-07T12:00:00Z")
    scenario()
  })
}

// ## Data from before runs were saved

test "old data opens with its sets in the same order, and goes on from them" {
  with_relay(() => {
    start_on(three_old_sets)
    expect since("0").text == "{lines_of(sets_for([1, 2, 3]))}END\n"
    point = since("0").point()
    if each(false, true) { restart(:power_cut) }
    store_one_by_one([sample(2, 2, 2)])
    if each(false, true) { wait(2h) }

    restart(each(Stop.all))
    expect since(point).text == "{sample(2, 2, 2).lines()}END\n"
    expect since("0").text == "{lines_of(sets_for([1, 3]))}{sample(2, 2, 2).lines()}END\n"
  })
}

test "old data opens with a set that would now be too far ahead" {
  with_relay(() => {
    start_on(old_mistyped_year)
    expect pull("25544") == "1 25544 2072-01-06T00:00:00Z 10 2\n2 25544 51.64 8\nEND\n"
  })
}

// The build at 47245b9 took a leap second for the second after it, so it stored all three of these.
const after_midnight = "1 7 2017-01-01T00:00:00.2Z 1 5\n2 7 x 9\n"

const leap_and_other =
  "1 7 2016-12-31T23:59:60.5Z 2 8\n2 7 x 9\n1 8 2026-01-01T00:00:00Z 1 4\n2 8 x 0\n"

fn expect_leap_second_is_served() {
  expect pull("7 8") == "{leap_and_other}END\n" and since("0").text == "{leap_and_other}END\n"
}

test "old data opens with a set from a leap second that replaced one from the next second" {
  with_relay_in_january(() => {
    expect call("tracker", "PUSH 3\n{after_midnight}{leap_and_other}")
      == "STORED 7\nREFUSED 7 epoch not-advanced\nSTORED 8\n"

    stop_and_put(old_leap_second)
    if each(false, true) { scenarios.remove_file("data/sets.end") }  // as a kill leaves it
    start([])
    expect_leap_second_is_served()
    restart(:killed)
    expect_leap_second_is_served()
    wait(2h, jumps: 4)
    restart(:terminated)
    expect_leap_second_is_served()

    expect call("tracker", "PUSH 1\n1 7 2016-12-31T23:59:60.4Z 3 8\n2 7 x 9\n")
      == "REFUSED 7 epoch not-advanced\n"
    newest = "1 7 2017-01-01T00:00:00.2Z 3 7\n2 7 x 9\n"
    expect call("tracker", "PUSH 1\n{newest}") == "STORED 7\n"
    expect call("tracker", "PUSH 1\n1 7 2016-12-31T23:59:60.5Z 4 0\n2 7 x 9\n")
      == "REFUSED 7 epoch not-advanced\n"
    restart(:killed)
    expect pull("7") == "{newest}END\n"
  })
}

test "a number that was once a point is unknown, like any other word, and the connection goes on" {
  with_relay(() => {
    start_on(three_old_sets)
    for word in [
      "2",
      "3",
      "nonsense",
      "-1",
      "0-0",
      "0-3",
      "1-",
      "0-3-",
      "0-3-7",
      "0-3+",
      "0-3+2",
      "9".repeat(65),
      "é",
    ] {
      expect send("station", "SINCE {word}\n") == "UNKNOWN-POINT\n"
    }

    expect since("000").text == "{lines_of(sets_for([1, 2, 3]))}END\n"
  })
}

test "two relays that began with old data don't share their points" {
  with_relay(() => {
    start_on(three_old_sets)
    point = since("0").point()
    start_on(three_old_sets)
    expect since(point).text == "UNKNOWN-POINT\n"
  })
}

test "on old data and a full disk, pulls are served, and points wait until they can last" {
  with_relay(() => {
    stop_and_put(three_old_sets)
    set_disk_fault(:full)
    start([])
    expect pull("1") == "{sample(1, 1, 1).lines()}END\n"
    expect since("0").text == "ERROR unavailable\n"
    expect pull("1", :tle) == "NO-TLE 1\nEND\n"
    expect since("0", :tle).text == "ERROR unavailable\n"
    expect since("0 1").text == "ERROR unavailable\n"
    expect since("0 x").text == "ERROR bad-request\n"

    set_disk_fault(:ok)
    wait(1m)
    point = since("0").point()
    restart(:power_cut)
    expect since(point).text == "END\n"
  })
}

test "whatever fails at the first start on old data, a point that's given goes on working" {
  with_relay(() => {
    stop_and_put(three_old_sets)
    answer = simulate(() => {
      start([])
      since("0")
    })

    wait(1m)
    restart(:power_cut)
    expect since("0").text == "{lines_of(sets_for([1, 2, 3]))}END\n"
    if answer.given is some(point) { expect since(point).text == "END\n" }
  })
}

// ## Data from before standard sets

test "earlier data opens with its points, and NO-TLE counts toward a page" {
  with_relay_in_january(() => {
    start_on(old_999_sets)
    satellites = from_to(1, 999)
    expect since("0").text == "{lines_of(sets_for(satellites))}END\n"
    expect push_standard([set_a]) + push_standard([set_b]) == "STORED 25544\nSTORED 182345\n"
    expect since(point_after_999, :tle).text == "{set_a.lines()}{set_b.lines()}END\n"

    first = since("0", :tle)
    expect first.text == "{satellites.map(each => "NO-TLE {each}\n").join("")}{set_a.lines()}MORE\n"
    expect since(first.point()).text == "{b_in_own_form}END\n"
  })
}

// ## Following a list of satellites

fn listed(satellites: [Int]) -> Text { satellites.map(each => "{each}").join(" ") }

// The list 7 9 11 gets these changes from the earlier point, however it's spelled, and none from
// the later.
fn expect_list_goes_on(earlier: Str, changes: [Sample], later: Str) {
  for list in ["7 9 11", "11 9 007 7"] {
    expect since("{earlier} {list}").text == "{lines_of(changes)}END\n"
  }

  expect since("{later} 7 9 11").text == "END\n"
}

test "a list gets the changes of just its satellites, oldest first, through restarts" {
  with_relay_in_january(() => {
    store(sets_for([9, 5, 7]))
    first = since("0 7 9 11")
    expect first.text == "{lines_of(sets_for([9, 7]))}END\n"
    earlier = first.point()
    expect since("{earlier} 7 9 11").text == "END\n"
    expect since("0").text == "{lines_of(sets_for([9, 5, 7]))}END\n"

    store(sets_for([5, 7], 2))
    changes = [sample(11, 1, 1), sample(7, 3, 3)]
    store_one_by_one(changes)
    expect push([sample(9, 1, 1)]) == "REFUSED 9 epoch,element-number not-advanced\n"
    later = since("{earlier} 7 9 11").point()
    expect_list_goes_on(earlier, changes, later)

    restart(:killed)
    expect_list_goes_on(earlier, changes, later)

    store(sets_for([5], 3))  // No checkpoint is due until this run has stored a set.
    wait(2h)
    expect scenarios.count_files_containing(sample(7, 1, 1).line_1()) == 0
    restart(:terminated)
    expect_list_goes_on(earlier, changes, later)
  })
}

test "a list's sets come in the form that's asked for, and its point works with either" {
  with_relay_in_january(() => {
    expect push_standard([set_a]) == "STORED 25544\n"
    store(sets_for([5, 7]))
    first = since("0 7 25544", :tle)
    expect first.text == "{set_a.lines()}NO-TLE 7\nEND\n"
    p = first.point()
    expect since("0 7 25544").text == "{a_in_own_form}{sample(7, 1, 1).lines()}END\n"
    store(sets_for([7], 2))
    expect since("{p} 7 25544").text == "{sample(7, 2, 2).lines()}END\n"
  })
}

test "a list may name 1,000 satellites and no more, and never gets MORE" {
  with_relay_in_january(() => {
    store(sets_for(from_to(1, 2_500)))
    expect since("0 2500 1").text == "{lines_of(sets_for([1, 2_500]))}END\n"
    thousand = from_to(1_001, 2_000)
    expect since("0 {listed(thousand)}").text == "{lines_of(sets_for(thousand))}END\n"
    for too_many in [listed(from_to(1_001, 2_001)), " 5".repeat(1_001)] {
      for (point, form) in [("0", Form.own), ("0", :tle), ("nonsense", :own)] {
        expect since("{point} {too_many}", form).text == "ERROR bad-request\n"
      }
    }

    longest = " 999999999".repeat(1_000)
    expect since("{"x".repeat(64)}{longest}", :tle).text == "UNKNOWN-POINT\n"
    expect since("0{longest}{longest}").text == "ERROR line-too-long\n"
  })
}

test "a listed satellite comes once its first set is stored" {
  with_relay_in_january(() => {
    first = since("0 7")
    expect first.text == "END\n"
    p = first.point()
    store(sets_for([5, 7]))
    expect since("{p} 7").text == "{sample(7, 1, 1).lines()}END\n"
    expect since("nonsense 7").text == "UNKNOWN-POINT\n"
  })
}

test "a point from before there were lists works with one, and still works without" {
  with_relay_in_january(() => {
    start_on(old_999_sets)
    (five, seven) = (sample(5, 2, 2), sample(7, 2, 2))
    store_one_by_one([five, seven])
    expect since("{point_after_999} 7 9").text == "{seven.lines()}END\n"
    expect since(point_after_999).text == "{lines_of([five, seven])}END\n"
  })
}

test "a station that adds a satellite, or stops sending a list, is told to start again" {
  with_relay_in_january(() => {
    store(sets_for([5, 7, 9]))
    first = since("0 7 9")
    expect first.text == "{lines_of(sets_for([7, 9]))}END\n"
    p = first.point()
    if each(false, true) { restart(:killed) }
    for request in ["SINCE {p} 5 7 9", "SINCE {p} 5 7", "SINCE-TLE {p} 5", "SINCE {p}"] {
      expect send("other", "{request}\n") == "UNKNOWN-POINT\n"
    }

    expect since("0 5 7 9").text == "{lines_of(sets_for([5, 7, 9]))}END\n"
    expect since("{p} 9 7").text == "END\n"
  })
}

test "another list's point works once all that's asked for has changed, and not before" {
  with_relay_in_january(() => {
    store(sets_for([5, 7]))
    first = since("0 5 7")
    expect first.text == "{lines_of(sets_for([5, 7]))}END\n"
    p = first.point()
    expect since("{p} 11").text == "END\n"
    expect since("{p} 7").text == "UNKNOWN-POINT\n"

    store(sets_for([7], 2))
    second = since("{p} 7 11")
    expect second.text == "{sample(7, 2, 2).lines()}END\n"
    q = second.point()
    expect since("{q} 7 11").text == "END\n"
    expect since(p).text == "UNKNOWN-POINT\n"

    store(sets_for([5], 2))
    third = since(p)
    expect third.text == "{lines_of(sets_for([7, 5], 2))}END\n"
    r = third.point()
    expect since("{r} 5").text == "END\n"
  })
}

test "a point from between two pages works with a list" {
  with_relay_in_january(() => {
    store(sets_for(from_to(1, 1_001)))
    expect since("{since("0").point()} 1000 1001").text == "{sample(1_001, 1, 1).lines()}END\n"
  })
}

test "asking with a list saves nothing, and changes no other station's replies" {
  with_relay_in_january(() => {
    store(sets_for([5, 7]))
    p = since("0 5").point()
    store(sets_for([7], 2))
    others = ["SINCE 0\n", "SINCE {p} 5\n", "SINCE {p}\n", "SINCE-TLE 0 7\n", "PULL 5 7 9\n"]
    replies = others.map(request => call("other", request))
    files = back_up()

    for request in ["0 7 9", "{p} 5", "{p} 7", "{p} 5 7"] { _ = since(request) }
    expect others.map(request => call("other", request)) == replies
    expect back_up() == files
  })
}

// ## Against a model

type Step = ask(Request) | stop(Stop)
type Steps = List<Step> where it.size <= 16

// A model of the relay, and the points that a client has been given, oldest first.
data Expected { plain: Model = Model {}, points: List<Text> = ["0"] }

fn Expected.check(edit self, steps: [Step]) {
  for step in steps {
    match step {
      :ask(request) => {
        sent = request.sent_with(@points)
        reply = call("client", sent.text())
        expect @plain.explains(sent, reply)
        if split_point(reply).1 is some(point) { @points.push(point) }
      }
      :stop(how) => restart(how)
    }
  }
}

// Gives the relay one set more than a page holds, with points after 1, 2, 1,000 and all of them. Of
// the satellites that generated requests name, 1 is then new and 2 is the oldest change.
fn fill_past_a_page() -> Expected {
  var expected = Expected {}
  for count in [1, 1, 998, 1] {
    first = expected.plain.history.size + 2
    sets =
      List.filled_by(count, i => Orbit { satellite: first + i, epoch: :before_1970, number: :zero })
    reply = call("tracker", "PUSH {count}\n{sets.map(set => set.lines()).join("")}")
    expect reply.count("STORED") == count
    expected.plain.history += sets
    expected.check([:ask(:follow)])
  }

  expected
}

test "the relay answers as the model does, through any restarts" (steps: Steps) {
  with_relay(() => {
    var expected = Expected {}
    mixed: Offers = [offer(1, :standard_next, :ten), offer(2, :afternoon, :huge)]
    expected.check(steps + [:ask(:follow), :ask(:since(0))])
    expected.check([:ask(:push(mixed)), :ask(:follow_tle), :ask(:pull_tle), :ask(:pull_both)])
  })
}

test "with more than a page of sets, it still answers as the model does" (steps: Steps, how: Stop) {
  with_relay(() => {
    var expected = fill_past_a_page()
    expected.check(steps)

    // The catalog changes, and the relay restarts, between a station's two pages.
    update: Offers = [offer(2, :next_week, :highest), offer(1, :last, :highest, :first)]
    expected.check([:ask(:since(0)), :ask(:push(update)), :stop(how), :ask(:follow)])
  })
}

// The model takes the rule on points and lists from README.md. This asks only that no harm is done.
test "however a station changes its list, it ends up with the freshest set of each satellite" (
  rounds: List<(model.Satellite?, model.Listing?)>,
) {
  with_relay(() => {
    var point: Text = "0", received = ""
    for i, (pushed, list) in rounds.first_items(20) {
      if pushed is some(satellite) { store_one_by_one([sample(satellite, i + 1, i + 1)]) }
      named: Str = list?.spelling else ""
      if since("{point} {named}").text == "UNKNOWN-POINT\n" { point = "0" }
      answer = since("{point} {named}")
      received += answer.text
      point = answer.point()

      for line in pull(if list is none { "1 2" } else { named }).lines() {
        expect line.starts_with("NONE") or received.contains("{line}\n")
      }
    }
  })
}

type Exchange = concurrency_check.Call<Sent, Text>

fn points_given(exchanges: [Exchange]) -> List<Text> {
  exchanges.filter_map(exchange => split_point(try exchange.result).1)
}

// Runs one client for each list of requests, all at once. Each begins with these points. An
// exchange has no result if the relay couldn't give one.
fn run_clients(points: List<Text>, clients: [List<Request>]) -> List<Exchange> {
  timing = concurrency_check.Timing { gaps: [0s, 1ms, 150ms] }
  concurrency_check.merge(tasks.map_index(clients.size, i => {
    var exchanges = List<Exchange>()
    for request in clients[i] {
      next = request.sent_with(points + points_given(exchanges))
      exchanges.push(concurrency_check.call_or_unknown(next, timing, sent => {
        // A simulation may cancel this task, and a scene can't go on once its client is canceled.
        reply = tasks.uncanceled(forever, () => call("client-{i}", sent.text()))
        if reply == "" or reply == "ERROR unavailable\n" { none } else { some(reply) }
      }))
    }

    exchanges
  }))
}

// Each set of a push is judged by itself, so a crash may keep some and lose the others.
fn one_set_at_a_time(exchange: Exchange) -> List<Exchange> {
  :push(offers) = exchange.request.request else return [exchange]
  var parts = exchange.split(offers.map(each => Sent { request: :push([each]) }))
  if exchange.result is some(reply) {
    lines = reply.lines()
    expect lines.size == offers.size
    for i, line in lines { parts[i].result = "{line}\n" }
  }

  parts
}

fn is_refused_by_disk(exchange: Exchange) -> Bool {
  exchange.result is some(reply) and reply.contains(" storage unavailable\n")
}

fn is_answered(exchange: Exchange) -> Bool {
  exchange.result is not none and not is_refused_by_disk(exchange)
}

// The model isn't given a set that the disk refused, so that set mustn't be seen afterwards.
fn has_sequential_explanation(first: Model, exchanges: [Exchange]) -> Bool {
  violation = concurrency_check.find_violation(
    first,
    exchanges.flat_map(one_set_at_a_time).filter(part => not is_refused_by_disk(part)),
    (edit plain, exchange) => plain.explains(exchange.request, exchange.result else ""),
  )
  violation is none
}

type Requests = List<Request> where it.size <= 4

test "concurrent pushes and pulls have a sequential explanation" (
  first: Requests,
  second: Requests,
  third: Requests,
) {
  with_relay(() => {
    // A slow disk leaves time for other requests between storing a set and acknowledging it.
    set_disk_fault(:slow(200ms))
    exchanges = run_clients(
      ["0"],
      [first, [:push_one(1, :noon, :ten)] + second, third + [:pull_both, :follow]],
    )
    expect exchanges.all(is_answered)
    expect has_sequential_explanation(Model {}, exchanges)
  })
}

test "pages that race with pushes have a sequential explanation" (
  first: Requests,
  second: Requests,
) {
  with_relay(() => {
    filled = fill_past_a_page()
    set_disk_fault(:slow(200ms))
    update: Offers = [offer(2, :noon, :ten), offer(1, :noon, :ten, :second)]
    exchanges = run_clients(filled.points, [first, [:push(update)] + second, [:since(0), :follow]])
    expect exchanges.all(is_answered)
    expect exchanges.any(exchange => exchange.result is some(reply) and reply.contains("MORE"))
    expect has_sequential_explanation(filled.plain, exchanges)
  })
}

// Runs the clients under every kind of fault. After a power failure, it then asks for all the sets,
// and hands back each point that they were given, with the list that it was given for.
fn expect_explained_whatever_fails(first: Expected, clients: [List<Request>]) {
  during = simulate(() => run_clients(first.points, clients))

  wait(1m)
  restart(:power_cut)
  var after = run_clients(["0"], [[:follow, :follow]])
  for exchange in during {
    point = split_point(exchange.result else continue).1 else continue
    after += run_clients([point], [[exchange.request.request.next_time()]])
  }

  expect after.all(is_answered)
  expect has_sequential_explanation(first.plain, during + after)
}

test "whatever fails, racing trackers and a station still have a sequential explanation" {
  with_relay(() => expect_explained_whatever_fails(Expected {}, [
    [:push_one(1, :morning, :ten), :push_one(2, :morning, :nine)],
    [:push_one(1, :noon, :nine), :push_one(1, :afternoon, :huge)],
    [:pull_both, :follow, :follow],
  ]))
}

test "whatever fails, so do trackers and stations that use different forms" {
  with_relay(() => expect_explained_whatever_fails(Expected {}, [
    [:push_one(1, :standard_noon, :nine), :push_one(2, :standard_next, :ten)],
    [:push([offer(1, :just_after, :ten), offer(2, :noon, :nine)])],
    [:pull_tle, :follow_tle, :pull_both, :follow],
  ]))
}

test "whatever fails, so do pushes of several sets, wrong check digits and pages" {
  with_relay(() => expect_explained_whatever_fails(fill_past_a_page(), [
    [:push([offer(2, :noon, :nine), offer(2, :last, :highest, :first), offer(1, :noon, :ten)])],
    [:push([offer(1, :last, :highest, :second), offer(2, :just_after, :ten)])],
    [:since(0), :follow],
  ]))
}

test "whatever fails, so do stations that follow lists, and one that changes its list" {
  with_relay(() => expect_explained_whatever_fails(Expected {}, [
    [
      :push_one(1, :standard_noon, :nine),
      :push([offer(2, :noon, :nine), offer(1, :afternoon, :ten)]),
    ],
    [:follow_listed(:both), :follow_listed_tle(:both_respelled)],
    [:follow_listed(:two), :follow_listed(:two), :follow_listed(:both)],
  ]))
}

// ## Connections

test "a bad request closes the connection, and what follows it isn't run" {
  with_relay(() => {
    request = each(
      "HELLO",
      "",
      "PUSH",
      "PUSH 0",
      "PUSH 1001",
      "push 1",
      "PULL",
      "PULL 5 x",
      "SINCE",
      "SINCE 0 0",
      "PULL-TLE",
      "PULL-TLE J2345",
      "SINCE-TLE",
      "SINCE-TLE 0 0",
      "SINCE-TLE 0 7 J2345",
      "SINCE nonsense x",
      "SINCE 0 7 1000000000",
    )
    reply = write_bytes("stranger", "{request}\n{push_request([sample(5, 1, 1)])}", 1s)
    expect reply.bytes() == "ERROR bad-request\n" and reply.is_closed()
    expect push([sample(5, 1, 1)]) == "STORED 5\n"
  })
}

test "a push that's cut off, or has a line that's too long, stores none of its sets" {
  with_relay(() => {
    first_half = "PUSH 2\n{sample(5, 1, 1).lines()}"
    expect write_bytes("cut off", first_half, 1s).bytes() == ""
    scenarios.close("cut off")

    earlier_line = each("", "{sample(6, 1, 1).line_1()}\n")  // So either line of a set is too long.
    reply = write_bytes("wordy", "{first_half}{earlier_line}{"1".repeat(257)}\n", 1s)
    expect reply.bytes() == "ERROR line-too-long\n" and reply.is_closed()
    expect push([sample(5, 1, 1)]) == "STORED 5\n"
  })
}

test "requests that are sent together are answered in order, each as soon as it can be" {
  with_relay(() => {
    set = sample(5, 1, 1)
    set_disk_fault(:slow(5s))
    expect write_bytes("client", "PULL 5\n{push_request([set])}", 1s).bytes() == "NONE 5\nEND\n"
    expect send("client", "PULL 5\n") == "STORED 5\n{set.lines()}END\n"
  })
}

// Listens for this long, and returns whether the relay has closed the connection by then.
fn closes_within(connection: Str, time: Duration) -> Bool {
  reply = write_bytes(connection, "", time)
  expect reply.bytes() == ""
  reply.is_closed()
}

test "a connection is closed after 10 minutes of silence, counted from its last request" {
  with_relay(() => {
    for _ in 0..2 {
      expect send("station", "PULL 5\n") == "NONE 5\nEND\n"
      expect not closes_within("station", 9m + 58s)
    }

    expect closes_within("station", 4s)
  })
}

test "a connection that never asks is closed after 10 minutes too" {
  with_relay(() => {
    expect not closes_within("station", 9m + 58s)
    expect closes_within("station", 4s)
  })
}

// Sends a push a piece at a time, 15 seconds apart, and holds back its last line.
fn trickle_for_45_seconds(set: Sample) {
  expect send("tracker", "PULL 5\n") == "NONE 5\nEND\n"
  for piece in ["PUSH", " 1\n", "{set.line_1()}\n"] {
    reply = write_bytes("tracker", piece, 15s)
    expect reply.bytes() == "" and not reply.is_closed()
  }
}

test "a request may take nearly a minute to arrive" {
  with_relay(() => {
    trickle_for_45_seconds(sample(5, 1, 1))
    expect not closes_within("tracker", 13s)
    expect send("tracker", "{sample(5, 1, 1).line_2()}\n") == "STORED 5\n"
  })
}

test "a request that takes over a minute closes the connection, though its bytes keep coming" {
  with_relay(() => {
    trickle_for_45_seconds(sample(5, 1, 1))
    expect not write_bytes("tracker", "2 5", 13s).is_closed()
    expect closes_within("tracker", 4s)
    expect pull("5") == "NONE 5\nEND\n"
  })
}

test "a shutdown doesn't wait for an idle client" {
  with_relay(() => {
    expect send("tracker", push_request([sample(5, 1, 1)])) == "STORED 5\n"
    expect not closes_within("yet to ask", 100ms)
    before = checkpoint()
    send_sigterm()
    expect before.exit_codes() == [0]
    expect checkpoint().at - before.at < 1000
  })
}
