// The whole relay answers as the plain one in src/model.tests does, through restarts, races and
// faults.
import concurrency_check
import tasks
import server/scenarios { set_disk_fault, wait }
import ../main { with_relay }
import ../model { Model, offer, Offers, Orbit, Request, Sent }
import ../samples { split_point }
import ./helpers/clients { call }
import ./helpers/machine { restart, Stop }

with scenarios

// ## One client

type Step = ask(Request) | stop(Stop)
type Steps = List<Step> where it.size <= 16

// A model of the relay, and the points that a client has been given, oldest first.
data Expected { plain: Model = Model {}, points: List<Text> = ["0"] }

fn Expected.check(edit self, steps: [Step]) {
  for step in steps {
    match step {
      :ask(request) => {
        sent = request.sent_with(@points)
        reply = call("client", sent.text())
        expect @plain.explains(sent, reply)
        if split_point(reply).1 is some(point) { @points.push(point) }
      }
      :stop(how) => restart(how)
    }
  }
}

// Gives the relay one set more than a page holds, with points after 1, 2, 1,000 and all of them. Of
// the satellites that generated requests name, 1 is then new and 2 is the oldest change.
fn fill_past_a_page() -> Expected {
  var expected = Expected {}
  for count in [1, 1, 998, 1] {
    first = expected.plain.history.size + 2
    sets =
      List.filled_by(count, i => Orbit { satellite: first + i, epoch: :before_1970, number: :zero })
    reply = call("tracker", "PUSH {count}\n{sets.map(set => set.lines()).join("")}")
    expect reply.count("STORED") == count
    expected.plain.history += sets
    expected.check([:ask(:follow)])
  }

  expected
}

test "the relay answers as the model does, through any restarts" (steps: Steps) {
  with_relay(() => {
    var expected = Expected {}
    mixed: Offers = [offer(1, :standard_next, :ten), offer(2, :afternoon, :huge)]
    expected.check(steps + [:ask(:follow), :ask(:since(0))])
    expected.check([:ask(:push(mixed)), :ask(:follow_tle), :ask(:pull_tle), :ask(:pull_both)])
  })
}

test "with more than a page of sets, it still answers as the model does" (steps: Steps, how: Stop) {
  with_relay(() => {
    var expected = fill_past_a_page()
    expected.check(steps)

    // The catalog changes, and the relay restarts, between a station's two pages.
    update: Offers = [offer(2, :next_week, :highest), offer(1, :last, :highest, :first)]
    expected.check([:ask(:since(0)), :ask(:push(update)), :stop(how), :ask(:follow)])
  })
}

// ## Several clients at once

type Exchange = concurrency_check.Call<Sent, Text>

fn points_given(exchanges: [Exchange]) -> List<Text> {
  exchanges.filter_map(exchange => split_point(try exchange.result).1)
}

// Runs one client for each list of requests, all at once. Each begins with these points. An
// exchange has no result if the relay couldn't give one.
fn run_clients(points: List<Text>, clients: [List<Request>]) -> List<Exchange> {
  timing = concurrency_check.Timing { gaps: [0s, 1ms, 150ms] }
  concurrency_check.merge(tasks.map_index(clients.size, i => {
    var exchanges = List<Exchange>()
    for request in clients[i] {
      next = request.sent_with(points + points_given(exchanges))
      exchanges.push(concurrency_check.call_or_unknown(next, timing, sent => {
        // A simulation may cancel this task, and a scene can't go on once its client is canceled.
        reply = tasks.uncanceled(forever, () => call("client-{i}", sent.text()))
        if reply == "" or reply == "ERROR unavailable\n" { none } else { some(reply) }
      }))
    }

    exchanges
  }))
}

// Each set of a push is judged by itself, so a crash may keep some and lose the others.
fn one_set_at_a_time(exchange: Exchange) -> List<Exchange> {
  :push(offers) = exchange.request.request else return [exchange]
  var parts = exchange.split(offers.map(each => Sent { request: :push([each]) }))
  if exchange.result is some(reply) {
    lines = reply.lines()
    expect lines.size == offers.size
    for i, line in lines { parts[i].result = "{line}\n" }
  }

  parts
}

fn is_refused_by_disk(exchange: Exchange) -> Bool {
  exchange.result is some(reply) and reply.contains(" storage unavailable\n")
}

fn is_answered(exchange: Exchange) -> Bool {
  exchange.result is not none and not is_refused_by_disk(exchange)
}

// The model isn't given a set that the disk refused, so that set mustn't be seen afterwards.
fn has_sequential_explanation(first: Model, exchanges: [Exchange]) -> Bool {
  violation = concurrency_check.find_violation(
    first,
    exchanges.flat_map(one_set_at_a_time).filter(part => not is_refused_by_disk(part)),
    (edit plain, exchange) => plain.explains(exchange.request, exchange.result else ""),
  )
  violation is none
}

type Requests = List<Request> where it.size <= 4

test "concurrent pushes and pulls have a sequential explanation" (
  first: Requests,
  second: Requests,
  third: Requests,
) {
  with_relay(() => {
    // A slow disk leaves time for other requests between storing a set and acknowledging it.
    set_disk_fault(:slow(200ms))
    exchanges = run_clients(
      ["0"],
      [first, [:push_one(1, :noon, :ten)] + second, third + [:pull_both, :follow]],
    )
    expect exchanges.all(is_answered)
    expect has_sequential_explanation(Model {}, exchanges)
  })
}

test "pages that race with pushes have a sequential explanation" (
  first: Requests,
  second: Requests,
) {
  with_relay(() => {
    filled = fill_past_a_page()
    set_disk_fault(:slow(200ms))
    update: Offers = [offer(2, :noon, :ten), offer(1, :noon, :ten, :second)]
    exchanges = run_clients(filled.points, [first, [:push(update)] + second, [:since(0), :follow]])
    expect exchanges.all(is_answered)
    expect exchanges.any(exchange => exchange.result is some(reply) and reply.contains("MORE"))
    expect has_sequential_explanation(filled.plain, exchanges)
  })
}

// Runs the clients under every kind of fault. After a power failure, it then asks for all the sets,
// and hands back each point that they were given, with the list that it was given for.
fn expect_explained_whatever_fails(first: Expected, clients: [List<Request>]) {
  during = simulate(() => run_clients(first.points, clients))

  wait(1m)
  restart(:power_cut)
  var after = run_clients(["0"], [[:follow, :follow]])
  for exchange in during {
    point = split_point(exchange.result else continue).1 else continue
    after += run_clients([point], [[exchange.request.request.next_time()]])
  }

  expect after.all(is_answered)
  expect has_sequential_explanation(first.plain, during + after)
}

test "whatever fails, racing trackers and a station still have a sequential explanation" {
  with_relay(() => expect_explained_whatever_fails(Expected {}, [
    [:push_one(1, :morning, :ten), :push_one(2, :morning, :nine)],
    [:push_one(1, :noon, :nine), :push_one(1, :afternoon, :huge)],
    [:pull_both, :follow, :follow],
  ]))
}

test "whatever fails, so do trackers and stations that use different forms" {
  with_relay(() => expect_explained_whatever_fails(Expected {}, [
    [:push_one(1, :standard_noon, :nine), :push_one(2, :standard_next, :ten)],
    [:push([offer(1, :just_after, :ten), offer(2, :noon, :nine)])],
    [:pull_tle, :follow_tle, :pull_both, :follow],
  ]))
}

test "whatever fails, so do pushes of several sets, wrong check digits and pages" {
  with_relay(() => expect_explained_whatever_fails(fill_past_a_page(), [
    [:push([offer(2, :noon, :nine), offer(2, :last, :highest, :first), offer(1, :noon, :ten)])],
    [:push([offer(1, :last, :highest, :second), offer(2, :just_after, :ten)])],
    [:since(0), :follow],
  ]))
}

test "whatever fails, so do stations that follow lists, and one that changes its list" {
  with_relay(() => expect_explained_whatever_fails(Expected {}, [
    [
      :push_one(1, :standard_noon, :nine),
      :push([offer(2, :noon, :nine), offer(1, :afternoon, :ten)]),
    ],
    [:follow_listed(:both), :follow_listed_tle(:both_respelled)],
    [:follow_listed(:two), :follow_listed(:two), :follow_listed(:both)],
  ]))
}
