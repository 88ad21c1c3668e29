// Fills the built relay with standard sets, which it then has to serve in both forms after a
// restart: as many as a small memory limit allows, and then one for every satellite that they can
// name.
import net
import settings
import ./driver {
  ask, check, exchange, first_satellites, follow_to_end, for_a_thousand, kill, read_page,
  sets_per_push, start_relay, stop_and_remove_data, store, with_check_digit,
}

const letters = "ABCDEFGHJKLMNPQRSTUVWXYZ"

// Every field is full, so that the set is as long as any in the relay's own form.
fn standard_set(satellite: Int) -> Text {
  first = satellite / 10_000
  field = (if first < 10 { "{first}" } else { copy letters[first - 10..first - 9] })
    + (satellite % 10_000).zero_pad(4)
  with_check_digit("1 {field}U 98067A   08264.51782528 -.00002182 -12345-6 -11606-4 0 9999")
    + with_check_digit("2 {field} 151.6416 247.4627 0006703 130.5360 325.0288 15.7212539156353")
}

fn in_own_form(satellite: Int) -> Text {
  elements = "151.6416 247.4627 0006703 130.5360 325.0288 15.72125391 56353"
  with_check_digit("1 {satellite} 2008-09-20T12:25:40.104192Z 9999 ")
    + with_check_digit("2 {satellite} {elements} -.00002182 -12345-6 -11606-4 ")
}

fn check_pages(port: net.Port, request: Str, satellites: [Int], lines: fn(Int) -> Text) {
  var served = 0
  _ = follow_to_end(port, request, page => {
    due = satellites[served..].first_items(sets_per_push)
    check(page.sets == due.map(lines).join(""), "{request} gives every set, in order")
    served += due.size
    check(page.has_more == (served < satellites.size), "only the last page ends in END")
  })
}

// The smaller limit allows eight clients.
fn check_largest_pulls(port: net.Port) {
  named = for_a_thousand(1, each => " {each.zero_pad(9)}")
  replies = exchange(port, List.filled(8, "PULL{named}\nPULL-TLE{named}\n"))
  expected = "{for_a_thousand(1, in_own_form)}END\n{for_a_thousand(1, standard_set)}END\n"
  check(replies.all(reply => reply == expected), "each station gets the forms that it asked for")
}

fn check_largest_lists(port: net.Port, request: Str, lines: fn(Int) -> Text) {
  named = for_a_thousand(1, each => " {each.zero_pad(9)}")
  for reply in exchange(port, List.filled(8, "{request} 0{named}\n")) {
    page = read_page(reply)
    check(page.sets == for_a_thousand(1, lines) and not page.has_more, "a list gets its sets")
  }
}

fn check_a_relay(port: net.Port, memory: Str, count: Size, is_full: Bool) {
  satellites = first_satellites(count)
  var relay = start_relay(port, memory)
  store(port, satellites, standard_set)
  if is_full {
    reply = ask(port, "PUSH 1\n{standard_set(count + 1)}")
    check(reply == "REFUSED {count + 1} satellite no-room\n", "there's no room for one more")
  }

  kill(relay)
  relay = start_relay(port, memory)
  check_largest_pulls(port)
  check_largest_lists(port, "SINCE-TLE", standard_set)
  check_largest_lists(port, "SINCE", in_own_form)
  check_pages(port, "SINCE-TLE", satellites, standard_set)
  check_pages(port, "SINCE", satellites, in_own_form)
  stop_and_remove_data(relay)
}

fn main() {
  port = settings.port("PORT") else panic("PORT isn't set")
  check_a_relay(port, "32M", count: 10_922, is_full: true)
  check_a_relay(port, "1G", count: 339_999, is_full: false)
}
