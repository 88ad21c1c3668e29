// Checks that the built relay won't start with more saved satellites than its memory limit allows,
// and that it then starts with all of them under the limit that it names.
import io
import net
import random
import settings
import ./driver {
  check, check_too_little_memory, first_satellites, follow_to_end, kill, longest_line, padded_set,
  page_since, start_relay, stop, stop_and_remove_data, store,
}

fn longest_set(satellite: Int, version: Int) -> Text {
  padded_set(satellite, version, longest_line)
}

fn longest_sets(satellites: [Int], version: Int) -> Text {
  satellites.map(each => longest_set(each, version)).join("")
}

// Returns the point at the end.
fn check_serves(port: net.Port, sets: Str) -> Text {
  var served = ""
  point = follow_to_end(port, "SINCE", page => served.add(page.sets))
  check(served == sets, "exactly the saved sets are served")
  point
}

fn check_one_too_many(port: net.Port) {
  fitting = first_satellites(10_922)
  var relay = start_relay(port, memory: none)
  store(port, fitting, each => longest_set(each, 1))
  stop(relay)

  relay = start_relay(port, "32M")
  point = check_serves(port, longest_sets(fitting, 1))
  stop(relay)

  relay = start_relay(port, "64M")
  store(port, [10_923], each => longest_set(each, 1))
  stop(relay)

  check_too_little_memory(port, "32M", count: 10_923, needed: 33, timeout: 20s)
  relay = start_relay(port, "33M")
  _ = check_serves(port, longest_sets(fitting + [10_923], 1))
  check(page_since(port, point).sets == longest_sets([10_923], 1), "an earlier point still works")
  stop_and_remove_data(relay)
}

// A limit allows one satellite for each 3 KB.
fn least_megabytes(count: Int) -> Int {
  var megabytes = 16
  while megabytes * 1_024 / 3 < count { megabytes += 1 }
  megabytes
}

// Grows a folder by drawn amounts, with replaced sets in its log, and ends each run by a kill or
// SIGTERM. Each limit then has to give either every set or the least limit that would.
fn check_drawn_sizes(port: net.Port) {
  var rng = random.new(1), count = 0, sets = ""
  counts = List.filled_by(5, _ => rng.between(5_462, 40_000)).sorted() + [100_000]
  for next_count in counts {
    var relay = start_relay(port, "512M")
    added = List.filled_by(next_count - count, i => count + 1 + i)
    count = next_count
    store(port, added.reversed(), each => longest_set(each, 1))
    store(port, added, each => longest_set(each, 2))
    sets += longest_sets(added, 2)
    if rng.chance(0.5) { stop(relay) } else { kill(relay) }

    needed = least_megabytes(count)
    for megabytes in [16, rng.between(16, needed - 1), needed - 1] {
      check_too_little_memory(port, "{megabytes}M", count, needed, timeout: 20s)
    }

    relay = start_relay(port, "{needed}M")
    _ = check_serves(port, sets)
    stop(relay)
  }

  io.remove_tree("data")
}

fn main() {
  port = settings.port("PORT") else panic("PORT isn't set")
  check_drawn_sizes(port)
  check_one_too_many(port)
}
