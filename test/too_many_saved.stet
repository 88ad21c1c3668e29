// Checks that the built relay won't start with more saved satellites than its memory limit allows,
// and that it then starts with all of them under the limit that it names.
import exec
import io
import net
import random
import settings
import ./driver {
  ask, check, latest_point, longest_line, padded_set, page_since, relay_command, sets_per_push,
  start_relay,
}

fn memory(megabytes: Int) -> List<exec.EnvVar> { [exec.any_env("STET_MEMORY", "{megabytes}M")] }

fn longest_sets(satellites: [Int], version: Int) -> Text {
  satellites.map(each => padded_set(each, version, longest_line)).join("")
}

fn store(port: net.Port, satellites: [Int], version: Int) {
  for batch in satellites.chunks(sets_per_push) {
    reply = ask(port, "PUSH {batch.size}\n{longest_sets(batch, version)}")
    check(reply == batch.map(each => "STORED {each}\n").join(""), "every set is stored")
  }
}

fn stop(relay: exec.Child) {
  check(exec.stop(relay, :term, 30s) is :exited(0), "the relay stops cleanly")
}

fn check_serves(port: net.Port, sets: Str) {
  var page = page_since(port, "0"), served = copy page.sets
  while page.has_more {
    page = page_since(port, page.point)
    served += page.sets
  }

  check(served == sets, "exactly the saved sets are served")
}

fn check_refuses_to_start(port: net.Port, megabytes: Int, count: Int, needed: Int) {
  ended = exec.run(relay_command(port), exec.Start { settings: memory(megabytes) }, timeout: 20s)
  check(ended.code() == 5, "the exit code is 5")
  check(ended.unchecked_output.is_empty(), "the relay doesn't say that it's listening")
  said = ended.error.utf8_lossy()
  check(said.contains(" {count} ") and said.contains("={needed}M"), "it says what it needs: {said}")
}

fn check_one_too_many(port: net.Port) {
  fitting = List.filled_by(10_922, i => i + 1)
  var relay = start_relay(port)
  store(port, fitting, 1)
  stop(relay)

  relay = start_relay(port, memory(32))
  check_serves(port, longest_sets(fitting, 1))
  point = latest_point(port)
  stop(relay)

  relay = start_relay(port, memory(64))
  store(port, [10_923], 1)
  stop(relay)

  check_refuses_to_start(port, 32, count: 10_923, needed: 33)
  relay = start_relay(port, memory(33))
  check_serves(port, longest_sets(fitting + [10_923], 1))
  check(page_since(port, point).sets == longest_sets([10_923], 1), "an earlier point still works")
  stop(relay)
  io.remove_tree("data")
}

// A limit allows one satellite for each 3 KB.
fn least_megabytes(count: Int) -> Int {
  var megabytes = 16
  while megabytes * 1_024 / 3 < count { megabytes += 1 }
  megabytes
}

// Grows a folder by drawn amounts, with replaced sets in its log, and ends each run by a kill or
// SIGTERM. Each limit then has to give either every set or the least limit that would.
fn check_drawn_sizes(port: net.Port) {
  var rng = random.new(1), count = 0, sets = ""
  counts = List.filled_by(5, _ => rng.between(5_462, 40_000)).sorted() + [100_000]
  for next_count in counts {
    var relay = start_relay(port, memory(512))
    added = List.filled_by(next_count - count, i => count + 1 + i)
    count = next_count
    store(port, added.reversed(), 1)
    store(port, added, 2)
    sets += longest_sets(added, 2)
    if rng.chance(0.5) { stop(relay) } else { _ = exec.stop(relay, :kill, 10s) }

    needed = least_megabytes(count)
    for megabytes in [16, rng.between(16, needed - 1), needed - 1] {
      check_refuses_to_start(port, megabytes, count, needed)
    }

    relay = start_relay(port, memory(needed))
    check_serves(port, sets)
    stop(relay)
  }

  io.remove_tree("data")
}

fn main() {
  port = settings.port("PORT") else panic("PORT isn't set")
  check_drawn_sizes(port)
  check_one_too_many(port)
}
