// Checks the built relay at its full size, on real sockets and a real disk. A hundred trackers fill
// it with a million satellites, it's killed, and a station then has to get exactly those sets.
import exec
import net
import settings
import ./driver {
  ask, check, check_too_little_memory, exchange, follow_to_end, for_a_thousand, kill, read_page,
  relay_command, set, sets_per_push, start_relay, stop,
}

const tracker_count = 100
const satellite_count = 1_000_000

// README.md says that this is enough for a million.
const enough_memory = "3G"

fn fill(port: net.Port) {
  for start in 1..=satellite_count by tracker_count * sets_per_push {
    firsts = List.filled_by(tracker_count, i => start + i * sets_per_push)
    requests = firsts.map(first => "PUSH 1000\n" + for_a_thousand(first, each => set(each, 1)))
    for i, reply in exchange(port, requests) {
      check(reply == for_a_thousand(firsts[i], each => "STORED {each}\n"), "every set is stored")
    }
  }
}

// Satellite 1 is the only one that has been updated.
fn freshest(satellite: Int) -> Text {
  set(satellite, if satellite == 1 { 2 } else { 1 })
}

fn check_every_set(port: net.Port) {
  var seen = Set<Int>()
  _ = follow_to_end(port, "SINCE", page => {
    lines = page.sets.lines()
    for at in 0..lines.size by 2 {
      satellite = lines[at].words().get(1)?.to_int() else panic("no satellite in {lines[at]}")
      check("{lines[at]}\n{lines[at + 1]}\n" == freshest(satellite), "each set is the freshest")
      check(seen.add(satellite), "no set comes twice")
    }
  })

  check(seen.size == satellite_count, "no set is missing")
}

// These satellites have the longest sets, and came in one push. The first was updated after all
// the others had been stored.
fn check_largest_lists(port: net.Port) {
  list = for_a_thousand(0, each => " {(1_000 - each).zero_pad(9)}")
  expected = List.filled_by(999, i => freshest(i + 2)).join("") + freshest(1)
  pages =
    exchange(port, List.filled(tracker_count, "SINCE 0{list}\n")).map(reply => read_page(reply))
  for page in pages {
    check(page.sets == expected and not page.has_more, "a list gets its sets in one page")
  }

  check(
    ask(port, "PUSH 2\n{set(500, 2)}{set(1_001, 2)}") == "STORED 500\nSTORED 1001\n",
    "both are stored",
  )
  next = read_page(ask(port, "SINCE {pages[0].point}{list}\n"))
  check(next.sets == set(500, 2), "a list then gets only its own changes")
  check(
    ask(port, "SINCE {next.point}\n") == "UNKNOWN-POINT\n",
    "its point isn't for every satellite",
  )
}

fn main() {
  port = settings.port("PORT") else panic("PORT isn't set")
  first_run = start_relay(port, enough_memory)
  fill(port)
  reply = ask(port, "PUSH 2\n{set(satellite_count + 1, 1)}{set(1, 2)}")
  check(reply == "REFUSED 1000001 satellite no-room\nSTORED 1\n", "a full relay takes only updates")
  check(
    exec.run(relay_command(0), timeout: 60s).code() == 3,
    "a second relay finds the data in use",
  )
  kill(first_run)

  check_too_little_memory(port, "16M", count: 1_000_000, needed: 2_930, timeout: 120s)

  second_run = start_relay(port, enough_memory)
  check_every_set(port)
  largest_pull = "PULL{for_a_thousand(1, each => " {each.zero_pad(9)}")}\n"
  for pulled in exchange(port, List.filled(tracker_count, largest_pull)) {
    check(pulled == for_a_thousand(1, freshest) + "END\n", "each station gets the sets it named")
  }

  check_largest_lists(port)
  stop(second_run)
}
