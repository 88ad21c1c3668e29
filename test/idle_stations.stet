// Checks who gives way when the built relay has no room for another connection.
import net
import settings
import tasks
import ./driver {
  ask, check, first_satellites, for_a_thousand, padded_set, read_page, receive, send, set,
  start_relay, stop_and_remove_data, store,
}

// README.md says that this allows 64 connections.
const memory = "256M"
const max_clients = 64

fn is_closed(client: net.Conn) -> Bool {
  var sent = List<u8>()
  outcome = tasks.limit_waits(10ms, () => Net.read(client, edit sent, 100))
  check(sent.is_empty(), "nothing more is sent to a station")
  outcome is not :timed_out
}

fn connect(port: net.Port, count: Size) -> List<net.Conn> {
  List.filled_by(count, _ => net.connect("127.0.0.1", port))
}

fn check_idle_stations(port: net.Port, count: Size) {
  store(port, [7], each => padded_set(each, 1))
  stations = connect(port, count)
  points = stations.map(station => {
    send(station, "SINCE 0 7\n")
    read_page(receive(station, 3)).point
  })

  _ = tasks.sleep(7s)
  check(ask(port, "PUSH 1\n{padded_set(7, 2)}") == "STORED 7\n", "a tracker gets in")
  closed = List.filled_by(count, i => i).filter(i => is_closed(stations[i]))
  check(closed.size == count + 1 - max_clients, "a station gives way only if there's no room")
  for i in closed {
    page = read_page(ask(port, "SINCE {points[i]} 7\n"))
    check(page.sets == padded_set(7, 2) and not page.has_more, "it goes on from its point")
  }
}

// Calls `step` once a second, while these stations each ask as often. A new client that comes in
// the ninth second has to be turned away.
fn keep_busy(port: net.Port, stations: [net.Conn], step: fn(Int)) {
  for second in 0..10 {
    for station in stations {
      send(station, "PULL 7777\n")
      check(receive(station, 2) == "NONE 7777\nEND\n", "each busy station is served")
    }

    step(second)
    if second == 8 {
      check(receive(net.connect("127.0.0.1", port), 1) == "ERROR busy\n", "nobody gives way")
    }

    _ = tasks.sleep(1s)
  }
}

fn check_slow_push(port: net.Port) {
  stations = connect(port, max_clients - 1)
  tracker = net.connect("127.0.0.1", port)
  sets = List.filled_by(5, i => padded_set(i + 1, 1)).join("")
  send(tracker, "PUSH 5\n")
  keep_busy(port, stations, second => send(tracker, "{sets.lines()[second]}\n"))
  check(
    receive(tracker, 5) == "STORED 1\nSTORED 2\nSTORED 3\nSTORED 4\nSTORED 5\n",
    "a slow push is stored",
  )
}

fn check_slow_reader(port: net.Port) {
  store(port, first_satellites(1_000), each => set(each, 1))
  sets = for_a_thousand(1, each => set(each, 1))
  stations = connect(port, max_clients - 1)
  reader = net.connect("127.0.0.1", port)
  send(reader, "PULL{for_a_thousand(1, each => " {each}")}\n")

  var begun = List<u8>()
  keep_busy(port, stations, _ => {
    check(tasks.limit_waits(30s, () => Net.read(reader, edit begun, 10_000)) is :ok(_), "it comes")
  })

  rest = receive(reader, 2_001 - begun.count(byte => byte == '\n'))
  check(begun.utf8_lossy() + rest == "{sets}END\n", "a slow reader gets its whole reply")
}

fn on_a_new_relay<E>(port: net.Port, case: fn() fails E) {
  relay = start_relay(port, memory)
  case()
  stop_and_remove_data(relay)
}

fn main() {
  port = settings.port("PORT") else panic("PORT isn't set")
  on_a_new_relay(port, () => check_slow_push(port))
  on_a_new_relay(port, () => check_slow_reader(port))
  on_a_new_relay(port, () => check_idle_stations(port, max_clients - 1))
  on_a_new_relay(port, () => check_idle_stations(port, max_clients))
}
