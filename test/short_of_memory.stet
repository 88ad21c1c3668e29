// Checks the built relay under a small memory limit, which a simulated scene doesn't have. It runs
// out of room for clients, and then for satellites, and has to go on serving those that it has.
import net
import settings
import tasks
import ./driver {
  ask, check, fill_until_refused, follow_to_end, for_a_thousand, page_since, receive, send, set,
  start_relay, stop, store,
}

// A limit allows one connection for each 4 MB.
const small_memory = "32M"
const max_clients = 8

const empty_reply = "NONE 1\nEND\n"

// Asks for a satellite that isn't held, and leaves the connection open.
fn pull_on(client: net.Conn) -> Text {
  send(client, "PULL 1\n")
  receive(client, lines: 2)
}

fn check_too_many_clients(port: net.Port) {
  var clients = List<net.Conn>()
  for _ in 0..max_clients {
    client = net.connect("127.0.0.1", port)
    check(pull_on(client) == empty_reply, "each client that fits is served")
    clients.push(client)
  }

  check(pull_on(net.connect("127.0.0.1", port)) == "ERROR busy\n", "one more is turned away")
  for client in clients {
    check(pull_on(client) == empty_reply, "the others are still served")
  }

  // It takes the relay a moment to see that they've gone.
  clients.clear()
  for _ in 0..100 {
    reply = pull_on(net.connect("127.0.0.1", port))
    if reply == empty_reply { return }
    check(reply == "ERROR busy\n", "a client is either served or told why not")
    _ = tasks.sleep(100ms)
  }

  panic("no client was served after the others had left")
}

fn check_too_many_satellites(port: net.Port) {
  stored = fill_until_refused(port, 0)
  check(stored.size == 32 * 1_024 / 3, "a satellite is taken for each 3 KB of the limit")
  before_updates = follow_to_end(port, "SINCE", _ => {})

  // The satellites that are held stay up to date, though their sets grow.
  store(port, stored, each => set(each, 2))

  updates = for_a_thousand(1, each => set(each, 2))
  check(
    ask(port, "PULL{for_a_thousand(1, each => " {each}")}\n") == "{updates}END\n",
    "there's room for the largest pull",
  )
  page = page_since(port, before_updates)
  check(page.sets == updates and page.has_more, "there's room for the largest page")
}

fn main() {
  port = settings.port("PORT") else panic("PORT isn't set")
  relay = start_relay(port, small_memory)
  check_too_many_clients(port)
  check_too_many_satellites(port)
  stop(relay)
}
