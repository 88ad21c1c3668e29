// Handles one connection: it reads each request, carries it out, and sends the reply.
import logging
import net
import tasks
import server/listener
import ./element_set
import ./protocol { Outcome, Request, SetCount }
import ./relay { Relay }
import ./syncing

// This has room for the most satellites that a request may name.
const max_request_size = 16 << 10

// How long a connection has to be silent between requests before it gives way to a new client. The
// listener takes this from the options only for a client that has never asked. For the others it
// has the same five seconds built in, so changing this wouldn't change theirs.
const gives_way_after = 5s

// README.md gives this much of the memory limit for each connection. The listener lets connections
// use only half of that limit, so each may hold half as much, which fits the largest request and
// its reply.
const memory_limit_per_connection = 4 << 20

pub const options: listener.Options = listener.Options {
  idle_timeout: 10m,
  request_read_timeout: 60s,
  write_timeout: 60s,
  shutdown_timeout: 4s,
  files_per_connection: 0,
  memory_per_connection: memory_limit_per_connection / 2,
  evict_when_full: :never,  // `wait_for_request` makes the one exception.
  first_byte_timeout_when_full: gives_way_after,
  // This turns off the listener's limit for each Internet address. No idle connection gives way to
  // a client that's over it, so a site's stations could shut out its tracker.
  behind_proxy: true,
  limits: tasks.Limits { cpu: :per_slice(10s), memory: 16 << 20 },
}

pub fn handle_connection(edit connection: listener.Connection) {
  loop {
    wait_for_request(edit connection)
    line = connection.read_line(max_request_size).utf8_lossy()

    // After a bad request there's no telling where the next one begins, so the connection ends.
    request = protocol.parse_request(line) else return connection.send("ERROR bad-request\n")
    unsaved = carry_out(edit connection, request) catch relay.NoPointsYet {} {
      return connection.send("ERROR unavailable\n")
    }

    reply = syncing.once_saved(unsaved) else return connection.send("ERROR unavailable\n")
    connection.send(reply)

    // Otherwise it would be held back while the next request waits for the disk.
    connection.flush()
  }
}

// Once this wait has lasted `gives_way_after`, a new client may take the connection's place. It's
// safe again from the request's first byte, however slowly the rest comes.
fn wait_for_request(edit connection: listener.Connection) {
  connection.mark_idle()  // A shutdown doesn't wait for a connection that is between requests.
  if connection.buffered_size() > 0 { return }

  began = Clock.monotonic()
  connection.evict_when_full = :any_idle
  connection.fill_buffer() catch :full {
    // The listener says :full of a client that has never asked, however long it has been idle.
    was_idle = Clock.monotonic() - began >= gives_way_after
    fail if was_idle { listener.EndReason.idle } else { listener.EndReason.full }
  }

  connection.evict_when_full = :never
}

fn carry_out(edit connection: listener.Connection, request: Request) -> Text {
  // A reply shows what the catalog answered during this request, and to the same question.
  claim if succeeds and request is :pull(satellites, form) {
    any Relay.pull(asked) returned sets {
      asked == satellites and protocol.is_pull_reply(result, satellites, sets, form)
    }
  }

  claim if succeeds and request is :since(some(point), scope, form) {
    any Relay.news_since(asked, asked_scope, max_changes) returned news {
      asked == point
        and asked_scope == scope
        and max_changes == 1_000
        and protocol.is_since_reply(result, news, form)
    }
  }

  claim if succeeds and request is :since(none, _, _) { result == "UNKNOWN-POINT\n" }

  claim if succeeds and request is :push(count) {
    any read_offers returned offers {
      any push_all(pushed) returned outcomes {
        offers.size == count
          and pushed == offers
          and result == outcomes.map(protocol.push_reply).join("")
      }
    }
  }

  // Asking changes no held set.
  claim if request is not :push(_) { Relay.push never called }

  // A push that's cut off stores none of its sets.
  claim if fails { Relay.push never called }

  match request {
    :push(count) => {
      outcomes = push_all(read_offers(edit connection, count))
      for outcome in outcomes { log_if_refused(outcome, connection) }
      outcomes.map(protocol.push_reply).join("")
    }
    :pull(satellites, form) => protocol.pull_reply(satellites, Relay.pull(satellites), form)
    :since(some(point), scope, form) =>
      protocol.since_reply(relay.ask_for_news(point, scope, protocol.max_sets), form)
    :since(none, _, form) => protocol.since_reply(none, form)
  }
}

// Two lines that a tracker sent as a set.
data Offer { line_1: List<u8>, line_2: List<u8> }

// Reads all of a push before any of it is stored, so that one that's cut off changes nothing.
fn read_offers(edit connection: listener.Connection, count: SetCount) -> List<Offer> {
  var offers = List<Offer>()
  for _ in 0..count {
    line_1 = connection.read_line(element_set.max_line_size)
    line_2 = connection.read_line(element_set.max_line_size)
    offers.push(Offer { line_1, line_2 })
  }

  offers
}

fn push_all(offers: [Offer]) -> List<Outcome> {
  claim before push(offer) { offers.get(push.calls.size) == offer }
  claim result.size == offers.size
  claim push.calls.size == offers.size
    and every i in 0..offers.size { push.calls[i].result == result[i] }

  offers.map(push)
}

fn push(offer: Offer) -> Outcome {
  // The catalog is offered each well-formed set, as it came, and has the last word on it.
  claim if element_set.is_well_formed(offer.line_1, offer.line_2) {
    any Relay.push(set) returned refusal {
      set.line_1.bytes == offer.line_1
        and set.line_2.bytes == offer.line_2
        and result == Outcome { satellite: set.satellite, refusal }
    }
  } else {
    Relay.push never called and result.refusal is some(:invalid(_))
  }

  set = element_set.parse(offer.line_1, offer.line_2) catch invalid {
    satellite = element_set.satellite_named_in(offer.line_1)
    return Outcome { satellite, refusal: :invalid(invalid.field) }
  }

  Outcome { satellite: set.satellite, refusal: Relay.push(set) }
}

fn log_if_refused(outcome: Outcome, connection: listener.Connection) {
  (field, problem) = protocol.explain(outcome.refusal else return)
  tracker: Text = if connection.address() is some(address) { "{address}" } else { "?" }
  logging.warn("push refused", [
    ("satellite", "{outcome.satellite_word()}"),
    ("field", "{field}"),
    ("problem", "{problem}"),
    ("tracker", "{tracker}"),
  ])
}

// The listener calls this whenever a connection ends, unless handle_connection returned normally.
pub fn send_goodbye(socket: net.Conn, reason: listener.EndReason) {
  claim before Net.write(_, sent) { sent == "ERROR busy\n" or sent == "ERROR line-too-long\n" }
  claim never uses network except [Net.write]

  match reason {
    :full => _ = Net.write(socket, "ERROR busy\n")
    :too_long => _ = Net.write(socket, "ERROR line-too-long\n")
    :draining | :idle | :stopped(_) | :closed | :aborted => {}
  }
}
