// Who gives way when there's no room for a new client. A scene has no memory limit, so these tests
// serve connections as main does, but with only a few places.
import server/scenarios { write_bytes }
import server/wal
import ./catalog { Catalog }
import ./checkpoints
import ./mark { Mark, MarkState }
import ./samples { push_request, sample }

with scenarios

const places = 5

fn small_relay(max_per_address: Int?) -> u8 {
  var log = wal.open("data", "sets", _ => true) catch _ { return 1 }
  with wal.Wal = edit log, Mark = MarkState.new("data") {
    with Relay = relay.State.new(Catalog.new(), max_satellites: places, run_id: 7) {
      _ = tasks.cancel_when(() => serve(max_per_address), checkpoints.run_log)
    }
  }

  0
}

fn serve(max_per_address: Int?) -> Bool {
  listener.serve(
    "127.0.0.1",
    scenarios.port,
    listener.Options { ..options, max_connections: places, max_per_address },
    _ => {},
    connection => handle_connection(edit connection),
    send_goodbye,
  )
}

type Doing = nothing_yet | has_asked | sending_first_line | sending_sets

// A client that isn't recent has been doing the same for over five seconds.
data Client { doing: Doing, is_recent: Bool }

fn Client.is_idle(self) -> Bool { @doing is :nothing_yet | :has_asked and not @is_recent }

// How much of its push it has sent when the new clients come.
fn Client.bytes_sent(self) -> Size {
  match @doing {
    :nothing_yet | :has_asked => 0
    :sending_first_line => 3
    :sending_sets => 12
  }
}

fn push_of(client: Int) -> Text { push_request([sample(client + 1, 1, 1)]) }

fn send(connection: Str, text: Str) -> scenarios.Reply { write_bytes(connection, text, 200ms) }

test "a new client takes the place of one that's idle, and of no other" (
  clients: [Client; places],
) {
  // By default an Internet address gets half of the places. A scene has no such address.
  max_per_address: Int? = each(none, places / 2)
  scenarios.run(
    () => small_relay(max_per_address),
    () => {
      for is_recent in [false, true] {
        for i, client in clients {
          if client.is_recent != is_recent { continue }
          if client.doing is :has_asked {
            expect send("{i}", "PULL 9\n").bytes() == "NONE 9\nEND\n"
          }

          expect send("{i}", push_of(i)[..client.bytes_sent()]).bytes() == ""
        }

        if not is_recent { scenarios.wait(5s) }
      }

      // In a flood of clients that haven't sent a byte, all but the first three are turned away
      // late, to let in one that may.
      flood = List
        .filled_by(places, i => i)
        .filter(i => clients[i] == Client { doing: :nothing_yet, is_recent: true })
      turned_away = flood[min(3, flood.size)..]
      for i in 0..clients.count(client => client.is_idle()) + turned_away.size {
        expect send("new {i}", "PULL 9\n").bytes() == "NONE 9\nEND\n"
      }

      expect send("one too many", "PULL 9\n").bytes() == "ERROR busy\n"

      for i, client in clients {
        if client.is_idle() or turned_away.has(i) {
          last = send("{i}", "")
          expect last.is_closed()
            and last.bytes() == if client.is_idle() { "" } else { "ERROR busy\n" }
        } else {
          expect send("{i}", push_of(i)[client.bytes_sent()..]).bytes() == "STORED {i + 1}\n"
        }
      }
    },
  )
}
