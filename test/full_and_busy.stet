// A relay has to go on serving every satellite that it took, whatever sets follow. This fills one
// under each of several memory limits. Then as many clients as it allows all push and pull at once,
// with sets of drawn sizes in a drawn order, through its checkpoints and a kill.
import net
import random
import settings
import ./driver {
  check, exchange, fill_until_refused, kill, longest_line, padded_set, sets_per_push, start_relay,
  stop_and_remove_data,
}

// A limit allows one connection for each 4 MB.
table Limit | memory: Str | max_clients: Size {
  smallest  | "16M"       | 4
  small     | "32M"       | 8
  medium    | "64M"       | 16
}

data Exchange { request: Text, reply: Text }

// Replaces these satellites' sets, and pulls the new ones.
fn update(satellites: [Int], version: Int, line_size: fn() -> Size) -> Exchange {
  sets = satellites.map(each => padded_set(each, version, line_size())).join("")
  Exchange {
    request: "PUSH {satellites.size}\n{sets}PULL{satellites.map(each => " {each}").join("")}\n",
    reply: satellites.map(each => "STORED {each}\n").join("") + "{sets}END\n",
  }
}

fn check_all_answered(port: net.Port, exchanges: [Exchange], client_count: Size) {
  for batch in exchanges.chunks(client_count) {
    for i, reply in exchange(port, batch.map(each => each.request)) {
      check(reply == batch[i].reply, "each update is stored and served")
    }
  }
}

fn check_a_full_relay(port: net.Port, limit: Limit, first_line_size: Size) {
  Log.line("{limit.memory}, filled with lines padded to {first_line_size} bytes")
  var rng = random.new(Int(limit) + first_line_size), relay = start_relay(port, limit.memory)
  var satellites = fill_until_refused(port, first_line_size)
  check(satellites.size > sets_per_push, "the relay takes some satellites")

  version_of_kill = rng.between(2, 7)
  for version in 2..=8 {
    rng.shuffle(edit satellites)
    shortest = if rng.chance(0.5) { longest_line } else { rng.below(longest_line) }
    exchanges = satellites.chunks(sets_per_push).map(some_of_them => {
      update(some_of_them, version, () => rng.between(shortest, longest_line))
    })

    check_all_answered(port, exchanges, limit.max_clients)

    if version == version_of_kill {
      kill(relay)
      relay = start_relay(port, limit.memory)
    }
  }

  stop_and_remove_data(relay)
}

fn main() {
  port = settings.port("PORT") else panic("PORT isn't set")
  for limit in Limit.all {
    for first_line_size in [longest_line, 100, 0] {
      check_a_full_relay(port, limit, first_line_size)
    }
  }
}
