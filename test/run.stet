// Checks the built relay at its full size, on real sockets and a real disk. A hundred trackers fill
// it with a million satellites, it's killed, and a station then has to get exactly those sets.
//
// This runs in an empty folder, with the program's path in PROGRAM and a free port in PORT.
import conns { Conns }
import exec
import net
import settings

const tracker_count = 100
const sets_per_push = 1_000
const satellite_count = 1_000_000

fn check(holds: Bool, what: Str) {
  if not holds { panic("expected that {what}") }
}

// The first 100,000 satellites have the longest lines allowed.
fn line(satellite: Int, body: Str) -> Text {
  sum = body.bytes.sum(byte => Int(byte.to_digit(10) else 0)) + body.count("-")
  "{body.pad_end(if satellite <= 100_000 { 254 } else { 0 })} {sum % 10}\n"
}

fn set(satellite: Int, version: Int) -> Text {
  line(satellite, "1 {satellite} 2027-01-0{version}T00:00:00Z {version}")
    + line(satellite, "2 {satellite} -0.{version}")
}

fn for_a_thousand(first: Int, text: fn(Int) -> Text) -> Text {
  List.filled_by(sets_per_push, i => text(first + i)).join("")
}

// Sends each request on a connection of its own, all at once, and returns the replies.
fn exchange(port: net.Port, requests: [Text]) -> List<Text> {
  var clients = Conns<Int>.new(conns.Limits {
    max_unsent_bytes: 1 << 20,
    max_connections: requests.size,
    idle_timeout: 60s,
    write_timeout: 60s,
  })

  for i, request in requests {
    check(clients.add(i, net.connect("127.0.0.1", port)), "there's room for each client")
    check(clients.send(i, request) is :queued, "the request is sent")
    clients.shutdown(i)
  }

  var replies = List.filled(requests.size, List<u8>())
  while not clients.is_empty() {
    clients.wait()
    while clients.next() is some(event) {
      if event is :data(i, bytes) { replies[i].extend(bytes) }
    }
  }

  replies.map(reply => reply.utf8_lossy())
}

fn ask(port: net.Port, request: Text) -> Text { exchange(port, [request])[0] }

fn fill(port: net.Port) {
  for start in 1..=satellite_count by tracker_count * sets_per_push {
    firsts = List.filled_by(tracker_count, i => start + i * sets_per_push)
    requests = firsts.map(first => "PUSH 1000\n" + for_a_thousand(first, each => set(each, 1)))
    for i, reply in exchange(port, requests) {
      check(reply == for_a_thousand(firsts[i], each => "STORED {each}\n"), "every set is stored")
    }
  }
}

// Satellite 1 is the only one that has been updated.
fn freshest(satellite: Int) -> Text {
  set(satellite, if satellite == 1 { 2 } else { 1 })
}

fn check_every_set(port: net.Port) {
  var seen = Set<Int>(), point = 0
  loop {
    reply = ask(port, "SINCE {point}\n")
    lines = reply.lines()
    for at in 0..lines.size - 1 by 2 {
      satellite = lines[at].words().get(1)?.to_int() else panic("no satellite in {lines[at]}")
      check("{lines[at]}\n{lines[at + 1]}\n" == freshest(satellite), "each set is the freshest")
      check(seen.add(satellite), "no set comes twice")
    }

    ending = lines.last() else panic("no reply")
    if ending == "END {satellite_count + 1}" { break }
    point = ending.strip_prefix("MORE ")?.to_int() else panic("the reply ended with {ending}")
  }

  check(seen.size == satellite_count, "no set is missing")
}

fn relay_command(port: net.Port) -> exec.Command {
  program = Env.get("PROGRAM") else panic("PROGRAM isn't set")
  exec.any_program(program, ["--listen", "127.0.0.1:{port}", "--data", "data"])
}

fn start_relay(port: net.Port) -> exec.Child {
  :started(relay) = exec.start(relay_command(port), exec.Start { output: :pipe, error: :inherit })
    else panic("the relay didn't start")
  check(Exec.stream(relay, :output)?.next() is not none, "the relay says that it's listening")
  relay
}

fn main() {
  port = settings.port("PORT") else panic("PORT isn't set")
  first_run = start_relay(port)
  fill(port)
  reply = ask(port, "PUSH 2\n{set(satellite_count + 1, 1)}{set(1, 2)}")
  check(reply == "REFUSED 1000001 satellite no-room\nSTORED 1\n", "a full relay takes only updates")
  check(
    exec.run(relay_command(0), timeout: 60s).code() == 3,
    "a second relay finds the data in use",
  )
  _ = exec.stop(first_run, :kill, 10s)

  second_run = start_relay(port)
  check_every_set(port)
  largest_pull = "PULL{for_a_thousand(1, each => " {each.zero_pad(9)}")}\n"
  for pulled in exchange(port, List.filled(tracker_count, largest_pull)) {
    check(pulled == for_a_thousand(1, freshest) + "END\n", "each station gets the sets it named")
  }

  check(exec.stop(second_run, :term, 30s) is :exited(0), "the relay stops cleanly")
}
