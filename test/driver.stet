// What the scripts use to start the built relay and talk to it. Each script runs in an empty
// folder, with the program's path in PROGRAM and a free port in PORT.
import conns { Conns }
import exec
import io
import net
import tasks

pub const sets_per_push = 1_000

pub fn check(holds: Bool, what: Str) {
  if not holds { panic("expected that {what}") }
}

// ## Starting and stopping

pub fn relay_command(port: net.Port) -> exec.Command {
  program = Env.get("PROGRAM") else panic("PROGRAM isn't set")
  exec.any_program(program, ["--listen", "127.0.0.1:{port}", "--data", "data"])
}

// The memory limit is written as in README.md, such as "32M". With none, it's the machine's.
fn settings_for(memory: Str?) -> List<exec.EnvVar> {
  if memory is some(limit) { [exec.any_env("STET_MEMORY", limit)] } else { [] }
}

pub fn start_relay(port: net.Port, memory: Str?) -> exec.Child {
  how = exec.Start { output: :pipe, error: :inherit, settings: settings_for(memory) }
  :started(relay) = exec.start(relay_command(port), how) else panic("the relay didn't start")
  check(Exec.stream(relay, :output)?.next() is not none, "the relay says that it's listening")
  relay
}

pub fn stop(relay: exec.Child) {
  check(exec.stop(relay, :term, 30s) is :exited(0), "the relay stops cleanly")
}

pub fn kill(relay: exec.Child) { _ = exec.stop(relay, :kill, 10s) }

// The next relay then begins with no sets.
pub fn stop_and_remove_data(relay: exec.Child) {
  stop(relay)
  io.remove_tree("data")
}

// Expects a start to exit with 5, and to say that this many satellites need so many megabytes.
pub fn check_too_little_memory(
  port: net.Port,
  memory: Str,
  count: Int,
  needed: Int,
  timeout: Duration,
) {
  ended =
    exec.run(relay_command(port), exec.Start { settings: settings_for(memory) }, timeout: timeout)
  check(ended.code() == 5, "the exit code is 5")
  check(ended.unchecked_output.is_empty(), "the relay doesn't say that it's listening")
  said = ended.error.utf8_lossy()
  check(said.contains(" {count} ") and said.contains("={needed}M"), "it says what it needs: {said}")
}

// ## Sets

pub const longest_line = 256

pub fn with_check_digit(body: Str) -> Text {
  sum = body.bytes.sum(byte => Int(byte.to_digit(10) else 0)) + body.count("-")
  "{body}{sum % 10}\n"
}

fn line(body: Str, min_size: Size) -> Text {
  with_check_digit("{body.pad_end(max(min_size - 2, 0))} ")
}

// A higher version advances the set. Each line is padded with spaces to `line_size`.
pub fn padded_set(satellite: Int, version: Int, line_size: Size = 0) -> Text {
  line("1 {satellite} 2026-01-0{version}T00:00:00Z {version}", line_size)
    + line("2 {satellite} -0.{version}", line_size)
}

// The first 100,000 satellites have the longest lines allowed.
pub fn set(satellite: Int, version: Int) -> Text {
  padded_set(satellite, version, if satellite <= 100_000 { longest_line } else { 0 })
}

pub fn for_a_thousand(first: Int, text: fn(Int) -> Text) -> Text {
  List.filled_by(sets_per_push, i => text(first + i)).join("")
}

pub fn first_satellites(count: Size) -> List<Int> { List.filled_by(count, i => i + 1) }

// ## Requests

// Sends each request on a connection of its own, all at once, and returns the replies.
pub fn exchange(port: net.Port, requests: [Text]) -> List<Text> {
  var clients = Conns<Int>.new(conns.Limits {
    max_unsent_bytes: 1 << 20,
    max_connections: requests.size,
    idle_timeout: 60s,
    write_timeout: 60s,
  })

  for i, request in requests {
    check(clients.add(i, net.connect("127.0.0.1", port)), "there's room for each client")
    check(clients.send(i, request) is :queued, "the request is sent")
    clients.shutdown(i)
  }

  var replies = List.filled(requests.size, List<u8>())
  while not clients.is_empty() {
    clients.wait()
    while clients.next() is some(event) {
      if event is :data(i, bytes) { replies[i].extend(bytes) }
    }
  }

  replies.map(reply => reply.utf8_lossy())
}

pub fn ask(port: net.Port, request: Text) -> Text { exchange(port, [request])[0] }

// Sends on a connection that stays open.
pub fn send(client: net.Conn, text: Str) {
  check(Net.write(client, text) is :sent, "the request is sent")
}

// Reads this many lines, or all that come before the connection is closed.
pub fn receive(client: net.Conn, lines: Size) -> Text {
  var reply = List<u8>()
  while reply.count(byte => byte == '\n') < lines
    and tasks.limit_waits(30s, () => Net.read(client, edit reply, 64 << 10)) is :ok(_) {}
  reply.utf8_lossy()
}

// Pushes a set for each of these satellites, and expects all to be stored.
pub fn store(port: net.Port, satellites: [Int], set_for: fn(Int) -> Text) {
  for batch in satellites.chunks(sets_per_push) {
    reply = ask(port, "PUSH {batch.size}\n{batch.map(set_for).join("")}")
    check(reply == batch.map(each => "STORED {each}\n").join(""), "every set is stored")
  }
}

// A reply to SINCE or SINCE-TLE.
pub data Page { sets: Text, has_more: Bool, point: Text }

pub fn page_since(port: net.Port, point: Str, request: Str = "SINCE") -> Page {
  read_page(ask(port, "{request} {point}\n"))
}

pub fn read_page(reply: Str) -> Page {
  last_line = reply.lines().last() else panic("no reply")
  [ending, next] = last_line.words().list() else panic("the reply ended with {last_line}")
  check(ending == "END" or ending == "MORE", "a page ends with END or MORE")
  Page { sets: reply.trim_suffix("{last_line}\n"), has_more: ending == "MORE", point: next }
}

// Follows SINCE or SINCE-TLE from 0 to the end, and returns the last point.
pub fn follow_to_end(port: net.Port, request: Str, on_page: fn(Page)) -> Text {
  var point = "0"
  loop {
    page = page_since(port, point, request)
    on_page(page)
    point = page.point
    if not page.has_more { return point }
  }
}

// Pushes new satellites until one is refused. Returns those that were stored.
pub fn fill_until_refused(port: net.Port, line_size: Size) -> List<Int> {
  var stored = List<Int>()
  for first in 1..500_000 by sets_per_push {
    sets = for_a_thousand(first, each => padded_set(each, 1, line_size))
    answer = ask(port, "PUSH 1000\n{sets}")
    replies = answer.lines()
    check(replies.size == sets_per_push, "each set is answered")
    for i, reply in replies {
      satellite = first + i
      if reply == "STORED {satellite}" {
        stored.push(satellite)
      } else {
        check(reply == "REFUSED {satellite} satellite no-room", "a set is only refused for room")
      }
    }

    if stored.size < first - 1 + sets_per_push { return stored }
  }

  panic("no satellite was refused")
}
