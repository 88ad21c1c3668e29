// Reading requests, and when a connection is closed. src/talk.tests has who gives way to a new
// client.
import net
import server/scenarios { checkpoint, send_sigterm, set_disk_fault, wait, write_bytes }
import ../main { with_relay, with_relay_in_january }
import ../samples { first_of_7, push_request, Sample, sample }
import ./helpers/clients { call, pull, push, send, store }

with scenarios

test "a bad request closes the connection, and what follows it isn't run" {
  with_relay(() => {
    request = each(
      "HELLO",
      "",
      "PUSH",
      "PUSH 0",
      "PUSH 1001",
      "push 1",
      "PULL",
      "PULL 5 x",
      "SINCE",
      "SINCE 0 0",
      "PULL-TLE",
      "PULL-TLE J2345",
      "SINCE-TLE",
      "SINCE-TLE 0 0",
      "SINCE-TLE 0 7 J2345",
      "SINCE nonsense x",
      "SINCE 0 7 1000000000",
    )
    reply = write_bytes("stranger", "{request}\n{push_request([sample(5, 1, 1)])}", 1s)
    expect reply.bytes() == "ERROR bad-request\n" and reply.is_closed()
    expect push([sample(5, 1, 1)]) == "STORED 5\n"
  })
}

test "a push that's cut off, or has a line that's too long, stores none of its sets" {
  with_relay(() => {
    first_half = "PUSH 2\n{sample(5, 1, 1).lines()}"
    expect write_bytes("cut off", first_half, 1s).bytes() == ""
    scenarios.close("cut off")

    earlier_line = each("", "{sample(6, 1, 1).line_1()}\n")  // So either line of a set is too long.
    reply = write_bytes("wordy", "{first_half}{earlier_line}{"1".repeat(257)}\n", 1s)
    expect reply.bytes() == "ERROR line-too-long\n" and reply.is_closed()
    expect push([sample(5, 1, 1)]) == "STORED 5\n"
  })
}

fn read_to_end(client: net.Conn) -> List<u8> {
  var reply = List<u8>()
  while Net.read(client, edit reply, 64 << 10) is :ok(_) {}
  reply
}

test "a push whose last line has no ending isn't stored, though what came before it is answered" {
  with_relay_in_january(() => {
    // A scene's own connections can't close just their sending side.
    client = net.connect("127.0.0.1", scenarios.port)
    expect Net.write(client, "PULL 7\nPUSH 1\n{first_of_7.trim_suffix("\n")}") is :sent
    _ = Net.shutdown(client)
    expect read_to_end(client) == "NONE 7\nEND\n"
    expect pull("7") == "NONE 7\nEND\n"
  })
}

test "a set's line may have 256 bytes and no more, whatever its ending" {
  with_relay_in_january(() => {
    ending = each("\n", "\r\n")
    (too_long, longest) =
      (first_of_7.replace("x", "x".repeat(251)), first_of_7.replace("x", "x".repeat(250)))
    expect longest.lines()[1].size == 256
    expect call("tracker", "PUSH 1\n{too_long}".replace("\n", ending)) == "ERROR line-too-long\n"
    expect call("tracker", "PUSH 1\n{longest}".replace("\n", ending)) == "STORED 7\n"
    expect call("station", "PULL 7{ending}") == "{longest}END\n"
  })
}

test "a request's first line may have 16,384 bytes and no more, whatever its ending" {
  with_relay_in_january(() => {
    ending = each("\n", "\r\n")
    expect call("station", "PULL{" ".repeat(16_379)}8{ending}") == "NONE 8\nEND\n"
    expect call("station", "PULL{" ".repeat(16_380)}8{ending}") == "ERROR line-too-long\n"
  })
}

test "requests that are sent together are answered in order, each as soon as it can be" {
  with_relay(() => {
    set = sample(5, 1, 1)
    set_disk_fault(:slow(5s))
    expect write_bytes("client", "PULL 5\n{push_request([set])}", 1s).bytes() == "NONE 5\nEND\n"
    expect send("client", "PULL 5\n") == "STORED 5\n{set.lines()}END\n"
  })
}

// Listens for this long, and returns whether the relay has closed the connection by then.
fn closes_within(connection: Str, time: Duration) -> Bool {
  reply = write_bytes(connection, "", time)
  expect reply.bytes() == ""
  reply.is_closed()
}

test "a connection is closed after 10 minutes of silence, counted from its last request" {
  with_relay(() => {
    for _ in 0..2 {
      expect send("station", "PULL 5\n") == "NONE 5\nEND\n"
      expect not closes_within("station", 9m + 58s)
    }

    expect closes_within("station", 4s)
  })
}

test "a connection that never asks is closed after 10 minutes too" {
  with_relay(() => {
    expect not closes_within("station", 9m + 58s)
    expect closes_within("station", 4s)
  })
}

// Sends a push a piece at a time, 15 seconds apart, and holds back its last line.
fn trickle_for_45_seconds(set: Sample) {
  expect send("tracker", "PULL 5\n") == "NONE 5\nEND\n"
  for piece in ["PUSH", " 1\n", "{set.line_1()}\n"] {
    reply = write_bytes("tracker", piece, 15s)
    expect reply.bytes() == "" and not reply.is_closed()
  }
}

test "a request may take nearly a minute to arrive" {
  with_relay(() => {
    trickle_for_45_seconds(sample(5, 1, 1))
    expect not closes_within("tracker", 13s)
    expect send("tracker", "{sample(5, 1, 1).line_2()}\n") == "STORED 5\n"
  })
}

test "a request that takes over a minute closes the connection, though its bytes keep coming" {
  with_relay(() => {
    trickle_for_45_seconds(sample(5, 1, 1))
    expect not write_bytes("tracker", "2 5", 13s).is_closed()
    expect closes_within("tracker", 4s)
    expect pull("5") == "NONE 5\nEND\n"
  })
}

test "a client that reads none of a reply for a minute is closed, and not before" {
  with_relay(() => {
    store([sample(5, 1, 1)])

    // This is more than the network takes for a client that isn't reading.
    whole = sample(5, 1, 1).lines().repeat(1_000) + "END\n"
    client = net.connect("127.0.0.1", scenarios.port)
    expect Net.write(client, "PULL{" 5".repeat(1_000)}\n".repeat(10)) is :sent
    _ = Net.shutdown(client)

    stall = each(58s, 62s)
    wait(stall)
    expect (read_to_end(client) == whole.repeat(10)) == (stall < 1m)
  })
}

test "a shutdown doesn't wait for an idle client" {
  with_relay(() => {
    expect send("tracker", push_request([sample(5, 1, 1)])) == "STORED 5\n"
    expect not closes_within("yet to ask", 100ms)
    before = checkpoint()
    send_sigterm()
    expect before.exit_codes() == [0]
    expect checkpoint().at - before.at < 1000
  })
}
