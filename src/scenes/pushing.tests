// Which sets are stored, and what a tracker and the log are told of the others.
import server/scenarios { checkpoint }
import ../main { with_relay, with_relay_in_january }
import ../samples { sample, with_check_digit }
import ./helpers/clients { call, pull, push, send }
import ./helpers/machine { restart, set_clock }

with scenarios

test "a set is stored only if both its epoch and its element number advance" {
  with_relay(() => {
    expect push([sample(5, 10, 10)]) == "STORED 5\n"
    for no_more in [9, 10] {
      expect push([sample(5, no_more, 11)]) == "REFUSED 5 epoch not-advanced\n"
      expect push([sample(5, 11, no_more)]) == "REFUSED 5 element-number not-advanced\n"
      expect push([sample(5, no_more, no_more)]) == "REFUSED 5 epoch,element-number not-advanced\n"
    }

    expect pull("5") == "{sample(5, 10, 10).lines()}END\n"
    expect push([sample(5, 11, 11)]) == "STORED 5\n"
  })
}

test "each set of a push is judged by itself, in order" {
  with_relay(() => {
    expect push([sample(5, 2, 2), sample(5, 1, 3), sample(6, 1, 1), sample(5, 3, 3)])
      == "STORED 5\nREFUSED 5 epoch not-advanced\nSTORED 6\nSTORED 5\n"
  })
}

fn push_bodies(body_1: Str, body_2: Str) -> Text {
  send("tracker", "PUSH 1\r\n{with_check_digit(body_1)}\r\n{with_check_digit(body_2)}\r\n")
}

test "satellites, epochs and numbers are compared by value, however they're spelled" {
  with_relay(() => {
    expect push_bodies("1 5 2027-01-07T08:00:00Z 9", "2 5 x") == "STORED 5\n"
    expect push_bodies("1 005 2027-01-07T09:00:00+01:00 10", "2 05 x")
      == "REFUSED 5 epoch not-advanced\n"
    expect push_bodies("1 5 2027-01-07T08:00:00.0000009Z 10", "2 5 x")
      == "REFUSED 5 epoch not-advanced\n"
    expect push_bodies("1 5 2027-01-07T08:00:00.000001Z 10", "2 5 x") == "STORED 5\n"
  })
}

test "an epoch may end in +0100 or +01, and is the same instant after a restart" {
  with_relay(() => {
    line_1 = "1 5 2027-01-07T09:00:00{each("+0100", "+01")} 1"
    expect push_bodies(line_1, "2 5 x") == "STORED 5\n"
    scenarios.close("tracker")
    restart(:killed)
    expect pull("5") == "{with_check_digit(line_1)}\n{with_check_digit("2 5 x")}\nEND\n"
    expect push_bodies("1 5 2027-01-07T08:00:00Z 2", "2 5 x") == "REFUSED 5 epoch not-advanced\n"
    expect push_bodies("1 5 2027-01-07T08:00:01Z 2", "2 5 x") == "STORED 5\n"
  })
}

test "a leap second is earlier than the second that follows it" {
  with_relay(() => {
    expect push_bodies("1 5 2017-01-01T00:00:00.2Z 1", "2 5 x") == "STORED 5\n"
    expect push_bodies("1 5 2016-12-31T23:59:60.7Z 2", "2 5 x") == "REFUSED 5 epoch not-advanced\n"

    expect push_bodies("1 6 2016-12-31T23:59:60.7Z 1", "2 6 x") == "STORED 6\n"
    expect push_bodies("1 6 2017-01-01T00:00:00.2Z 2", "2 6 x") == "STORED 6\n"
  })
}

test "a leap second may end June, in any time zone, but not September" {
  with_relay_in_january(() => {
    sets = [
      "1 7 2026-06-30T23:59:60Z 1 5",
      "1 7 2026-07-01T01:59:60.5+02:00 2 8",
      "1 7 2026-07-01T00:00:00Z 3 1",
      "1 7 2026-09-30T23:59:60Z 4 1",
    ].map(line_1 => "{line_1}\n2 7 x 9\n")
    expect call("tracker", "PUSH 4\n{sets.join("")}")
      == "STORED 7\nSTORED 7\nSTORED 7\nREFUSED 7 epoch invalid\n"
    expect pull("7") == "{sets[2]}END\n"
  })
}

test "a set with a mistyped year is refused, and doesn't block its satellite" {
  with_relay(() => {
    set_clock("2027-01-07T12:00:00Z")
    line_2 = "2 25544 51.64 8\n"
    mistyped = "1 25544 2072-01-06T00:00:00Z 10 2\n{line_2}"
    real = "1 25544 2027-01-06T12:00:00Z 11 6\n{line_2}"
    before = checkpoint()
    expect send("tracker", "PUSH 2\n{mistyped}{real}")
      == "REFUSED 25544 epoch too-far-ahead\nSTORED 25544\n"
    expect before.log_lines() == [
      `warn: push refused satellite="25544" field="epoch" problem="too-far-ahead" tracker="127.0.0.1"`,
    ]

    expect send("tracker", "PUSH 1\n{mistyped}") == "REFUSED 25544 element-number not-advanced\n"
    expect pull("25544") == "{real}END\n"

    expect push_bodies("1 5 2072-01-06T00:00:00Z x", "2 5 x")
      == "REFUSED 5 element-number invalid\n"
    expect push_bodies("1 5 2072-01-06T00:00:00Z 1", "2 5 x") == "REFUSED 5 epoch too-far-ahead\n"
    expect pull("5") == "NONE 5\nEND\n"
  })
}

test "a set with a wrong check digit is refused, and the connection goes on" {
  with_relay(() => {
    set = sample(5, 1, 1)
    (line_1, line_2) = (set.line_1(), set.line_2())
    expect send("tracker", "PUSH 1\n{line_1.replace("2027", "2028")}\n{line_2}\n")
      == "REFUSED 5 check-digit-1 invalid\n"
    expect send("tracker", "PUSH 1\n{line_1}\n{line_2.replace("-", "")}\n")
      == "REFUSED 5 check-digit-2 invalid\n"
    expect send("tracker", "PUSH 1\n\n\n") == "REFUSED ? check-digit-1 invalid\n"
    expect pull("5") == "NONE 5\nEND\n"
    expect push([set]) == "STORED 5\n"
  })
}

test "each refused set is logged, with its satellite and the field that failed" {
  with_relay(() => {
    before = checkpoint()
    _ = push([sample(5, 2, 2), sample(5, 2, 3), sample(5, 3, 2), sample(5, 1, 1), sample(6, 32, 1)])
    _ = send("tracker", "PUSH 2\n1 7 0\n2 7 0\n1 x=y 0\n\n")
    refusals = [
      `satellite="5" field="epoch" problem="not-advanced"`,
      `satellite="5" field="element-number" problem="not-advanced"`,
      `satellite="5" field="epoch,element-number" problem="not-advanced"`,
      `satellite="6" field="epoch" problem="invalid"`,
      `satellite="7" field="check-digit-1" problem="invalid"`,
      `satellite="?" field="check-digit-1" problem="invalid"`,
    ]
    expect before.log_lines()
      == refusals.map(fields => "warn: push refused {fields} tracker=\"127.0.0.1\"")
  })
}
