// Pushing standard sets, and asking for sets in either form.
import server/scenarios { checkpoint, wait, write_bytes }
import ../main { with_relay_in_january }
import ../samples { a_in_own_form, b_in_own_form, first_of_7, set_a, set_b, Tle, with_check_digit }
import ./helpers/clients { call, pull, push_standard, since }
import ./helpers/machine { restart, Stop }

with scenarios

fn expect_a_is_served() {
  expect pull("25544 43013", :tle) == "{set_a.lines()}NONE 43013\nEND\n"
  expect since("0", :tle).text == "{set_a.lines()}END\n"
  expect pull("25544") == "{a_in_own_form}END\n"
  expect since("0").text == "{a_in_own_form}END\n"
}

test "a standard set is stored, is the same set in either form, and lasts through restarts" {
  with_relay_in_january(() => {
    expect push_standard([set_a]) == "STORED 25544\n"
    expect_a_is_served()
    for lines in [a_in_own_form, set_a.lines()] {
      expect call("tracker", "PUSH 1\n{lines}")
        == "REFUSED 25544 epoch,element-number not-advanced\n"
    }

    restart(:killed)
    expect_a_is_served()
    wait(2h)
    restart(:terminated)
    expect_a_is_served()
  })
}

test "a standard set's satellite may have a letter, or leading zeros or spaces" {
  with_relay_in_january(() => {
    expect push_standard([set_b]) == "STORED 182345\n"
    expect pull("182345", :tle) == "{set_b.lines()}END\n"
    expect pull("182345") == "{b_in_own_form}END\n"

    expect push_standard([set_a.with_satellite("Z9999")]) == "STORED 339999\n"
    expect push_standard([set_a.with_text(1, 3, "00005").with_text(2, 3, "    5")]) == "STORED 5\n"
    for satellite in ["I0001", "00000"] {
      expect push_standard([set_a.with_satellite(satellite)]) == "REFUSED ? satellite invalid\n"
    }
  })
}

test "a standard set's epoch is a day of a year from 1957 to 2056" {
  with_relay_in_january(() => {
    shown = [
      ("57277.81000000", "1957-10-04T19:26:24.000000Z"),
      ("00366.50000000", "2000-12-31T12:00:00.000000Z"),
      ("24 60.00000000", "2024-02-29T00:00:00.000000Z"),
      ("69365.99999999", "1969-12-31T23:59:59.999136Z"),
    ]

    for i, (written, epoch) in shown {
      satellite = i + 1
      expect push_standard([set_a.with_satellite(satellite.zero_pad(5)).with_epoch(written)])
        == "STORED {satellite}\n"
      expect pull("{satellite}").lines()[0] == with_check_digit("1 {satellite} {epoch} 292")
    }

    for epoch in ["26366.00000000", "26000.50000000"] {
      expect push_standard([set_a.with_epoch(epoch)]) == "REFUSED 25544 epoch invalid\n"
    }

    expect push_standard([set_a.with_epoch("56001.00000000")])
      == "REFUSED 25544 epoch too-far-ahead\n"
  })
}

test "a faulty standard set is refused and logged, with its satellite and the field that failed" {
  with_relay_in_january(() => {
    faults = [
      ("check-digit-1", Tle { ..set_a, line_1: set_a.line_1[..68] + "8" }),
      ("line-1", Tle { ..set_a, line_1: set_a.line_1.replace("98067A ", "98067A") }),
      ("line-2", set_a.with_text(2, 27, "O006703")),
      ("line-2", set_a.with_text(2, 9, "51.6416 ")),
      ("line-2", Tle { ..set_a, line_2: "2 25544 51.64 8" }),
      ("satellite", set_a.with_text(2, 3, "25545")),
      ("element-number", set_a.with_number("    ")),
      ("elements", set_a.with_text(2, 9, "180.0001")),
      ("elements", set_a.with_text(2, 53, " 0.00000000")),
    ]

    before = checkpoint()
    expect push_standard(faults.map(((_, set)) => set))
      == faults.map(((field, _)) => "REFUSED 25544 {field} invalid\n").join("")
    expect before.log_lines() == faults.map(((field, _)) => {
      "warn: push refused satellite=\"25544\" field=\"{field}\" problem=\"invalid\" tracker=\"127.0.0.1\""
    })

    expect pull("25544") == "NONE 25544\nEND\n"
    expect pull("25544", :tle) == "NONE 25544\nEND\n"
    expect push_standard([set_a.with_text(2, 9, "180.0000")]) == "STORED 25544\n"
  })
}

test "a standard set's check digits are its lines' last characters, and are looked at first" {
  with_relay_in_january(() => {
    expect push_standard([
      Tle { ..set_b, line_1: set_b.line_1 + " " },
      Tle { line_1: "1 J2345U 4", line_2: set_b.line_2[..68] + "4" },
      Tle { line_1: "1 J2345U 5", line_2: set_b.line_2[..68] + "4" },
      Tle { ..set_b, line_1: "1 J2345U 5" },
    ])
      == ["check-digit-1", "check-digit-1", "check-digit-2", "line-1"]
        .map(field => "REFUSED 182345 {field} invalid\n")
        .join("")
  })
}

test "a name line is taken for a set's first line, and the last line for a bad request" {
  with_relay_in_january(() => {
    reply = write_bytes("tracker", "PUSH 1\nISS (ZARYA)\n{set_a.lines()}", 1s)
    expect reply.bytes() == "REFUSED ? check-digit-1 invalid\nERROR bad-request\n"
    expect reply.is_closed()
    expect pull("25544") == "NONE 25544\nEND\n"
  })
}

test "a set in either form replaces one in the other, and the older one is never served" {
  with_relay_in_january(() => {
    expect push_standard([set_a]) == "STORED 25544\n"
    line_2 = "2 25544 51.64 8\n"
    expect call("tracker", "PUSH 1\n1 25544 2008-09-20T12:25:40.104192Z 293 9\n{line_2}")
      == "REFUSED 25544 epoch not-advanced\n"
    expect call("tracker", "PUSH 1\n1 25544 2008-09-20T12:25:40.104193Z 293 0\n{line_2}")
      == "STORED 25544\n"
    expect pull("25544", :tle) == "NO-TLE 25544\nEND\n"
    restart(each(Stop.all))
    expect pull("25544", :tle) == "NO-TLE 25544\nEND\n"

    expect push_standard([set_a.with_epoch("08264.51782529")])
      == "REFUSED 25544 element-number not-advanced\n"
    newer = Tle {
      ..set_a,
      line_1: "1 25544U 98067A   08264.51782529 -.00002182  00000-0 -11606-4 0  2940",
    }

    expect push_standard([newer]) == "STORED 25544\n"
    expect pull("25544", :tle) == "{newer.lines()}END\n"
    expect pull("25544").lines()[0] == "1 25544 2008-09-20T12:25:40.105056Z 294 0"
  })
}

test "one push may mix both forms, and each kind of SINCE gives its own" {
  with_relay_in_january(() => {
    expect call("tracker", "PUSH 3\n{set_a.lines()}{first_of_7}{set_b.lines()}")
      == "STORED 25544\nSTORED 7\nSTORED 182345\n"
    standard = since("0", :tle)
    point = standard.point()
    expect standard.text == "{set_a.lines()}NO-TLE 7\n{set_b.lines()}END\n"
    expect since("0").text == "{a_in_own_form}{first_of_7}{b_in_own_form}END\n"
    expect since(point).text == "END\n" and since(point).point() == point
    expect since("nonsense", :tle).text == "UNKNOWN-POINT\n"
  })
}

test "an older standard set, with a space in column 63, is stored and served" {
  with_relay_in_january(() => {
    set = Tle {
      line_1: "1 11801U          80230.29629788  .01431103  00000-0  14311-1      13",
      line_2: "2 11801  46.7916 230.4354 7318036  47.4722  10.4117  2.28537848    13",
    }

    expect push_standard([set.with_text(1, 63, "x")]) == "REFUSED 11801 line-1 invalid\n"
    expect push_standard([set]) == "STORED 11801\n"
    if each(false, true) { restart(each(Stop.all)) }
    expect pull("11801", :tle) == "{set.lines()}END\n"
    expect pull("11801")
      == "1 11801 1980-08-17T07:06:40.136832Z 1 9\n"
        + "2 11801 46.7916 230.4354 7318036 47.4722 10.4117 2.28537848 1 .01431103 00000-0 14311-1 9\n"
        + "END\n"
  })
}

test "a standard set's element number doesn't wrap after 9999" {
  with_relay_in_january(() => {
    later = set_a.with_epoch("08265.00000000")
    expect push_standard([set_a.with_number("9999"), later.with_number("   0")])
      == "STORED 25544\nREFUSED 25544 element-number not-advanced\n"
  })
}
