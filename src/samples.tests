// Element sets for the tests. Nothing here calls the code that reads them.

fn check_digit(body: Str) -> Int {
  (body.bytes.sum(byte => Int(byte.to_digit(10) else 0)) + body.count("-")) % 10
}

pub fn with_check_digit(body: Str) -> Text { "{body} {check_digit(body)}" }

// The epoch is a day of January 2027.
pub data Sample { satellite: Int, day: Int, number: Int }

pub fn sample(satellite: Int, day: Int, number: Int) -> Sample { Sample { satellite, day, number } }

pub fn Sample.line_1(self) -> Text {
  with_check_digit("1 {@satellite} 2027-01-{@day.zero_pad(2)}T00:00:00Z {@number}")
}

pub fn Sample.line_2(self) -> Text { with_check_digit("2 {@satellite} 51.64 -0.{@day} {@number}") }

pub fn Sample.lines(self) -> Text { "{@line_1()}\n{@line_2()}\n" }

expect sample(7, 1, 1).lines() == "1 7 2027-01-01T00:00:00Z 1 4\n2 7 51.64 -0.1 1 8\n"

// A set for each of these satellites. A higher version advances both the epoch and the number.
pub fn sets_for(satellites: [Int], version: Int = 1) -> List<Sample> {
  satellites.map(each => sample(each, version, version))
}

pub fn from_to(first: Int, last: Int) -> List<Int> {
  List.filled_by(last - first + 1, i => first + i)
}

pub const twenty_sets: List<Sample> = sets_for(from_to(101, 120))

pub fn lines_of(sets: [Sample]) -> Text { sets.map(set => set.lines()).join("") }

pub fn push_request(sets: [Sample]) -> Text { "PUSH {sets.size}\n{lines_of(sets)}" }

// Satellite 7's first set, for the tests that go by its very bytes.
pub const first_of_7 = "1 7 2026-01-01T00:00:00Z 1 3\n2 7 x 9\n"

// A standard set.
pub data Tle { line_1: Text, line_2: Text }

pub const set_a = Tle {
  line_1: "1 25544U 98067A   08264.51782528 -.00002182  00000-0 -11606-4 0  2927",
  line_2: "2 25544  51.6416 247.4627 0006703 130.5360 325.0288 15.72125391563537",
}

pub const set_b = Tle {
  line_1: "1 J2345U          26365.99999999  .00000000  00000+0  00000+0 0    76",
  line_2: "2 J2345   0.0412  75.1000 0001500   9.0000 360.0000  1.00270000   123",
}

pub const a_in_own_form = "1 25544 2008-09-20T12:25:40.104192Z 292 8\n"
  + "2 25544 51.6416 247.4627 0006703 130.5360 325.0288 15.72125391 56353 -.00002182 00000-0 -11606-4 2\n"

pub const b_in_own_form = "1 182345 2026-12-31T23:59:59.999136Z 7 0\n"
  + "2 182345 0.0412 75.1000 0001500 9.0000 360.0000 1.00270000 12 .00000000 00000+0 00000+0 2\n"

pub fn Tle.lines(self) -> Text { "{@line_1}\n{@line_2}\n" }

// Writes over a line from this column on, counting from 1, and makes its check digit right again.
pub fn Tle.with_text(self, line: Int, column: Int, text: Str) -> Tle {
  was = if line == 1 { @line_1 } else { @line_2 }
  body = was[..column - 1] + text + was[column - 1 + text.size..was.size - 1]
  changed = "{body}{check_digit(body)}"
  if line == 1 { Tle { ..self, line_1: changed } } else { Tle { ..self, line_2: changed } }
}

pub fn Tle.with_satellite(self, satellite: Str) -> Tle {
  @with_text(1, 3, satellite).with_text(2, 3, satellite)
}

pub fn Tle.with_epoch(self, epoch: Str) -> Tle { @with_text(1, 19, epoch) }

pub fn Tle.with_number(self, number: Str) -> Tle { @with_text(1, 65, number) }

// A reply without the point at its end, and that point. A station only ever hands a point back.
pub fn split_point(reply: Str) -> (Text, Text?) {
  last_line = reply.lines().last() else ""
  ["END" | "MORE", point] = last_line.split(' ').list() else return (reply, none)
  expect 1 <= point.size <= 64 and point.bytes.all(byte => byte is '!'..='~')
  (reply.trim_suffix(" {point}\n") + "\n", point)
}
