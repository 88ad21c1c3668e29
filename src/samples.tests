// Element sets for the tests. Nothing here calls the code that reads them.

pub fn with_check_digit(body: Str) -> Text {
  digits = body.bytes.sum(byte => Int(byte.to_digit(10) else 0))
  "{body} {(digits + body.count("-")) % 10}"
}

// The epoch is a day of January 2027.
pub data Sample { satellite: Int, day: Int, number: Int }

pub fn sample(satellite: Int, day: Int, number: Int) -> Sample { Sample { satellite, day, number } }

pub fn Sample.line_1(self) -> Text {
  with_check_digit("1 {@satellite} 2027-01-{@day.zero_pad(2)}T00:00:00Z {@number}")
}

pub fn Sample.line_2(self) -> Text { with_check_digit("2 {@satellite} 51.64 -0.{@day} {@number}") }

pub fn Sample.lines(self) -> Text { "{@line_1()}\n{@line_2()}\n" }

pub fn push_request(sets: [Sample]) -> Text {
  "PUSH {sets.size}\n{sets.map(set => set.lines()).join("")}"
}

// A reply without the point at its end, and that point. A station only ever hands a point back.
pub fn split_point(reply: Str) -> (Text, Text?) {
  last_line = reply.lines().last() else ""
  ["END" | "MORE", point] = last_line.split(' ').list() else return (reply, none)
  expect 1 <= point.size <= 64 and point.bytes.all(byte => byte is '!'..='~')
  (reply.trim_suffix(" {point}\n") + "\n", point)
}
