import ./samples { with_check_digit }

// These check digits were worked out without this module.
const station_1 = "1 25544 2027-01-07T08:15:30Z 4821 4"
const station_2 = "2 25544 51.6416 247.4627 0.0006703 130.5360 325.0288 15.72125391 -0.0000116 4"

test "a set is read from its two lines" {
  set = parse(station_1, station_2)
  expect set.satellite == 25544 and set.number == 4821
  expect set.epoch == Moment.from_seconds(1_799_309_730)
  expect set.line_1 == station_1 and set.line_2 == station_2
}

test has_right_check_digit {
  "12 3"    => true
  "12 4"    => false
  "-1 -2 5" => true
  "-1 -2 3" => false
  "+a.99 8" => true
  "55 0"    => true
  "55 :"    => false
  ""        => false
}

test "any one digit that's changed is noticed" {
  line = each(station_1, station_2)
  for at, byte in line.bytes {
    for digit in "0123456789".bytes {
      if not byte.is_digit() or digit == byte { continue }
      var damaged = copy line.bytes
      damaged[at] = digit
      if line == station_1 {
        expect parse(damaged, station_2) fails Invalid { field: :check_digit_1 }
      } else {
        expect parse(station_1, damaged) fails Invalid { field: :check_digit_2 }
      }
    }
  }
}

// The field that's wrong in these lines, once each has been given the right check digit.
fn invalid_field(body_1: Str, body_2: Str) -> Field? {
  _ = parse(with_check_digit(body_1), with_check_digit(body_2)) catch e { return e.field }
  none
}

test invalid_field {
  "1 00005 2027-01-07T08:15:30.25+01:00 0", "2 5 x"       => none
  "1  999999999  2027-01-07T08:15:30Z 1", "2 999999999 x" => none
  "2 5 x", "1 5 2027-01-07T08:15:30Z 1"                   => :line_1
  "1 5 2027-01-07T08:15:30Z", "2 5 x"                     => :line_1
  "1 5 2027-01-07T08:15:30Z 1 1", "2 5 x"                 => :line_1
  "1\t5 2027-01-07T08:15:30Z 1", "2 5 x"                  => :line_1
  "1 5 2027-01-07T08:15:30Z 1", "2 5"                     => :line_2
  "1 5 2027-01-07T08:15:30Z 1", "2 5 x\rEND"              => :line_2
  "1 5 2027-01-07T08:15:30Z 1", "2 5 51°"                 => :line_2
  "1 5 2027-01-07T08:15:30Z 1", "2 6 x"                   => :satellite
  "1 0 2027-01-07T08:15:30Z 1", "2 0 x"                   => :satellite
  "1 1000000000 2027-01-07T08:15:30Z 1", "2 1000000000 x" => :satellite
  "1 5 2027-02-29T08:15:30Z 1", "2 5 x"                   => :epoch
  "1 5 2027-01-07T08:15:30 1", "2 5 x"                    => :epoch
  "1 5 2027-01-07T08:15:30Z -1", "2 5 x"                  => :number
  "1 5 2027-01-07T08:15:30Z 9223372036854775808", "2 5 x" => :number
}

test "the last digit of the elements can't stand in for a check digit" {
  line_1 = with_check_digit("1 5 2027-01-07T08:15:30Z 1")
  expect parse(line_1, "2 5 x 0.18") fails Invalid { field: :check_digit_2 }
}
