import ./samples { with_check_digit }

// These check digits were worked out without this module.
const station_1 = "1 25544 2027-01-07T08:15:30Z 4821 4"
const station_2 = "2 25544 51.6416 247.4627 0.0006703 130.5360 325.0288 15.72125391 -0.0000116 4"

test "a set is read from its two lines" {
  set = parse(station_1, station_2)
  expect set.satellite == 25544 and set.number == 4821
  expect set.epoch == Epoch { seconds: 1_799_309_730, micros: 0 }
  expect set.line_1 == station_1 and set.line_2 == station_2
}

// Otherwise a set that was saved before standard sets could stop the relay from starting.
test "a set in the relay's own form is never taken for a standard one, whatever is in column 8" {
  (indent, satellite) = (" ".repeat(each(0..8)), "9".repeat(each(1..=9)))
  line_1 = with_check_digit("{indent}1 {satellite} 2027-01-07T08:15:30Z 1")
  expect not parse(line_1, with_check_digit("2 {satellite} UCS UCS")).is_standard()
}

test has_right_check_digit {
  "12 3"    => true
  "12 4"    => false
  "-1 -2 5" => true
  "-1 -2 3" => false
  "+a.99 8" => true
  "55 0"    => true
  "55 :"    => false
  ""        => false
}

test "any one digit that's changed is noticed" {
  line = each(station_1, station_2)
  for at, byte in line.bytes {
    for digit in "0123456789".bytes {
      if not byte.is_digit() or digit == byte { continue }
      var damaged = copy line.bytes
      damaged[at] = digit
      if line == station_1 {
        expect parse(damaged, station_2) fails Invalid { field: :check_digit_1 }
      } else {
        expect parse(station_1, damaged) fails Invalid { field: :check_digit_2 }
      }
    }
  }
}
