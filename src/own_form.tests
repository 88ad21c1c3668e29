import ./element_set { Field }
import ./samples { with_check_digit }

type Year = Int where 1 <= it <= 9998
type Month = Int where 1 <= it <= 12
type Day = Int where 1 <= it <= 31
type Hour = Int where 0 <= it <= 23
type Sixty = Int where 0 <= it <= 59
type Micros = Int where 0 <= it <= 999_999
type Offset = Int where -1439 <= it <= 1439  // in minutes east of UTC
type Number = Int where it >= 0

fn is_leap(year: Int) -> Bool { year % 4 == 0 and (year % 100 != 0 or year % 400 == 0) }

fn month_lengths(year: Int) -> List<Int> {
  [31, if is_leap(year) { 29 } else { 28 }, 31, 30, 31, 30, 31, 31, 30, 31, 30, 31]
}

// Counts from 1 January of the year 1, without the library that `parse` uses.
fn days_before(year: Int, month: Month, day: Int) -> Int {
  past = year - 1
  past * 365 + past / 4 - past / 100 + past / 400 + month_lengths(year)[..month - 1].sum() + day - 1
}

test "any satellite, epoch and element number are read as they were written" (
  satellite: Satellite,
  date: (Year, Month, Day),
  clock: (Hour, Sixty, Sixty, Micros),
  offset: Offset,
  number: Number,
) {
  ((year, month, day), (hour, minute, second, micros)) = (date, clock)
  sign = if offset < 0 { "-" } else { "+" }
  epoch = "{year.zero_pad(4)}-{month.zero_pad(2)}-{day.zero_pad(2)}"
    + "T{hour.zero_pad(2)}:{minute.zero_pad(2)}:{second.zero_pad(2)}.{micros.zero_pad(6)}"
    + "{sign}{(offset.abs() / 60).zero_pad(2)}:{(offset.abs() % 60).zero_pad(2)}"
  line_1 = with_check_digit("1 {satellite} {epoch} {number}")
  line_2 = with_check_digit("2 {satellite} x")
  if day > month_lengths(year)[month - 1] {
    expect element_set.parse(line_1, line_2) fails Invalid { field: :epoch }
    return
  }

  days = days_before(year, month, day) - days_before(1970, 1, 1)
  seconds = ((days * 24 + hour) * 60 + minute - offset) * 60 + second
  set = element_set.parse(line_1, line_2)
  expect set.satellite == satellite and set.number == number
  expect set.epoch == Epoch { seconds, micros }
}

// The instant that a set with this epoch is judged by, or none if the set is refused.
fn epoch_in_utc(epoch: Str) -> Text? {
  set = element_set.parse(with_check_digit("1 5 {epoch} 1"), with_check_digit("2 5 x")) catch _ {
    return none
  }

  second = Moment.from_seconds(set.epoch.seconds)
  if set.epoch.micros == 0 { "{second}" } else { "{second} + {set.epoch.micros} us" }
}

// RFC 3339 has no offsets like +0100 or +01, but saved sets may, so they have to stay readable.
test epoch_in_utc {
  "2027-01-07T08:15:30+01:00" => "2027-01-07T07:15:30.000Z"
  "2027-01-07T08:15:30+0100"  => "2027-01-07T07:15:30.000Z"
  "2027-01-07T08:15:30+01"    => "2027-01-07T07:15:30.000Z"
  "2027-01-07T08:15:30-0330"  => "2027-01-07T11:45:30.000Z"
  "2027-01-07T08:15:30-03"    => "2027-01-07T11:15:30.000Z"
  "2027-01-07t08:15:30z"      => "2027-01-07T08:15:30.000Z"
  "2016-12-31T23:59:60Z"      => "2016-12-31T23:59:59.000Z + 1000000 us"
  "0000-01-01T00:00:00Z"      => "0000-01-01T00:00:00.000Z"
  "9999-12-31T23:59:59Z"      => "9999-12-31T23:59:59.000Z"
  "9999-12-31T23:59:59-01"    => none
  "2027-01-07T08:15:60Z"      => none
  "2027-01-07T08:15:30+1"     => none
  "2027-01-07T08:15:30+010"   => none
  "2027-01-07 08:15:30Z"      => none
}

// The field that's wrong in these lines, once each has been given the right check digit.
fn invalid_field(body_1: Str, body_2: Str) -> Field? {
  _ = element_set.parse(with_check_digit(body_1), with_check_digit(body_2)) catch e {
    return e.field
  }

  none
}

test invalid_field {
  "1 00005 2027-01-07T08:15:30.25+01:00 0", "2 5 x"       => none
  "1  999999999  2027-01-07T08:15:30Z 1", "2 999999999 x" => none
  "2 5 x", "1 5 2027-01-07T08:15:30Z 1"                   => :line_1
  "1 5 2027-01-07T08:15:30Z", "2 5 x"                     => :line_1
  "1 5 2027-01-07T08:15:30Z 1 1", "2 5 x"                 => :line_1
  "1\t5 2027-01-07T08:15:30Z 1", "2 5 x"                  => :line_1
  "1 5 2027-01-07T08:15:30Z 1", "2 5"                     => :line_2
  "1 5 2027-01-07T08:15:30Z 1", "2 5 x\rEND"              => :line_2
  "1 5 2027-01-07T08:15:30Z 1", "2 5 51°"                 => :line_2
  "1 5 2027-01-07T08:15:30Z 1", "2 6 x"                   => :satellite
  "1 0 2027-01-07T08:15:30Z 1", "2 0 x"                   => :satellite
  "1 1000000000 2027-01-07T08:15:30Z 1", "2 1000000000 x" => :satellite
  "1 5 2027-02-29T08:15:30Z 1", "2 5 x"                   => :epoch
  "1 5 2027-01-07T08:15:30 1", "2 5 x"                    => :epoch
  "1 5 2027-01-07T08:15:30Z -1", "2 5 x"                  => :number
  "1 5 2027-01-07T08:15:30Z 9223372036854775808", "2 5 x" => :number
}

test "the last digit of the elements can't stand in for a check digit" {
  line_1 = with_check_digit("1 5 2027-01-07T08:15:30Z 1")
  expect element_set.parse(line_1, "2 5 x 0.18") fails Invalid { field: :check_digit_2 }
}
