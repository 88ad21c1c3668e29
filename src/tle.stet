// The standard two-line set (TLE), whose fields have fixed columns. README.md describes it.
// `element_set` looks after the check digits, which are the same sum in both forms.
must not panic

part proofs/tle

import time
import ./element_set { Epoch, Heading, Invalid, Satellite }

// No set in the relay's own form has one of these letters in its first line.
pub fn is_standard(line_1: [u8]) -> Bool {
  claim result == is_marked_standard(line_1)

  line_1.get(7) is some('U' | 'C' | 'S')
}

pub spec fn is_marked_standard(line_1: [u8]) -> Bool {
  line_1.size >= 8 and (line_1[7] == 'U' or line_1[7] == 'C' or line_1[7] == 'S')
}

// The format, as README.md gives it.
pub spec fn is_well_formed(line_1: [u8], line_2: [u8]) -> Bool {
  has_layout(line_1, "1 ?????x xxxxxxxx ?????????????? ~.99999999 ~99999*9 ~99999*9 # ????9")
    and has_layout(line_2, "2 ????? ##9.9999 ##9.9999 9999999 ##9.9999 ##9.9999 #9.99999999####99")
    and satellite_in(line_1) is some(satellite)
    and satellite >= 1
    and satellite_in(line_2) == satellite
    and epoch_in(line_1) is not none
    and number_in(line_1) is not none
    and is_angle_up_to(columns(line_2, 9, 16), 180)
    and is_angle_up_to(columns(line_2, 18, 25), 360)
    and is_angle_up_to(columns(line_2, 35, 42), 360)
    and is_angle_up_to(columns(line_2, 44, 51), 360)
    and any digit in columns(line_2, 53, 63) { '1' <= digit <= '9' }
}

spec fn has_layout(line: [u8], layout: [u8]) -> Bool {
  line.size == layout.size and every at in 0..line.size { suits_layout_at(line, layout, at) }
}

spec fn suits_layout_at(line: [u8], layout: [u8], at: Int) -> Bool {
  byte = line.get(at) else return false
  mark = layout.get(at) else return false
  follows_a_digit = layout.get(at - 1) == '#' and line.get(at - 1) != ' '
  match mark {
    '?' => true
    'x' => ' ' <= byte <= '~'
    '9' => '0' <= byte <= '9'
    '#' => '0' <= byte <= '9' or (byte == ' ' and not follows_a_digit)
    '*' => byte == '+' or byte == '-'
    '~' => byte == '+' or byte == '-' or byte == ' '
    else => byte == mark
  }
}

// These count from 1 and include the last, as the standard does.
spec fn columns(line: [u8], first: Int, last: Int) -> [u8] {
  if 1 <= first <= last <= line.size { line[first - 1..last] } else { [] }
}

spec fn padded_value(field: [u8]) -> Int? { field.trim_start_chars(" ").parse_digits(10) }

pub spec fn satellite_in(line: [u8]) -> Int? {
  letter = try columns(line, 3, 7).first()
  if not 'A' <= letter <= 'Z' { return padded_value(columns(line, 3, 7)) }
  if letter == 'I' or letter == 'O' { return none }
  skipped = if letter > 'O' { 2 } else if letter > 'I' { 1 } else { 0 }
  (10 + Int(letter) - 'A' - skipped) * 10_000 + try columns(line, 4, 7).parse_digits(10)
}

// From 1957 to 2056, every fourth year is a leap year.
pub spec fn epoch_in(line_1: [u8]) -> Epoch? {
  claim if result is some(epoch) { is_from_1957_to_2056(epoch) }

  short_year = try columns(line_1, 19, 20).parse_digits(10)
  day = try padded_value(columns(line_1, 21, 23))
  fraction = try columns(line_1, 25, 32).parse_digits(10)
  year = if short_year < 57 { 2000 + short_year } else { 1900 + short_year }
  if columns(line_1, 24, 24) != "." { return none }
  if not 1 <= day <= (if year % 4 == 0 { 366 } else { 365 }) { return none }

  days_since_1957 = (year - 1957) * 365 + (year - 1957) / 4 + day - 1
  micros = fraction * 86_400_000_000 / 100_000_000
  Epoch {
    seconds: -410_227_200 + days_since_1957 * 86_400 + micros / 1_000_000,
    micros: micros % 1_000_000,
  }
}

pub spec fn is_from_1957_to_2056(epoch: Epoch) -> Bool {
  -410_227_200 <= epoch.seconds < 2_745_532_800 and 0 <= epoch.micros < 1_000_000
}

pub spec fn number_in(line_1: [u8]) -> Int? { padded_value(columns(line_1, 65, 68)) }

spec fn is_angle_up_to(angle: [u8], degrees: Int) -> Bool {
  padded_value(columns(angle, 1, 3)) is some(whole)
    and columns(angle, 5, 8).parse_digits(10) is some(places)
    and whole * 10_000 + places <= degrees * 10_000
}

// These are README.md's, with `?` for the fields that a refusal names by themselves.
const layout_1 = "1 ?????x xxxxxxxx ?????????????? ~.99999999 ~99999*9 ~99999*9 # ????9"
const layout_2 = "2 ????? ##9.9999 ##9.9999 9999999 ##9.9999 ##9.9999 #9.99999999####99"

pub fn parse(line_1: [u8], line_2: [u8]) -> Heading fails Invalid {
  claim succeeds == is_well_formed(line_1, line_2)
  claim if succeeds {
    satellite_in(line_1) == result.satellite
      and epoch_in(line_1) == result.epoch
      and number_in(line_1) == result.number
  }

  if not fits(line_1, layout_1) { fail Invalid { field: :line_1 } }
  if not fits(line_2, layout_2) { fail Invalid { field: :line_2 } }

  satellite = satellite_named_in(line_1) else fail Invalid { field: :satellite }
  if satellite_named_in(line_2) != satellite { fail Invalid { field: :satellite } }
  epoch = parse_epoch(line_1) else fail Invalid { field: :epoch }
  number = parse_padded(line_1[64..68]) else fail Invalid { field: :number }
  if not has_elements_in_range(line_2) { fail Invalid { field: :elements } }
  Heading { satellite, epoch, number }
}

fn fits(line: [u8], layout: [u8]) -> Bool {
  claim result == has_layout(line, layout)

  if line.size != layout.size { return false }
  for at, mark in layout {
    byte = line[at]
    is_leading = at == 0 or layout[at - 1] != '#' or line[at - 1] == ' '
    is_allowed = match mark {
      '?' => true
      'x' => byte is ' '..='~'
      '9' => byte.is_digit()
      '#' => byte.is_digit() or (byte == ' ' and is_leading)
      '*' => byte is '+' | '-'
      '~' => byte is '+' | '-' | ' '
      else => byte == mark
    }

    if not is_allowed { return false }
  }

  true
}

// A satellite's letter stands for its first two digits, counting from 10.
const satellite_letters = "ABCDEFGHJKLMNPQRSTUVWXYZ"

// The satellite in columns 3 to 7, whatever else is wrong with the line.
pub fn satellite_named_in(line: [u8]) -> Satellite? {
  claim if satellite_in(line) is some(written) and written >= 1 {
    result == written
  } else {
    result is none
  }

  field = try line.slice(2, 7)
  place = satellite_letters.bytes.find(field[0]) else return Satellite.of(try parse_padded(field))
  Satellite.of((10 + place) * 10_000 + try field[1..].parse_digits_max(10, 9_999))
}

// The last place of a day's fraction is a whole number of microseconds, so an epoch is exact.
const micros_per_last_place = 864

fn parse_epoch(line_1: [u8]) -> Epoch? {
  require line_1.size == 69
  claim result == epoch_in(line_1)

  field = line_1[18..32]  // YYDDD.FFFFFFFF
  short_year = try field[..2].parse_digits_max(10, 99)
  day = try parse_padded(field[2..5])
  fraction = try field[6..].parse_digits_max(10, 99_999_999)
  year = short_year + if short_year >= 57 { 1900 } else { 2000 }
  first_day = (try time.Date.of(year, 1, 1)).day_number()
  last_day = (try time.Date.of(year, 12, 31)).day_number()
  if field[5] != '.' or not 1 <= day <= last_day - first_day + 1 { return none }

  micros = fraction * micros_per_last_place
  Epoch { seconds: (first_day + day - 1) * 86_400 + micros / 1_000_000, micros: micros % 1_000_000 }
}

// Reads a number that may have leading spaces.
fn parse_padded(field: [u8]) -> Int? { field.trim_start_chars(" ").parse_digits(10) }

fn has_elements_in_range(line_2: [u8]) -> Bool {
  require line_2.size == 69

  (inclination, node, perigee, anomaly, mean_motion) =
    (line_2[8..16], line_2[17..25], line_2[34..42], line_2[43..51], line_2[52..63])
  is_at_most(inclination, 180)
    and is_at_most(node, 360)
    and is_at_most(perigee, 360)
    and is_at_most(anomaly, 360)
    and mean_motion.any(byte => byte is '1'..='9')
}

// The angle is written as ##9.9999.
fn is_at_most(angle: [u8], degrees: Int) -> Bool {
  require angle.size == 8
  claim result == is_angle_up_to(angle, degrees)

  parse_padded(angle[..3]) is some(whole)
    and angle[4..].parse_digits(10) is some(places)
    and (whole, places) <= (degrees, 0)
}

// The seven fields that follow line 2's satellite, and the three in line 1's columns 34 to 61.
pub spec fn elements_in(line_1: [u8], line_2: [u8]) -> [[u8]] {
  [
    columns(line_2, 9, 16).trim_start_chars(" "),
    columns(line_2, 18, 25).trim_start_chars(" "),
    columns(line_2, 27, 33).trim_start_chars(" "),
    columns(line_2, 35, 42).trim_start_chars(" "),
    columns(line_2, 44, 51).trim_start_chars(" "),
    columns(line_2, 53, 63).trim_start_chars(" "),
    columns(line_2, 64, 68).trim_start_chars(" "),
    columns(line_1, 34, 43).trim_start_chars(" "),
    columns(line_1, 45, 52).trim_start_chars(" "),
    columns(line_1, 54, 61).trim_start_chars(" "),
  ]
}

// Each is as it was written, but without its leading spaces.
pub fn elements(line_1: Str, line_2: Str) -> List<Str> {
  proved require is_well_formed(line_1, line_2)
  claim result.size == 10 and every i in 0..10 { result[i].bytes == elements_in(line_1, line_2)[i] }

  fields = [
    line_2[8..16],   // inclination
    line_2[17..25],  // node
    line_2[26..33],  // eccentricity
    line_2[34..42],  // perigee
    line_2[43..51],  // anomaly
    line_2[52..63],  // mean motion
    line_2[63..68],  // revolution
    line_1[33..43],  // the mean motion's first derivative
    line_1[44..52],  // its second derivative
    line_1[53..61],  // drag
  ]

  fields.map(field => field.trim_start_chars(" "))
}
