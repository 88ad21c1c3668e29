// The standard two-line set (TLE), whose fields have fixed columns. README.md describes it.
// `element_set` looks after the check digits, which are the same sum in both forms.
must not panic

import time
import ./element_set { Epoch, Invalid, Satellite }

// No set in the relay's own form has one of these letters in its first line.
pub fn is_standard(line_1: [u8]) -> Bool {
  claim result == (line_1.size >= 8 and "UCS".has(line_1[7]))

  line_1.get(7) is some('U' | 'C' | 'S')
}

// What a set is filed and judged by.
pub data Heading { satellite: Satellite, epoch: Epoch, number: Int }

// These are README.md's, with `?` for the fields that a refusal names by themselves.
const layout_1 = "1 ?????x xxxxxxxx ?????????????? ~.99999999 ~99999*9 ~99999*9 9 ????9"
const layout_2 = "2 ????? ##9.9999 ##9.9999 9999999 ##9.9999 ##9.9999 #9.99999999####99"

pub fn parse(line_1: [u8], line_2: [u8]) -> Heading fails Invalid {
  if not fits(line_1, layout_1) { fail Invalid { field: :line_1 } }
  if not fits(line_2, layout_2) { fail Invalid { field: :line_2 } }

  satellite = satellite_named_in(line_1) else fail Invalid { field: :satellite }
  if satellite_named_in(line_2) != satellite { fail Invalid { field: :satellite } }
  epoch = parse_epoch(line_1[18..32]) else fail Invalid { field: :epoch }
  number = parse_padded(line_1[64..68]) else fail Invalid { field: :number }
  if not has_elements_in_range(line_2) { fail Invalid { field: :elements } }
  Heading { satellite, epoch, number }
}

fn fits(line: [u8], layout: [u8]) -> Bool {
  if line.size != layout.size { return false }
  for at, mark in layout {
    byte = line[at]
    is_leading = at == 0 or layout[at - 1] != '#' or line[at - 1] == ' '
    is_allowed = match mark {
      '?' => true
      'x' => byte is ' '..='~'
      '9' => byte.is_digit()
      '#' => byte.is_digit() or (byte == ' ' and is_leading)
      '*' => byte is '+' | '-'
      '~' => byte is '+' | '-' | ' '
      else => byte == mark
    }

    if not is_allowed { return false }
  }

  true
}

// A satellite's letter stands for its first two digits, counting from 10.
const satellite_letters = "ABCDEFGHJKLMNPQRSTUVWXYZ"

// The satellite in columns 3 to 7, whatever else is wrong with the line.
pub fn satellite_named_in(line: [u8]) -> Satellite? {
  field = try line.slice(2, 7)
  place = satellite_letters.bytes.find(field[0]) else return Satellite.of(try parse_padded(field))
  Satellite.of((10 + place) * 10_000 + try field[1..].parse_digits_max(10, 9_999))
}

// The last place of a day's fraction is a whole number of microseconds, so an epoch is exact.
const micros_per_last_place = 864

// Reads YYDDD.FFFFFFFF.
fn parse_epoch(field: [u8]) -> Epoch? {
  require field.size == 14

  short_year = try field[..2].parse_digits_max(10, 99)
  day = try parse_padded(field[2..5])
  fraction = try field[6..].parse_digits_max(10, 99_999_999)
  year = short_year + if short_year >= 57 { 1900 } else { 2000 }
  first_day = (try time.Date.of(year, 1, 1)).day_number()
  last_day = (try time.Date.of(year, 12, 31)).day_number()
  if field[5] != '.' or not 1 <= day <= last_day - first_day + 1 { return none }

  micros = fraction * micros_per_last_place
  Epoch { seconds: (first_day + day - 1) * 86_400 + micros / 1_000_000, micros: micros % 1_000_000 }
}

// Reads a number that may have leading spaces.
fn parse_padded(field: [u8]) -> Int? { field.trim_start_chars(" ").parse_digits(10) }

fn has_elements_in_range(line_2: [u8]) -> Bool {
  require line_2.size == 69

  (inclination, node, perigee, anomaly, mean_motion) =
    (line_2[8..16], line_2[17..25], line_2[34..42], line_2[43..51], line_2[52..63])
  is_at_most(inclination, 180)
    and is_at_most(node, 360)
    and is_at_most(perigee, 360)
    and is_at_most(anomaly, 360)
    and mean_motion.any(byte => byte is '1'..='9')
}

// The angle is written as ##9.9999.
fn is_at_most(angle: [u8], degrees: Int) -> Bool {
  require angle.size == 8

  parse_padded(angle[..3]) is some(whole)
    and (whole < degrees or (whole == degrees and angle[4..].parse_digits(10) == 0))
}
