// An element set, and the two lines that it was pushed in. This module tests the check digits and
// tells the two forms apart. `tle` reads a standard set, and `own_form` reads any other.
must not panic

part proofs/element_set

import ./own_form
import ./tle

pub const max_line_size = 256

pub type Satellite = Int where 1 <= it <= 999_999_999

pub table Field | label: Str {
  line_1        | "line-1"
  line_2        | "line-2"
  check_digit_1 | "check-digit-1"
  check_digit_2 | "check-digit-2"
  satellite     | "satellite"
  epoch         | "epoch"
  number        | "element-number"
  elements      | "elements"
}

pub data Invalid { field: Field }

// An instant, in seconds since 1970. That count leaves out leap seconds, so one of those goes on
// from the second before it, with `micros` of a million or more.
pub data Epoch { seconds: Int, micros: Int }

Epoch is Ordered

// What a set is filed and judged by.
pub data Heading { satellite: Satellite, epoch: Epoch, number: Int }

// Only `parse` makes one of these.
pub type ElementSet {
  pub readonly satellite: Satellite,
  pub readonly epoch: Epoch,
  pub readonly number: Int,
  pub readonly line_1: Text,
  pub readonly line_2: Text,
}
  claim ends_with_check_digit(@line_1.bytes) and ends_with_check_digit(@line_2.bytes)
  claim is_well_formed(@line_1.bytes, @line_2.bytes)
  // The values that a set is filed and judged by are those that a station reads in its lines.
  claim if tle.is_marked_standard(@line_1.bytes) {
    tle.satellite_in(@line_1.bytes) == @satellite
      and tle.satellite_in(@line_2.bytes) == @satellite
      and tle.epoch_in(@line_1.bytes) == @epoch
      and tle.number_in(@line_1.bytes) == @number
  } else {
    own_form.satellite_in(@line_1.bytes) == @satellite
      and own_form.satellite_in(@line_2.bytes) == @satellite
      and own_form.epoch_in(@line_1.bytes) == @epoch
      and own_form.number_in(@line_1.bytes) == @number
  }

pub fn ElementSet.is_standard(self) -> Bool { tle.is_standard(@line_1) }

// The formats, as README.md gives them. The limit on a line's size is kept where the line is read.
pub spec fn is_well_formed(line_1: [u8], line_2: [u8]) -> Bool {
  if not tle.is_marked_standard(line_1) { return own_form.is_in_own_form(line_1, line_2) }
  ends_with_check_digit(line_1)
    and ends_with_check_digit(line_2)
    and tle.is_well_formed(line_1, line_2)
}

// So every set that was saved before standard sets is still read as it was, and a station that's
// sent the relay's own form can't take it for the other.
pub proof fn forms_never_overlap(line_1: [u8], line_2: [u8]) {
  require own_form.is_in_own_form(line_1, line_2)
  claim not tle.is_marked_standard(line_1)

  words = line_1.word_list()
  timestamp_has_no_mark(words[2])
  prove has_no_mark(words[1])  // The satellite is all digits.
  prove has_no_mark(words[3])  // So is the element number.
  last_word_ends_line(line_1)
  no_mark_between_words(line_1)
}

// The last character is the sum of the digits and minus signs before it, modulo ten.
pub spec fn ends_with_check_digit(line: [u8]) -> Bool {
  last = line.last() else return false
  Int(last) - '0' == digits_and_minus_signs(line[..line.size - 1]) % 10
}

pub spec fn digits_and_minus_signs(text: [u8]) -> Int {
  text.sum(byte => if '0' <= byte <= '9' { Int(byte) - '0' } else { 0 })
    + text.count(byte => byte == '-')
}

fn has_right_check_digit(line: [u8]) -> Bool {
  claim result == ends_with_check_digit(line)

  last = line.last() else return false
  Int(last) == '0' + check_digit(line[..line.size - 1])
}

pub fn check_digit(text: [u8]) -> Int {
  claim result == digits_and_minus_signs(text) % 10

  var sum = 0
  for at, byte in text {
    invariant sum == digits_and_minus_signs(text[..at])

    if byte is '0'..='9' { sum += byte - '0' }
    if byte == '-' { sum += 1 }
  }

  sum % 10
}

pub fn parse(line_1: [u8], line_2: [u8]) -> ElementSet fails Invalid {
  claim succeeds == is_well_formed(line_1, line_2)
  claim if succeeds {
    result.line_1.bytes == line_1 and result.line_2.bytes == line_2
  }

  // Check digits come first, since damage on the way can make any other field look wrong.
  if not has_right_check_digit(line_1) { fail Invalid { field: :check_digit_1 } }
  if not has_right_check_digit(line_2) { fail Invalid { field: :check_digit_2 } }

  is_standard = tle.is_standard(line_1)
  Heading { satellite, epoch, number } = if is_standard {
    tle.parse(line_1, line_2)
  } else {
    own_form.parse(line_1, line_2)
  }

  prove tle.is_printable(line_1) and tle.is_printable(line_2) by {
    if is_standard { tle.lines_are_printable(line_1, line_2) }
  }

  ElementSet { satellite, epoch, number, line_1: line_1.utf8_lossy(), line_2: line_2.utf8_lossy() }
}

pub fn parse_satellite(word: [u8]) -> Satellite? { Satellite.of(try word.parse_digits(10)) }

// The satellite that a set names, whatever else is wrong with it.
pub fn satellite_named_in(line_1: [u8]) -> Satellite? {
  if tle.is_standard(line_1) { return tle.satellite_named_in(line_1) }
  own_form.satellite_named_in(line_1)
}
