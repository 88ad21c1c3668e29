// An element set, and the two lines that it was pushed in. Those are either a standard set, which
// `tle` reads, or in the relay's own form:
//
//     1 SATELLITE EPOCH ELEMENT-NUMBER CHECK-DIGIT
//     2 SATELLITE ELEMENTS CHECK-DIGIT
//
// The relay doesn't interpret these elements, and passes both lines on exactly as they came.
must not panic

part proofs/element_set

import time
import ./tle

pub const max_line_size = 256

pub type Satellite = Int where 1 <= it <= 999_999_999

pub table Field | label: Str {
  line_1        | "line-1"
  line_2        | "line-2"
  check_digit_1 | "check-digit-1"
  check_digit_2 | "check-digit-2"
  satellite     | "satellite"
  epoch         | "epoch"
  number        | "element-number"
  elements      | "elements"
}

pub data Invalid { field: Field }

// An instant, in seconds since 1970. That count leaves out leap seconds, so one of those goes on
// from the second before it, with `micros` of a million or more.
pub data Epoch { seconds: Int, micros: Int }

Epoch is Ordered

// Only `parse` makes one of these.
pub type ElementSet {
  pub readonly satellite: Satellite,
  pub readonly epoch: Epoch,
  pub readonly number: Int,
  pub readonly line_1: Text,
  pub readonly line_2: Text,
}
  claim ends_with_check_digit(@line_1.bytes) and ends_with_check_digit(@line_2.bytes)
  claim is_well_formed(@line_1.bytes, @line_2.bytes)
  // The values that a set is filed and judged by are those that a station reads in its lines.
  claim if tle.is_marked_standard(@line_1.bytes) {
    tle.satellite_in(@line_1.bytes) == @satellite
      and tle.satellite_in(@line_2.bytes) == @satellite
      and tle.epoch_in(@line_1.bytes) == @epoch
      and tle.number_in(@line_1.bytes) == @number
  } else {
    satellite_in(@line_1.bytes) == @satellite
      and satellite_in(@line_2.bytes) == @satellite
      and epoch_in(@line_1.bytes) == @epoch
      and number_in(@line_1.bytes) == @number
  }

pub fn ElementSet.is_standard(self) -> Bool { tle.is_standard(@line_1) }

// The formats, as README.md gives them. The limit on a line's size is kept where the line is read.
pub spec fn is_well_formed(line_1: [u8], line_2: [u8]) -> Bool {
  if not tle.is_marked_standard(line_1) { return is_in_own_form(line_1, line_2) }
  ends_with_check_digit(line_1)
    and ends_with_check_digit(line_2)
    and tle.is_well_formed(line_1, line_2)
}

pub spec fn is_in_own_form(line_1: [u8], line_2: [u8]) -> Bool {
  is_line(line_1, "1")
    and line_1.word_list().size == 5
    and is_line(line_2, "2")
    and line_2.word_list().size >= 4
    and satellite_in(line_1) is some(satellite)
    and 1 <= satellite <= 999_999_999
    and satellite_in(line_2) == satellite
    and epoch_in(line_1) is not none
    and number_in(line_1) is not none
}

// So every set that was saved before standard sets is still read as it was, and a station that's
// sent the relay's own form can't take it for the other.
pub proof fn forms_never_overlap(line_1: [u8], line_2: [u8]) {
  require is_in_own_form(line_1, line_2)
  claim not tle.is_marked_standard(line_1)

  words = line_1.word_list()
  timestamp_has_no_mark(words[2])
  prove has_no_mark(words[1])  // The satellite is all digits.
  prove has_no_mark(words[3])  // So is the element number.
  last_word_ends_line(line_1)
  no_mark_between_words(line_1)
}

spec fn is_line(line: [u8], first_word: [u8]) -> Bool {
  words = line.word_list()
  ends_with_check_digit(line)
    and every byte in line { ' ' <= byte <= '~' }
    and words.size > 0
    and words[0] == first_word
    and words[words.size - 1].size == 1
}

pub spec fn satellite_in(line: [u8]) -> Int? { (try line.word_list().get(1)).parse_digits(10) }

pub spec fn epoch_in(line_1: [u8]) -> Epoch? { epoch_of(try line_1.word_list().get(2)) }

pub spec fn epoch_of(word: [u8]) -> Epoch? {
  if not time.is_valid_timestamp(word) { return none }
  (seconds, nanoseconds, _) = try time.parsed_timestamp(word)

  // They're always in this range, but `time` doesn't claim so of its spec.
  if not 0 <= nanoseconds < 1_000_000_000 { return none }
  leap = if word.get(17) == '6' and word.get(18) == '0' { 1 } else { 0 }
  Epoch { seconds: seconds - leap, micros: leap * 1_000_000 + nanoseconds / 1_000 }
}

pub spec fn number_in(line_1: [u8]) -> Int? { (try line_1.word_list().get(3)).parse_digits(10) }

// The last character is the sum of the digits and minus signs before it, modulo ten.
pub spec fn ends_with_check_digit(line: [u8]) -> Bool {
  last = line.last() else return false
  Int(last) - '0' == digits_and_minus_signs(line[..line.size - 1]) % 10
}

pub spec fn digits_and_minus_signs(text: [u8]) -> Int {
  text.sum(byte => if '0' <= byte <= '9' { Int(byte) - '0' } else { 0 })
    + text.count(byte => byte == '-')
}

fn has_right_check_digit(line: [u8]) -> Bool {
  claim result == ends_with_check_digit(line)

  last = line.last() else return false
  Int(last) == '0' + check_digit(line[..line.size - 1])
}

pub fn check_digit(text: [u8]) -> Int {
  claim result == digits_and_minus_signs(text) % 10

  var sum = 0
  for at, byte in text {
    invariant sum == digits_and_minus_signs(text[..at])

    if byte is '0'..='9' { sum += byte - '0' }
    if byte == '-' { sum += 1 }
  }

  sum % 10
}

pub fn parse(line_1: [u8], line_2: [u8]) -> ElementSet fails Invalid {
  claim succeeds == is_well_formed(line_1, line_2)
  claim if succeeds {
    result.line_1.bytes == line_1 and result.line_2.bytes == line_2
  }

  // Check digits come first, since damage on the way can make any other field look wrong.
  if not has_right_check_digit(line_1) { fail Invalid { field: :check_digit_1 } }
  if not has_right_check_digit(line_2) { fail Invalid { field: :check_digit_2 } }
  if tle.is_standard(line_1) { return parse_standard(line_1, line_2) }

  text_1 = printable(line_1) else fail Invalid { field: :line_1 }
  text_2 = printable(line_2) else fail Invalid { field: :line_2 }

  (words_1, words_2) = (text_1.words().list(), text_2.words().list())
  ["1", satellite_1, epoch, number, digit_1] = words_1 else fail Invalid { field: :line_1 }
  ["2", satellite_2, _, .., digit_2] = words_2 else fail Invalid { field: :line_2 }

  // Otherwise a line that has lost its check digit would pass one time in ten.
  if digit_1.size != 1 { fail Invalid { field: :check_digit_1 } }
  if digit_2.size != 1 { fail Invalid { field: :check_digit_2 } }

  satellite = parse_satellite(satellite_1.bytes) else fail Invalid { field: :satellite }
  if parse_satellite(satellite_2.bytes) != satellite { fail Invalid { field: :satellite } }

  ElementSet {
    satellite,
    epoch: parse_epoch(epoch) else fail Invalid { field: :epoch },
    number: number.parse_digits(10) else fail Invalid { field: :number },
    line_1: text_1,
    line_2: text_2,
  }
}

fn parse_standard(line_1: [u8], line_2: [u8]) -> ElementSet fails Invalid {
  proved require tle.is_marked_standard(line_1)
  proved require ends_with_check_digit(line_1) and ends_with_check_digit(line_2)

  tle.Heading { satellite, epoch, number } = tle.parse(line_1, line_2)
  proof tle.lines_are_printable(line_1, line_2)
  ElementSet { satellite, epoch, number, line_1: line_1.utf8_lossy(), line_2: line_2.utf8_lossy() }
}

fn parse_epoch(word: Str) -> Epoch? {
  claim result == epoch_of(word.bytes)

  timestamp = time.Timestamp.parse(word) catch _ { return none }
  (seconds, nanoseconds) = timestamp.to_parts()
  micros = nanoseconds / 1_000

  // `time` reads a leap second as the second after it.
  if is_leap_second(word) {
    return Epoch { seconds: seconds - 1, micros: micros + 1_000_000 }
  }

  Epoch { seconds, micros }
}

// A timestamp begins YYYY-MM-DDTHH:MM:SS, and no offset changes its seconds.
fn is_leap_second(timestamp: [u8]) -> Bool { timestamp.slice(17, 19) == "60" }

pub fn parse_satellite(word: [u8]) -> Satellite? { Satellite.of(try word.parse_digits(10)) }

// The satellite that a set names, whatever else is wrong with it.
pub fn satellite_named_in(line_1: [u8]) -> Satellite? {
  if tle.is_standard(line_1) { return tle.satellite_named_in(line_1) }
  parse_satellite(try line_1.words().get(1))
}

// Stations are sent these lines, so a control character in one could pass for a line break.
fn printable(line: [u8]) -> Str? {
  if line.all(byte => byte is ' '..='~') { line.utf8() } else { none }
}
