// The relay's own form of a set, whose fields are words. README.md describes it.
//
//     1 SATELLITE EPOCH ELEMENT-NUMBER CHECK-DIGIT
//     2 SATELLITE ELEMENTS CHECK-DIGIT
//
// The relay doesn't interpret the elements. `element_set` looks after the check digits.
must not panic

import time
import ./element_set { ends_with_check_digit, Epoch, Heading, Invalid, parse_satellite, Satellite }

pub spec fn is_in_own_form(line_1: [u8], line_2: [u8]) -> Bool {
  is_line(line_1, "1")
    and line_1.word_list().size == 5
    and is_line(line_2, "2")
    and line_2.word_list().size >= 4
    and satellite_in(line_1) is some(satellite)
    and 1 <= satellite <= 999_999_999
    and satellite_in(line_2) == satellite
    and epoch_in(line_1) is not none
    and number_in(line_1) is not none
}

spec fn is_line(line: [u8], first_word: [u8]) -> Bool {
  words = line.word_list()
  ends_with_check_digit(line)
    and every byte in line { ' ' <= byte <= '~' }
    and words.size > 0
    and words[0] == first_word
    and words[words.size - 1].size == 1
}

pub spec fn satellite_in(line: [u8]) -> Int? { (try line.word_list().get(1)).parse_digits(10) }

pub spec fn epoch_in(line_1: [u8]) -> Epoch? { epoch_of(try line_1.word_list().get(2)) }

pub spec fn epoch_of(word: [u8]) -> Epoch? {
  if not time.is_valid_timestamp(word) { return none }
  (seconds, nanoseconds, _) = try time.parsed_timestamp(word)

  // They're always in this range, but `time` doesn't claim so of its spec.
  if not 0 <= nanoseconds < 1_000_000_000 { return none }
  leap = if word.get(17) == '6' and word.get(18) == '0' { 1 } else { 0 }
  Epoch { seconds: seconds - leap, micros: leap * 1_000_000 + nanoseconds / 1_000 }
}

pub spec fn number_in(line_1: [u8]) -> Int? { (try line_1.word_list().get(3)).parse_digits(10) }

pub fn parse(line_1: [u8], line_2: [u8]) -> Heading fails Invalid {
  proved require ends_with_check_digit(line_1) and ends_with_check_digit(line_2)

  claim succeeds == is_in_own_form(line_1, line_2)
  claim if succeeds {
    satellite_in(line_1) == result.satellite
      and epoch_in(line_1) == result.epoch
      and number_in(line_1) == result.number
  }

  if not is_printable(line_1) { fail Invalid { field: :line_1 } }
  if not is_printable(line_2) { fail Invalid { field: :line_2 } }

  (words_1, words_2) = (line_1.words().list(), line_2.words().list())
  ["1", satellite_1, epoch, number, digit_1] = words_1 else fail Invalid { field: :line_1 }
  ["2", satellite_2, _, .., digit_2] = words_2 else fail Invalid { field: :line_2 }

  // Otherwise a line that has lost its check digit would pass one time in ten.
  if digit_1.size != 1 { fail Invalid { field: :check_digit_1 } }
  if digit_2.size != 1 { fail Invalid { field: :check_digit_2 } }

  satellite = parse_satellite(satellite_1) else fail Invalid { field: :satellite }
  if parse_satellite(satellite_2) != satellite { fail Invalid { field: :satellite } }

  Heading {
    satellite,
    epoch: parse_epoch(epoch) else fail Invalid { field: :epoch },
    number: number.parse_digits(10) else fail Invalid { field: :number },
  }
}

// Stations are sent these lines, so a control character in one could pass for a line break.
fn is_printable(line: [u8]) -> Bool { line.all(byte => byte is ' '..='~') }

// The satellite in line 1's second word, whatever else is wrong with the line.
pub fn satellite_named_in(line_1: [u8]) -> Satellite? { parse_satellite(try line_1.words().get(1)) }

fn parse_epoch(word: [u8]) -> Epoch? {
  proved require word.is_ascii()
  claim result == epoch_of(word)

  timestamp = time.Timestamp.parse(try word.utf8()) catch _ { return none }
  (seconds, nanoseconds) = timestamp.to_parts()
  micros = nanoseconds / 1_000

  // `time` reads a leap second as the second after it.
  if is_leap_second(word) {
    return Epoch { seconds: seconds - 1, micros: micros + 1_000_000 }
  }

  Epoch { seconds, micros }
}

// A timestamp begins YYYY-MM-DDTHH:MM:SS, and no offset changes its seconds.
fn is_leap_second(timestamp: [u8]) -> Bool { timestamp.slice(17, 19) == "60" }
