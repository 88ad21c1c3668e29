// Writes a standard set in the relay's own form. That's done each time that a station asks, so that
// only the lines that were pushed take up memory and disk.
part proofs/conversion

import time
import ./element_set { ElementSet, Epoch }
import ./own_form
import ./tle

pub spec fn line_1_for(set: ElementSet) -> [u8] {
  opaque
  line_of(words_1(set))
}

pub spec fn line_2_for(set: ElementSet) -> [u8] {
  opaque
  line_of(words_2(set))
}

spec fn words_1(set: ElementSet) -> [[u8]] {
  ["1", signed_decimal(set.satellite), epoch_word(set.epoch), signed_decimal(set.number)]
}

spec fn words_2(set: ElementSet) -> [[u8]] {
  ["2", signed_decimal(set.satellite)] + tle.elements_in(set.line_1, set.line_2)
}

// In UTC, with six decimals.
spec fn epoch_word(epoch: Epoch) -> [u8] {
  time.timestamp_text(epoch.seconds, zero_padded(epoch.micros * 1_000, 9)[..6], 0)
}

spec fn line_of(words: [[u8]]) -> [u8] {
  body = words.join(" ")
  body + " " + signed_decimal(element_set.digits_and_minus_signs(body) % 10)
}

// A station that reads these lines as the relay's own form finds right check digits, and the
// satellite, epoch, element number and elements that were pushed.
pub proof fn both_forms_agree(set: ElementSet) {
  require tle.is_marked_standard(set.line_1)
  claim own_form.is_in_own_form(line_1_for(set), line_2_for(set))
  claim own_form.satellite_in(line_1_for(set)) == tle.satellite_in(set.line_1)
  claim own_form.epoch_in(line_1_for(set)) == tle.epoch_in(set.line_1)
  claim own_form.number_in(line_1_for(set)) == tle.number_in(set.line_1)
  claim line_2_for(set).word_list().size == 13
    and line_2_for(set).word_list()[2..12] == tle.elements_in(set.line_1, set.line_2)

  number_reads_back(set.satellite, 0)
  number_reads_back(set.number, 0)
  epoch_reads_back(set.epoch)
  tle.elements_are_words(set.line_1, set.line_2)
  line_reads_back(words_1(set))
  line_reads_back(words_2(set))
}

pub fn convert(set: ElementSet) -> (Text, Text) {
  proved require set.is_standard()
  claim result.0.bytes == line_1_for(set) and result.1.bytes == line_2_for(set)

  elements = tle.elements(set.line_1, set.line_2)
  body_1 = "1 {set.satellite} {epoch_text(set.epoch)} {set.number}"
  body_2 = "2 {set.satellite} {elements.join(" ")}"
  prove body_1.bytes == words_1(set).join(" ")
  prove body_2.bytes == words_2(set).join(" ") by {
    spec fields = tle.elements_in(set.line_1, set.line_2)
    prove elements.join(" ").bytes == fields.join(" ")
    join_in_two(["2", signed_decimal(set.satellite)], fields)
  }

  (with_check_digit(body_1), with_check_digit(body_2))
}

// `time.format` would give only three decimals for a whole number of milliseconds.
fn epoch_text(epoch: Epoch) -> Text {
  proved require tle.is_from_1957_to_2056(epoch)
  claim result.bytes == epoch_word(epoch)

  time.Timestamp.from_nanos(epoch.seconds * 1_000_000_000 + epoch.micros * 1_000).format_fixed(6)
}

fn with_check_digit(body: Str) -> Text {
  claim result.bytes
    == body.bytes + " " + signed_decimal(element_set.digits_and_minus_signs(body) % 10)

  "{body} {element_set.check_digit(body)}"
}
