// Writes a standard set in the relay's own form. That's done each time that a station asks, so that
// only the lines that were pushed take up memory and disk.
import time
import ./element_set { ElementSet, Epoch }
import ./tle

pub spec fn line_1_for(set: ElementSet) -> [u8] {
  epoch = time.timestamp_text(set.epoch.seconds, zero_padded(set.epoch.micros * 1_000, 9)[..6], 0)
  line_of(["1", decimal(set.satellite), epoch, decimal(set.number)])
}

pub spec fn line_2_for(set: ElementSet) -> [u8] {
  line_of(["2", decimal(set.satellite)] + tle.elements_in(set.line_1, set.line_2))
}

spec fn line_of(words: [[u8]]) -> [u8] {
  (words + [decimal(element_set.digits_and_minus_signs(words.join(" ")) % 10)]).join(" ")
}

pub fn convert(set: ElementSet) -> (Text, Text) {
  proved require set.is_standard()
  claim result.0.bytes == line_1_for(set) and result.1.bytes == line_2_for(set)

  (
    with_check_digit("1 {set.satellite} {epoch_text(set.epoch)} {set.number}"),
    with_check_digit("2 {set.satellite} {tle.elements(set.line_1, set.line_2).join(" ")}"),
  )
}

// `time.format` would give only three decimals for a whole number of milliseconds.
fn epoch_text(epoch: Epoch) -> Text {
  time.Timestamp.from_nanos(epoch.seconds * 1_000_000_000 + epoch.micros * 1_000).format_fixed(6)
}

fn with_check_digit(body: Str) -> Text { "{body} {element_set.check_digit(body)}" }
