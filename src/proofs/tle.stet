part of tle

pub spec fn is_printable(text: [u8]) -> Bool {
  every byte in text { ' ' <= byte <= '~' }
}

proof fn padded_number_is_printable(line: [u8], first: Int, last: Int) {
  require 1 <= first <= last <= line.size
  require padded_value(columns(line, first, last)) is not none
    or columns(line, first, last).parse_digits(10) is not none
  claim every at in first - 1..last { ' ' <= line[at] <= '~' }
}

proof fn satellite_is_printable(line: [u8]) {
  require line.size == 69, satellite_in(line) is not none
  claim every at in 2..7 { ' ' <= line[at] <= '~' }
}

// The layouts see to most columns, and the fields that they leave open are all numbers.
pub proof fn lines_are_printable(line_1: [u8], line_2: [u8]) {
  require is_well_formed(line_1, line_2)
  claim is_printable(line_1) and is_printable(line_2)

  satellite_is_printable(line_1)
  satellite_is_printable(line_2)
  padded_number_is_printable(line_1, 19, 20)
  padded_number_is_printable(line_1, 21, 23)
  padded_number_is_printable(line_1, 25, 32)
  padded_number_is_printable(line_1, 65, 68)
  prove line_1[23] == '.'
  prove every at in 0..69 { ' ' <= line_1[at] <= '~' } by { cases at }
  prove every at in 0..69 { ' ' <= line_2[at] <= '~' } by { cases at }
}

pub spec fn is_word(text: [u8]) -> Bool {
  text.size > 0 and every byte in text { '!' <= byte <= '~' }
}

proof fn field_is_a_word(line: [u8], first: Int, last: Int) {
  require 1 <= first <= last <= line.size, is_printable(line), line[last - 1] != ' '
  require every at in first..last { line[at] != ' ' or line[at - 1] == ' ' }
  decreases last - first
  claim is_word(columns(line, first, last).trim_start_chars(" "))

  if line[first - 1] == ' ' { field_is_a_word(line, first + 1, last) }
}

// A field's only spaces are leading ones.
pub proof fn elements_are_words(line_1: [u8], line_2: [u8]) {
  require is_well_formed(line_1, line_2)
  claim every element in elements_in(line_1, line_2) { is_word(element) }

  lines_are_printable(line_1, line_2)
  field_is_a_word(line_2, 9, 16)
  field_is_a_word(line_2, 18, 25)
  field_is_a_word(line_2, 27, 33)
  field_is_a_word(line_2, 35, 42)
  field_is_a_word(line_2, 44, 51)
  field_is_a_word(line_2, 53, 63)
  field_is_a_word(line_2, 64, 68)
  field_is_a_word(line_1, 34, 43)
  field_is_a_word(line_1, 45, 52)
  field_is_a_word(line_1, 54, 61)
}
