import ./samples { set_a }

type Satellite = Int where 1 <= it <= 339_999
type ShortYear = Int where 0 <= it <= 99
type Day = Int where 1 <= it <= 365
type EightDigits = Int where 0 <= it <= 99_999_999
type FiveDigits = Int where 0 <= it <= 99_999
type Number = Int where 0 <= it <= 9_999
type Inclination = Int where 0 <= it <= 1_800_000  // in ten-thousandths of a degree
type Angle = Int where 0 <= it <= 3_600_000
type MeanMotion = Int where 1 <= it <= 9_999_999_999

table Padding | fill: Ascii {
  spaces      | ' '
  zeros       | '0'
}

table Sign | mark: Str {
  plus     | "+"
  minus    | "-"
  blank    | " "
}

fn padded(number: Int, width: Size, padding: Padding) -> Text {
  "{number}".pad_start(width, padding.fill)
}

fn with_places(number: Int, whole_width: Size, places: Size, padding: Padding) -> Text {
  unit = Int(10).pow(places)
  "{padded(number / unit, whole_width, padding)}.{(number % unit).zero_pad(places)}"
}

fn satellite_field(satellite: Satellite, padding: Padding) -> Text {
  if satellite < 100_000 { return padded(satellite, 5, padding) }
  letters = List.filled_by(26, i => u8('A' + i)).filter(letter => letter is not 'I' | 'O')
  "{Char(letters[satellite / 10_000 - 10])}{(satellite % 10_000).zero_pad(4)}"
}

test "any standard set has the same values and elements in the relay's own form" (
  satellite: Satellite,
  epoch: (ShortYear, Day, EightDigits),
  number: Number,
  angles: (Inclination, Angle, Angle, Angle),
  motion: MeanMotion,
  digits: (EightDigits, FiveDigits, FiveDigits, FiveDigits),
  signs: (Sign, Sign, Sign),
  padding: Padding,
) {
  in_line_2: List<Text> = [
    with_places(angles.0, 3, 4, padding),
    with_places(angles.1, 3, 4, padding),
    (digits.0 / 10).zero_pad(7),
    with_places(angles.2, 3, 4, padding),
    with_places(angles.3, 3, 4, padding),
    with_places(motion, 2, 8, padding),
  ]

  revolution = padded(digits.1, 5, padding)
  in_line_1: List<Text> = [
    "{signs.0.mark}.{digits.0.zero_pad(8)}",
    "{signs.1.mark}{digits.2.zero_pad(5)}-1",
    "{signs.2.mark}{digits.3.zero_pad(5)}+2",
  ]

  pushed = set_a.with_satellite(satellite_field(satellite, padding))
    .with_epoch("{epoch.0.zero_pad(2)}{padded(epoch.1, 3, padding)}.{epoch.2.zero_pad(8)}")
    .with_number(padded(number, 4, padding))
    .with_text(1, 8, each("U", "C", "S"))
    .with_text(1, 34, in_line_1.join(" "))
    .with_text(1, 63, each("0", " "))
    .with_text(2, 9, in_line_2.join(" ") + revolution)
  standard = element_set.parse(pushed.line_1, pushed.line_2)
  (line_1, line_2) = convert(standard)

  own = element_set.parse(line_1, line_2)
  expect not own.is_standard() and own.epoch == standard.epoch
  written_epoch = line_1.split(' ').list()[2]
  expect written_epoch.size == 27 and written_epoch.ends_with("Z")
  expect line_1 == samples.with_check_digit("1 {satellite} {written_epoch} {number}")

  elements = (in_line_2 + [revolution] + in_line_1).map(field => field.replace(" ", ""))
  expect line_2 == samples.with_check_digit("2 {satellite} {elements.join(" ")}")
}
