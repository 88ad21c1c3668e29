import ./element_set { Field }
import ./samples { set_a, set_b, Tle }

fn Tle.heading(self) -> Heading? {
  parse(@line_1, @line_2) catch _ { return none }
}

fn Tle.invalid_field(self) -> Field? {
  _ = parse(@line_1, @line_2) catch invalid { return invalid.field }
  none
}

test "a standard set is read from its columns" {
  expect set_a.heading() == Heading {
    satellite: 25544,
    epoch: Epoch { seconds: 1_221_913_540, micros: 104_192 },
    number: 292,
  }

  expect set_b.heading() == Heading {
    satellite: 182_345,
    epoch: Epoch { seconds: 1_798_761_599, micros: 999_136 },
    number: 7,
  }
}

test is_standard {
  "1 25544U"                            => true
  "1 25544C 98067A"                     => true
  "1 25544S 98067A"                     => true
  "1 25544u 98067A"                     => false
  "1 25544T 98067A"                     => false
  "1 2554U 98067A"                      => false
  "1 25544"                             => false
  "1 25544 2027-01-07T08:15:30Z 4821 4" => false
}

test satellite_named_in {
  "1 00005U"  => 5
  "1     5U"  => 5
  "1   005U"  => 5
  "1 99999U"  => 99_999
  "1 A0000U"  => 100_000
  "1 A0001U"  => 100_001
  "1 H9999U"  => 179_999
  "1 J0000U"  => 180_000
  "1 N9999U"  => 229_999
  "1 P0000U"  => 230_000
  "1 Z9999U"  => 339_999
  "1 I0001U"  => none
  "1 O0001U"  => none
  "1 a0001U"  => none
  "1 A   1U"  => none
  "1  A001U"  => none
  "1 00000U"  => none
  "1      U"  => none
  "1 0 005U"  => none
  "1 5    U"  => none
  "1 +0005U"  => none
  "1 \t0005U" => none
}

// What's wrong with set A once this is written over one of its lines.
fn invalid_with(line: Int, column: Int, text: Str) -> Field? {
  set_a.with_text(line, column, text).invalid_field()
}

test invalid_with {
  1, 10, "~!x y-9 "       => none
  1, 10, "é"              => :line_1
  1, 34, "+.00002182"     => none
  1, 34, "0.00002182"     => :line_1
  1, 45, " 00000 0"       => :line_1
  2, 9, "051.6416"        => none
  2, 9, " 01.6416"        => none
  2, 9, "0 1.6416"        => :line_2
  2, 9, "   .6416"        => :line_2
  2, 9, "-51.6416"        => :line_2
  2, 27, "   6703"        => :line_2
  2, 64, "    0"          => none
  2, 64, "     "          => :line_2
  2, 64, " 5 53"          => :line_2
  2, 3, "25545"           => :satellite
  1, 19, " 8264"          => :epoch
  1, 19, "08  4"          => none
  1, 19, "080 4"          => :epoch
  1, 19, "08   "          => :epoch
  1, 19, "08264,"         => :epoch
  1, 19, "08264.5178252 " => :epoch
  1, 65, "0000"           => none
  1, 65, "9999"           => none
  1, 65, "292 "           => :number
  1, 65, "-292"           => :number
  2, 9, "180.0000"        => none
  2, 9, "180.0001"        => :elements
  2, 9, "181.0000"        => :elements
  2, 53, " 0.00000001"    => none
  2, 53, "10.00000000"    => none
  2, 53, "00.00000000"    => :elements
}

test "column 63 takes a digit or a space, and nothing else" {
  for code in 0..128 {
    character = Char(u8(code))
    expect invalid_with(1, 63, "{character}")
      == if character is '0'..='9' | ' ' { none } else { some(Field.line_1) }
  }
}

test "the node, the perigee and the anomaly go up to 360" {
  column = each(18, 35, 44)
  for angle in ["  0.0000", "359.9999", "360.0000"] {
    expect invalid_with(2, column, angle) is none
  }

  for angle in ["360.0001", "361.0000"] { expect invalid_with(2, column, angle) == :elements }
}

test "a control character in any column is refused, in the name of the field that it's in" {
  for column in 1..=68 {
    for character in ["\t", "\r", "\u{0}", "\u{7f}"] {
      expect invalid_with(1, column, character) == match column {
        3..=7 => Field.satellite
        19..=32 => Field.epoch
        65..=68 => Field.number
        else => Field.line_1
      }

      expect invalid_with(2, column, character)
        == if 3 <= column <= 7 { Field.satellite } else { Field.line_2 }
    }
  }
}

test "of several faults, the first in README.md's order is named" {
  faults: List<(Field, Int, Int, Text)> = [
    (:line_1, 1, 63, "x"),
    (:line_2, 2, 68, "x"),
    (:satellite, 2, 7, "x"),
    (:epoch, 1, 32, "x"),
    (:number, 1, 65, "x"),
    (:elements, 2, 9, "2"),
  ]

  var set = set_a
  for _, (field, line, column, text) in reverse faults {
    set = set.with_text(line, column, text)
    expect set.invalid_field() == field
  }
}

// This counts the days one at a time, without the library that `parse` uses.
test "every day from 1957 to 2056 is read as the day after the one before, and no others are" {
  var midnight = -410_227_200  // 1 January 1957
  for year in 1957..=2056 {
    for day in 0..=367 {
      set = set_a.with_epoch("{(year % 100).zero_pad(2)}{day.zero_pad(3)}.50000001")
      if 1 <= day <= (if year % 4 == 0 { 366 } else { 365 }) {
        expect set.heading()?.epoch == Epoch { seconds: midnight + 43_200, micros: 864 }
        midnight += 86_400
      } else {
        expect set.invalid_field() == :epoch
      }
    }
  }
}
