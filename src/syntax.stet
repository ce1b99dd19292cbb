// Takes a text apart into the fields that it has and the way that they're spelled. Whether those
// fields name a real time is decided later.

import ./calendar { DateFields, Numeral }
import ./fraction { Digit, Fraction }
import ./problem { Problem }
import ./spelling { spells, spells_clock, spells_date, spells_decimals, spells_offset, spells_time }

pub const separators = ascii_set("Tt ")
pub const decimal_marks = ascii_set(".,")
const offset_marks = ascii_set("Zz+-")

// Text with just one field, such as the year 2024, fits either style.
pub type Style = compact | punctuated | either

pub table Unit | seconds: Int {
  hour         | 3600
  minute       | 60
  second       | 1
}

// What the end of an interval took from its start. One that took the hour took the date too.
pub type Borrowed = nothing | date_or_offset | hour

pub data Written { date: WrittenDate, time: WrittenTime?, borrowed: Borrowed = :nothing }
pub data WrittenDate { fields: DateFields, style: Style }

pub data WrittenTime {
  separator: u8,
  clock: Clockface,
  decimals: Decimals?,
  offset: WrittenOffset?,
}

// The fields after the last one that was written are 0.
pub data Clockface {
  hour: Numeral,
  minute: Numeral = 0,
  second: Numeral = 0,
  last: Unit,
  style: Style,
} where (last is not :hour or minute == 0) and (last is :second or second == 0)

// A fraction of the clock's last unit, and the point or comma before it.
pub data Decimals { mark: u8, fraction: Fraction }

// The mark is a sign, or a Z that has no size after it.
pub data WrittenOffset { mark: u8, size: Clockface? }

pub fn WrittenTime.fraction(self) -> Fraction { @decimals?.fraction else Fraction {} }

// Whether this is exactly 24:00, the midnight that ends a day.
pub fn WrittenTime.is_end_of_day(self) -> Bool {
  @clock.hour == 24 and @clock.minute == 0 and @clock.second == 0 and @fraction().is_zero()
}

pub fn read_timestamp(text: [u8]) -> Written fails Problem {
  claim if succeeds { spells(text, result) }
  claim every written: Written {
    if spells(text, written) { succeeds and result == written }
  }

  claim never fails :not_permitted(_)

  (date_text, time_text) = split_before(text, separators)
  date = read_date(date_text) else fail :malformed_date
  separator = time_text.first() else return Written { date, time: none }
  Written { date, time: read_time(separator, time_text[1..]) }
}

pub fn read_date(text: [u8]) -> WrittenDate? {
  claim if result is some(date) { spells_date(text, date) }
  claim every date: WrittenDate {
    if spells_date(text, date) { result == date }
  }

  year = try numeral(try text.slice(0, 4))
  (fields, style): (DateFields, Style) = match text[4..] {
    [] => (:year(year), :either)
    ['-', 'W', a, b, '-', c] =>
      (:week_day(year, try numeral([a, b]), try numeral([c])), :punctuated)
    ['W', a, b, c] => (:week_day(year, try numeral([a, b]), try numeral([c])), :compact)
    ['-', 'W', a, b] => (:week(year, try numeral([a, b])), :punctuated)
    ['W', a, b] => (:week(year, try numeral([a, b])), :compact)
    ['-', a, b, '-', c, d] =>
      (:calendar_day(year, try numeral([a, b]), try numeral([c, d])), :punctuated)
    ['-', a, b, c] => (:ordinal_day(year, try numeral([a, b, c])), :punctuated)
    [a, b, c, d] => (:calendar_day(year, try numeral([a, b]), try numeral([c, d])), :compact)
    // A month keeps its hyphen in both styles, since 201203 could also be December 3, 2020.
    ['-', a, b] => (:month(year, try numeral([a, b])), :either)
    [a, b, c] => (:ordinal_day(year, try numeral([a, b, c])), :compact)
    else => return none
  }

  WrittenDate { fields, style }
}

pub fn read_time(separator: u8, text: [u8]) -> WrittenTime fails Problem {
  claim if succeeds { spells_time(text, result) and result.separator == separator }
  claim if succeeds {
    (result.offset is none) == every byte in text { not offset_marks.has(byte) }
  }

  claim every time: WrittenTime {
    if spells_time(text, time) and time.separator == separator { succeeds and result == time }
  }

  claim never fails :not_permitted(_)

  (local_text, offset_text) = split_before(text, offset_marks)
  (clock_text, decimals_text) = split_before(local_text, decimal_marks)
  clock = read_clock(clock_text) else fail :malformed_time
  WrittenTime {
    separator,
    clock,
    decimals: read_decimals(decimals_text),
    offset: read_offset(offset_text),
  }
}

pub fn read_clock(text: [u8]) -> Clockface? {
  claim if result is some(clock) { spells_clock(text, clock) }
  claim every clock: Clockface {
    if spells_clock(text, clock) { result == clock }
  }

  hour = try numeral(try text.slice(0, 2))
  match text[2..] {
    [] => Clockface { hour, last: :hour, style: :either }
    [':', a, b] => Clockface {
      hour,
      minute: try numeral([a, b]),
      last: :minute,
      style: :punctuated,
    }
    [a, b] => Clockface { hour, minute: try numeral([a, b]), last: :minute, style: :compact }
    [':', a, b, ':', c, d] => Clockface {
      hour,
      minute: try numeral([a, b]),
      second: try numeral([c, d]),
      last: :second,
      style: :punctuated,
    }
    [a, b, c, d] => Clockface {
      hour,
      minute: try numeral([a, b]),
      second: try numeral([c, d]),
      last: :second,
      style: :compact,
    }
    else => none
  }
}

pub fn read_decimals(text: [u8]) -> Decimals? fails Problem {
  proved require text is [] | ['.' | ',', ..]
  claim if succeeds { spells_decimals(text, result) }
  claim every decimals: Decimals {
    if spells_decimals(text, decimals) { succeeds and result == decimals }
  }

  mark = try text.first()
  if text.size == 1 { fail :malformed_time }

  var digits = List<Digit>()
  for byte in text[1..] {
    if not byte.is_digit() { fail :malformed_time }
    digits.push(byte - '0')
  }

  Decimals { mark, fraction: Fraction { digits } }
}

fn read_offset(text: [u8]) -> WrittenOffset? fails Problem {
  claim if succeeds { spells_offset(text, result) }
  claim every offset: WrittenOffset {
    if spells_offset(text, offset) { succeeds and result == offset }
  }

  mark = try text.first()
  if text is ['Z' | 'z'] { return WrittenOffset { mark, size: none } }

  size = read_clock(text[1..]) else fail :malformed_offset
  if mark is not ('+' | '-') or size.last is :second { fail :malformed_offset }
  WrittenOffset { mark, size }
}

// Splits the text just before the first of the marks. If it has none, the second part is empty.
pub fn split_before(text: [u8], marks: AsciiSet) -> ([u8], [u8]) {
  at = text.find_in(marks) else text.size
  (text[..at], text[at..])
}

pub fn numeral(digits: [u8]) -> Numeral? { Numeral.of(try digits.parse_digits(10)) }
