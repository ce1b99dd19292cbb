// Takes a text apart into the fields that it has and the way that they're spelled. Whether those
// fields name a real time is decided later.

import ./calendar { DateFields, Numeral }

// Text with just one field, such as the year 2024, fits either style.
pub type Style = compact | punctuated | either

pub data WrittenDate { fields: DateFields, style: Style }

pub fn read_date(text: [u8]) -> WrittenDate? {
  year = try numeral(try text.slice(0, 4))
  (fields, style): (DateFields, Style) = match text[4..] {
    [] => (:year(year), :either)
    ['-', 'W', a, b, '-', c] =>
      (:week_day(year, try numeral([a, b]), try numeral([c])), :punctuated)
    ['W', a, b, c] => (:week_day(year, try numeral([a, b]), try numeral([c])), :compact)
    ['-', 'W', a, b] => (:week(year, try numeral([a, b])), :punctuated)
    ['W', a, b] => (:week(year, try numeral([a, b])), :compact)
    ['-', a, b, '-', c, d] =>
      (:calendar_day(year, try numeral([a, b]), try numeral([c, d])), :punctuated)
    ['-', a, b, c] => (:ordinal_day(year, try numeral([a, b, c])), :punctuated)
    [a, b, c, d] => (:calendar_day(year, try numeral([a, b]), try numeral([c, d])), :compact)
    // A month keeps its hyphen in both styles, since 201203 could also be December 3, 2020.
    ['-', a, b] => (:month(year, try numeral([a, b])), :either)
    [a, b, c] => (:ordinal_day(year, try numeral([a, b, c])), :compact)
    else => return none
  }

  WrittenDate { fields, style }
}

fn numeral(digits: [u8]) -> Numeral? { Numeral.of(try digits.parse_digits(10)) }
