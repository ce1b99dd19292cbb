// The grammar that the readers are proved against. It works from the fields to their text, which is
// the opposite way to the readers, and shares no code with them.

import ./syntax { Clockface, Decimals, Style, Written, WrittenDate, WrittenOffset, WrittenTime }

// Whether the text is this timestamp, written in full.
pub spec fn spells(text: [u8], written: Written) -> Bool {
  if written.borrowed is not :nothing { return false }

  time = written.time else return spells_date(text, written.date)
  is_date_writable(written.date)
    and time.separator is 'T' | 't' | ' '
    and is_time_writable(time)
    and text == date_spelling(written.date) + [time.separator] + time_spelling(time)
}

pub spec fn spells_date(text: [u8], date: WrittenDate) -> Bool {
  is_date_writable(date) and text == date_spelling(date)
}

pub spec fn date_spelling(date: WrittenDate) -> [u8] {
  hyphen = punctuation('-', date.style)
  match date.fields {
    :year(year) => four_digits(year)
    :month(year, month) => four_digits(year) + ['-'] + two_digits(month)
    :calendar_day(year, month, day) =>
      four_digits(year) + hyphen + two_digits(month) + hyphen + two_digits(day)
    :week(year, week) => four_digits(year) + hyphen + ['W'] + two_digits(week)
    :week_day(year, week, weekday) =>
      four_digits(year) + hyphen + ['W'] + two_digits(week) + hyphen + [last_digit(weekday)]
    :ordinal_day(year, day) => four_digits(year) + hyphen + three_digits(day)
  }
}

// Whether each number fits its digits. A date has a style only if its text would show that.
pub spec fn is_date_writable(date: WrittenDate) -> Bool {
  has_style = date.style is not :either
  match date.fields {
    :year(_) => not has_style
    :month(_, month) => not has_style and month < 100
    :calendar_day(_, month, day) => has_style and month < 100 and day < 100
    :week(_, week) => has_style and week < 100
    :week_day(_, week, weekday) => has_style and week < 100 and weekday < 10
    :ordinal_day(_, day) => has_style and day < 1000
  }
}

// The text doesn't include the separator.
pub spec fn spells_time(text: [u8], time: WrittenTime) -> Bool {
  is_time_writable(time) and text == time_spelling(time)
}

pub spec fn time_spelling(time: WrittenTime) -> [u8] {
  clock_spelling(time.clock) + decimals_spelling(time.decimals) + offset_spelling(time.offset)
}

pub spec fn is_time_writable(time: WrittenTime) -> Bool {
  is_clock_writable(time.clock)
    and are_decimals_writable(time.decimals)
    and is_offset_writable(time.offset)
}

pub spec fn spells_clock(text: [u8], clock: Clockface) -> Bool {
  is_clock_writable(clock) and text == clock_spelling(clock)
}

pub spec fn clock_spelling(clock: Clockface) -> [u8] {
  colon = punctuation(':', clock.style)
  match clock.last {
    :hour => two_digits(clock.hour)
    :minute => two_digits(clock.hour) + colon + two_digits(clock.minute)
    :second =>
      two_digits(clock.hour) + colon + two_digits(clock.minute) + colon + two_digits(clock.second)
  }
}

pub spec fn is_clock_writable(clock: Clockface) -> Bool {
  clock.hour < 100
    and clock.minute < 100
    and clock.second < 100
    and (clock.style is :either) == (clock.last is :hour)
}

pub spec fn spells_decimals(text: [u8], decimals: Decimals?) -> Bool {
  are_decimals_writable(decimals) and text == decimals_spelling(decimals)
}

pub spec fn decimals_spelling(given: Decimals?) -> [u8] {
  decimals = given else return []
  [decimals.mark] + decimals.fraction.digits.map(digit => last_digit(digit))
}

pub spec fn are_decimals_writable(given: Decimals?) -> Bool {
  decimals = given else return true
  decimals.mark is '.' | ',' and decimals.fraction.digits.size > 0
}

pub spec fn spells_offset(text: [u8], offset: WrittenOffset?) -> Bool {
  is_offset_writable(offset) and text == offset_spelling(offset)
}

pub spec fn offset_spelling(given: WrittenOffset?) -> [u8] {
  offset = given else return []
  size = offset.size else return [offset.mark]
  [offset.mark] + clock_spelling(size)
}

spec fn is_offset_writable(given: WrittenOffset?) -> Bool {
  offset = given else return true
  size = offset.size else return offset.mark is 'Z' | 'z'
  offset.mark is '+' | '-' and is_clock_writable(size) and size.last is not :second
}

pub spec fn punctuation(mark: u8, style: Style) -> [u8] {
  if style is :punctuated { [mark] } else { [] }
}

pub spec fn last_digit(number: Int) -> u8 { u8(Int('0') + number.floor_mod(10)) }

pub spec fn two_digits(number: Int) -> [u8] { [last_digit(number / 10), last_digit(number)] }

pub spec fn three_digits(number: Int) -> [u8] { two_digits(number / 10) + [last_digit(number)] }

pub spec fn four_digits(number: Int) -> [u8] { three_digits(number / 10) + [last_digit(number)] }
