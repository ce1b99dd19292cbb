// The grammar that the readers are proved against. It works from the fields to their text, which is
// the opposite way to the readers, and shares no code with them.

import ./syntax { Style, WrittenDate }

pub spec fn spells_date(text: [u8], date: WrittenDate) -> Bool {
  is_date_writable(date) and text == date_spelling(date)
}

pub spec fn date_spelling(date: WrittenDate) -> [u8] {
  hyphen = punctuation('-', date.style)
  match date.fields {
    :year(year) => four_digits(year)
    :month(year, month) => four_digits(year) + ['-'] + two_digits(month)
    :calendar_day(year, month, day) =>
      four_digits(year) + hyphen + two_digits(month) + hyphen + two_digits(day)
    :week(year, week) => four_digits(year) + hyphen + ['W'] + two_digits(week)
    :week_day(year, week, weekday) =>
      four_digits(year) + hyphen + ['W'] + two_digits(week) + hyphen + [last_digit(weekday)]
    :ordinal_day(year, day) => four_digits(year) + hyphen + three_digits(day)
  }
}

// Whether each number fits its digits. A date has a style only if its text would show that.
pub spec fn is_date_writable(date: WrittenDate) -> Bool {
  has_style = date.style is not :either
  match date.fields {
    :year(_) => not has_style
    :month(_, month) => not has_style and month < 100
    :calendar_day(_, month, day) => has_style and month < 100 and day < 100
    :week(_, week) => has_style and week < 100
    :week_day(_, week, weekday) => has_style and week < 100 and weekday < 10
    :ordinal_day(_, day) => has_style and day < 1000
  }
}

pub spec fn punctuation(mark: u8, style: Style) -> [u8] {
  if style is :punctuated { [mark] } else { [] }
}

pub spec fn last_digit(number: Int) -> u8 { u8(Int('0') + number.floor_mod(10)) }

pub spec fn two_digits(number: Int) -> [u8] { [last_digit(number / 10), last_digit(number)] }

pub spec fn three_digits(number: Int) -> [u8] { two_digits(number / 10) + [last_digit(number)] }

pub spec fn four_digits(number: Int) -> [u8] { three_digits(number / 10) + [last_digit(number)] }
