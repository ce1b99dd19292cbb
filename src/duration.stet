// The value that a duration is read as, and how it's worked out from what was written.

import ./duration_syntax { Amount, TimeParts, WrittenDuration }
import ./fraction { Fraction, numerator, scaled, ten_to }
import ./problem { Problem }

const max_whole_number = 999_999_999_999

// Months, days and seconds are kept apart, so PT24H differs from P1D.
pub type Duration {
  pub readonly months: Size,
  pub readonly days: Size,
  pub readonly seconds: Size,
  // This is a fraction of a second, with no zeros at its end.
  pub readonly fraction: Fraction,
}
  claim @fraction.digits.last() != 0

Duration is Equal

// Leaves out the parts that are zero. Hours never become days.
Duration is Shown {
  fn text(self) -> Text {
    date = "{part_text(@months / 12, 'Y')}{part_text(@months % 12, 'M')}{part_text(@days, 'D')}"
    seconds = if @fraction.digits.is_empty() {
      part_text(@seconds % 60, 'S')
    } else {
      "{@seconds % 60}.{@fraction}S"
    }

    time = "{part_text(@seconds / 3600, 'H')}{part_text(@seconds / 60 % 60, 'M')}{seconds}"
    if not time.is_empty() {
      "P{date}T{time}"
    } else if date.is_empty() {
      "PT0S"
    } else {
      "P{date}"
    }
  }
}

fn part_text(number: Int, letter: Char) -> Text {
  if number == 0 { "" } else { "{number}{letter}" }
}

pub fn of_seconds(seconds: Size, rest: Fraction) -> Duration {
  Duration { months: 0, days: 0, seconds, fraction: rest.without_trailing_zeros() }
}

pub fn resolve(written: WrittenDuration) -> Duration fails Problem {
  claim if is_in_range(written) {
    succeeds and means(written, result)
  } else {
    fails :out_of_range(:duration)
  }

  date = written.date
  months = whole_number(date.years) * 12 + whole_number(date.months)
  days = whole_number(date.weeks) * 7 + whole_number(date.days)
  time = written.time else return Duration { months, days, seconds: 0, fraction: Fraction {} }

  seconds =
    whole_number(time.hours) * 3600 + whole_number(time.minutes) * 60 + whole_number(time.seconds)
  (more_seconds, rest) = time.fraction().in_seconds(time.last_unit().seconds)
  Duration {
    months,
    days,
    seconds: seconds + more_seconds,
    fraction: rest.without_trailing_zeros(),
  }
}

// A part that was left out counts as 0.
fn whole_number(part: Amount?) -> Int fails Problem {
  claim if value_of(part) <= max_whole_number {
    succeeds and result == value_of(part)
  } else {
    fails :out_of_range(:duration)
  }

  amount = part else return 0
  amount.whole.parse_digits_max(10, max_whole_number) else fail :out_of_range(:duration)
}

pub spec fn is_in_range(written: WrittenDuration) -> Bool {
  WrittenDuration { date, time } = written
  every part in [
    date.years,
    date.months,
    date.weeks,
    date.days,
    time?.hours,
    time?.minutes,
    time?.seconds,
  ] {
    value_of(part) < 1_000_000_000_000
  }
}

// Whether the duration is just as long as was written.
pub spec fn means(written: WrittenDuration, span: Duration) -> Bool {
  date = written.date
  if span.months != value_of(date.years) * 12 + value_of(date.months) { return false }
  if span.days != value_of(date.weeks) * 7 + value_of(date.days) { return false }

  time = written.time else return span.seconds == 0 and span.fraction.digits.is_empty()
  whole = value_of(time.hours) * 3600 + value_of(time.minutes) * 60 + value_of(time.seconds)
  unit = if time.seconds is not none { 1 } else if time.minutes is not none { 60 } else { 3600 }
  digits = written_digits(written)
  span.fraction.digits.size <= digits.size
    and scaled_seconds(span, digits.size) == whole * ten_to(digits.size) + numerator(digits) * unit
}

// The digits of the last part's fraction.
pub spec fn written_digits(written: WrittenDuration) -> [fraction.Digit] {
  time = written.time else return []
  last = time.seconds else time.minutes else time.hours
  if last?.decimals is some(decimals) { decimals.fraction.digits } else { [] }
}

spec fn value_of(part: Amount?) -> Int {
  if part is some(amount) { value_of_digits(amount.whole, 10) } else { 0 }
}

// The seconds and their fraction, multiplied by 10 for each of these places.
pub spec fn scaled_seconds(span: Duration, places: Int) -> Int {
  span.seconds * ten_to(places) + scaled(span.fraction.digits, places)
}
