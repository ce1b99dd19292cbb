// The grammar of a duration, which `read_duration` is proved against.

import ./duration_syntax { Amount, DateParts, TimeParts, WrittenDuration }
import ./spelling { are_decimals_writable, decimals_spelling, spells }
import ./syntax { Written }

// Whether the text is this timestamp and this duration, in either order, with a / between them.
pub spec fn spells_with_duration(text: [u8], given: Written, written: WrittenDuration) -> Bool {
  text.cut('/') is (before, some(after))
    and if before is ['P', ..] {
      spells_duration(before, written) and spells(after, given)
    } else {
      spells(before, given) and spells_duration(after, written)
    }
}

pub spec fn spells_duration(text: [u8], written: WrittenDuration) -> Bool {
  date = written.date
  if not are_date_parts_writable(date) { return false }

  time = written.time
    else return (date.years, date.months, date.weeks, date.days) is not (none, none, none, none)
      and text == ['P'] + date_parts_spelling(date)
  date.weeks is none
    and are_time_parts_writable(time)
    and text == ['P'] + date_parts_spelling(date) + ['T'] + time_parts_spelling(time)
}

pub spec fn spells_date_parts(text: [u8], date: DateParts) -> Bool {
  are_date_parts_writable(date) and text == date_parts_spelling(date)
}

spec fn date_parts_spelling(date: DateParts) -> [u8] {
  part_spelling(date.years, 'Y')
    + part_spelling(date.months, 'M')
    + part_spelling(date.weeks, 'W')
    + part_spelling(date.days, 'D')
}

// None has a fraction, and weeks stand alone.
spec fn are_date_parts_writable(date: DateParts) -> Bool {
  DateParts { years, months, weeks, days } = date
  is_part_writable(years, false)
    and is_part_writable(months, false)
    and is_part_writable(weeks, false)
    and is_part_writable(days, false)
    and (weeks is none or (years is none and months is none and days is none))
}

pub spec fn spells_time_parts(text: [u8], time: TimeParts) -> Bool {
  are_time_parts_writable(time) and text == time_parts_spelling(time)
}

spec fn time_parts_spelling(time: TimeParts) -> [u8] {
  part_spelling(time.hours, 'H')
    + part_spelling(time.minutes, 'M')
    + part_spelling(time.seconds, 'S')
}

// There's at least one, and only the last may have a fraction.
spec fn are_time_parts_writable(time: TimeParts) -> Bool {
  TimeParts { hours, minutes, seconds } = time
  (hours, minutes, seconds) is not (none, none, none)
    and is_part_writable(hours, minutes is none and seconds is none)
    and is_part_writable(minutes, seconds is none)
    and is_part_writable(seconds, true)
}

pub spec fn part_spelling(part: Amount?, letter: u8) -> [u8] {
  amount = part else return []
  amount_spelling(amount) + [letter]
}

pub spec fn is_part_writable(part: Amount?, may_have_fraction: Bool) -> Bool {
  amount = part else return true
  is_amount_writable(amount) and (may_have_fraction or amount.decimals is none)
}

pub spec fn spells_amount(text: [u8], amount: Amount) -> Bool {
  is_amount_writable(amount) and text == amount_spelling(amount)
}

spec fn amount_spelling(amount: Amount) -> [u8] {
  claim if is_amount_writable(amount) {
    every byte in result { byte is '0'..='9' | '.' | ',' }
  }

  amount.whole + decimals_spelling(amount.decimals)
}

spec fn is_amount_writable(amount: Amount) -> Bool {
  amount.whole.size > 0
    and (every byte in amount.whole { byte is '0'..='9' })
    and are_decimals_writable(amount.decimals)
}
