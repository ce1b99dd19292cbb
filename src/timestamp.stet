// The value that a timestamp is read as. Each thing that's done with one has a part of its own.

part counting, meaning, moving, ordering, precision, printing, resolving, proofs/positions

import time { Date, Offset }
import ./calendar { DateFields }
import ./duration { Duration, scaled_seconds }
import ./duration_syntax { WrittenDuration }
import ./fraction {
  Fraction, Sign, is_less, numerator, scaled, scaling_keeps_order, ten_to, value_decides_digits,
  whole_millionths,
}
import ./problem { Problem }
import ./syntax { Unit, Written, WrittenOffset, WrittenTime }

const minutes_in_day = 24 * 60

// The second 60 is a leap second.
pub type Second = Int where 0 <= it <= 60

// The fraction is always of a second. It has as many digits as were written, whatever their unit.
pub data TimeOfDay {
  hour: time.Hour,
  minute: time.MinuteOrSecond,
  second: Second,
  fraction: Fraction,
}

// The date and the time are on the writer's clock, and haven't been moved by the offset.
pub type Timestamp {
  // For a year, a month or a week, this is its first day.
  pub readonly date: Date,
  pub readonly time: TimeOfDay?,
  // The minutes by which the clock is ahead of universal time, or none if the text didn't say.
  pub readonly offset: Offset?,
  pub readonly precision: Precision,
}
  claim (@time is not none) == (@precision is :hour | :minute | :second)
  claim if @time is none { @offset is none }
  claim if @time is some(clock) and clock.second == 60 {
    can_have_leap_second(@date, clock, @offset)
  }

Timestamp is Equal

// The number of digits in the fraction of the smallest unit, such as 2 for both T09.25 and
// T09:15:00.00.
pub fn Timestamp.decimal_places(self) -> Int {
  claim result == fraction_digits(self).size

  @time?.fraction.digits.size else 0
}

fn Timestamp.second(self) -> Second { @time?.second else 0 }

fn Timestamp.fraction(self) -> Fraction { @time?.fraction else Fraction {} }

// A leap second ends a month in universal time. On a clock whose offset isn't known, that could be
// the end of any minute on a month's first or last day, since an offset is less than a day.
fn can_have_leap_second(date: Date, clock: TimeOfDay, offset: Offset?) -> Bool {
  is_first_day = date.day == 1
  is_last_day = date.day == time.days_in_month(date.year, date.month)
  ahead = offset else return is_first_day or is_last_day
  next_universal_minute = clock.hour * 60 + clock.minute + 1 - ahead
  (next_universal_minute == 0 and is_first_day)
    or (next_universal_minute == minutes_in_day and is_last_day)
}

pub spec fn fraction_digits(stamp: Timestamp) -> [fraction.Digit] {
  if stamp.time is some(clock) { clock.fraction.digits } else { [] }
}
