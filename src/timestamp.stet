// The value that a timestamp is read as, and how it's worked out from what was written.

part counting, moving, proofs/positions

import time { Date, Offset }
import ./calendar { DateFields }
import ./duration { Duration, scaled_seconds }
import ./duration_syntax { WrittenDuration }
import ./fraction {
  Fraction, Sign, is_less, numerator, scaled, scaling_keeps_order, ten_to, value_decides_digits,
  whole_millionths,
}
import ./problem { Problem }
import ./syntax { Unit, Written, WrittenOffset, WrittenTime }

// The smallest unit that was written. An hour, a minute or a second may also have decimal places.
pub type Precision = year | month | week | day | hour | minute | second

// The second 60 is a leap second.
pub type Second = Int where 0 <= it <= 60

// The fraction is always of a second. It has as many digits as were written, whatever their unit.
pub data TimeOfDay {
  hour: time.Hour,
  minute: time.MinuteOrSecond,
  second: Second,
  fraction: Fraction,
}

// The date and the time are on the writer's clock, and haven't been moved by the offset.
pub type Timestamp {
  // For a year, a month or a week, this is its first day.
  pub readonly date: Date,
  pub readonly time: TimeOfDay?,
  // The minutes by which the clock is ahead of universal time, or none if the text didn't say.
  pub readonly offset: Offset?,
  pub readonly precision: Precision,
}
  claim (@time is not none) == (@precision is :hour | :minute | :second)
  claim if @time is none { @offset is none }
  claim if @time is some(clock) and clock.second == 60 {
    can_have_leap_second(@date, clock, @offset)
  }

Timestamp is Equal

// The number of digits in the fraction of the smallest unit, such as 2 for both T09.25 and
// T09:15:00.00.
pub fn Timestamp.decimal_places(self) -> Int {
  claim result == fraction_digits(self).size

  @time?.fraction.digits.size else 0
}

// The instant at which this starts, or none if it has no offset. A Moment counts microseconds and
// has no leap seconds, so this is the latest Moment that isn't after the timestamp.
pub fn Timestamp.moment(self) -> Moment? {
  claim (result is none) == (@offset is none)
  claim if result is some(moment) and @offset is some(offset) {
    moment.micros() == micros_since_1970(self, offset)
  }

  @moment_assuming(try @offset)
}

// The same as `moment`, but if the text gave no offset, this many minutes are used for it.
pub fn Timestamp.moment_assuming(self, offset: Offset) -> Moment {
  claim result.micros() == micros_since_1970(self, @offset else offset)

  minute = @local_minute() - (@offset else offset)
  micros = if @second() == 60 {
    59_999_999
  } else {
    @second() * 1_000_000 + @fraction().millionths()
  }

  Moment.epoch() + minute * 1m + micros * 1us
}

// Whether this starts before the other does, to the last digit. If only one of them has an offset
// there's no telling, and the result is none. If neither has, they're taken to be on one clock.
pub fn Timestamp.is_before(self, other: Timestamp) -> Bool? {
  claim (result is none) == ((@offset is none) != (other.offset is none))
  claim if result is some(answer) { answer == is_earlier(self, other) }

  if (@offset is none) != (other.offset is none) { none } else { starts_before(self, other) }
}

// Compares in universal time if both have an offset, and otherwise as they were written.
pub fn starts_before(a: Timestamp, b: Timestamp) -> Bool {
  claim result == is_earlier(a, b)

  minutes_apart = minutes_between(a, b)
  if minutes_apart != 0 { return minutes_apart > 0 }
  if a.second() != b.second() { return a.second() < b.second() }
  a.fraction().is_less_than(b.fraction())
}

// From the minute that a is in to the minute that b is in.
fn minutes_between(a: Timestamp, b: Timestamp) -> Int {
  var minutes = b.local_minute() - a.local_minute()
  if a.offset is some(offset_a) and b.offset is some(offset_b) { minutes += offset_a - offset_b }
  minutes
}

// The whole minutes since the start of 1970, on the writer's clock.
fn Timestamp.local_minute(self) -> Int {
  midnight = @date.day_number() * 24 * 60
  clock = @time else return midnight
  midnight + clock.hour * 60 + clock.minute
}

fn Timestamp.second(self) -> Second { @time?.second else 0 }

fn Timestamp.fraction(self) -> Fraction { @time?.fraction else Fraction {} }

// Shows the punctuated form, with a calendar date for any day, and with a fraction of an hour or a
// minute as the seconds that it comes to.
Timestamp is Shown {
  fn text(self) -> Text {
    if @time is some(clock) {
      return "{@date}T{time_text(clock, @precision)}{offset_text(@offset)}"
    }

    match @precision {
      :year => @date.year.zero_pad(4)
      :month => "{@date.year_month()}"
      :week => {
        (year, week) = @date.iso_week()
        "{year.zero_pad(4)}-W{week.zero_pad(2)}"
      }
      else => "{@date}"
    }
  }
}

fn time_text(clock: TimeOfDay, precision: Precision) -> Text {
  has_fraction = not clock.fraction.digits.is_empty()
  var text = clock.hour.zero_pad(2)
  if has_fraction or precision is not :hour { text.add(":{clock.minute.zero_pad(2)}") }
  if has_fraction or precision is :second { text.add(":{clock.second.zero_pad(2)}") }
  if has_fraction { text.add(".{clock.fraction}") }
  text
}

fn offset_text(offset: Offset?) -> Text {
  minutes = offset else return ""
  if minutes == 0 { return "Z" }
  sign = if minutes < 0 { "-" } else { "+" }
  "{sign}{(minutes.abs() / 60).zero_pad(2)}:{(minutes.abs() % 60).zero_pad(2)}"
}

pub fn resolve(written: Written) -> Timestamp fails Problem {
  claim if succeeds { means(written, result) }
  claim succeeds == is_real(written)
  claim never fails :not_permitted(_)

  day = written.date.fields.first_day()
  precision = precision_of(written)
  written_time = written.time
    else return Timestamp { date: day, time: none, offset: none, precision }
  if not written.date.fields.is_day() { fail :time_without_day }

  clock = time_of_day(written_time)
  offset = offset_in_minutes(written_time.offset)
  if clock.second == 60 and not can_have_leap_second(day, clock, offset) {
    fail :out_of_range(:second)
  }

  date = if written_time.is_end_of_day() {
    day.plus_days(1) else fail :out_of_range(:year)
  } else {
    day
  }

  Timestamp { date, time: clock, offset, precision }
}

fn time_of_day(written: WrittenTime) -> TimeOfDay fails Problem {
  clock = written.clock
  hour = if written.is_end_of_day() { 0 } else { clock.hour }
  if hour > 23 { fail :out_of_range(:hour) }
  if clock.minute > 59 { fail :out_of_range(:minute) }
  if clock.second > 60 { fail :out_of_range(:second) }

  (seconds, rest) = written.fraction().in_seconds(clock.last.seconds)
  TimeOfDay {
    hour,
    minute: clock.minute + seconds / 60,
    second: clock.second + seconds % 60,
    fraction: rest,
  }
}

// A leap second ends a month in universal time. On a clock whose offset isn't known, that could be
// the end of any minute on a month's first or last day, since an offset is less than a day.
fn can_have_leap_second(date: Date, clock: TimeOfDay, offset: Offset?) -> Bool {
  is_first_day = date.day == 1
  is_last_day = date.day == time.days_in_month(date.year, date.month)
  ahead = offset else return is_first_day or is_last_day
  next_universal_minute = clock.hour * 60 + clock.minute + 1 - ahead
  (next_universal_minute == 0 and is_first_day)
    or (next_universal_minute == 24 * 60 and is_last_day)
}

fn offset_in_minutes(written: WrittenOffset?) -> Offset? fails Problem {
  offset = try written
  size = offset.size else return 0
  if size.hour > 23 or size.minute > 59 { fail :out_of_range(:offset) }

  minutes = size.hour * 60 + size.minute
  if offset.mark == '-' { -minutes } else { minutes }
}

pub fn precision_of(written: Written) -> Precision {
  written_time = written.time else return date_precision(written.date.fields)
  clock_precision(written_time.clock.last)
}

table clock_precision(unit: Unit) -> Precision {
  :hour   => :hour
  :minute => :minute
  :second => :second
}

// The last unit of a timestamp's clock, or none if it's just a date.
pub table clock_unit(precision: Precision) -> Unit? {
  :year or :month or :week or :day => none
  :hour                            => :hour
  :minute                          => :minute
  :second                          => :second
}

table date_precision(fields: DateFields) -> Precision {
  :year(_)     => :year
  :month(_, _) => :month
  :week(_, _)  => :week
  :calendar_day(_, _, _) or :week_day(_, _, _) or :ordinal_day(_, _) => :day
}

// Whether the timestamp has the day, the time, the offset and the precision that were written.
pub spec fn means(written: Written, stamp: Timestamp) -> Bool {
  if not is_smallest_unit(written, stamp.precision) { return false }

  written_time = written.time
    else return written.date.fields.names(stamp.date)
      and stamp.time is none
      and stamp.offset is none
  clock = stamp.time else return false

  is_on_day = if written_time.clock.hour == 24 {
    any day: Date {
      written.date.fields.names(day) and time.epoch_day(stamp.date) == time.epoch_day(day) + 1
    }
  } else {
    written.date.fields.names(stamp.date)
  }

  is_on_day
    and is_same_time(written_time, clock)
    and is_same_offset(written_time.offset, stamp.offset)
}

spec fn is_smallest_unit(written: Written, precision: Precision) -> Bool {
  fields = written.date.fields
  match precision {
    :year => fields is :year(_) and written.time is none
    :month => fields is :month(_, _) and written.time is none
    :week => fields is :week(_, _) and written.time is none
    :day => gives_day(fields) and written.time is none
    :hour => gives_day(fields) and written.time?.clock.last == :hour
    :minute => gives_day(fields) and written.time?.clock.last == :minute
    :second => gives_day(fields) and written.time?.clock.last == :second
  }
}

pub spec fn gives_day(fields: DateFields) -> Bool {
  fields is :calendar_day(_, _, _) | :week_day(_, _, _) | :ordinal_day(_, _)
}

// Both sides are in seconds since midnight, multiplied by 10 for each decimal place.
spec fn is_same_time(written: WrittenTime, clock: TimeOfDay) -> Bool {
  face = written.clock
  digits = written_digits(written)
  unit = match face.last {
    :hour => 3600
    :minute => 60
    :second => 1
  }

  scale = ten_to(digits.size)

  face.hour <= 24
    and face.minute < 60
    and (face.second == 60) == (clock.second == 60)
    and clock.fraction.digits.size == digits.size
    and (clock.hour * 3600 + clock.minute * 60 + clock.second) * scale
        + numerator(clock.fraction.digits)
      == (face.hour % 24 * 3600 + face.minute * 60 + face.second) * scale + numerator(digits) * unit
}

spec fn written_digits(written: WrittenTime) -> [fraction.Digit] {
  if written.decimals is some(decimals) { decimals.fraction.digits } else { [] }
}

spec fn is_same_offset(written: WrittenOffset?, minutes: Offset?) -> Bool {
  offset = written else return minutes is none
  minutes is some(ahead) and ahead == minutes_ahead(offset)
}

spec fn minutes_ahead(offset: WrittenOffset) -> Int {
  size = offset.size else return 0
  (size.hour * 60 + size.minute) * if offset.mark == '-' { -1 } else { 1 }
}

// Whether there's such a day, and such a time on it.
pub spec fn is_real(written: Written) -> Bool {
  any day: Date {
    written.date.fields.names(day) and has_real_time(written, day)
  }
}

spec fn has_real_time(written: Written, day: Date) -> Bool {
  written_time = written.time else return true
  face = written_time.clock
  if not gives_day(written.date.fields) { return false }
  if written_time.offset?.size is some(size) and (size.hour >= 24 or size.minute >= 60) {
    return false
  }

  if face.hour == 24 {
    return face.minute == 0
      and face.second == 0
      and (every digit in written_digits(written_time) { digit == 0 })
      and day != Date { year: 9999, month: 12, day: 31 }
  }

  face.hour < 24
    and face.minute < 60
    and (face.second < 60 or (face.second == 60 and may_end_month(written_time, day)))
}

// Whether this minute could be the last of a month in universal time.
spec fn may_end_month(written: WrittenTime, day: Date) -> Bool {
  last_day = time.days_in_month(day.year, day.month)
  offset = written.offset else return day.day == 1 or day.day == last_day
  hours = (day.day - 1) * 24 + written.clock.hour
  minutes_into_month = hours * 60 + written.clock.minute + 1 - minutes_ahead(offset)
  minutes_into_month == 0 or minutes_into_month == last_day * 24 * 60
}

// Whether a starts before b. Offsets count only if both have one.
pub spec fn is_earlier(a: Timestamp, b: Timestamp) -> Bool {
  (second_a, second_b) = if a.offset is some(offset_a) and b.offset is some(offset_b) {
    (second_number(a, offset_a), second_number(b, offset_b))
  } else {
    (second_number(a, 0), second_number(b, 0))
  }

  second_a < second_b or (second_a == second_b and is_less(fraction_digits(a), fraction_digits(b)))
}

// Numbers the seconds in order, with 61 to each minute so that there's room for a leap second.
spec fn second_number(stamp: Timestamp, offset: Int) -> Int {
  minutes_since_1970(stamp, offset) * 61 + (stamp.time?.second else 0)
}

spec fn minutes_since_1970(stamp: Timestamp, offset: Int) -> Int {
  hours = time.epoch_day(stamp.date) * 24 + (stamp.time?.hour else 0)
  hours * 60 + (stamp.time?.minute else 0) - offset
}

// This rounds down, and all of a leap second counts as the last microsecond of its minute.
spec fn micros_since_1970(stamp: Timestamp, offset: Int) -> Int {
  into_minute = (stamp.time?.second else 0) * 1_000_000 + whole_millionths(fraction_digits(stamp))
  minutes_since_1970(stamp, offset) * 60_000_000 + min(into_minute, 59_999_999)
}

pub spec fn fraction_digits(stamp: Timestamp) -> [fraction.Digit] {
  if stamp.time is some(clock) { clock.fraction.digits } else { [] }
}
