// The specification that `resolve` is proved against: which written timestamps exist, and what each
// one means. It shares no code with `resolve`, so that one slip can't change both.

part of timestamp

// Whether the timestamp has the day, the time, the offset and the precision that were written.
pub spec fn means(written: Written, stamp: Timestamp) -> Bool {
  if not is_smallest_unit(written, stamp.precision) { return false }

  written_time = written.time
    else return written.date.fields.names(stamp.date)
      and stamp.time is none
      and stamp.offset is none
  clock = stamp.time else return false

  is_on_day = if written_time.clock.hour == 24 {
    any day: Date {
      written.date.fields.names(day) and time.epoch_day(stamp.date) == time.epoch_day(day) + 1
    }
  } else {
    written.date.fields.names(stamp.date)
  }

  is_on_day
    and is_same_time(written_time, clock)
    and is_same_offset(written_time.offset, stamp.offset)
}

spec fn is_smallest_unit(written: Written, precision: Precision) -> Bool {
  fields = written.date.fields
  match precision {
    :year => fields is :year(_) and written.time is none
    :month => fields is :month(_, _) and written.time is none
    :week => fields is :week(_, _) and written.time is none
    :day => gives_day(fields) and written.time is none
    :hour => gives_day(fields) and written.time?.clock.last == :hour
    :minute => gives_day(fields) and written.time?.clock.last == :minute
    :second => gives_day(fields) and written.time?.clock.last == :second
  }
}

pub spec fn gives_day(fields: DateFields) -> Bool {
  fields is :calendar_day(_, _, _) | :week_day(_, _, _) | :ordinal_day(_, _)
}

// Both sides are in seconds since midnight, multiplied by 10 for each decimal place.
spec fn is_same_time(written: WrittenTime, clock: TimeOfDay) -> Bool {
  face = written.clock
  digits = written_digits(written)
  unit = match face.last {
    :hour => 3600
    :minute => 60
    :second => 1
  }

  scale = ten_to(digits.size)

  face.hour <= 24
    and face.minute < 60
    and (face.second == 60) == (clock.second == 60)
    and clock.fraction.digits.size == digits.size
    and (clock.hour * 3600 + clock.minute * 60 + clock.second) * scale
        + numerator(clock.fraction.digits)
      == (face.hour % 24 * 3600 + face.minute * 60 + face.second) * scale + numerator(digits) * unit
}

spec fn written_digits(written: WrittenTime) -> [fraction.Digit] {
  if written.decimals is some(decimals) { decimals.fraction.digits } else { [] }
}

spec fn is_same_offset(written: WrittenOffset?, minutes: Offset?) -> Bool {
  offset = written else return minutes is none
  minutes is some(ahead) and ahead == minutes_ahead(offset)
}

spec fn minutes_ahead(offset: WrittenOffset) -> Int {
  size = offset.size else return 0
  (size.hour * 60 + size.minute) * if offset.mark == '-' { -1 } else { 1 }
}

// Whether there's such a day, and such a time on it.
pub spec fn is_real(written: Written) -> Bool {
  any day: Date {
    written.date.fields.names(day) and has_real_time(written, day)
  }
}

spec fn has_real_time(written: Written, day: Date) -> Bool {
  written_time = written.time else return true
  face = written_time.clock
  if not gives_day(written.date.fields) { return false }
  if written_time.offset?.size is some(size) and (size.hour >= 24 or size.minute >= 60) {
    return false
  }

  if face.hour == 24 {
    return face.minute == 0
      and face.second == 0
      and (every digit in written_digits(written_time) { digit == 0 })
      and day != Date { year: 9999, month: 12, day: 31 }
  }

  face.hour < 24
    and face.minute < 60
    and (face.second < 60 or (face.second == 60 and may_end_month(written_time, day)))
}

// Whether this minute could be the last of a month in universal time.
spec fn may_end_month(written: WrittenTime, day: Date) -> Bool {
  last_day = time.days_in_month(day.year, day.month)
  offset = written.offset else return day.day == 1 or day.day == last_day
  hours = (day.day - 1) * 24 + written.clock.hour
  minutes_into_month = hours * 60 + written.clock.minute + 1 - minutes_ahead(offset)
  minutes_into_month == 0 or minutes_into_month == last_day * 24 * 60
}
