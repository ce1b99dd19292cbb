// Works out a timestamp from what was written, or refuses one that doesn't exist.

part of timestamp

pub fn resolve(written: Written) -> Timestamp fails Problem {
  claim if succeeds { means(written, result) }
  claim succeeds == is_real(written)
  claim never fails :not_permitted(_)

  day = written.date.fields.first_day()
  precision = precision_of(written)
  written_time = written.time
    else return Timestamp { date: day, time: none, offset: none, precision }
  if not written.date.fields.is_day() { fail :time_without_day }

  clock = time_of_day(written_time)
  offset = offset_in_minutes(written_time.offset)
  if clock.second == 60 and not can_have_leap_second(day, clock, offset) {
    fail :out_of_range(:second)
  }

  date = if written_time.is_end_of_day() {
    day.plus_days(1) else fail :out_of_range(:year)
  } else {
    day
  }

  Timestamp { date, time: clock, offset, precision }
}

fn time_of_day(written: WrittenTime) -> TimeOfDay fails Problem {
  clock = written.clock
  hour = if written.is_end_of_day() { 0 } else { clock.hour }
  if hour > 23 { fail :out_of_range(:hour) }
  if clock.minute > 59 { fail :out_of_range(:minute) }
  if clock.second > 60 { fail :out_of_range(:second) }

  (seconds, rest) = written.fraction().in_seconds(clock.last.seconds)
  TimeOfDay {
    hour,
    minute: clock.minute + seconds / 60,
    second: clock.second + seconds % 60,
    fraction: rest,
  }
}

fn offset_in_minutes(written: WrittenOffset?) -> Offset? fails Problem {
  offset = try written
  size = offset.size else return 0
  if size.hour > 23 or size.minute > 59 { fail :out_of_range(:offset) }

  minutes = size.hour * 60 + size.minute
  if offset.mark == '-' { -minutes } else { minutes }
}
