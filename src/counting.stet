// Counts the time between two timestamps, and counts a duration from one.

part of timestamp

pub table Direction | sign: Sign {
  forwards          | 1
  backwards         | -1
}

const seconds_in_day = 24 * 3600

// From where one begins to where the other does. Offsets count only if both have one.
pub fn time_between(start: Timestamp, end: Timestamp) -> Duration {
  proved require not is_earlier(end, start)
  claim is_time_between(start, end, result)

  // All of a leap second counts as the start of the next minute.
  start_fraction = if start.second() == 60 { Fraction {} } else { start.fraction() }
  end_fraction = if end.second() == 60 { Fraction {} } else { end.fraction() }

  places = max(start.decimal_places(), end.decimal_places())
  (carry, rest) = end_fraction.plus(-1, start_fraction, places)
  seconds = minutes_between(start, end) * 60 + end.second() - start.second()
  proof scaling_keeps_order(end_fraction.digits, start_fraction.digits, places)
  prove seconds + carry >= 0  // The ends are in order, so there's a second for any borrow.
  duration.of_seconds(seconds + carry, rest)
}

// Works out the other end of an interval. Its precision depends on how the duration was written.
pub fn count_from(
  stamp: Timestamp,
  direction: Direction,
  span: Duration,
  written: WrittenDuration,
) -> Timestamp fails Problem {
  proved require duration.means(written, span)
  claim succeeds == can_count(stamp, direction, span, written)
  claim never fails :not_permitted(_)
  claim if succeeds { is_counted(stamp, direction, span, written, result) }

  unit = last_unit(written)
  if has_clock(unit) and stamp.precision is :year | :month | :week { fail :time_without_day }
  if stamp.second() == 60 { fail :out_of_range(:second) }

  sign = direction.sign
  places = max(stamp.decimal_places(), written.decimal_places())
  (carry, rest) = stamp.fraction().plus(sign, span.fraction, places)
  seconds = stamp.second_of_day() + sign * span.seconds + carry

  // If the month that's reached lacks the day, this takes its last day.
  after_months = stamp.date.plus_months(sign * span.months) else fail :out_of_range(:year)
  spec reached = (time.epoch_day(after_months) + sign * span.days) * seconds_in_day + seconds
  proof sum_is_destination(
    stamp,
    direction,
    span,
    places,
    after_months,
    carry,
    numerator(rest.digits),
    reached,
  )
  proof whole_seconds_decide(reached, numerator(rest.digits), ten_to(places))

  date = after_months.plus_days(sign * span.days + seconds.floor_div(seconds_in_day))
    else fail :out_of_range(:year)

  precision = finer(stamp.precision, unit)
  prove time.epoch_day(date) * seconds_in_day + seconds.floor_mod(seconds_in_day) == reached
  if not has_clock(precision) {
    return Timestamp { date, time: none, offset: none, precision }
  }

  second = seconds.floor_mod(seconds_in_day)
  clock = TimeOfDay {
    hour: second / 3600,
    minute: second / 60 % 60,
    second: second % 60,
    fraction: rest,
  }

  proof position_of(Timestamp { date, time: clock, offset: stamp.offset, precision }, reached)
  Timestamp { date, time: clock, offset: stamp.offset, precision }
}

fn Timestamp.second_of_day(self) -> Int {
  clock = @time else return 0
  clock.hour * 3600 + clock.minute * 60 + clock.second
}

pub spec fn is_time_between(start: Timestamp, end: Timestamp, span: Duration) -> Bool {
  places = max(fraction_digits(start).size, fraction_digits(end).size)
  apart = if start.offset is some(start_offset) and end.offset is some(end_offset) {
    position(end, end_offset, places) - position(start, start_offset, places)
  } else {
    position(end, 0, places) - position(start, 0, places)
  }

  span.months == 0
    and span.days == 0
    and span.fraction.digits.size <= places
    and scaled_seconds(span, places) == apart
}

// The seconds from 1970 to where the timestamp begins, multiplied by 10 for each of these places.
spec fn position(stamp: Timestamp, offset: Int, places: Int) -> Int {
  minutes = minutes_since_1970(stamp, offset)
  second = stamp.time?.second else 0
  if second == 60 { return (minutes + 1) * 60 * ten_to(places) }
  (minutes * 60 + second) * ten_to(places) + scaled(fraction_digits(stamp), places)
}

pub spec fn can_count(
  stamp: Timestamp,
  direction: Direction,
  span: Duration,
  written: WrittenDuration,
) -> Bool {
  places = max(fraction_digits(stamp).size, duration.written_digits(written).size)
  (written.time is none or stamp.precision is not (:year | :month | :week))
    and stamp.time?.second != 60
    and destination(stamp, direction, span, places) is some(reached)
    and is_in_calendar(reached, ten_to(places))
}

// Whether a position, whose seconds are multiplied by the scale, is in the years 0000 to 9999.
spec fn is_in_calendar(reached: Int, scale: Int) -> Bool {
  first_day = time.epoch_day(Date { year: 0, month: 1, day: 1 })
  last_day = time.epoch_day(Date { year: 9999, month: 12, day: 31 })
  first_day * 86_400 * scale <= reached < (last_day + 1) * 86_400 * scale
}

// Whether `other` is the end that's worked out from this timestamp and duration.
pub spec fn is_counted(
  stamp: Timestamp,
  direction: Direction,
  span: Duration,
  written: WrittenDuration,
  other: Timestamp,
) -> Bool {
  places = max(fraction_digits(stamp).size, duration.written_digits(written).size)
  fraction_digits(other).size == places
    and other.precision == finest_unit(stamp.precision, written)
    and other.offset == stamp.offset
    and stamp.time?.second != 60
    and other.time?.second != 60
    and destination(stamp, direction, span, places) is some(reached)
    and position(other, 0, places) == reached
}

spec fn finest_unit(precision: Precision, written: WrittenDuration) -> Precision {
  if precision is :second or written.time?.seconds is not none { return :second }
  if precision is :minute or written.time?.minutes is not none { return :minute }
  if precision is :hour or written.time is not none { return :hour }
  if precision is :day or written.date.days is not none { return :day }
  if precision is :week and written.date.weeks is not none { return :week }
  if precision is :week or written.date.weeks is not none { return :day }
  if precision is :month or written.date.months is not none { :month } else { :year }
}

// The position that's reached on the timestamp's own clock, or none if the months leave the
// calendar.
spec fn destination(stamp: Timestamp, direction: Direction, span: Duration, places: Int) -> Int? {
  is_forwards = direction is :forwards
  date = try stamp.date.plus_months(if is_forwards { span.months } else { -span.months })
  day = 86_400 * ten_to(places)
  after_months =
    position(stamp, 0, places) + (time.epoch_day(date) - time.epoch_day(stamp.date)) * day
  rest = span.days * day + scaled_seconds(span, places)
  if is_forwards { after_months + rest } else { after_months - rest }
}
