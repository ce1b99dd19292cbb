// Says where a timestamp falls in time, and which of two starts first.

part of timestamp

// The instant at which this starts, or none if it has no offset. A Moment counts microseconds and
// has no leap seconds, so this is the latest Moment that isn't after the timestamp.
pub fn Timestamp.moment(self) -> Moment? {
  claim (result is none) == (@offset is none)
  claim if result is some(moment) and @offset is some(offset) {
    moment.micros() == micros_since_1970(self, offset)
  }

  @moment_assuming(try @offset)
}

// The same as `moment`, but if the text gave no offset, this many minutes are used for it.
pub fn Timestamp.moment_assuming(self, offset: Offset) -> Moment {
  claim result.micros() == micros_since_1970(self, @offset else offset)

  minute = @local_minute() - (@offset else offset)
  micros = if @second() == 60 {
    59_999_999
  } else {
    @second() * 1_000_000 + @fraction().millionths()
  }

  Moment.epoch() + minute * 1m + micros * 1us
}

// Whether this starts before the other does, to the last digit. If only one of them has an offset
// there's no telling, and the result is none. If neither has, they're taken to be on one clock.
pub fn Timestamp.is_before(self, other: Timestamp) -> Bool? {
  claim (result is none) == ((@offset is none) != (other.offset is none))
  claim if result is some(answer) { answer == is_earlier(self, other) }

  if (@offset is none) != (other.offset is none) { none } else { starts_before(self, other) }
}

// Compares in universal time if both have an offset, and otherwise as they were written.
pub fn starts_before(a: Timestamp, b: Timestamp) -> Bool {
  claim result == is_earlier(a, b)

  minutes_apart = minutes_between(a, b)
  if minutes_apart != 0 { return minutes_apart > 0 }
  if a.second() != b.second() { return a.second() < b.second() }
  a.fraction().is_less_than(b.fraction())
}

// From the minute that a is in to the minute that b is in.
fn minutes_between(a: Timestamp, b: Timestamp) -> Int {
  var minutes = b.local_minute() - a.local_minute()
  if a.offset is some(offset_a) and b.offset is some(offset_b) { minutes += offset_a - offset_b }
  minutes
}

// The whole minutes since the start of 1970, on the writer's clock.
fn Timestamp.local_minute(self) -> Int {
  midnight = @date.day_number() * minutes_in_day
  clock = @time else return midnight
  midnight + clock.hour * 60 + clock.minute
}

// Whether a starts before b. Offsets count only if both have one.
pub spec fn is_earlier(a: Timestamp, b: Timestamp) -> Bool {
  (second_a, second_b) = if a.offset is some(offset_a) and b.offset is some(offset_b) {
    (second_number(a, offset_a), second_number(b, offset_b))
  } else {
    (second_number(a, 0), second_number(b, 0))
  }

  second_a < second_b or (second_a == second_b and is_less(fraction_digits(a), fraction_digits(b)))
}

// Numbers the seconds in order, with 61 to each minute so that there's room for a leap second.
spec fn second_number(stamp: Timestamp, offset: Int) -> Int {
  minutes_since_1970(stamp, offset) * 61 + (stamp.time?.second else 0)
}

spec fn minutes_since_1970(stamp: Timestamp, offset: Int) -> Int {
  hours = time.epoch_day(stamp.date) * 24 + (stamp.time?.hour else 0)
  hours * 60 + (stamp.time?.minute else 0) - offset
}

// This rounds down, and all of a leap second counts as the last microsecond of its minute.
spec fn micros_since_1970(stamp: Timestamp, offset: Int) -> Int {
  into_minute = (stamp.time?.second else 0) * 1_000_000 + whole_millionths(fraction_digits(stamp))
  minutes_since_1970(stamp, offset) * 60_000_000 + min(into_minute, 59_999_999)
}
