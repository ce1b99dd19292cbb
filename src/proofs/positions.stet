// The arithmetic that connects a timestamp's fields with its exact position.

part of timestamp

pub proof fn counting_keeps_order(
  stamp: Timestamp,
  direction: Direction,
  span: Duration,
  written: WrittenDuration,
  other: Timestamp,
) {
  require duration.means(written, span), is_counted(stamp, direction, span, written, other)
  claim if direction is :forwards {
    not is_earlier(other, stamp)
  } else {
    not is_earlier(stamp, other)
  }

  places = fraction_digits(other).size
  prove span.fraction.digits.size <= places
  prove if direction is :forwards {
    position(other, 0, places) >= position(stamp, 0, places)
  } else {
    position(other, 0, places) <= position(stamp, 0, places)
  }

  positions_give_order(stamp, other, places)
  positions_give_order(other, stamp, places)
}

pub proof fn counting_gives_length(
  stamp: Timestamp,
  direction: Direction,
  span: Duration,
  written: WrittenDuration,
  other: Timestamp,
  length: Duration,
) {
  require duration.means(written, span),
    span.months == 0,
    is_counted(stamp, direction, span, written, other)
  require if direction is :forwards {
    is_time_between(stamp, other, length)
  } else {
    is_time_between(other, stamp, length)
  }

  claim is_as_long(length, span)

  places = fraction_digits(other).size
  prove span.fraction.digits.size <= places
  prove stamp.date.plus_months(0) == stamp.date
  prove scaled_seconds(length, places)
    == (span.days * 86_400 + span.seconds) * ten_to(places) + scaled(span.fraction.digits, places)
  value_decides_digits(length.fraction.digits, span.fraction.digits, places)
}

pub spec fn is_as_long(length: Duration, span: Duration) -> Bool {
  length.seconds == span.days * 86_400 + span.seconds and length.fraction == span.fraction
}

proof fn positions_give_order(a: Timestamp, b: Timestamp, places: Int) {
  require a.offset == b.offset, a.time?.second != 60, b.time?.second != 60
  require fraction_digits(a).size <= places, fraction_digits(b).size <= places
  claim if is_earlier(a, b) { position(a, 0, places) < position(b, 0, places) }

  scaling_keeps_order(fraction_digits(a), fraction_digits(b), places)
}

proof fn whole_seconds_decide(seconds: Int, rest: Int, scale: Int) {
  require 0 <= rest < scale
  claim is_in_calendar(seconds * scale + rest, scale) == is_in_calendar(seconds, 1)
}

proof fn position_of(stamp: Timestamp, seconds: Int) {
  require stamp.time?.second != 60
  require seconds == minutes_since_1970(stamp, 0) * 60 + (stamp.time?.second else 0)

  spec digits = fraction_digits(stamp)
  claim position(stamp, 0, digits.size) == seconds * ten_to(digits.size) + numerator(digits)
}

// The whole seconds and the fractions can be added separately.
proof fn sum_is_destination(
  stamp: Timestamp,
  direction: Direction,
  span: Duration,
  places: Int,
  after_months: Date,
  carry: Int,
  rest: Int,
  seconds: Int,
) {
  spec sign = direction.sign

  require stamp.time?.second != 60, stamp.date.plus_months(sign * span.months) == after_months
  require carry * ten_to(places) + rest
    == scaled(fraction_digits(stamp), places) + sign * scaled(span.fraction.digits, places)
  require seconds
    == (time.epoch_day(after_months) + sign * span.days) * 86_400
      + stamp.second_of_day()
      + sign * span.seconds
      + carry

  claim destination(stamp, direction, span, places) is some(reached)
    and reached == seconds * ten_to(places) + rest

  scale = ten_to(places)
  whole = time.epoch_day(stamp.date) * 86_400 + stamp.second_of_day()
  prove position(stamp, 0, places) == whole * scale + scaled(fraction_digits(stamp), places)
}
