// Counts the time between two timestamps.

part of timestamp

// From where one begins to where the other does. Offsets count only if both have one.
pub fn time_between(start: Timestamp, end: Timestamp) -> Duration {
  proved require not is_earlier(end, start)

  // All of a leap second counts as the start of the next minute.
  start_fraction = if start.second() == 60 { Fraction {} } else { start.fraction() }
  end_fraction = if end.second() == 60 { Fraction {} } else { end.fraction() }

  places = max(start.decimal_places(), end.decimal_places())
  (carry, rest) = end_fraction.plus(-1, start_fraction, places)
  seconds = minutes_between(start, end) * 60 + end.second() - start.second()
  duration.of_seconds(seconds + carry, rest)
}
