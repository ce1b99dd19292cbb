// Reads the two sides of an interval's /, and makes an interval of them. Both sides and any
// worked-out end have to exist before the profile is asked about any of them.

import ./acceptance { is_acceptable_with_duration, is_worked_out, missing_end_exists }
import ./duration { Duration }
import ./duration_spelling { spells_duration }
import ./duration_syntax { WrittenDuration, read_duration }
import ./end_spelling { spells_end }
import ./interval { Interval }
import ./interval_end { read_end }
import ./problem { Problem }
import ./profile {
  Profile, check_duration_forms, check_forms, check_styles, check_worked_out_forms,
}
import ./spelling { is_date_writable, spells }
import ./syntax { Written, read_timestamp }
import ./timestamp { Direction, Timestamp, count_from, counting_keeps_order }

pub data TimestampSide { written: Written, stamp: Timestamp }
pub data DurationSide { written: WrittenDuration, span: Duration }

pub fn read_timestamp_side(text: Str) -> TimestampSide fails Problem {
  claim if succeeds {
    spells(text, result.written) and timestamp.is_real(result.written)
  }

  claim never fails :not_permitted(_)

  written = read_timestamp(text)
  stamp = timestamp.resolve(written)
  TimestampSide { written, stamp }
}

// The end may borrow from the start.
pub fn read_end_side(text: Str, start: TimestampSide) -> TimestampSide fails Problem {
  proved require is_date_writable(start.written.date)
  claim if succeeds {
    spells_end(text, start.written, result.written) and timestamp.is_real(result.written)
  }

  claim never fails :not_permitted(_)

  written = read_end(text, start.written)
  stamp = timestamp.resolve(written)
  TimestampSide { written, stamp }
}

pub fn read_duration_side(text: Str) -> DurationSide fails Problem {
  claim if succeeds { spells_duration(text, result.written) }
  claim never fails :not_permitted(_)

  written = read_duration(text)
  span = duration.resolve(written)
  DurationSide { written, span }
}

pub fn join_ends(start: TimestampSide, end: TimestampSide, permitted: Profile) -> Interval
    fails Problem {
  check_forms(start.written, permitted)
  check_forms(end.written, permitted)
  check_styles(start.written, end.written, permitted)
  interval.between(start.stamp, end.stamp)
}

// Counts forwards from a start, or backwards from an end.
pub fn work_out_end(
  given: TimestampSide,
  direction: Direction,
  length: DurationSide,
  permitted: Profile,
) -> Interval fails Problem {
  proved require timestamp.resolve(given.written) returns stamp and stamp == given.stamp
  proved require duration.resolve(length.written) returns span and span == length.span
  claim succeeds == is_acceptable_with_duration(given.written, direction, length.written, permitted)
  claim if succeeds or fails :not_permitted(_) {
    missing_end_exists(given.written, direction, length.written)
  }

  claim if succeeds {
    is_worked_out(given.written, direction, length.written, result)
      and given.stamp == if direction is :forwards { result.start } else { result.end }
  }

  other = count_from(given.stamp, direction, length.span, length.written)
  proof counting_keeps_order(given.stamp, direction, length.span, length.written, other)

  // The profile is asked about the left side first.
  if direction is :backwards { check_duration_forms(length.written, permitted) }
  check_forms(given.written, permitted)
  if direction is :forwards { check_duration_forms(length.written, permitted) }
  check_worked_out_forms(other, permitted)

  match direction {
    :forwards => interval.between(given.stamp, other)
    :backwards => interval.between(other, given.stamp)
  }
}
