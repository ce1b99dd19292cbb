// Reads calendar, week and day-of-year timestamps, durations and intervals.

pub module

must not panic

import ./src/duration
import ./src/duration_spelling { spells_duration, spells_with_duration }
import ./src/duration_syntax { WrittenDuration, is_duration, read_duration }
import ./src/end_spelling { has_duration, no_written_end_is_a_duration, spells_interval }
import ./src/form
import ./src/fraction
import ./src/interval
import ./src/interval_end { read_end }
import ./src/problem
import ./src/profile {
  are_in_one_style, check_duration_forms, check_forms, check_styles, check_worked_out_forms,
  is_duration_permitted, is_permitted, is_worked_out_permitted,
}
import ./src/spelling { spells }
import ./src/syntax { Written }
import ./src/timestamp { Direction, can_count, count_from, counting_keeps_order, is_counted }

pub type Timestamp = timestamp.Timestamp
pub type Interval = interval.Interval
pub type Duration = duration.Duration
pub type Precision = timestamp.Precision
pub type TimeOfDay = timestamp.TimeOfDay
pub type Second = timestamp.Second
pub type Fraction = fraction.Fraction
pub type Digit = fraction.Digit
pub type Profile = profile.Profile
pub type Form = form.Form
pub type Problem = problem.Problem
pub type Field = problem.Field

// This has the ways in which feeds depart from ISO 8601. It lacks two forms that most people
// read differently from the standard, to which the end of T09:00:00/11:30 is 09:11:30, and
// 09:00-17:00 is one time with an offset.
pub const unambiguous: Profile = Profile.of(Form.all).without([:end_without_hour, :unusual_offset])

// The forms that ISO 8601 has.
pub const iso_8601: Profile = Profile.of(Form.all)
  .without([:mixed_styles, :negative_zero_offset, :space_separator, :lower_case])

// RFC 3339's date-time, such as 2024-03-05T09:30:15.25+01:00, which always has an offset.
pub const rfc_3339: Profile = Profile.of([
  :calendar_date,
  :punctuated,
  :second_precision,
  :second_fraction,
  :z_offset,
  :numeric_offset,
  :negative_zero_offset,
  :lower_case,
  :leap_second,
  :unusual_offset,
])

// Reads a timestamp such as 2024-03-05, 20240305, 2024-W10-2 or 2024-065, which may go on with
// a time, a fraction and an offset, as in 2024-03-05T09:30:15.25+01:00.
pub fn parse(text: Str, permitted: Profile = unambiguous) -> Timestamp fails Problem {
  claim never panics
  claim terminates
  claim succeeds
    == any written: Written { spells(text, written) and is_acceptable(written, permitted) }
  claim every written: Written {
    if succeeds and spells(text, written) { timestamp.means(written, result) }
  }

  claim if succeeds { (result.offset is not none) == gives_offset(text) }
  claim if succeeds and result.time is not none and result.offset is none {
    permitted.permits(:time_without_offset)
  }

  // The profile is blamed only if the text is well formed, and exists.
  claim if fails :not_permitted(_) {
    any written: Written { spells(text, written) and timestamp.is_real(written) }
  }

  written = syntax.read_timestamp(text)
  stamp = timestamp.resolve(written)
  check_forms(written, permitted)
  stamp
}

// Reads a duration such as P1Y2M3D, PT1H30M, PT0.5S or P2W.
pub fn parse_duration(text: Str, permitted: Profile = unambiguous) -> Duration fails Problem {
  claim never panics
  claim terminates
  claim succeeds == any written: WrittenDuration {
    spells_duration(text, written)
      and duration.is_in_range(written)
      and is_duration_permitted(written, permitted)
  }

  claim every written: WrittenDuration {
    if succeeds and spells_duration(text, written) { duration.means(written, result) }
  }

  claim if fails :not_permitted(_) {
    any written: WrittenDuration {
      spells_duration(text, written) and duration.is_in_range(written)
    }
  }

  written = read_duration(text)
  span = duration.resolve(written)
  check_duration_forms(written, permitted)
  span
}

// Reads two timestamps with a / between them. The end may leave out its leading fields and its
// offset, and then has the start's. Either one may be a duration instead, and is then worked out.
pub fn parse_interval(text: Str, permitted: Profile = unambiguous) -> Interval fails Problem {
  claim never panics
  claim terminates
  claim if succeeds and not has_duration(text) {
    any start: Written {
      any end: Written { spells_interval(text, start, end) }
    }
  }

  claim if succeeds and not is_duration(text.cut('/').0) {
    result.start == parse(text.cut('/').0, permitted)
  }

  claim every start: Written {
    every end: Written {
      if succeeds and spells_interval(text, start, end) {
        timestamp.means(start, result.start) and timestamp.means(end, result.end)
      }
    }
  }

  // A well-formed text is refused only for one of these reasons.
  claim every start: Written {
    every end: Written {
      if spells_interval(text, start, end) {
        succeeds
          == (is_acceptable(start, permitted)
            and is_acceptable(end, permitted)
            and (permitted.permits(:mixed_styles) or are_in_one_style(start, end))
            and are_in_order(timestamp.resolve(start), timestamp.resolve(end)))
      }
    }
  }

  // The profile is blamed only if both ends are well formed, and exist.
  claim if fails :not_permitted(_) {
    has_duration(text) or any start: Written {
      any end: Written {
        spells_interval(text, start, end) and timestamp.is_real(start) and timestamp.is_real(end)
      }
    }
  }

  // The same goes for a timestamp and a duration.
  spec direction = if is_duration(text.cut('/').0) {
    Direction.backwards
  } else {
    Direction.forwards
  }

  claim if has_duration(text) and (succeeds or fails :not_permitted(_)) {
    any given: Written {
      any written: WrittenDuration {
        spells_with_duration(text, given, written) and can_work_out(given, direction, written)
      }
    }
  }

  claim every given: Written {
    every written: WrittenDuration {
      if spells_with_duration(text, given, written) {
        succeeds == may_work_out(given, direction, written, permitted)
          and if succeeds { is_worked_out(given, direction, written, result) }
      }
    }
  }

  prove every start: Written {
    every end: Written {
      if spells_interval(text, start, end) { not has_duration(text) }
    }
  }

  (start_text, after_slash) = text.cut('/')
  end_text = after_slash else fail :missing_slash
  prove has_duration(text) == (is_duration(start_text) or is_duration(end_text))
  if is_duration(start_text) {
    return parse_duration_and_end(start_text, end_text, permitted)
  }

  if is_duration(end_text) {
    return parse_start_and_duration(start_text, end_text, permitted)
  }

  start = syntax.read_timestamp(start_text)
  start_stamp = timestamp.resolve(start)
  end = read_end(end_text, start)
  end_stamp = timestamp.resolve(end)

  // These are the ends that the claim about `not_permitted` asks for.
  prove spells_interval(text, start, end) and timestamp.is_real(start) and timestamp.is_real(end)

  check_forms(start, permitted)
  check_forms(end, permitted)
  check_styles(start, end, permitted)
  interval.between(start_stamp, end_stamp)
}

fn parse_start_and_duration(start_text: Str, duration_text: Str, permitted: Profile) -> Interval
    fails Problem {
  written_start = syntax.read_timestamp(start_text)
  start = timestamp.resolve(written_start)
  written = read_duration(duration_text)
  span = duration.resolve(written)
  end = count_from(start, :forwards, span, written)

  check_forms(written_start, permitted)
  check_duration_forms(written, permitted)
  check_worked_out_forms(end, permitted)
  proof counting_keeps_order(start, :forwards, span, written, end)
  interval.between(start, end)
}

fn parse_duration_and_end(duration_text: Str, end_text: Str, permitted: Profile) -> Interval
    fails Problem {
  written = read_duration(duration_text)
  span = duration.resolve(written)
  written_end = syntax.read_timestamp(end_text)
  end = timestamp.resolve(written_end)
  start = count_from(end, :backwards, span, written)

  check_duration_forms(written, permitted)
  check_forms(written_end, permitted)
  check_worked_out_forms(start, permitted)
  proof counting_keeps_order(end, :backwards, span, written, start)
  interval.between(start, end)
}

spec fn is_acceptable(written: Written, permitted: Profile) -> Bool {
  timestamp.is_real(written) and is_permitted(written, permitted)
}

// Whether both sides exist, and so does the end that they lead to.
spec fn can_work_out(given: Written, direction: Direction, written: WrittenDuration) -> Bool {
  timestamp.resolve(given) returns stamp
    and duration.resolve(written) returns span
    and can_count(stamp, direction, span, written)
}

spec fn may_work_out(
  given: Written,
  direction: Direction,
  written: WrittenDuration,
  permitted: Profile,
) -> Bool {
  timestamp.resolve(given) returns stamp
    and duration.resolve(written) returns span
    and count_from(stamp, direction, span, written) returns other
    and is_permitted(given, permitted)
    and is_duration_permitted(written, permitted)
    and is_worked_out_permitted(other, permitted)
}

spec fn is_worked_out(
  given: Written,
  direction: Direction,
  written: WrittenDuration,
  ends: Interval,
) -> Bool {
  (stamp, other) = if direction is :forwards {
    (ends.start, ends.end)
  } else {
    (ends.end, ends.start)
  }

  timestamp.means(given, stamp)
    and duration.resolve(written) returns span
    and is_counted(stamp, direction, span, written, other)
}

spec fn are_in_order(start: Timestamp, end: Timestamp) -> Bool {
  not interval.has_offset_on_one_time(start, end) and not timestamp.is_earlier(end, start)
}

// Whether a Z or a sign comes anywhere after the mark that starts the time.
spec fn gives_offset(text: [u8]) -> Bool {
  any i in 0..text.size {
    text[i] is 'T' | 't' | ' ' and any j in i + 1..text.size { text[j] is 'Z' | 'z' | '+' | '-' }
  }
}
