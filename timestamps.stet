// Reads calendar, week and day-of-year timestamps, durations and intervals.

pub module

must not panic

import ./src/acceptance {
  are_in_order, direction_of, gives_offset, has_real_ends, is_acceptable,
  is_acceptable_with_duration, is_worked_out,
}
import ./src/duration
import ./src/duration_spelling { spells_duration, spells_with_duration }
import ./src/duration_syntax { WrittenDuration, is_duration, read_duration }
import ./src/end_spelling { has_duration, no_written_end_is_a_duration, spells_interval }
import ./src/form
import ./src/fraction
import ./src/interval
import ./src/problem
import ./src/profile { are_in_one_style, check_duration_forms, check_forms, is_duration_permitted }
import ./src/sides {
  join_ends, read_duration_side, read_end_side, read_timestamp_side, work_out_end,
}
import ./src/spelling { spells }
import ./src/syntax { Written }
import ./src/timestamp

pub type Timestamp = timestamp.Timestamp
pub type Interval = interval.Interval
pub type Duration = duration.Duration
pub type Precision = timestamp.Precision
pub type TimeOfDay = timestamp.TimeOfDay
pub type Second = timestamp.Second
pub type Fraction = fraction.Fraction
pub type Digit = fraction.Digit
pub type Profile = profile.Profile
pub type Form = form.Form
pub type Problem = problem.Problem
pub type Field = problem.Field

// The default profile. It permits every form but two, which are easily misread:
// - An end that leaves out the hour. In ISO 8601, T09:00:00/11:30 ends at 09:11:30.
// - An offset that no place keeps. In ISO 8601, 09:00-17:00 is one time, with the offset -17:00.
pub const unambiguous: Profile = Profile.of(Form.all).without([:end_without_hour, :unusual_offset])

// The forms that ISO 8601 has.
pub const iso_8601: Profile = Profile.of(Form.all)
  .without([:mixed_styles, :negative_zero_offset, :space_separator, :lower_case])

// RFC 3339's date-time, such as 2024-03-05T09:30:15.25+01:00, which always has an offset.
pub const rfc_3339: Profile = Profile.of([
  :calendar_date,
  :punctuated,
  :second_precision,
  :second_fraction,
  :z_offset,
  :numeric_offset,
  :negative_zero_offset,
  :lower_case,
  :leap_second,
  :unusual_offset,
])

// Reads a timestamp such as 2024-03-05, 20240305, 2024-W10-2 or 2024-065, which may go on with
// a time, a fraction and an offset, as in 2024-03-05T09:30:15.25+01:00.
pub fn parse(text: Str, permitted: Profile = unambiguous) -> Timestamp fails Problem {
  claim never panics
  claim terminates
  claim succeeds
    == any written: Written { spells(text, written) and is_acceptable(written, permitted) }
  claim every written: Written {
    if succeeds and spells(text, written) { timestamp.means(written, result) }
  }

  claim if succeeds { (result.offset is not none) == gives_offset(text) }
  claim if succeeds and result.time is not none and result.offset is none {
    permitted.permits(:time_without_offset)
  }

  // The profile is blamed only if the text is well formed, and exists.
  claim if fails :not_permitted(_) {
    any written: Written { spells(text, written) and timestamp.is_real(written) }
  }

  written = syntax.read_timestamp(text)
  stamp = timestamp.resolve(written)
  check_forms(written, permitted)
  stamp
}

// Reads a duration such as P1Y2M3D, PT1H30M, PT0.5S or P2W.
pub fn parse_duration(text: Str, permitted: Profile = unambiguous) -> Duration fails Problem {
  claim never panics
  claim terminates
  claim succeeds == any written: WrittenDuration {
    spells_duration(text, written)
      and duration.is_in_range(written)
      and is_duration_permitted(written, permitted)
  }

  claim every written: WrittenDuration {
    if succeeds and spells_duration(text, written) { duration.means(written, result) }
  }

  claim if fails :not_permitted(_) {
    any written: WrittenDuration {
      spells_duration(text, written) and duration.is_in_range(written)
    }
  }

  written = read_duration(text)
  span = duration.resolve(written)
  check_duration_forms(written, permitted)
  span
}

// Reads two timestamps with a / between them. The end may leave out its leading fields and its
// offset, and then has the start's. Either one may be a duration instead, and is then worked out.
pub fn parse_interval(text: Str, permitted: Profile = unambiguous) -> Interval fails Problem {
  claim never panics
  claim terminates

  // A text is accepted, or the profile blamed, only if it's well formed and both ends exist.
  claim if succeeds or fails :not_permitted(_) { has_real_ends(text) }

  claim if succeeds and not is_duration(text.cut('/').0) {
    result.start == parse(text.cut('/').0, permitted)
  }

  // Two well-formed ends are refused only for one of these reasons, and mean what was written.
  claim every start: Written {
    every end: Written {
      if spells_interval(text, start, end) {
        succeeds
            == (is_acceptable(start, permitted)
              and is_acceptable(end, permitted)
              and (permitted.permits(:mixed_styles) or are_in_one_style(start, end))
              and are_in_order(timestamp.resolve(start), timestamp.resolve(end)))
          and if succeeds {
            timestamp.means(start, result.start) and timestamp.means(end, result.end)
          }
      }
    }
  }

  // The same goes for a timestamp and a duration.
  claim every given: Written {
    every written: WrittenDuration {
      if spells_with_duration(text, given, written) {
        succeeds == is_acceptable_with_duration(given, direction_of(text), written, permitted)
          and if succeeds { is_worked_out(given, direction_of(text), written, result) }
      }
    }
  }

  proof no_written_end_is_a_duration(text)

  (left, after_slash) = text.cut('/')
  right = after_slash else fail :missing_slash
  prove has_duration(text) == (is_duration(left) or is_duration(right))
  if is_duration(left) {
    length = read_duration_side(left)
    return work_out_end(read_timestamp_side(right), :backwards, length, permitted)
  }

  start = read_timestamp_side(left)
  if is_duration(right) {
    return work_out_end(start, :forwards, read_duration_side(right), permitted)
  }

  end = read_end_side(right, start)

  // These are the ends that `has_real_ends` asks for.
  prove spells_interval(text, start.written, end.written)
  join_ends(start, end, permitted)
}
