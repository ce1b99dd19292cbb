// Laws about the package as a whole, by subject. Their lemmas are in proofs/.
//
// Only the laws about the spellings of a day are stated by the grammar. The others speak just of
// a text's bytes and of the values that a caller sees. So they don't share a mistake in the
// grammar, or in how forms are found.

part proofs/days, proofs/durations, proofs/ends, proofs/marks, proofs/spaces, proofs/styles
part proofs/values

import time { Date, Offset }
import ./src/calendar { DateFields }
import ./src/duration { Duration }
import ./src/duration_spelling { spells_duration, spells_with_duration }
import ./src/duration_syntax { WrittenDuration }
import ./src/end_spelling {
  has_duration, no_written_end_is_a_duration, spells_end, spells_interval,
}
import ./src/fraction { rounding_keeps_order }
import ./src/profile { are_in_one_style, fits_style, is_permitted }
import ./src/sides { read_end_side, read_timestamp_side }
import ./src/spelling {
  four_digits, last_digit, punctuation, spells, spells_time, three_digits, two_digits,
}
import ./src/syntax { Style, Written, WrittenDate, WrittenTime }
import ./src/timestamp {
  counting_gives_length, fraction_digits, gives_day, is_as_long, is_real, means, resolve,
}
import ./timestamps {
  Form, Interval, Profile, Timestamp, iso_8601, parse, parse_duration, parse_interval, rfc_3339,
  unambiguous,
}

// ---- Spellings of a day ----

// Each of a day's six spellings is accepted, and gives that day. Its week and its day of the year
// come from std here, and not from this package's calendar.
pub proof fn every_spelling_gives_the_day(text: Str, date: Date, style: Style) {
  require style is :compact | :punctuated

  spec hyphen = punctuation('-', style)
  spec year = four_digits(date.year)
  spec week_year = date.iso_week().0
  spec week = date.iso_week().1
  spec by_month = year + hyphen + two_digits(date.month) + hyphen + two_digits(date.day)
  spec by_day = year + hyphen + three_digits(date.day_of_year())
  spec by_week = four_digits(week_year)
    + hyphen
    + ['W']
    + two_digits(week)
    + hyphen
    + [last_digit(date.weekday())]

  claim if text == by_month { parse(text).date == date }
  claim if text == by_day { parse(text).date == date }

  // The first two days of the year 0 are in a week of the year before it, which can't be written.
  claim if text == by_week and week_year >= 0 { parse(text).date == date }

  day_is_read(text, date, :calendar_day(date.year, date.month, date.day), style)
  day_is_read(text, date, :ordinal_day(date.year, date.day_of_year()), style)
  if week_year >= 0 {
    std_has_the_same_weeks(date)
    day_is_read(text, date, :week_day(week_year, week, date.weekday()), style)
  }
}

// With a time after them too, two spellings of one day give equal timestamps.
pub proof fn the_spelling_of_a_day_changes_nothing(
  texts: (Str, Str),
  a: Written,
  b: Written,
  day: Date,
  permitted: Profile,
) {
  require spells(texts.0, a), spells(texts.1, b), a.time == b.time
  require gives_day(a.date.fields), a.date.fields.names(day)
  require gives_day(b.date.fields), b.date.fields.names(day)
  claim if parse(texts.0, permitted) returns first and parse(texts.1, permitted) returns second {
    first == second
  }
}

// ---- The second 60 ----

pub proof fn no_leap_second_is_in_mid_month(text: Str, permitted: Profile) {
  claim if parse(text, permitted) returns stamp { not is_mid_month_leap_second(stamp) }
  claim if parse_interval(text, permitted) returns interval {
    not is_mid_month_leap_second(interval.start) and not is_mid_month_leap_second(interval.end)
  }
}

spec fn is_mid_month_leap_second(stamp: Timestamp) -> Bool {
  Date { year, month, day } = stamp.date
  stamp.time?.second == 60 and 1 < day < time.days_in_month(year, month)
}

// ---- Written ends ----

// An end that's a timestamp by itself keeps all that it gives. A year or a month is left out, since
// after 20240305T09-05, 1130 is a time, and 1130-05 is a time with an offset. The end is read
// alone under a profile of its own, since without a borrowed offset it can need other forms.
pub proof fn a_whole_end_is_kept(
  text: Str,
  end_text: Str,
  permitted: Profile,
  any_profile: Profile,
) {
  require text.cut('/').1 is some(after) and after == end_text
  claim if parse_interval(text, permitted) returns interval
      and parse(end_text, any_profile) returns alone
      and alone.precision is not (:year | :month) {
    interval.end.date == alone.date
      and interval.end.time == alone.time
      and interval.end.precision == alone.precision
      and (alone.offset is none or interval.end.offset == alone.offset)
  }

  prove if parse(end_text, any_profile) succeeds { not begins_with_p(end_text) }

  side_is_read_as_alone(end_text, any_profile)
  whole_end_is_read_as_alone(text.cut('/').0, end_text)
  a_duration_leaves_its_timestamp_alone(text, permitted)
}

// An end with no Z and no sign has the start's offset if it has a time, and otherwise has none.
pub proof fn no_offset_is_made_up(text: Str, permitted: Profile) {
  claim if parse_interval(text, permitted) returns interval
      and text.cut('/').1 is some(end_text)
      and (every byte in end_text { byte is not ('Z' | 'z' | '+' | '-') }) {
    interval.end.offset == if interval.end.time is none { none } else { interval.start.offset }
  }

  offset_of_unmarked_end(text.cut('/').1 else "")
}

// An end such as 12-20 or 2024-04 never comes back with a time, even with a space before it, unless
// the start has an offset that's written like -05.
pub proof fn no_date_becomes_a_time(text: Str, permitted: Profile) {
  require text.cut('/').1 is some(end_text) and has_date_shape(end_text.trim_prefix(" "))

  spec start_text = text.cut('/').0.bytes
  claim if parse_interval(text, permitted) returns interval and interval.end.time is not none {
    interval.start.offset is not none and start_text is [.., '-', _, _]
  }

  sides_of_date_shaped_end(text)
}

// After any other start with a time, every profile gives the same reason for refusing such an end.
// The start only has to be valid under some profile, so `permitted` may be one that refuses it.
pub proof fn a_date_after_a_time_is_ambiguous(text: Str, permitted: Profile, any_profile: Profile) {
  claim if text.cut('/') is (start_text, some(end_text))
      and parse(start_text, any_profile) returns start
      and start.time is not none
      and start_text.bytes is not [.., '-', _, _]
      and has_date_shape(end_text) {
    parse_interval(text, permitted) fails :ambiguous_end
  }

  // This spares the prover a long search through durations.
  prove if parse(text.cut('/').0, any_profile) succeeds
      and has_date_shape(text.cut('/').1 else "") {
    not has_duration(text)
  }

  side_is_read_as_alone(text.cut('/').0, any_profile)
  date_shaped_end_is_refused(text.cut('/').0, text.cut('/').1 else "")
}

// Whether the text is NN-NN or NNNN-NN, where N is a digit.
spec fn has_date_shape(text: [u8]) -> Bool {
  text.size is 5 | 7 and every i in 0..text.size {
    if i == text.size - 3 { text[i] == '-' } else { text[i].is_digit() }
  }
}

// A stray space after the slash may get a text refused, but it never changes what a text means, or
// gets one accepted.
pub proof fn a_space_after_the_slash_changes_no_answer(
  spaced: Str,
  plain: Str,
  permitted: Profile,
) {
  require has_extra_space(spaced, plain)
  claim if parse_interval(spaced, permitted) returns interval {
    parse_interval(plain, permitted) returns same and same == interval
  }

  interval_without_space(spaced, plain, permitted)
}

// Whether the two texts differ by just a space straight after the slash.
spec fn has_extra_space(spaced: Str, plain: Str) -> Bool {
  spaced.cut('/') is (start_text, some(spaced_end))
    and plain.cut('/') is (same_start_text, some(plain_end))
    and start_text == same_start_text
    and spaced_end.bytes == [' '] + plain_end.bytes
}

// ---- Lengths and durations ----

// A caller never gets a negative length, even by subtracting one end's moment from the other's,
// despite rounding and leap seconds.
pub proof fn no_length_is_negative(interval: Interval) {
  claim interval.length().seconds >= 0
  claim if interval.start.moment() is some(start) and interval.end.moment() is some(end) {
    start <= end
  }

  rounding_keeps_order(fraction_digits(interval.end), fraction_digits(interval.start))
}

// With no years or months, an interval is exactly as long as its duration, to the last digit.
pub proof fn an_interval_is_as_long_as_its_duration(text: Str, permitted: Profile) {
  claim if parse_interval(text, permitted) returns interval
      and parse_duration(duration_side(text), permitted) returns span
      and span.months == 0 {
    interval.length().seconds == span.days * 86_400 + span.seconds
      and interval.length().fraction == span.fraction
  }

  if parse_interval(text, permitted) returns interval
      and parse_duration(duration_side(text), permitted) returns span {
    length_of_worked_out_interval(text, permitted, interval, span)
  }
}

// The timestamp beside a duration is kept just as it's read alone, and the end that's worked out
// has its offset, or none.
pub proof fn a_duration_leaves_its_timestamp_alone(text: Str, permitted: Profile) {
  require text.cut('/').1 is not none

  spec before = text.cut('/').0
  spec after = text.cut('/').1 else ""
  claim if has_duration(text) and parse_interval(text, permitted) returns interval {
    interval.start.offset == interval.end.offset
      and if begins_with_p(before) {
        parse_duration(before, permitted) succeeds and interval.end == parse(after, permitted)
      } else {
        interval.start == parse(before, permitted) and parse_duration(after, permitted) succeeds
      }
  }
}

// This covers intervals too, since their durations are accepted alone.
pub proof fn no_duration_slips_past_a_profile(text: Str, permitted: Profile) {
  claim if parse_duration(text, permitted) succeeds {
    permitted.permits(:duration)
      and every byte in text.bytes { byte == 'W' or is_byte_permitted(byte, permitted) }
  }

  claim if parse_duration(text, permitted) succeeds and (text.has('.') or text.has(',')) {
    match text.bytes {
      [.., 'H'] => permitted.permits(:hour_fraction)
      [.., 'M'] => permitted.permits(:minute_fraction)
      [.., 'S'] => permitted.permits(:second_fraction)
      else => false
    }
  }

  bytes_of_any_duration(text)
}

// The side of the slash that holds the duration, if either does.
spec fn duration_side(text: Str) -> Str {
  (before, after) = text.cut('/')
  if begins_with_p(before) { before } else { after else "" }
}

// Such a side of an interval is a duration. This is kept apart from the code's `is_duration`, so
// that one slip can't change both.
spec fn begins_with_p(side: [u8]) -> Bool { side is ['P', ..] }

// ---- Moves ----

// Neither starts before the other, which `is_before` decides to the last digit.
pub proof fn a_move_keeps_the_instant(stamp: Timestamp, offset: Offset) {
  claim if stamp.at_offset(offset) returns moved {
    moved.is_before(stamp) == false
      and stamp.is_before(moved) == false
      and moved.moment() == stamp.moment()
  }
}

pub proof fn a_move_can_be_undone(stamp: Timestamp, offset: Offset) {
  claim if stamp.offset is some(first_offset) and stamp.at_offset(offset) returns moved {
    moved.at_offset(first_offset) returns back
      and back.date == stamp.date
      and back.time == stamp.time
  }
}

// Any interval is exactly as long after a move as before, or the move is refused.
pub proof fn a_move_keeps_the_length(interval: Interval, offset: Offset) {
  claim if interval.at_offset(offset) returns moved { moved.length() == interval.length() }

  // Unless just one end has an offset, an interval moves whenever its ends do.
  claim if (interval.start.offset is none) == (interval.end.offset is none)
      and interval.start.at_offset(offset) succeeds
      and interval.end.at_offset(offset) succeeds {
    interval.at_offset(offset) succeeds
  }
}

pub proof fn no_leap_second_is_moved_to_mid_month(stamp: Timestamp, offset: Offset) {
  claim if stamp.at_offset(offset) returns moved { not is_mid_month_leap_second(moved) }
}

// ---- Profiles ----

pub proof fn what_the_ready_profiles_hold(form: Form) {
  claim unambiguous.permits(form) == (form is not (:end_without_hour | :unusual_offset))
  claim iso_8601.permits(form) == is_in_iso_8601(form)
  claim rfc_3339.permits(form) == is_in_rfc_3339(form)
}

// This names every form, so a new one can't join a ready profile until someone has decided that.
spec fn is_in_iso_8601(form: Form) -> Bool {
  match form {
    :calendar_date | :week_date | :ordinal_date | :compact | :punctuated => true
    :year_precision | :month_precision | :week_precision | :day_precision => true
    :hour_precision | :minute_precision | :second_precision => true
    :hour_fraction | :minute_fraction | :second_fraction | :decimal_comma => true
    :time_without_offset | :z_offset | :numeric_offset | :hour_offset | :unusual_offset => true
    :end_of_day | :leap_second | :shortened_end | :end_without_hour | :duration => true
    :mixed_styles | :negative_zero_offset | :space_separator | :lower_case => false
  }
}

// This follows the grammar in section 5.6 of the RFC.
spec fn is_in_rfc_3339(form: Form) -> Bool {
  match form {
    :calendar_date | :punctuated | :second_precision | :second_fraction | :leap_second => true
    :z_offset | :numeric_offset | :negative_zero_offset | :unusual_offset | :lower_case => true
    :week_date | :ordinal_date | :compact | :mixed_styles => false
    :year_precision | :month_precision | :week_precision | :day_precision => false
    :hour_precision | :minute_precision | :hour_fraction | :minute_fraction => false
    :decimal_comma | :time_without_offset | :hour_offset | :space_separator | :end_of_day => false
    :shortened_end | :end_without_hour | :duration => false
  }
}

pub proof fn no_value_slips_past_a_profile(text: Str, permitted: Profile) {
  claim if parse(text, permitted) returns stamp { is_value_permitted(stamp, permitted) }
  claim if parse_interval(text, permitted) returns interval {
    is_value_permitted(interval.start, permitted) and is_value_permitted(interval.end, permitted)
  }

  forms_cover_values(permitted)
}

spec fn is_value_permitted(stamp: Timestamp, profile: Profile) -> Bool {
  is_whole = fraction_digits(stamp).is_empty()
  is_precision_permitted = match stamp.precision {
    :year => profile.permits(:year_precision)
    :month => profile.permits(:month_precision)
    :week => profile.permits(:week_precision)
    :day => profile.permits(:day_precision)
    :hour => profile.permits(:hour_precision) and (is_whole or profile.permits(:hour_fraction))
    :minute =>
      profile.permits(:minute_precision) and (is_whole or profile.permits(:minute_fraction))
    :second =>
      profile.permits(:second_precision) and (is_whole or profile.permits(:second_fraction))
  }

  is_precision_permitted
    and (stamp.time?.second != 60 or profile.permits(:leap_second))
    and (stamp.time is none or stamp.offset is not none or profile.permits(:time_without_offset))
    and if stamp.offset is some(offset) {
      -720 <= offset <= 840 or profile.permits(:unusual_offset)
    }
}

// A duration has a law of its own, since the W of P2W isn't a week date.
pub proof fn no_mark_slips_past_a_profile(text: Str, permitted: Profile) {
  claim if parse(text, permitted) succeeds { are_bytes_permitted(text, permitted) }
  claim if parse_interval(text, permitted) succeeds and text.cut('/') is (before, some(after)) {
    (begins_with_p(before) or are_bytes_permitted(before, permitted))
      and (begins_with_p(after) or are_bytes_permitted(after, permitted))
  }

  if text.cut('/') is (before, some(after)) {
    a_duration_leaves_its_timestamp_alone(text, permitted)
    bytes_of_sides(before, after, permitted)
  }
}

spec fn are_bytes_permitted(text: [u8], profile: Profile) -> Bool {
  every byte in text { is_byte_permitted(byte, profile) }
}

spec fn is_byte_permitted(byte: u8, profile: Profile) -> Bool {
  match byte {
    'W' => profile.permits(:week_date)
    ':' => profile.permits(:punctuated)
    ' ' => profile.permits(:space_separator)
    ',' => profile.permits(:decimal_comma)
    '+' => profile.permits(:numeric_offset)
    'Z' => profile.permits(:z_offset)
    't' | 'z' => profile.permits(:lower_case)
    else => true
  }
}

// An interval that plainly has both styles is refused by every profile that lacks mixed_styles.
pub proof fn no_mix_slips_past_a_profile(text: Str, permitted: Profile) {
  claim if shows_both_styles(text) and parse_interval(text, permitted) succeeds {
    permitted.permits(:mixed_styles)
  }

  styles_of_sides(text, permitted)
}

spec fn shows_both_styles(text: Str) -> Bool {
  before = text.cut('/').0
  after = text.cut('/').1 else ""
  (starts_compact(before) or starts_compact(after))
    and (shows_punctuation(before) or shows_punctuation(after))
}

// As in 20240305, 2024065 or 2024W10.
spec fn starts_compact(text: [u8]) -> Bool {
  text.size > 4 and (every byte in text[..4] { byte.is_digit() }) and text[4] is '0'..='9' | 'W'
}

// As in 09:30, 2024-03-05 or 2024-W10.
spec fn shows_punctuation(text: [u8]) -> Bool {
  text.has(':') or text is [_, _, _, _, '-', _, _, '-', ..] | [_, _, _, _, '-', 'W', ..]
}
