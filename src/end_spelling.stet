// The grammar of an interval's end, which `read_end` is proved against. It starts from the whole
// end, and says which parts of it a text may leave out: only those that equal the start's.

import ./spelling {
  is_date_writable, last_digit, punctuation, spells, spells_date, spells_time, three_digits,
  two_digits,
}
import ./syntax { Clockface, Written, WrittenDate, WrittenTime }

pub spec fn spells_interval(text: [u8], start: Written, end: Written) -> Bool {
  text.cut('/') is (before, some(after)) and spells(before, start) and spells_end(after, start, end)
}

pub proof fn no_written_end_is_a_duration(text: [u8]) {
  claim every start: Written {
    every end: Written {
      if spells_interval(text, start, end) { not has_duration(text) }
    }
  }
}

pub spec fn has_duration(text: [u8]) -> Bool {
  text.cut('/') is (['P', ..], _) | (_, some(['P', ..]))
}

// Whether the text, after this start and a /, stands for this end.
pub spec fn spells_end(text: [u8], start: Written, end: Written) -> Bool {
  time = end.time else return is_date_alone(text, start, end)
  start_offset = start.time?.offset

  // An end can't be without an offset if its start has one, and may leave out one that they share.
  ((time.offset is not none or start_offset is none) and has_time(text, start, end, time))
    or (time.offset == start_offset
      and has_time(text, start, end, WrittenTime { ..time, offset: none }))
}

// `given` is the end's time, with its offset only if that's in the text.
spec fn has_time(text: [u8], start: Written, end: Written, given: WrittenTime) -> Bool {
  if text.find_where(byte => byte is 'T' | 't' | ' ') is some(at) {
    text[at] == given.separator
      and spells_time(text[at + 1..], given)
      and (text[0] != ' '
        or (looks_like_time(given, start) and not has_fewer_fields(given.clock, start)))
      and is_date_before_time(text[..at], start, end, given.offset != end.time?.offset)
  } else {
    is_time_alone(text, start, end, given)
  }
}

pub spec fn is_date_alone(text: [u8], start: Written, end: Written) -> Bool {
  // After a start with a time, an end that looks like a time is never a date.
  fields = end.date.fields
  match end.borrowed {
    :nothing => is_whole_date(text, start.date, end.date)
      and (start.time is none or fields is not (:year(_) | :month(_, _)))
    :date_or_offset => is_shortened_date(text, start.date, end.date)
      and (start.time is none or fields is not (:month(_, _) | :calendar_day(_, _, _)))
    :hour => false
  }
}

spec fn is_date_before_time(
  text: [u8],
  start: Written,
  end: Written,
  borrows_offset: Bool,
) -> Bool {
  is_whole = is_whole_date(text, start.date, end.date)
  match end.borrowed {
    :nothing => is_whole and not borrows_offset
    :date_or_offset => (is_whole and borrows_offset)
      or is_shortened_date(text, start.date, end.date)
      or (text.is_empty() and end.date == start.date)
    :hour => false
  }
}

// After a compact calendar date, four digits are a month and a day, and so can't be a year.
pub spec fn is_whole_date(text: [u8], start: WrittenDate, end: WrittenDate) -> Bool {
  spells_date(text, end)
    and not (end.fields is :year(_)
      and start.fields is :calendar_day(_, _, _)
      and start.style is :compact)
}

pub spec fn is_shortened_date(text: [u8], start: WrittenDate, end: WrittenDate) -> Bool {
  hyphen = punctuation('-', start.style)
  end.style == start.style and is_date_writable(end) and match (start.fields, end.fields) {
    (:month(start_year, _), :month(year, month)) => year == start_year and text == two_digits(month)
    (:calendar_day(start_year, start_month, _), :calendar_day(year, month, day)) => year
        == start_year
      and (text == two_digits(month) + hyphen + two_digits(day)
        or (month == start_month and text == two_digits(day)))
    (:week(start_year, _), :week(year, week)) =>
      year == start_year and text == ['W'] + two_digits(week)
    (:week_day(start_year, start_week, _), :week_day(year, week, weekday)) => year == start_year
      and (text == ['W'] + two_digits(week) + hyphen + [last_digit(weekday)]
        or (week == start_week and text == [last_digit(weekday)]))
    (:ordinal_day(start_year, _), :ordinal_day(year, day)) =>
      year == start_year and text == three_digits(day)
    else => false
  }
}

spec fn is_time_alone(text: [u8], start: Written, end: Written, given: WrittenTime) -> Bool {
  end.date == start.date and match end.borrowed {
    :nothing => false
    :date_or_offset =>
      is_time_without_t(text, start, given) and not has_fewer_fields(given.clock, start)
    :hour => start.time is some(start_time)
      and (is_last_field(text, start, start_time.clock, given)
        or is_last_two_fields(text, start, start_time.clock, given))
  }
}

// With no T before it, such a clock has left out the hour.
spec fn has_fewer_fields(clock: Clockface, start: Written) -> Bool {
  (start.time?.clock.last, clock.last) is (some(:minute), :hour) | (some(:second), :hour | :minute)
}

// As in T09:00/45 or T09:10:00/45. One field shows no style, so the clock has the start's.
spec fn is_last_field(
  text: [u8],
  start: Written,
  start_clock: Clockface,
  given: WrittenTime,
) -> Bool {
  clock = given.clock
  last_field = if clock.last is :second { clock.second } else { clock.minute }
  rest = Clockface { hour: last_field, last: :hour, style: :either }
  clock.last is not :hour
    and clock.last == start_clock.last
    and clock.style == start_clock.style
    and clock.hour == start_clock.hour
    and (clock.last is :minute or clock.minute == start_clock.minute)
    and is_time_without_t(text, start, WrittenTime { ..given, clock: rest })
}

// As in T09:00:00/11:30. The clock has the style of those two fields.
spec fn is_last_two_fields(
  text: [u8],
  start: Written,
  start_clock: Clockface,
  given: WrittenTime,
) -> Bool {
  clock = given.clock
  rest = Clockface { hour: clock.minute, minute: clock.second, last: :minute, style: clock.style }
  clock.last is :second
    and start_clock.last is :second
    and clock.hour == start_clock.hour
    and is_time_without_t(text, start, WrittenTime { ..given, clock: rest })
}

pub spec fn is_time_without_t(text: [u8], start: Written, given: WrittenTime) -> Bool {
  spells_time(text, given) and given.separator == 'T' and looks_like_time(given, start)
}

// A colon is enough to show that this is a time. Digits alone need a start that has a time too.
pub spec fn looks_like_time(given: WrittenTime, start: Written) -> Bool {
  if is_spelled_like_date(given) and not has_negative_hour_offset(start.time) { return false }

  match given.clock.style {
    :punctuated => true
    :either => start.time is not none
    :compact =>
      start.time is some(time) and (start.date.style is :compact or time.clock.style is :compact)
  }
}

// As in 12-20 or 2024-04.
spec fn is_spelled_like_date(time: WrittenTime) -> Bool {
  (time.clock.last, time.clock.style) is (:hour, _) | (:minute, :compact)
    and time.decimals is none
    and has_negative_hour_offset(time)
}

spec fn has_negative_hour_offset(time: WrittenTime?) -> Bool {
  time?.offset is some(offset) and offset.mark == '-' and offset.size?.last == :hour
}
