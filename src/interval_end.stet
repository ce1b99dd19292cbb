// Reads the end of an interval, and fills in what it leaves out from the start. It borrows fields
// as they were written, so that 2025-W01-1/5 stays in the week's year and not in 2024, where it
// starts.

import ./calendar { DateFields }
import ./end_spelling {
  is_date_alone, is_shortened_date, is_whole_date, looks_like_time, spells_end,
}
import ./problem { Problem }
import ./spelling { is_date_writable, spells_time }
import ./syntax {
  Clockface, Written, WrittenDate, WrittenTime, numeral, read_clock, read_date, read_time,
  separators, split_before,
}

const after_clock = ascii_set(".,Zz+-")

pub fn read_end(text: [u8], start: Written) -> Written fails Problem {
  proved require is_date_writable(start.date)
  claim if succeeds { spells_end(text, start, result) }
  claim every end: Written {
    if spells_end(text, start, end) { succeeds and result == end }
  }

  claim never fails :not_permitted(_)
  claim if is_ambiguous(text, start) { fails :ambiguous_end }

  (date_text, time_text) = split_before(text, separators)
  if time_text.first() is some(separator) {
    // A stray space after the / mustn't turn the date in 2024-03-05/ 07 into seven o'clock.
    starts_with_space = text is [' ', ..]
    if starts_with_space and not is_bare_time(text[1..], start) { fail :malformed_date }

    day = if date_text.is_empty() { same_day(start) } else { read_end_date(date_text, start.date) }
    time = read_time(separator, time_text[1..])

    // Nor may it turn the minutes in T09:00/ 15 into an hour.
    if starts_with_space and with_leading_fields(time.clock, start) is not none {
      fail :malformed_date
    }

    return with_time(day, time, start)
  }

  if is_bare_time(text, start) { return read_bare_time(text, start) }
  if is_ambiguous(text, start) { fail :ambiguous_end }

  // After T09:00, 2025 and 2025-03 could be meant as 20:25, without and with an offset.
  end = read_end_date(text, start.date)
  if start.time is not none and end.date.fields.is_year_or_month() { fail :ambiguous_end }
  end
}

// Whether an end that has no T is a time. It goes by the shape of the text and never by its
// numbers, so that two lines of one feed aren't read in different ways.
fn is_bare_time(text: [u8], start: Written) -> Bool {
  claim every time: WrittenTime {
    if spells_time(text, time) { result == looks_like_time(time, start) }
  }

  claim every end: Written {
    if is_date_alone(text, start, end) { not result }
  }

  if is_ambiguous(text, start) { return false }

  (clock_text, _) = split_before(text, after_clock)
  if clock_text.has(':') { return true }

  start_time = start.time else return false
  clock = read_clock(clock_text) else return false
  if clock.style is :either { return true }

  is_start_compact = start.date.style is :compact or start_time.clock.style is :compact
  is_whole_date = read_date(text) is some(date) and not date.fields.is_year_or_month()
  is_start_compact and not is_whole_date
}

// After a time, 12-20 and 2024-04 could be dates, or times with the offsets -20 and -04. A start
// whose own offset is written like that shows that its writer means a time.
fn is_ambiguous(text: [u8], start: Written) -> Bool {
  start_time = start.time else return false
  if start_time.offset?.mark == '-' and start_time.offset?.size?.last == :hour { return false }

  match text {
    [a, b, '-', c, d] => [a, b, c, d].all(byte => byte.is_digit())
    [a, b, c, d, '-', e, f] => [a, b, c, d, e, f].all(byte => byte.is_digit())
    else => false
  }
}

fn read_bare_time(text: [u8], start: Written) -> Written fails Problem {
  time = read_time('T', text)
  if with_leading_fields(time.clock, start) is some(clock) {
    return Written {
      ..with_time(same_day(start), WrittenTime { ..time, clock }, start),
      borrowed: :hour,
    }
  }

  with_time(same_day(start), time, start)
}

// In ISO 8601, a clock with fewer fields than the start's has left out the first ones. Returns none
// if it has at least as many.
fn with_leading_fields(end: Clockface, start: Written) -> Clockface? {
  start_clock = try start.time?.clock
  match (start_clock.last, end.last) {
    (:minute, :hour) => Clockface { ..start_clock, minute: end.hour }
    (:second, :hour) => Clockface { ..start_clock, second: end.hour }
    (:second, :minute) => Clockface {
      ..start_clock,
      minute: end.hour,
      second: end.minute,
      style: end.style,
    }
    else => none
  }
}

fn same_day(start: Written) -> Written {
  Written { date: start.date, time: none, borrowed: :date_or_offset }
}

// A shortened date is tried first, since after 20240305, 1231 is December 31 and not a year.
fn read_end_date(text: [u8], start: WrittenDate) -> Written fails Problem {
  proved require is_date_writable(start)
  claim every date: WrittenDate {
    if is_whole_date(text, start, date) { succeeds and result == Written { date, time: none } }
  }

  if read_shortened_date(text, start) is some(fields) {
    return Written { date: WrittenDate { ..start, fields }, time: none, borrowed: :date_or_offset }
  }

  Written { date: read_date(text) else fail :malformed_date, time: none }
}

// Reads a date that's spelled like the start's, without one or more of its leading fields.
fn read_shortened_date(text: [u8], start: WrittenDate) -> DateFields? {
  proved require is_date_writable(start)
  claim if result is some(fields) {
    is_shortened_date(text, start, WrittenDate { ..start, fields })
  }

  claim every end: WrittenDate {
    if is_shortened_date(text, start, end) { result == end.fields }
  }

  match (start.fields, start.style, text) {
    (:month(year, _), _, [a, b]) => :month(year, try numeral([a, b]))
    (:calendar_day(year, month, _), _, [a, b]) => :calendar_day(year, month, try numeral([a, b]))
    (:calendar_day(year, _, _), :punctuated, [a, b, '-', c, d])
      | (:calendar_day(year, _, _), :compact, [a, b, c, d]) =>
        :calendar_day(year, try numeral([a, b]), try numeral([c, d]))
    (:week(year, _), _, ['W', a, b]) => :week(year, try numeral([a, b]))
    (:week_day(year, week, _), _, [a]) => :week_day(year, week, try numeral([a]))
    (:week_day(year, _, _), :punctuated, ['W', a, b, '-', c])
      | (:week_day(year, _, _), :compact, ['W', a, b, c]) =>
        :week_day(year, try numeral([a, b]), try numeral([c]))
    (:ordinal_day(year, _), _, [a, b, c]) => :ordinal_day(year, try numeral([a, b, c]))
    else => none
  }
}

// Adds a time to the end's day. If the time has no offset of its own, it gets the start's.
fn with_time(day: Written, time: WrittenTime, start: Written) -> Written {
  if time.offset is none and start.time?.offset is some(offset) {
    Written { ..day, time: WrittenTime { ..time, offset }, borrowed: :date_or_offset }
  } else {
    Written { ..day, time }
  }
}
