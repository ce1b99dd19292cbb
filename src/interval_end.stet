// Reads the end of an interval, and fills in what it leaves out from the start. It borrows fields
// as they were written, so that 2025-W01-1/5 stays in the week's year and not in 2024, where it
// starts.

import ./calendar { DateFields }
import ./end_spelling {
  is_date_alone, is_shortened_date, is_whole_date, looks_like_time, spells_end,
}
import ./problem { Problem }
import ./spelling { is_date_writable, spells_time }
import ./syntax {
  Clockface, Written, WrittenDate, WrittenTime, numeral, read_clock, read_date, read_time,
  separators, split_before,
}

const after_clock = ascii_set(".,Zz+-")

// What an end that has no T stands for.
type EndKind = date | time | ambiguous

pub fn read_end(text: [u8], start: Written) -> Written fails Problem {
  proved require is_date_writable(start.date)
  claim if succeeds { spells_end(text, start, result) }
  claim every end: Written {
    if spells_end(text, start, end) { succeeds and result == end }
  }

  claim never fails :not_permitted(_)
  claim if kind_of_end(text, start) is :ambiguous { fails :ambiguous_end }

  if text is [' ', ..] { return read_after_space(text[1..], start) }

  (date_text, time_text) = split_before(text, separators)
  if time_text.first() is some(separator) {
    day = if date_text.is_empty() { same_day(start) } else { read_end_date(date_text, start.date) }
    return with_time(day, read_time(separator, time_text[1..]), start)
  }

  match kind_of_end(text, start) {
    :date => read_end_date(text, start.date)
    :time => read_bare_time(text, start)
    :ambiguous => fail :ambiguous_end
  }
}

// Decides how to read an end that has no T, which may still turn out to be malformed. It goes by
// the shape of the text and never by its numbers, so that two lines of one feed aren't read in
// different ways.
fn kind_of_end(text: [u8], start: Written) -> EndKind {
  claim every time: WrittenTime {
    if spells_time(text, time) { (result is :time) == looks_like_time(time, start) }
  }

  claim every end: Written {
    if is_date_alone(text, start, end) { result is :date }
  }

  (clock_text, _) = split_before(text, after_clock)
  if clock_text.has(':') { return :time }
  start_time = start.time else return :date

  // 12-20 and 2024-04 could be dates, or times with the offsets -20 and -04. A start whose own
  // offset is written like that shows that its writer may mean a time.
  is_offset_alike = start_time.offset?.mark == '-' and start_time.offset?.size?.last == :hour
  if is_hyphenated_pair(text) and not is_offset_alike { return :ambiguous }

  clock = read_clock(clock_text) else return :date
  if clock.style is :either { return :time }

  // What's left begins like a compact clock, as 1130, 2025-03 and 2024-066 all do.
  date = read_date(text)
  if date is some(given) and not given.fields.is_year_or_month() { return :date }
  if start.date.style is :compact or start_time.clock.style is :compact { return :time }

  // Even after T09:00, a year or a month such as 2025 or 2025-03 could be meant as 20:25.
  if date is none { :date } else { :ambiguous }
}

// Whether the text is NN-NN or NNNN-NN, where N is a digit.
fn is_hyphenated_pair(text: [u8]) -> Bool {
  match text {
    [a, b, '-', c, d] => [a, b, c, d].all(byte => byte.is_digit())
    [a, b, c, d, '-', e, f] => [a, b, c, d, e, f].all(byte => byte.is_digit())
    else => false
  }
}

// A space after the / stands for a T only if what follows would be the same time without it. So it
// can't turn the date in 2024-03-05/ 07, or the minutes in T09:00/ 15, into an hour.
fn read_after_space(text: [u8], start: Written) -> Written fails Problem {
  if kind_of_end(text, start) is not :time { fail :malformed_date }

  time = read_time(' ', text)
  if with_leading_fields(time.clock, start) is not none { fail :malformed_date }
  with_time(same_day(start), time, start)
}

fn read_bare_time(text: [u8], start: Written) -> Written fails Problem {
  time = read_time('T', text)
  if with_leading_fields(time.clock, start) is some(clock) {
    return Written {
      ..with_time(same_day(start), WrittenTime { ..time, clock }, start),
      borrowed: :hour,
    }
  }

  with_time(same_day(start), time, start)
}

// In ISO 8601, a clock with fewer fields than the start's has left out the first ones. Returns none
// if it has at least as many.
fn with_leading_fields(end: Clockface, start: Written) -> Clockface? {
  start_clock = try start.time?.clock
  match (start_clock.last, end.last) {
    (:minute, :hour) => Clockface { ..start_clock, minute: end.hour }
    (:second, :hour) => Clockface { ..start_clock, second: end.hour }
    (:second, :minute) => Clockface {
      ..start_clock,
      minute: end.hour,
      second: end.minute,
      style: end.style,
    }
    else => none
  }
}

fn same_day(start: Written) -> Written {
  Written { date: start.date, time: none, borrowed: :date_or_offset }
}

// A shortened date is tried first, since after 20240305, 1231 is December 31 and not a year.
fn read_end_date(text: [u8], start: WrittenDate) -> Written fails Problem {
  proved require is_date_writable(start)
  claim every date: WrittenDate {
    if is_whole_date(text, start, date) { succeeds and result == Written { date, time: none } }
  }

  if read_shortened_date(text, start) is some(fields) {
    return Written { date: WrittenDate { ..start, fields }, time: none, borrowed: :date_or_offset }
  }

  Written { date: read_date(text) else fail :malformed_date, time: none }
}

// Reads a date that's spelled like the start's, without one or more of its leading fields.
fn read_shortened_date(text: [u8], start: WrittenDate) -> DateFields? {
  proved require is_date_writable(start)
  claim if result is some(fields) {
    is_shortened_date(text, start, WrittenDate { ..start, fields })
  }

  claim every end: WrittenDate {
    if is_shortened_date(text, start, end) { result == end.fields }
  }

  match (start.fields, start.style, text) {
    (:month(year, _), _, [a, b]) => :month(year, try numeral([a, b]))
    (:calendar_day(year, month, _), _, [a, b]) => :calendar_day(year, month, try numeral([a, b]))
    (:calendar_day(year, _, _), :punctuated, [a, b, '-', c, d])
      | (:calendar_day(year, _, _), :compact, [a, b, c, d]) =>
        :calendar_day(year, try numeral([a, b]), try numeral([c, d]))
    (:week(year, _), _, ['W', a, b]) => :week(year, try numeral([a, b]))
    (:week_day(year, week, _), _, [a]) => :week_day(year, week, try numeral([a]))
    (:week_day(year, _, _), :punctuated, ['W', a, b, '-', c])
      | (:week_day(year, _, _), :compact, ['W', a, b, c]) =>
        :week_day(year, try numeral([a, b]), try numeral([c]))
    (:ordinal_day(year, _), _, [a, b, c]) => :ordinal_day(year, try numeral([a, b, c]))
    else => none
  }
}

// Adds a time to the end's day. If the time has no offset of its own, it gets the start's.
fn with_time(day: Written, time: WrittenTime, start: Written) -> Written {
  if time.offset is none and start.time?.offset is some(offset) {
    Written { ..day, time: WrittenTime { ..time, offset }, borrowed: :date_or_offset }
  } else {
    Written { ..day, time }
  }
}
