// Reads the end of an interval, and fills in what it leaves out from the start. It borrows fields
// as they were written, so that 2025-W01-1/5 stays in the week's year and not in 2024, where it
// starts.

import ./calendar { DateFields }
import ./problem { Problem }
import ./syntax {
  Written, WrittenDate, WrittenTime, numeral, read_date, read_time, separators, split_before,
}

pub fn read_end(text: [u8], start: Written) -> Written fails Problem {
  (date_text, time_text) = split_before(text, separators)
  separator = time_text.first() else return read_end_date(date_text, start.date)

  day = if date_text.is_empty() {
    Written { date: start.date, time: none, borrowed: :date_or_offset }
  } else {
    read_end_date(date_text, start.date)
  }

  with_time(day, read_time(separator, time_text[1..]), start)
}

// A shortened date is tried first, since after 20240305, 1231 is December 31 and not a year.
fn read_end_date(text: [u8], start: WrittenDate) -> Written fails Problem {
  if read_shortened_date(text, start) is some(fields) {
    return Written { date: WrittenDate { ..start, fields }, time: none, borrowed: :date_or_offset }
  }

  Written { date: read_date(text) else fail :malformed_date, time: none }
}

// Reads a date that's spelled like the start's, without one or more of its leading fields.
fn read_shortened_date(text: [u8], start: WrittenDate) -> DateFields? {
  match (start.fields, start.style, text) {
    (:month(year, _), _, [a, b]) => :month(year, try numeral([a, b]))
    (:calendar_day(year, month, _), _, [a, b]) => :calendar_day(year, month, try numeral([a, b]))
    (:calendar_day(year, _, _), :punctuated, [a, b, '-', c, d])
      | (:calendar_day(year, _, _), :compact, [a, b, c, d]) =>
        :calendar_day(year, try numeral([a, b]), try numeral([c, d]))
    (:week(year, _), _, ['W', a, b]) => :week(year, try numeral([a, b]))
    (:week_day(year, week, _), _, [a]) => :week_day(year, week, try numeral([a]))
    (:week_day(year, _, _), :punctuated, ['W', a, b, '-', c])
      | (:week_day(year, _, _), :compact, ['W', a, b, c]) =>
        :week_day(year, try numeral([a, b]), try numeral([c]))
    (:ordinal_day(year, _), _, [a, b, c]) => :ordinal_day(year, try numeral([a, b, c]))
    else => none
  }
}

// Adds a time to the end's day. If the time has no offset of its own, it gets the start's.
fn with_time(day: Written, time: WrittenTime, start: Written) -> Written {
  if time.offset is none and start.time?.offset is some(offset) {
    Written { ..day, time: WrittenTime { ..time, offset }, borrowed: :date_or_offset }
  } else {
    Written { ..day, time }
  }
}
