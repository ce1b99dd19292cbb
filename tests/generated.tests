// Spells generated values in every way, and compares what's read with plain arithmetic on them.
// The instants, lengths and refusals that are expected never come from the package. Some tests also
// compare an interval's end with what `parse` gives for it in full, which the first test checks.

import time { Date }
import timestamps { Duration, parse, parse_interval }
import ./helpers { everything }

type Notation = calendar | week | ordinal
type FieldCount = Int where 1 <= it <= 3
type Millionths = Int where 0 <= it <= 999_999

// These days are around the end of 2020, whose last week runs into 2021.
type NearbyDay = Int where 18_620 <= it <= 18_635

data Spelling { notation: Notation, is_compact: Bool, clock_fields: FieldCount }

data Sample {
  day: NearbyDay,
  hour: time.Hour,
  minute: time.MinuteOrSecond,
  second: time.MinuteOrSecond,
  fraction: Millionths?,
}

// Each field comes with the punctuation before it.
fn fields(sample: Sample, spelling: Spelling) -> List<Text> {
  date = Date.from_day_number(sample.day)
  (week_year, week) = date.iso_week()
  var all: List<Text> = match spelling.notation {
    :calendar => ["{date.year}", "-{date.month.zero_pad(2)}", "-{date.day.zero_pad(2)}"]
    :week => ["{week_year}", "-W{week.zero_pad(2)}", "-{date.weekday()}"]
    :ordinal => ["{date.year}", "-{date.day_of_year().zero_pad(3)}"]
  }

  clock: List<Text> = [
    "T{sample.hour.zero_pad(2)}",
    ":{sample.minute.zero_pad(2)}",
    ":{sample.second.zero_pad(2)}",
  ]
  all.extend(clock[..spelling.clock_fields])
  if sample.fraction is some(fraction) { all[all.size - 1].add(".{fraction.zero_pad(6)}") }
  if spelling.is_compact { all.map(field => field.replace("-", "").replace(":", "")) } else { all }
}

fn offset_text(offset: time.Offset?) -> Text {
  minutes = offset else return ""
  "{if minutes < 0 { "-" } else { "+" }}{(minutes.abs() / 60).zero_pad(2)}:{(minutes.abs() % 60).zero_pad(2)}"
}

// The microseconds since 1970 on the sample's own clock.
fn micros(sample: Sample, spelling: Spelling) -> Int {
  values = [Int(sample.hour), sample.minute, sample.second]
  units = [3600, 60, 1]
  var seconds = sample.day * 86_400
  for i in 0..spelling.clock_fields { seconds += values[i] * units[i] }
  seconds * 1_000_000 + (sample.fraction else 0) * units[spelling.clock_fields - 1]
}

test "a timestamp reads as the instant that it spells" (
  sample: Sample,
  spelling: Spelling,
  offset: time.Offset?,
) {
  stamp = parse(fields(sample, spelling).join("") + offset_text(offset), everything)
  expect stamp.offset == offset
  expect stamp.moment_assuming(0).micros()
    == micros(sample, spelling) - (offset else 0) * 60_000_000

  shown = parse("{stamp}", everything)
  expect shown.date == stamp.date and shown.time == stamp.time and shown.offset == stamp.offset
}

test "a moved timestamp names the same instant, and can be moved back" (
  sample: Sample,
  spelling: Spelling,
  from: time.Offset,
  to: time.Offset,
) {
  stamp = parse(fields(sample, spelling).join("") + offset_text(from), everything)
  moved = stamp.at_offset(to)
  expect moved.offset == to and moved.decimal_places() == stamp.decimal_places()
  expect moved.moment_assuming(0).micros() == micros(sample, spelling) - from * 60_000_000

  back = moved.at_offset(from)
  expect back.date == stamp.date and back.time == stamp.time
}

test "an interval is refused exactly when it's reversed" (
  start: Sample,
  end: Sample,
  spellings: (Spelling, Spelling),
  offsets: (time.Offset, time.Offset),
) {
  start_text = fields(start, spellings.0).join("") + offset_text(offsets.0)
  end_text = fields(end, spellings.1).join("") + offset_text(offsets.1)
  length =
    micros(end, spellings.1) - micros(start, spellings.0) + (offsets.0 - offsets.1) * 60_000_000

  if length < 0 {
    expect parse_interval("{start_text}/{end_text}", everything) fails :ends_before_start
  } else {
    expect parse_interval("{start_text}/{end_text}", everything).end == parse(end_text, everything)
  }
}

fn micros_of(span: Duration) -> Int {
  expect span.months == 0 and span.days == 0 and span.fraction.digits.size <= 6
  span.seconds * 1_000_000 + span.fraction.millionths()
}

test "an interval's length is the time between its ends" (
  samples: (Sample, Sample),
  spellings: (Spelling, Spelling),
  offsets: (time.Offset, time.Offset),
) {
  a = fields(samples.0, spellings.0).join("") + offset_text(offsets.0)
  b = fields(samples.1, spellings.1).join("") + offset_text(offsets.1)
  apart = micros(samples.1, spellings.1)
    - micros(samples.0, spellings.0)
    + (offsets.0 - offsets.1) * 60_000_000

  text = if apart < 0 { "{b}/{a}" } else { "{a}/{b}" }
  expect micros_of(parse_interval(text, everything).length()) == apart.abs()
}

data Span { months: u8, days: u8, clock: [u16; 3], clock_fields: FieldCount, fraction: Millionths? }

fn span_text(span: Span) -> Text {
  var text = "P{span.months / 12}Y{span.months % 12}M{span.days}DT"
  for i in 0..span.clock_fields {
    text.add("{span.clock[i]}")
    if i == span.clock_fields - 1 and span.fraction is some(fraction) {
      text.add(".{fraction.zero_pad(6)}")
    }

    text.push("HMS"[i])
  }

  text
}

// This leaves out the months.
fn span_micros(span: Span) -> Int {
  units = [3600, 60, 1]
  var seconds = Int(span.days) * 86_400
  for i in 0..span.clock_fields { seconds += span.clock[i] * units[i] }
  seconds * 1_000_000 + (span.fraction else 0) * units[span.clock_fields - 1]
}

// Walks a day at a time into the right month, and then toward the right day while that month lasts.
fn walk_months(from: Int, months: Int, step: Int) -> Int {
  var day = from
  for _ in 0..months {
    month = Date.from_day_number(day).month
    while Date.from_day_number(day).month == month { day += step }
  }

  wanted = Date.from_day_number(from).day
  while Date.from_day_number(day).day > wanted { day -= 1 }
  while 1 < Date.from_day_number(day + 1).day <= wanted { day += 1 }
  day
}

test "a worked-out end is where a walk through the calendar ends" (
  sample: Sample,
  spelling: Spelling,
  offset: time.Offset?,
  span: Span,
  is_forwards: Bool,
) {
  given = fields(sample, spelling).join("") + offset_text(offset)
  interval = parse_interval(
    if is_forwards { "{given}/{span_text(span)}" } else { "{span_text(span)}/{given}" },
    everything,
  )
  (kept, worked_out, step) = if is_forwards {
    (interval.start, interval.end, 1)
  } else {
    (interval.end, interval.start, -1)
  }

  days_in_months = (walk_months(sample.day, span.months, step) - sample.day).abs()
  length = days_in_months * 86_400_000_000 + span_micros(span)
  expect kept == parse(given, everything) and worked_out.offset == offset
  expect worked_out.moment_assuming(0).micros()
    == micros(sample, spelling) - (offset else 0) * 60_000_000 + step * length
  expect micros_of(interval.length()) == length
}

test "leaving out the fields that the ends share changes nothing" (
  start: Sample,
  other: Sample,
  spelling: Spelling,
  offset: time.Offset?,
) {
  // Each of these shares more with the start than the one before it.
  for end in [
    other,
    Sample { ..other, day: start.day },
    Sample { ..other, day: start.day, hour: start.hour },
    Sample { ..start, second: other.second },
  ] {
    start_fields = fields(start, spelling)
    end_fields = fields(end, spelling)
    start_text = start_fields.join("") + offset_text(offset)

    for shared in 0..end_fields.size {
      if start_fields[..shared] != end_fields[..shared] { break }

      rest = end_fields[shared..].join("")
      text = "{start_text}/{rest.trim_start_chars(ascii_set("-T:"))}"
      if micros(end, spelling) < micros(start, spelling) {
        expect parse_interval(text, everything) fails :ends_before_start
      } else {
        expect parse_interval(text, everything).end
          == parse(end_fields.join("") + offset_text(offset), everything)
      }
    }
  }
}

test "a fraction of a million digits is converted and compared to its last digit" {
  nines = "9".repeat(1_000_000)
  stamp = parse("2024-03-05T09.{nines}")
  expect "{stamp}" == "2024-03-05T09:59:59.{nines[4..]}6400"
  expect parse_interval("2024-03-05T09.{nines}/09:59:59.{nines[4..]}64") succeeds
  expect parse_interval("2024-03-05T09.{nines}/09:59:59.{nines[4..]}6399") fails :ends_before_start
}
