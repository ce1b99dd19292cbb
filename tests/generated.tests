// Spells generated values in every way, and compares what's read with plain arithmetic on them.
// Nothing here calls the package to find out what to expect.

import time { Date }
import timestamps { Duration, Form, Profile, parse, parse_interval }

const everything: Profile = Profile.of(Form.all)

type Notation = calendar | week | ordinal
type FieldCount = Int where 1 <= it <= 3
type Millionths = Int where 0 <= it <= 999_999

// These days are around the end of 2020, whose last week runs into 2021.
type NearbyDay = Int where 18_620 <= it <= 18_635

data Spelling { notation: Notation, is_compact: Bool, clock_fields: FieldCount }

data Sample {
  day: NearbyDay,
  hour: time.Hour,
  minute: time.MinuteOrSecond,
  second: time.MinuteOrSecond,
  fraction: Millionths?,
}

// Each field comes with the punctuation before it.
fn fields(sample: Sample, spelling: Spelling) -> List<Text> {
  date = Date.from_day_number(sample.day)
  (week_year, week) = date.iso_week()
  var all: List<Text> = match spelling.notation {
    :calendar => ["{date.year}", "-{date.month.zero_pad(2)}", "-{date.day.zero_pad(2)}"]
    :week => ["{week_year}", "-W{week.zero_pad(2)}", "-{date.weekday()}"]
    :ordinal => ["{date.year}", "-{date.day_of_year().zero_pad(3)}"]
  }

  clock: List<Text> = [
    "T{sample.hour.zero_pad(2)}",
    ":{sample.minute.zero_pad(2)}",
    ":{sample.second.zero_pad(2)}",
  ]
  all.extend(clock[..spelling.clock_fields])
  if sample.fraction is some(fraction) { all[all.size - 1].add(".{fraction.zero_pad(6)}") }
  if spelling.is_compact { all.map(field => field.replace("-", "").replace(":", "")) } else { all }
}

fn offset_text(offset: time.Offset?) -> Text {
  minutes = offset else return ""
  "{if minutes < 0 { "-" } else { "+" }}{(minutes.abs() / 60).zero_pad(2)}:{(minutes.abs() % 60).zero_pad(2)}"
}

// The microseconds since 1970 on the sample's own clock.
fn micros(sample: Sample, spelling: Spelling) -> Int {
  values = [Int(sample.hour), sample.minute, sample.second]
  units = [3600, 60, 1]
  var seconds = sample.day * 86_400
  for i in 0..spelling.clock_fields { seconds += values[i] * units[i] }
  seconds * 1_000_000 + (sample.fraction else 0) * units[spelling.clock_fields - 1]
}

test "a timestamp reads as the instant that it spells" (
  sample: Sample,
  spelling: Spelling,
  offset: time.Offset?,
) {
  stamp = parse(fields(sample, spelling).join("") + offset_text(offset))
  expect stamp.offset == offset
  expect stamp.moment_assuming(0).micros()
    == micros(sample, spelling) - (offset else 0) * 60_000_000

  shown = parse("{stamp}")
  expect shown.date == stamp.date and shown.time == stamp.time and shown.offset == stamp.offset
}

test "an interval is refused exactly when it's reversed" (
  start: Sample,
  end: Sample,
  spellings: (Spelling, Spelling),
  offsets: (time.Offset, time.Offset),
) {
  start_text = fields(start, spellings.0).join("") + offset_text(offsets.0)
  end_text = fields(end, spellings.1).join("") + offset_text(offsets.1)
  length =
    micros(end, spellings.1) - micros(start, spellings.0) + (offsets.0 - offsets.1) * 60_000_000

  if length < 0 {
    expect parse_interval("{start_text}/{end_text}") fails :ends_before_start
  } else {
    expect parse_interval("{start_text}/{end_text}").end == parse(end_text)
  }
}

fn micros_of(span: Duration) -> Int {
  expect span.months == 0 and span.days == 0 and span.fraction.digits.size <= 6
  span.seconds * 1_000_000 + span.fraction.millionths()
}

test "an interval's length is the time between its ends" (
  samples: (Sample, Sample),
  spellings: (Spelling, Spelling),
  offsets: (time.Offset, time.Offset),
) {
  a = fields(samples.0, spellings.0).join("") + offset_text(offsets.0)
  b = fields(samples.1, spellings.1).join("") + offset_text(offsets.1)
  apart = micros(samples.1, spellings.1)
    - micros(samples.0, spellings.0)
    + (offsets.0 - offsets.1) * 60_000_000

  text = if apart < 0 { "{b}/{a}" } else { "{a}/{b}" }
  expect micros_of(parse_interval(text).length()) == apart.abs()
}

test "leaving out the fields that the ends share changes nothing" (
  start: Sample,
  other: Sample,
  spelling: Spelling,
  offset: time.Offset?,
) {
  // Each of these shares more with the start than the one before it.
  for end in [
    other,
    Sample { ..other, day: start.day },
    Sample { ..other, day: start.day, hour: start.hour },
    Sample { ..start, second: other.second },
  ] {
    start_fields = fields(start, spelling)
    end_fields = fields(end, spelling)
    start_text = start_fields.join("") + offset_text(offset)

    for shared in 0..end_fields.size {
      if start_fields[..shared] != end_fields[..shared] { break }

      rest = end_fields[shared..].join("")
      text = "{start_text}/{rest.trim_start_chars(ascii_set("-T:"))}"
      if micros(end, spelling) < micros(start, spelling) {
        expect parse_interval(text, everything) fails :ends_before_start
      } else {
        expect parse_interval(text, everything).end
          == parse(end_fields.join("") + offset_text(offset))
      }
    }
  }
}

test "a fraction of a million digits is converted and compared to its last digit" {
  nines = "9".repeat(1_000_000)
  stamp = parse("2024-03-05T09.{nines}")
  expect "{stamp}" == "2024-03-05T09:59:59.{nines[4..]}6400"
  expect parse_interval("2024-03-05T09.{nines}/09:59:59.{nines[4..]}64") succeeds
  expect parse_interval("2024-03-05T09.{nines}/09:59:59.{nines[4..]}6399") fails :ends_before_start
}
