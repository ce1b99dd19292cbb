import time
import timestamps { parse }
import ./helpers { any_offset }

fn moment(text: Str) -> Moment {
  parse(text, any_offset).moment() else panic("it has an offset")
}

fn utc(text: Str) -> Moment { time.parse(text) else panic("that's RFC 3339") }

test "an offset gives a moment" {
  expect moment("2024-065T09.5+01") == utc("2024-03-05T08:30:00Z")
  expect moment("2024-12-31T23:30-0100") == utc("2025-01-01T00:30:00Z")
  expect moment("0000-01-01T00+01") == utc("0000-01-01T00:00:00Z") - 1h
  expect moment("9999-12-31T23-02") == utc("9999-12-31T23:00:00Z") + 2h
}

test "without an offset there's a moment only if the caller supplies one" {
  expect parse(each("2024-03-05", "2024-03-05T09:30")).moment() is none
  expect parse("2024-03-05T09:30").moment_assuming(60) == utc("2024-03-05T08:30:00Z")
  expect parse("2024-W10").moment_assuming(-300) == utc("2024-03-04T05:00:00Z")
  expect parse("2024-03-05T09:30Z").moment_assuming(60) == utc("2024-03-05T09:30:00Z")
}

test "a moment is rounded down" {
  expect moment("1970-01-01T00:00:00.1234569Z").micros() == 123_456
  expect moment("1969-12-31T23:59:59.9999999Z").micros() == -1
  expect moment("2016-12-31T23:59:60.5Z") == utc("2017-01-01T00:00:00Z") - 1us
}

test "a moment can be after the year 9999, where std clamps it" {
  late = moment("9999-12-31T23:59:59-05:00")
  expect late == utc("9999-12-31T23:59:59Z") + 5h
  expect time.format(late).starts_with("9999-12-31T23:59:59") and time.date(late).year == 9999
}

test "a printed fraction of an hour or a minute is read back as the same instant, to the second" {
  stamp = parse(each("2024-03-05T09.5Z", "2024-03-05T09:30.25Z"))
  read_back = parse("{stamp}")
  expect read_back.moment() == stamp.moment()
  expect read_back.precision == :second and read_back != stamp
}

fn is_before(a: Str, b: Str) -> Bool? { parse(a).is_before(parse(b)) }

test is_before {
  "2024-03-05T09:00", "2024-03-05T09:01"                               => true
  "2024-03-05T09:30", "2024-065T09.5"                                  => false
  "2024-065T09.5", "2024-03-05T09:30"                                  => false
  "2024-03", "2024-03-01T00:00:00.001"                                 => true
  "2024-03-05T10:00+02", "2024-03-05T09:00Z"                           => true
  "2024-03-05T09:00:00.45", "2024-03-05T09:00:00.5"                    => true
  "2024-03-05T09:00:00.5", "2024-03-05T09:00:00.50"                    => false
  "2024-03-05T09:00:00.5", "2024-03-05T09:00:00.500000000000000000001" => true
  "2016-12-31T23:59:59.9Z", "2016-12-31T23:59:60Z"                     => true
  "2016-12-31T23:59:60.9Z", "2017-01-01T00:00Z"                        => true
  "2024-03-05T09:00", "2025-03-05T09:00Z"                              => none
  "2024-03-05T09:00Z", "2025-03-05"                                    => none
}

type Millis = Int where time.min_millis <= it <= time.max_millis

test "what std writes reads back as the same moment" (millis: Millis, offset: time.Offset) {
  written = Moment.from_ms(millis)
  expect moment(time.Timestamp.of(written).format_with_offset(offset)) == written
}

test "a moved timestamp is what std writes at that offset" (
  millis: Millis,
  from: time.Offset,
  to: time.Offset,
) {
  instant = time.Timestamp.of(Moment.from_ms(millis))
  stamp = parse(instant.format_with_offset(from), any_offset)
  if time.min_millis <= millis + to * 60_000 <= time.max_millis {
    expect stamp.at_offset(to) == parse(instant.format_with_offset(to), any_offset)
  } else {
    expect stamp.at_offset(to) fails :out_of_range(:year)
  }
}
