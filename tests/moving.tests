import time { Offset }
import timestamps { Problem, parse, parse_interval }
import ./helpers { any_offset }

fn moved(text: Str, offset: Offset) -> Text { "{parse(text, any_offset).at_offset(offset)}" }

test moved {
  "2024-03-05T09:30+01:00", 0        => "2024-03-05T08:30Z"
  "2024065T0930Z", -480              => "2024-03-05T01:30-08:00"

  // The date moves too, by up to two days.
  "2024-03-01T00:30:15.250+01:00", 0 => "2024-02-29T23:30:15.250Z"
  "2025-W01-2T23:00-05:00", 0        => "2025-01-01T04:00Z"
  "2024-02-29T24:00+01:00", 0        => "2024-02-29T23:00Z"
  "2024-03-01T00:00+23:59", -1439    => "2024-02-28T00:02-23:59"
  "2023-02-28T23:59-23:59", 1439     => "2023-03-02T23:57+23:59"

  // It's the difference between the offsets that makes an hour a minute.
  "2024-03-05T09Z", 120              => "2024-03-05T11+02:00"
  "2024-03-05T09Z", 330              => "2024-03-05T14:30+05:30"
  "2024-03-05T09+05:30", 0           => "2024-03-05T03:30Z"
  "2024-03-05T09+05:30", -210        => "2024-03-05T00-03:30"
  "2024-03-05T09.5Z", 330            => "2024-03-05T15:00:00.0+05:30"

  // A leap second stays on a month's first or last day.
  "2016-12-31T23:59:60.5Z", 540      => "2017-01-01T08:59:60.5+09:00"
  "2016-12-31T23:59:60Z", 1439       => "2017-01-01T23:58:60+23:59"
  "2017-01-01T23:58:60+23:59", -1439 => "2016-12-31T00:00:60-23:59"
}

test "the result is an ordinary timestamp" {
  stamp = parse("2024-03-05T09:30+01:00")
  expect stamp.at_offset(0) == parse("2024-03-05T08:30Z")
  expect stamp.at_offset(60) == stamp
}

test "an hour becomes a minute unless the offsets differ by whole hours" {
  expect parse("2024-03-05T09Z").at_offset(120).precision == :hour
  expect parse("2024-03-05T09Z").at_offset(330).precision == :minute
  expect parse("2024-03-05T09+05:30").at_offset(-210).precision == :hour
  expect parse("2024-03-05T09.5Z").at_offset(60) == parse("2024-03-05T10.5+01")
  expect parse("2024-03-05T09Z").at_offset(330).at_offset(0) == parse("2024-03-05T09:00Z")

  half_past = parse("2024-03-05T09.5Z").at_offset(330)
  expect half_past.precision == :minute and half_past.decimal_places() == 1
}

test "a timestamp with no offset comes back as it is" {
  stamp = parse(each("2024-03-05T09:30", "2024-03-05", "2024-W10", "0000", "9999-12-31T23"))
  expect stamp.at_offset(each(0, 60, -300, 330)) == stamp
}

test "a timestamp can't be moved outside the years 0000 to 9999" {
  expect moved("9999-12-31T23:00Z", 59) == "9999-12-31T23:59+00:59"
  expect parse("9999-12-31T23:00Z").at_offset(60) fails :out_of_range(:year)
  expect moved("0000-01-01T00:30+01:00", 30) == "0000-01-01T00:00+00:30"
  expect parse("0000-01-01T00:30+01:00").at_offset(0) fails :out_of_range(:year)
}

test "a move keeps a million digits" {
  nines = "9".repeat(1_000_000)
  expect moved("2024-03-05T09:30:15.{nines}Z", 60) == "2024-03-05T10:30:15.{nines}+01:00"
}

fn moved_interval(text: Str, offset: Offset) -> Text { "{parse_interval(text).at_offset(offset)}" }

test moved_interval {
  "2024-03-05T09:00+01:00/11:30", 0 => "2024-03-05T08:00Z/2024-03-05T10:30Z"
  "2024-03-05T09Z/T20+05:30", 0     => "2024-03-05T09Z/2024-03-05T14:30Z"
  "2024-03-05T09Z/T10+01", 0        => "2024-03-05T09Z/2024-03-05T09Z"

  // A duration isn't counted again on the new clock.
  "2024-03-01T00:00Z/P1M", -300     => "2024-02-29T19:00-05:00/2024-03-31T19:00-05:00"
}

test "a moved flight is an ordinary interval of the same length" {
  flight = parse_interval("2024-03-06T00:30+09:00/2024-03-05T17:10-08:00").at_offset(0)
  expect flight == parse_interval("2024-03-05T15:30Z/2024-03-06T01:10Z")
  expect "{flight}" == "2024-03-05T15:30Z/2024-03-06T01:10Z"
  expect "{flight.length()}" == "PT9H40M"
}

test "an interval that ends in a leap second keeps its length" {
  interval = parse_interval("2016-12-31T23:59:59Z/23:59:60.5").at_offset(540)
  expect "{interval}" == "2017-01-01T08:59:59+09:00/2017-01-01T08:59:60.5+09:00"
  expect "{interval.length()}" == "PT1S"
}

test "an interval with a worked-out start keeps its length" {
  interval = parse_interval("PT1H/2024-03-05T00Z").at_offset(330)
  expect "{interval}" == "2024-03-05T04:30+05:30/2024-03-05T05:30+05:30"
  expect "{interval.length()}" == "PT1H"
}

test "an interval with no offset comes back as it is" {
  interval = parse_interval(
    each(
      "2024-03-05T09:00/11:30",
      "2024-03-05T12:00/2024-03-06",
      "2024-03-05/07",
      "2024-03-05/PT1H",
    )
  )
  expect interval.at_offset(each(0, 60, -300)) == interval
}

test "neither end can be moved outside the years 0000 to 9999" {
  expect parse_interval("9999-12-31T22:00Z/23:30").at_offset(60) fails :out_of_range(:year)
  expect parse_interval("0000-01-01T00:30+01:00/02:00").at_offset(0) fails :out_of_range(:year)
}

test "an interval with an offset on just one end can't be moved to another" {
  text = each(
    "2024-03-05T12:00-05:00/2024-03-06",
    "2024-03-05T23:00-05:00/2024-03-06",
    "2024-03-05/2024-03-05T17:00+09:00",
    "2024-W10/2024-03-08T17:00+01:00",
    "9999-12-31/9999-12-31T23:00-05:00",
  )
  expect moved_interval(text, 0) fails :offset_on_one_end
  expect moved_interval("2024-03-05/2024-03-05T17:00Z", 1) fails :offset_on_one_end
}

expect "{Problem.offset_on_one_end}" == "only one of the two ends has an offset"

test "with an offset on just one end, a move is refused however far it goes" {
  late_start = "2024-03-05T{each("18", "23")}:00-05:00/2024-03-06"
  expect moved_interval(late_start, each(-240, -239, 0)) fails :offset_on_one_end
  expect moved_interval("2024-03-05T23:00:00.0000001Z/2024-03-06", 60) fails :offset_on_one_end

  early_end = "2024-03-05/2024-03-05T01:00+02:00"
  expect moved_interval(early_end, each(60, 59, 0)) fails :offset_on_one_end
}

test "an offset on just one end is reported before a year that's out of range" {
  expect moved_interval("0000/0000-01-01T00:30+01:00", 0) fails :offset_on_one_end
}

test "an interval with an offset on just one end is unchanged at that offset" {
  afternoon = parse_interval("2024-03-05T12:00-05:00/2024-03-06")
  expect afternoon.at_offset(-300) == afternoon
  expect "{afternoon.at_offset(-300).length()}" == "PT12H"
  expect moved_interval("2024-03-05/2024-03-05T17:00Z", 0) == "2024-03-05/2024-03-05T17:00Z"
}

test "the end that has the offset can be moved by itself" {
  afternoon = parse_interval("2024-03-05T12:00-05:00/2024-03-06")
  expect "{afternoon.start.at_offset(0)}" == "2024-03-05T17:00Z"
}

test "an end at 24:00 has its start's offset, and so moves with it" {
  afternoon = parse_interval("2024-03-05T12:00-05:00/24:00").at_offset(0)
  expect "{afternoon}" == "2024-03-05T17:00Z/2024-03-06T05:00Z"
  expect "{afternoon.length()}" == "PT12H"
}
