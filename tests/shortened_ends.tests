import timestamps { Problem, Profile, iso_8601, parse, parse_interval, rfc_3339, unambiguous }
import ./helpers { any_offset }

const any_shortened_end: Profile = unambiguous.allowing([:end_without_hour])

fn end_of(text: Str) -> Text { "{parse_interval(text).end}" }

test end_of {
  "2024-03-05/07"              => "2024-03-07"
  "2024-03-05/04-01"           => "2024-04-01"
  "20240305/07"                => "2024-03-07"
  "20240305/1231"              => "2024-12-31"
  "2024-03/06"                 => "2024-06"
  "2024-W10/W12"               => "2024-W12"
  "2024-W10-2/5"               => "2024-03-08"
  "2024-W10-2/W11-1"           => "2024-03-11"
  "2024W102/W111"              => "2024-03-11"
  "2024-065/070"               => "2024-03-10"
  "2024-03-05/2025"            => "2025"
  "2024-03-05T09:00/07T17:00"  => "2024-03-07T17:00"
  "2024-03-05T09:00:00/T11:30" => "2024-03-05T11:30"
  "2024-03-05/T11:30"          => "2024-03-05T11:30"
}

test "an end borrows the year of the start's week, and not of its day" {
  expect end_of("2025-W01-1/5") == "2025-01-03"
  expect end_of("2025-W01-1/W02-1") == "2025-01-06"
  expect end_of("2020-W53-5/7") == "2021-01-03"
}

test "an end borrows the day that was written before 24:00" {
  expect end_of("2024-03-31T24:00/T24:00") == "2024-04-01T00:00"
  expect parse_interval("2024-03-31T24:00/T02:00") fails :ends_before_start
}

test "an end has the start's offset unless it gives its own" {
  expect end_of("2024-03-05T09:00+01:00/T11:30") == "2024-03-05T11:30+01:00"
  expect end_of("2024-03-05T09:00Z/2024-03-06T11:30") == "2024-03-06T11:30Z"
  expect end_of("2024-03-05T09:00+01:00/T11:30Z") == "2024-03-05T11:30Z"
  expect parse_interval("2024-03-05T09:00/T11:30").end.offset is none
}

test "a shortened end never rolls over into the next day, week, month or year" {
  text = each(
    "2024-03-05T22:00/T02:00",
    "2024-W10-5/1",
    "2024-03-30/02",
    "2024-12-30/01-02",
    "2024-11/02",
  )
  expect parse_interval(text) fails :ends_before_start
}

test "a completed end has to exist" {
  expect parse_interval("2023-02-27/29") fails :out_of_range(:day)
  expect parse_interval("2024-W52/W53") fails :out_of_range(:week)
  expect parse_interval("20240305/2025") fails :out_of_range(:month)
  expect parse_interval(each("2024-03/T11:30", "2024-03/05T11:30")) fails :time_without_day
}

test "a shortened date has to be spelled like the start" {
  text = each(
    "2024-03-05/7",
    "2024-03-05/070",
    "2024-03-05/W11-1",
    "20240305/04-01",
    "2024-065/03-07",
    "2024-W10/12",
    "2024/25",
  )
  expect parse_interval(text) fails :malformed_date
}

test "a profile can ask for ends that are written in full" {
  in_full = unambiguous.without([:shortened_end])
  text = each("2024-03-05/07", "2024-03-05T09/T11", "2024-03-05T09Z/2024-03-05T11")
  expect parse_interval(text, in_full) fails :not_permitted(:shortened_end)
  expect parse_interval("2024-03-05T09Z/2024-03-05T11Z", in_full) succeeds
}

test "an offset that's borrowed counts as given" {
  expect parse_interval("2024-03-05T09Z/T11", unambiguous.without([:time_without_offset])).end
    == parse("2024-03-05T11Z")
}

test "an end may be just a time, with no T" {
  expect end_of("2024-03-05T09:00/11:30") == "2024-03-05T11:30"
  expect end_of("2024-03-05T09:00+01:00/11:30") == "2024-03-05T11:30+01:00"
  expect end_of("2024-03-05T09:00Z/11:30:15.5-05:00") == "2024-03-05T11:30:15.5-05:00"
  expect end_of("2024-03-05T09:00/24:00") == "2024-03-06T00:00"
  expect end_of("2024-03-05T09/11") == "2024-03-05T11"
  expect end_of("2024-03-05T09.5/11,25") == "2024-03-05T11:15:00.00"
  expect end_of("2024-03-05T09-05/11-06") == "2024-03-05T11-06:00"
  expect end_of("2024-03-05/11:30") == "2024-03-05T11:30"
  expect end_of("20240305T0900/2025") == "2024-03-05T20:25"
  expect end_of("2024-03-05T0900/113015") == "2024-03-05T11:30:15"
  expect parse_interval("2024-03-05T22:00/02:00") fails :ends_before_start
}

test "a whole date after a time isn't mistaken for a time" {
  start = each("2024-03-05T09:00", "20240305T0900Z", "20240305T09")
  end = each("2024-03-06", "20240306", "2024-066", "2024066", "2024-W10-3", "2024-W11")
  expect parse_interval("{start}/{end}").end == parse(end)
}

test "after a start with no time, four digits that aren't a shortened date are a year" {
  expect end_of("2024W102/2130") == "2130"
  expect end_of("2024W102/T2130") == "2024-03-05T21:30"
}

test "an end that could be a time or a year is refused" {
  expect parse_interval("2024-03-05T09:00Z/{each("2025", "1130", "2024-04")}") fails :ambiguous_end
}

test "an end that could be a date or a time with an offset is refused by every profile" {
  text = each(
    "2024-03-05T09Z/12-20",
    "2024-03-05T09:00Z/03-14",
    "20240305T0900Z/2024-04",
    "2024-03-05T09Z/12-25",
    "2024-03-05T09/12-20",
    "2024-03-05T09+01/12-20",
    "2024-03-05T09:00/03-14",
    "2024-03-05T09:00-05:00/03-14",
    "20240305T0900-0500/1130-05",
    "20240305T090000Z/2024-04",
    "2024-W10-2T09Z/13-05",
    "2024-03-05T09Z/99-99",
  )
  expect parse_interval(text, each(unambiguous, iso_8601, rfc_3339)) fails :ambiguous_end
}

expect "{Problem.ambiguous_end}" == "the end could be a date or a time"

test "after an offset like -05, an end that looks like a time with such an offset is one" {
  expect end_of("2024-03-05T09-05/11-05") == "2024-03-05T11-05:00"
  expect end_of("20240310T0100-05/0400-04") == "2024-03-10T04:00-04:00"
  expect parse_interval("2024-03-05T09:00-05/2024-04") fails :ambiguous_end

  text = "2024-03-05T09{each("-05", "-00")}/{each("", " ")}12-20"
  expect "{parse_interval(text, any_offset).end}" == "2024-03-05T12-20:00"
}

test "an end isn't ambiguous if it has any other shape, or its start has no time" {
  expect end_of("2024-03-05T09Z/{each("T12-05", "12-05:00", "12-0500")}") == "2024-03-05T12-05:00"
  expect end_of("2024-03-05T09Z/12+01") == "2024-03-05T12+01:00"
  expect end_of("2024-03-05T09Z/12.5-05") == "2024-03-05T12:30:00.0-05:00"
  expect end_of("20240305T09Z/123015-05") == "2024-03-05T12:30:15-05:00"
  expect end_of("2024-03-05T09Z/12-20T09") == "2024-12-20T09Z"
  expect end_of("2024-03-05/12-20") == "2024-12-20"
  expect end_of("20240305T0900/1231") == "2024-03-05T12:31"
}

fn iso_end_of(times: Str) -> Text { "{parse_interval("2024-03-05T{times}", iso_8601).end}" }

test iso_end_of {
  "09:00/45"       => "2024-03-05T09:45"
  "09:00Z/45.5"    => "2024-03-05T09:45:30.0Z"
  "09:10:00/45"    => "2024-03-05T09:10:45"
  "09:00:00/11:30" => "2024-03-05T09:11:30"
}

test "an end that leaves out the hour is refused unless the profile asks for it" {
  text = each(
    "2024-03-05T09:00/11",
    "2024-03-05T09:00:00Z/11:30",
    "20240305T090000/1130",
    "2024-03-05T09:00-05/03-14",
  )
  expect parse_interval(text) fails :not_permitted(:end_without_hour)
}

test "the colon of an offset doesn't turn a day into an hour" {
  expect parse_interval("2024-03-05/07+01:00") fails :malformed_date
}

test "every kind of end with a time gets the start's offset, or keeps its own" {
  (start, end, in_full) = each(
    ("2024-03-05T09:00", "24:00", "2024-03-06T00:00"),
    ("2024-03-05T09:00", "T24", "2024-03-06T00"),
    ("2024-03-05T09:00", "06T24:00", "2024-03-07T00:00"),
    ("2024-03-05T09:00", "04-06 11:30", "2024-04-06T11:30"),
    ("2024-03-05T09:00", "2024-066t11,5", "2024-03-06T11.5"),
    ("2024-03-05T09:00", "45.5", "2024-03-05T09:45.5"),
    ("2024-03-05T09:10:00.5", "45", "2024-03-05T09:10:45"),
    ("2024-03-05T09:10:00", "11:30", "2024-03-05T09:11:30"),
    ("2024-03-05T24:00", "00", "2024-03-06T00:00"),
    ("2025W011T0900", "5T1130", "2025-01-03T11:30"),
    ("2024-065T09", "070T11", "2024-03-10T11"),
  )
  for offset in ["", "Z", "-00:00", "+01:00", "-0330", "-03", "+14"] {
    expect parse_interval("{start}{offset}/{end}", any_shortened_end).end
      == parse("{in_full}{offset}")

    for own in ["-05", "-05:00"] {
      with_own = "{start}{offset}/{end}{own}"
      if "{end}{own}" is "45-05" | "00-05" and offset != "-03" {
        expect parse_interval(with_own, any_shortened_end) fails :ambiguous_end
      } else if offset.is_empty() {
        expect parse_interval(with_own, any_shortened_end) fails :offset_on_one_end
      } else {
        expect parse_interval(with_own, any_shortened_end).end == parse("{in_full}-05")
      }
    }
  }
}

test "a leap second in the end is placed by the offset that it borrows" {
  expect end_of("2016-12-31T15:00:00-08/15:59:60") == "2016-12-31T15:59:60-08:00"
  expect parse_interval("2016-12-31T15:00:00-08/23:59:60") fails :out_of_range(:second)
}

test "a compact date or a compact clock is enough to make a compact end a time" {
  start = each("20240305T09", "2024W102T09", "2024065T09", "20240305T09:00", "2024-03-05T0900")
  expect end_of("{start}/1130") == "2024-03-05T11:30"
  expect end_of("{start}/113015.5") == "2024-03-05T11:30:15.5"
  expect end_of("{start}-04/1130-05") == "2024-03-05T11:30-05:00"
  expect parse_interval("{start}Z/1130-05") fails :ambiguous_end
}

test "a compact offset doesn't make a compact end a time" {
  expect parse_interval("2024-03-05T09+0100/1130") fails :ambiguous_end
  expect parse_interval("2024-03-05T09+0100/113015") fails :malformed_date
}

test "a space after the slash doesn't turn a date into a time" {
  text = each(
    "2024-03-05/ 07",
    "2024-03-05/ 04-01",
    "2024-03-05/ 2025",
    "20240305/ 0401",
    "2024-03-05T09Z/ 2025-03",
    "2024-03-05T09Z/ 12-20",
    "20240305T0900Z/ 2024-04",
  )
  expect parse_interval(text) fails :malformed_date
  expect end_of(each("2024-03-05/ 11:30", "20240305T09/ 1130")) == "2024-03-05T11:30"
}

test "a space after the slash doesn't turn the first field of an end into its hour" {
  text = each(
    "2024-03-05T09:00Z/ 04-10",
    "2024-03-05T09:00/ 15",
    "2024-03-05T09:00:00/ 11:30",
    "20240305T090000Z/ 2024-04",
  )
  permitted = each(unambiguous, any_shortened_end)
  expect parse_interval(text, permitted) fails :malformed_date
}

test "a space after the slash is a T if the end has as many fields as the start" {
  (start, end) = each(("09", "11"), ("09", "11:30"), ("09:00", "11:30"), ("09:00:00", "11:30:15"))
  expect end_of("2024-03-05T{start}/ {end}") == "2024-03-05T{end}"
}

test "after a space, a malformed time is reported even if it has too few fields" {
  expect parse_interval("2024-03-05T09:00/ 15+01") fails :malformed_date
  expect parse_interval("2024-03-05T09:00/ 15+1") fails :malformed_offset

  text = each("2024-03-05T09:00/ 15.", "2024-03-05/ 11:3", "2024-03-05T09:00/ 06T11:30")
  expect parse_interval(text) fails :malformed_time
}
