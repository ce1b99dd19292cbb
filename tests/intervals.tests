import timestamps { parse, parse_interval, rfc_3339 }

fn shown(text: Str) -> Text { "{parse_interval(text)}" }

test shown {
  "2024-03-05/2024-03-06"           => "2024-03-05/2024-03-06"
  "2024-W10-2/2024066"              => "2024-03-05/2024-03-06"
  "2024/2025"                       => "2024/2025"
  "2024-03/2024-W12"                => "2024-03/2024-W12"
  "20240305T0900Z/20240305T1130+01" => "2024-03-05T09:00Z/2024-03-05T11:30+01:00"
}

test "an interval that ends before it starts is refused" {
  text = each(
    "2024-03-05/2024-03-04",
    "2024-12-31/2025-W01-1",
    "2024-03-05T09:00Z/2024-03-05T09:30+01:00",
    "2024-03-05T09.5/2024-03-05T09:29:59.999999999999999999999",
    "2024-03-05T24:00/2024-03-05T23:59",
    "2017-01-01T00:00:00Z/2016-12-31T23:59:60.9Z",
  )
  expect parse_interval(text) fails :ends_before_start
}

test "an interval may be empty, and its clocks may seem to run backward" {
  expect parse_interval("2024-03-05T09.5/2024-065T09:30:00") succeeds
  expect parse_interval("2024-03-06T01:00+09:00/2024-03-05T17:00-08:00") succeeds
}

test "ends of different precision are compared by where they begin" {
  expect parse_interval("2024-03-05T00:00/2024-03-05") succeeds
  expect parse_interval(
    each("2024-03-05T09:00/2024-03-05", "2024-03-15/2024-03")
  ) fails :ends_before_start
}

test "a date is compared with a time as that was written" {
  expect parse_interval("2024-03-05T23:00-05:00/2024-03-06").end == parse("2024-03-06")
  expect parse_interval("2024-03-05/2024-03-05T01:00+14:00") succeeds
  expect parse_interval("2024-03-06/2024-03-05T23:00-05:00") fails :ends_before_start
}

test "a start with no offset doesn't get one from its end" {
  expect parse_interval("2024-03-05T09:00/2024-03-05T11:30Z") fails :offset_on_one_end
}

test "with no offset, either end may have the second 60 only on a month's first or last day" {
  text = each(
    "2024-03-05T09:00:00/09:30:60",
    "2024-03-05T09:00:00/60",
    "2024-03-01T09:00:00/02T09:30:60",
    "2024-03-05T09:30:60/2024-03-31",
  )
  expect parse_interval(text) fails :out_of_range(:second)
  expect shown("2024-03-01T09:30:60/31T09:30:60") == "2024-03-01T09:30:60/2024-03-31T09:30:60"
}

test "the profile applies to both ends" {
  expect parse_interval("2024-03-05T09:00:00Z/2024-03-05T11:30:00Z", rfc_3339) succeeds
  expect parse_interval("2024-065T09:00:00Z/2024-03-05T11:30:00Z", rfc_3339) fails :not_permitted(
    :ordinal_date
  )
  expect parse_interval("2024-03-05T09:00:00Z/2024-065T11:30:00Z", rfc_3339) fails :not_permitted(
    :ordinal_date
  )
}

test "an interval has exactly two ends" {
  expect parse_interval("2024-03-05") fails :missing_slash
  expect parse_interval(
    each("/", "2024-03-05/", "/2024-03-05", "2024/2025/2026", "P1D/2024/2025")
  ) fails :malformed_date
}

test "a million of any one mark is refused promptly, wherever it is" {
  run = each("0", "-", ":", "T", " ", "W", "Z", "+", ".", "/", "é").repeat(1_000_000)
  for text in ["{run}/2024", "2024-03-05T{run}/11", "20240305T09/{run}", "20240305T09Z/11+{run}"] {
    expect parse_interval(text) fails _
  }
}
