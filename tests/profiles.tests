import timestamps { iso_8601, unambiguous, parse, parse_interval, rfc_3339 }
import ./helpers { everything, form_names, needed_forms }

fn forms(text: Str) -> Text {
  form_names(needed_forms(unambiguous, profile => parse(text, profile)))
}

test "a date needs exactly the forms that it's written in" {
  expect forms("2024") == "calendar_date year_precision"
  expect forms("2024-03") == "calendar_date month_precision"
  expect forms("2024-03-05") == "calendar_date punctuated day_precision"
  expect forms("20240305") == "calendar_date compact day_precision"
  expect forms("2024-W10") == "week_date punctuated week_precision"
  expect forms("2024W10") == "week_date compact week_precision"
  expect forms("2024-W10-2") == "week_date punctuated day_precision"
  expect forms("2024W102") == "week_date compact day_precision"
  expect forms("2024-065") == "ordinal_date punctuated day_precision"
  expect forms("2024065") == "ordinal_date compact day_precision"
}

fn time_forms(text: Str) -> Text {
  forms("2016-12-31{text}").replace("calendar_date ", "").replace("punctuated ", "")
}

test time_forms {
  "T09"               => "hour_precision time_without_offset"
  "T09.5Z"            => "hour_precision hour_fraction z_offset"
  "T09:30,5Z"         => "minute_precision minute_fraction decimal_comma z_offset"
  "T09:30:15.5+00:00" => "second_precision second_fraction numeric_offset"
  "T0930Z"            => "compact mixed_styles minute_precision z_offset"
  "T093015Z"          => "compact mixed_styles second_precision z_offset"
  "T09:30-0030"       => "compact mixed_styles minute_precision numeric_offset"
  "T09:30-01"         => "minute_precision numeric_offset hour_offset"
  "T09:30-00:00"      => "minute_precision numeric_offset negative_zero_offset"
  " 09:30Z"           => "minute_precision z_offset space_separator"
  "t09:30Z"           => "minute_precision z_offset lower_case"
  "T09:30z"           => "minute_precision z_offset lower_case"
  "T24:00Z"           => "minute_precision z_offset end_of_day"
  "T23:59:60Z"        => "second_precision z_offset leap_second"
}

// The forms that an interval is refused without, apart from those that its start needs by itself.
fn end_forms(start: Str, end: Str) -> Text {
  needed = needed_forms(everything, profile => parse_interval("{start}/{end}", profile))
  own = needed_forms(everything, profile => parse(start, profile))
  form_names(needed.filter(form => not own.has(form)))
}

test end_forms {
  "2024-03-05", "07"                   => "shortened_end"
  "20240305", "0401"                   => "shortened_end"
  "2024-03-05T09:00", "11:30"          => "shortened_end"
  "2024-03-05T09:00", "06 11:30"       => "space_separator shortened_end"
  "2024-03-05T09:00", " 11:30"         => "space_separator shortened_end"
  "2024-03-05T09:00", "t11:30"         => "lower_case shortened_end"
  "2024-03-05T09:00Z", "06 11:30"      => "space_separator shortened_end"
  "2024-03-05T09:00Z", "11:30z"        => "lower_case shortened_end"
  "2024-03-05T09:00", "T1130"          => "compact mixed_styles shortened_end"
  "20240305T0900", "11:30"             => "punctuated mixed_styles shortened_end"
  "20240305T0900", "06T11:30"          => "punctuated mixed_styles shortened_end"
  "2024-03-05T09:00", "24:00"          => "end_of_day shortened_end"
  "2024-03-05T09:00", "11:30,5"        => "minute_fraction decimal_comma shortened_end"
  "2024-03-05T09:00", "45"             => "shortened_end end_without_hour"
  "2024-03-05T09:00Z", "45.5"          => "minute_fraction shortened_end end_without_hour"
  "2024-03-31T09:00:00", "60"          => "leap_second shortened_end end_without_hour"
  "2024-03-05T09+01:00", "20240306T11" => "compact mixed_styles shortened_end"
  "2024-03-05T09:00", "20240306T1130"  => "compact mixed_styles"
}

test "an end that leaves out the hour keeps its own style" {
  expect end_forms("20240305T090000", "11:30")
    == "punctuated mixed_styles shortened_end end_without_hour"
  expect parse_interval("20240305T090000/11:30", iso_8601) fails :not_permitted(:mixed_styles)
  expect parse_interval("20240305T090000/1130", iso_8601) succeeds
}

test "an end that's written in full needs the forms that it would need alone" {
  date = each("2016-12-31", "20161231", "2016-W52-6", "2016W526", "2016-366", "2016366")
  time = each(
    "",
    " 09",
    "t09.5Z",
    "T09:30,5z",
    "T093015.5+0100",
    "T09:30-01",
    "T24:00-00:00",
    "T23:59:60Z",
  )

  // The start needs only `calendar_date` and `year_precision`.
  expect end_forms("2016", "{date}{time}") == forms("{date}{time}").replace("calendar_date ", "")
}

test "a part with one field fits either style" {
  expect parse("20240305T09+01", unambiguous.without([:punctuated])) succeeds
  expect parse("2024-03-05T09+01", unambiguous.without([:compact])) succeeds
}

test "ISO 8601 asks for one style in a whole interval" {
  mixed = each("2024-03-05/20240306", "20240305T0900Z/2024-03-05T11:30Z")
  expect parse_interval(mixed, iso_8601) fails :not_permitted(:mixed_styles)
  expect parse_interval(mixed) succeeds
  expect parse_interval(each("2024-03/20240401", "2024-03-05/2024-W10-3"), iso_8601) succeeds
}

test "two ends are a mix exactly when one is compact and the other is punctuated" {
  // Each of these follows a year.
  tails = ["-03-05", "-W10", "-W10-2", "-065", "-03-05T09Z", "-065T09+01", "-W10-2T09:30+01:00"]
  (start, end) = ("2024{each(tails)}", "2025{each(tails)}")
  for text in ["{start}/{compact(end)}", "{compact(start)}/{end}"] {
    expect parse_interval(text, iso_8601) fails :not_permitted(:mixed_styles)
    expect parse_interval(text, iso_8601.allowing([:mixed_styles])) succeeds
  }

  for text in ["{start}/{end}", "{compact(start)}/{compact(end)}"] {
    expect parse_interval(text, iso_8601) succeeds
  }
}

fn compact(text: Str) -> Text { text.replace("-", "").replace(":", "") }

test "a year or a month goes with an end in either style" {
  day = each("2024-065", "2024065")
  expect parse_interval("{each("2024", "2024-03")}/{day}", iso_8601) succeeds
  expect parse_interval("{day}/{each("2025", "2024-04")}", iso_8601) succeeds
}

test "a mix between the ends is reported after each end's own problems, and before their order" {
  expect parse_interval("2024-03-05/20240230", iso_8601) fails :out_of_range(:day)
  expect parse_interval(
    each("2024-03-05 09/20240306", "2024-03-05/20240306 09"),
    iso_8601,
  ) fails :not_permitted(:space_separator)
  expect parse_interval(
    each("2024-03-06/20240305", "2024-03-05T09/20240306T09Z"),
    iso_8601,
  ) fails :not_permitted(:mixed_styles)
}

test "ISO 8601 refuses the ways in which feeds depart from it" {
  expect parse(each("2024W102T0930,5+0100", "2024-065T24:00", "2024-03"), iso_8601) succeeds
  expect parse("2024-03-05T09:30+0100", iso_8601) fails :not_permitted(:mixed_styles)
  expect parse(
    each("20240305T09:30", "20240305T09:30:15", "20240305T09+01:00"),
    iso_8601,
  ) fails :not_permitted(:mixed_styles)
  expect parse("2024-03-05 09:30", iso_8601) fails :not_permitted(:space_separator)
  expect parse("2024-03-05T09:30z", iso_8601) fails :not_permitted(:lower_case)
  expect parse("2024-03-05T09:30-00:00", iso_8601) fails :not_permitted(:negative_zero_offset)
}

test "ISO 8601 accepts each of its forms" {
  text = each(
    "2024",
    "2024-W10",
    "2024065",
    "2024-03-05T09.5-05",
    "2024-03-05T09:30:15.25",
    "2016-12-31T23:59:60Z",
  )
  expect parse(text, iso_8601) succeeds
}

test "RFC 3339 accepts its own examples" {
  text = each(
    "1985-04-12T23:20:50.52Z",
    "1996-12-19T16:39:57-08:00",
    "1990-12-31T23:59:60Z",
    "1990-12-31T15:59:60-08:00",
    "1937-01-01T12:00:27.87+00:20",
    "1985-04-12t23:20:50z",
    "1985-04-12T23:20:50-00:00",
  )
  expect parse(text, rfc_3339) succeeds
}

test "RFC 3339 refuses what its grammar doesn't have" {
  text = each(
    "2024-03-05",
    "2024-03-05T09:30Z",
    "2024-03-05T09:30:00",
    "20240305T093000Z",
    "2024-065T09:30:00Z",
    "2024-03-05T09:30:00,5Z",
    "2024-03-05T09:30:00+01",
    "2024-03-05T09:30:00+0100",
    "2024-03-05T24:00:00Z",
    "2024-03-05 09:30:00Z",
  )
  expect parse(text, rfc_3339) fails :not_permitted(_)
}

test "of several forms that a profile lacks, the first in the table of forms is reported" {
  expect parse("2024W102t0930", rfc_3339) fails :not_permitted(:week_date)
  expect parse("20240305t0930", rfc_3339) fails :not_permitted(:compact)
  expect parse("2024-03-05 09:30", rfc_3339) fails :not_permitted(:minute_precision)
}

test "RFC 3339 has no shortened ends" {
  text = "2024-03-05T09:00:00Z/{each("11:30:00Z", "06T11:30:00Z", "2024-03-06T11:30:00", "45Z")}"
  expect parse_interval(text, rfc_3339) fails :not_permitted(:shortened_end)
}

test "a profile can be widened" {
  expect parse("2024-03-05 09:30:00Z", rfc_3339.allowing([:space_separator])) succeeds
}

test "a time that doesn't exist isn't blamed on the profile" {
  expect parse("2023-W53-1", rfc_3339) fails :out_of_range(:week)
}

test "an end that's malformed or doesn't exist isn't blamed on the start's form" {
  expect parse_interval("2023-02-27/2023-02-30", rfc_3339) fails :out_of_range(:day)
  expect parse_interval("2024-03-05 09:00/25:00", iso_8601) fails :out_of_range(:hour)
  expect parse_interval("2024-03-05 09:00/1D", iso_8601) fails :malformed_date
  expect parse_interval("2024-03-05 09:00/P1X", iso_8601) fails :malformed_duration
}
