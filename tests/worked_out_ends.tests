import timestamps {
  Problem, Profile, iso_8601, parse, parse_duration, parse_interval, rfc_3339, unambiguous,
}
import ./helpers { form_names, needed_forms }

test "the result is an ordinary interval" {
  expect parse_interval("2024-03-05T23:00+01:00/PT1H30M")
    == parse_interval("2024-03-05T23:00+01:00/06T00:30")
  expect parse_interval("P1M/2024-04-01") == parse_interval("2024-03-01/2024-04-01")
  expect "{parse_interval("2024-02/P1M").length()}" == "PT696H"
}

fn worked_out(text: Str) -> Text {
  interval = parse_interval(text)
  "{if text.starts_with("P") { interval.start } else { interval.end }}"
}

test worked_out {
  // All the months come first, in both directions.
  "2024-01-31/P1M"                    => "2024-02-29"
  "2024-02-29/P1Y1M"                  => "2025-03-29"
  "2024-031/P1M1D"                    => "2024-03-01"
  "2024-02-29T24:00/P1M"              => "2024-04-01T00:00"
  "2024-01-30T23/P1MT1H"              => "2024-03-01T00"
  "P1M1D/2024-03-01"                  => "2024-01-31"
  "P1M1D/2023-03-31"                  => "2023-02-27"
  "P1M/2024-03-31T24:00"              => "2024-03-01T00:00"

  // The precision is the finer of the two.
  "2024/P1Y"                          => "2025"
  "2024/P12M"                         => "2025-01"
  "2024/P0D"                          => "2024-01-01"
  "2020-W52/P2W"                      => "2021-W01"
  "2025-W01/P1M"                      => "2025-01-30"
  "P1Y/2025-W01"                      => "2023-12-30"
  "2024-03/P1W"                       => "2024-03-08"
  "P1W/2024"                          => "2023-12-25"
  "2024-03-05/PT36H"                  => "2024-03-06T12"
  "2024-03-05T09Z/PT1H0S"             => "2024-03-05T10:00:00Z"
  "2024-03-05T09.5/PT0.25M"           => "2024-03-05T09:30:15.00"
  "2024-03-05T09:00:00.500/PT0.5S"    => "2024-03-05T09:00:01.000"
  "PT0.0000000001S/2024-01-01T00:00Z" => "2023-12-31T23:59:59.9999999999Z"

  "2016-12-31T23:59:59Z/PT1S"         => "2017-01-01T00:00:00Z"
  "0000-01-01/P9999Y11M30DT86399.9S"  => "9999-12-31T23:59:59.9"
  "PT1H/0000-01-01T01+05"             => "0000-01-01T00+05:00"
}

test "the unit and the decimal places may come from different sides" {
  expect parse_interval("2024-03-05T09.5/PT0.25M").end == parse("2024-03-05T09:30.25")
  expect parse_interval("2024-03-05T09.500/PT1M").end == parse("2024-03-05T09:31.000")
  expect parse_interval("2024-03-05T09:00:00/PT1.5H").end == parse("2024-03-05T10:30:00.0")
}

test "a worked-out end holds nothing finer than its precision shows" {
  given = each(
    "2023",
    "2023-03",
    "2023-W10",
    "2023-03-31",
    "2023-03-31T09",
    "2023-03-31T09:07",
    "2023-03-31T09:07:05",
  )
  span = each("P1Y", "P1M", "P1W", "P1D", "PT1H", "PT1M", "PT1S")
  text = each("{given}/{span}", "{span}/{given}")
  if span.has('T') and parse(given).precision is :year | :month | :week {
    expect parse_interval(text) fails :time_without_day
  } else {
    expect parse_interval("{parse_interval(text)}") == parse_interval(text)
  }
}

fn refusal(text: Str, profile: Profile) -> Problem? {
  _ = parse_interval(text, profile) catch problem { return problem }
  none
}

// These come before any problem with the profile.
fn own_problem(text: Str) -> Problem? {
  expect refusal(text, rfc_3339) == refusal(text, unambiguous)
  refusal(text, unambiguous)
}

test own_problem {
  "P1D"                          => :missing_slash
  "P1D/"                         => :malformed_date
  "/P1D"                         => :malformed_date
  "P1D/P2D"                      => :malformed_date
  "P1D/P2X"                      => :malformed_date
  "PT1H/11:30"                   => :malformed_date
  "PT1H/12-20"                   => :malformed_date
  "2024-03-05/ P1D"              => :malformed_date
  "2024-03-05/p1D"               => :malformed_date

  "2023-02-29/P1X"               => :out_of_range(:day)
  "P1X/2023-02-29"               => :malformed_duration
  "P1000000000000D/2023-02-29"   => :out_of_range(:duration)
  "2024/PT1000000000000H"        => :out_of_range(:duration)
  "2016-12-31T23:59:60Z/P1X"     => :malformed_duration
  "PT1H/2024-13"                 => :out_of_range(:month)

  "2024-03/PT1H"                 => :time_without_day
  "PT1H/1130"                    => :time_without_day
  "PT1H/2024-04"                 => :time_without_day
  "2024-W10/P9999YT0S"           => :time_without_day
  "2016-12-31T23:59:60Z/PT1S"    => :out_of_range(:second)
  "P9999Y/2016-12-31T23:59:60Z"  => :out_of_range(:second)

  "9999-12-31/P1D"               => :out_of_range(:year)
  "9999-12-31T23:59:59.9/PT0.1S" => :out_of_range(:year)
  "PT1S/0000-01-01"              => :out_of_range(:year)
  "2024/P999999999999Y"          => :out_of_range(:year)
  "P999999999999W/2024"          => :out_of_range(:year)
  "PT999999999999H/2024-03-05"   => :out_of_range(:year)
}

test "RFC 3339 has no durations, unless they're allowed" {
  expect refusal("2024-03-05T09:00:00Z/PT1H", rfc_3339) == :not_permitted(:duration)

  wider = rfc_3339.allowing([:duration])
  expect parse_duration("PT1H", wider) succeeds
  expect parse_interval("2024-03-05T09:00:00Z/PT1H", wider) succeeds
  expect refusal("2024-03-05T09:00:00Z/PT1.5H", wider) == :not_permitted(:hour_fraction)
}

test "a duration goes with both styles, and isn't a shortened end" {
  expect parse_interval("20240305T0900Z/PT1H", iso_8601.without([
    :punctuated,
    :shortened_end,
  ])) succeeds
  expect parse_interval("PT1H/2024-03-05T09:00Z", iso_8601.without([:compact])) succeeds
  expect refusal(each("20240305T09:00/P1D", "P1D/20240305T09:00"), iso_8601)
    == :not_permitted(:mixed_styles)
}

// The forms that the interval is refused without, apart from those that a side needs by itself.
fn added_forms(stamp: Str, span: Str) -> Text {
  needed = needed_forms(unambiguous, profile => parse_interval("{stamp}/{span}", profile))
  expect needed_forms(unambiguous, profile => parse_interval("{span}/{stamp}", profile)) == needed

  own = needed_forms(unambiguous, profile => (parse(stamp, profile), parse_duration(span, profile)))
  expect own.all(form => needed.has(form))
  form_names(needed.filter(form => not own.has(form)))
}

test added_forms {
  "2024", "P1M"                    => "month_precision"
  "2024-03", "P1W"                 => "day_precision"
  "2024W10", "P1M"                 => "day_precision"
  "2024-03-05", "P1W"              => ""
  "2024-03-05", "PT12H"            => "hour_precision time_without_offset"
  "2024-03-05T09:00Z", "PT30S"     => "second_precision"
  "2024065T09,5+01", "PT1M"        => "minute_precision minute_fraction"
  "2024-03-05T09:00:00Z", "PT1,5H" => "second_fraction"
}

test "the profile is asked about the left side, the right side and then the worked-out end" {
  expect refusal("2024-03-05/PT1H", rfc_3339) == :not_permitted(:day_precision)
  expect refusal("PT1H/2024-03-05", rfc_3339) == :not_permitted(:duration)

  profile = unambiguous.without([:hour_precision, :decimal_comma])
  expect refusal(each("2024-03-05/PT1,5H", "PT1,5H/2024-03-05"), profile)
    == :not_permitted(:decimal_comma)
}

test "a duration's fraction is reported before its comma" {
  profile = unambiguous.without([:hour_fraction, :decimal_comma])
  expect refusal("2024-03-05T09Z/PT1,5H", profile) == :not_permitted(:hour_fraction)
}

test "a worked-out end's precision is reported before its missing offset or its fraction" {
  expect refusal("2024-03-05/PT12H", unambiguous.without([:hour_precision, :time_without_offset]))
    == :not_permitted(:hour_precision)

  no_minutes = unambiguous.without([:minute_precision, :minute_fraction])
  expect refusal("2024-03-05T09.5Z/PT1M", no_minutes) == :not_permitted(:minute_precision)
}

test "a fraction of a million digits is counted to its last digit" {
  nines = "9".repeat(1_000_000)
  interval = parse_interval("2024-03-05T00:00:00Z/PT0.{nines}S")
  expect "{interval.end}" == "2024-03-05T00:00:00.{nines}Z"
  expect "{interval.length()}" == "PT0.{nines}S"
  expect worked_out("PT0.{nines}S/2024-03-05") == "2024-03-04T23:59:59.{"0".repeat(999_999)}1"
  expect parse_interval("2024-03-05/P{nines}D") fails :out_of_range(:duration)
}
