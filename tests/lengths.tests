import timestamps { parse_duration, parse_interval }
import ./helpers { any_offset }

fn length(text: Str) -> Text { "{parse_interval(text, any_offset).length()}" }

test length {
  "2024-03-05/07"                                      => "PT48H"
  "2024-03-05/05"                                      => "PT0S"
  "2024/2024-03"                                       => "PT1440H"
  "2024-03-05T09.5/T24:00"                             => "PT14H30M"
  "2024-03-05T09:00:00.9999999/09:00:01"               => "PT0.0000001S"
  "2024-03-05T09:00:00.25/09:00:01.750"                => "PT1.5S"
  "0000-01-01T00:00+23:59/9999-12-31T23:59:59.9-23:59" => "PT87658247H57M59.9S"
}

test "a length has only seconds and a fraction" {
  span = parse_interval("2024-03-05/07").length()
  expect span.seconds == 172_800 and span == parse_duration("PT48H")
}

test "offsets count only if both ends have one" {
  expect length("2024-03-10T01:00-05:00/04:00-04:00") == "PT2H"
  expect length("2024-03-05T23:00-05:00/2024-03-06") == "PT1H"
  expect length("2024-03-05/2024-03-05T01:00+14:00") == "PT1H"
}

test "all of a second 60 counts as the start of the next minute" {
  expect length("2016-12-31T23:59:60.5Z/2017-01-01T00:00:00Z") == "PT0S"
  expect length("2016-12-31T23:59:60.5Z/2017-01-01T00:00:00.25Z") == "PT0.25S"
  expect length("2016-12-31T23:59:59Z/23:59:60.5") == "PT1S"
  expect length("2016-12-31T23:59:60.2Z/23:59:60.7") == "PT0S"
  expect length("2016-12-31T23:59:60.5/2017-01-01") == "PT0S"
}

test "a length is exact to the millionth digit" {
  zeros = "0".repeat(999_999)
  expect length("2024-03-05T09:00:00.{zeros}1/09:00:01") == "PT0.{"9".repeat(1_000_000)}S"
}
