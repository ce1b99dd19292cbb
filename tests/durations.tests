import timestamps {
  Problem, iso_8601, parse, parse_duration, parse_interval, rfc_3339, unambiguous,
}
import ./helpers { form_names, needed_forms }

// The months, the days, the seconds and the fraction's digits.
fn parts(text: Str) -> (Int, Int, Int, Text) {
  span = parse_duration(text)
  (span.months, span.days, span.seconds, "{span.fraction}")
}

test parts {
  "P1Y2M3DT4H5M6.50S"    => (14, 3, 14_706, "5")
  "P2W"                  => (0, 14, 0, "")
  "P1M"                  => (1, 0, 0, "")
  "PT1M"                 => (0, 0, 60, "")
  "PT1.000S"             => (0, 0, 1, "")
  "PT1H0,505M"           => (0, 0, 3630, "3")
  "PT0.333333333333333H" => (0, 0, 1199, "9999999999988")
}

fn shown(text: Str) -> Text { "{parse_duration(text)}" }

test shown {
  "P1Y2M3DT4H5M6.50S" => "P1Y2M3DT4H5M6.5S"
  "PT1,5H"            => "PT1H30M"
  "P2W"               => "P14D"
  "P18M"              => "P1Y6M"
  "P12MT3601S"        => "P1YT1H1S"
  "PT0.001M"          => "PT0.06S"
  "PT60.5S"           => "PT1M0.5S"
  "P0D"               => "PT0S"
  "P1DT0.0S"          => "P1D"
  "PT48H"             => "PT48H"
  "PT999999999999H"   => "PT999999999999H"
  "P0000000000001D"   => "P1D"
}

test "durations are equal when their months, days, seconds and fractions are" {
  expect parse_duration("PT1,5H") == parse_duration("PT90M")
  expect parse_duration("P1YT0.50S") == parse_duration("P12M0DT0.5S")
  expect parse_duration("PT24H") != parse_duration("P1D")
  expect parse_duration("P30D") != parse_duration("P1M")
  expect parse_duration("PT0.5S") != parse_duration("PT0.05S")
}

const malformed: List<Text> = [
  "P", "PT", "P1DT", "P1H", "P1D1M", "P1W2D", "P0.5D", "PT1.5H30M", "PT.5S", "P-1D", "P1d",
  "P0001-02-03", "P1", "PD", "P1D2", "P1D1D", "PT1D", "PT1S1M", "PT1HT1M", "P1Y1W", "P1M1W",
  "P1WT1H", "P0.5Y", "P0.5M", "P0.5W", "P1.0DT1H", "PT1.0M0S", "PT1.5H1S", "PT1.S", "PT1.2.3S",
  "PT1H.5", "P+1D", "P 1D", "P1D ", "Pt1H", "P1D 1H", "PT1HZ", "PT01:30", "P1_0D", "P١D", "P1D/P2D",
  // The numbers' size isn't looked at in these.
  "P1000000000000D1M", "P1000000000000DT",
]

test "anything else is malformed" {
  text = each(malformed)
  expect parse_duration(text) fails :malformed_duration
  expect parse_interval("2024-03-05/{text}") fails :malformed_duration
}

test "a duration begins with a P, and isn't a timestamp" {
  expect parse_duration(each("", "1D", "p1D", " P1D", "-P1D", "2024")) fails :malformed_duration
  expect parse("P1D") fails :malformed_date
}

test "each whole number is at most 999999999999" {
  pattern = each("P#Y", "P#M", "P#W", "P#D", "PT#H", "PT#M", "PT#S", "PT#.9H", "P#Y#M#DT#H#M#.9S")
  expect parse_duration(pattern.replace("#", "999999999999")) succeeds

  too_large = pattern.replace("#", each("1000000000000", "18446744073709551617"))
  expect parse_duration(too_large, each(unambiguous, rfc_3339)) fails :out_of_range(:duration)
}

fn forms(text: Str) -> Text {
  form_names(needed_forms(unambiguous, profile => parse_duration(text, profile)))
}

test forms {
  "P1Y2M3DT4H5M6S" => "duration"
  "P2W"            => "duration"
  "PT1.5H"         => "hour_fraction duration"
  "PT1H1,5M"       => "minute_fraction decimal_comma duration"
  "PT1.0S"         => "second_fraction duration"
}

test "ISO 8601 has durations, and RFC 3339 doesn't" {
  text = each("PT1H", "PT1,5H")
  expect parse_duration(text, iso_8601) succeeds
  expect parse_duration(text, rfc_3339) fails :not_permitted(:duration)
}

test "a duration's problems say what's wrong" {
  expect "{Problem.malformed_duration}"
    == "expected a duration such as P1Y2M3D, PT1H30M, PT0.5S or P2W"
  expect "{Problem.out_of_range(:duration)}" == "the duration is out of range"
  expect "{Problem.not_permitted(:duration)}"
    == "the profile doesn't permit a duration, as in PT1H30M"
}

test "a duration with a million digits is read promptly" {
  (nines, zeros) = ("9".repeat(1_000_000), "0".repeat(1_000_000))
  expect parse_duration("P{nines}D") fails :out_of_range(:duration)
  expect shown("P{zeros}1DT0.5{zeros}S") == "P1DT0.5S"
  expect shown("PT0.{nines}H") == "PT59M59.{nines[4..]}64S"
}

test "a million of any one mark is refused promptly" {
  run = each("0", "P", "T", "M", "1M", ".", "é").repeat(1_000_000)
  for text in ["P{run}", "PT{run}", "PT1.{run}."] {
    expect parse_duration(text) fails :malformed_duration
  }
}
