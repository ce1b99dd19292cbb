import timestamps { Form, Problem, Profile, iso_8601, parse, parse_interval, rfc_3339, unambiguous }
import ./helpers { any_offset }

test "the default profile refuses an offset that no place keeps" {
  text = each(
    "2024-03-05 09:00-17:00",
    "20240305T0900-1700",
    "2024-03-05T09-13",
    "2024-03-05T09:00-12:01",
    "2024-03-05T09:00+14:01",
  )
  expect parse(text) fails :not_permitted(:unusual_offset)
}

test "the default profile refuses such an offset in either end of an interval" {
  text = each(
    "2025-01-27T17-05/02-21",
    "2024-03-05T09-05/12-20",
    "2024-03-05T09Z/12-2024",
    "2024-03-05T09:00-17:00/PT1H",
    "PT1H/2024-03-05T09:00+15:00",
  )
  expect parse_interval(text) fails :not_permitted(:unusual_offset)
}

expect "{Problem.not_permitted(:unusual_offset)}"
  == "the profile doesn't permit an offset beyond -12:00 or +14:00"

fn offset(text: Str) -> Int? { parse(text).offset }

test offset {
  "2024-03-05T09:00-12:00" => -720
  "2024-03-05T09:00+14:00" => 840
  "2024-03-05 09:00-11:00" => -660
}

test "a range of hours that ends by 12:00 is read as one timestamp" {
  night_shift = parse("2024-03-05 22:00-06:00")
  expect "{night_shift}" == "2024-03-05T22:00-06:00" and night_shift.offset == -360
}

test "an offset is unusual exactly when it's below -12:00 or above +14:00, however it's spelled" {
  for minutes in -1439..=1439 {
    hour = "{if minutes < 0 { "-" } else { "+" }}{(minutes.abs() / 60).zero_pad(2)}"
    minute = (minutes.abs() % 60).zero_pad(2)
    var spellings: List<Text> = ["{hour}:{minute}", "{hour}{minute}"]
    if minute == "00" { spellings.push(hour) }

    for spelling in spellings {
      stamp = "2024-03-05T09{spelling}"
      interval = "2024-03-01T09Z/05T09{spelling}"
      expect parse(stamp, any_offset).offset == minutes
      if -720 <= minutes <= 840 {
        expect parse(stamp).offset == minutes and parse_interval(interval).end.offset == minutes
      } else {
        expect parse(stamp) fails :not_permitted(:unusual_offset)
        expect parse_interval(interval) fails :not_permitted(:unusual_offset)
      }
    }
  }
}

test "an offset that doesn't exist isn't blamed on the profile" {
  expect parse("2024-03-05T09:00{each("+24:00", "-12:60")}") fails :out_of_range(:offset)
  expect parse_interval("2024-03-05T09:00-17:00/11:00+24:00") fails :out_of_range(:offset)
}

test "a value can be moved to an unusual offset" {
  expect "{parse("2024-03-06T02:00Z").at_offset(-1020)}" == "2024-03-05T09:00-17:00"
  expect "{parse_interval("2024-03-06T02:00Z/03:00").at_offset(-1020)}"
    == "2024-03-05T09:00-17:00/2024-03-05T10:00-17:00"
}

test "both standards permit an unusual offset, and so does the default once it's allowed" {
  expect parse("2024-03-05T09:00:00-17:00", each(iso_8601, rfc_3339, any_offset)).offset == -1020
  expect "{parse_interval("2024-03-05T09-05/12-20", iso_8601).end}" == "2024-03-05T12-20:00"
}

test "a listed profile permits an unusual offset only if it names that form" {
  listed = Profile.of([:calendar_date, :punctuated, :minute_precision, :numeric_offset])
  expect parse("2024-03-05T09:00-17:00", listed) fails :not_permitted(:unusual_offset)
  expect parse("2024-03-05T09:00-17:00", listed.allowing([:unusual_offset])) succeeds
}

test "of one timestamp's forms, an unusual offset is reported last" {
  no_space = unambiguous.without([:space_separator])
  expect parse("2024-03-05 09:00-17:00", no_space) fails :not_permitted(:space_separator)

  text = each("2024065t24:00,0+15", "2016-W52-6T06:59:60-17:00")
  for form in Form.all {
    _ = parse(text, any_offset.without([form])) catch expected {
      expect parse(text, unambiguous.without([form])) fails problem and problem == expected
    }
  }
}

test "an unusual offset is reported after the forms of a shortened end too" {
  text = "2024-03-05T09:00-05/03-14"
  in_full = unambiguous.without([:shortened_end])
  expect parse_interval(text) fails :not_permitted(:end_without_hour)
  expect parse_interval(text, in_full) fails :not_permitted(:shortened_end)
}

test "an end's unusual offset comes before the next side's forms and the interval's problems" {
  profile = unambiguous.without([:space_separator, :duration, :mixed_styles])
  text = each(
    "2024-03-05T09:00-17:00/2024-03-07 09:00Z",
    "2024-03-05T09:00-17:00/PT1H",
    "2024-03-05T09:00Z/20240305T1100-1700",
    "2024-03-05T09:00/11:00-17:00",
    "2024-03-05T09:00Z/11:00+15:00",
  )
  expect parse_interval(text, profile) fails :not_permitted(:unusual_offset)
  expect parse_interval("PT1H/2024-03-05T09:00+15:00", profile) fails :not_permitted(:duration)
}
