import timestamps { parse, rfc_3339, unambiguous }
import ./helpers { any_offset }

fn shown(text: Str) -> Text { "{parse(text)}" }

test shown {
  "2024-03-05T09"                => "2024-03-05T09"
  "2024-W10-2T09:30"             => "2024-03-05T09:30"
  "2024065T0930"                 => "2024-03-05T09:30"
  "20240305T093015Z"             => "2024-03-05T09:30:15Z"
  "2024-03-05 09:30:15,250+0530" => "2024-03-05T09:30:15.250+05:30"
  "2024-03-05t09:30:15z"         => "2024-03-05T09:30:15Z"
  "2024-03-05T09-05"             => "2024-03-05T09-05:00"
  "2024-03-05T09:30-00:30"       => "2024-03-05T09:30-00:30"
}

test "a fraction of an hour or a minute is converted exactly" {
  expect shown("2024-03-05T09.5") == "2024-03-05T09:30:00.0"
  expect shown("2024-03-05T09:30,25") == "2024-03-05T09:30:15.00"
  expect shown("2024-03-05T09.001") == "2024-03-05T09:00:03.600"
  expect shown("2024-03-05T09.333333333333333") == "2024-03-05T09:19:59.999999999998800"
  expect shown("2024-12-31T23.99999999999999999999Z") == "2024-12-31T23:59:59.99999999999999996400Z"
}

fn precision(clock: Str) -> Text {
  stamp = parse("2024-03-05T{clock}")
  "{stamp.precision} {stamp.decimal_places()}"
}

test precision {
  "09"           => "hour 0"
  "09.25"        => "hour 2"
  "09:00"        => "minute 0"
  "0900.0"       => "minute 1"
  "09:00:00"     => "second 0"
  "09:00:00.000" => "second 3"
}

test "a missing offset isn't universal time" {
  expect parse(each("2024-03-05", "2024-03-05T09", "2024-03-05T09:30:15.5")).offset is none
  expect parse("2024-03-05T09:30") != parse("2024-03-05T09:30Z")
}

fn offset(text: Str) -> Int? { parse("2024-03-05T09:30{text}", any_offset).offset }

test offset {
  "Z"      => 0
  "+00:00" => 0
  "-00:00" => 0
  "+01"    => 60
  "-0530"  => -330
  "+23:59" => 1439
}

test "text that isn't a time is refused" {
  clock = each(
    "",
    "9",
    "9:30",
    "09:",
    "09:3015",
    "0930:15",
    "09.",
    ".5",
    "09.5:30",
    "09.5.5",
    "09:30 ",
    "09:30:15:00",
    "T09",
    "09.5e1",
  )
  expect parse("2024-03-05T{clock}") fails :malformed_time
}

test "text that isn't an offset is refused" {
  expect offset(
    each("+", "+1", "+010", "+01:", "+01:00:00", "+01.5", "Z01", "Z+01", "+01Z", "ZZ")
  ) fails :malformed_offset
  expect parse("2024-03-05Z") fails :malformed_date
}

test "a time that doesn't exist is refused" {
  expect parse("2024-03-05T25") fails :out_of_range(:hour)
  expect parse("2024-03-05T09:60") fails :out_of_range(:minute)
  expect parse("2024-03-05T09:30:61") fails :out_of_range(:second)
  expect offset(each("+24", "-01:60")) fails :out_of_range(:offset)
  expect parse(each("2024T09", "2024-03T09", "2024-W10T09")) fails :time_without_day
}

test "24:00 is the start of the next day" {
  expect parse("2024-02-28T24:00") == parse("2024-02-29T00:00")
  expect parse("2024-366T24:00:00.000Z") == parse("2025-01-01T00:00:00.000Z")
  expect parse(
    "2024-03-05T24{each(":01", ":00:01", ".1", ":00:00.0000000000001")}"
  ) fails :out_of_range(:hour)
  expect parse("9999-12-31T24") fails :out_of_range(:year)
}

test "a leap second is kept as it was written" {
  text = each(
    "2016-12-31T23:59:60Z",
    "2016-12-31T15:59:60.5-08:00",
    "2017-01-01T05:29:60+05:30",
    "2017-01-01T00:59:60",
    "2023-02-28T23:59:60",
    "2024-02-29T18:59:60",
    "2017-01-01T05:29:60",
  )
  expect shown(text) == text
}

test "a leap second has to end a month in universal time" {
  text = each(
    "2016-12-31T23:58:60Z",
    "2016-12-30T23:59:60Z",
    "2016-12-31T23:59:60+01:00",
    "2016-12-31T00:59:60+01:00",
  )
  expect parse(text) fails :out_of_range(:second)
}

test "with no offset, the second 60 is refused in the middle of a month" {
  text = each("2024-03-05T09:30:60", "2024-02-28T23:59:60", "2024-03-02T00:00:60.5")
  expect parse(text, each(unambiguous, rfc_3339)) fails :out_of_range(:second)
}

test "the second 60 goes by the day of the month, however the day is spelled" {
  expect shown("{each("2024-060", "2024-W09-4")}T09:30:60") == "2024-02-29T09:30:60"
  expect shown("{each("2024061", "2024W095")}T093060") == "2024-03-01T09:30:60"
  expect parse("{each("2024-059", "2024-062", "2025-W01-1")}T09:30:60") fails :out_of_range(:second)
}
