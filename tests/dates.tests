import time { Date, DayNumber }
import timestamps { parse }

test "one day has six spellings" {
  text = each("2024-03-05", "20240305", "2024-W10-2", "2024W102", "2024-065", "2024065")
  expect parse(text).date == Date { year: 2024, month: 3, day: 5 }
  expect parse(text).precision == :day
}

fn described(text: Str) -> Text {
  stamp = parse(text)
  "{stamp}, a {stamp.precision} from {stamp.date}"
}

test described {
  "2024"     => "2024, a year from 2024-01-01"
  "0007"     => "0007, a year from 0007-01-01"
  "2024-03"  => "2024-03, a month from 2024-03-01"
  "2024-W10" => "2024-W10, a week from 2024-03-04"
  "2025W01"  => "2025-W01, a week from 2024-12-30"
}

test "text that isn't a date is refused" {
  text = each(
    "",
    "24",
    "24-03-05",
    "202403",
    "2024-3-5",
    "2024-0305",
    "202403-05",
    "2024-W102",
    "2024W10-2",
    "2024-W1",
    "2024-03-",
    "2024-03-055",
    "2024-+3-05",
    "+2024-03-05",
    "2024.03.05",
    "２０２４",
  )
  expect parse(text) fails :malformed_date
}

test "a problem says which field is wrong" {
  message = "{parse("2023-366")}" catch problem { "{problem}" }
  expect message == "the day of year is out of range"
}

// The spellings come from std, which works from the date to the week, and not the other way.
fn expect_spellings_agree(date: Date) {
  (week_year, week) = date.iso_week()
  var spellings: List<Text> = ["{date}", "{date.year.zero_pad(4)}-{date.day_of_year().zero_pad(3)}"]

  // The first two days of the year 0 are in a week of the year before it.
  if week_year >= 0 {
    spellings.push("{week_year.zero_pad(4)}-W{week.zero_pad(2)}-{date.weekday()}")
  }

  for text in spellings {
    expect parse(text).date == date
    expect parse(text.replace("-", "")).date == date
  }
}

test "every spelling of a day gives that day" (number: DayNumber) {
  expect_spellings_agree(Date.from_day_number(number))
}

// The calendar repeats itself every 400 years.
test "the spellings agree around every kind of new year" {
  for year in 1800..2200 {
    for date in Date { year, month: 12, day: 25 }.through(Date {
      year: year + 1,
      month: 1,
      day: 7,
    }) {
      expect_spellings_agree(date)
    }
  }
}

test "a year, a month or a week prints as it was written, even if it starts in the year before" {
  for year in 0..=400 {
    for rest in ["", "-01", "-12", "-W01", "-W52"] {
      text = "{year.zero_pad(4)}{rest}"
      expect "{parse(text)}" == text
    }
  }
}
