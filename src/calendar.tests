fn day(fields: DateFields) -> Text { "{fields.first_day()}" }

test day {
  :calendar_day(2024, 3, 5) => "2024-03-05"
  :week_day(2024, 10, 2)    => "2024-03-05"
  :ordinal_day(2024, 65)    => "2024-03-05"
  :ordinal_day(2023, 65)    => "2023-03-06"
  :ordinal_day(2024, 366)   => "2024-12-31"
  :year(2024)               => "2024-01-01"
  :month(2024, 3)           => "2024-03-01"
  :week(2024, 10)           => "2024-03-04"
}

test "a week can have days in the neighboring year" {
  expect day(:week_day(2025, 1, 1)) == "2024-12-30"
  expect day(:week_day(2020, 53, 7)) == "2021-01-03"
  expect day(:week_day(2026, 53, 5)) == "2027-01-01"
}

test "a day that doesn't exist is refused" {
  expect day(:calendar_day(2023, 2, 29)) fails :out_of_range(:day)
  expect day(:calendar_day(1900, 2, 29)) fails :out_of_range(:day)
  expect day(:calendar_day(2024, 4, each(0, 31))) fails :out_of_range(:day)
  expect day(:month(2024, each(0, 13))) fails :out_of_range(:month)
  expect day(:ordinal_day(2023, each(0, 366))) fails :out_of_range(:day_of_year)
  expect day(:week(2024, each(0, 53))) fails :out_of_range(:week)
  expect day(:week_day(2024, 10, each(0, 8))) fails :out_of_range(:weekday)
}

test "the years run from 0 to 9999" {
  expect day(:ordinal_day(0, 1)) == "0000-01-01"
  expect day(:week_day(0, 1, 1)) == "0000-01-03"
  expect day(:week_day(9999, 52, 5)) == "9999-12-31"
  expect day(:week_day(9999, 52, 6)) fails :out_of_range(:year)
}
