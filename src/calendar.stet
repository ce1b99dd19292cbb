// Finds the date that a calendar date, a week date or a day of the year stands for.

import time { Date, Year }
import ./problem { Problem }

// A number as it was written, which may be out of range for its field.
pub type Numeral = Int where 0 <= it <= 9999

// The year of a week is the one that the week belongs to, which some of its days may be outside.
pub type DateFields =
  | year(Year)
  | month(Year, Numeral)
  | calendar_day(Year, Numeral, Numeral)
  | week(Year, Numeral)
  | week_day(Year, Numeral, Numeral)
  | ordinal_day(Year, Numeral)

pub fn DateFields.is_day(self) -> Bool { self is not (:year(_) | :month(_, _) | :week(_, _)) }

pub fn DateFields.is_year_or_month(self) -> Bool { self is :year(_) | :month(_, _) }

// Returns the day that the fields name, or the first day of the year, month or week that they name.
pub fn DateFields.first_day(self) -> Date fails Problem {
  claim if succeeds { @names(result) }
  claim every date: Date {
    if @names(date) { succeeds and result == date }
  }

  match self {
    :year(year) => calendar_date(year, 1, 1)
    :month(year, month) => calendar_date(year, month, 1)
    :calendar_day(year, month, day) => calendar_date(year, month, day)
    :week(year, week) => week_date(year, week, 1)
    :week_day(year, week, weekday) => week_date(year, week, weekday)
    :ordinal_day(year, day) => ordinal_date(year, day)
  }
}

fn calendar_date(year: Year, month: Numeral, day: Numeral) -> Date fails Problem {
  if not 1 <= month <= 12 { fail :out_of_range(:month) }
  Date.of(year, month, day) else fail :out_of_range(:day)
}

fn ordinal_date(year: Year, day: Numeral) -> Date fails Problem {
  number = new_years_day(year) + day - 1
  if not new_years_day(year) <= number <= new_years_eve(year) { fail :out_of_range(:day_of_year) }
  Date.from_day_number(number)
}

fn week_date(year: Year, week: Numeral, weekday: Numeral) -> Date fails Problem {
  // Week 1 is the one that has January 4 in it.
  january_4 = Date { year, month: 1, day: 4 }
  monday = january_4.day_number() - (january_4.weekday() - 1) + 7 * (week - 1)

  // A week that has fewer than four days in this year is the next year's first.
  if week < 1 or monday + 3 > new_years_eve(year) { fail :out_of_range(:week) }
  if not 1 <= weekday <= 7 { fail :out_of_range(:weekday) }

  // The last week of 9999 ends in a year that a Date can't hold.
  number = time.DayNumber.of(monday + weekday - 1) else fail :out_of_range(:year)
  Date.from_day_number(number)
}

fn new_years_day(year: Year) -> time.DayNumber { Date { year, month: 1, day: 1 }.day_number() }

fn new_years_eve(year: Year) -> time.DayNumber { Date { year, month: 12, day: 31 }.day_number() }

// Whether these fields are a spelling of the date, or of a year, month or week that starts on it.
pub spec fn DateFields.names(self, date: Date) -> Bool {
  match self {
    :year(year) => date.year == year and date.month == 1 and date.day == 1
    :month(year, month) => date.year == year and date.month == month and date.day == 1
    :calendar_day(year, month, day) => date.year == year and date.month == month and date.day == day
    :week(year, week) => is_in_week(date, year, week) and time.weekday_of(date) == 1
    :week_day(year, week, weekday) =>
      is_in_week(date, year, week) and time.weekday_of(date) == weekday
    :ordinal_day(year, day) => date.year == year and days_into(year, date) + 1 == day
  }
}

// A week runs from Monday to Sunday, and a year's nth week is the one that has its nth Thursday.
spec fn is_in_week(date: Date, year: Year, week: Int) -> Bool {
  thursday = days_into(year, date) + 4 - time.weekday_of(date)
  days_in_year = if time.is_leap_year(year) { 366 } else { 365 }
  0 <= thursday < days_in_year and thursday / 7 + 1 == week
}

// The number of days from January 1 of the year to the date, which is negative for an earlier date.
spec fn days_into(year: Year, date: Date) -> Int {
  time.epoch_day(date) - time.epoch_day(Date { year, month: 1, day: 1 })
}
