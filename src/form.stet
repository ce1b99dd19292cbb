// The forms that a profile can permit. A text uses several of them, and needs them all. Of a
// timestamp's forms that a profile lacks, the one that comes first here is reported.

pub table Form         | description: Str {
  calendar_date        | "a calendar date, as in 2024-03-05"
  week_date            | "a week date, as in 2024-W10-2"
  ordinal_date         | "a day of the year, as in 2024-065"

  compact              | "compact form, as in 20240305, T0930 or +0100"
  punctuated           | "punctuated form, as in 2024-03-05, T09:30 or +01:00"
  mixed_styles         | "a mix of compact and punctuated form, as in T09:30+0100"

  year_precision       | "a year alone, as in 2024"
  month_precision      | "a month with no day, as in 2024-03"
  week_precision       | "a week with no day, as in 2024-W10"
  day_precision        | "a day with no time, as in 2024-03-05"
  hour_precision       | "a time with no minutes, as in T09"
  minute_precision     | "a time to the minute, as in T09:30"
  second_precision     | "a time to the second, as in T09:30:15"

  hour_fraction        | "a fraction of an hour, as in T09.5"
  minute_fraction      | "a fraction of a minute, as in T09:30.25"
  second_fraction      | "a fraction of a second, as in T09:30:15.25"
  decimal_comma        | "a decimal comma, as in T09:30:15,25"

  time_without_offset  | "a time with no offset"
  z_offset             | "Z for universal time"
  numeric_offset       | "an offset in digits, as in +01:00"
  hour_offset          | "an offset with no minutes, as in +01"
  negative_zero_offset | "a negative offset of zero, as in -00:00"

  space_separator      | "a space in place of the T"
  lower_case           | "a t or a z in lower case"
  end_of_day           | "24:00 for the end of a day"
  leap_second          | "a leap second, as in T23:59:60"

  shortened_end        | "an end that borrows from its start, as in 2024-03-05/07"
  end_without_hour     | "an end with no T and fewer fields than the start's time, as in T09:00/45"

  duration             | "a duration, as in PT1H30M"

  unusual_offset       | "an offset beyond -12:00 or +14:00"
}
