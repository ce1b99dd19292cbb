// The reasons for which a text or a move is refused.

import ./form { Form }

pub type Field =
  | year
  | month
  | day
  | week
  | weekday
  | day_of_year
  | hour
  | minute
  | second
  | offset
  | duration

pub type Problem =
  | malformed_date
  | malformed_time
  | malformed_offset
  | malformed_duration
  // A time follows a year, a month or a week.
  | time_without_day
  // A field has a value that doesn't exist, as in February 30.
  | out_of_range(Field)
  // This is the first of the text's forms that the profile lacks.
  | not_permitted(Form)
  | missing_slash
  // After a start with a time, an end such as 2025, 2024-04 or 12-20 could be a date or a time.
  | ambiguous_end
  | offset_on_one_end
  | ends_before_start

Problem is Shown {
  fn text(self) -> Text {
    match self {
      :malformed_date => "expected a date such as 2024-03-05, 2024-W10-2 or 2024-065"
      :malformed_time => "expected a time such as 09, 09:30, 09:30:15.25 or 093015"
      :malformed_offset => "expected an offset such as Z, +01, +01:00 or -0530"
      :malformed_duration => "expected a duration such as P1Y2M3D, PT1H30M, PT0.5S or P2W"
      :time_without_day => "a time needs a date that names a day"
      :out_of_range(field) => "the {field.name.replace("_", " ")} is out of range"
      :not_permitted(form) => "the profile doesn't permit {form.description}"
      :missing_slash => "expected a / between the start and the end"
      :ambiguous_end => "the end could be a date or a time"
      :offset_on_one_end => "only one of the two ends has an offset"
      :ends_before_start => "the interval ends before it starts"
    }
  }
}
