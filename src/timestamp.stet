// The value that a timestamp is read as.

import time { Date }
import ./calendar { DateFields }
import ./problem { Problem }
import ./syntax { WrittenDate }

// The smallest unit that was written.
pub type Precision = year | month | week | day

pub type Timestamp {
  // For a year, a month or a week, this is its first day.
  pub readonly date: Date,
  pub readonly precision: Precision,
}

Timestamp is Equal

// Shows the punctuated form, with a calendar date for any day.
Timestamp is Shown {
  fn text(self) -> Text {
    match @precision {
      :year => @date.year.zero_pad(4)
      :month => "{@date.year_month()}"
      :week => {
        (year, week) = @date.iso_week()
        "{year.zero_pad(4)}-W{week.zero_pad(2)}"
      }
      :day => "{@date}"
    }
  }
}

pub fn resolve(written: WrittenDate) -> Timestamp fails Problem {
  Timestamp { date: written.fields.first_day(), precision: date_precision(written.fields) }
}

table date_precision(fields: DateFields) -> Precision {
  :year(_)     => :year
  :month(_, _) => :month
  :week(_, _)  => :week
  :calendar_day(_, _, _) or :week_day(_, _, _) or :ordinal_day(_, _) => :day
}
