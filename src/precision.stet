// How precise a timestamp is, and how that's found from what was written.

part of timestamp

// The smallest unit that was written. An hour, a minute or a second may also have decimal places.
// Keep these in order from the coarsest to the finest, since `finer` compares their positions.
pub type Precision = year | month | week | day | hour | minute | second

fn finer(a: Precision, b: Precision) -> Precision {
  // Weeks don't line up with years or months.
  if (a, b) is (:week, :year | :month) | (:year | :month, :week) { return :day }

  // `Precision` is declared from the coarsest to the finest.
  if Int(a) > Int(b) { a } else { b }
}

fn has_clock(precision: Precision) -> Bool { clock_unit(precision) is not none }

// The last unit of a timestamp's clock, or none if it's just a date.
pub table clock_unit(precision: Precision) -> Unit? {
  :year or :month or :week or :day => none
  :hour                            => :hour
  :minute                          => :minute
  :second                          => :second
}

pub fn precision_of(written: Written) -> Precision {
  written_time = written.time else return date_precision(written.date.fields)
  clock_precision(written_time.clock.last)
}

fn last_unit(written: WrittenDuration) -> Precision {
  if written.time is some(parts) { return clock_precision(parts.last_unit()) }
  if written.date.days is not none { return :day }
  if written.date.weeks is not none { return :week }
  if written.date.months is not none { :month } else { :year }
}

table clock_precision(unit: Unit) -> Precision {
  :hour   => :hour
  :minute => :minute
  :second => :second
}

table date_precision(fields: DateFields) -> Precision {
  :year(_)     => :year
  :month(_, _) => :month
  :week(_, _)  => :week
  :calendar_day(_, _, _) or :week_day(_, _, _) or :ordinal_day(_, _) => :day
}
