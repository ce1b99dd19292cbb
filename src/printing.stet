// Gives the text that a timestamp prints as.

part of timestamp

// Shows the punctuated form, with a calendar date for any day, and with a fraction of an hour or a
// minute as the seconds that it comes to.
Timestamp is Shown {
  fn text(self) -> Text {
    if @time is some(clock) {
      return "{@date}T{time_text(clock, @precision)}{offset_text(@offset)}"
    }

    match @precision {
      :year => @date.year.zero_pad(4)
      :month => "{@date.year_month()}"
      :week => {
        (year, week) = @date.iso_week()
        "{year.zero_pad(4)}-W{week.zero_pad(2)}"
      }
      else => "{@date}"
    }
  }
}

fn time_text(clock: TimeOfDay, precision: Precision) -> Text {
  has_fraction = not clock.fraction.digits.is_empty()
  var text = clock.hour.zero_pad(2)
  if has_fraction or precision is not :hour { text.add(":{clock.minute.zero_pad(2)}") }
  if has_fraction or precision is :second { text.add(":{clock.second.zero_pad(2)}") }
  if has_fraction { text.add(".{clock.fraction}") }
  text
}

fn offset_text(offset: Offset?) -> Text {
  minutes = offset else return ""
  if minutes == 0 { return "Z" }
  sign = if minutes < 0 { "-" } else { "+" }
  "{sign}{(minutes.abs() / 60).zero_pad(2)}:{(minutes.abs() % 60).zero_pad(2)}"
}
